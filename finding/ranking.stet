// Puts the chains that were found in order, with the best first.

import ../chain { Chain }
import ./ranking_spec { is_best_first }

internal fn sort_best_first(edit chains: List<Chain>) {
  claim is_best_first(chains) and is_permutation(chains, old chains)

  // They aren't found in the order of their keys, since each of a key's choices is followed in
  // turn.
  chains.sort_by(chain => {
    (-chain.decided(), chain.stray_count(), chain.steps.size, chain.steps.map(step => step.key))
  })
}
