// What makes one chain better than another, in the terms that the claims use. None of it runs.

import ../chain { Chain, Step }

pub spec fn is_best_first(chains: [Chain]) -> Bool {
  every at in 0..chains.size {
    every earlier in 0..at { not outranks(chains[at].steps, chains[earlier].steps) }
  }
}

// `a` decides more pairs than `b`, or else has fewer strays, or else has fewer keys.
spec fn outranks(a: [Step], b: [Step]) -> Bool {
  more_decided = a.sum(step => step.decided) - b.sum(step => step.decided)
  more_strays = a.sum(step => step.strays.size) - b.sum(step => step.strays.size)
  if more_decided != 0 { return more_decided > 0 }
  if more_strays != 0 { more_strays < 0 } else { a.size < b.size }
}
