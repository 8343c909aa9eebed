// Finds the chains that fit, by trying each step that can come next, and following it in turn.
//
// It reads the rows into columns (columns.stet), and groups the pairs of neighbors that those don't
// tell apart (groups.stet). At each stage, it asks what steps each key can make among the pairs
// that are still tied (steps.stet). Last, it ranks the chains (ranking.stet).

part search_spec

import ../chain { Chain, Step, has_a_say, is_exact_start }
import ../order_spec { are_consistent, has_no_strays }
import ../sort_key { ContradictoryKey, SortKey }
import ./columns { Column }
import ./fit_spec { are_columns_of, fits, is_sound, pairs_tied_by, tied_pairs }
import ./groups { TiedPairs, group_pairs }
import ./ranking { sort_best_first }
import ./ranking_spec { is_best_first }
import ./steps { fitting_steps }

// More chains fit than the caller allowed. None are returned, since those that were left out might
// disagree with the rest.
pub data TooManyChains { max_chains: Size }

TooManyChains is Shown {
  fn text(self) -> Text { "more chains fit than max_chains, which is {@max_chains}" }
}

pub data Search {
  columns: List<Column>,
  pair_count: Size,
  max_strays: Size,
  max_chains: Size?,
  // The name of the key that every chain begins with, or none if any key may come first.
  first_key: Text?,
} where columns.all(column => column.relations.size == pair_count)

pub fn Search.of<Row>(
  rows: [Row],
  keys: [SortKey<Row>],
  max_strays: Size,
  max_chains: Size?,
  first_key: Str?,
) -> Search fails ContradictoryKey {
  claim if succeeds {
    are_columns_of(result.columns, keys, rows)
      and result.pair_count == max(rows.size - 1, 0)
      and result.max_strays == max_strays
      and result.max_chains == max_chains
      and result.first_key == first_key
  }

  claim if are_consistent(keys) { succeeds }

  columns = keys.map(key => Column.of(key, rows))
  Search { columns, pair_count: max(rows.size - 1, 0), max_strays, max_chains, first_key }
}

// Returns every chain that fits and can't be continued, and every exact one that can't be continued
// without a stray. The best is first.
pub fn Search.find_chains(self) -> List<Chain> fails TooManyChains {
  claim if succeeds {
    every chain in result { @is_answer(chain.steps) }
  }

  // No chain is left out.
  claim every wanted: Chain {
    if succeeds and @is_answer(wanted.steps) { result.has(wanted) }
  }

  claim if succeeds { @are_followed_up(result) }
  claim if succeeds { is_best_first(result) }
  claim if succeeds { has_no_repeats(result) }
  claim if fails TooManyChains(refusal) {
    @max_chains == refusal.max_chains and @has_more_answers_than(refusal.max_chains)
  }

  claim match @max_chains {
    some(limit) => fails or result.size <= limit
    none => succeeds
  }

  var chains = List<Chain>()
  all_groups = group_pairs(@columns, @pair_count)
  start = Checkpoint { step_count: 0, tied: TiedPairs.of(all_groups, @pair_count) }
  var known = KnownSteps()
  @explore([], start, edit known, edit chains)
  sort_best_first(edit chains)
  chains
}

// All that a chain's next step depends on. The order of its keys so far doesn't matter, so the n!
// chains of keys that rise together only go through 2^n stages.
data Stage { keys: List<Size>, spare_strays: Size }

// The steps that can come next, at each stage that the search has been to.
type KnownSteps = Map<Stage, List<Step>>

fn Search.stage_after(self, steps: [Step]) -> Stage {
  proved require @allows(steps)
  claim pairs_tied_by(result.keys, @columns, @pair_count)
    == tied_pairs(steps, @columns, @pair_count)
  claim every next: Step { @can_follow(result, next) == @allows(steps + [next]) }

  stage = Stage {
    keys: steps.map(step => step.key).sorted(),
    spare_strays: @max_strays - steps.sum(step => step.strays.size),
  }

  proof fit_spec.key_order_is_ignored(steps, stage.keys, @columns, @pair_count)

  stage
}

// The pairs that the first few of a chain's steps leave tied. The search goes on from the latest
// one, when it next has to read the ties.
data Checkpoint { step_count: Size, tied: TiedPairs }

// Returns the checkpoint that comes after all of the steps.
fn Search.advance(self, checkpoint: Checkpoint, steps: [Step]) -> Checkpoint {
  from checkpoint
  proved require @allows(steps) and @is_checkpoint_of(checkpoint, steps)
  claim @is_checkpoint_of(result, steps) and result.step_count == steps.size

  var tied = copy checkpoint.tied
  for at in checkpoint.step_count..steps.size { tied.keep_ties(@columns[steps[at].key]) }

  Checkpoint { step_count: steps.size, tied }
}

// A key that's already in the chain ties all of `tied`, so it can't be chosen twice.
fn Search.next_steps(self, stage: Stage, tied: TiedPairs) -> List<Step> {
  proved require tied.pairs == pairs_tied_by(stage.keys, @columns, @pair_count)
  proved require every column in @columns { tied.suits(column) }
  claim @are_next_steps(result, stage)

  var steps = List<Step>()
  for key, column in @columns {
    invariant steps.all_distinct(step => step)
    invariant every next: Step {
      steps.has(next) == (next.key < key and @can_follow(stage, next))
    }

    if stage.keys.is_empty() and @first_key is some(name) and column.name != name { continue }
    steps.append(fitting_steps(key, column, tied, stage.spare_strays))
  }

  steps
}

// Adds each chain that begins with `steps`.
fn Search.explore(
  self,
  steps: [Step],
  checkpoint: Checkpoint,
  edit known: KnownSteps,
  edit chains: List<Chain>,
) fails TooManyChains {
  proved require @allows(steps) and @is_checkpoint_of(checkpoint, steps) and @are_right(known)
  proved require every chain in chains { @is_answer(chain.steps) }
  proved require if @max_chains is some(limit) { chains.size <= limit }
  proved require @are_followed_up(chains)
  proved require has_no_repeats(chains)
  proved require every chain in chains { not steps.is_prefix_of(chain.steps) }
  claim @are_right(known)
  claim has_no_repeats(chains)
  claim every chain in chains { (old chains).has(chain) or steps.is_prefix_of(chain.steps) }
  claim if fails TooManyChains(refusal) {
    @max_chains == refusal.max_chains and @has_more_answers_than(refusal.max_chains)
  }

  claim every chain in chains { @is_answer(chain.steps) }
  claim @are_followed_up(chains)
  claim every wanted: Chain {
    if (old chains).has(wanted) { chains.has(wanted) }
  }

  claim every wanted: Chain {
    if succeeds and @is_answer(wanted.steps) and steps.is_prefix_of(wanted.steps) {
      chains.has(wanted)
    }
  }

  claim if succeeds and steps.size > 0 {
    any chain in chains { steps.is_prefix_of(chain.steps) }
  }

  claim match @max_chains {
    some(limit) => chains.size <= limit
    none => succeeds
  }

  claim terminates
  decreases tied_pairs(steps, @columns, @pair_count).size

  // Narrowing the ties means reading them all, so it's put off until a stage that's new.
  stage = @stage_after(steps)
  advanced: Checkpoint? = if known.has(stage) { none } else { @advance(checkpoint, steps) }
  if advanced is some(here) { known[stage] = @next_steps(stage, here.tied) }
  next_steps = known[stage]
  prove next_steps.all_distinct(step => step)
  prove every next: Step { next_steps.has(next) == @allows(steps + [next]) }

  stray_count = steps.sum(step => step.strays.size)
  var is_answer = true
  for at, step in next_steps {
    invariant every chain in chains {
      (old chains).has(chain)
        or (@continues(chain, steps) and next_steps[..at].has(chain.steps[steps.size]))
    }

    invariant at == 0 or is_continued_in(chains, steps)

    invariant is_answer
      == every next in next_steps[..at] { has_no_strays(steps) and next.strays.size > 0 }

    invariant every wanted: Chain {
      if @continues(wanted, steps) and next_steps[..at].has(wanted.steps[steps.size]) {
        chains.has(wanted)
      }
    }

    // A step with strays may fit by chance, so it doesn't take the place of an exact chain.
    if stray_count > 0 or step.strays.is_empty() { is_answer = false }

    // allow(deep-input): Each level uses up one of the caller's keys.
    @explore(steps + [step], advanced else checkpoint, edit known, edit chains)
  }

  prove every wanted: Chain {
    if @continues(wanted, steps) { chains.has(wanted) }
  } by {
    next_step_is_allowed(self, wanted, steps)
  }

  if not is_answer or steps.is_empty() { return }
  prove @is_answer(steps) and not chains.has(Chain { steps })
  if @max_chains is some(max_chains) and chains.size >= max_chains {
    fail TooManyChains { max_chains }
  }

  proof one_more_chain(self, chains, Chain { steps })
  chains.push(Chain { steps })
}
