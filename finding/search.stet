// Finds the chains that fit. It reads the rows once, to see how each key relates their neighbors.

import ../chain { Chain, Direction, End, Step, has_a_say, is_exact_start }
import ../order_spec { are_consistent, has_no_strays }
import ../sort_key { ContradictoryKey, Relation, SortKey, is_consistent, relate }
import ./fit_spec {
  are_columns_of, fits, has_true_evidence, is_column_of, is_supported, pairs_tied_by, tied_pairs,
  votes_add_up,
}
import ./groups { Grouped, group_pairs }

// What one key says about each pair of neighbors. Pair n is rows n and n + 1.
pub data Column { name: Text, relations: List<Relation> }

fn Column.of<Row>(key: SortKey<Row>, rows: [Row]) -> Column fails ContradictoryKey {
  claim if succeeds { is_column_of(result, key, rows) }
  claim if is_consistent(key) { succeeds }

  pair_count = max(rows.size - 1, 0)
  Column {
    name: key.name,
    relations: List.filled_by(pair_count, pair => relate(key, rows[pair], rows[pair + 1])),
  }
}

// More chains fit than the caller allowed. None are returned, since those that were left out might
// disagree with the rest.
pub data TooManyChains { max_chains: Size }

TooManyChains is Shown {
  fn text(self) -> Text { "more chains fit than max_chains, which is {@max_chains}" }
}

pub data Search {
  columns: List<Column>,
  pair_count: Size,
  max_strays: Size,
  max_chains: Size?,
  // The name of the key that every chain begins with, or none if any key may come first.
  first_key: Text?,
} where columns.all(column => column.relations.size == pair_count)

pub fn Search.of<Row>(
  rows: [Row],
  keys: [SortKey<Row>],
  max_strays: Size,
  max_chains: Size?,
  first_key: Str?,
) -> Search fails ContradictoryKey {
  claim if succeeds {
    are_columns_of(result.columns, keys, rows)
      and result.pair_count == max(rows.size - 1, 0)
      and result.max_strays == max_strays
      and result.max_chains == max_chains
      and result.first_key == first_key
  }

  claim if are_consistent(keys) { succeeds }

  columns = keys.map(key => Column.of(key, rows))
  Search { columns, pair_count: max(rows.size - 1, 0), max_strays, max_chains, first_key }
}

// Returns every chain that fits and can't be continued, and every exact one that can't be continued
// without a stray. The best is first.
pub fn Search.find_chains(self) -> List<Chain> fails TooManyChains {
  claim if succeeds {
    every chain in result { @is_answer(chain.steps) }
  }

  // No chain is left out.
  claim every wanted: Chain {
    if succeeds and @is_answer(wanted.steps) { result.has(wanted) }
  }

  claim if succeeds { @are_followed_up(result) }
  claim if succeeds { is_best_first(result) }
  claim if succeeds { has_no_repeats(result) }
  claim if fails TooManyChains(refusal) {
    @max_chains == refusal.max_chains and @has_more_answers_than(refusal.max_chains)
  }

  claim match @max_chains {
    some(limit) => fails or result.size <= limit
    none => succeeds
  }

  var chains = List<Chain>()
  all_groups = group_pairs(@columns, @pair_count)
  ties = Ties { step_count: 0, grouped: Grouped.of(all_groups, @pair_count) }
  var known = KnownSteps()
  @explore([], ties, edit known, edit chains)
  sort_best_first(edit chains)
  chains
}

fn sort_best_first(edit chains: List<Chain>) {
  claim is_best_first(chains) and is_permutation(chains, old chains)

  // They aren't found in the order of their keys, since each of a key's choices is followed in
  // turn.
  chains.sort_by(chain => {
    (-chain.decided(), chain.stray_count(), chain.steps.size, chain.steps.map(step => step.key))
  })
}

pub spec fn is_best_first(chains: [Chain]) -> Bool {
  every at in 0..chains.size {
    every earlier in 0..at { not outranks(chains[at].steps, chains[earlier].steps) }
  }
}

pub spec fn has_no_repeats(chains: [Chain]) -> Bool { chains.all_distinct(chain => chain) }

// There are that many different answers, and at least one more.
pub spec fn Search.has_more_answers_than(self, count: Int) -> Bool {
  any chains: List<Chain> {
    any extra: Chain {
      chains.size == count
        and has_no_repeats(chains)
        and (every chain in chains { @is_answer(chain.steps) })
        and @is_answer(extra.steps)
        and not chains.has(extra)
    }
  }
}

// `a` decides more pairs than `b`, or else has fewer strays, or else has fewer keys.
spec fn outranks(a: [Step], b: [Step]) -> Bool {
  more_decided = a.sum(step => step.decided) - b.sum(step => step.decided)
  more_strays = a.sum(step => step.strays.size) - b.sum(step => step.strays.size)
  if more_decided != 0 { return more_decided > 0 }
  if more_strays != 0 { more_strays < 0 } else { a.size < b.size }
}

// The steps fit, and no step could follow them. If they're exact, a step with strays doesn't count.
pub spec fn Search.is_answer(self, steps: [Step]) -> Bool {
  steps.size > 0 and @allows(steps) and every next: Step {
    if @allows(steps + [next]) { has_no_strays(steps) and next.strays.size > 0 }
  }
}

// The steps fit, and no step at all could follow them.
pub spec fn Search.is_finished(self, steps: [Step]) -> Bool {
  steps.size > 0 and @allows(steps) and every next: Step { not @allows(steps + [next]) }
}

// Each of the chains is finished, or another of them continues it.
pub spec fn Search.are_followed_up(self, chains: [Chain]) -> Bool {
  opaque
  every chain in chains {
    @is_finished(chain.steps) or is_continued_in(chains, chain.steps)
  }
}

spec fn is_continued_in(chains: [Chain], steps: [Step]) -> Bool {
  any longer in chains {
    steps.is_prefix_of(longer.steps) and steps.size < longer.steps.size
  }
}

spec fn Search.allows(self, steps: [Step]) -> Bool {
  fits(steps, @columns, @pair_count)
    and steps.sum(step => step.strays.size) <= @max_strays
    and begins_with(steps, @first_key)
}

// If a first key is named, it's the key of the first step.
pub spec fn begins_with(steps: [Step], first_key: Str?) -> Bool {
  if first_key is some(name) and steps.size > 0 { steps[0].name == name } else { true }
}

// All that a chain's next step depends on. The order of its keys so far doesn't matter, so the n!
// chains of keys that rise together only go through 2^n stages.
data Stage { keys: List<Size>, spare_strays: Size }

// The steps that can come next, at each stage that the search has been to.
type KnownSteps = Map<Stage, List<Step>>

spec fn Search.are_right(self, known: KnownSteps) -> Bool {
  every stage, next_steps in known { @are_next_steps(next_steps, stage) }
}

spec fn Search.are_next_steps(self, next_steps: [Step], stage: Stage) -> Bool {
  opaque
  next_steps.all_distinct(step => step)
    and every next: Step { next_steps.has(next) == @can_follow(stage, next) }
}

spec fn Search.can_follow(self, stage: Stage, next: Step) -> Bool {
  tied = pairs_tied_by(stage.keys, @columns, @pair_count)
  next.key < @columns.size
    and is_sound(next, next.key, @columns[next.key], tied, stage.spare_strays)
    and (stage.keys.size > 0 or begins_with([next], @first_key))
}

fn Search.stage_after(self, steps: [Step]) -> Stage {
  proved require @allows(steps)
  claim pairs_tied_by(result.keys, @columns, @pair_count)
    == tied_pairs(steps, @columns, @pair_count)
  claim every next: Step { @can_follow(result, next) == @allows(steps + [next]) }

  stage = Stage {
    keys: steps.map(step => step.key).sorted(),
    spare_strays: @max_strays - steps.sum(step => step.strays.size),
  }

  proof fit_spec.key_order_is_ignored(steps, stage.keys, @columns, @pair_count)

  stage
}

// The pairs that the first few of a chain's steps leave tied.
data Ties { step_count: Size, grouped: Grouped }

spec fn Search.are_ties_of(self, ties: Ties, steps: [Step]) -> Bool {
  ties.step_count <= steps.size
    and ties.grouped.pairs == tied_pairs(steps[..ties.step_count], @columns, @pair_count)
    and every column in @columns { ties.grouped.suits(column) }
}

// Returns the pairs that all of the steps leave tied.
fn Search.narrow(self, ties: Ties, steps: [Step]) -> Ties {
  from ties
  proved require @allows(steps) and @are_ties_of(ties, steps)
  claim @are_ties_of(result, steps) and result.step_count == steps.size

  var grouped = copy ties.grouped
  for at in ties.step_count..steps.size {
    invariant every column in @columns { grouped.suits(column) }

    grouped.keep_ties(@columns[steps[at].key])
  }

  Ties { step_count: steps.size, grouped }
}

// A key that's already in the chain ties all of `tied`, so it can't be chosen twice.
fn Search.next_steps(self, stage: Stage, tied: Grouped) -> List<Step> {
  proved require tied.pairs == pairs_tied_by(stage.keys, @columns, @pair_count)
  proved require every column in @columns { tied.suits(column) }
  claim @are_next_steps(result, stage)

  var steps = List<Step>()
  for key, column in @columns {
    invariant steps.all_distinct(step => step)
    invariant every next: Step {
      steps.has(next) == (next.key < key and @can_follow(stage, next))
    }

    if stage.keys.is_empty() and @first_key is some(name) and column.name != name { continue }
    steps.append(fitting_steps(key, column, tied, stage.spare_strays))
  }

  steps
}

// Adds each chain that begins with `steps`.
fn Search.explore(self, steps: [Step], ties: Ties, edit known: KnownSteps, edit chains: List<Chain>)
    fails TooManyChains {
  proved require @allows(steps) and @are_ties_of(ties, steps) and @are_right(known)
  proved require every chain in chains { @is_answer(chain.steps) }
  proved require if @max_chains is some(limit) { chains.size <= limit }
  proved require @are_followed_up(chains)
  proved require has_no_repeats(chains)
  proved require every chain in chains { not steps.is_prefix_of(chain.steps) }
  claim @are_right(known)
  claim has_no_repeats(chains)
  claim every chain in chains { (old chains).has(chain) or steps.is_prefix_of(chain.steps) }
  claim if fails TooManyChains(refusal) {
    @max_chains == refusal.max_chains and @has_more_answers_than(refusal.max_chains)
  }

  claim every chain in chains { @is_answer(chain.steps) }
  claim @are_followed_up(chains)
  claim every wanted: Chain {
    if (old chains).has(wanted) { chains.has(wanted) }
  }

  claim every wanted: Chain {
    if succeeds and @is_answer(wanted.steps) and steps.is_prefix_of(wanted.steps) {
      chains.has(wanted)
    }
  }

  claim if succeeds and steps.size > 0 {
    any chain in chains { steps.is_prefix_of(chain.steps) }
  }

  claim match @max_chains {
    some(limit) => chains.size <= limit
    none => succeeds
  }

  claim terminates
  decreases tied_pairs(steps, @columns, @pair_count).size

  // Narrowing the ties means reading them all, so it's put off until a stage that's new.
  stage = @stage_after(steps)
  narrowed: Ties? = if known.has(stage) { none } else { @narrow(ties, steps) }
  if narrowed is some(tied) { known[stage] = @next_steps(stage, tied.grouped) }
  next_steps = known[stage]
  prove next_steps.all_distinct(step => step)
  prove every next: Step { next_steps.has(next) == @allows(steps + [next]) }

  stray_count = steps.sum(step => step.strays.size)
  var is_answer = true
  for at, step in next_steps {
    invariant every chain in chains {
      (old chains).has(chain)
        or (@continues(chain, steps) and next_steps[..at].has(chain.steps[steps.size]))
    }

    invariant at == 0 or is_continued_in(chains, steps)

    invariant is_answer
      == every next in next_steps[..at] { has_no_strays(steps) and next.strays.size > 0 }

    invariant every wanted: Chain {
      if @continues(wanted, steps) and next_steps[..at].has(wanted.steps[steps.size]) {
        chains.has(wanted)
      }
    }

    // A step with strays may fit by chance, so it doesn't take the place of an exact chain.
    if stray_count > 0 or step.strays.is_empty() { is_answer = false }

    // allow(deep-input): Each level uses up one of the caller's keys.
    @explore(steps + [step], narrowed else ties, edit known, edit chains)
  }

  prove every wanted: Chain {
    if @continues(wanted, steps) { chains.has(wanted) }
  } by {
    next_step_is_allowed(self, wanted, steps)
  }

  if not is_answer or steps.is_empty() { return }
  prove @is_answer(steps) and not chains.has(Chain { steps })
  if @max_chains is some(max_chains) and chains.size >= max_chains {
    fail TooManyChains { max_chains }
  }

  proof one_more_chain(self, chains, Chain { steps })
  chains.push(Chain { steps })
}

// The chain is an answer that begins with `steps`, and has more.
spec fn Search.continues(self, chain: Chain, steps: [Step]) -> Bool {
  @is_answer(chain.steps) and steps.is_prefix_of(chain.steps) and steps.size < chain.steps.size
}

proof fn one_more_chain(search: Search, chains: [Chain], chain: Chain) {
  require search.are_followed_up(chains)
  require search.is_finished(chain.steps) or is_continued_in(chains, chain.steps)
  claim search.are_followed_up(chains + [chain])
}

pub proof fn finished_chains_have_a_say(search: Search, chains: [Chain], chain: Chain) {
  require search.are_followed_up(chains), chains.has(chain)
  require every other in chains { search.is_answer(other.steps) }
  claim has_a_say(chain, chains) == search.is_finished(chain.steps)

  prove every longer in chains {
    if search.continues(longer, chain.steps) {
      is_exact_start(chain.steps, longer.steps) and not search.is_finished(chain.steps)
    }
  } by {
    next_step_is_allowed(search, longer, chain.steps)
  }
}

proof fn next_step_is_allowed(search: Search, chain: Chain, steps: [Step]) {
  require search.continues(chain, steps)
  claim search.allows(steps + [chain.steps[steps.size]])

  start_is_allowed(search, chain.steps, steps.size + 1)
}

proof fn start_is_allowed(search: Search, steps: [Step], count: Int) {
  require search.allows(steps), 0 <= count <= steps.size
  claim search.allows(steps[..count])

  if count < steps.size { start_is_allowed(search, steps[..steps.size - 1], count) }
}

// Returns the ways that a key can come next. There's more than one only if the pairs show both
// directions or both ends, and there are enough spare strays for either.
fn fitting_steps(key: Size, column: Column, tied: Grouped, spare_strays: Size) -> List<Step> {
  proved require tied.suits(column)
  claim every step: Step {
    result.has(step) == is_sound(step, key, column, tied.pairs, spare_strays)
  }

  claim result.all_distinct(step => step)

  [ties, rises, falls, firsts, lasts] = tied.counts(column)
  by_value = Votes { one: rises, other: falls }
  by_missing = Votes { one: firsts, other: lasts }
  pair_count = ties + by_value.total() + by_missing.total()
  directions = by_value.choices(Direction.ascending, Direction.descending)
  ends = by_missing.choices(End.first, End.last)

  var steps = List<Step>()
  for directions_done, direction in directions {
    invariant every step in steps { is_sound(step, key, column, tied.pairs, spare_strays) }

    for ends_done, missing in ends {
      invariant steps.all_distinct(step => step)
      invariant every step in steps {
        directions[..directions_done].has(step.direction)
          or (step.direction == direction and ends[..ends_done].has(step.missing))
      }

      invariant every wanted: Step {
        if is_sound(wanted, key, column, tied.pairs, spare_strays)
            and (directions[..directions_done].has(wanted.direction)
              or (wanted.direction == direction and ends[..ends_done].has(wanted.missing))) {
          steps.has(wanted)
        }
      }

      proof votes_add_up(column, tied.pairs, direction, missing)
      decided = by_value.support(direction == :ascending) + by_missing.support(missing == :first)
      stray_count = pair_count - ties - decided
      if decided == 0 or stray_count > spare_strays { continue }

      // Strays have to be the exception, or any key would fit the last few ties.
      if 2 * stray_count >= pair_count { continue }

      strays = tied.strays(column, direction, missing)
      steps.push(Step { key, name: column.name, direction, missing, decided, strays, ties })
    }
  }

  steps
}

spec fn is_sound(step: Step, key: Int, column: Column, tied: [Int], spare_strays: Int) -> Bool {
  step.key == key
    and step.strays.size <= spare_strays
    and has_true_evidence(step, column, tied)
    and is_supported(step, column, tied)
}

// How many pairs support each of two opposite choices.
type Votes { one: Size, other: Size }

fn Votes.total(self) -> Int { @one + @other }

fn Votes.support(self, is_one: Bool) -> Size {
  if is_one { @one } else { @other }
}

// Returns each choice that some pair supports, or just none if neither has any. The one with fewer
// votes may be the real one, since a key with two values decides one pair, however long the list.
fn Votes.choices<Choice: Plain>(self, one: Choice, other: Choice) -> List<Choice?> {
  claim every choice in result {
    (choice is none and @one == 0 and @other == 0)
      or (identical(choice, some(one)) and @one > 0)
      or (identical(choice, some(other)) and @other > 0)
  }

  claim if not identical(one, other) { result.all_distinct(choice => choice) }
  claim if @one == 0 and @other == 0 {
    any choice in result { choice is none }
  }

  claim if @one > 0 {
    any choice in result { identical(choice, some(one)) }
  }

  claim if @other > 0 {
    any choice in result { identical(choice, some(other)) }
  }

  match (@one > 0, @other > 0) {
    (true, true) => [one, other]
    (true, false) => [one]
    (false, true) => [other]
    (false, false) => [none]
  }
}
