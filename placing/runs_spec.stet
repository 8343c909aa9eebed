// Why a binary search or two in each run finds every place for an item. None of it runs.

import ../chain { Chain, Step, Verdict, Way, judge }
import ../order_spec {
  are_consistent, is_in_order, later_steps_only_break_ties, step_verdict, verdict,
  verdict_is_transitive, verdict_reverses,
}
import ../sort_key { Relation, SortKey, relation }
import ./best_indexes_spec { Reversals, are_tiles, is_possible, run_with, sides_of, sides_of_run }
import ./placement_spec {
  can_search, is_best_index, is_reading, is_stray, later_rows, might_put, suits_neighbors,
}
import ./runs { Choice, Run }

pub spec fn counts_as_before(said: Verdict, if_unsettled: Bool) -> Bool {
  said == :before or (said == :unsettled and if_unsettled)
}

spec fn step_of(choice: Choice) -> Int {
  match choice {
    :direction(at) | :end(at) => at
  }
}

spec fn relation_for(choice: Choice, is_usually_before: Bool) -> Relation {
  match choice {
    :direction(_) => if is_usually_before { :rises } else { :falls }
    :end(_) => if is_usually_before { :missing_last } else { :missing_first }
  }
}

// The first step that doesn't tie the rows needs this choice, which it leaves open.
pub spec fn hinges_on<Row>(
  steps: [Step],
  keys: [SortKey<Row>],
  a: Row,
  b: Row,
  choice: Choice,
  is_usually_before: Bool,
) -> Bool {
  at = step_of(choice)
  at < steps.size
    and steps[at].key < keys.size
    and verdict(steps[..at], keys, a, b) == :tied
    and step_verdict(steps[at], keys, a, b) == :unsettled
    and relation(keys[steps[at].key], a, b) == relation_for(choice, is_usually_before)
}

// What the searches saw of the rows beside the run's two indexes. It holds for any comparators.
pub spec fn is_found_in<Row>(
  run: Run,
  steps: [Step],
  keys: [SortKey<Row>],
  rows: [Row],
  item: Row,
) -> Bool {
  run.end <= rows.size
    and (run.low() == run.start
      or verdict(steps, keys, item, rows[run.low() - 1]) is :after | :tied)
    and (run.high() == run.end or verdict(steps, keys, item, rows[run.high()]) == :before)
    and match run.choice {
      none => true
      some(choice) => verdict(steps, keys, item, rows[run.high() - 1]) != :before
        and verdict(steps, keys, item, rows[run.low()]) == :unsettled
        and hinges_on(steps, keys, item, rows[run.low()], choice, run.usual < run.opposite)
    }
}

// None of the run's pairs of neighbors is a stray.
pub spec fn is_between_strays(run: Run, steps: [Step]) -> Bool {
  every pair in run.start..run.end - 1 { not is_stray(steps, pair) }
}

pub spec fn are_runs_of<Row>(
  runs: [Run],
  chain: Chain,
  keys: [SortKey<Row>],
  rows: [Row],
  item: Row,
) -> Bool {
  are_tiles(runs) and runs[runs.size - 1].end == rows.size and every run in runs {
    is_found_in(run, chain.steps, keys, rows, item) and is_between_strays(run, chain.steps)
  }
}

// A best index is where the item falls in some run, so the rows beside it were compared.
pub proof fn index_suits_neighbors<Row>(
  runs: [Run],
  chain: Chain,
  keys: [SortKey<Row>],
  rows: [Row],
  item: Row,
  index: Int,
) {
  require are_runs_of(runs, chain, keys, rows, item), is_possible(runs, index)
  claim suits_neighbors(chain.steps, keys, rows, item, index)

  prove every reversals: Reversals {
    if is_best_index(sides_of(runs, reversals), index) {
      suits_neighbors(chain.steps, keys, rows, item, index)
    }
  } by {
    sides_of_run(runs, reversals, 0)
    placement_spec.best_index_is_a_turn(sides_of(runs, reversals), index)
    if index > 0 {
      left = run_with(runs, index - 1)
      sides_of_run(runs, reversals, left)
    }

    if index < rows.size {
      right = run_with(runs, index)
      sides_of_run(runs, reversals, right)
    }
  }
}

// Two rows that are in order can't need different choices, or they'd need one between themselves.
proof fn next_row_needs_same_choice<Row>(
  steps: [Step],
  keys: [SortKey<Row>],
  item: Row,
  a: Row,
  b: Row,
  choice: Choice,
  is_usually_before: Bool,
) {
  require are_consistent(keys), is_in_order(verdict(steps, keys, a, b))
  require hinges_on(steps, keys, item, a, choice, is_usually_before),
    verdict(steps, keys, item, b) != :before
  claim hinges_on(steps, keys, item, b, choice, is_usually_before)

  at = step_of(choice)
  verdict_is_transitive(steps[..at], keys, item, a, b)
  later_steps_only_break_ties(steps, at + 1, keys, a, b)
  later_steps_only_break_ties(steps, at + 1, keys, item, b)
}

proof fn run_is_in_order<Row>(
  run: Run,
  steps: [Step],
  keys: [SortKey<Row>],
  rows: [Row],
  low: Int,
  high: Int,
) {
  require can_search(steps, keys, rows), is_between_strays(run, steps)
  require run.start <= low <= high < run.end <= rows.size
  claim is_in_order(verdict(steps, keys, rows[low], rows[high]))

  order_spec.run_orders_any_two_rows(
    steps,
    keys,
    rows[run.start..run.end],
    low - run.start,
    high - run.start,
  )
}

// In a run, what's true of the rows beside an index is true of all those beyond them.
proof fn neighbors_decide_sides<Row>(
  run: Run,
  steps: [Step],
  keys: [SortKey<Row>],
  rows: [Row],
  item: Row,
  at: Int,
) {
  require can_search(steps, keys, rows),
    is_between_strays(run, steps),
    is_found_in(run, steps, keys, rows, item)
  require run.start <= at < run.end
  claim if at < run.low() { verdict(steps, keys, item, rows[at]) is :after | :tied }
  claim if at >= run.high() { verdict(steps, keys, item, rows[at]) == :before }
  claim if run.low() <= at < run.high() and run.choice is some(choice) {
    hinges_on(steps, keys, item, rows[at], choice, run.usual < run.opposite)
  }

  if at < run.low() {
    run_is_in_order(run, steps, keys, rows, at, run.low() - 1)
    verdict_reverses(steps, keys, item, rows[run.low() - 1])
    verdict_is_transitive(steps, keys, rows[at], rows[run.low() - 1], item)
  }

  if at >= run.high() {
    run_is_in_order(run, steps, keys, rows, run.high(), at)
    verdict_is_transitive(steps, keys, item, rows[run.high()], rows[at])
  }

  if run.low() <= at < run.high() and run.choice is some(choice) {
    run_is_in_order(run, steps, keys, rows, at, run.high() - 1)
    verdict_is_transitive(steps, keys, item, rows[at], rows[run.high() - 1])
    run_is_in_order(run, steps, keys, rows, run.low(), at)
    next_row_needs_same_choice(
      steps,
      keys,
      item,
      rows[run.low()],
      rows[at],
      choice,
      run.usual < run.opposite,
    )
  }
}

// The reading makes this choice the opposite way.
spec fn reverses(reading: [Step], choice: Choice?) -> Bool {
  match choice {
    some(:direction(at)) => at < reading.size and reading[at].direction == Way.opposite.direction
    some(:end(at)) => at < reading.size and reading[at].missing == Way.opposite.missing
    none => false
  }
}

proof fn reading_makes_the_choice<Row>(
  reading: [Step],
  steps: [Step],
  keys: [SortKey<Row>],
  a: Row,
  b: Row,
  choice: Choice,
  is_usually_before: Bool,
) {
  require is_reading(reading, steps), hinges_on(steps, keys, a, b, choice, is_usually_before)
  claim (verdict(reading, keys, a, b) == :before)
    == (is_usually_before != reverses(reading, choice))

  at = step_of(choice)
  placement_spec.narrowing_keeps_verdict(reading[..at], steps[..at], keys, a, b)
  prove verdict(reading[..at + 1], keys, a, b)
    == judge(relation_for(choice, is_usually_before), reading[at].direction, reading[at].missing)
}

// The reading and the reversals make each of the runs' choices in the same way.
spec fn make_same_choices(reading: [Step], reversals: Reversals, runs: [Run]) -> Bool {
  every run in runs {
    run.choice is none or reversals.choices.has(run.choice) == reverses(reading, run.choice)
  }
}

proof fn run_gives_the_readings_side<Row>(
  run: Run,
  reading: [Step],
  steps: [Step],
  keys: [SortKey<Row>],
  rows: [Row],
  item: Row,
  at: Int,
) {
  require can_search(steps, keys, rows),
    is_between_strays(run, steps),
    is_found_in(run, steps, keys, rows, item)
  require is_reading(reading, steps), run.start <= at < run.end
  claim (verdict(reading, keys, item, rows[at]) == :before)
    == (at >= if reverses(reading, run.choice) { run.opposite } else { run.usual })

  neighbors_decide_sides(run, steps, keys, rows, item, at)
  if run.low() <= at < run.high() and run.choice is some(choice) {
    reading_makes_the_choice(reading, steps, keys, item, rows[at], choice, run.usual < run.opposite)
  }
}

proof fn runs_give_the_readings_sides<Row>(
  runs: [Run],
  reversals: Reversals,
  reading: Chain,
  chain: Chain,
  keys: [SortKey<Row>],
  rows: [Row],
  item: Row,
) {
  require can_search(chain.steps, keys, rows), are_runs_of(runs, chain, keys, rows, item)
  require is_reading(reading.steps, chain.steps), make_same_choices(reading.steps, reversals, runs)
  claim sides_of(runs, reversals) == later_rows(reading.steps, keys, rows, item)

  sides_of_run(runs, reversals, 0)
  prove every at in 0..rows.size {
    sides_of(runs, reversals)[at] == (verdict(reading.steps, keys, item, rows[at]) == :before)
  } by {
    sides_of_run(runs, reversals, run_with(runs, at))
    run_gives_the_readings_side(
      runs[run_with(runs, at)],
      reading.steps,
      chain.steps,
      keys,
      rows,
      item,
      at,
    )
  }
}

spec fn way_of(choice: Choice, reversals: Reversals) -> Way {
  if reversals.choices.has(choice) { :opposite } else { :usual }
}

spec fn reading_for(chain: Chain, reversals: Reversals) -> Chain {
  claim is_reading(result.steps, chain.steps)

  Chain {
    steps: range_list(0, chain.steps.size).map(at => Step {
      ..chain.steps[at],
      direction: chain.steps[at].direction else way_of(Choice.direction(at), reversals).direction,
      missing: chain.steps[at].missing else way_of(Choice.end(at), reversals).missing,
    }),
  }
}

pub proof fn indexes_are_places<Row>(
  runs: [Run],
  chain: Chain,
  keys: [SortKey<Row>],
  rows: [Row],
  item: Row,
  index: Int,
) {
  require can_search(chain.steps, keys, rows), are_runs_of(runs, chain, keys, rows, item)
  claim is_possible(runs, index) == might_put(chain, keys, rows, item, index)

  prove every reversals: Reversals {
    if is_best_index(sides_of(runs, reversals), index) { might_put(chain, keys, rows, item, index) }
  } by {
    reading = reading_for(chain, reversals)
    runs_give_the_readings_sides(runs, reversals, reading, chain, keys, rows, item)
  }

  prove every reading: Chain {
    if is_reading(reading.steps, chain.steps)
        and is_best_index(later_rows(reading.steps, keys, rows, item), index) {
      is_possible(runs, index)
    }
  } by {
    reversals = Reversals {
      choices: runs.map(run => run.choice).filter(choice => reverses(reading.steps, choice)),
    }

    runs_give_the_readings_sides(runs, reversals, reading, chain, keys, rows, item)
  }
}
