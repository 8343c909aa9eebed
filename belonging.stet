// Where a chain might put a new item, in the terms that the claims use. None of it runs.

import ./chain { Chain, Direction, End, Step, is_open, settled_steps }
import ./order {
  are_consistent, has_no_strays, is_in_order, is_run, later_steps_only_break_ties, verdict,
  verdict_is_transitive, verdict_reverses,
}
import ./sort_key { SortKey }

// For some way to make the chain's open choices, no index leaves fewer rows on the wrong side.
pub spec fn might_put<Row>(
  chain: Chain,
  keys: [SortKey<Row>],
  rows: [Row],
  item: Row,
  index: Int,
) -> Bool {
  any reading: Chain {
    is_reading(reading.steps, chain.steps)
      and is_cleanest(later_rows(reading.steps, keys, rows, item), index)
  }
}

// These are the original steps, with every open choice made.
spec fn is_reading(steps: [Step], original: [Step]) -> Bool {
  narrows(steps, original) and every step in steps { not is_open(step) }
}

spec fn narrows(steps: [Step], original: [Step]) -> Bool {
  steps.size == original.size
    and every at in 0..steps.size { keeps_choices(steps[at], original[at]) }
}

pub spec fn keeps_choices(step: Step, original: Step) -> Bool {
  step == Step { ..original, direction: step.direction, missing: step.missing }
    and (original.direction is none or step.direction == original.direction)
    and (original.missing is none or step.missing == original.missing)
}

// For each row, whether it belongs after the item.
pub spec fn later_rows<Row>(steps: [Step], keys: [SortKey<Row>], rows: [Row], item: Row) -> [Bool] {
  rows.map(row => verdict(steps, keys, item, row) == :before)
}

pub spec fn is_cleanest(belongs_after: [Bool], cut: Int) -> Bool {
  0 <= cut <= belongs_after.size and every other in 0..=belongs_after.size {
    misplaced_by(belongs_after, cut) <= misplaced_by(belongs_after, other)
  }
}

pub spec fn misplaced_by(belongs_after: [Bool], cut: Int) -> Int {
  require 0 <= cut <= belongs_after.size

  belongs_after[..cut].count(is_after => is_after)
    + belongs_after[cut..].count(is_after => not is_after)
}

// The steps don't put the item before the row on its left, or the row on its right before the item.
pub spec fn suits_neighbors<Row>(
  steps: [Step],
  keys: [SortKey<Row>],
  rows: [Row],
  item: Row,
  index: Int,
) -> Bool {
  0 <= index <= rows.size
    and (index == 0 or verdict(steps, keys, item, rows[index - 1]) != :before)
    and (index == rows.size or verdict(steps, keys, item, rows[index]) != :after)
}

// Later steps only break ties, so an index that suits a chain suits any start of it.
pub proof fn start_suits_neighbors<Row>(
  steps: [Step],
  longer: [Step],
  keys: [SortKey<Row>],
  rows: [Row],
  item: Row,
  index: Int,
) {
  require steps.is_prefix_of(longer), suits_neighbors(longer, keys, rows, item, index)
  claim suits_neighbors(steps, keys, rows, item, index)

  // If the start put the item before the row on its left, the longer chain would too.
  if index > 0 {
    later_steps_only_break_ties(longer, steps.size, keys, item, rows[index - 1])
  }

  // The same goes for putting it after the row on its right.
  if index < rows.size {
    later_steps_only_break_ties(longer, steps.size, keys, item, rows[index])
  }
}

// What a binary search between the strays needs.
pub spec fn can_search<Row>(steps: [Step], keys: [SortKey<Row>], rows: [Row]) -> Bool {
  are_consistent(keys) and every pair in 0..rows.size - 1 {
    is_stray(steps, pair) or is_in_order(verdict(steps, keys, rows[pair], rows[pair + 1]))
  }
}

pub spec fn is_stray(steps: [Step], pair: Int) -> Bool {
  any step in steps { step.strays.has(pair) }
}

pub spec fn settles_item<Row>(steps: [Step], keys: [SortKey<Row>], rows: [Row], item: Row) -> Bool {
  every at in 0..rows.size { verdict(steps, keys, item, rows[at]) != :unsettled }
}

// The steps put row `at` on the side of the item where it would be, if the item went at `index`.
pub spec fn is_on_its_side<Row>(
  steps: [Step],
  keys: [SortKey<Row>],
  rows: [Row],
  item: Row,
  index: Int,
  at: Int,
) -> Bool {
  if not 0 <= at < rows.size { return true }
  said = verdict(steps, keys, item, rows[at])
  if at < index { said is :after | :tied } else { said == :before }
}

// `belongs_after` is what searches said about the first rows. It's right wherever it turns from
// false to true, since those rows were compared, and it's right everywhere if the searches could be
// trusted.
pub spec fn are_sides<Row>(
  belongs_after: [Bool],
  steps: [Step],
  keys: [SortKey<Row>],
  rows: [Row],
  item: Row,
) -> Bool {
  belongs_after.size <= rows.size and every at in 0..belongs_after.size {
    if can_search(steps, keys, rows) or is_at_a_turn(belongs_after, at) {
      verdict(steps, keys, item, rows[at]) != :unsettled
        and belongs_after[at] == (verdict(steps, keys, item, rows[at]) == :before)
    }
  }
}

spec fn is_at_a_turn(belongs_after: [Bool], at: Int) -> Bool {
  require 0 <= at < belongs_after.size

  if belongs_after[at] {
    at == 0 or not belongs_after[at - 1]
  } else {
    at == belongs_after.size - 1 or belongs_after[at + 1]
  }
}

pub spec fn with_step(chain: Chain, at: Int, step: Step) -> Chain {
  require 0 <= at < chain.steps.size

  Chain { steps: chain.steps.with_item_at(at, step) }
}

proof fn narrowing_keeps_verdict<Row>(
  steps: [Step],
  original: [Step],
  keys: [SortKey<Row>],
  a: Row,
  b: Row,
) {
  require narrows(steps, original)
  claim verdict(original, keys, a, b) == :unsettled
    or verdict(steps, keys, a, b) == verdict(original, keys, a, b)

  if steps.size > 0 {
    last = steps.size - 1
    narrowing_keeps_verdict(steps[..last], original[..last], keys, a, b)
  }
}

// If no row needs an open choice, it doesn't matter how they're made.
pub proof fn readings_agree<Row>(
  chain: Chain,
  keys: [SortKey<Row>],
  rows: [Row],
  item: Row,
  index: Int,
) {
  require settles_item(chain.steps, keys, rows, item)
  claim might_put(chain, keys, rows, item, index)
    == is_cleanest(later_rows(chain.steps, keys, rows, item), index)

  prove every reading: Chain {
    if is_reading(reading.steps, chain.steps) {
      later_rows(reading.steps, keys, rows, item) == later_rows(chain.steps, keys, rows, item)
    }
  } by {
    narrowing_keeps_sides(reading.steps, chain.steps, keys, rows, item)
  }

  example = Chain {
    steps: chain.steps.map(step => Step {
      ..step,
      direction: step.direction else :ascending,
      missing: step.missing else :first,
    }),
  }

  prove is_reading(example.steps, chain.steps)
  narrowing_keeps_sides(example.steps, chain.steps, keys, rows, item)
}

proof fn narrowing_keeps_sides<Row>(
  steps: [Step],
  original: [Step],
  keys: [SortKey<Row>],
  rows: [Row],
  item: Row,
) {
  require narrows(steps, original), settles_item(original, keys, rows, item)
  claim later_rows(steps, keys, rows, item) == later_rows(original, keys, rows, item)

  prove every at in 0..rows.size {
    verdict(steps, keys, item, rows[at]) == verdict(original, keys, item, rows[at])
  } by {
    narrowing_keeps_verdict(steps, original, keys, item, rows[at])
  }
}

// In a run, an index that's right for both neighbors is right for every row.
proof fn neighbors_decide_sides<Row>(
  steps: [Step],
  keys: [SortKey<Row>],
  rows: [Row],
  item: Row,
  index: Int,
  at: Int,
) {
  require are_consistent(keys), is_run(steps, keys, rows)
  require 0 <= index <= rows.size, 0 <= at < rows.size
  require is_on_its_side(steps, keys, rows, item, index, index - 1)
  require is_on_its_side(steps, keys, rows, item, index, index)
  claim is_on_its_side(steps, keys, rows, item, index, at)
  decreases max(at - index, index - at)

  if at > index {
    pair = at - 1
    neighbors_decide_sides(steps, keys, rows, item, index, pair)
    verdict_is_transitive(steps, keys, item, rows[pair], rows[at])
  }

  if at < index - 1 {
    neighbors_decide_sides(steps, keys, rows, item, index, at + 1)
    verdict_reverses(steps, keys, item, rows[at + 1])
    verdict_is_transitive(steps, keys, rows[at], rows[at + 1], item)
  }
}

pub proof fn search_finds_the_only_place<Row>(
  steps: [Step],
  keys: [SortKey<Row>],
  rows: [Row],
  item: Row,
  index: Int,
) {
  require can_search(steps, keys, rows), has_no_strays(steps), 0 <= index <= rows.size
  require is_on_its_side(steps, keys, rows, item, index, index - 1)
  require is_on_its_side(steps, keys, rows, item, index, index)
  claim settles_item(steps, keys, rows, item)
  claim every cut: Size {
    is_cleanest(later_rows(steps, keys, rows, item), cut) == (cut == index)
  }

  prove every at in 0..rows.size {
    verdict(steps, keys, item, rows[at]) != :unsettled
      and (verdict(steps, keys, item, rows[at]) == :before) == (at >= index)
  } by {
    neighbors_decide_sides(steps, keys, rows, item, index, at)
  }

  prove every cut: Size {
    is_cleanest(later_rows(steps, keys, rows, item), cut) == (cut == index)
  } by {
    clean_cut_is_cleanest(later_rows(steps, keys, rows, item), index, cut)
  }
}

// `longer` adds a run, whose first `earlier` rows a binary search put before the item.
pub proof fn one_more_run<Row>(
  sides: [Bool],
  longer: [Bool],
  steps: [Step],
  keys: [SortKey<Row>],
  rows: [Row],
  item: Row,
  earlier: Int,
) {
  require sides.size <= sides.size + earlier <= longer.size <= rows.size

  spec start = sides.size
  spec run = rows[start..longer.size]

  require are_sides(sides, steps, keys, rows, item), sides.is_prefix_of(longer)
  require every at in start..longer.size { longer[at] == (at >= start + earlier) }
  require every pair in start..longer.size - 1 { not is_stray(steps, pair) }
  require is_on_its_side(steps, keys, run, item, earlier, earlier - 1)
  require is_on_its_side(steps, keys, run, item, earlier, earlier)

  claim are_sides(longer, steps, keys, rows, item)

  if can_search(steps, keys, rows) {
    prove every at in start..longer.size {
      is_on_its_side(steps, keys, rows, item, start + earlier, at)
    } by {
      neighbors_decide_sides(steps, keys, run, item, earlier, at - start)
    }
  }
}

// Within a run, each step away from `cut` puts one more row on the wrong side.
pub proof fn run_has_one_best_cut(belongs_after: [Bool], start: Int, cut: Int, end: Int) {
  require 0 <= start <= cut <= end <= belongs_after.size
  require every at in start..end { belongs_after[at] == (at >= cut) }
  claim every other in start..=end {
    misplaced_by(belongs_after, other)
      == misplaced_by(belongs_after, cut) + max(other - cut, cut - other)
  }

  decreases end - start

  if cut < end {
    run_has_one_best_cut(belongs_after, start, cut, end - 1)
  } else if start < cut {
    run_has_one_best_cut(belongs_after, start + 1, cut, end)
  }
}

proof fn clean_cut_is_cleanest(belongs_after: [Bool], clean: Int, cut: Int) {
  require 0 <= clean <= belongs_after.size
  require every at in 0..belongs_after.size { belongs_after[at] == (at >= clean) }
  claim is_cleanest(belongs_after, cut) == (cut == clean)

  prove misplaced_by(belongs_after, clean) == 0
}

// Making one step's choices only decides pairs that were unsettled.
pub proof fn settling_keeps_order<Row>(
  chain: Chain,
  at: Int,
  step: Step,
  keys: [SortKey<Row>],
  rows: [Row],
  item: Row,
) {
  require 0 <= at < chain.steps.size, keeps_choices(step, chain.steps[at])

  spec settled = with_step(chain, at, step)
  claim if can_search(chain.steps, keys, rows) { can_search(settled.steps, keys, rows) }
  claim every index: Size {
    if suits_neighbors(settled.steps, keys, rows, item, index) {
      suits_neighbors(chain.steps, keys, rows, item, index)
    }
  }

  prove narrows(settled.steps, chain.steps)

  prove every pair in 0..rows.size - 1 {
    if is_in_order(verdict(chain.steps, keys, rows[pair], rows[pair + 1])) {
      is_in_order(verdict(settled.steps, keys, rows[pair], rows[pair + 1]))
    }
  } by {
    narrowing_keeps_verdict(settled.steps, chain.steps, keys, rows[pair], rows[pair + 1])
  }
}

// These are all the ways to make the original's open choices.
pub spec fn are_versions(versions: [Step], original: Step) -> Bool {
  every step: Step {
    versions.has(step) == (keeps_choices(step, original) and not is_open(step))
  }
}

// Trying each version of one step covers every reading of the chain.
pub proof fn versions_cover_readings<Row>(
  chain: Chain,
  at: Int,
  versions: [Step],
  keys: [SortKey<Row>],
  rows: [Row],
  item: Row,
  index: Int,
) {
  require 0 <= at < chain.steps.size, are_versions(versions, chain.steps[at])
  claim might_put(chain, keys, rows, item, index) == any step in versions {
    might_put(with_step(chain, at, step), keys, rows, item, index)
  }
}

// An order that depends on an open choice is reversed when every choice is made the other way.
pub proof fn two_readings_are_enough<Row>(steps: [Step], keys: [SortKey<Row>], a: Row, b: Row) {
  spec said = verdict(steps, keys, a, b)
  spec one = verdict(settled_steps(steps, :ascending, :last), keys, a, b)
  spec other = verdict(settled_steps(steps, :descending, :first), keys, a, b)
  claim if said == :unsettled {
    (one == :before and other == :after) or (one == :after and other == :before)
  } else {
    one == said and other == said
  }

  if steps.size > 0 {
    last = steps.size - 1
    two_readings_are_enough(steps[..last], keys, a, b)
    prove settled_steps(steps, :ascending, :last)[..last]
      == settled_steps(steps[..last], :ascending, :last)
    prove settled_steps(steps, :descending, :first)[..last]
      == settled_steps(steps[..last], :descending, :first)
  }
}

// Returns an index up to `limit` that leaves as few rows on the wrong side as any of those.
spec fn best_cut_up_to(belongs_after: [Bool], limit: Int) -> Int {
  require 0 <= limit <= belongs_after.size
  claim 0 <= result <= limit and every other in 0..=limit {
    misplaced_by(belongs_after, result) <= misplaced_by(belongs_after, other)
  }

  if limit == 0 { return 0 }
  best = best_cut_up_to(belongs_after, limit - 1)
  if misplaced_by(belongs_after, limit) < misplaced_by(belongs_after, best) { limit } else { best }
}

pub proof fn cleanest_cut_is_a_turn(belongs_after: [Bool], cut: Int) {
  require is_cleanest(belongs_after, cut)
  claim (cut == 0 or not belongs_after[cut - 1])
    and (cut == belongs_after.size or belongs_after[cut])

  if cut > 0 {
    prove misplaced_by(belongs_after, cut) <= misplaced_by(belongs_after, cut - 1)
  }

  if cut < belongs_after.size {
    prove misplaced_by(belongs_after, cut) <= misplaced_by(belongs_after, cut + 1)
  }
}

pub spec fn is_only_place<Row>(
  chain: Chain,
  keys: [SortKey<Row>],
  rows: [Row],
  item: Row,
  index: Int,
) -> Bool {
  every cut in 0..=rows.size {
    if might_put(chain, keys, rows, item, cut) { cut == index }
  }
}

proof fn only_place_suits_a_reading<Row>(
  chain: Chain,
  direction: Direction,
  missing: End,
  keys: [SortKey<Row>],
  rows: [Row],
  item: Row,
  index: Int,
) {
  require is_only_place(chain, keys, rows, item, index)

  spec steps = settled_steps(chain.steps, direction, missing)
  claim 0 <= index <= rows.size
    and (index == 0 or verdict(steps, keys, item, rows[index - 1]) != :before)
    and (index == rows.size or verdict(steps, keys, item, rows[index]) == :before)

  reading = Chain { steps }
  belongs_after = later_rows(reading.steps, keys, rows, item)
  cut = best_cut_up_to(belongs_after, rows.size)
  cleanest_cut_is_a_turn(belongs_after, cut)
}

// If a chain allows just one index, no open choice is needed to order the item with its neighbors.
pub proof fn only_place_is_settled<Row>(
  chain: Chain,
  keys: [SortKey<Row>],
  rows: [Row],
  item: Row,
  index: Int,
) {
  require is_only_place(chain, keys, rows, item, index)
  claim is_on_its_side(chain.steps, keys, rows, item, index, index - 1)
    and is_on_its_side(chain.steps, keys, rows, item, index, index)

  only_place_suits_a_reading(chain, :ascending, :last, keys, rows, item, index)
  only_place_suits_a_reading(chain, :descending, :first, keys, rows, item, index)
  if index > 0 {
    two_readings_are_enough(chain.steps, keys, item, rows[index - 1])
  }

  if index < rows.size {
    two_readings_are_enough(chain.steps, keys, item, rows[index])
  }
}
