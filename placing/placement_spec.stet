// Where a chain might put a new item, in the terms that the claims use. None of it runs.

import ../chain { Chain, Step, Way, is_open, reading_steps }
import ../order_spec { are_consistent, is_in_order, later_steps_only_break_ties, verdict }
import ../sort_key { SortKey }
import ./placement { Candidate, Placement }

pub spec fn offers(placement: Placement, index: Int) -> Bool {
  match placement {
    :at(agreed) => index == agreed
    :ambiguous(candidates) => any candidate in candidates { candidate.index == index }
    :unexplained => false
  }
}

// There are two or more, in rising order.
pub spec fn are_rivals(candidates: [Candidate]) -> Bool {
  candidates.size >= 2
    and every at in 1..candidates.size { candidates[at - 1].index < candidates[at].index }
}

// There's at least one index, each suits its neighbors, and they're just those where the chain
// might put the item.
pub spec fn are_places_for<Row>(
  indexes: [Size],
  chain: Chain,
  keys: [SortKey<Row>],
  rows: [Row],
  item: Row,
) -> Bool {
  indexes.size > 0
    and (every index in indexes { suits_neighbors(chain.steps, keys, rows, item, index) })
    and every index: Size {
      if can_search(chain.steps, keys, rows) {
        indexes.has(index) == might_put(chain, keys, rows, item, index)
      }
    }
}

// For some way to make the chain's open choices, no index leaves fewer rows on the wrong side.
pub spec fn might_put<Row>(
  chain: Chain,
  keys: [SortKey<Row>],
  rows: [Row],
  item: Row,
  index: Int,
) -> Bool {
  any reading: Chain {
    is_reading(reading.steps, chain.steps)
      and is_best_index(later_rows(reading.steps, keys, rows, item), index)
  }
}

// These are the original steps, with every open choice made.
pub spec fn is_reading(steps: [Step], original: [Step]) -> Bool {
  narrows(steps, original) and every step in steps { not is_open(step) }
}

spec fn narrows(steps: [Step], original: [Step]) -> Bool {
  steps.size == original.size
    and every at in 0..steps.size { keeps_choices(steps[at], original[at]) }
}

spec fn keeps_choices(step: Step, original: Step) -> Bool {
  step == Step { ..original, direction: step.direction, missing: step.missing }
    and (original.direction is none or step.direction == original.direction)
    and (original.missing is none or step.missing == original.missing)
}

// For each row, whether it belongs after the item.
pub spec fn later_rows<Row>(steps: [Step], keys: [SortKey<Row>], rows: [Row], item: Row) -> [Bool] {
  rows.map(row => verdict(steps, keys, item, row) == :before)
}

// No other index leaves fewer rows on the wrong side of the item.
pub spec fn is_best_index(belongs_after: [Bool], index: Int) -> Bool {
  0 <= index <= belongs_after.size and every other in 0..=belongs_after.size {
    misplaced_by(belongs_after, index) <= misplaced_by(belongs_after, other)
  }
}

pub spec fn misplaced_by(belongs_after: [Bool], index: Int) -> Int {
  require 0 <= index <= belongs_after.size

  belongs_after[..index].count(is_after => is_after)
    + belongs_after[index..].count(is_after => not is_after)
}

// The steps don't put the item before the row on its left, or the row on its right before the item.
pub spec fn suits_neighbors<Row>(
  steps: [Step],
  keys: [SortKey<Row>],
  rows: [Row],
  item: Row,
  index: Int,
) -> Bool {
  0 <= index <= rows.size
    and (index == 0 or verdict(steps, keys, item, rows[index - 1]) != :before)
    and (index == rows.size or verdict(steps, keys, item, rows[index]) != :after)
}

// Later steps only break ties, so an index that suits a chain suits any start of it.
pub proof fn start_suits_neighbors<Row>(
  steps: [Step],
  longer: [Step],
  keys: [SortKey<Row>],
  rows: [Row],
  item: Row,
  index: Int,
) {
  require steps.is_prefix_of(longer), suits_neighbors(longer, keys, rows, item, index)
  claim suits_neighbors(steps, keys, rows, item, index)

  // If the start put the item before the row on its left, the longer chain would too.
  if index > 0 {
    later_steps_only_break_ties(longer, steps.size, keys, item, rows[index - 1])
  }

  // The same goes for putting it after the row on its right.
  if index < rows.size {
    later_steps_only_break_ties(longer, steps.size, keys, item, rows[index])
  }
}

// What a binary search between the strays needs.
pub spec fn can_search<Row>(steps: [Step], keys: [SortKey<Row>], rows: [Row]) -> Bool {
  are_consistent(keys) and every pair in 0..rows.size - 1 {
    is_stray(steps, pair) or is_in_order(verdict(steps, keys, rows[pair], rows[pair + 1]))
  }
}

pub spec fn is_stray(steps: [Step], pair: Int) -> Bool {
  any step in steps { step.strays.has(pair) }
}

// The steps put row `at` on the side of the item where it would be, if the item went at `index`.
spec fn is_on_its_side<Row>(
  steps: [Step],
  keys: [SortKey<Row>],
  rows: [Row],
  item: Row,
  index: Int,
  at: Int,
) -> Bool {
  if not 0 <= at < rows.size { return true }
  said = verdict(steps, keys, item, rows[at])
  if at < index { said is :after | :tied } else { said == :before }
}

pub proof fn narrowing_keeps_verdict<Row>(
  steps: [Step],
  original: [Step],
  keys: [SortKey<Row>],
  a: Row,
  b: Row,
) {
  require narrows(steps, original)
  claim verdict(original, keys, a, b) == :unsettled
    or verdict(steps, keys, a, b) == verdict(original, keys, a, b)

  if steps.size > 0 {
    last = steps.size - 1
    narrowing_keeps_verdict(steps[..last], original[..last], keys, a, b)
  }
}

// An order that depends on an open choice is reversed when every choice is made the other way.
pub proof fn two_readings_are_enough<Row>(steps: [Step], keys: [SortKey<Row>], a: Row, b: Row) {
  spec said = verdict(steps, keys, a, b)
  spec usual = verdict(reading_steps(steps, :usual), keys, a, b)
  spec opposite = verdict(reading_steps(steps, :opposite), keys, a, b)
  claim if said == :unsettled {
    (usual == :before and opposite == :after) or (usual == :after and opposite == :before)
  } else {
    usual == said and opposite == said
  }

  if steps.size > 0 {
    last = steps.size - 1
    two_readings_are_enough(steps[..last], keys, a, b)
    prove reading_steps(steps, :usual)[..last] == reading_steps(steps[..last], :usual)
    prove reading_steps(steps, :opposite)[..last] == reading_steps(steps[..last], :opposite)
  }
}

// Returns an index up to `limit` that leaves as few rows on the wrong side as any of those.
pub spec fn best_index_up_to(belongs_after: [Bool], limit: Int) -> Int {
  require 0 <= limit <= belongs_after.size
  claim 0 <= result <= limit and every other in 0..=limit {
    misplaced_by(belongs_after, result) <= misplaced_by(belongs_after, other)
  }

  if limit == 0 { return 0 }
  best = best_index_up_to(belongs_after, limit - 1)
  if misplaced_by(belongs_after, limit) < misplaced_by(belongs_after, best) { limit } else { best }
}

pub proof fn best_index_is_a_turn(belongs_after: [Bool], index: Int) {
  require is_best_index(belongs_after, index)
  claim (index == 0 or not belongs_after[index - 1])
    and (index == belongs_after.size or belongs_after[index])

  if index > 0 {
    prove misplaced_by(belongs_after, index) <= misplaced_by(belongs_after, index - 1)
  }

  if index < belongs_after.size {
    prove misplaced_by(belongs_after, index) <= misplaced_by(belongs_after, index + 1)
  }
}

pub spec fn is_only_place<Row>(
  chain: Chain,
  keys: [SortKey<Row>],
  rows: [Row],
  item: Row,
  index: Int,
) -> Bool {
  every other in 0..=rows.size {
    if might_put(chain, keys, rows, item, other) { other == index }
  }
}

proof fn only_place_suits_a_reading<Row>(
  chain: Chain,
  way: Way,
  keys: [SortKey<Row>],
  rows: [Row],
  item: Row,
  index: Int,
) {
  require is_only_place(chain, keys, rows, item, index)

  spec steps = reading_steps(chain.steps, way)
  claim 0 <= index <= rows.size
    and (index == 0 or verdict(steps, keys, item, rows[index - 1]) != :before)
    and (index == rows.size or verdict(steps, keys, item, rows[index]) == :before)

  reading = Chain { steps }
  belongs_after = later_rows(reading.steps, keys, rows, item)
  best = best_index_up_to(belongs_after, rows.size)
  best_index_is_a_turn(belongs_after, best)
}

// If a chain allows just one index, no open choice is needed to order the item with its neighbors.
pub proof fn only_place_is_settled<Row>(
  chain: Chain,
  keys: [SortKey<Row>],
  rows: [Row],
  item: Row,
  index: Int,
) {
  require is_only_place(chain, keys, rows, item, index)
  claim is_on_its_side(chain.steps, keys, rows, item, index, index - 1)
    and is_on_its_side(chain.steps, keys, rows, item, index, index)

  only_place_suits_a_reading(chain, :usual, keys, rows, item, index)
  only_place_suits_a_reading(chain, :opposite, keys, rows, item, index)
  if index > 0 {
    two_readings_are_enough(chain.steps, keys, item, rows[index - 1])
  }

  if index < rows.size {
    two_readings_are_enough(chain.steps, keys, item, rows[index])
  }
}
