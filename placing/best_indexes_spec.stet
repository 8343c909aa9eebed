// Which indexes are the best for a list of runs, and why best_indexes.stet finds them. None of it
// runs.

import ../chain { Way }
import ./placement_spec { is_best_index, misplaced_by }
import ./runs { Choice, Run }

// The runs lie end to end, from the start of the list.
pub spec fn are_tiles(runs: [Run]) -> Bool {
  runs.size > 0
    and runs[0].start == 0
    and every at in 1..runs.size { runs[at].start == runs[at - 1].end }
}

// The choices that are made the opposite way.
pub spec data Reversals { choices: List<Choice?> }

pub spec fn index_in(run: Run, reversals: Reversals) -> Int {
  if reversals.choices.has(run.choice) { run.opposite } else { run.usual }
}

// For each row of the runs, whether it belongs after the item.
pub spec fn sides_of(runs: [Run], reversals: Reversals) -> [Bool] {
  last = runs.last() else return []
  sides_of(runs[..runs.size - 1], reversals)
    + range_list(last.start, last.end).map(at => at >= index_in(last, reversals))
}

// For some way to make the choices, no index leaves fewer rows on the wrong side.
pub spec fn is_possible(runs: [Run], index: Int) -> Bool {
  any reversals: Reversals { is_best_index(sides_of(runs, reversals), index) }
}

pub spec fn share_no_choice(runs: [Run]) -> Bool {
  every at in 0..runs.size {
    every earlier in 0..at {
      runs[at].choice is none or runs[at].choice != runs[earlier].choice
    }
  }
}

pub spec fn is_split_at(sides: [Bool], run: Run, split: Int) -> Bool {
  run.end <= sides.size and every at in run.start..run.end { sides[at] == (at >= split) }
}

pub proof fn sides_of_run(runs: [Run], reversals: Reversals, at: Int) {
  require are_tiles(runs), 0 <= at < runs.size
  claim sides_of(runs, reversals).size == runs[runs.size - 1].end
  claim is_split_at(sides_of(runs, reversals), runs[at], index_in(runs[at], reversals))

  if runs.size > 1 {
    sides_of_run(runs[..runs.size - 1], reversals, min(at, runs.size - 2))
  }
}

// Returns the position of the run that has this row.
pub spec fn run_with(runs: [Run], row: Int) -> Int {
  require are_tiles(runs), 0 <= row < runs[runs.size - 1].end
  claim 0 <= result < runs.size and runs[result].start <= row < runs[result].end

  if row >= runs[runs.size - 1].start {
    runs.size - 1
  } else {
    run_with(runs[..runs.size - 1], row)
  }
}

// Returns an index that's possible, so there always is one.
pub spec fn usual_index(runs: [Run]) -> Int {
  require are_tiles(runs)
  claim is_possible(runs, result) and 0 <= result <= runs[runs.size - 1].end

  usual = Reversals { choices: [] }
  proof sides_of_run(runs, usual, 0)
  sides = sides_of(runs, usual)
  index = placement_spec.best_index_up_to(sides, sides.size)
  prove is_best_index(sides, index)
  index
}

// The most that moving the index to the left could gain.
spec fn left_gain(sides: [Bool], index: Int) -> Int {
  require 0 <= index <= sides.size
  claim result >= 0
  claim every other in 0..=index {
    misplaced_by(sides, index) - misplaced_by(sides, other) <= result
  }

  claim any other in 0..=index {
    misplaced_by(sides, index) - misplaced_by(sides, other) == result
  }

  if index == 0 { return 0 }
  max(left_gain(sides, index - 1) + if sides[index - 1] { 1 } else { -1 }, 0)
}

spec fn right_gain(sides: [Bool], index: Int) -> Int {
  require 0 <= index <= sides.size
  claim result >= 0
  claim every other in index..=sides.size {
    misplaced_by(sides, index) - misplaced_by(sides, other) <= result
  }

  claim any other in index..=sides.size {
    misplaced_by(sides, index) - misplaced_by(sides, other) == result
  }

  decreases sides.size - index

  if index == sides.size { return 0 }
  max(right_gain(sides, index + 1) + if sides[index] { -1 } else { 1 }, 0)
}

proof fn left_gain_in_run(sides: [Bool], run: Run, split: Int, index: Int) {
  require is_split_at(sides, run, split),
    run.start <= split <= run.end,
    run.start <= index <= run.end
  claim left_gain(sides, index)
    == max(left_gain(sides, run.start) - (min(index, split) - run.start), 0) + max(index - split, 0)

  if index > run.start { left_gain_in_run(sides, run, split, index - 1) }
}

proof fn right_gain_in_run(sides: [Bool], run: Run, split: Int, index: Int) {
  require is_split_at(sides, run, split),
    run.start <= split <= run.end,
    run.start <= index <= run.end
  claim right_gain(sides, index)
    == max(right_gain(sides, run.end) - (run.end - max(index, split)), 0) + max(split - index, 0)
  decreases run.end - index

  if index < run.end { right_gain_in_run(sides, run, split, index + 1) }
}

// The left gain at the end of the first `count` runs, if each has as few later rows as it can.
pub spec fn least_left_gain(runs: [Run], count: Int) -> Int {
  if not 0 < count <= runs.size { return 0 }
  run = runs[count - 1]
  max(least_left_gain(runs, count - 1) - (run.high() - run.start), 0) + (run.end - run.high())
}

// The right gain at the start of run `at`, if it and the rest have as few earlier rows as they can.
pub spec fn least_right_gain(runs: [Run], at: Int) -> Int {
  decreases runs.size - at

  if not 0 <= at < runs.size { return 0 }
  run = runs[at]
  max(least_right_gain(runs, at + 1) - (run.end - run.low()), 0) + (run.low() - run.start)
}

// The index is one that run `at` allows, and it's deep enough inside that run that leaving it
// either way loses at least the least gain there.
pub spec fn is_contender(runs: [Run], at: Int, index: Int) -> Bool {
  0 <= at < runs.size
    and (index == runs[at].usual or index == runs[at].opposite)
    and runs[at].start + least_left_gain(runs, at)
      <= index
      <= runs[at].end - least_right_gain(runs, at + 1)
}

spec fn are_split(sides: [Bool], runs: [Run], reversals: Reversals) -> Bool {
  are_tiles(runs)
    and sides.size == runs[runs.size - 1].end
    and every at in 0..runs.size { is_split_at(sides, runs[at], index_in(runs[at], reversals)) }
}

proof fn sides_are_split(runs: [Run], reversals: Reversals) {
  require are_tiles(runs)
  claim are_split(sides_of(runs, reversals), runs, reversals)
}

proof fn left_gain_is_no_less(sides: [Bool], runs: [Run], reversals: Reversals, at: Int) {
  require are_split(sides, runs, reversals), 0 <= at < runs.size
  claim least_left_gain(runs, at) <= left_gain(sides, runs[at].start)
  claim if every earlier in 0..at { index_in(runs[earlier], reversals) == runs[earlier].high() } {
    least_left_gain(runs, at) == left_gain(sides, runs[at].start)
  }

  if at > 0 {
    run = runs[at - 1]
    left_gain_is_no_less(sides, runs, reversals, at - 1)
    left_gain_in_run(sides, run, index_in(run, reversals), run.end)
  }
}

proof fn right_gain_is_no_less(sides: [Bool], runs: [Run], reversals: Reversals, at: Int) {
  require are_split(sides, runs, reversals), 0 <= at < runs.size
  claim least_right_gain(runs, at + 1) <= right_gain(sides, runs[at].end)
  claim if every later in at + 1..runs.size {
    index_in(runs[later], reversals) == runs[later].low()
  } {
    least_right_gain(runs, at + 1) == right_gain(sides, runs[at].end)
  }

  decreases runs.size - at

  if at < runs.size - 1 {
    run = runs[at + 1]
    right_gain_is_no_less(sides, runs, reversals, at + 1)
    right_gain_in_run(sides, run, index_in(run, reversals), run.start)
  }
}

proof fn best_index_covers_gains(sides: [Bool], run: Run, index: Int) {
  require is_split_at(sides, run, index), run.start <= index <= run.end
  claim is_best_index(sides, index)
    == (run.start + left_gain(sides, run.start) <= index <= run.end - right_gain(sides, run.end))

  left_gain_in_run(sides, run, index, index)
  right_gain_in_run(sides, run, index, index)
}

proof fn best_index_is_a_contender(sides: [Bool], runs: [Run], reversals: Reversals, index: Int) {
  require are_split(sides, runs, reversals), is_best_index(sides, index)
  claim any at in 0..runs.size { is_contender(runs, at, index) }

  at = if index < sides.size { run_with(runs, index) } else { runs.size - 1 }
  placement_spec.best_index_is_a_turn(sides, index)
  best_index_covers_gains(sides, runs[at], index)
  left_gain_is_no_less(sides, runs, reversals, at)
  right_gain_is_no_less(sides, runs, reversals, at)
}

pub proof fn possible_index_is_a_contender(runs: [Run], index: Int) {
  require are_tiles(runs)
  claim if is_possible(runs, index) {
    any at in 0..runs.size { is_contender(runs, at, index) }
  }

  prove every reversals: Reversals {
    if is_best_index(sides_of(runs, reversals), index) {
      any at in 0..runs.size { is_contender(runs, at, index) }
    }
  } by {
    sides_are_split(runs, reversals)
    best_index_is_a_contender(sides_of(runs, reversals), runs, reversals, index)
  }
}

proof fn runs_are_in_order(runs: [Run], at: Int, later: Int) {
  require are_tiles(runs), 0 <= at < later < runs.size
  claim runs[at].end <= runs[later].start

  if at < later - 1 { runs_are_in_order(runs, at, later - 1) }
}

// Of a run's two indexes, the one that's nearer to an index that isn't between them.
spec fn nearest(run: Run, index: Int) -> Int {
  if run.high() <= index { run.high() } else { run.low() }
}

// If no two runs share a choice, each can be made in the index's favor.
proof fn choices_can_favor_an_index(runs: [Run], at: Int, index: Int) {
  require are_tiles(runs), share_no_choice(runs), is_contender(runs, at, index)
  claim is_possible(runs, index)

  reversals = Reversals {
    choices: runs.map(run => if nearest(run, index) == run.usual { none } else { run.choice }),
  }

  prove every other in 0..runs.size {
    index_in(runs[other], reversals) == nearest(runs[other], index)
  }

  prove every earlier in 0..at { index_in(runs[earlier], reversals) == runs[earlier].high() } by {
    runs_are_in_order(runs, earlier, at)
  }

  sides = sides_of(runs, reversals)
  sides_are_split(runs, reversals)
  best_index_covers_gains(sides, runs[at], index)
  left_gain_is_no_less(sides, runs, reversals, at)
  right_gain_is_no_less(sides, runs, reversals, at)
}

pub proof fn contender_is_possible(runs: [Run], index: Int) {
  require are_tiles(runs), share_no_choice(runs)
  claim if any at in 0..runs.size { is_contender(runs, at, index) } { is_possible(runs, index) }

  prove every at in 0..runs.size {
    if is_contender(runs, at, index) { is_possible(runs, index) }
  } by {
    choices_can_favor_an_index(runs, at, index)
  }
}

proof fn same_indexes_give_same_sides(a: [Run], by_a: Reversals, b: [Run], by_b: Reversals) {
  require a.size == b.size
  require every at in 0..a.size {
    a[at].start == b[at].start
      and a[at].end == b[at].end
      and index_in(a[at], by_a) == index_in(b[at], by_b)
  }

  claim sides_of(a, by_a) == sides_of(b, by_b)

  if a.size > 0 {
    same_indexes_give_same_sides(a[..a.size - 1], by_a, b[..b.size - 1], by_b)
  }
}

spec fn is_settling(settled: [Run], runs: [Run], choice: Choice, way: Way) -> Bool {
  settled.size == runs.size
    and every at in 0..runs.size { settled[at] == runs[at].settled(choice, way) }
}

proof fn settling_adds_no_index(
  runs: [Run],
  settled: [Run],
  choice: Choice,
  way: Way,
  reversals: Reversals,
  index: Int,
) {
  require is_settling(settled, runs, choice, way),
    is_best_index(sides_of(settled, reversals), index)
  claim is_possible(runs, index)

  others = reversals.choices.filter(other => other != choice)
  made = Reversals { choices: if way == :opposite { others + [some(choice)] } else { others } }
  same_indexes_give_same_sides(runs, made, settled, reversals)
}

pub proof fn both_ways_cover_a_choice(
  runs: [Run],
  usual: [Run],
  opposite: [Run],
  choice: Choice,
  index: Int,
) {
  require is_settling(usual, runs, choice, :usual), is_settling(opposite, runs, choice, :opposite)
  claim is_possible(runs, index) == (is_possible(usual, index) or is_possible(opposite, index))

  prove every reversals: Reversals {
    if is_best_index(sides_of(runs, reversals), index) {
      is_possible(usual, index) or is_possible(opposite, index)
    }
  } by {
    if reversals.choices.has(choice) {
      same_indexes_give_same_sides(runs, reversals, opposite, reversals)
    } else {
      same_indexes_give_same_sides(runs, reversals, usual, reversals)
    }
  }

  prove every reversals: Reversals {
    if is_best_index(sides_of(usual, reversals), index) { is_possible(runs, index) }
  } by {
    settling_adds_no_index(runs, usual, choice, :usual, reversals, index)
  }

  prove every reversals: Reversals {
    if is_best_index(sides_of(opposite, reversals), index) { is_possible(runs, index) }
  } by {
    settling_adds_no_index(runs, opposite, choice, :opposite, reversals, index)
  }
}
