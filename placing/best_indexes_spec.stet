// What it means to cut a list of runs, in the terms that the claims use. None of it runs.

import ../chain { Way }
import ./placement_spec { is_cleanest, misplaced_by }
import ./runs { Choice, Run }

// The runs lie end to end, from the start of the list.
pub spec fn are_tiles(runs: [Run]) -> Bool {
  runs.size > 0
    and runs[0].start == 0
    and every at in 1..runs.size { runs[at].start == runs[at - 1].end }
}

// The choices that are made the opposite way.
pub spec data Reversals { choices: List<Choice?> }

pub spec fn index_in(run: Run, reversals: Reversals) -> Int {
  if reversals.choices.has(run.choice) { run.opposite } else { run.usual }
}

// For each row of the runs, whether it belongs after the item.
pub spec fn sides_of(runs: [Run], reversals: Reversals) -> [Bool] {
  last = runs.last() else return []
  sides_of(runs[..runs.size - 1], reversals)
    + range_list(last.start, last.end).map(at => at >= index_in(last, reversals))
}

// For some way to make the choices, no cut leaves fewer rows on the wrong side.
pub spec fn can_cut(runs: [Run], cut: Int) -> Bool {
  any reversals: Reversals { is_cleanest(sides_of(runs, reversals), cut) }
}

pub spec fn share_no_choice(runs: [Run]) -> Bool {
  every at in 0..runs.size {
    every earlier in 0..at {
      runs[at].choice is none or runs[at].choice != runs[earlier].choice
    }
  }
}

pub spec fn is_split_at(sides: [Bool], run: Run, index: Int) -> Bool {
  run.end <= sides.size and every at in run.start..run.end { sides[at] == (at >= index) }
}

pub proof fn sides_of_run(runs: [Run], reversals: Reversals, at: Int) {
  require are_tiles(runs), 0 <= at < runs.size
  claim sides_of(runs, reversals).size == runs[runs.size - 1].end
  claim is_split_at(sides_of(runs, reversals), runs[at], index_in(runs[at], reversals))

  if runs.size > 1 {
    sides_of_run(runs[..runs.size - 1], reversals, min(at, runs.size - 2))
  }
}

// Returns the position of the run that has this row.
pub spec fn run_with(runs: [Run], row: Int) -> Int {
  require are_tiles(runs), 0 <= row < runs[runs.size - 1].end
  claim 0 <= result < runs.size and runs[result].start <= row < runs[result].end

  if row >= runs[runs.size - 1].start {
    runs.size - 1
  } else {
    run_with(runs[..runs.size - 1], row)
  }
}

// Returns a cut that's possible, so there always is one.
pub spec fn usual_cut(runs: [Run]) -> Int {
  require are_tiles(runs)
  claim can_cut(runs, result) and 0 <= result <= runs[runs.size - 1].end

  usual = Reversals { choices: [] }
  proof sides_of_run(runs, usual, 0)
  sides = sides_of(runs, usual)
  cut = placement_spec.best_cut_up_to(sides, sides.size)
  prove is_cleanest(sides, cut)
  cut
}

// The most that moving the cut to the left could gain.
spec fn left_gain(sides: [Bool], cut: Int) -> Int {
  require 0 <= cut <= sides.size
  claim result >= 0
  claim every other in 0..=cut {
    misplaced_by(sides, cut) - misplaced_by(sides, other) <= result
  }

  claim any other in 0..=cut {
    misplaced_by(sides, cut) - misplaced_by(sides, other) == result
  }

  if cut == 0 { return 0 }
  max(left_gain(sides, cut - 1) + if sides[cut - 1] { 1 } else { -1 }, 0)
}

spec fn right_gain(sides: [Bool], cut: Int) -> Int {
  require 0 <= cut <= sides.size
  claim result >= 0
  claim every other in cut..=sides.size {
    misplaced_by(sides, cut) - misplaced_by(sides, other) <= result
  }

  claim any other in cut..=sides.size {
    misplaced_by(sides, cut) - misplaced_by(sides, other) == result
  }

  decreases sides.size - cut

  if cut == sides.size { return 0 }
  max(right_gain(sides, cut + 1) + if sides[cut] { -1 } else { 1 }, 0)
}

proof fn left_gain_in_run(sides: [Bool], run: Run, index: Int, cut: Int) {
  require is_split_at(sides, run, index), run.start <= index <= run.end, run.start <= cut <= run.end
  claim left_gain(sides, cut)
    == max(left_gain(sides, run.start) - (min(cut, index) - run.start), 0) + max(cut - index, 0)

  if cut > run.start { left_gain_in_run(sides, run, index, cut - 1) }
}

proof fn right_gain_in_run(sides: [Bool], run: Run, index: Int, cut: Int) {
  require is_split_at(sides, run, index), run.start <= index <= run.end, run.start <= cut <= run.end
  claim right_gain(sides, cut)
    == max(right_gain(sides, run.end) - (run.end - max(cut, index)), 0) + max(index - cut, 0)
  decreases run.end - cut

  if cut < run.end { right_gain_in_run(sides, run, index, cut + 1) }
}

// The left gain at the end of the first `count` runs, if each has as few later rows as it can.
pub spec fn left_debt(runs: [Run], count: Int) -> Int {
  if not 0 < count <= runs.size { return 0 }
  run = runs[count - 1]
  max(left_debt(runs, count - 1) - (run.high() - run.start), 0) + (run.end - run.high())
}

// The right gain at the start of run `at`, if it and the rest have as few earlier rows as they can.
pub spec fn right_debt(runs: [Run], at: Int) -> Int {
  decreases runs.size - at

  if not 0 <= at < runs.size { return 0 }
  run = runs[at]
  max(right_debt(runs, at + 1) - (run.end - run.low()), 0) + (run.low() - run.start)
}

// The cut is one that run `at` allows, and it's deep enough inside that run to cover both debts.
pub spec fn is_hopeful(runs: [Run], at: Int, cut: Int) -> Bool {
  0 <= at < runs.size
    and (cut == runs[at].usual or cut == runs[at].opposite)
    and runs[at].start + left_debt(runs, at) <= cut <= runs[at].end - right_debt(runs, at + 1)
}

spec fn are_split(sides: [Bool], runs: [Run], reversals: Reversals) -> Bool {
  are_tiles(runs)
    and sides.size == runs[runs.size - 1].end
    and every at in 0..runs.size { is_split_at(sides, runs[at], index_in(runs[at], reversals)) }
}

proof fn sides_are_split(runs: [Run], reversals: Reversals) {
  require are_tiles(runs)
  claim are_split(sides_of(runs, reversals), runs, reversals)
}

proof fn left_debt_is_least(sides: [Bool], runs: [Run], reversals: Reversals, at: Int) {
  require are_split(sides, runs, reversals), 0 <= at < runs.size
  claim left_debt(runs, at) <= left_gain(sides, runs[at].start)
  claim if every earlier in 0..at { index_in(runs[earlier], reversals) == runs[earlier].high() } {
    left_debt(runs, at) == left_gain(sides, runs[at].start)
  }

  if at > 0 {
    run = runs[at - 1]
    left_debt_is_least(sides, runs, reversals, at - 1)
    left_gain_in_run(sides, run, index_in(run, reversals), run.end)
  }
}

proof fn right_debt_is_least(sides: [Bool], runs: [Run], reversals: Reversals, at: Int) {
  require are_split(sides, runs, reversals), 0 <= at < runs.size
  claim right_debt(runs, at + 1) <= right_gain(sides, runs[at].end)
  claim if every later in at + 1..runs.size {
    index_in(runs[later], reversals) == runs[later].low()
  } {
    right_debt(runs, at + 1) == right_gain(sides, runs[at].end)
  }

  decreases runs.size - at

  if at < runs.size - 1 {
    run = runs[at + 1]
    right_debt_is_least(sides, runs, reversals, at + 1)
    right_gain_in_run(sides, run, index_in(run, reversals), run.start)
  }
}

proof fn cleanest_index_covers_gains(sides: [Bool], run: Run, index: Int) {
  require is_split_at(sides, run, index), run.start <= index <= run.end
  claim is_cleanest(sides, index)
    == (run.start + left_gain(sides, run.start) <= index <= run.end - right_gain(sides, run.end))

  left_gain_in_run(sides, run, index, index)
  right_gain_in_run(sides, run, index, index)
}

proof fn cleanest_cut_is_hopeful(sides: [Bool], runs: [Run], reversals: Reversals, cut: Int) {
  require are_split(sides, runs, reversals), is_cleanest(sides, cut)
  claim any at in 0..runs.size { is_hopeful(runs, at, cut) }

  at = if cut < sides.size { run_with(runs, cut) } else { runs.size - 1 }
  placement_spec.cleanest_cut_is_a_turn(sides, cut)
  cleanest_index_covers_gains(sides, runs[at], cut)
  left_debt_is_least(sides, runs, reversals, at)
  right_debt_is_least(sides, runs, reversals, at)
}

pub proof fn possible_cut_is_hopeful(runs: [Run], cut: Int) {
  require are_tiles(runs)
  claim if can_cut(runs, cut) {
    any at in 0..runs.size { is_hopeful(runs, at, cut) }
  }

  prove every reversals: Reversals {
    if is_cleanest(sides_of(runs, reversals), cut) {
      any at in 0..runs.size { is_hopeful(runs, at, cut) }
    }
  } by {
    sides_are_split(runs, reversals)
    cleanest_cut_is_hopeful(sides_of(runs, reversals), runs, reversals, cut)
  }
}

proof fn runs_are_in_order(runs: [Run], at: Int, later: Int) {
  require are_tiles(runs), 0 <= at < later < runs.size
  claim runs[at].end <= runs[later].start

  if at < later - 1 { runs_are_in_order(runs, at, later - 1) }
}

// Of a run's two indexes, the one that's nearer to a cut that isn't between them.
spec fn nearest(run: Run, cut: Int) -> Int {
  if run.high() <= cut { run.high() } else { run.low() }
}

// If no two runs share a choice, each can be made in the cut's favor.
proof fn choices_can_favor_a_cut(runs: [Run], at: Int, cut: Int) {
  require are_tiles(runs), share_no_choice(runs), is_hopeful(runs, at, cut)
  claim can_cut(runs, cut)

  reversals = Reversals {
    choices: runs.map(run => if nearest(run, cut) == run.usual { none } else { run.choice }),
  }

  prove every other in 0..runs.size {
    index_in(runs[other], reversals) == nearest(runs[other], cut)
  }

  prove every earlier in 0..at { index_in(runs[earlier], reversals) == runs[earlier].high() } by {
    runs_are_in_order(runs, earlier, at)
  }

  sides = sides_of(runs, reversals)
  sides_are_split(runs, reversals)
  cleanest_index_covers_gains(sides, runs[at], cut)
  left_debt_is_least(sides, runs, reversals, at)
  right_debt_is_least(sides, runs, reversals, at)
}

pub proof fn hopeful_cut_is_possible(runs: [Run], cut: Int) {
  require are_tiles(runs), share_no_choice(runs)
  claim if any at in 0..runs.size { is_hopeful(runs, at, cut) } { can_cut(runs, cut) }

  prove every at in 0..runs.size {
    if is_hopeful(runs, at, cut) { can_cut(runs, cut) }
  } by {
    choices_can_favor_a_cut(runs, at, cut)
  }
}

proof fn same_indexes_give_same_sides(a: [Run], by_a: Reversals, b: [Run], by_b: Reversals) {
  require a.size == b.size
  require every at in 0..a.size {
    a[at].start == b[at].start
      and a[at].end == b[at].end
      and index_in(a[at], by_a) == index_in(b[at], by_b)
  }

  claim sides_of(a, by_a) == sides_of(b, by_b)

  if a.size > 0 {
    same_indexes_give_same_sides(a[..a.size - 1], by_a, b[..b.size - 1], by_b)
  }
}

spec fn is_settling(settled: [Run], runs: [Run], choice: Choice, way: Way) -> Bool {
  settled.size == runs.size
    and every at in 0..runs.size { settled[at] == runs[at].settled(choice, way) }
}

proof fn settling_adds_no_cut(
  runs: [Run],
  settled: [Run],
  choice: Choice,
  way: Way,
  reversals: Reversals,
  cut: Int,
) {
  require is_settling(settled, runs, choice, way), is_cleanest(sides_of(settled, reversals), cut)
  claim can_cut(runs, cut)

  others = reversals.choices.filter(other => other != choice)
  made = Reversals { choices: if way == :opposite { others + [some(choice)] } else { others } }
  same_indexes_give_same_sides(runs, made, settled, reversals)
}

pub proof fn both_ways_cover_a_choice(
  runs: [Run],
  usual: [Run],
  opposite: [Run],
  choice: Choice,
  cut: Int,
) {
  require is_settling(usual, runs, choice, :usual), is_settling(opposite, runs, choice, :opposite)
  claim can_cut(runs, cut) == (can_cut(usual, cut) or can_cut(opposite, cut))

  prove every reversals: Reversals {
    if is_cleanest(sides_of(runs, reversals), cut) { can_cut(usual, cut) or can_cut(opposite, cut) }
  } by {
    if reversals.choices.has(choice) {
      same_indexes_give_same_sides(runs, reversals, opposite, reversals)
    } else {
      same_indexes_give_same_sides(runs, reversals, usual, reversals)
    }
  }

  prove every reversals: Reversals {
    if is_cleanest(sides_of(usual, reversals), cut) { can_cut(runs, cut) }
  } by {
    settling_adds_no_cut(runs, usual, choice, :usual, reversals, cut)
  }

  prove every reversals: Reversals {
    if is_cleanest(sides_of(opposite, reversals), cut) { can_cut(runs, cut) }
  } by {
    settling_adds_no_cut(runs, opposite, choice, :opposite, reversals, cut)
  }
}
