// Finds the indexes that could leave the fewest rows on the wrong side of an item, from where it
// falls in each sorted run. It only works with positions, and never compares a row.
//
// Think of moving an index to the left, a row at a time. It gains one for each row that it passes
// which belongs after the item, and loses one for each that belongs before it. Moving right is the
// reverse. An index is among the best if no move gains more than it loses.
//
// So only the places where the item falls in a run can be the best. From there, a move loses one
// for each row up to the edge of that run, and can only gain in the runs beyond it. For example, 5
// falls at 3 and at 4 in the runs 1 2 3 9 and 6 7. From 4, passing the 9 gains one and nothing is
// lost on the way, so only 3 is the best.

import ./best_indexes_spec {
  are_tiles, is_contender, is_possible, least_left_gain, least_right_gain,
}
import ./runs { Choice, Run }

// Returns each index that's among the best, for some way to make the choices.
internal fn possible_indexes(runs: [Run]) -> List<Size> {
  proved require are_tiles(runs)
  claim every index: Size { result.has(index) == is_possible(runs, index) }

  // This is the usual case, and there may be thousands of chains for each row.
  if runs is [run] {
    prove every index: Size {
      is_possible(runs, index) == (index == run.usual or index == run.opposite)
    } by {
      best_indexes_spec.possible_index_is_a_contender(runs, index)
      best_indexes_spec.contender_is_possible(runs, index)
    }

    return if run.choice is none { [run.usual] } else { [run.usual, run.opposite] }
  }

  add_possible_indexes(runs, [])
}

// Adds the possible indexes to those that are `found`. It only has to try both ways of a choice
// that several runs depend on, and stops once that could find nothing new.
fn add_possible_indexes(runs: [Run], take found: List<Size>) -> List<Size> {
  proved require are_tiles(runs)
  claim every index: Size {
    result.has(index) == ((old found).has(index) or is_possible(runs, index))
  }

  claim terminates
  decreases runs.count(run => run.choice is not none)

  contending = contenders(runs)
  prove every index: Size {
    if is_possible(runs, index) { contending.has(index) }
  } by {
    best_indexes_spec.possible_index_is_a_contender(runs, index)
  }

  if contending.all(index => found.has(index)) { return found }
  choice = shared_choice(runs) else {
    prove every index: Size {
      if contending.has(index) { is_possible(runs, index) }
    } by {
      best_indexes_spec.contender_is_possible(runs, index)
    }

    return contending + found
  }

  usual = runs.map(run => run.settled(choice, :usual))
  opposite = runs.map(run => run.settled(choice, :opposite))
  prove every index: Size {
    is_possible(runs, index) == (is_possible(usual, index) or is_possible(opposite, index))
  } by {
    best_indexes_spec.both_ways_cover_a_choice(runs, usual, opposite, choice, index)
  }

  // allow(deep-input): Each level settles a direction or an end of one of the caller's keys.
  add_possible_indexes(opposite, add_possible_indexes(usual, found))
}

fn shared_choice(runs: [Run]) -> Choice? {
  claim if result is none {
    best_indexes_spec.share_no_choice(runs)
  } else {
    any run in runs { run.choice == result }
  }

  var seen = List<Choice>()
  for run in runs {
    choice = run.choice else continue
    if seen.has(choice) { return choice }
    seen.push(choice)
  }

  none
}

// Returns the indexes that would be among the best if each run made its own choice, in their favor.
// That's all of the possible ones, and no others unless two runs share a choice.
fn contenders(runs: [Run]) -> List<Size> {
  claim every index: Size {
    result.has(index) == any at in 0..runs.size { is_contender(runs, at, index) }
  }

  // For each run, the most that an index could gain by moving right from its end.
  var right_gains = List.filled(runs.size, 0), right_gain = 0
  for at, run in reverse runs {
    invariant right_gain == least_right_gain(runs, at) and right_gains.size == runs.size
    invariant every later in at..runs.size {
      right_gains[later] == least_right_gain(runs, later + 1)
    }

    right_gains[at] = right_gain
    right_gain =
      gain_across(won: run.low() - run.start, lost: run.end - run.low(), beyond: right_gain)
  }

  // `left_gain` is the most that an index could gain by moving left from this run's start.
  var indexes = List<Size>(), left_gain = 0
  for at, run in runs {
    invariant left_gain == least_left_gain(runs, at)
    invariant every index: Size {
      indexes.has(index) == any done in 0..at { is_contender(runs, done, index) }
    }

    // From `first` to `last`, reaching either edge loses at least as much as can be gained past it.
    first = run.start + left_gain
    last = run.end - right_gains[at]
    if first <= run.usual <= last { indexes.push(run.usual) }
    if run.choice is not none and first <= run.opposite <= last { indexes.push(run.opposite) }
    left_gain =
      gain_across(won: run.end - run.high(), lost: run.high() - run.start, beyond: left_gain)
  }

  indexes
}

// The most that an index could gain by moving into a run. It first passes `won` rows that gain one
// each. It can stop there, or pass `lost` rows that lose one each, to gain `beyond` in other runs.
fn gain_across(won: Int, lost: Int, beyond: Int) -> Int { won + max(beyond - lost, 0) }
