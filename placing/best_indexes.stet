// Finds the cuts that could leave the fewest rows on the wrong side of an item, from where it falls
// in each sorted run. It only works with positions, and never compares a row.

import ./best_indexes_spec { are_tiles, can_cut, is_hopeful, left_debt, right_debt }
import ./runs { Choice, Run }

// Returns each cut that's among the cleanest, for some way to make the choices.
internal fn possible_cuts(runs: [Run]) -> List<Size> {
  proved require are_tiles(runs)
  claim every cut: Size { result.has(cut) == can_cut(runs, cut) }

  // This is the usual case, and there may be thousands of chains for each row.
  if runs is [run] {
    prove every cut: Size {
      can_cut(runs, cut) == (cut == run.usual or cut == run.opposite)
    } by {
      best_indexes_spec.possible_cut_is_hopeful(runs, cut)
      best_indexes_spec.hopeful_cut_is_possible(runs, cut)
      prove is_hopeful(runs, 0, cut) == (cut == run.usual or cut == run.opposite)
    }

    return if run.choice is none { [run.usual] } else { [run.usual, run.opposite] }
  }

  search_cuts(runs, [])
}

// Adds the possible cuts to those that are `found`. It only has to try both ways of a choice that
// several runs depend on, and stops once that could find nothing new.
fn search_cuts(runs: [Run], take found: List<Size>) -> List<Size> {
  proved require are_tiles(runs)
  claim every cut: Size {
    result.has(cut) == ((old found).has(cut) or can_cut(runs, cut))
  }

  claim terminates
  decreases runs.count(run => run.choice is not none)

  hopeful = hopeful_cuts(runs)
  prove every cut: Size {
    if can_cut(runs, cut) { hopeful.has(cut) }
  } by {
    best_indexes_spec.possible_cut_is_hopeful(runs, cut)
  }

  if hopeful.all(cut => found.has(cut)) { return found }
  choice = shared_choice(runs) else {
    prove every cut: Size {
      if hopeful.has(cut) { can_cut(runs, cut) }
    } by {
      best_indexes_spec.hopeful_cut_is_possible(runs, cut)
    }

    return hopeful + found
  }

  usual = runs.map(run => run.settled(choice, :usual))
  opposite = runs.map(run => run.settled(choice, :opposite))
  prove every cut: Size {
    can_cut(runs, cut) == (can_cut(usual, cut) or can_cut(opposite, cut))
  } by {
    best_indexes_spec.both_ways_cover_a_choice(runs, usual, opposite, choice, cut)
  }

  // allow(deep-input): Each level settles a direction or an end of one of the caller's keys.
  search_cuts(opposite, search_cuts(usual, found))
}

fn shared_choice(runs: [Run]) -> Choice? {
  claim if result is none {
    best_indexes_spec.share_no_choice(runs)
  } else {
    any run in runs { run.choice == result }
  }

  var seen = List<Choice>()
  for run in runs {
    choice = run.choice else continue
    if seen.has(choice) { return choice }
    seen.push(choice)
  }

  none
}

// Returns the cuts that would be among the cleanest if each run made its own choice, in their
// favor. A run's debts are the most that moving the cut out past its start or its end could gain.
fn hopeful_cuts(runs: [Run]) -> List<Size> {
  claim every cut: Size {
    result.has(cut) == any at in 0..runs.size { is_hopeful(runs, at, cut) }
  }

  var right_debts = List.filled(runs.size, 0), debt = 0
  for at, run in reverse runs {
    invariant debt == right_debt(runs, at) and right_debts.size == runs.size
    invariant every later in at..runs.size { right_debts[later] == right_debt(runs, later + 1) }

    right_debts[at] = debt
    debt = max(debt - (run.end - run.low()), 0) + (run.low() - run.start)
  }

  var cuts = List<Size>()
  debt = 0
  for at, run in runs {
    invariant debt == left_debt(runs, at)
    invariant every cut: Size {
      cuts.has(cut) == any done in 0..at { is_hopeful(runs, done, cut) }
    }

    first = run.start + debt
    last = run.end - right_debts[at]
    if first <= run.usual <= last { cuts.push(run.usual) }
    if run.choice is not none and first <= run.opposite <= last { cuts.push(run.opposite) }
    debt = max(debt - (run.high() - run.start), 0) + (run.end - run.high())
  }

  cuts
}
