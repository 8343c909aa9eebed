// Finds where an item falls in each sorted run of the list, by binary search.

import ../chain { Chain, Unsettled, Way, is_before }
import ../order_spec { are_consistent, verdict }
import ../sort_key { ContradictoryKey, SortKey, relate }
import ./best_indexes_spec { are_tiles }
import ./placement_spec { is_stray }
import ./runs_spec { are_runs_of, counts_as_before, hinges_on, is_between_strays, is_found_in }

// A direction or an end that a chain leaves open, by the position of its step.
pub type Choice = direction(Size) | end(Size)

// The rows from `start` to `end` are in order, and the item goes among them at `usual`. If that
// depends on a choice, it goes at `usual` or at `opposite`, by the way that the choice is made.
pub data Run { start: Size, end: Size, usual: Size, opposite: Size, choice: Choice? }
  where start <= usual <= end
    and start <= opposite <= end
    and (choice is none) == (usual == opposite)

pub fn Run.low(self) -> Size { min(@usual, @opposite) }
pub fn Run.high(self) -> Size { max(@usual, @opposite) }

// Returns the run with this choice made.
pub fn Run.settled(self, choice: Choice, way: Way) -> Run {
  if @choice != choice { return self }
  index = if way == :usual { @usual } else { @opposite }
  Run { ..self, usual: index, opposite: index, choice: none }
}

// Returns the list's runs, in order, with where the item falls in each.
internal fn search_runs<Row>(
  chain: Chain,
  keys: [SortKey<Row>],
  rows: [Row],
  item: Row,
) -> List<Run> fails ContradictoryKey {
  claim if succeeds { are_runs_of(result, chain, keys, rows, item) }
  claim if are_consistent(keys) { succeeds }

  if chain.is_exact() { return [search_run(chain, keys, rows, item, 0, rows.size)] }

  var runs = List<Run>(), start: Size = 0
  ends = run_ends(chain, rows.size)
  for done, end in ends {
    invariant runs.size == done and start == if done == 0 { 0 } else { ends[done - 1] }
    invariant start <= rows.size
      and (done == 0 or (are_tiles(runs) and runs[done - 1].end == start))
    invariant every run in runs {
      is_found_in(run, chain.steps, keys, rows, item) and is_between_strays(run, chain.steps)
    }

    runs.push(search_run(chain, keys, rows, item, start, end))
    start = end
  }

  runs
}

// A run has the rows that are before the item, then any that an open choice could put on either
// side of it, and then those that are after it.
fn search_run<Row>(
  chain: Chain,
  keys: [SortKey<Row>],
  rows: [Row],
  item: Row,
  start: Size,
  end: Size,
) -> Run fails ContradictoryKey {
  claim if succeeds {
    result.start == start
      and result.end == end
      and is_found_in(result, chain.steps, keys, rows, item)
  }

  claim if are_consistent(keys) { succeeds }

  low = start + binary_search(chain, keys, rows[start..end], item, if_unsettled: true)
  if low < end and open_choice(chain, keys, item, rows[low]) is some((choice, is_usually_before)) {
    high = low + binary_search(chain, keys, rows[low..end], item, if_unsettled: false)
    (usual, opposite) = if is_usually_before { (low, high) } else { (high, low) }
    return Run { start, end, usual, opposite, choice }
  }

  Run { start, end, usual: low, opposite: low, choice: none }
}

// Returns the open choice that the order of two rows depends on, if any, and whether making it the
// usual way puts `a` first.
fn open_choice<Row>(chain: Chain, keys: [SortKey<Row>], a: Row, b: Row) -> (Choice, Bool)?
    fails ContradictoryKey {
  claim if succeeds {
    (result is none) == (verdict(chain.steps, keys, a, b) != :unsettled)
  }

  claim if succeeds and result is some((choice, is_usually_before)) {
    hinges_on(chain.steps, keys, a, b, choice, is_usually_before)
  }

  claim if are_consistent(keys) { succeeds }

  _ = is_before(chain, keys, a, b) catch Unsettled(open) {
    return match relate(keys[chain.steps[open.step].key], a, b) {
      :rises => (Choice.direction(open.step), true)
      :falls => (Choice.direction(open.step), false)
      :missing_last => (Choice.end(open.step), true)
      :missing_first => (Choice.end(open.step), false)
      :tie => panic("a tie needs no choice")
    }
  }

  none
}

// Returns where each run ends. The strays break the list into runs of rows that are in order.
fn run_ends(chain: Chain, row_count: Size) -> List<Size> {
  claim result.has(row_count) and result.is_sorted()
  claim every pair in 0..row_count {
    if is_stray(chain.steps, pair) { result.has(pair + 1) }
  }

  var ends = chain.steps.flat_map(step => step.strays).map(pair => Size(pair + 1))
  ends.push(row_count)
  ends.sort()
  ends
}

// Returns how many of a run's rows the item doesn't go before. `if_unsettled` says whether it goes
// before one where that depends on an open choice. This is written out, since the prover can't
// follow `is_before` through `partition_point`.
fn binary_search<Row>(
  chain: Chain,
  keys: [SortKey<Row>],
  rows: [Row],
  item: Row,
  if_unsettled: Bool,
) -> Size fails ContradictoryKey {
  claim if succeeds {
    result <= rows.size
      and (result == 0
        or not counts_as_before(verdict(chain.steps, keys, item, rows[result - 1]), if_unsettled))
      and (result == rows.size
        or counts_as_before(verdict(chain.steps, keys, item, rows[result]), if_unsettled))
  }

  claim if are_consistent(keys) { succeeds }

  has_one_run = chain.is_exact()
  var low: Size = 0, high: Size = rows.size
  while low < high {
    // The item doesn't belong before the row below `low`.
    invariant low == 0
      or not counts_as_before(verdict(chain.steps, keys, item, rows[low - 1]), if_unsettled)

    // It does belong before the one at `high`.
    invariant high == rows.size
      or counts_as_before(verdict(chain.steps, keys, item, rows[high]), if_unsettled)

    probe = if has_one_run { (low + high) / 2 } else { probe_in_run(low, high, rows.size) }
    goes_before = is_before(chain, keys, item, rows[probe]) catch Unsettled(_) { if_unsettled }
    if goes_before { high = probe } else { low = probe + 1 }
  }

  low
}

// Most runs are all on one side of the item, except perhaps for a stray row at either end. So the
// rows just inside the ends are tried before the middle.
fn probe_in_run(low: Size, high: Size, run_size: Size) -> Size {
  proved require low < high
  claim low <= result < high

  if high == run_size { return max(high - 2, low) }
  if low == 0 { min(1, high - 1) } else { (low + high) / 2 }
}
