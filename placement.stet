// Works out where a new item belongs.

import ./belonging { can_search, is_stray, might_put, suits_neighbors }
import ./chain { Chain, Unsettled, Verdict, is_before }
import ./cutting { are_tiles }
import ./order_spec { are_consistent, verdict }
import ./runs { Choice, Run, possible_cuts }
import ./searching { are_runs_of, hinges_on, is_between_strays, is_found_in }
import ./sort_key { ContradictoryKey, SortKey, relate }

// An index says where to insert the item, so it runs from 0 to the list's size.
pub type Placement =
  // Every fitting chain puts it here.
  | at(Size)
  // The evidence leaves two or more places, which are in rising order.
  | ambiguous(List<Candidate>)
  // No chain fits the list.
  | unexplained

// A place where the item might belong, and the positions of the chains that would put it there.
pub data Candidate { index: Size, chains: List<Size> }

pub spec fn offers(placement: Placement, index: Int) -> Bool {
  match placement {
    :at(agreed) => index == agreed
    :ambiguous(candidates) => any candidate in candidates { candidate.index == index }
    :unexplained => false
  }
}

// There are two or more, in rising order.
pub spec fn are_rivals(candidates: [Candidate]) -> Bool {
  candidates.size >= 2
    and every at in 1..candidates.size { candidates[at - 1].index < candidates[at].index }
}

// Combines the indexes that each chain allows into one answer.
pub fn agree(indexes_by_chain: [List<Size>]) -> Placement {
  spec all = indexes_by_chain.flat_map(allowed => allowed)
  claim match result {
    :unexplained => all.size == 0
    :at(agreed) => all.size > 0 and every index in all { index == agreed }
    :ambiguous(candidates) => (any a in all {
      any b in all { a != b }
    })
      and (every index in all {
        any candidate in candidates { candidate.index == index }
      })
      and every candidate in candidates { all.has(candidate.index) }
  }

  claim every index: Size {
    offers(result, index) == any allowed in indexes_by_chain { allowed.has(index) }
  }

  claim if result is :ambiguous(candidates) { are_rivals(candidates) }
  claim if result is :ambiguous(candidates) {
    every candidate in candidates {
      every chain: Size {
        candidate.chains.has(chain)
          == (chain < indexes_by_chain.size and indexes_by_chain[chain].has(candidate.index))
      }
    }
  }

  var indexes = indexes_by_chain.flat_map(allowed => allowed).sorted()
  indexes.dedup()
  prove every index: Size { indexes.has(index) == all.has(index) }
  prove every index: Size {
    all.has(index) == any allowed in indexes_by_chain { allowed.has(index) }
  }

  prove every at in 1..indexes.size { indexes[at - 1] < indexes[at] }
  if indexes.is_empty() { return :unexplained }
  if indexes.size == 1 { return :at(indexes[0]) }

  prove all.has(indexes[0]) and all.has(indexes[1])
  candidates =
    indexes.map(index => Candidate { index, chains: chains_allowing(indexes_by_chain, index) })
  prove every index: Size {
    indexes.has(index) == any candidate in candidates { candidate.index == index }
  }

  :ambiguous(candidates)
}

fn chains_allowing(indexes_by_chain: [List<Size>], index: Size) -> List<Size> {
  claim every chain: Size {
    result.has(chain) == (chain < indexes_by_chain.size and indexes_by_chain[chain].has(index))
  }

  all_chains = List.filled_by(indexes_by_chain.size, chain => Size(chain))
  all_chains.filter(chain => indexes_by_chain[chain].has(index))
}

// Returns each index where a chain might put the item, for any way of making the choices that it
// leaves open. The item goes after the rows that it ties with, as in a stable sort.
pub fn allowed_indexes<Row>(
  chain: Chain,
  keys: [SortKey<Row>],
  rows: [Row],
  item: Row,
) -> List<Size> fails ContradictoryKey {
  claim if succeeds { are_places_for(result, chain, keys, rows, item) }
  claim if are_consistent(keys) { succeeds }
  claim terminates

  // A stray could lead a binary search far from the right place, so each run is searched by itself.
  runs = search_runs(chain, keys, rows, item)
  cuts = possible_cuts(runs)
  prove cuts.size > 0 by { prove cuts.has(cutting.usual_cut(runs)) }
  prove every cut in cuts { suits_neighbors(chain.steps, keys, rows, item, cut) } by {
    searching.cut_suits_neighbors(runs, chain, keys, rows, item, cut)
  }

  // The searches learn as much as comparing the item with every row, in every reading, would.
  prove every cut: Size {
    if can_search(chain.steps, keys, rows) {
      cuts.has(cut) == might_put(chain, keys, rows, item, cut)
    }
  } by {
    searching.cuts_are_places(runs, chain, keys, rows, item, cut)
  }

  cuts
}

// There's at least one index, each suits its neighbors, and they're just those where the chain
// might put the item.
pub spec fn are_places_for<Row>(
  indexes: [Size],
  chain: Chain,
  keys: [SortKey<Row>],
  rows: [Row],
  item: Row,
) -> Bool {
  indexes.size > 0
    and (every index in indexes { suits_neighbors(chain.steps, keys, rows, item, index) })
    and every index: Size {
      if can_search(chain.steps, keys, rows) {
        indexes.has(index) == might_put(chain, keys, rows, item, index)
      }
    }
}

fn search_runs<Row>(chain: Chain, keys: [SortKey<Row>], rows: [Row], item: Row) -> List<Run>
    fails ContradictoryKey {
  claim if succeeds { are_runs_of(result, chain, keys, rows, item) }
  claim if are_consistent(keys) { succeeds }

  if chain.is_exact() { return [search_run(chain, keys, rows, item, 0, rows.size)] }

  var runs = List<Run>(), start: Size = 0
  ends = run_ends(chain, rows.size)
  for done, end in ends {
    invariant runs.size == done and start == if done == 0 { 0 } else { ends[done - 1] }
    invariant start <= rows.size
      and (done == 0 or (are_tiles(runs) and runs[done - 1].end == start))
    invariant every run in runs {
      is_found_in(run, chain.steps, keys, rows, item) and is_between_strays(run, chain.steps)
    }

    runs.push(search_run(chain, keys, rows, item, start, end))
    start = end
  }

  runs
}

// A run has the rows that are before the item, then any that an open choice could put on either
// side of it, and then those that are after it.
fn search_run<Row>(
  chain: Chain,
  keys: [SortKey<Row>],
  rows: [Row],
  item: Row,
  start: Size,
  end: Size,
) -> Run fails ContradictoryKey {
  claim if succeeds {
    result.start == start
      and result.end == end
      and is_found_in(result, chain.steps, keys, rows, item)
  }

  claim if are_consistent(keys) { succeeds }

  low = start + binary_search(chain, keys, rows[start..end], item, if_unsettled: true)
  if low < end and open_choice(chain, keys, item, rows[low]) is some((choice, is_usually_before)) {
    high = low + binary_search(chain, keys, rows[low..end], item, if_unsettled: false)
    (usual, opposite) = if is_usually_before { (low, high) } else { (high, low) }
    return Run { start, end, usual, opposite, choice }
  }

  Run { start, end, usual: low, opposite: low, choice: none }
}

// Returns the open choice that the order of two rows depends on, if any, and whether making it the
// usual way puts `a` first.
fn open_choice<Row>(chain: Chain, keys: [SortKey<Row>], a: Row, b: Row) -> (Choice, Bool)?
    fails ContradictoryKey {
  claim if succeeds {
    (result is none) == (verdict(chain.steps, keys, a, b) != :unsettled)
  }

  claim if succeeds and result is some((choice, is_usually_before)) {
    hinges_on(chain.steps, keys, a, b, choice, is_usually_before)
  }

  claim if are_consistent(keys) { succeeds }

  _ = is_before(chain, keys, a, b) catch Unsettled(open) {
    return match relate(keys[chain.steps[open.step].key], a, b) {
      :rises => (Choice.direction(open.step), true)
      :falls => (Choice.direction(open.step), false)
      :missing_last => (Choice.end(open.step), true)
      :missing_first => (Choice.end(open.step), false)
      :tie => panic("a tie needs no choice")
    }
  }

  none
}

// Returns where each run ends. The strays break the list into runs of rows that are in order.
fn run_ends(chain: Chain, row_count: Size) -> List<Size> {
  claim result.has(row_count) and result.is_sorted()
  claim every pair in 0..row_count {
    if is_stray(chain.steps, pair) { result.has(pair + 1) }
  }

  var ends = chain.steps.flat_map(step => step.strays).map(pair => Size(pair + 1))
  ends.push(row_count)
  ends.sort()
  ends
}

// Returns how many of a run's rows the item doesn't go before. `if_unsettled` says whether it goes
// before one where that depends on an open choice. This is written out, since the prover can't
// follow `is_before` through `partition_point`.
fn binary_search<Row>(
  chain: Chain,
  keys: [SortKey<Row>],
  rows: [Row],
  item: Row,
  if_unsettled: Bool,
) -> Size fails ContradictoryKey {
  claim if succeeds {
    result <= rows.size
      and (result == 0
        or not counts_as_before(verdict(chain.steps, keys, item, rows[result - 1]), if_unsettled))
      and (result == rows.size
        or counts_as_before(verdict(chain.steps, keys, item, rows[result]), if_unsettled))
  }

  claim if are_consistent(keys) { succeeds }

  has_one_run = chain.is_exact()
  var low: Size = 0, high: Size = rows.size
  while low < high {
    // The item doesn't belong before the row below `low`.
    invariant low == 0
      or not counts_as_before(verdict(chain.steps, keys, item, rows[low - 1]), if_unsettled)

    // It does belong before the one at `high`.
    invariant high == rows.size
      or counts_as_before(verdict(chain.steps, keys, item, rows[high]), if_unsettled)

    probe = if has_one_run { (low + high) / 2 } else { probe_in_run(low, high, rows.size) }
    goes_before = is_before(chain, keys, item, rows[probe]) catch Unsettled(_) { if_unsettled }
    if goes_before { high = probe } else { low = probe + 1 }
  }

  low
}

spec fn counts_as_before(said: Verdict, if_unsettled: Bool) -> Bool {
  said == :before or (said == :unsettled and if_unsettled)
}

// Most runs are all on one side of the item, except perhaps for a stray row at either end. So the
// rows just inside the ends are tried before the middle.
fn probe_in_run(low: Size, high: Size, run_size: Size) -> Size {
  proved require low < high
  claim low <= result < high

  if high == run_size { return max(high - 2, low) }
  if low == 0 { min(1, high - 1) } else { (low + high) / 2 }
}
