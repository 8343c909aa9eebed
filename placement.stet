// Works out where a new item belongs.

import ./belonging {
  are_sides, are_versions, can_search, is_cleanest, is_on_its_side, is_stray, later_rows, might_put,
  misplaced_by, suits_neighbors, with_step,
}
import ./chain { Chain, Direction, End, Step, Unsettled, is_before, is_open }
import ./order { are_consistent, verdict }
import ./sort_key { ContradictoryKey, SortKey }

// An index says where to insert the item, so it runs from 0 to the list's size.
pub type Placement =
  // Every fitting chain puts it here.
  | at(Size)
  // The evidence leaves two or more places, which are in rising order.
  | ambiguous(List<Candidate>)
  // No chain fits the list.
  | unexplained

// A place where the item might belong, and the positions of the chains that would put it there.
pub data Candidate { index: Size, chains: List<Size> }

pub spec fn offers(placement: Placement, index: Int) -> Bool {
  match placement {
    :at(agreed) => index == agreed
    :ambiguous(candidates) => any candidate in candidates { candidate.index == index }
    :unexplained => false
  }
}

// There are two or more, in rising order.
pub spec fn are_rivals(candidates: [Candidate]) -> Bool {
  candidates.size >= 2
    and every at in 1..candidates.size { candidates[at - 1].index < candidates[at].index }
}

// Combines the indexes that each chain allows into one answer.
pub fn agree(indexes_by_chain: [List<Size>]) -> Placement {
  spec all = indexes_by_chain.flat_map(allowed => allowed)
  claim match result {
    :unexplained => all.size == 0
    :at(agreed) => all.size > 0 and every index in all { index == agreed }
    :ambiguous(candidates) => (any a in all {
      any b in all { a != b }
    })
      and (every index in all {
        any candidate in candidates { candidate.index == index }
      })
      and every candidate in candidates { all.has(candidate.index) }
  }

  claim every index: Size {
    offers(result, index) == any allowed in indexes_by_chain { allowed.has(index) }
  }

  claim if result is :ambiguous(candidates) { are_rivals(candidates) }
  claim if result is :ambiguous(candidates) {
    every candidate in candidates {
      every chain: Size {
        candidate.chains.has(chain)
          == (chain < indexes_by_chain.size and indexes_by_chain[chain].has(candidate.index))
      }
    }
  }

  var indexes = indexes_by_chain.flat_map(allowed => allowed).sorted()
  indexes.dedup()
  prove every index: Size { indexes.has(index) == all.has(index) }
  prove every index: Size {
    all.has(index) == any allowed in indexes_by_chain { allowed.has(index) }
  }

  prove every at in 1..indexes.size { indexes[at - 1] < indexes[at] }
  if indexes.is_empty() { return :unexplained }
  if indexes.size == 1 { return :at(indexes[0]) }

  prove all.has(indexes[0]) and all.has(indexes[1])
  candidates =
    indexes.map(index => Candidate { index, chains: chains_allowing(indexes_by_chain, index) })
  prove every index: Size {
    indexes.has(index) == any candidate in candidates { candidate.index == index }
  }

  :ambiguous(candidates)
}

fn chains_allowing(indexes_by_chain: [List<Size>], index: Size) -> List<Size> {
  claim every chain: Size {
    result.has(chain) == (chain < indexes_by_chain.size and indexes_by_chain[chain].has(index))
  }

  all_chains = List.filled_by(indexes_by_chain.size, chain => Size(chain))
  all_chains.filter(chain => indexes_by_chain[chain].has(index))
}

// Returns each index where a chain might put the item. If that depends on something that the chain
// leaves open, it's tried both ways.
pub fn allowed_indexes<Row>(
  chain: Chain,
  keys: [SortKey<Row>],
  rows: [Row],
  item: Row,
) -> List<Size> fails ContradictoryKey {
  claim if succeeds { are_places_for(result, chain, keys, rows, item) }
  claim if are_consistent(keys) { succeeds }
  claim terminates
  decreases chain.steps.count(step => is_open(step))

  best_indexes(chain, keys, rows, item) catch Unsettled(open) {
    versions = settled_versions(chain.steps[open.step])
    var indexes = List<Size>()
    for done, step in versions {
      invariant done == 0 or indexes.size > 0
      invariant every index: Size {
        if can_search(chain.steps, keys, rows) {
          indexes.has(index) == any tried in 0..done {
            might_put(with_step(chain, open.step, versions[tried]), keys, rows, item, index)
          }
        }
      }

      var settled = copy chain
      settled.steps[open.step] = step
      prove settled == with_step(chain, open.step, step)
      proof belonging.settling_keeps_order(chain, open.step, step, keys, rows, item)

      // allow(deep-input): Each level settles one more of the chain's steps.
      indexes.append(allowed_indexes(settled, keys, rows, item))
    }

    prove every index: Size {
      if can_search(chain.steps, keys, rows) {
        indexes.has(index) == might_put(chain, keys, rows, item, index)
      }
    } by {
      belonging.versions_cover_readings(chain, open.step, versions, keys, rows, item, index)
    }

    indexes
  }
}

// There's at least one index, each suits its neighbors, and they're just those where the chain
// might put the item.
pub spec fn are_places_for<Row>(
  indexes: [Size],
  chain: Chain,
  keys: [SortKey<Row>],
  rows: [Row],
  item: Row,
) -> Bool {
  indexes.size > 0
    and (every index in indexes { suits_neighbors(chain.steps, keys, rows, item, index) })
    and every index: Size {
      if can_search(chain.steps, keys, rows) {
        indexes.has(index) == might_put(chain, keys, rows, item, index)
      }
    }
}

fn settled_versions(step: Step) -> List<Step> {
  claim result.size > 0 and are_versions(result, step)

  var versions = List<Step>()
  for direction in Direction.all {
    for missing in End.all {
      if (step.direction else direction) == direction and (step.missing else missing) == missing {
        versions.push(Step { ..step, direction, missing })
      }
    }
  }

  versions
}

// The item goes after the rows that it ties with, as in a stable sort.
fn best_indexes<Row>(chain: Chain, keys: [SortKey<Row>], rows: [Row], item: Row) -> List<Size>
    fails ContradictoryKey | Unsettled {
  claim if succeeds { are_places_for(result, chain, keys, rows, item) }
  claim if are_consistent(keys) { never fails ContradictoryKey }
  claim if fails Unsettled(open) {
    open.step < chain.steps.size and is_open(chain.steps[open.step])
  }

  if chain.is_exact() {
    index = binary_search(chain, keys, rows, item)
    proof if can_search(chain.steps, keys, rows) {
      belonging.search_finds_the_only_place(chain.steps, keys, rows, item, index)
      prove every cut: Size { might_put(chain, keys, rows, item, cut) == (cut == index) } by {
        belonging.readings_agree(chain, keys, rows, item, cut)
      }
    }

    return [index]
  }

  // A stray could lead a binary search far from the right place, so each run is searched by itself.
  runs = search_runs(chain, keys, rows, item)

  // The searches learn as much as comparing the item with every row would.
  prove if can_search(chain.steps, keys, rows) {
    sides_of(runs) == later_rows(chain.steps, keys, rows, item)
  }

  cleanest_cuts(runs)
}

fn search_runs<Row>(chain: Chain, keys: [SortKey<Row>], rows: [Row], item: Row) -> List<Run>
    fails ContradictoryKey | Unsettled {
  claim if succeeds {
    result.size > 0
      and sides_of(result).size == rows.size
      and are_sides(sides_of(result), chain.steps, keys, rows, item)
  }

  claim if are_consistent(keys) { never fails ContradictoryKey }
  claim if fails Unsettled(open) {
    open.step < chain.steps.size and is_open(chain.steps[open.step])
  }

  var runs = List<Run>(), start: Size = 0
  ends = run_ends(chain, rows.size)
  for done, end in ends {
    invariant runs.size == done and start == if done == 0 { 0 } else { ends[done - 1] }
    invariant start <= rows.size and sides_of(runs).size == start

    earlier = binary_search(chain, keys, rows[start..end], item, tries_ends_first: true)
    run = Run { earlier, later: end - start - earlier }
    prove every pair in start..end - 1 { not is_stray(chain.steps, pair) }

    proof belonging.one_more_run(
      sides_of(runs),
      sides_of(runs + [run]),
      chain.steps,
      keys,
      rows,
      item,
      earlier,
    )
    runs.push(run)
    start = end
  }

  runs
}

// Returns where each run ends. The strays break the list into runs of rows that are in order.
fn run_ends(chain: Chain, row_count: Size) -> List<Size> {
  claim result.has(row_count) and result.is_sorted()
  claim every pair in 0..row_count {
    if is_stray(chain.steps, pair) { result.has(pair + 1) }
  }

  var ends = chain.steps.flat_map(step => step.strays).map(pair => Size(pair + 1))
  ends.push(row_count)
  ends.sort()
  ends
}

// This is written out, since the prover can't follow `is_before` through `partition_point`.
fn binary_search<Row>(
  chain: Chain,
  keys: [SortKey<Row>],
  rows: [Row],
  item: Row,
  tries_ends_first: Bool = false,
) -> Size fails ContradictoryKey | Unsettled {
  claim if succeeds {
    result <= rows.size
      and is_on_its_side(chain.steps, keys, rows, item, result, result - 1)
      and is_on_its_side(chain.steps, keys, rows, item, result, result)
  }

  claim if are_consistent(keys) { never fails ContradictoryKey }
  claim if fails Unsettled(open) {
    open.step < chain.steps.size and is_open(chain.steps[open.step])
  }

  var low: Size = 0, high: Size = rows.size
  while low < high {
    // The item doesn't belong before the row below `low`.
    invariant low == 0 or verdict(chain.steps, keys, item, rows[low - 1]) is :after | :tied

    // It does belong before the one at `high`.
    invariant high == rows.size or verdict(chain.steps, keys, item, rows[high]) == :before

    probe = if tries_ends_first { probe_in_run(low, high, rows.size) } else { (low + high) / 2 }
    if is_before(chain, keys, item, rows[probe]) { high = probe } else { low = probe + 1 }
  }

  low
}

// Most runs are all on one side of the item, except perhaps for a stray row at either end. So the
// rows just inside the ends are tried before the middle.
fn probe_in_run(low: Size, high: Size, run_size: Size) -> Size {
  proved require low < high
  claim low <= result < high

  if high == run_size { return max(high - 2, low) }
  if low == 0 { min(1, high - 1) } else { (low + high) / 2 }
}

// How many of a run's rows belong before the item, and how many after it.
data Run { earlier: Size, later: Size }

// For each row of the runs, whether it belongs after the item.
spec fn sides_of(runs: [Run]) -> [Bool] {
  last = runs.last() else return []
  sides_of(runs[..runs.size - 1])
    + range_list(0, last.earlier + last.later).map(at => at >= last.earlier)
}

proof fn sides_of_run(runs: [Run], done: Int) {
  require 0 <= done < runs.size

  spec start = sides_of(runs[..done]).size
  spec end = start + runs[done].earlier + runs[done].later
  claim sides_of(runs[..done + 1]).size == end and end <= sides_of(runs).size
  claim every at in start..end { sides_of(runs)[at] == (at >= start + runs[done].earlier) }

  if done < runs.size - 1 { sides_of_run(runs[..runs.size - 1], done) }
}

// Returns the indexes that leave the fewest rows on the wrong side of the item. Within a run, the
// best is between its earlier rows and its later ones.
fn cleanest_cuts(runs: [Run]) -> List<Size> {
  proved require runs.size > 0

  spec belongs_after = sides_of(runs)
  claim result.size > 0
  claim every cut in result {
    cut <= belongs_after.size and every other in 0..=belongs_after.size {
      misplaced_by(belongs_after, cut) <= misplaced_by(belongs_after, other)
    }
  }

  claim every cut: Size { result.has(cut) == is_cleanest(belongs_after, cut) }

  // Whatever the other rows do, the item is in order with the two beside it.
  claim every cut in result {
    (cut == 0 or not belongs_after[cut - 1]) and (cut == belongs_after.size or belongs_after[cut])
  }

  // The counts are relative to the number of rows that are misplaced at index 0.
  spec base = misplaced_by(belongs_after, 0)
  var misplaced = 0, fewest = 0, cuts = List<Size>(), start: Size = 0
  for done, run in runs {
    invariant start == sides_of(runs[..done]).size and start <= belongs_after.size
    invariant base + misplaced == misplaced_by(belongs_after, start)
    invariant if done == 0 { fewest == misplaced } else { cuts.size > 0 }
    invariant every other in 0..=start { base + fewest <= misplaced_by(belongs_after, other) }
    invariant every cut in cuts {
      cut <= start and misplaced_by(belongs_after, cut) == base + fewest
    }

    invariant every cut: Size {
      if done > 0 and cut <= start and misplaced_by(belongs_after, cut) == base + fewest {
        cuts.has(cut)
      }
    }

    proof sides_of_run(runs, done)
    proof belonging.run_has_one_best_cut(
      belongs_after,
      start,
      start + run.earlier,
      start + run.earlier + run.later,
    )
    misplaced -= run.earlier
    if misplaced < fewest {
      fewest = misplaced
      cuts.clear()
    }

    if misplaced == fewest { cuts.push(start + run.earlier) }
    misplaced += run.later
    start += run.earlier + run.later
  }

  cuts
}
