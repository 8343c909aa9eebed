// Works out where a new item belongs.

import ./chain { Chain, Direction, End, Step, Unsettled, is_before }
import ./sort_key { ContradictoryKey, SortKey }

// An index says where to insert the item, so it runs from 0 to the list's size.
pub type Placement =
  // Every fitting chain puts it here.
  | at(Size)
  // The evidence leaves two or more places, which are in rising order.
  | ambiguous(List<Candidate>)
  // No chain fits the list.
  | unexplained

// A place where the item might belong, and the positions of the chains that would put it there.
pub data Candidate { index: Size, chains: List<Size> }

// Combines the indexes that each chain allows into one answer.
pub fn agree(indexes_by_chain: [List<Size>]) -> Placement {
  spec all = indexes_by_chain.flat_map(allowed => allowed)
  claim match result {
    :unexplained => all.size == 0
    :at(agreed) => all.size > 0 and every index in all { index == agreed }
    :ambiguous(candidates) => (any a in all {
      any b in all { a != b }
    })
      and (every index in all {
        any candidate in candidates { candidate.index == index }
      })
      and every candidate in candidates { all.has(candidate.index) }
  }

  var indexes = indexes_by_chain.flat_map(allowed => allowed).sorted()
  indexes.dedup()
  if indexes.is_empty() { return :unexplained }
  if indexes.size == 1 { return :at(indexes[0]) }

  all_chains = List.filled_by(indexes_by_chain.size, chain => Size(chain))
  :ambiguous(indexes.map(index => Candidate {
    index,
    chains: all_chains.filter(chain => indexes_by_chain[chain].has(index)),
  }))
}

// Returns each index where a chain might put the item. If that depends on something that the chain
// leaves open, it's tried both ways.
pub fn allowed_indexes<Row>(
  chain: Chain,
  keys: [SortKey<Row>],
  rows: [Row],
  item: Row,
) -> List<Size> fails ContradictoryKey {
  best_indexes(chain, keys, rows, item) catch Unsettled(open) {
    settled_versions(chain.steps[open.step]).flat_map(step => {
      var settled = copy chain
      settled.steps[open.step] = step

      // allow(may-not-terminate): Each level settles one more of the chain's steps.
      allowed_indexes(settled, keys, rows, item)
    })
  }
}

fn settled_versions(step: Step) -> List<Step> {
  var versions = List<Step>()
  for direction in Direction.all {
    for missing in End.all {
      if (step.direction else direction) == direction and (step.missing else missing) == missing {
        versions.push(Step { ..step, direction, missing })
      }
    }
  }

  versions
}

// The item goes after the rows that it ties with, as in a stable sort.
fn best_indexes<Row>(chain: Chain, keys: [SortKey<Row>], rows: [Row], item: Row) -> List<Size>
    fails ContradictoryKey | Unsettled {
  if chain.is_exact() {
    [rows.partition_point(row => not is_before(chain, keys, item, row))]
  } else {
    // A stray row could lead a binary search far from the right place.
    cleanest_cuts(rows.map(row => is_before(chain, keys, item, row)))
  }
}

// Given which rows belong after the item, returns the indexes that leave the fewest rows on the
// wrong side of it.
fn cleanest_cuts(belongs_after: [Bool]) -> List<Size> {
  claim result.size > 0
  claim every cut in result {
    cut <= belongs_after.size and every other in 0..=belongs_after.size {
      misplaced_by(belongs_after, cut) <= misplaced_by(belongs_after, other)
    }
  }

  // Whatever the other rows do, the item is in order with the two beside it.
  claim every cut in result {
    (cut == 0 or not belongs_after[cut - 1]) and (cut == belongs_after.size or belongs_after[cut])
  }

  var misplaced = belongs_after.count(is_after => not is_after)
  var fewest = misplaced, cuts: List<Size> = [0]
  for at, is_after in belongs_after {
    invariant misplaced == misplaced_by(belongs_after, at) and cuts.size > 0
    invariant every other in 0..=at { fewest <= misplaced_by(belongs_after, other) }
    invariant every cut in cuts { cut <= at and misplaced_by(belongs_after, cut) == fewest }

    misplaced += if is_after { 1 } else { -1 }
    if misplaced < fewest {
      fewest = misplaced
      cuts.clear()
    }

    if misplaced == fewest { cuts.push(at + 1) }
  }

  cuts
}

spec fn misplaced_by(belongs_after: [Bool], cut: Int) -> Int {
  require 0 <= cut <= belongs_after.size

  belongs_after[..cut].count(is_after => is_after)
    + belongs_after[cut..].count(is_after => not is_after)
}
