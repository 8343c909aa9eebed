// Works out where a new item belongs. `Explanation.place` asks `allowed_indexes` about each chain
// that has a say, and `agree` combines the answers.
//
// A chain allows an index if no other leaves fewer rows on the wrong side of the item, for some way
// of making the choices that the chain leaves open. Finding those takes two steps.
// 1. The chain's strays break the list into sorted runs, and runs.stet finds where the item falls
//    in each. That's the only step that compares rows.
// 2. From those positions, best_indexes.stet works out which are the best for the whole list.
//
// Each of the three files has a _spec file beside it, which only the proofs use. The rule above is
// `might_put`, in placement_spec.stet, and the other two show that the steps follow it.

import ../chain { Chain }
import ../order_spec { are_consistent }
import ../sort_key { ContradictoryKey, SortKey }
import ./best_indexes { possible_indexes }
import ./best_indexes_spec
import ./placement_spec {
  are_places_for, are_rivals, can_search, might_put, offers, suits_neighbors,
}
import ./runs { search_runs }
import ./runs_spec

// An index says where to insert the item, so it runs from 0 to the list's size.
pub type Placement =
  // Every fitting chain puts it here.
  | at(Size)
  // The evidence leaves two or more places, which are in rising order.
  | ambiguous(List<Candidate>)
  // No chain fits the list.
  | unexplained

// A place where the item might belong, and the positions of the chains that would put it there.
pub data Candidate { index: Size, chains: List<Size> }

// Combines the indexes that each chain allows into one answer.
pub fn agree(indexes_by_chain: [List<Size>]) -> Placement {
  claim every index: Size {
    offers(result, index) == any allowed in indexes_by_chain { allowed.has(index) }
  }

  claim if result is :ambiguous(candidates) { are_rivals(candidates) }
  claim if result is :ambiguous(candidates) {
    every candidate in candidates {
      every chain: Size {
        candidate.chains.has(chain)
          == (chain < indexes_by_chain.size and indexes_by_chain[chain].has(candidate.index))
      }
    }
  }

  spec all = indexes_by_chain.flat_map(allowed => allowed)
  var indexes = indexes_by_chain.flat_map(allowed => allowed).sorted()
  indexes.dedup()
  prove every index: Size { indexes.has(index) == all.has(index) }
  prove every index: Size {
    all.has(index) == any allowed in indexes_by_chain { allowed.has(index) }
  }

  prove every at in 1..indexes.size { indexes[at - 1] < indexes[at] }
  if indexes.is_empty() { return :unexplained }
  if indexes.size == 1 { return :at(indexes[0]) }

  candidates =
    indexes.map(index => Candidate { index, chains: chains_allowing(indexes_by_chain, index) })
  prove every index: Size {
    indexes.has(index) == any candidate in candidates { candidate.index == index }
  }

  :ambiguous(candidates)
}

fn chains_allowing(indexes_by_chain: [List<Size>], index: Size) -> List<Size> {
  claim every chain: Size {
    result.has(chain) == (chain < indexes_by_chain.size and indexes_by_chain[chain].has(index))
  }

  all_chains = List.filled_by(indexes_by_chain.size, chain => Size(chain))
  all_chains.filter(chain => indexes_by_chain[chain].has(index))
}

// Returns each index where a chain might put the item, for any way of making the choices that it
// leaves open. The item goes after the rows that it ties with, as in a stable sort.
pub fn allowed_indexes<Row>(
  chain: Chain,
  keys: [SortKey<Row>],
  rows: [Row],
  item: Row,
) -> List<Size> fails ContradictoryKey {
  claim if succeeds { are_places_for(result, chain, keys, rows, item) }
  claim if are_consistent(keys) { succeeds }
  claim terminates

  // A stray could lead a binary search far from the right place, so each run is searched by itself.
  runs = search_runs(chain, keys, rows, item)
  indexes = possible_indexes(runs)
  prove indexes.size > 0 by { prove indexes.has(best_indexes_spec.usual_index(runs)) }
  prove every index in indexes { suits_neighbors(chain.steps, keys, rows, item, index) } by {
    runs_spec.index_suits_neighbors(runs, chain, keys, rows, item, index)
  }

  // The searches learn as much as comparing the item with every row, in every reading, would.
  prove every index: Size {
    if can_search(chain.steps, keys, rows) {
      indexes.has(index) == might_put(chain, keys, rows, item, index)
    }
  } by {
    runs_spec.indexes_are_places(runs, chain, keys, rows, item, index)
  }

  indexes
}
