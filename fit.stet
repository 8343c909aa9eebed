// What it means for a chain to fit, in the terms that the search's claims use. None of it runs.

import ./chain { Direction, End, Step }
import ./search { Column }
import ./sort_key { Relation }

// Each step has true evidence about the pairs that the steps before it leave tied.
pub spec fn fits(steps: [Step], columns: [Column], pair_count: Int) -> Bool {
  last = steps.last() else return true
  earlier = steps[..steps.size - 1]
  fits(earlier, columns, pair_count)
    and last.key < columns.size
    and has_true_evidence(last, columns[last.key], tied_pairs(earlier, columns, pair_count))
}

pub spec fn tied_pairs(steps: [Step], columns: [Column], pair_count: Int) -> [Int] {
  last = steps.last() else return range_list(0, pair_count)
  if last.key >= columns.size { return [] }
  pairs_with(columns[last.key], tied_pairs(steps[..steps.size - 1], columns, pair_count), :tie)
}

// The step decides at least one of the pairs, and each of the others is a tie or a listed stray.
pub spec fn has_true_evidence(step: Step, column: Column, pairs: [Int]) -> Bool {
  step.name == column.name
    and step.decided > 0
    and step.decided == forward_pairs(column, pairs, step.direction, step.missing).size
    and step.strays == backward_pairs(column, pairs, step.direction, step.missing)
    and step.ties == pairs_with(column, pairs, :tie).size
    and step.decided + step.strays.size + step.ties == pairs.size
}

pub spec fn pairs_with(column: Column, pairs: [Int], relation: Relation) -> [Int] {
  pairs.filter(pair => column.relations.get(pair) == relation)
}

spec fn forward_pairs(column: Column, pairs: [Int], direction: Direction?, missing: End?) -> [Int] {
  pairs.filter(pair => match column.relations.get(pair) {
    some(:rises) => direction == :ascending
    some(:falls) => direction == :descending
    some(:missing_first) => missing == :first
    some(:missing_last) => missing == :last
    some(:tie) | none => false
  })
}

pub spec fn backward_pairs(
  column: Column,
  pairs: [Int],
  direction: Direction?,
  missing: End?,
) -> [Int] {
  pairs.filter(pair => match column.relations.get(pair) {
    some(:rises) => direction == :descending
    some(:falls) => direction == :ascending
    some(:missing_first) => missing == :last
    some(:missing_last) => missing == :first
    some(:tie) | none => false
  })
}

// Each pair is a tie or a vote, and the two choices say which votes go forward or backward.
pub proof fn votes_add_up(column: Column, pairs: [Int], direction: Direction?, missing: End?) {
  require every pair in pairs { 0 <= pair < column.relations.size }

  spec rises = pairs_with(column, pairs, :rises).size
  spec falls = pairs_with(column, pairs, :falls).size
  spec firsts = pairs_with(column, pairs, :missing_first).size
  spec lasts = pairs_with(column, pairs, :missing_last).size
  claim pairs_with(column, pairs, :tie).size + rises + falls + firsts + lasts == pairs.size
  claim forward_pairs(column, pairs, direction, missing).size
    == (match direction {
      some(:ascending) => rises
      some(:descending) => falls
      none => 0
    })
      + (match missing {
        some(:first) => firsts
        some(:last) => lasts
        none => 0
      })

  claim backward_pairs(column, pairs, direction, missing).size
    == (match direction {
      some(:ascending) => falls
      some(:descending) => rises
      none => 0
    })
      + (match missing {
        some(:first) => lasts
        some(:last) => firsts
        none => 0
      })

  if pairs.size > 0 {
    votes_add_up(column, pairs[..pairs.size - 1], direction, missing)
  }
}
