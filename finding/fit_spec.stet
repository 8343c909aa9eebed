// What it means for a chain to fit, in the terms that the search's claims use. None of it runs.

import ../chain { Direction, End, Step, judge }
import ../order_spec { explains, is_reported, verdict }
import ../sort_key { Relation, SortKey, relation }
import ./columns { Column }

pub spec fn are_columns_of<Row>(columns: [Column], keys: [SortKey<Row>], rows: [Row]) -> Bool {
  columns.size == keys.size
    and every at in 0..keys.size { is_column_of(columns[at], keys[at], rows) }
}

pub spec fn is_column_of<Row>(column: Column, key: SortKey<Row>, rows: [Row]) -> Bool {
  column.name == key.name
    and column.relations.size == max(rows.size - 1, 0)
    and every pair in 0..rows.size - 1 {
      column.relations[pair] == relation(key, rows[pair], rows[pair + 1])
    }
}

// Each step has true evidence about the pairs that the steps before it leave tied, and that
// evidence supports it.
pub spec fn fits(steps: [Step], columns: [Column], pair_count: Int) -> Bool {
  last = steps.last() else return true
  earlier = steps[..steps.size - 1]
  fits(earlier, columns, pair_count)
    and last.key < columns.size
    and has_true_evidence(last, columns[last.key], tied_pairs(earlier, columns, pair_count))
    and is_supported(last, columns[last.key], tied_pairs(earlier, columns, pair_count))
}

pub spec fn tied_pairs(steps: [Step], columns: [Column], pair_count: Int) -> [Int] {
  last = steps.last() else return range_list(0, pair_count)
  if last.key >= columns.size { return [] }
  pairs_with(columns[last.key], tied_pairs(steps[..steps.size - 1], columns, pair_count), :tie)
}

pub spec fn pairs_tied_by(keys: [Size], columns: [Column], pair_count: Int) -> [Int] {
  range_list(0, pair_count).filter(pair => every key in keys { ties_pair(key, columns, pair) })
}

spec fn ties_pair(key: Size, columns: [Column], pair: Int) -> Bool {
  key < columns.size and columns[key].relations.get(pair) == :tie
}

// Which pairs are left tied depends on which keys the steps have, and not on their order.
pub proof fn key_order_is_ignored(
  steps: [Step],
  keys: [Size],
  columns: [Column],
  pair_count: Size,
) {
  require is_permutation(keys, steps.map(step => step.key))
  claim pairs_tied_by(keys, columns, pair_count) == tied_pairs(steps, columns, pair_count)

  every_step_ties_them(steps, columns, pair_count)
  prove every pair: Int {
    pairs_tied_by(keys, columns, pair_count).has(pair)
      == tied_pairs(steps, columns, pair_count).has(pair)
  }

  same_members_sorted(
    pairs_tied_by(keys, columns, pair_count),
    tied_pairs(steps, columns, pair_count),
    (a, b) => a < b,
  )
}

proof fn every_step_ties_them(steps: [Step], columns: [Column], pair_count: Size) {
  spec tied = tied_pairs(steps, columns, pair_count)
  claim tied.strictly_sorted((a, b) => a < b)
  claim every pair in tied { 0 <= pair < pair_count }
  claim every pair in 0..pair_count {
    tied.has(pair) == every step in steps { ties_pair(step.key, columns, pair) }
  }

  if steps.size > 0 {
    every_step_ties_them(steps[..steps.size - 1], columns, pair_count)
  }
}

// The step is one way that this key can follow the steps that leave `tied` tied.
pub spec fn is_sound(step: Step, key: Int, column: Column, tied: [Int], spare_strays: Int) -> Bool {
  step.key == key
    and step.strays.size <= spare_strays
    and has_true_evidence(step, column, tied)
    and is_supported(step, column, tied)
}

// The step decides at least one of the pairs, and each of the others is a tie or a listed stray.
spec fn has_true_evidence(step: Step, column: Column, pairs: [Int]) -> Bool {
  step.name == column.name
    and step.decided > 0
    and step.decided == forward_pairs(column, pairs, step.direction, step.missing).size
    and step.strays == backward_pairs(column, pairs, step.direction, step.missing)
    and step.ties == pairs_with(column, pairs, :tie).size
    and step.decided + step.strays.size + step.ties == pairs.size
}

// Most of the pairs are in order, as ties are. The step makes each choice that any of them shows,
// and in a way that at least one supports.
spec fn is_supported(step: Step, column: Column, pairs: [Int]) -> Bool {
  rises = pairs_with(column, pairs, :rises).size
  falls = pairs_with(column, pairs, :falls).size
  firsts = pairs_with(column, pairs, :missing_first).size
  lasts = pairs_with(column, pairs, :missing_last).size
  2 * step.strays.size < pairs.size
    and (match step.direction {
      some(:ascending) => rises > 0
      some(:descending) => falls > 0
      none => rises == 0 and falls == 0
    })
    and (match step.missing {
      some(:first) => firsts > 0
      some(:last) => lasts > 0
      none => firsts == 0 and lasts == 0
    })
}

pub spec fn pairs_with(column: Column, pairs: [Int], wanted: Relation) -> [Int] {
  pairs.filter(pair => column.relations.get(pair) == wanted)
}

spec fn forward_pairs(column: Column, pairs: [Int], direction: Direction?, missing: End?) -> [Int] {
  pairs.filter(pair => match column.relations.get(pair) {
    some(:rises) => direction == :ascending
    some(:falls) => direction == :descending
    some(:missing_first) => missing == :first
    some(:missing_last) => missing == :last
    some(:tie) | none => false
  })
}

pub spec fn backward_pairs(
  column: Column,
  pairs: [Int],
  direction: Direction?,
  missing: End?,
) -> [Int] {
  pairs.filter(pair => match column.relations.get(pair) {
    some(:rises) => direction == :descending
    some(:falls) => direction == :ascending
    some(:missing_first) => missing == :last
    some(:missing_last) => missing == :first
    some(:tie) | none => false
  })
}

// Each pair has one of the five relations, and the two choices say which go forward or backward.
pub proof fn relations_add_up(column: Column, pairs: [Int], direction: Direction?, missing: End?) {
  require every pair in pairs { 0 <= pair < column.relations.size }

  spec rises = pairs_with(column, pairs, :rises).size
  spec falls = pairs_with(column, pairs, :falls).size
  spec firsts = pairs_with(column, pairs, :missing_first).size
  spec lasts = pairs_with(column, pairs, :missing_last).size
  claim pairs_with(column, pairs, :tie).size + rises + falls + firsts + lasts == pairs.size
  claim forward_pairs(column, pairs, direction, missing).size
    == (match direction {
      some(:ascending) => rises
      some(:descending) => falls
      none => 0
    })
      + (match missing {
        some(:first) => firsts
        some(:last) => lasts
        none => 0
      })

  claim backward_pairs(column, pairs, direction, missing).size
    == (match direction {
      some(:ascending) => falls
      some(:descending) => rises
      none => 0
    })
      + (match missing {
        some(:first) => lasts
        some(:last) => firsts
        none => 0
      })

  if pairs.size > 0 {
    relations_add_up(column, pairs[..pairs.size - 1], direction, missing)
  }
}

// What the search proves about the columns is true of the rows that they came from.
pub proof fn fit_explains_rows<Row>(
  steps: [Step],
  columns: [Column],
  keys: [SortKey<Row>],
  rows: [Row],
) {
  spec pair_count = max(rows.size - 1, 0)

  require are_columns_of(columns, keys, rows), fits(steps, columns, pair_count)

  claim explains(steps, keys, rows)

  prove every pair in 0..rows.size - 1 {
    is_reported(steps, pair, verdict(steps, keys, rows[pair], rows[pair + 1]))
  } by {
    fit_explains_pair(steps, columns, keys, rows, pair)
  }

  if steps.last() is some(last) {
    earlier = steps[..steps.size - 1]
    fit_explains_rows(earlier, columns, keys, rows)
    tied = tied_pairs(earlier, columns, pair_count)
    pair = forward_pairs(columns[last.key], tied, last.direction, last.missing)[0]
    fit_explains_pair(earlier, columns, keys, rows, pair)
  }
}

proof fn fit_explains_pair<Row>(
  steps: [Step],
  columns: [Column],
  keys: [SortKey<Row>],
  rows: [Row],
  pair: Int,
) {
  require 0 <= pair < rows.size - 1
  require are_columns_of(columns, keys, rows), fits(steps, columns, rows.size - 1)

  spec said = verdict(steps, keys, rows[pair], rows[pair + 1])
  claim tied_pairs(steps, columns, rows.size - 1).has(pair) == (said == :tied)
  claim is_reported(steps, pair, said)

  if steps.last() is some(last) {
    earlier = steps[..steps.size - 1]
    fit_explains_pair(earlier, columns, keys, rows, pair)
    evidence_covers_pair(last, columns[last.key], tied_pairs(earlier, columns, rows.size - 1), pair)
  }
}

proof fn evidence_covers_pair(step: Step, column: Column, pairs: [Int], pair: Int) {
  require has_true_evidence(step, column, pairs), 0 <= pair < column.relations.size

  spec said = judge(column.relations[pair], step.direction, step.missing)
  claim if pairs.has(pair) { said != :unsettled }
  claim (any stray in step.strays { stray == pair }) == (pairs.has(pair) and said == :after)
  claim pairs_with(column, pairs, :tie).has(pair) == (pairs.has(pair) and said == :tied)

  unsettled_pair_is_uncounted(column, pairs, step.direction, step.missing, pair)
}

proof fn unsettled_pair_is_uncounted(
  column: Column,
  pairs: [Int],
  direction: Direction?,
  missing: End?,
  pair: Int,
) {
  require 0 <= pair < column.relations.size

  spec counted = forward_pairs(column, pairs, direction, missing).size
    + backward_pairs(column, pairs, direction, missing).size
    + pairs_with(column, pairs, :tie).size
  claim counted <= pairs.size
  claim if pairs.has(pair) and judge(column.relations[pair], direction, missing) == :unsettled {
    counted < pairs.size
  }

  if pairs.size > 0 {
    unsettled_pair_is_uncounted(column, pairs[..pairs.size - 1], direction, missing, pair)
  }
}
