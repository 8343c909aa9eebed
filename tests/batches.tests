// Adds generated batches to generated tables, and checks them against the model and against the
// rules that must always hold.

import howsorted { Addition, Doubt, Explanation, SortKey, explain }
import random
import ./additions { doubts, positions }
import ./drawn_tables { Table, draw_batch, draw_thinned_table }
import ./model { Allowance, Sample, SampleTerm, Term }
import ./tables { Row, explain_by, keys_of, rows_of }

fn expect_the_models_addition(
  drawn: Table,
  found: Explanation<Row>,
  new_rows: [Row],
  first_key: Size?,
) {
  orders = model.rival_orders(drawn.rows, drawn.keys.size, drawn.max_strays, first_key)
  alone = new_rows.map(row => found.place(row))
  indexes: List<Int?> = alone.map(placed => if placed is :at(index) { index } else { none })
  expected: List<Doubt?> = List.filled_by(new_rows.size, row => match alone[row] {
    :unexplained => :unexplained
    :ambiguous(candidates) => :ambiguous(candidates)
    :at(index) if model.is_disputed(new_rows, indexes, orders, row) => :disputed(index)
    :at(_) => none
  })

  added = found.add(new_rows)
  expect doubts(added) == expected

  sure =
    List.filled_by(new_rows.size, row => if expected[row] is none { indexes[row] } else { none })
  for terms in if orders.is_empty() { [List<Term>()] } else { orders } {
    expect (added.rows, positions(added)) == model.added(drawn.rows, new_rows, sure, terms)
  }
}

// Returns the rows that aren't at any of the positions.
fn without(rows: [Row], taken: [Size?]) -> List<Row> {
  List.filled_by(rows.size, at => at).filter(at => not taken.has(at)).map(at => rows[at])
}

fn expect_every_row(rows: [Row], new_rows: [Row], added: Addition<Row>) {
  expect without(added.rows, positions(added)) == rows
  expect added.rows.size == rows.size + positions(added).count(position => position is not none)
  expect added.report.size == new_rows.size
  for row, entry in added.report {
    if entry.position is some(position) { expect added.rows[position] == new_rows[row] }
  }
}

fn backward_pairs(rows: [Row], terms: [Term]) -> List<(Row, Row)> {
  pairs = List.filled_by(max(rows.size - 1, 0), at => (copy rows[at], copy rows[at + 1]))
  pairs.filter(((a, b)) => model.rank(a, terms) > model.rank(b, terms))
}

fn expect_no_new_stray(rows: [Row], found: Explanation<Row>, new_list: [Row]) {
  for chain in found.chains {
    if chain.is_exact() { expect found.sorted(chain, new_list) == new_list }
    for terms in model.readings(chain) {
      expect backward_pairs(new_list, terms) == backward_pairs(rows, terms)
    }
  }
}

fn expect_a_sound_guess(
  rows: [Row],
  found: Explanation<Row>,
  new_rows: [Row],
  chain: Int?,
  first_key: Size?,
) {
  guessed = found.add_guessing(new_rows, chain)
  terms = model.followed(rows, found.chains, chain else 0, first_key)
  indexes = new_rows.map(row => model.best_indexes(rows, terms, row).max())
  expect (guessed.rows, positions(guessed)) == model.added(rows, new_rows, indexes, terms)
  expect_every_row(rows, new_rows, guessed)
  expect_only_doubts_added(guessed, found.add(new_rows))
}

fn expect_only_doubts_added(guessed: Addition<Row>, careful: Addition<Row>) {
  doubted = guessed.report.filter(entry => entry.doubt is not none).map(entry => entry.position)
  expect doubts(guessed) == doubts(careful)
  expect without(guessed.rows, doubted) == careful.rows
}

fn expect_a_sound_batch(drawn: Table, new_rows: [Row], first_key: Size? = none) {
  found = explain_by(drawn.rows, drawn.keys, drawn.max_strays, first_key)
  expect_the_models_addition(drawn, found, new_rows, first_key)

  careful = found.add(new_rows)
  expect_every_row(drawn.rows, new_rows, careful)
  expect_no_new_stray(drawn.rows, found, careful.rows)

  expect_a_sound_guess(drawn.rows, found, new_rows, none, first_key)
  for chain in 0..found.chains.size {
    expect_a_sound_guess(drawn.rows, found, new_rows, chain, first_key)
  }
}

test "a batch is added as in the model, with no row lost and no new stray" (
  sample: Sample,
  other: Sample,
  max_strays: Allowance,
) {
  drawn = Table { rows: sample.rows(), keys: keys_of(model.width), max_strays }
  untagged = other.rows()
  expect_a_sound_batch(drawn, List.filled_by(untagged.size, at => Row {
    ..untagged[at],
    tag: "new{at}",
  }))
}

test "a batch for a long, wide table is added as in the model" (seed: u64) {
  var rng = random.new(seed)
  drawn = draw_thinned_table(edit rng)
  expect_a_sound_batch(drawn, draw_batch(edit rng, drawn))
}

test "with each key named as the first, a batch is added as in the model" (seed: u64) {
  var rng = random.new(seed)
  drawn = draw_thinned_table(edit rng)
  new_rows = draw_batch(edit rng, drawn)
  for key in 0..drawn.keys.size { expect_a_sound_batch(drawn, new_rows, key) }
}

test "a batch for an empty list is added as in the model, with each key named or none" (seed: u64) {
  var rng = random.new(seed)
  drawn = draw_thinned_table(edit rng)
  new_rows = draw_batch(edit rng, drawn)
  empty = Table { ..drawn, rows: [] }
  expect_a_sound_batch(empty, new_rows)
  for key in 0..drawn.keys.size { expect_a_sound_batch(empty, new_rows, key) }
}

test "a list that's sorted by the named key, in any way, still is after adding carefully" (
  sample: Sample,
  other: Sample,
  term: SampleTerm,
) {
  sorted = sample.rows().sorted_by(row => model.rank(row, [term]))
  keys = keys_of(model.width)
  for size in 0..=sorted.size {
    added = explain_by(sorted[..size], keys, 0, term.key).add(other.rows())
    expect backward_pairs(added.rows, [term]).is_empty()
  }
}

test "the drawn batches often have disputes, and sure rows that share an index" {
  var rng = random.new(1), with_disputes = 0, with_neighbors = 0
  for _ in 0..100 {
    drawn = draw_thinned_table(edit rng)
    added = explain(drawn.rows, drawn.keys, drawn.max_strays).add(draw_batch(edit rng, drawn))
    if doubts(added).any(doubt => doubt is some(:disputed(_))) { with_disputes += 1 }
    taken = positions(added).filter_map(position => position)
    if taken.any(position => taken.has(position + 1)) { with_neighbors += 1 }
  }

  expect with_disputes >= 10 and with_neighbors >= 30
}

// This is like `<` on floats that may be NaN, where _ ties with everything. It isn't transitive.
fn is_loosely_less(a: Row, b: Row) -> Bool {
  a.cell(0) is some(left) and b.cell(0) is some(right) and left < right
}

fn expect_no_harm_from_a_loose_key(seed: u64) {
  var rng = random.new(seed)
  rows = rows_of("1 4 8 3 7")
  keys = [SortKey.new("x", is_loosely_less)]
  found = explain(rows, keys, max_strays: 1)
  choices = rows_of("_ 0 1 2 3 5 6 7 8 9")
  new_rows = List.filled_by(rng.below(80), number => Row {
    ..choices[rng.below(choices.size)],
    tag: "new{number}",
  })

  careful = found.add(new_rows)
  guessed = found.add_guessing(new_rows)
  expect_every_row(rows, new_rows, careful)
  expect_every_row(rows, new_rows, guessed)
  expect_only_doubts_added(guessed, careful)
}

test "an intransitive comparator loses no row, and a guess still only adds those with doubts" (
  seed: u64,
) {
  expect_no_harm_from_a_loose_key(seed)
}

test "an intransitive comparator doesn't put new rows out of the order of their indexes" {
  expect_no_harm_from_a_loose_key(549151881293)
}
