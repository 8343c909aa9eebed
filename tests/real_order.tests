// Starts from the order that a table was really sorted in, and not from the rules for what fits.

import howsorted { explain }
import random { Rng }
import ./model { Term }
import ./tables { Row, indexes, keys_of }

// Keys with so few values decide very few pairs, which gives a stray the most weight.
const value_sets: List<List<Int?>> = [[1, 2], [1, none], [1, 2, 3]]

// Returns a few copies of each row that two such keys can make.
fn draw_rows(edit rng: Rng) -> List<Row> {
  firsts = value_sets[rng.below(value_sets.size)]
  seconds = value_sets[rng.below(value_sets.size)]
  var rows = List<Row>()
  for x in firsts {
    for y in seconds { rows.grow_by(4 + rng.below(3), Row { cells: [x, y] }) }
  }

  rows
}

// People add rows at the top and the bottom most often.
fn move_a_row(edit rng: Rng, edit rows: List<Row>) {
  row = rows.remove(rng.below(rows.size))
  targets = [0, rows.size, rng.below(rows.size)]
  rows.insert(targets[rng.below(targets.size)], row)
}

test "the real order and an item's real place are offered, if its strays are allowed" (seed: u64) {
  var rng = random.new(seed)
  terms = List.filled_by(2, key => Term {
    key,
    is_descending: rng.below(2) == 0,
    is_missing_last: rng.below(2) == 0,
  })

  var rows = draw_rows(edit rng).sorted_by(row => model.rank(row, terms))
  for _ in 0..=rng.below(3) { move_a_row(edit rng, edit rows) }

  // The spec leaves out a key that decides no pair.
  seen = [model.evidence(rows, terms[..1]), model.evidence(rows, terms)]
  if seen.any(key => key.decided == 0) { return }

  keys = keys_of(2)
  found = explain(rows, keys, max_strays: seen.sum(key => key.strays.size) + rng.below(2))
  expect found.chains.flat_map(model.readings).has(terms)

  for item in rows {
    offered = indexes(found.place(item))
    expect model.best_indexes(rows, terms, item).all(index => offered.has(index))
  }
}
