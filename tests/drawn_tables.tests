// Drawn tables that are longer and wider than a model.Sample, with keys of every kind.

import howsorted { SortKey, explain }
import random { Rng }
import ./model { Term }
import ./tables { KeyMaker, Row, key_of }

const max_width = 6
const max_rows = 80

// Each row has its own tag, so that rows which tie can be told apart.
pub data Table { rows: List<Row>, keys: List<SortKey<Row>>, max_strays: Size }

// Draws a table that someone sorted, and may then have moved a row or two in.
pub fn draw_table(edit rng: Rng) -> Table {
  width = 1 + max(rng.below(max_width), rng.below(max_width))
  var rows: List<Row> = [Row { cells: List.filled(width, some(1)) }]
  for _ in 0..rng.below(max_rows) { rows.push(draw_row(edit rng, rows)) }

  var terms = List.filled_by(width, key => Term {
    key,
    is_descending: rng.below(2) == 0,
    is_missing_last: rng.below(2) == 0,
  })

  rng.shuffle(edit terms)
  if rng.below(4) == 0 { terms.truncate(rng.below(width)) }
  rows.sort_by(row => model.rank(row, terms))

  max_strays = max(rng.below(5) - 1, 0)
  for _ in 0..rng.below(max_strays + 1) {
    row = rows.remove(rng.below(rows.size))
    rows.insert(rng.below(rows.size + 1), row)
  }

  keys = List.filled_by(width, at => key_of(at, KeyMaker.all[rng.below(KeyMaker.all.size)]))
  Table { rows, keys, max_strays }
}

// Draws one of `rows` with a cell changed, so that it often takes a late key to place it.
pub fn draw_row(edit rng: Rng, rows: [Row]) -> Row {
  like = rows[rng.below(rows.size)]
  change_a_cell(edit rng, like, [none, 1, 2, 3], "old{rows.size}")
}

fn change_a_cell(edit rng: Rng, like: Row, values: [Int?], take tag: Text) -> Row {
  var cells = copy like.cells
  at = rng.below(cells.size)
  cells[at] = values[rng.below(values.size)]
  Row { cells, tag }
}

// Like `draw_table`, but it often keeps just a few of the rows, which leave more in doubt.
pub fn draw_thinned_table(edit rng: Rng) -> Table {
  var drawn = draw_table(edit rng)
  if rng.below(3) == 0 { return drawn }

  size = 2 + rng.below(5)
  while drawn.rows.size > size { drawn.rows.remove(rng.below(drawn.rows.size)) }
  drawn
}

// Draws new rows for a table. Some have a value that it doesn't, and some are like an earlier new
// row, so that several often share an index. Each has its own tag.
pub fn draw_batch(edit rng: Rng, drawn: Table) -> List<Row> {
  var batch = List<Row>()
  for number in 0..rng.below(20) {
    like = if number > 0 and rng.below(3) > 0 {
      batch[rng.below(number)]
    } else {
      drawn.rows[rng.below(drawn.rows.size)]
    }

    batch.push(change_a_cell(edit rng, like, [none, 0, 1, 2, 3, 4], "new{number}"))
  }

  batch
}

test "the drawn tables have long lists and long chains, with and without strays" {
  var rng = random.new(1), long_exact = 0, long_with_strays = 0
  for _ in 0..100 {
    drawn = draw_table(edit rng)
    best = explain(drawn.rows, drawn.keys, drawn.max_strays).chains.first() else continue
    if drawn.rows.size <= 20 or best.steps.size < 4 { continue }
    if best.is_exact() { long_exact += 1 } else { long_with_strays += 1 }
  }

  expect long_exact >= 10 and long_with_strays >= 5
}
