// Drawn tables that are longer and wider than a model.Sample, with keys of every kind.

import howsorted { SortKey, explain }
import random { Rng }
import ./model { Term }
import ./tables { KeyMaker, key_of }

const max_width = 6
const max_rows = 80

// Each row ends in a tag that no key reads, so that rows which tie can be told apart.
pub data Table { rows: List<Text>, keys: List<SortKey<Text>>, max_strays: Size }

// Draws a table that someone sorted, and may then have moved a row or two in.
pub fn draw_table(edit rng: Rng) -> Table {
  width = 1 + max(rng.below(max_width), rng.below(max_width))
  var rows: List<Text> = ["1".repeat(width)]
  for _ in 0..rng.below(max_rows) { rows.push(draw_row(edit rng, rows, width)) }

  var terms = List.filled_by(width, key => Term {
    key,
    is_descending: rng.below(2) == 0,
    is_missing_last: rng.below(2) == 0,
  })

  rng.shuffle(edit terms)
  if rng.below(4) == 0 { terms.truncate(rng.below(width)) }
  rows.sort_by(row => model.rank(row, terms))

  max_strays = max(rng.below(5) - 1, 0)
  for _ in 0..rng.below(max_strays + 1) {
    row = rows.remove(rng.below(rows.size))
    rows.insert(rng.below(rows.size + 1), row)
  }

  keys = List.filled_by(width, at => key_of(at, KeyMaker.all[rng.below(KeyMaker.all.size)]))
  Table { rows, keys, max_strays }
}

// Draws one of `rows` with a cell changed, so that it often takes a late key to place it.
pub fn draw_row(edit rng: Rng, rows: [Text], width: Int) -> Text {
  like = rows[rng.below(rows.size)]
  at = rng.below(width)
  cell = rng.below(4)
  "{like[..at]}{"_123"[cell..cell + 1]}{like[at + 1..width]}#{rows.size}"
}

test "the drawn tables have long lists and long chains, with and without strays" {
  var rng = random.new(1), long_exact = 0, long_with_strays = 0
  for _ in 0..100 {
    drawn = draw_table(edit rng)
    best = explain(drawn.rows, drawn.keys, drawn.max_strays).chains.first() else continue
    if drawn.rows.size <= 20 or best.steps.size < 4 { continue }
    if best.is_exact() { long_exact += 1 } else { long_with_strays += 1 }
  }

  expect long_exact >= 10 and long_with_strays >= 5
}
