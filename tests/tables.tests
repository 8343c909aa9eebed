// The rows and keys that the tests share. In a table such as "10,3 20,_ 20#a", each word is a row.
// The keys x, y, z, u, v, w, a, b and so on read its cells in order. A cell is missing if it's _ or
// is left off. No key reads the tag after a #, which only tells apart rows that tie.

import howsorted { Explanation, Placement, SortKey, explain }

pub data Row { cells: List<Int?>, tag: Text = "" }

Row is Shown {
  fn text(self) -> Text {
    cells = @cells.map(cell => if cell is some(number) { "{number}" } else { "_" }).join(",")
    if @tag.is_empty() { cells } else { "{cells}#{@tag}" }
  }
}

pub fn Row.cell(self, at: Int) -> Int? { try @cells.get(at) }

pub fn row_of(word: Str) -> Row {
  (cells, tag) = word.cut('#')
  Row { cells: cells.split(',').map(cell_of), tag: tag else "" }
}

fn cell_of(text: Str) -> Int? {
  if text == "_" { return none }
  number = text.to_int() else panic("a cell is a number or _")
  number
}

pub fn rows_of(text: Str) -> List<Row> { text.words().map(row_of) }

pub fn keys_of(width: Size) -> List<SortKey<Row>> {
  List.filled_by(width, at => key_of(at, :by_optional))
}

pub type KeyMaker = by | by_optional | comparator

// However it's made, the key orders the cells in the same way.
pub fn key_of(at: Int, maker: KeyMaker) -> SortKey<Row> {
  name = "xyzuvwabcdefghijklmnopqrst"[at..at + 1]
  match maker {
    :by => SortKey.by(name, cell_or_nan(_, at))
    :by_optional => SortKey.by_optional(name, Row.cell(_, at))
    :comparator => SortKey.new(name, has_lower_cell(_, _, at), is_blank(_, at))
  }
}

fn is_blank(row: Row, at: Int) -> Bool { row.cell(at) is none }

fn has_lower_cell(a: Row, b: Row, at: Int) -> Bool {
  (a.cell(at) else panic("a has a value")) < (b.cell(at) else panic("b has a value"))
}

fn cell_or_nan(row: Row, at: Int) -> F64 {
  if row.cell(at) is some(number) { F64(number) } else { 0.0 / 0.0 }
}

// Explains the rows, and names the key at position `first_key` as the first, if there is one.
pub fn explain_by(
  rows: [Row],
  keys: [SortKey<Row>],
  max_strays: Size,
  first_key: Size?,
) -> Explanation<Row> {
  at = first_key else return explain(rows, keys, max_strays)
  explain(rows, keys, max_strays, first_key: keys[at].name)
}

pub fn described(found: Explanation<Row>) -> List<Text> { found.chains.map(chain => "{chain}") }

pub fn indexes(placement: Placement) -> List<Int> {
  match placement {
    :at(index) => [index]
    :ambiguous(candidates) => candidates.map(candidate => Int(candidate.index))
    :unexplained => []
  }
}

// A faulty comparator, which puts each of two equal numbers before the other.
pub fn is_at_most(a: Int, b: Int) -> Bool { a <= b }
