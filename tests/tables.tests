// The rows and keys that the tests share. In a table such as "10,3 20,_ 20#a", each word is a row.
// The keys x, y, z, u, v, w, a, b and so on read its cells in order. A cell is missing if it's _ or
// is left off. No key reads the tag after a #, which only tells apart rows that tie.

import howsorted { Explanation, Placement, SortKey, explain }

pub data Row { cells: List<Int?>, tag: Text = "" }

Row is Shown {
  fn text(self) -> Text {
    cells = @cells.map(cell => if cell is some(number) { "{number}" } else { "_" }).join(",")
    if @tag.is_empty() { cells } else { "{cells}#{@tag}" }
  }
}

pub fn Row.cell(self, at: Int) -> Int? { try @cells.get(at) }

pub fn row_of(word: Str) -> Row {
  (cells, tag) = word.cut('#')
  Row { cells: cells.split(',').map(cell_of), tag: tag else "" }
}

fn cell_of(text: Str) -> Int? {
  if text == "_" { return none }
  number = text.to_int() else panic("a cell is a number or _")
  number
}

pub fn rows_of(text: Str) -> List<Row> { text.words().map(row_of) }

// Both x and y explain these rows, so their two chains can disagree about a new one.
pub const rivals = "1,10 2,20 3,30"

// These are sorted by x, and y continues that with one stray.
pub const continued = "1,10 1,20 1,30 1,15 2,5 2,8"

pub fn keys_of(width: Size) -> List<SortKey<Row>> {
  List.filled_by(width, at => key_of(at, :by_optional))
}

pub type KeyMaker = by | by_optional | comparator

// However it's made, the key orders the cells in the same way.
pub fn key_of(at: Int, maker: KeyMaker) -> SortKey<Row> {
  name = "xyzuvwabcdefghijklmnopqrst"[at..at + 1]
  match maker {
    :by => SortKey.by(name, cell_or_nan(_, at))
    :by_optional => SortKey.by_optional(name, Row.cell(_, at))
    :comparator => SortKey.new(name, has_lower_cell(_, _, at), is_blank(_, at))
  }
}

fn is_blank(row: Row, at: Int) -> Bool { row.cell(at) is none }

fn has_lower_cell(a: Row, b: Row, at: Int) -> Bool {
  (a.cell(at) else panic("a has a value")) < (b.cell(at) else panic("b has a value"))
}

fn cell_or_nan(row: Row, at: Int) -> F64 {
  if row.cell(at) is some(number) { F64(number) } else { 0.0 / 0.0 }
}

// Explains the rows, and names the key at position `first_key` as the first, if there is one.
pub fn explain_by(
  rows: [Row],
  keys: [SortKey<Row>],
  max_strays: Size,
  first_key: Size?,
) -> Explanation<Row> {
  at = first_key else return explain(rows, keys, max_strays)
  explain(rows, keys, max_strays, first_key: keys[at].name)
}

pub fn described(found: Explanation<Row>) -> List<Text> { found.chains.map(chain => "{chain}") }

// Describes the chains of a table, with a key for each cell of its first row.
pub fn chains_of(text: Str, max_strays: Size = 0) -> List<Text> {
  rows = rows_of(text)
  described(explain(rows, keys_of(rows[0].cells.size), max_strays))
}

pub fn indexes(placement: Placement) -> List<Int> {
  match placement {
    :at(index) => [index]
    :ambiguous(candidates) => candidates.map(candidate => Int(candidate.index))
    :unexplained => []
  }
}

// Over the rows 0 to count, each of these decides one pair, so they fit in any order.
pub fn milestones(count: Size) -> List<SortKey<Int>> {
  List.filled_by(count, at => SortKey.by("past {at}", is_past(_, at)))
}

fn is_past(row: Int, milestone: Int) -> Bool { row > milestone }

// A faulty comparator, which puts each of two equal numbers before the other.
pub fn is_at_most(a: Int, b: Int) -> Bool { a <= b }
