// Small tables for the tests. In a table such as "1a 2_", each word is a row and each character is
// a cell, where _ is missing. The keys x, y, z, u, v, w, a, b and so on read the cells in order.

import howsorted { Explanation, Placement, SortKey, explain }

pub fn rows_of(text: Str) -> List<Text> { text.words().map(word => copy word) }

pub fn keys_of(width: Size) -> List<SortKey<Text>> {
  List.filled_by(width, at => key_of(at, :by_optional))
}

pub type KeyMaker = by | by_optional | comparator

// However it's made, the key orders the cells in the same way.
pub fn key_of(at: Int, maker: KeyMaker) -> SortKey<Text> {
  name = "xyzuvwabcdefghijklmnopqrst"[at..at + 1]
  match maker {
    :by => SortKey.by(name, cell_or_nan(_, at))
    :by_optional => SortKey.by_optional(name, cell(_, at))
    :comparator => SortKey.new(name, has_lower_cell(_, _, at), is_blank(_, at))
  }
}

fn is_blank(row: Text, at: Int) -> Bool { row[at] == '_' }
fn has_lower_cell(a: Text, b: Text, at: Int) -> Bool { a[at] < b[at] }

fn cell_or_nan(row: Text, at: Int) -> F64 {
  if row[at] == '_' { 0.0 / 0.0 } else { F64(row[at]) }
}

fn cell(row: Text, at: Int) -> u8? {
  if row[at] == '_' { none } else { row[at] }
}

// Explains the rows, and names the key at position `first_key` as the first, if there is one.
pub fn explain_by(
  rows: [Text],
  keys: [SortKey<Text>],
  max_strays: Size,
  first_key: Size?,
) -> Explanation<Text> {
  at = first_key else return explain(rows, keys, max_strays)
  explain(rows, keys, max_strays, first_key: keys[at].name)
}

pub fn described(found: Explanation<Text>) -> List<Text> { found.chains.map(chain => "{chain}") }

pub fn indexes(placement: Placement) -> List<Int> {
  match placement {
    :at(index) => [index]
    :ambiguous(candidates) => candidates.map(candidate => Int(candidate.index))
    :unexplained => []
  }
}

// A faulty comparator, which puts each of two equal numbers before the other.
pub fn is_at_most(a: Int, b: Int) -> Bool { a <= b }
