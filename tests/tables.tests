// Small tables for the tests. In a table such as "1a 2_", each word is a row and each character is
// a cell, where _ is missing. The keys x, y and z read the first, second and third cells.

import howsorted { Explanation, SortKey }

pub fn rows_of(text: Str) -> List<Text> { text.words().map(word => copy word) }

pub fn keys_of(width: Size) -> List<SortKey<Text>> {
  List.filled_by(width, at => SortKey.by_optional("xyz"[at..at + 1], cell(_, at)))
}

fn cell(row: Text, at: Int) -> u8? {
  if row[at] == '_' { none } else { row[at] }
}

pub fn described(found: Explanation<Text>) -> List<Text> { found.chains.map(chain => "{chain}") }
