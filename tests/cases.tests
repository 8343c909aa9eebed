// Rows as people write them, for examples of adding a batch. In "10,3 20,_ 20a", each word is a
// row. The keys x and y read its numbers, _ is missing, and a letter only tells rows apart.

import howsorted { Addition, Candidate, Doubt, SortKey }

pub fn number_keys() -> List<SortKey<Text>> {
  [SortKey.by_optional("x", number(_, 0)), SortKey.by_optional("y", number(_, 1))]
}

pub fn number(row: Text, at: Int) -> Int? {
  cell = try row.split(',').get(at)
  cell.trim_chars(letters).to_int()
}

const letters = ascii_set("abc")

pub fn listed(added: Addition<Text>) -> Text { added.rows.join(" ") }
pub fn positions(added: Addition<Text>) -> List<Size?> { added.report.map(entry => entry.position) }
pub fn doubts(added: Addition<Text>) -> List<Doubt?> { added.report.map(entry => entry.doubt) }

// The doubt of a row that chain 0 might put at either of two indexes.
pub fn between(low: Size, high: Size) -> Doubt {
  :ambiguous([Candidate { index: low, chains: [0] }, Candidate { index: high, chains: [0] }])
}
