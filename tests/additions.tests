// Reads what adding a batch returned.

import howsorted { Addition, Candidate, Doubt }
import ./tables { Row }

pub fn listed(added: Addition<Row>) -> Text { added.rows.map(row => "{row}").join(" ") }
pub fn positions(added: Addition<Row>) -> List<Size?> { added.report.map(entry => entry.position) }
pub fn doubts(added: Addition<Row>) -> List<Doubt?> { added.report.map(entry => entry.doubt) }

// The doubt of a row that chain 0 might put at either of two indexes.
pub fn between(low: Size, high: Size) -> Doubt {
  :ambiguous([Candidate { index: low, chains: [0] }, Candidate { index: high, chains: [0] }])
}
