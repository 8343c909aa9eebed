// What adding a batch returns, and how the new list is put together. survey.stet and guess.stet
// decide where each new row goes.
//
// A function that has a `proved require` mustn't be `pub`. Each program that reached it would have
// to prove it to be released, and with it the package's claims about that program's keys.

import ./batch_spec { are_positions_of, have_distinct_rows, is_made_by, keeps_every_row, woven }
import ./placing/placement { Candidate }

// The new list, and an entry for each new row, in the order that they were given.
pub data Addition<Row> { rows: List<Row>, report: List<Entry> }

pub data Entry {
  // The row's position in the new list. It's none if the row was held back.
  position: Size?,
  doubt: Doubt?,
}

pub type Doubt =
  // No chain fits the list.
  | unexplained
  // Placing the row alone gives these candidates.
  | ambiguous(List<Candidate>)
  // It has this index in the old list, and so has another new row that may go before or after it.
  | disputed(Size)

// A guess was to follow a position that has no chain.
pub data NoSuchChain { position: Int, chain_count: Size }

NoSuchChain is Shown {
  fn text(self) -> Text {
    "there's no chain {@position} to follow: the list has {@chain_count}, counted from 0"
  }
}

// A new row's position in the batch, and the index in the old list where it's to go.
pub data Slot { row: Size, index: Size }

// Puts the slots' rows among the old ones. The slots have to be in the order of their indexes.
internal fn weave<Row: Copy>(
  rows: [Row],
  new_rows: [Row],
  slots: [Slot],
  doubts: [Doubt?],
) -> Addition<Row> {
  proved require doubts.size == new_rows.size and have_distinct_rows(slots)
  claim is_made_by(result, rows, new_rows, slots) and keeps_every_row(result, rows, new_rows)
  claim every row in 0..doubts.size { result.report[row].doubt == doubts[row] }

  var report = doubts.map(doubt => Entry { position: none, doubt })
  var list = List<Row>(), copied: Size = 0
  list.reserve(rows.size + slots.size)
  for done, slot in slots {
    invariant identical(list, woven(rows[..copied], new_rows, slots[..done]))
    invariant report.size == doubts.size and are_positions_of(report, slots[..done])

    list.extend(rows[copied..slot.index])
    copied = slot.index
    report[slot.row].position = list.size
    list.push(new_rows[slot.row])
  }

  // The rest of the old rows come after every slot.
  proof batch_spec.more_rows_go_at_the_end(rows[..copied], rows[copied..], new_rows, slots)
  list.extend(rows[copied..])
  added = Addition { rows: list, report }
  proof batch_spec.weaving_keeps_every_row(added, rows, new_rows, slots)
  added
}
