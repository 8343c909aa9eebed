// What it means to add a batch, in the terms that the claims use. None of it runs.

import ./batch { Addition, Doubt, Entry, Slot }
import ./placement { Placement }

// Each new row is at its reported position or held back, no two have one position, and taking them
// out gives the old list back.
pub spec fn keeps_every_row<Row>(added: Addition<Row>, rows: [Row], new_rows: [Row]) -> Bool {
  added.report.size == new_rows.size
    and (every row in 0..new_rows.size {
      if added.report[row].position is some(position) {
        position < added.rows.size
          and identical(added.rows[position], new_rows[row])
          and every other in 0..row { added.report[other].position != position }
      }
    })
    and identical(without(added.rows, added.report.map(entry => entry.position)), rows)
}

// The list without the rows at these positions.
pub spec fn without<Row>(list: [Row], positions: [Size?]) -> [Row] {
  if list.size == 0 { return list }
  last = list.size - 1
  without(list[..last], positions)
    + if is_among(last, positions) { list[..0] } else { list[last..] }
}

spec fn is_among(at: Int, positions: [Size?]) -> Bool {
  any position in positions { position is some(taken) and taken == at }
}

pub spec fn doubted_positions(report: [Entry]) -> [Size?] {
  report.map(entry => if entry.doubt is none { none } else { entry.position })
}

// The doubt is what placing the row alone says, except that a row with one index may be disputed.
pub spec fn is_doubt_for(doubt: Doubt?, alone: Placement) -> Bool {
  match alone {
    :at(index) => doubt is none or doubt == :disputed(index)
    :ambiguous(candidates) => doubt == :ambiguous(candidates)
    :unexplained => doubt == :unexplained
  }
}

pub spec fn only_adds_disputes(doubts: [Doubt?], earlier: [Doubt?], slots: [Slot]) -> Bool {
  doubts.size == earlier.size and every row in 0..doubts.size {
    doubts[row] == earlier[row]
      or any slot in slots { slot.row == row and doubts[row] == :disputed(slot.index) }
  }
}

// It has each position in a batch once.
pub spec fn is_order_of(order: [Size], batch_size: Int) -> Bool {
  order.all_distinct(row => row)
    and (every row in order { row < batch_size })
    and every row in 0..batch_size { order.has(row) }
}

pub spec fn are_placed(slots: [Slot], placements: [Placement]) -> Bool {
  every slot in slots {
    slot.row < placements.size and placements[slot.row] == :at(slot.index)
  }
}

pub spec fn sure_slots(slots: [Slot], doubts: [Doubt?]) -> [Slot] {
  slots.filter(slot => doubts.get(slot.row) is some(none))
}

// The slots name rows of the batch and indexes of the list, in the order of those indexes.
pub spec fn can_weave(slots: [Slot], row_count: Int, batch_size: Int) -> Bool {
  every at in 0..slots.size {
    slots[at].row < batch_size
      and slots[at].index <= row_count
      and every earlier in 0..at { slots[earlier].index <= slots[at].index }
  }
}

// The old rows, with each slot's row inserted in turn.
pub spec fn woven<Row>(rows: [Row], new_rows: [Row], slots: [Slot]) -> [Row] {
  require can_weave(slots, rows.size, new_rows.size)
  claim result.size == rows.size + slots.size

  last = slots.last() else return rows
  woven(rows[..last.index], new_rows, slots[..slots.size - 1])
    + new_rows[last.row..last.row + 1]
    + rows[last.index..]
}

// The addition is what the slots make, and no row has two.
pub spec fn is_made_by<Row>(
  added: Addition<Row>,
  rows: [Row],
  new_rows: [Row],
  slots: [Slot],
) -> Bool {
  can_weave(slots, rows.size, new_rows.size)
    and identical(added.rows, woven(rows, new_rows, slots))
    and added.report.size == new_rows.size
    and are_positions_of(added.report, slots)
}

pub spec fn are_positions_of(report: [Entry], slots: [Slot]) -> Bool {
  (every at in 0..slots.size {
    slots[at].row < report.size
      and report[slots[at].row].position is some(position)
      and position == slots[at].index + at
  }) and every row in 0..report.size { report[row].position is none or has_slot(slots, row) }
}

pub spec fn has_slot(slots: [Slot], row: Int) -> Bool {
  any slot in slots { slot.row == row }
}

pub spec fn have_distinct_rows(slots: [Slot]) -> Bool { slots.all_distinct(slot => slot.row) }

pub proof fn slots_are_in_place<Row>(rows: [Row], new_rows: [Row], slots: [Slot]) {
  require can_weave(slots, rows.size, new_rows.size)
  claim every at in 0..slots.size {
    identical(woven(rows, new_rows, slots)[slots[at].index + at], new_rows[slots[at].row])
  }

  if slots.last() is some(last) {
    slots_are_in_place(rows[..last.index], new_rows, slots[..slots.size - 1])
  }
}

proof fn without_spares_the_rest<Row>(list: [Row], rest: [Row], positions: [Size?]) {
  require every at in list.size..list.size + rest.size { not is_among(at, positions) }
  claim identical(without(list + rest, positions), without(list, positions) + rest)

  if rest.size > 0 {
    without_spares_the_rest(list, rest[..rest.size - 1], positions)
    prove identical((list + rest)[..list.size + rest.size - 1], list + rest[..rest.size - 1])
  } else {
    prove identical(list + rest, list)
  }
}

pub proof fn more_rows_go_at_the_end<Row>(
  rows: [Row],
  more: [Row],
  new_rows: [Row],
  slots: [Slot],
) {
  require can_weave(slots, rows.size, new_rows.size)
  claim identical(woven(rows + more, new_rows, slots), woven(rows, new_rows, slots) + more)

  if slots.last() is some(last) {
    prove identical((rows + more)[..last.index], rows[..last.index])
  }
}

// Taking out some of the slots' rows is like never having had those slots. `positions` has an
// entry for each new row, which is none if it stays.
proof fn taking_out_undoes_slots<Row>(
  rows: [Row],
  new_rows: [Row],
  slots: [Slot],
  positions: [Size?],
) {
  require can_weave(slots, rows.size, new_rows.size), positions.size == new_rows.size
  require every position in 0..rows.size + slots.size {
    is_among(position, positions) == any at in 0..slots.size {
      slots[at].index + at == position and positions[slots[at].row] is not none
    }
  }

  spec kept = slots.filter(slot => positions.get(slot.row) is some(none))
  claim can_weave(kept, rows.size, new_rows.size)
    and identical(without(woven(rows, new_rows, slots), positions), woven(rows, new_rows, kept))

  if slots.last() is some(last) {
    earlier = slots[..slots.size - 1]
    head = rows[..last.index]
    tail = rows[last.index..]
    added = new_rows[last.row..last.row + 1]
    start = woven(head, new_rows, earlier)
    kept_earlier = earlier.filter(slot => positions.get(slot.row) is some(none))
    taking_out_undoes_slots(head, new_rows, earlier, positions)
    without_spares_the_rest(start + added, tail, positions)
    prove identical((start + added)[..start.size], start)
    if positions[last.row] is none {
      prove not is_among(start.size, positions)
      prove kept == kept_earlier + [last]
      prove kept[..kept.size - 1] == kept_earlier
      prove can_weave(kept, rows.size, new_rows.size)
      prove identical(without(start + added, positions), without(start, positions) + added)
    } else {
      prove is_among(start.size, positions)
      prove kept == kept_earlier
      more_rows_go_at_the_end(head, tail, new_rows, kept)
      prove identical(head + tail, rows)
      prove identical(without(start + added, positions), without(start, positions))
    }
  } else {
    without_spares_the_rest(rows[..0], rows, positions)
    prove identical(rows[..0] + rows, rows)
  }
}

// `positions` is the report's, with none for each row that stays.
pub proof fn taking_out_rows<Row>(
  added: Addition<Row>,
  rows: [Row],
  new_rows: [Row],
  slots: [Slot],
  positions: [Size?],
  kept: [Slot],
) {
  require is_made_by(added, rows, new_rows, slots), positions.size == new_rows.size
  require every row in 0..positions.size {
    positions[row] is none or positions[row] == added.report[row].position
  }

  require kept == slots.filter(slot => positions.get(slot.row) is some(none))
  claim can_weave(kept, rows.size, new_rows.size)
    and identical(without(added.rows, positions), woven(rows, new_rows, kept))

  taking_out_undoes_slots(rows, new_rows, slots, positions)
}

pub proof fn weaving_keeps_every_row<Row>(
  added: Addition<Row>,
  rows: [Row],
  new_rows: [Row],
  slots: [Slot],
) {
  require is_made_by(added, rows, new_rows, slots)
  claim keeps_every_row(added, rows, new_rows)

  positions = added.report.map(entry => entry.position)
  slots_are_in_place(rows, new_rows, slots)
  filter_none(slots, slot => positions.get(slot.row) is some(none))
  taking_out_rows(added, rows, new_rows, slots, positions, [])
}

pub proof fn taking_out_doubts<Row>(
  guessed: Addition<Row>,
  rows: [Row],
  new_rows: [Row],
  slots: [Slot],
  doubts: [Doubt?],
) {
  require is_made_by(guessed, rows, new_rows, slots), doubts.size == new_rows.size
  require every row in 0..doubts.size { guessed.report[row].doubt == doubts[row] }

  spec sure = sure_slots(slots, doubts)
  claim can_weave(sure, rows.size, new_rows.size)
    and identical(
      without(guessed.rows, doubted_positions(guessed.report)),
      woven(rows, new_rows, sure),
    )

  positions = doubted_positions(guessed.report)
  filter_same(
    slots,
    slot => doubts.get(slot.row) is some(none),
    slot => positions.get(slot.row) is some(none),
  )
  taking_out_rows(guessed, rows, new_rows, slots, positions, sure)
}
