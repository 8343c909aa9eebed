// What it means to add a batch, in the terms that the claims use. None of it runs.

import ./batch { Addition, Doubt, Entry, Slot }
import ./chain { Chain, Step, Way }
import ./guide { Guide }
import ./guide_spec { guide_verdict }
import ./order_spec {
  are_consistent, explains, has_no_strays, is_in_order, is_run, reproduces, verdict,
}
import ./placing/placement { Placement }
import ./placing/placement_spec { is_only_place }
import ./sort_key { SortKey }

// Each new row is at its reported position or held back, no two have one position, and taking them
// out gives the old list back.
pub spec fn keeps_every_row<Row>(added: Addition<Row>, rows: [Row], new_rows: [Row]) -> Bool {
  added.report.size == new_rows.size
    and (every row in 0..new_rows.size {
      if added.report[row].position is some(position) {
        position < added.rows.size
          and identical(added.rows[position], new_rows[row])
          and every other in 0..row { added.report[other].position != position }
      }
    })
    and identical(without(added.rows, added.report.map(entry => entry.position)), rows)
}

// Each row that was added is in order with both of its neighbors, whatever the steps leave open. If
// they're exact, any stable sort by them gives the new list back.
pub spec fn makes_no_stray<Row>(added: Addition<Row>, steps: [Step], keys: [SortKey<Row>]) -> Bool {
  (every entry in added.report {
    if entry.position is some(position) { is_in_order_at(steps, keys, added.rows, position) }
  }) and if has_no_strays(steps) { reproduces(steps, keys, added.rows) }
}

spec fn is_in_order_at<Row>(steps: [Step], keys: [SortKey<Row>], rows: [Row], at: Int) -> Bool {
  0 <= at < rows.size
    and (at == 0 or is_in_order(verdict(steps, keys, rows[at - 1], rows[at])))
    and (at == rows.size - 1 or is_in_order(verdict(steps, keys, rows[at], rows[at + 1])))
}

// The list without the rows at these positions.
pub spec fn without<Row>(list: [Row], positions: [Size?]) -> [Row] {
  if list.size == 0 { return list }
  last = list.size - 1
  without(list[..last], positions)
    + if is_among(last, positions) { list[..0] } else { list[last..] }
}

spec fn is_among(at: Int, positions: [Size?]) -> Bool {
  any position in positions { position is some(taken) and taken == at }
}

pub spec fn doubted_positions(report: [Entry]) -> [Size?] {
  report.map(entry => if entry.doubt is none { none } else { entry.position })
}

// The doubt is what placing the row alone says, except that a row with one index may be disputed.
pub spec fn is_doubt_for(doubt: Doubt?, alone: Placement) -> Bool {
  match alone {
    :at(index) => doubt is none or doubt == :disputed(index)
    :ambiguous(candidates) => doubt == :ambiguous(candidates)
    :unexplained => doubt == :unexplained
  }
}

pub spec fn only_adds_disputes(doubts: [Doubt?], earlier: [Doubt?], slots: [Slot]) -> Bool {
  doubts.size == earlier.size and every row in 0..doubts.size {
    doubts[row] == earlier[row]
      or any slot in slots { slot.row == row and doubts[row] == :disputed(slot.index) }
  }
}

// It has each position in a batch once.
pub spec fn is_order_of(order: [Size], batch_size: Int) -> Bool {
  order.all_distinct(row => row)
    and (every row in order { row < batch_size })
    and every row in 0..batch_size { order.has(row) }
}

pub spec fn are_placed(slots: [Slot], placements: [Placement]) -> Bool {
  every slot in slots {
    slot.row < placements.size and placements[slot.row] == :at(slot.index)
  }
}

pub spec fn sure_slots(slots: [Slot], doubts: [Doubt?]) -> [Slot] {
  slots.filter(slot => doubts.get(slot.row) is some(none))
}

// The slots name rows of the batch and indexes of the list, in the order of those indexes.
pub spec fn can_weave(slots: [Slot], row_count: Int, batch_size: Int) -> Bool {
  every at in 0..slots.size {
    slots[at].row < batch_size
      and slots[at].index <= row_count
      and every earlier in 0..at { slots[earlier].index <= slots[at].index }
  }
}

// The old rows, with each slot's row inserted in turn.
pub spec fn woven<Row>(rows: [Row], new_rows: [Row], slots: [Slot]) -> [Row] {
  require can_weave(slots, rows.size, new_rows.size)
  claim result.size == rows.size + slots.size

  last = slots.last() else return rows
  woven(rows[..last.index], new_rows, slots[..slots.size - 1])
    + new_rows[last.row..last.row + 1]
    + rows[last.index..]
}

// The addition is what the slots make, and no row has two.
pub spec fn is_made_by<Row>(
  added: Addition<Row>,
  rows: [Row],
  new_rows: [Row],
  slots: [Slot],
) -> Bool {
  can_weave(slots, rows.size, new_rows.size)
    and identical(added.rows, woven(rows, new_rows, slots))
    and added.report.size == new_rows.size
    and are_positions_of(added.report, slots)
}

pub spec fn are_positions_of(report: [Entry], slots: [Slot]) -> Bool {
  (every at in 0..slots.size {
    slots[at].row < report.size
      and report[slots[at].row].position is some(position)
      and position == slots[at].index + at
  }) and every row in 0..report.size { report[row].position is none or has_slot(slots, row) }
}

pub spec fn has_slot(slots: [Slot], row: Int) -> Bool {
  any slot in slots { slot.row == row }
}

pub spec fn have_distinct_rows(slots: [Slot]) -> Bool { slots.all_distinct(slot => slot.row) }

pub proof fn slots_are_in_place<Row>(rows: [Row], new_rows: [Row], slots: [Slot]) {
  require can_weave(slots, rows.size, new_rows.size)
  claim every at in 0..slots.size {
    identical(woven(rows, new_rows, slots)[slots[at].index + at], new_rows[slots[at].row])
  }

  if slots.last() is some(last) {
    slots_are_in_place(rows[..last.index], new_rows, slots[..slots.size - 1])
  }
}

proof fn without_spares_the_rest<Row>(list: [Row], rest: [Row], positions: [Size?]) {
  require every at in list.size..list.size + rest.size { not is_among(at, positions) }
  claim identical(without(list + rest, positions), without(list, positions) + rest)

  if rest.size > 0 {
    without_spares_the_rest(list, rest[..rest.size - 1], positions)
  }
}

pub proof fn more_rows_go_at_the_end<Row>(
  rows: [Row],
  more: [Row],
  new_rows: [Row],
  slots: [Slot],
) {
  require can_weave(slots, rows.size, new_rows.size)
  claim identical(woven(rows + more, new_rows, slots), woven(rows, new_rows, slots) + more)
}

// Taking out some of the slots' rows is like never having had those slots. `positions` has an
// entry for each new row, which is none if it stays.
proof fn taking_out_undoes_slots<Row>(
  rows: [Row],
  new_rows: [Row],
  slots: [Slot],
  positions: [Size?],
) {
  require can_weave(slots, rows.size, new_rows.size), positions.size == new_rows.size
  require every position in 0..rows.size + slots.size {
    is_among(position, positions) == any at in 0..slots.size {
      slots[at].index + at == position and positions[slots[at].row] is not none
    }
  }

  spec kept = slots.filter(slot => positions.get(slot.row) is some(none))
  claim can_weave(kept, rows.size, new_rows.size)
    and identical(without(woven(rows, new_rows, slots), positions), woven(rows, new_rows, kept))

  if slots.last() is some(last) {
    earlier = slots[..slots.size - 1]
    head = rows[..last.index]
    tail = rows[last.index..]
    added = new_rows[last.row..last.row + 1]
    start = woven(head, new_rows, earlier)
    taking_out_undoes_slots(head, new_rows, earlier, positions)
    without_spares_the_rest(start + added, tail, positions)
    if positions[last.row] is none {
      prove not is_among(start.size, positions)
      prove can_weave(kept, rows.size, new_rows.size)
    }
  } else {
    without_spares_the_rest(rows[..0], rows, positions)
  }
}

// `positions` is the report's, with none for each row that stays.
pub proof fn taking_out_rows<Row>(
  added: Addition<Row>,
  rows: [Row],
  new_rows: [Row],
  slots: [Slot],
  positions: [Size?],
  kept: [Slot],
) {
  require is_made_by(added, rows, new_rows, slots), positions.size == new_rows.size
  require every row in 0..positions.size {
    positions[row] is none or positions[row] == added.report[row].position
  }

  require kept == slots.filter(slot => positions.get(slot.row) is some(none))
  claim can_weave(kept, rows.size, new_rows.size)
    and identical(without(added.rows, positions), woven(rows, new_rows, kept))

  taking_out_undoes_slots(rows, new_rows, slots, positions)
}

pub proof fn weaving_keeps_every_row<Row>(
  added: Addition<Row>,
  rows: [Row],
  new_rows: [Row],
  slots: [Slot],
) {
  require is_made_by(added, rows, new_rows, slots)
  claim keeps_every_row(added, rows, new_rows)

  positions = added.report.map(entry => entry.position)
  slots_are_in_place(rows, new_rows, slots)
  taking_out_rows(added, rows, new_rows, slots, positions, [])
}

pub proof fn taking_out_doubts<Row>(
  guessed: Addition<Row>,
  rows: [Row],
  new_rows: [Row],
  slots: [Slot],
  doubts: [Doubt?],
) {
  require is_made_by(guessed, rows, new_rows, slots), doubts.size == new_rows.size
  require every row in 0..doubts.size { guessed.report[row].doubt == doubts[row] }

  spec sure = sure_slots(slots, doubts)
  claim can_weave(sure, rows.size, new_rows.size)
    and identical(
      without(guessed.rows, doubted_positions(guessed.report)),
      woven(rows, new_rows, sure),
    )

  positions = doubted_positions(guessed.report)
  filter_same(
    slots,
    slot => doubts.get(slot.row) is some(none),
    slot => positions.get(slot.row) is some(none),
  )
  taking_out_rows(guessed, rows, new_rows, slots, positions, sure)
}

// Slot `a` goes before `b`: by its index, or by the guide, or else in the order given.
pub spec fn is_ahead<Row>(
  guide: Guide,
  way: Way?,
  keys: [SortKey<Row>],
  new_rows: [Row],
  a: Slot,
  b: Slot,
) -> Bool {
  if a.row >= new_rows.size or b.row >= new_rows.size { return false }
  if a.index != b.index { return a.index < b.index }
  said = guide_verdict(guide, way, keys, new_rows[a.row], new_rows[b.row])
  said == :before or (said == :tied and a.row < b.row)
}

// Each slot that has no doubt goes after all of those before it.
pub spec fn sure_slots_follow<Row>(
  guide: Guide,
  way: Way?,
  keys: [SortKey<Row>],
  new_rows: [Row],
  slots: [Slot],
  doubts: [Doubt?],
) -> Bool {
  every at in 0..slots.size {
    every earlier in 0..at {
      if doubts.get(slots[at].row) is some(none) {
        is_ahead(guide, way, keys, new_rows, slots[earlier], slots[at])
      }
    }
  }
}

// The slots are in order, whatever the guide leaves open.
pub spec fn are_in_order<Row>(
  guide: Guide,
  keys: [SortKey<Row>],
  new_rows: [Row],
  slots: [Slot],
) -> Bool {
  every at in 0..slots.size {
    every earlier in 0..at {
      is_ahead(guide, none, keys, new_rows, slots[earlier], slots[at])
    }
  }
}

pub proof fn ahead_is_transitive<Row>(
  guide: Guide,
  way: Way,
  keys: [SortKey<Row>],
  new_rows: [Row],
  a: Slot,
  b: Slot,
  c: Slot,
) {
  require are_consistent(keys)
  claim if is_ahead(guide, way, keys, new_rows, a, b)
      and is_ahead(guide, way, keys, new_rows, b, c) {
    is_ahead(guide, way, keys, new_rows, a, c)
  }

  if a.row < new_rows.size and b.row < new_rows.size and c.row < new_rows.size {
    guide_spec.guide_is_an_order(
      guide,
      way,
      keys,
      new_rows[a.row],
      new_rows[b.row],
      new_rows[c.row],
    )
  }
}

pub proof fn two_ways_settle_slots<Row>(
  guide: Guide,
  keys: [SortKey<Row>],
  new_rows: [Row],
  slots: [Slot],
  doubts: [Doubt?],
) {
  require sure_slots_follow(guide, Way.usual, keys, new_rows, slots, doubts)
  require sure_slots_follow(guide, Way.opposite, keys, new_rows, slots, doubts)
  claim sure_slots_follow(guide, none, keys, new_rows, slots, doubts)

  prove every at in 0..slots.size {
    every earlier in 0..at {
      if doubts.get(slots[at].row) is some(none) {
        is_ahead(guide, none, keys, new_rows, slots[earlier], slots[at])
      }
    }
  } by {
    guide_spec.two_ways_are_enough(
      guide,
      keys,
      new_rows[slots[earlier].row],
      new_rows[slots[at].row],
    )
  }
}

// Each slot's row is in order with the old rows beside its index, and with the slot before it
// there.
spec fn slots_fit<Row>(
  steps: [Step],
  keys: [SortKey<Row>],
  rows: [Row],
  new_rows: [Row],
  slots: [Slot],
) -> Bool {
  require can_weave(slots, rows.size, new_rows.size)

  (every slot in slots { fits_at(steps, keys, rows, new_rows[slot.row], slot.index) })
    and every at in 1..slots.size {
      if slots[at - 1].index == slots[at].index {
        is_in_order(verdict(steps, keys, new_rows[slots[at - 1].row], new_rows[slots[at].row]))
      }
    }
}

spec fn fits_at<Row>(
  steps: [Step],
  keys: [SortKey<Row>],
  rows: [Row],
  item: Row,
  index: Int,
) -> Bool {
  (not 0 < index <= rows.size or is_in_order(verdict(steps, keys, rows[index - 1], item)))
    and (not 0 <= index < rows.size or is_in_order(verdict(steps, keys, item, rows[index])))
}

// Each slot's index is the only one that the chain allows for its row.
pub spec fn are_only_places<Row>(
  chain: Chain,
  keys: [SortKey<Row>],
  rows: [Row],
  new_rows: [Row],
  slots: [Slot],
) -> Bool {
  every slot in slots {
    slot.row < new_rows.size and is_only_place(chain, keys, rows, new_rows[slot.row], slot.index)
  }
}

proof fn only_place_fits<Row>(
  chain: Chain,
  keys: [SortKey<Row>],
  rows: [Row],
  item: Row,
  index: Int,
) {
  require are_consistent(keys), is_only_place(chain, keys, rows, item, index)
  claim fits_at(chain.steps, keys, rows, item, index)

  placement_spec.only_place_is_settled(chain, keys, rows, item, index)
  if 0 < index <= rows.size {
    order_spec.verdict_reverses(chain.steps, keys, item, rows[index - 1])
  }
}

// Wherever a slot's row is beside another, the two are in order. So a run stays one.
proof fn fitting_slots_stay_in_order<Row>(
  steps: [Step],
  keys: [SortKey<Row>],
  rows: [Row],
  new_rows: [Row],
  slots: [Slot],
) {
  require can_weave(slots, rows.size, new_rows.size), slots_fit(steps, keys, rows, new_rows, slots)

  spec list = woven(rows, new_rows, slots)
  claim every at in 0..slots.size { is_in_order_at(steps, keys, list, slots[at].index + at) }
  claim if is_run(steps, keys, rows) { is_run(steps, keys, list) }

  if slots.last() is some(last) {
    earlier = slots[..slots.size - 1]
    head = rows[..last.index]
    fitting_slots_stay_in_order(steps, keys, head, new_rows, earlier)
  }
}

// Later steps only break ties, so what's in order by a chain is in order by any start of it.
proof fn start_keeps_order<Row>(
  steps: [Step],
  longer: [Step],
  keys: [SortKey<Row>],
  a: Row,
  b: Row,
) {
  require steps.is_prefix_of(longer)
  claim if is_in_order(verdict(longer, keys, a, b)) { is_in_order(verdict(steps, keys, a, b)) }
}

pub proof fn sure_slots_make_no_stray<Row>(
  added: Addition<Row>,
  steps: [Step],
  longer: Chain,
  keys: [SortKey<Row>],
  rows: [Row],
  new_rows: [Row],
  slots: [Slot],
) {
  require are_consistent(keys), is_made_by(added, rows, new_rows, slots)
  require explains(steps, keys, rows), steps.is_prefix_of(longer.steps)
  require are_in_order(:chain(longer), keys, new_rows, slots),
    are_only_places(longer, keys, rows, new_rows, slots)
  claim makes_no_stray(added, steps, keys)

  prove every slot in slots { fits_at(steps, keys, rows, new_rows[slot.row], slot.index) } by {
    item = new_rows[slot.row]
    only_place_fits(longer, keys, rows, item, slot.index)
    if slot.index > 0 {
      start_keeps_order(steps, longer.steps, keys, rows[slot.index - 1], item)
    }
  }

  fitting_slots_stay_in_order(steps, keys, rows, new_rows, slots)
  if has_no_strays(steps) { order_spec.run_is_reproduced(steps, keys, added.rows) }
}
