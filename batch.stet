// Adds many new rows to a list at once, and leaves the old rows as they are.
//
// A function that has a `proved require` mustn't be `pub`. Each program that reached it would have
// to prove it to be released, and with it the package's claims about that program's keys.

import ./batch_spec {
  are_in_order, are_placed, are_positions_of, can_weave, has_slot, have_distinct_rows, is_ahead,
  is_doubt_for, is_made_by, is_order_of, keeps_every_row, only_adds_disputes, sure_slots,
  sure_slots_follow, woven,
}
import ./chain { Chain, Way }
import ./guide { Guide }
import ./guide_spec
import ./order_spec { are_consistent }
import ./placing/placement { Candidate, Placement, allowed_indexes }
import ./sort_key { ContradictoryKey, SortKey }

// The new list, and an entry for each new row, in the order that they were given.
pub data Addition<Row> { rows: List<Row>, report: List<Entry> }

pub data Entry {
  // The row's position in the new list. It's none if the row was held back.
  position: Size?,
  doubt: Doubt?,
}

pub type Doubt =
  // No chain fits the list.
  | unexplained
  // Placing the row alone gives these candidates.
  | ambiguous(List<Candidate>)
  // It has this index in the old list, and so has another new row that may go before or after it.
  | disputed(Size)

// A guess was to follow a position that has no chain.
pub data NoSuchChain { position: Int, chain_count: Size }

NoSuchChain is Shown {
  fn text(self) -> Text {
    "there's no chain {@position} to follow: the list has {@chain_count}, counted from 0"
  }
}

// A new row's position in the batch, and the index in the old list where it's to go.
pub data Slot { row: Size, index: Size }

// What the evidence says about a batch.
pub type Survey {
  pub readonly doubts: List<Doubt?>,
  // The rows that have no doubt, in the order that they go in.
  pub readonly slots: List<Slot>,
}
  claim have_distinct_rows(@slots) and every slot in @slots { slot.row < @doubts.size }
  claim every row in 0..@doubts.size { has_slot(@slots, row) == (@doubts[row] is none) }

// `placements` say where each row would go alone, and `order` is the batch's, by the first guide.
internal fn Survey.of<Row>(
  guides: [Guide],
  keys: [SortKey<Row>],
  new_rows: [Row],
  placements: [Placement],
  order: [Size],
) -> Survey fails ContradictoryKey {
  proved require placements.size == new_rows.size and is_order_of(order, new_rows.size)
  claim if succeeds {
    result.doubts.size == placements.size
      and every row in 0..placements.size { is_doubt_for(result.doubts[row], placements[row]) }
  }

  claim if succeeds { are_placed(result.slots, placements) }
  claim if succeeds and are_consistent(keys) {
    every guide in guides { are_in_order(guide, keys, new_rows, result.slots) }
  }

  var doubts = placements.map(doubt_of), slots = List<Slot>()
  for done, row in order {
    invariant have_distinct_rows(slots) and are_placed(slots, placements)
    invariant every slot in slots { order[..done].has(slot.row) }

    if placements[row] is :at(index) { slots.push(Slot { row, index }) }
  }

  slots.sort_by_int(slot => slot.index)
  prove have_distinct_rows(slots) and are_placed(slots, placements)
  prove every row in 0..placements.size {
    if placements[row] is :at(_) { has_slot(slots, row) }
  }

  // The first key that doesn't tie two rows decides their order. So if that depends on an open
  // choice, the usual and the opposite way disagree, and no mixture of them need be tried.
  for done, guide in guides {
    invariant if are_consistent(keys) {
      every at in 0..done {
        sure_slots_follow(guides[at], none, keys, new_rows, slots, doubts)
      }
    }

    // Marking disputes leaves every other doubt as it was.
    invariant doubts.size == placements.size
      and every row in 0..placements.size { is_doubt_for(doubts[row], placements[row]) }

    mark_disputes(guide, :usual, keys, new_rows, slots, edit doubts)
    mark_disputes(guide, :opposite, keys, new_rows, slots, edit doubts)
    proof if are_consistent(keys) {
      batch_spec.two_ways_settle_slots(guide, keys, new_rows, slots, doubts)
    }
  }

  slots.retain(slot => doubts[slot.row] is none)
  Survey { doubts, slots }
}

fn doubt_of(placed: Placement) -> Doubt? {
  match placed {
    :at(_) => none
    :ambiguous(candidates) => :ambiguous(candidates)
    :unexplained => :unexplained
  }
}

// Returns a slot for every new row, in the order that they go in. A row that has a doubt goes where
// the guide puts it, read the usual way.
internal fn Survey.guess<Row>(
  self,
  guide: Guide,
  keys: [SortKey<Row>],
  rows: [Row],
  new_rows: [Row],
) -> List<Slot> fails ContradictoryKey {
  proved require @doubts.size == new_rows.size
  claim if succeeds {
    have_distinct_rows(result)
      and (every row in 0..new_rows.size { has_slot(result, row) })
      and sure_slots(result, @doubts) == @slots
  }

  reading: Chain? = if guide is :chain(chain) { chain.reading(:usual) } else { none }
  order = guide.order_of(keys, new_rows)
  var guesses = List<Slot>()
  for done, row in order {
    invariant have_distinct_rows(guesses)
    invariant every guess in guesses {
      order[..done].has(guess.row) and @doubts[guess.row] is not none
    }

    if @doubts[row] is none { continue }
    guesses.push(Slot { row, index: guess_index(reading, keys, rows, new_rows[row]) })
  }

  guesses.sort_by_int(slot => slot.index)
  prove every row in 0..new_rows.size { @doubts[row] is none or has_slot(guesses, row) }
  slots = merge(guide, keys, new_rows, @slots, guesses)
  proof filter_same(slots, slot => @slots.has(slot), slot => @doubts.get(slot.row) is some(none))
  slots
}

// Returns the last index that the reading allows. With no chain to read, that's the list's end.
fn guess_index<Row>(reading: Chain?, keys: [SortKey<Row>], rows: [Row], item: Row) -> Size
    fails ContradictoryKey {
  chain = reading else return rows.size
  allowed_indexes(chain, keys, rows, item).max() else panic("a chain allows some index")
}

// Puts the guesses among the sure slots, which keep their order whatever the comparators do.
fn merge<Row>(
  guide: Guide,
  keys: [SortKey<Row>],
  new_rows: [Row],
  sure: [Slot],
  guesses: [Slot],
) -> List<Slot> fails ContradictoryKey {
  proved require every guess in guesses { not sure.has(guess) }
  claim if succeeds {
    is_permutation(result, sure + guesses) and result.filter(slot => sure.has(slot)) == sure
  }

  var slots = List<Slot>(), taken: Size = 0
  for done, guess in guesses {
    invariant taken <= sure.size and is_permutation(slots, sure[..taken] + guesses[..done])
    invariant slots.filter(slot => sure.has(slot)) == sure[..taken]

    while taken < sure.size and goes_first(guide, :usual, keys, new_rows, sure[taken], guess) {
      invariant taken <= sure.size and is_permutation(slots, sure[..taken] + guesses[..done])

      slots.push(sure[taken])
      taken += 1
    }

    slots.push(guess)
  }

  slots.extend(sure[taken..])
  slots
}

// Slots go in the order of their indexes, then in the guide's, and then in the order given.
fn goes_first<Row>(
  guide: Guide,
  way: Way,
  keys: [SortKey<Row>],
  new_rows: [Row],
  a: Slot,
  b: Slot,
) -> Bool fails ContradictoryKey {
  claim if succeeds
      and are_consistent(keys)
      and a.row != b.row
      and max(a.row, b.row) < new_rows.size {
    if result {
      is_ahead(guide, way, keys, new_rows, a, b)
    } else {
      is_ahead(guide, way, keys, new_rows, b, a)
    }
  }

  if a.index != b.index { return a.index < b.index }
  proof if are_consistent(keys) and max(a.row, b.row) < new_rows.size {
    guide_spec.guide_is_an_order(
      guide,
      way,
      keys,
      new_rows[a.row],
      new_rows[b.row],
      new_rows[b.row],
    )
  }

  if a.row < b.row {
    return not guide.precedes(way, keys, new_rows[b.row], new_rows[a.row])
  }

  guide.precedes(way, keys, new_rows[a.row], new_rows[b.row])
}

// Marks both rows of each pair that the guide, read this way, would swap. It's enough to compare a
// slot with the latest of those before it, and the earliest of those after it.
fn mark_disputes<Row>(
  guide: Guide,
  way: Way,
  keys: [SortKey<Row>],
  new_rows: [Row],
  slots: [Slot],
  edit doubts: List<Doubt?>,
) fails ContradictoryKey {
  proved require have_distinct_rows(slots) and every slot in slots { slot.row < new_rows.size }
  claim only_adds_disputes(doubts, old doubts, slots)
  claim if succeeds and are_consistent(keys) {
    sure_slots_follow(guide, way, keys, new_rows, slots, doubts)
  }

  if slots.is_empty() { return }

  var latest = slots[0]
  for at in 1..slots.size {
    invariant if are_consistent(keys) {
      sure_slots_follow(guide, way, keys, new_rows, slots[..at], doubts)
        and every earlier in 0..at {
          slots[earlier] == latest or is_ahead(guide, way, keys, new_rows, slots[earlier], latest)
        }
    }

    slot = slots[at]
    if goes_first(guide, way, keys, new_rows, latest, slot) {
      prove every earlier in 0..at {
        if are_consistent(keys) { is_ahead(guide, way, keys, new_rows, slots[earlier], slot) }
      } by {
        batch_spec.ahead_is_transitive(guide, way, keys, new_rows, slots[earlier], latest, slot)
      }

      latest = slot
    } else {
      doubts[slot.row] = :disputed(slot.index)
    }
  }

  var earliest = slots[slots.size - 1]
  for at in reverse 0..slots.size - 1 {
    slot = slots[at]
    if goes_first(guide, way, keys, new_rows, slot, earliest) {
      earliest = slot
    } else {
      doubts[slot.row] = :disputed(slot.index)
    }
  }
}

// Puts the slots' rows among the old ones. The slots have to be in the order of their indexes.
internal fn weave<Row: Copy>(
  rows: [Row],
  new_rows: [Row],
  slots: [Slot],
  doubts: [Doubt?],
) -> Addition<Row> {
  proved require doubts.size == new_rows.size and have_distinct_rows(slots)
  claim is_made_by(result, rows, new_rows, slots) and keeps_every_row(result, rows, new_rows)
  claim every row in 0..doubts.size { result.report[row].doubt == doubts[row] }

  var report = doubts.map(doubt => Entry { position: none, doubt })
  var list = List<Row>(), copied: Size = 0
  list.reserve(rows.size + slots.size)
  for done, slot in slots {
    invariant identical(list, woven(rows[..copied], new_rows, slots[..done]))
    invariant report.size == doubts.size and are_positions_of(report, slots[..done])

    list.extend(rows[copied..slot.index])
    copied = slot.index
    report[slot.row].position = list.size
    list.push(new_rows[slot.row])
  }

  // The rest of the old rows come after every slot.
  proof batch_spec.more_rows_go_at_the_end(rows[..copied], rows[copied..], new_rows, slots)
  list.extend(rows[copied..])
  added = Addition { rows: list, report }
  proof batch_spec.weaving_keeps_every_row(added, rows, new_rows, slots)
  added
}
