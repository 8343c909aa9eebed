// Works out where each row of a batch goes, and which rows have a doubt. It places each row alone,
// and then looks for disputes among those that share an index.

part of howsorted

// What the evidence says about a batch.
type Survey {
  doubts: List<Doubt?>,
  // The rows that have no doubt, in the order that they go in.
  slots: List<Slot>,
}
  claim have_distinct_rows(@slots) and every slot in @slots { slot.row < @doubts.size }
  claim every row in 0..@doubts.size { has_slot(@slots, row) == (@doubts[row] is none) }

fn Explanation.survey(self, new_rows: [Row]) -> Survey fails ContradictoryKey {
  claim if succeeds {
    result.doubts.size == new_rows.size and every row in 0..new_rows.size {
      if @place(new_rows[row]) returns alone { is_doubt_for(result.doubts[row], alone) }
    }
  }

  claim if succeeds and are_consistent(@keys) {
    every chain in @chains {
      if has_a_say(chain, @chains) {
        are_in_order(:chain(chain), @keys, new_rows, result.slots)
          and are_only_places(chain, @keys, @rows, new_rows, result.slots)
      }
    }
  }

  // Placing the rows in order is faster, since each is compared with much the same old rows as the
  // one before.
  guides = @guides()
  order = guides[0].order_of(@keys, new_rows)
  var placements = List.filled(new_rows.size, Placement.unexplained)
  for done, row in order {
    invariant placements.size == new_rows.size and every at in 0..done {
      @place(new_rows[order[at]]) returns alone and placements[order[at]] == alone
    }

    placed = @place(new_rows[row])

    // A row only gets one index if no chain with a say allows another.
    prove if placed is :at(index) { @agree_on(new_rows[row], index) }
    placements[row] = placed
  }

  prove every row in 0..new_rows.size {
    if placements[row] is :at(index) { @agree_on(new_rows[row], index) }
  }

  Survey.of(guides, @keys, new_rows, placements, order)
}

// It's the only index that any chain with a say allows for the item.
spec fn Explanation.agree_on(self, item: Row, index: Int) -> Bool {
  every chain in @chains {
    if are_consistent(@keys) and has_a_say(chain, @chains) {
      is_only_place(chain, @keys, @rows, item, index)
    }
  }
}

// Returns what has a say in the order of a batch, with the best first. There's always something.
fn Explanation.guides(self) -> List<Guide> {
  claim every chain in @chains {
    if has_a_say(chain, @chains) { result.has(:chain(chain)) }
  }

  if @chains.is_empty() {
    if @rows.is_empty() and @first_key_position is some(key) { return [:named_key(key)] }
    return [:order_given]
  }

  var guides = List<Guide>()
  for at, chain in @chains {
    if @continued_by[at] is none { guides.push(:chain(chain)) }
  }

  guides
}

// `placements` say where each row would go alone, and `order` is the batch's, by the first guide.
fn Survey.of<Row>(
  guides: [Guide],
  keys: [SortKey<Row>],
  new_rows: [Row],
  placements: [Placement],
  order: [Size],
) -> Survey fails ContradictoryKey {
  proved require placements.size == new_rows.size and is_order_of(order, new_rows.size)
  claim if succeeds {
    result.doubts.size == placements.size
      and every row in 0..placements.size { is_doubt_for(result.doubts[row], placements[row]) }
  }

  claim if succeeds { are_placed(result.slots, placements) }
  claim if succeeds and are_consistent(keys) {
    every guide in guides { are_in_order(guide, keys, new_rows, result.slots) }
  }

  var doubts = placements.map(doubt_of), slots = List<Slot>()
  for done, row in order {
    invariant have_distinct_rows(slots) and are_placed(slots, placements)
    invariant every slot in slots { order[..done].has(slot.row) }

    if placements[row] is :at(index) { slots.push(Slot { row, index }) }
  }

  slots.sort_by_int(slot => slot.index)
  prove have_distinct_rows(slots) and are_placed(slots, placements)
  prove every row in 0..placements.size {
    if placements[row] is :at(_) { has_slot(slots, row) }
  }

  // The first key that doesn't tie two rows decides their order. So if that depends on an open
  // choice, the usual and the opposite way disagree, and no mixture of them need be tried.
  for done, guide in guides {
    invariant if are_consistent(keys) {
      every at in 0..done {
        sure_slots_follow(guides[at], none, keys, new_rows, slots, doubts)
      }
    }

    // Marking disputes leaves every other doubt as it was.
    invariant doubts.size == placements.size
      and every row in 0..placements.size { is_doubt_for(doubts[row], placements[row]) }

    mark_disputes(guide, :usual, keys, new_rows, slots, edit doubts)
    mark_disputes(guide, :opposite, keys, new_rows, slots, edit doubts)
    proof if are_consistent(keys) {
      batch_spec.two_ways_settle_slots(guide, keys, new_rows, slots, doubts)
    }
  }

  slots.retain(slot => doubts[slot.row] is none)
  Survey { doubts, slots }
}

fn doubt_of(placed: Placement) -> Doubt? {
  match placed {
    :at(_) => none
    :ambiguous(candidates) => :ambiguous(candidates)
    :unexplained => :unexplained
  }
}

// Marks both rows of each pair that the guide, read this way, would swap. It's enough to compare a
// slot with the latest of those before it, and the earliest of those after it.
fn mark_disputes<Row>(
  guide: Guide,
  way: Way,
  keys: [SortKey<Row>],
  new_rows: [Row],
  slots: [Slot],
  edit doubts: List<Doubt?>,
) fails ContradictoryKey {
  proved require have_distinct_rows(slots) and every slot in slots { slot.row < new_rows.size }
  claim only_adds_disputes(doubts, old doubts, slots)
  claim if succeeds and are_consistent(keys) {
    sure_slots_follow(guide, way, keys, new_rows, slots, doubts)
  }

  if slots.is_empty() { return }

  var latest = slots[0]
  for at in 1..slots.size {
    invariant if are_consistent(keys) {
      sure_slots_follow(guide, way, keys, new_rows, slots[..at], doubts)
        and every earlier in 0..at {
          slots[earlier] == latest or is_ahead(guide, way, keys, new_rows, slots[earlier], latest)
        }
    }

    slot = slots[at]
    if goes_first(guide, way, keys, new_rows, latest, slot) {
      prove every earlier in 0..at {
        if are_consistent(keys) { is_ahead(guide, way, keys, new_rows, slots[earlier], slot) }
      } by {
        batch_spec.ahead_is_transitive(guide, way, keys, new_rows, slots[earlier], latest, slot)
      }

      latest = slot
    } else {
      doubts[slot.row] = :disputed(slot.index)
    }
  }

  var earliest = slots[slots.size - 1]
  for at in reverse 0..slots.size - 1 {
    slot = slots[at]
    if goes_first(guide, way, keys, new_rows, slot, earliest) {
      earliest = slot
    } else {
      doubts[slot.row] = :disputed(slot.index)
    }
  }
}

// Slots go in the order of their indexes, then in the guide's, and then in the order given.
fn goes_first<Row>(
  guide: Guide,
  way: Way,
  keys: [SortKey<Row>],
  new_rows: [Row],
  a: Slot,
  b: Slot,
) -> Bool fails ContradictoryKey {
  claim if succeeds
      and are_consistent(keys)
      and a.row != b.row
      and max(a.row, b.row) < new_rows.size {
    if result {
      is_ahead(guide, way, keys, new_rows, a, b)
    } else {
      is_ahead(guide, way, keys, new_rows, b, a)
    }
  }

  if a.index != b.index { return a.index < b.index }
  proof if are_consistent(keys) and max(a.row, b.row) < new_rows.size {
    guide_spec.guide_is_an_order(
      guide,
      way,
      keys,
      new_rows[a.row],
      new_rows[b.row],
      new_rows[b.row],
    )
  }

  if a.row < b.row {
    return not guide.precedes(way, keys, new_rows[b.row], new_rows[a.row])
  }

  guide.precedes(way, keys, new_rows[a.row], new_rows[b.row])
}
