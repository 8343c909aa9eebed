// Guesses where the rows that have a doubt go, and puts them among those that a survey is sure of.

part of howsorted

// An exact start has no say, so it stands for the first chain that continues it.
fn Explanation.guide_to_follow(self, named: Int?) -> Guide fails NoSuchChain {
  position = named else return @guides()[0]
  if not 0 <= position < @chains.size { fail NoSuchChain { position, chain_count: @chains.size } }
  :chain(@chains[@continued_by[position] else position])
}

// Returns a slot for every new row, in the order that they go in. A row that has a doubt goes where
// the guide puts it, read the usual way.
fn Survey.guess<Row>(
  self,
  guide: Guide,
  keys: [SortKey<Row>],
  rows: [Row],
  new_rows: [Row],
) -> List<Slot> fails ContradictoryKey {
  proved require @doubts.size == new_rows.size
  claim if succeeds {
    have_distinct_rows(result)
      and (every row in 0..new_rows.size { has_slot(result, row) })
      and sure_slots(result, @doubts) == @slots
  }

  reading: Chain? = if guide is :chain(chain) { chain.reading(:usual) } else { none }
  order = guide.order_of(keys, new_rows)
  var guesses = List<Slot>()
  for done, row in order {
    invariant have_distinct_rows(guesses)
    invariant every guess in guesses {
      order[..done].has(guess.row) and @doubts[guess.row] is not none
    }

    if @doubts[row] is none { continue }
    guesses.push(Slot { row, index: guess_index(reading, keys, rows, new_rows[row]) })
  }

  guesses.sort_by_int(slot => slot.index)
  prove every row in 0..new_rows.size { @doubts[row] is none or has_slot(guesses, row) }
  slots = merge(guide, keys, new_rows, @slots, guesses)
  proof filter_same(slots, slot => @slots.has(slot), slot => @doubts.get(slot.row) is some(none))
  slots
}

// Returns the last index that the reading allows. With no chain to read, that's the list's end.
fn guess_index<Row>(reading: Chain?, keys: [SortKey<Row>], rows: [Row], item: Row) -> Size
    fails ContradictoryKey {
  chain = reading else return rows.size
  allowed_indexes(chain, keys, rows, item).max() else panic("a chain allows some index")
}

// Puts the guesses among the sure slots, which keep their order whatever the comparators do.
fn merge<Row>(
  guide: Guide,
  keys: [SortKey<Row>],
  new_rows: [Row],
  sure: [Slot],
  guesses: [Slot],
) -> List<Slot> fails ContradictoryKey {
  proved require every guess in guesses { not sure.has(guess) }
  claim if succeeds {
    is_permutation(result, sure + guesses) and result.filter(slot => sure.has(slot)) == sure
  }

  var slots = List<Slot>(), taken: Size = 0
  for done, guess in guesses {
    invariant taken <= sure.size and is_permutation(slots, sure[..taken] + guesses[..done])
    invariant slots.filter(slot => sure.has(slot)) == sure[..taken]

    while taken < sure.size and goes_first(guide, :usual, keys, new_rows, sure[taken], guess) {
      invariant taken <= sure.size and is_permutation(slots, sure[..taken] + guesses[..done])

      slots.push(sure[taken])
      taken += 1
    }

    slots.push(guess)
  }

  slots.extend(sure[taken..])
  slots
}
