import howsorted { Candidate, Placement, explain }
import ./model { Allowance, Cell, Sample }
import ./tables { keys_of, rows_of }

fn place(item: Str, text: Str, max_strays: Size = 0) -> Placement {
  explain(rows_of(text), keys_of(item.size), max_strays).place(item)
}

fn indexes(placement: Placement) -> List<Int> {
  match placement {
    :at(index) => [index]
    :ambiguous(candidates) => candidates.map(candidate => Int(candidate.index))
    :unexplained => []
  }
}

test "an item goes where the chain puts it, after any that it ties with" {
  expect place("9", "7 5 5 3 _") == :at(0)
  expect place("5", "7 5 5 3 _") == :at(3)
  expect place("1", "7 5 5 3 _") == :at(4)
  expect place("_", "7 5 5 3 _") == :at(5)
  expect place("1b", "1a 1c 2a") == :at(1)
}

test "it's ambiguous only if the chains disagree about this item" {
  expect place("2b", "1a 3c 5e") == :at(1)
  expect place("2z", "1a 3c 5e")
    == :ambiguous([Candidate { index: 1, chains: [0] }, Candidate { index: 3, chains: [1] }])
}

test "a missing value could go at either end if the list has none" {
  expect place("_", "1 2 3")
    == :ambiguous([Candidate { index: 0, chains: [0] }, Candidate { index: 3, chains: [0] }])

  expect indexes(place("2_", "1b 1c 2a 2b 3a")) == [2, 4]
}

test "an open choice doesn't matter if an earlier key decides" {
  expect place("2_", "1b 1c 3a") == :at(2)
}

test "a new value could go either way if the list shows no direction" {
  expect indexes(place("7", "5 5 _")) == [0, 2]
  expect place("5", "5 5 _") == :at(2)
}

test "a stray row doesn't draw the item to itself" {
  expect place("6", "1 2 3 9 4 5 5 7", max_strays: 1) == :at(7)
  expect place("3", "1 2 4 5 6 0 7 8 9", max_strays: 1) == :at(2)
}

test "an item between two swapped rows has two places" {
  expect indexes(place("5", "1 2 6 4 8", max_strays: 1)) == [2, 4]
}

test "a list with no chain gives no place, unless it's empty" {
  expect place("2", each("1 3 2", "1", "2 2")) == :unexplained
  expect place("2", "") == :at(0)
}

test "the places are the model's" (
  sample: Sample,
  cells: [Cell; model.width],
  max_strays: Allowance,
) {
  rows = sample.rows()
  if rows.is_empty() { return }
  item = model.row_of(cells)
  found = explain(rows, keys_of(model.width), max_strays)
  placement = found.place(item)
  expected =
    model.fitting(rows, max_strays).flat_map(terms => model.best_indexes(rows, terms, item))
  expect indexes(placement) == Set.of(expected).keys().sorted()

  :ambiguous(candidates) = placement else return
  expect candidates.size >= 2
  for candidate in candidates {
    for at, chain in found.chains {
      expect candidate.chains.has(at) == model.readings(chain)
        .any(terms => model.best_indexes(rows, terms, item).has(candidate.index))
    }
  }
}

test "an item that's added where it belongs is in order with its neighbors" (
  sample: Sample,
  cells: [Cell; model.width],
  max_strays: Allowance,
) {
  rows = sample.rows()
  item = model.row_of(cells)
  found = explain(rows, keys_of(model.width), max_strays)
  :at(index) = found.place(item) else return
  trio = rows[..index].last_items(1) + [item] + rows[index..].first_items(1)
  for terms in found.chains.flat_map(model.readings) {
    expect trio.map(row => model.rank(row, terms)).is_sorted()
  }
}
