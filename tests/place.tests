import howsorted { Candidate, ContradictoryKey, Placement, SortKey, explain }
import random
import ./drawn_tables { draw_row, draw_table, draw_thinned_table }
import ./model { Allowance, Cell, Sample }
import ./tables { Row, explain_by, indexes, is_at_most, keys_of, row_of, rows_of }

fn place(item: Str, text: Str, max_strays: Size = 0) -> Placement {
  row = row_of(item)
  explain(rows_of(text), keys_of(row.cells.size), max_strays).place(row)
}

test "an item goes where the chain puts it, after any that it ties with" {
  expect place("9", "7 5 5 3 _") == :at(0)
  expect place("5", "7 5 5 3 _") == :at(3)
  expect place("1", "7 5 5 3 _") == :at(4)
  expect place("_", "7 5 5 3 _") == :at(5)
  expect place("1,2", "1,1 1,3 2,1") == :at(1)
}

test "a place is ambiguous only if the chains disagree about this item" {
  expect place("2,2", "1,1 3,3 5,5") == :at(1)
  expect place("2,26", "1,1 3,3 5,5")
    == :ambiguous([Candidate { index: 1, chains: [0] }, Candidate { index: 3, chains: [1] }])
}

test "a missing value could go at either end if the list has none" {
  expect place("_", "1 2 3")
    == :ambiguous([Candidate { index: 0, chains: [0] }, Candidate { index: 3, chains: [0] }])

  expect indexes(place("2,_", "1,2 1,3 2,1 2,2 3,1")) == [2, 4]
}

test "an open choice doesn't matter if an earlier key decides" {
  expect place("2,_", "1,2 1,3 3,1") == :at(2)
}

test "a new value could go either way if the list shows no direction" {
  expect indexes(place("7", "5 5 _")) == [0, 2]
  expect place("5", "5 5 _") == :at(2)
}

test "a stray row doesn't draw the item to itself" {
  expect place("6", "1 2 3 9 4 5 5 7", max_strays: 1) == :at(7)
  expect place("3", "1 2 4 5 6 0 7 8 9", max_strays: 1) == :at(2)
}

test "an item between two swapped rows has two places" {
  expect indexes(place("5", "1 2 6 4 8", max_strays: 1)) == [2, 4]
}

test "each of several sorted runs may offer a place" {
  expect indexes(place("5", "1 3 7 9 2 4 6 8 1 4 7 8", max_strays: 2)) == [2, 6, 10]
  expect place("3", "1 3 7 9 2 4 6 8 1 4 7 8", max_strays: 2) == :at(2)
}

test "strays in a key with few values don't hide the item's real place" {
  expect indexes(place("2,3", "1,1 1,3 1,5 1,7 2,2 2,4 2,6 1,8", max_strays: 1)) == [0, 2, 5]
  expect indexes(place("3", "2 1 1 1 1 2 2 2 2 1", max_strays: 2)) == [0, 10]
}

test "a list with no chain gives no place, unless it's empty" {
  expect place("2", each("1 3 2", "1", "2 2")) == :unexplained
  expect place("2", "") == :at(0)
}

test "a comparator that contradicts itself on the item is reported" {
  rows = [1, 2, 3, each(4, 0)]
  keys = [SortKey.new("size", is_at_most)]
  expect explain(rows, keys, max_strays: 1).place(2) fails ContradictoryKey { name: "size" }
}

test "a fourth, fifth or sixth key can decide the place" {
  rows = "1,1,1,1,1,3 1,1,1,1,1,1 1,1,1,1,3,3 1,1,1,3,1,1 1,1,3,1,1,1 1,3,1,1,1,1 3,1,1,1,1,1"
  expect place("1,1,1,1,1,2", rows) == :at(1)
  expect place("1,1,1,1,2,1", rows) == :at(2)
  expect place("1,1,1,2,1,1", rows) == :at(3)
}

fn itself(row: F64) -> F64 { row }

test "among floats, the two zeros tie, the infinities are values, and a NaN is missing" {
  nan = 0.0 / 0.0
  rows = [-F64.infinity(), 0.0, -0.0, 0.0, F64.infinity(), nan]
  keys = [SortKey.by("x", itself)]
  found = explain(rows, keys)
  expect found.chains.map(chain => "{chain}") == ["x ascending (missing last)"]
  expect found.chains[0].steps[0].decided == 3 and found.chains[0].steps[0].ties == 2
  expect found.place(-0.0) == :at(4)
  expect found.place(nan) == :at(6)
}

fn expect_the_models_places(
  rows: [Row],
  keys: [SortKey<Row>],
  max_strays: Size,
  item: Row,
  first_key: Size? = none,
) {
  found = explain_by(rows, keys, max_strays, first_key)
  placement = found.place(item)

  // The exact chains that are returned as well as these add no index.
  expected = model.fitting(rows, keys.size, max_strays, first_key)
    .flat_map(terms => model.best_indexes(rows, terms, item))
  expect indexes(placement) == Set.of(expected).keys().sorted()

  :ambiguous(candidates) = placement else return
  expect candidates.size >= 2
  for at, chain in found.chains {
    allowed = model.readings(chain).flat_map(terms => model.best_indexes(rows, terms, item))
    has_a_say = not model.is_continued(chain, found.chains)
    for candidate in candidates {
      expect candidate.chains.has(at) == (has_a_say and allowed.has(candidate.index))
    }
  }
}

test "the places are the model's" (
  sample: Sample,
  cells: [Cell; model.width],
  max_strays: Allowance,
) {
  rows = sample.rows()
  if rows.is_empty() { return }
  expect_the_models_places(rows, keys_of(model.width), max_strays, model.sample_row(cells))
}

fn expect_order_with_neighbors(rows: [Row], keys: [SortKey<Row>], max_strays: Size, item: Row) {
  found = explain(rows, keys, max_strays)
  :at(index) = found.place(item) else return
  trio = rows[..index].last_items(1) + [item] + rows[index..].first_items(1)
  for terms in found.chains.flat_map(model.readings) {
    expect trio.map(row => model.rank(row, terms)).is_sorted()
  }
}

test "an item that's added where it belongs is in order with its neighbors" (
  sample: Sample,
  cells: [Cell; model.width],
  max_strays: Allowance,
) {
  expect_order_with_neighbors(
    sample.rows(),
    keys_of(model.width),
    max_strays,
    model.sample_row(cells),
  )
}

test "in a long, wide table, the places are the model's, and in order" (seed: u64) {
  var rng = random.new(seed)
  drawn = draw_table(edit rng)
  item = draw_row(edit rng, drawn.rows)
  expect_the_models_places(drawn.rows, drawn.keys, drawn.max_strays, item)
  expect_order_with_neighbors(drawn.rows, drawn.keys, drawn.max_strays, item)
}

test "with each key named as the first, the places are the model's" (seed: u64) {
  var rng = random.new(seed)
  drawn = draw_thinned_table(edit rng)
  item = draw_row(edit rng, drawn.rows)
  for key in 0..drawn.keys.size {
    expect_the_models_places(drawn.rows, drawn.keys, drawn.max_strays, item, key)
  }
}

test "in up to 16 sorted runs, end to end, the places are the model's" (seed: u64) {
  var rng = random.new(seed), rows = List<Row>()
  for _ in 0..=rng.below(16) {
    run = List.filled_by(1 + rng.below(6), _ => "{rng.below(3)},{rng.below(3)}").sorted()
    rows.append(run.map(word => row_of(word)))
  }

  expect_the_models_places(rows, keys_of(2), 15, draw_row(edit rng, rows))
}
