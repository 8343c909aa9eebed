import howsorted { Chain, ContradictoryKey, Explanation, SortKey, Unsettled, explain }
import random
import sim
import tasks
import ./drawn_tables { draw_row, draw_table }
import ./model { Allowance, Sample }
import ./tables { Row, is_at_most, keys_of, row_of, rows_of }

test "an exact chain reproduces the list, even the rows that it leaves tied" {
  rows = rows_of("2,_,26 2,_,1 2,1,2 2,2,26 2,2,1 2,2,13 1,1,3")
  found = explain(rows, keys_of(3))
  expect found.chains.size == 1
  expect found.sorted(found.chains[0], rows) == rows
}

test "new rows are sorted in the same spirit" {
  rows = rows_of("3,1 3,2 1,1 _,1")
  found = explain(rows, keys_of(2))
  expect found.sorted(found.chains[0], rows + rows_of("_,2 2,26 3,3 4,1"))
    == rows_of("4,1 3,1 3,2 3,3 2,26 1,1 _,1 _,2")
}

test "a sort doesn't guess at what the list didn't show, but the caller can choose" {
  rows = rows_of("1 2")
  found = explain(rows, keys_of(1))
  var chain = copy found.chains[0]
  expect found.sorted(chain, rows_of("2 _ 1")) fails Unsettled { step: 0, name: "x" }

  chain.steps[0].missing = :first
  expect found.sorted(chain, rows_of("2 _ 1")) == rows_of("_ 1 2")
}

test "a chain with an open direction only sorts rows that don't need it" {
  rows = rows_of("5 5 _")
  keys = keys_of(1)
  found = explain(rows, keys)
  expect found.sorted(found.chains[0], rows_of("_ 7 7")) == rows_of("7 7 _")
  expect found.sorted(found.chains[0], rows_of("7 3")) fails Unsettled { step: 0, name: "x" }
  expect "{Unsettled { step: 0, name: "x" }}"
    == `the list doesn't show how the key "x" orders these rows`
}

test "a stable sort by any exact chain changes nothing" (sample: Sample) {
  rows = sample.rows()
  found = explain(rows, keys_of(model.width))
  for chain in found.chains {
    expect chain.is_exact() and found.sorted(chain, rows) == rows
    for terms in model.readings(chain) {
      expect rows.sorted_by(row => model.rank(row, terms)) == rows
    }
  }
}

test "a stable sort by an exact chain doesn't change a long, wide table" (seed: u64) {
  var rng = random.new(seed)
  drawn = draw_table(edit rng)
  found = explain(drawn.rows, drawn.keys, drawn.max_strays)
  for chain in found.chains {
    if chain.is_exact() { expect found.sorted(chain, drawn.rows) == drawn.rows }
  }
}

test "the sort is stable on thousands of rows" {
  mixed = List.filled_by(6000, at => row_of("{at * at % 7}#{at * 31 % 6007}"))
  in_order = [4, 2, 1, 0].flat_map(value => mixed.filter(row => row.cell(0) == value))
  found = explain(in_order, keys_of(1))
  expect found.sorted(found.chains[0], in_order) == in_order
  expect found.sorted(found.chains[0], mixed) == in_order
}

test "a chain with strays moves them to where they belong" {
  rows = rows_of("1,1 1,2 1,4 1,3 3,1 2,1 4,1")
  found = explain(rows, keys_of(2), max_strays: 2)
  expect "{found.chains[0]}" == "x ascending, then y ascending"
  expect found.sorted(found.chains[0], rows) == rows_of("1,1 1,2 1,3 1,4 2,1 3,1 4,1")
}

test "sorted reports a comparator that contradicts itself on the new rows" {
  rows = [1, 2]
  keys = [SortKey.new("size", is_at_most)]
  found = explain(rows, keys)
  expect found.sorted(found.chains[0], [3, 1, 3]) fails ContradictoryKey { name: "size" }
}

fn sort_with_other_keys(chain: Chain, keys: [SortKey<Row>]) -> List<Row> {
  rows = rows_of("1,2 2,1")
  explain(rows, keys).sorted(chain, rows)
}

test "a chain that was found with other keys is refused, and doesn't sort by the wrong one" {
  sim.allow_panics(1)
  chain = explain(rows_of("1,2 2,1"), keys_of(2)).chains[0]
  expect tasks.isolated(() => sort_with_other_keys(chain, keys_of(2))) succeeds
  expect tasks.isolated(
    () => sort_with_other_keys(chain, keys_of(2).reversed())
  ) fails tasks.StopReport { .. }
}

// A sort has to fail if two ways to make the chain's open choices give different orders.
fn expect_the_models_order(found: Explanation<Row>, chain: Chain, rows: [Row]) {
  readings = model.readings(chain)
  orders = readings.map(terms => rows.sorted_by(row => model.rank(row, terms)))
  in_order = found.sorted(chain, rows) catch Unsettled(open) {
    // The step that's blamed has to change the order by itself.
    expect open.name == chain.steps[open.step].name
    expect readings.any(other => {
      var terms = copy readings[0]
      terms[open.step] = other[open.step]
      rows.sorted_by(row => model.rank(row, terms)) != orders[0]
    })

    return
  }

  for order in orders { expect in_order == order }
}

test "sorted gives other rows the model's order, or Unsettled if it has several" (
  sample: Sample,
  other: Sample,
  max_strays: Allowance,
) {
  rows = sample.rows()
  found = explain(rows, keys_of(model.width), max_strays)
  for chain in found.chains { expect_the_models_order(found, chain, other.rows()) }
}

test "a long, wide table with new rows is sorted as in the model, or is Unsettled" (seed: u64) {
  var rng = random.new(seed)
  drawn = draw_table(edit rng)
  var rows = copy drawn.rows
  for _ in 0..rng.below(8) { rows.push(draw_row(edit rng, rows)) }
  if rng.below(2) == 0 { rng.shuffle(edit rows) }

  found = explain(drawn.rows, drawn.keys, drawn.max_strays)
  for chain in found.chains { expect_the_models_order(found, chain, rows) }
}
