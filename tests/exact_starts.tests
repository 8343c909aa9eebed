// Allowing strays never takes away an exact chain.

import howsorted { Candidate, Explanation, SortKey, TooManyChains, explain }
import random
import ./drawn_tables { draw_table }
import ./model { Allowance, Sample }
import ./tables { Row, continued, described, keys_of, row_of, rows_of }

fn strays_of(found: Explanation<Row>) -> List<List<List<Size>>> {
  found.chains.map(chain => chain.steps.map(step => step.strays))
}

test "an exact chain is returned after the chain with strays that continues it" {
  rows = rows_of(continued)
  keys = keys_of(2)
  found = explain(rows, keys, max_strays: 1)
  expect described(found) == ["x ascending, then y ascending", "x ascending"]
  expect found.chains[0].steps.map(step => step.strays) == [[], [2]]

  exact = found.chains[1]
  expect exact.is_exact() and exact.steps[0].decided == 1 and exact.steps[0].ties == 4
  expect found.sorted(exact, rows) == rows
}

test "an exact start makes no place ambiguous, and no candidate names it" {
  rows = rows_of(continued)
  keys = keys_of(2)
  found = explain(rows, keys, max_strays: 1)
  expect found.place(row_of("1,12")) == :at(1)
  expect found.place(row_of("2,6")) == :at(5)
  expect found.place(row_of("1,25"))
    == :ambiguous([Candidate { index: 2, chains: [0] }, Candidate { index: 4, chains: [0] }])
}

test "with no strays allowed, nothing continues an exact chain, so it places the item" {
  rows = rows_of(continued)
  keys = keys_of(2)
  found = explain(rows, keys)
  expect described(found) == ["x ascending"]
  expect found.place(row_of("1,12")) == :at(4)
}

test "an exact start counts toward max_chains" {
  rows = rows_of(continued)
  keys = keys_of(2)
  expect explain(rows, keys, max_strays: 1, max_chains: 1) fails TooManyChains { max_chains: 1 }
  expect explain(rows, keys, max_strays: 1, max_chains: 2).chains.size == 2
}

test "the shorter starts of an exact start aren't returned" {
  rows = rows_of("1,1,5 1,2,1 1,2,2 1,2,3 1,2,1 2,1,0")
  keys = keys_of(3)
  found = explain(rows, keys, max_strays: 1)
  expect described(found) == [
    "x ascending, then y ascending, then z ascending",
    "x ascending, then y ascending",
    "y ascending",
    "y descending",
  ]

  expect strays_of(found) == [[[], [], [3]], [[], []], [[4]], [[0]]]
}

test "an exact chain that nothing continues is returned once, and has its say" {
  rows = rows_of("1,1 2,3 3,2 4,4")
  keys = keys_of(2)
  found = explain(rows, keys, max_strays: 1)
  expect described(found) == ["x ascending", "y ascending"]
  expect strays_of(found) == [[[]], [[1]]]
  expect found.place(row_of("5,0"))
    == :ambiguous([Candidate { index: 0, chains: [1] }, Candidate { index: 4, chains: [0] }])
}

test "a list that isn't exactly sorted has no exact start" {
  rows = rows_of("1 2 4 3 5")
  keys = keys_of(1)
  found = explain(rows, keys, max_strays: 1)
  expect described(found) == ["x ascending"]
  expect strays_of(found) == [[[2]]]
}

fn expect_the_same_exact_chains(rows: [Row], keys: [SortKey<Row>], max_strays: Size) {
  exact = explain(rows, keys, max_strays).chains.filter(chain => chain.is_exact())
  expect exact == explain(rows, keys).chains
}

test "the exact chains are the same with any allowance" (sample: Sample, max_strays: Allowance) {
  expect_the_same_exact_chains(sample.rows(), keys_of(model.width), max_strays)
}

test "a long, wide table's exact chains are the same with any allowance" (seed: u64) {
  var rng = random.new(seed)
  drawn = draw_table(edit rng)
  expect_the_same_exact_chains(drawn.rows, drawn.keys, drawn.max_strays)
}

test "the drawn tables often have an exact chain that another continues" {
  var rng = random.new(1), count = 0
  for _ in 0..100 {
    drawn = draw_table(edit rng)
    chains = explain(drawn.rows, drawn.keys, drawn.max_strays).chains
    if chains.any(chain => model.is_continued(chain, chains)) { count += 1 }
  }

  expect count >= 10
}
