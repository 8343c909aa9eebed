import howsorted { ContradictoryKey, DuplicateKey, SortKey, Step, TooManyChains, explain }
import random
import ./drawn_tables { draw_table, draw_thinned_table }
import ./model { Allowance, Sample }
import ./tables { Row, chains_of, explain_by, is_at_most, keys_of, milestones, rows_of }

test "both directions are tried" {
  expect chains_of("1 2 2 3") == ["x ascending"]
  expect chains_of("3 2 2 1") == ["x descending"]
}

test "both ends are tried for missing values, in either direction" {
  expect chains_of("_ _ 1 2") == ["x ascending (missing first)"]
  expect chains_of("1 2 _") == ["x ascending (missing last)"]
  expect chains_of("_ 2 1") == ["x descending (missing first)"]
  expect chains_of("2 1 _ _") == ["x descending (missing last)"]
}

test "a direction that the rows don't show isn't guessed" {
  expect chains_of("5 5 _") == ["x (missing last)"]
}

test "the next key is found inside the ties" {
  expect chains_of("1,2,7 1,1,5 1,1,6 2,3,1 2,_,3 2,_,4")
    == ["x ascending, then y descending (missing last), then z ascending"]
}

test "a key has to run the same way in every run of ties" {
  expect chains_of("1,1 1,2 2,2 2,1") == ["x ascending"]
  expect chains_of("1,1 1,_ 2,_ 2,1") == ["x ascending"]
}

test "each step has its evidence" {
  chains = explain(rows_of("2,1 1,1 1,1 3,2 2,2"), keys_of(2)).chains
  expect chains.size == 1
  expect chains[0].steps == [
    Step {
      key: 1,
      name: "y",
      direction: :ascending,
      missing: none,
      decided: 1,
      strays: [],
      ties: 3,
    },
    Step {
      key: 0,
      name: "x",
      direction: :descending,
      missing: none,
      decided: 2,
      strays: [],
      ties: 1,
    },
  ]
}

test "a key that decides no pair is left out" {
  expect chains_of("7,1 7,2 7,3") == ["y ascending"]
  expect chains_of("_,1 _,2") == ["y ascending"]
  expect chains_of("1,2 1,2 2,1 3,3") == ["x ascending"]
}

test "every chain that fits is returned, with the shortest first" {
  expect chains_of("1,1 1,2 2,3") == ["y ascending", "x ascending, then y ascending"]
  expect chains_of("1,2 2,1") == ["x ascending", "y descending"]
}

test "there's no chain if every key goes backward or ties" {
  expect chains_of(each("1 3 2", "1 _ 2", "_ 1 _", "4 4 4", "1")).is_empty()
  expect explain(rows_of(""), keys_of(2)).chains.is_empty()
  expect explain(rows_of("1 2"), keys_of(0)).chains.is_empty()
}

test "two keys can't share a name" {
  expect explain(rows_of("1 2"), keys_of(1) + keys_of(1)) fails DuplicateKey { name: "x" }
  expect explain(rows_of("1,1 2,2"), keys_of(2) + keys_of(2)[1..]) fails DuplicateKey { name: "y" }
}

test "explain reports a comparator that contradicts itself" {
  expect explain([1, 2, 2], [SortKey.new("size", is_at_most)]) fails ContradictoryKey {
    name: "size",
  }
}

test "many chains of equal rank stay in the order of the caller's keys" {
  rows = [0, 1, 2, 3, 4, 5]
  orders =
    explain(rows, milestones(5).reversed()).chains.map(chain => chain.steps.map(step => step.key))
  expect orders.size == 120 and orders.is_sorted()
}

test "max_chains allows exactly that many" {
  rows = [0, 1, 2, 3, 4]
  expect explain(rows, milestones(4)).chains.size == 24
  expect explain(rows, milestones(4), max_chains: 24).chains.size == 24
  expect explain(rows, milestones(4), max_chains: 23) fails TooManyChains { max_chains: 23 }
}

test "a max_chains of 0 only refuses a list that has a chain, and DuplicateKey comes first" {
  expect explain(rows_of("1 3 2"), keys_of(1), max_chains: 0).chains.is_empty()

  rows = rows_of("1 2 3")
  expect explain(rows, keys_of(1), max_chains: 0) fails TooManyChains { max_chains: 0 }
  expect "{TooManyChains { max_chains: 0 }}" == "more chains fit than max_chains, which is 0"
  expect explain(rows, keys_of(1) + keys_of(1), max_chains: 0) fails DuplicateKey { name: "x" }
  expect "{DuplicateKey { name: "x" }}" == `two keys are named "x"`
}

test "a max_chains in the thousands allows exactly that many" {
  rows = [0, 1, 2, 3, 4, 5, 6, 7]
  expect explain(rows, milestones(7), max_chains: 5040).chains.size == 5040
  expect explain(rows, milestones(7), max_chains: 5039) fails TooManyChains { max_chains: 5039 }
}

test "with no limit given, seven keys that rise together fit, and eight are too many" {
  rows = [0, 1, 2, 3, 4, 5, 6, 7, 8]
  expect explain(rows[..8], milestones(7)).chains.size == 5040
  expect explain(rows, milestones(8)) fails TooManyChains { max_chains: 10_000 }
}

test "max_chains can be larger than the default, or none" {
  rows = [0, 1, 2, 3, 4, 5, 6, 7, 8]
  expect explain(rows, milestones(8), max_chains: 50_000).chains.size == 40_320
  expect explain(rows, milestones(8), max_chains: none).chains.size == 40_320
}

fn copies_of_key(at: Int, count: Size) -> List<SortKey<Row>> {
  List.filled_by(count, number => SortKey.by_optional("cell {at}, copy {number}", Row.cell(_, at)))
}

test "the default max_chains allows 10,000 chains, and not 10,001" {
  // A chain is any copy of the first cell's key, and then any copy of the second's.
  rows = rows_of("1,1 1,2 2,1 2,2")
  expect explain(rows, copies_of_key(0, 100) + copies_of_key(1, 100)).chains.size == 10_000
  expect explain(rows, copies_of_key(0, 73) + copies_of_key(1, 137)) fails TooManyChains {
    max_chains: 10_000,
  }
}

test "max_chains refuses a table only if it has more" (sample: Sample, max_strays: Allowance) {
  rows = sample.rows()
  keys = keys_of(model.width)
  chains = explain(rows, keys, max_strays).chains
  expect explain(rows, keys, max_strays, max_chains: chains.size).chains == chains
  for max_chains in 0..chains.size {
    expect explain(rows, keys, max_strays, max_chains) fails TooManyChains { .. }
  }
}

test "max_chains stops a search that would never finish" {
  rows = List.filled_by(31, row => row)
  expect explain(rows, milestones(30), max_chains: 100) fails TooManyChains { max_chains: 100 }
  expect explain(rows, milestones(30)) fails TooManyChains { max_chains: 10_000 }
}

fn expect_the_models_chains(
  rows: [Row],
  keys: [SortKey<Row>],
  max_strays: Size,
  first_key: Size? = none,
) {
  chains = explain_by(rows, keys, max_strays, first_key).chains
  actual = chains.flat_map(model.readings)
  expected = model.returned(rows, keys.size, max_strays, first_key)
  expect actual.size == expected.size and Set.of(actual) == Set.of(expected)
  expect chains.map(chain => (-chain.decided(), chain.stray_count(), chain.steps.size)).is_sorted()
  expect actual.map(terms => model.standing(rows, terms)).is_sorted()

  for chain in chains {
    for terms in model.readings(chain) {
      for at, step in chain.steps {
        expect model.evidence(rows, terms[..at + 1])
          == model.Evidence { decided: step.decided, strays: step.strays, ties: step.ties }
      }
    }
  }
}

test "the chains and their evidence are the model's" (sample: Sample, max_strays: Allowance) {
  expect_the_models_chains(sample.rows(), keys_of(model.width), max_strays)
}

test "a long, wide table's chains and evidence are the model's" (seed: u64) {
  var rng = random.new(seed)
  drawn = draw_table(edit rng)
  expect_the_models_chains(drawn.rows, drawn.keys, drawn.max_strays)
}

test "with each key named as the first, the chains and evidence are the model's" (seed: u64) {
  var rng = random.new(seed)
  drawn = draw_thinned_table(edit rng)
  for key in 0..drawn.keys.size {
    expect_the_models_chains(drawn.rows, drawn.keys, drawn.max_strays, key)
  }
}

test "every small table's chains and evidence are the model's" {
  choices = rows_of("_,_,0 _,1,0 _,2,0 1,_,0 1,1,0 1,2,0 2,_,0 2,1,0 2,2,0")
  keys = keys_of(3)
  for a in choices {
    for b in choices {
      for c in choices {
        for d in choices { expect_the_models_chains([a, b, c, d], keys, 1) }
        expect_the_models_chains([a, b, c], keys, 0)
      }
    }
  }
}
