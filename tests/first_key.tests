// Naming the key that the list is sorted by first.

import howsorted {
  Candidate, ContradictoryKey, DuplicateKey, NoSuchChain, NoSuchKey, SortKey, TooManyChains,
  explain,
}
import random
import ./additions { between, doubts, listed, positions }
import ./drawn_tables { draw_thinned_table }
import ./model { Allowance, Sample }
import ./tables {
  Row, continued, described, is_at_most, keys_of, milestones, rivals, row_of, rows_of,
}

test "the named key's chain is the only one, and places an item alone" {
  rows = rows_of(rivals)
  keys = keys_of(2)

  by_x = explain(rows, keys, first_key: "x")
  expect described(by_x) == ["x ascending"]
  expect by_x.place(row_of("0,25")) == :at(0)

  by_y = explain(rows, keys, first_key: "y")
  expect described(by_y) == ["y ascending"]
  expect by_y.place(row_of("0,25")) == :at(2)

  expect explain(rows, keys).place(row_of("0,25"))
    == :ambiguous([Candidate { index: 0, chains: [0] }, Candidate { index: 2, chains: [1] }])
}

test "with a key named, adding carefully has no doubts from the other keys' chains" {
  rows = rows_of(rivals)
  keys = keys_of(2)
  batch = rows_of("5,50 0,25 4,60")
  expect positions(explain(rows, keys).add(batch)) == [none, none, none]

  added = explain(rows, keys, first_key: "x").add(batch)
  expect listed(added) == "0,25 1,10 2,20 3,30 4,60 5,50"
  expect positions(added) == [5, 0, 4]
  expect doubts(added) == [none, none, none]
}

test "with a key named, a guess counts positions among that key's chains" {
  rows = rows_of(rivals)
  keys = keys_of(2)
  batch = rows_of("5,50 0,25 4,60")
  found = explain(rows, keys, first_key: "y")

  guessed = found.add_guessing(batch, chain: 0)
  expect listed(guessed) == "1,10 2,20 0,25 3,30 5,50 4,60"
  expect doubts(guessed) == [none, none, none]
  expect found.add_guessing(batch, chain: 1) fails NoSuchChain { position: 1, chain_count: 1 }
}

const tied_rivals = "2,1,9 2,2,8 1,3,7 1,4,6"

test "the other keys still break the named key's ties, and may disagree there" {
  rows = rows_of(tied_rivals)
  keys = keys_of(3)
  found = explain(rows, keys, first_key: "x")
  expect described(found) == ["x descending, then y ascending", "x descending, then z descending"]
  expect found.chains.all(chain => chain.steps[0].decided == 1 and chain.steps[0].ties == 2)
  expect found.place(row_of("2,3,10"))
    == :ambiguous([Candidate { index: 0, chains: [1] }, Candidate { index: 2, chains: [0] }])
}

test "only the named key's chains count toward max_chains" {
  rows = rows_of(tied_rivals)
  keys = keys_of(3)
  expect explain(rows, keys, max_chains: 2, first_key: "x").chains.size == 2
  expect explain(rows, keys, max_chains: 1, first_key: "x") fails TooManyChains { max_chains: 1 }
  expect explain(rows, keys).chains.size == 4
  expect explain(rows, keys, max_chains: 2) fails TooManyChains { max_chains: 2 }
}

test "a named key that goes backward too often gives no chains, though another would fit" {
  rows = rows_of("1,5 2,9 3,7 4,10")
  keys = keys_of(2)
  expect described(explain(rows, keys)) == ["x ascending"]

  strict = explain(rows, keys, first_key: "y")
  expect strict.chains.is_empty()
  expect strict.place(row_of("5,6")) == :unexplained

  tolerant = explain(rows, keys, max_strays: 1, first_key: "y")
  expect described(tolerant) == ["y ascending"]
  expect tolerant.chains[0].steps[0].decided == 2 and tolerant.chains[0].steps[0].strays == [1]
  expect tolerant.place(row_of("5,6")) == :at(1)
}

test "a named key that decides no pair gives no chains" {
  rows = rows_of(each("7,1 7,2 7,3", "_,1 _,2", "7,1"))
  keys = keys_of(2)
  found = explain(rows, keys, max_strays: each(0, 1), first_key: "x")
  expect found.chains.is_empty()
  expect found.place(row_of("7,4")) == :unexplained
}

test "in an empty list, rows that don't all tie on the named key are disputed" {
  rows = rows_of("")
  keys = keys_of(2)
  batch = rows_of("2,1 3,1 1,1")
  found = explain(rows, keys, first_key: "x")

  careful = found.add(batch)
  expect listed(careful) == ""
  expect positions(careful) == [none, none, none]
  expect doubts(careful) == [:disputed(0), :disputed(0), :disputed(0)]

  guessed = found.add_guessing(batch)
  expect listed(guessed) == "1,1 2,1 3,1"
  expect positions(guessed) == [1, 2, 0]
  expect doubts(guessed) == doubts(careful)
}

test "a guess for an empty list puts the named key's missing values last, and keeps its ties" {
  guessed = explain(rows_of(""), keys_of(2), first_key: "x").add_guessing(rows_of("_,1 2,9 2,4"))
  expect listed(guessed) == "2,9 2,4 _,1"
  expect positions(guessed) == [2, 0, 1]
  expect doubts(guessed) == [:disputed(0), :disputed(0), :disputed(0)]
}

test "an empty list takes rows as given if they all tie on the named key, or none is named" {
  rows = rows_of("")
  keys = keys_of(2)
  (text, first_key) = each(("2,9 2,4", some("x")), ("_,9 _,4", some("x")), ("2,1 3,1 1,1", none))
  batch = rows_of(text)
  found = explain(rows, keys, first_key: first_key)
  added = if each(true, false) { found.add(batch) } else { found.add_guessing(batch) }
  expect listed(added) == text
  expect doubts(added).all(doubt => doubt is none)
}

test "with a key named, an empty list still has no chain, and one row's place in it is 0" {
  rows = rows_of("")
  keys = keys_of(2)
  found = explain(rows, keys, first_key: "x")
  expect found.chains.is_empty()
  expect found.place(row_of("2,1")) == :at(0)
  expect found.add_guessing(rows_of("2,1"), chain: 0) fails NoSuchChain {
    position: 0,
    chain_count: 0,
  }
}

test "an empty list is sorted by the named key, even if that isn't the first of the keys" {
  rows = rows_of("")
  keys = keys_of(2)
  batch = rows_of("1,3 2,_ 3,1 4,3")
  found = explain(rows, keys, first_key: "y")

  careful = found.add(batch)
  expect listed(careful) == ""
  expect doubts(careful) == [:disputed(0), :disputed(0), :disputed(0), :disputed(0)]

  guessed = found.add_guessing(batch)
  expect listed(guessed) == "3,1 1,3 4,3 2,_"
  expect positions(guessed) == [1, 3, 0, 2]
  expect doubts(guessed) == doubts(careful)

  for added in [found.add(rows_of("2,_")), found.add_guessing(rows_of("2,_"))] {
    expect listed(added) == "2,_"
    expect positions(added) == [0] and doubts(added) == [none]
  }
}

test "a list of one row is unexplained, so the named key doesn't order its batch" {
  rows = rows_of("5,1")
  keys = keys_of(2)
  batch = rows_of("7,1 3,1")
  found = explain(rows, keys, first_key: "x")

  careful = found.add(batch)
  expect listed(careful) == "5,1"
  expect doubts(careful) == [:unexplained, :unexplained]

  guessed = found.add_guessing(batch)
  expect listed(guessed) == "5,1 7,1 3,1"
  expect positions(guessed) == [1, 2]
  expect doubts(guessed) == doubts(careful)
}

test "a batch for an empty list only meets a contradictory comparator if its key is named" {
  rows = List<Int>()
  keys = [SortKey.new("size", is_at_most)]
  expect explain(rows, keys).add([2, 2]).rows == [2, 2]
  expect explain(rows, keys).add_guessing([2, 2]).rows == [2, 2]

  found = explain(rows, keys, first_key: "size")
  expect found.add([2, 2]) fails ContradictoryKey { name: "size" }
  expect found.add_guessing([2, 2]) fails ContradictoryKey { name: "size" }
  expect "{ContradictoryKey { name: "size" }}"
    == `the key "size" puts each of two rows before the other: compare with <, and not <=`
}

test "the named key's direction and end are worked out from the list" {
  rows = rows_of("1,_ 2,7 3,4")
  keys = keys_of(2)
  found = explain(rows, keys, first_key: "y")
  expect described(found) == ["y descending (missing first)"]
  expect found.place(row_of("9,5")) == :at(2)
  expect found.place(row_of("9,_")) == :at(1)
}

test "the named key's exact start is kept" {
  rows = rows_of(continued)
  keys = keys_of(2)
  found = explain(rows, keys, max_strays: 1, first_key: "x")
  expect described(found) == ["x ascending, then y ascending", "x ascending"]
  expect found.chains.map(chain => chain.steps.map(step => step.strays)) == [[[], [2]], [[]]]
  expect found.place(row_of("1,12")) == :at(1)
}

test "the named key's strays leave fewer for the later keys" {
  rows = rows_of("1,1 1,2 1,3 1,1 3,1 2,1 4,1")
  keys = keys_of(2)
  expect described(explain(rows, keys, max_strays: 1, first_key: "x")) == ["x ascending"]
  expect explain(rows, keys, max_strays: 2, first_key: "x").chains[0].steps.map(step => step.strays)
    == [[4], [2]]
}

test "past the named key's stray, an open end still makes a row ambiguous" {
  rows = rows_of("1,1 1,2 1,3 2,1 1,4 1,5 1,6 2,2")
  keys = keys_of(2)
  batch = rows_of("1,_ 2,5")
  found = explain(rows, keys, max_strays: 1, first_key: "x")
  expect described(found) == ["x ascending, then y ascending"]
  expect found.chains[0].steps.flat_map(step => step.strays) == [3]

  careful = found.add(batch)
  expect doubts(careful) == [between(0, 7), none]
  expect positions(careful) == [none, 8]
  expect positions(found.add_guessing(batch)) == [7, 9]
}

test "a key whose name is empty can be named as the first" {
  rows = rows_of(rivals)
  keys = [SortKey.by_optional("y", Row.cell(_, 1)), SortKey.by_optional("", Row.cell(_, 0))]
  found = explain(rows, keys, first_key: "")
  expect found.chains.map(chain => chain.steps.map(step => step.key)) == [[1]]
  expect found.place(row_of("0,25")) == :at(0)
}

fn itself(row: Int) -> Int { row }

test "with a key named, the chains that begin with other keys aren't searched for" {
  // With 30 rows, there would be more than 29! of them.
  rows = List.filled_by(each(12, 30), row => row)
  others = milestones(rows.size - 1)
  id = [SortKey.by("id", itself)]
  keys = if each(true, false) { id + others } else { others + id }

  expect explain(rows, keys) fails TooManyChains { max_chains: 10_000 }
  found = explain(rows, keys, max_chains: each(none, some(10_000)), first_key: "id")
  expect found.chains.map(chain => "{chain}") == ["id ascending"]
}

test "a name that no key has fails, whatever the rows are" {
  rows = rows_of(each(rivals, "", "1,10", "1,1 3,3 2,2"))
  name = each("X", "x ", "xy", "")
  expect explain(rows, keys_of(2), first_key: name) fails NoSuchKey { name }
  expect explain(rows, keys_of(0), first_key: "x") fails NoSuchKey { name: "x" }
  expect "{NoSuchKey { name: "X" }}" == "no key is named \"X\""
}

test "DuplicateKey comes before NoSuchKey" {
  expect explain(
    rows_of(rivals),
    keys_of(1) + keys_of(1),
    first_key: each("X", "x"),
  ) fails DuplicateKey { name: "x" }
}

test "ContradictoryKey comes after NoSuchKey, even for a key that isn't the named one" {
  keys = [SortKey.by("id", itself), SortKey.new("size", is_at_most)]
  expect explain([1, 2, 2], keys, first_key: "Id") fails NoSuchKey { name: "Id" }
  expect explain([1, 2, 2], keys, first_key: "id") fails ContradictoryKey { name: "size" }
}

test "an explanation can outlive the name that it was given" {
  rows = rows_of(rivals)
  keys = keys_of(2)
  var name: Text = "y"
  found = explain(rows, keys, first_key: name)
  name.clear()
  expect name.is_empty() and described(found) == ["y ascending"]
}

fn expect_each_keys_own_chains(rows: [Row], keys: [SortKey<Row>], max_strays: Size) {
  all_chains = explain(rows, keys, max_strays).chains
  for at, key in keys {
    own = all_chains.filter(chain => chain.steps[0].key == at)
    expect explain(rows, keys, max_strays, max_chains: own.size, first_key: key.name).chains == own
    if own.is_empty() { continue }
    expect explain(
      rows,
      keys,
      max_strays,
      max_chains: own.size - 1,
      first_key: key.name,
    ) fails TooManyChains { .. }
  }
}

test "naming a key keeps its chains, with their evidence and order, and only they count" (
  sample: Sample,
  max_strays: Allowance,
) {
  expect_each_keys_own_chains(sample.rows(), keys_of(model.width), max_strays)
}

test "in a long, wide table, naming a key keeps its chains, and only they count" (seed: u64) {
  var rng = random.new(seed)
  drawn = draw_thinned_table(edit rng)
  expect_each_keys_own_chains(drawn.rows, drawn.keys, drawn.max_strays)
}

test "in the drawn tables, naming a key often keeps several chains and leaves out others" {
  var rng = random.new(1), count = 0
  for _ in 0..100 {
    drawn = draw_thinned_table(edit rng)
    chains = explain(drawn.rows, drawn.keys, drawn.max_strays).chains
    if chains.group_by(chain => chain.steps[0].key).any((_, own) => 1 < own.size < chains.size) {
      count += 1
    }
  }

  expect count >= 10
}
