// Adding a batch by a guess.

import howsorted { Addition, Candidate, ContradictoryKey, NoSuchChain, SortKey, explain }
import ./additions { between, doubts, listed, positions }
import ./tables { Row, continued, described, is_at_most, keys_of, rivals, rows_of }

fn guess(new_rows: Str, text: Str, max_strays: Size = 0, chain: Int? = none) -> Addition<Row> {
  rows = rows_of(text)
  keys = keys_of(2)
  found = explain(rows, keys, max_strays)
  guessed = found.add_guessing(rows_of(new_rows), chain)
  expect doubts(guessed) == doubts(found.add(rows_of(new_rows)))
  guessed
}

test "with no doubts, a guess is the same as adding carefully" {
  added = guess("25 20#b 5 22 20#c", "10 20#a 30")
  expect listed(added) == "5 10 20#a 20#b 20#c 22 25 30"
  expect positions(added) == [6, 3, 0, 5, 4]
}

const rivals_batch = "5,50 0,25 4,60 6,70 0,5"

test "a guess follows the first chain" {
  added = guess(rivals_batch, rivals, chain: each(none, some(0)))
  expect listed(added) == "0,25 0,5 1,10 2,20 3,30 4,60 5,50 6,70"
  expect positions(added) == [6, 0, 5, 7, 1]
}

test "a guess follows the chain that's named" {
  added = guess(rivals_batch, rivals, chain: 1)
  expect listed(added) == "0,5 1,10 2,20 0,25 3,30 5,50 4,60 6,70"
  expect positions(added) == [5, 3, 6, 7, 0]
}

test "in one batch, a guess doesn't silence another row's doubt" {
  added = guess("0,25 4,5", rivals)
  expect listed(added) == "0,25 1,10 2,20 3,30 4,5"
  expect doubts(added) == [
    :ambiguous([Candidate { index: 0, chains: [0] }, Candidate { index: 2, chains: [1] }]),
    :ambiguous([Candidate { index: 0, chains: [1] }, Candidate { index: 3, chains: [0] }]),
  ]
}

test "explaining a guessed list again can silence a doubt, as the README warns" {
  expect doubts(guess("4,5", listed(guess("0,25", rivals)))) == [none]
}

test "naming a position that has no chain fails, even with no new rows" {
  batch = each(rivals_batch, "")
  expect guess(batch, rivals, chain: 2) fails NoSuchChain { position: 2, chain_count: 2 }
  expect guess(batch, rivals, chain: -1) fails NoSuchChain { position: -1, chain_count: 2 }
  expect guess(batch, each("1 3 2", ""), chain: 0) fails NoSuchChain { position: 0, chain_count: 0 }
}

expect "{NoSuchChain { position: 2, chain_count: 2 }}"
  == "there's no chain 2 to follow: the list has 2, counted from 0"

test "a guess takes an open end as missing last" {
  added = guess("3,4 3,_ 1,_ 2,5", "1,9 1,5 2,7 2,3")
  expect listed(added) == "1,9 1,5 1,_ 2,7 2,5 2,3 3,4 3,_"
  expect positions(added) == [6, 7, 2, 4]
}

test "a guess takes an open direction as ascending" {
  expect listed(guess("7 3 6", "5 5 _")) == "3 5 5 6 7 _"
}

test "a guess takes the last of several equally good indexes, and moves no stray" {
  added = guess("95 35 15 25", "10 20 90 30 40 50", max_strays: 1)
  expect listed(added) == "10 15 20 25 90 30 35 40 50 95"
  expect positions(added) == [9, 6, 1, 3]
}

test "naming an exact start means the chain that continues it" {
  added = guess("1,25 1,12 2,6", continued, max_strays: 1, chain: each(0, 1))
  expect listed(added) == "1,10 1,12 1,20 1,30 1,15 1,25 2,5 2,6 2,8"
  expect positions(added) == [5, 1, 7]
  expect doubts(added) == [between(2, 4), none, none]
}

test "naming an exact start that several chains continue means the first of them" {
  rows = rows_of("1,1,5 1,2,4 1,3,3 1,1,9 2,0,0")
  keys = keys_of(3)
  found = explain(rows, keys, max_strays: 1)
  expect described(found) == [
    "z descending",
    "x ascending, then y ascending",
    "x ascending, then z descending",
    "x ascending",
  ]

  guessed = [0, 1, 2, 3].map(chain => found.add_guessing(rows_of("2,1,1"), chain))
  expect guessed.flat_map(positions) == [4, 5, 4, 5]
}

test "if no chain fits, a guess puts the rows at the end" {
  added = guess("5 0", "1 3 2")
  expect listed(added) == "1 3 2 5 0"
  expect positions(added) == [3, 4]
}

test "a guess for an empty list keeps the order given" {
  added = guess("5 0", "")
  expect listed(added) == "5 0"
  expect doubts(added) == [none, none]
}

test "a guess with no new rows gives the list back" {
  added = guess("", "10 20 90 30 40 50", max_strays: 1)
  expect listed(added) == "10 20 90 30 40 50"
  expect added.report.is_empty()
}

test "a guess reports a comparator that contradicts itself" {
  rows = [1, 2, 3, each(4, 0)]
  keys = [SortKey.new("size", is_at_most)]
  found = explain(rows, keys, max_strays: 1)
  expect found.add_guessing([9, 2]) fails ContradictoryKey { name: "size" }
  expect found.add_guessing([-5, -7, -5]) fails ContradictoryKey { name: "size" }
}
