// Adding a batch carefully.

import howsorted { Addition, Candidate, ContradictoryKey, SortKey, explain }
import ./additions { between, doubts, listed, positions }
import ./tables { Row, continued, is_at_most, keys_of, rivals, rows_of }

fn add(new_rows: Str, text: Str, max_strays: Size = 0) -> Addition<Row> {
  explain(rows_of(text), keys_of(2), max_strays).add(rows_of(new_rows))
}

test "rows that share an index go in the chain's order, and its ties in the order given" {
  added = add("25 20#b 5 22 20#c", "10 20#a 30")
  expect listed(added) == "5 10 20#a 20#b 20#c 22 25 30"
  expect positions(added) == [6, 3, 0, 5, 4]
  expect doubts(added).all(doubt => doubt is none)
}

test "rows that the chains disagree about are held back" {
  added = add("5,50 0,25 4,60 6,70 0,5", rivals)
  expect listed(added) == "0,5 1,10 2,20 3,30 6,70"
  expect positions(added) == [none, none, none, 4, 0]

  candidates: List<Candidate> = [
    Candidate { index: 0, chains: [0] },
    Candidate { index: 2, chains: [1] },
  ]
  expect doubts(added) == [:disputed(3), :ambiguous(candidates), :disputed(3), none, none]
}

test "a chain that ties two rows agrees with another only if they're given in that one's order" {
  agreed = add("5,45 4,40 5,50", rivals)
  expect positions(agreed) == [4, 3, 5]
  expect doubts(agreed) == [none, none, none]

  disputed = add("5,50 4,40 5,45", rivals)
  expect positions(disputed) == [none, 3, none]
  expect doubts(disputed) == [:disputed(3), none, :disputed(3)]
}

test "two rows are disputed if their order depends on an open end" {
  added = add("3,4 3,_ 1,_ 2,5", "1,9 1,5 2,7 2,3")
  expect listed(added) == "1,9 1,5 2,7 2,5 2,3"
  expect doubts(added) == [:disputed(4), :disputed(4), between(0, 2), none]
}

test "two rows are disputed if their order depends on an open direction" {
  added = add("3,4 3,6 4,1 3,_", "1,5 1,_ 2,7 2,_")
  expect listed(added) == "1,5 1,_ 2,7 2,_ 3,_ 4,1"
  expect doubts(added) == [:disputed(4), :disputed(4), none, none]
}

test "a row is disputed even if the one that it's disputed with isn't beside it" {
  added = add("4,70 5,50 6,60 7,80", rivals)
  expect doubts(added) == [:disputed(3), :disputed(3), :disputed(3), none]
}

test "adding carefully moves no old stray" {
  added = add("95 35 15 25", "10 20 90 30 40 50", max_strays: 1)
  expect listed(added) == "10 15 20 25 90 30 40 50 95"
  expect positions(added) == [8, none, 1, 3]
  expect doubts(added) == [none, between(2, 4), none, none]
}

test "an exact start adds no doubt" {
  expect doubts(add("1,25 1,12 2,6", continued, max_strays: 1)) == [between(2, 4), none, none]

  // It would keep these two in the order given.
  expect positions(add("2,7 2,6", continued, max_strays: 1)) == [6, 5]
}

test "if no chain fits, every row is held back" {
  added = add("5 0", "1 3 2")
  expect listed(added) == "1 3 2"
  expect positions(added) == [none, none]
  expect doubts(added) == [:unexplained, :unexplained]
}

test "with no key named, an empty list takes the rows in the order given" {
  added = add("5 0", "")
  expect listed(added) == "5 0"
  expect positions(added) == [0, 1]
  expect doubts(added) == [none, none]
}

test "adding no rows gives the list back" {
  added = add("", "10 20 90 30 40 50", max_strays: 1)
  expect listed(added) == "10 20 90 30 40 50"
  expect added.report.is_empty()
}

test "add reports a comparator that contradicts itself, on an old row or between new ones" {
  rows = [1, 2, 3, each(4, 0)]
  keys = [SortKey.new("size", is_at_most)]
  found = explain(rows, keys, max_strays: 1)
  expect found.add([9, 2]) fails ContradictoryKey { name: "size" }
  expect found.add([-5, -7, -5]) fails ContradictoryKey { name: "size" }
}
