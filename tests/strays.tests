import howsorted { explain }
import ./tables { chains_of, described, keys_of, rows_of }

test "a stray is tolerated only if asked, and is reported" {
  rows = rows_of("1 2 8 3 4 4")
  expect explain(rows, keys_of(1)).chains.is_empty()

  found = explain(rows, keys_of(1), max_strays: 1)
  expect described(found) == ["x ascending"]
  expect not found.chains[0].is_exact()
  step = found.chains[0].steps[0]
  expect step.decided == 3 and step.strays == [2] and step.ties == 1
}

test "max_strays is for the whole chain" {
  table_text = "1,1 1,2 1,4 1,3 3,1 2,1 4,1"
  expect chains_of(table_text, 1) == ["x ascending"]
  expect chains_of(table_text, 2).has("x ascending, then y ascending")
}

test "a key has to be right more often than it's wrong" {
  expect chains_of("1 2", 9) == ["x ascending"]
  expect chains_of("1 3 2", 9).is_empty()
  expect chains_of("1 3 2 4", 9) == ["x ascending"]
}

test "a missing value in the middle could belong at either end" {
  expect chains_of("1 2 _ 3 4", 1) == ["x ascending (missing first)", "x ascending (missing last)"]
}

test "the end with less support comes second, and only if its strays are allowed" {
  expect chains_of("_ 1 2 _ 3 4 5", 1) == ["x ascending (missing first)"]
  expect chains_of("_ 1 2 _ 3 4 5", 9)
    == ["x ascending (missing first)", "x ascending (missing last)"]
}

test "a direction or an end that no pair supports isn't offered" {
  expect chains_of("1 1 2 2 _ _", 9) == ["x ascending (missing last)"]
}

test "a chain that explains more of the list comes first, even with a stray" {
  expect chains_of("1,2 1,1 2,3 2,4", 1) == ["y ascending", "x ascending"]
}

test "chains that begin with a draw are still in the order of the caller's keys" {
  expect chains_of("_,_,1 _,_,_ _,_,1 1,1,1 _,_,2", 1) == [
    "z ascending (missing first), then x (missing first)",
    "z ascending (missing last), then x (missing first)",
    "z ascending (missing first), then y (missing first)",
    "z ascending (missing last), then y (missing first)",
    "x (missing first)",
    "x (missing last)",
    "y (missing first)",
    "y (missing last)",
  ]
}

test "a key with two values still fits when a row is added at the end" {
  expect chains_of("1 1 1 2 2 2 1", 1) == ["x ascending", "x descending"]
  expect chains_of("1,1 1,3 1,5 1,7 2,2 2,4 2,6 1,8", 1).has("x ascending, then y ascending")
}

test "a direction or an end with the lesser support still fits, if its strays are allowed" {
  expect chains_of("2 1 1 1 1 2 2 2 2 1", 1) == ["x descending"]
  expect chains_of("2 1 1 1 1 2 2 2 2 1", 2) == ["x descending", "x ascending"]
  expect chains_of("_ 1 2 3 _ _ _ _ 4", 2).has("x ascending (missing last)")
}
