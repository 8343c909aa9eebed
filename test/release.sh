#!/bin/sh
# Releases programs whose keys are ordinary ones, such as a row's nth cell or a product.
. test/common/releasing.sh

expect_release "a1 a1 b0 b0" <<'END'
import local/howsorted { SortKey, explain }

fn cell(row: List<Text>, at: Int) -> Str { row[at] }

fn main() {
  rows: List<List<Text>> = [["a", "1"], ["b", "0"]]
  keys = [SortKey.by("name", cell(_, 0))]
  Console.print(explain(rows, keys).add(rows).rows.map(row => row.join("")).join(" "))
}
END

expect_release "a c b" <<'END'
import local/howsorted { SortKey, explain }

data Line { name: Text, price: Int, count: Int }

fn total(line: Line) -> Int { line.price * line.count }

fn main() {
  lines = [Line { name: "a", price: 2, count: 3 }, Line { name: "b", price: 1, count: 10 }]
  keys = [SortKey.by("total", total)]
  added = explain(lines, keys).add([Line { name: "c", price: 4, count: 2 }])
  Console.print(added.rows.map(line => line.name).join(" "))
}
END

expect_release "ada Zoe Émile" <<'END'
import local/howsorted { SortKey, explain }
import unicode

data Line { name: Text, price: Int = 1, count: Int = 1 }

fn lower_name(line: Line) -> Text { unicode.lower(line.name) }

fn main() {
  lines = [Line { name: "ada" }, Line { name: "Émile" }]
  keys = [SortKey.by("name", lower_name)]
  added = explain(lines, keys).add([Line { name: "Zoe" }])
  Console.print(added.rows.map(line => line.name).join(" "))
}
END

# The product is never given to the package, but it has the type of a key's function.
expect_release "a=3 c=8 b=50" <<'END'
import local/howsorted { SortKey, explain }

data Line { name: Text, price: Int, count: Int }
data Column { cell: fn(Line) -> Int }

fn price(line: Line) -> Int { line.price }
fn total(line: Line) -> Int { line.price * line.count }

fn main() {
  lines = [Line { name: "a", price: 1, count: 3 }, Line { name: "b", price: 5, count: 10 }]
  keys = [SortKey.by("price", price)]
  added = explain(lines, keys).add([Line { name: "c", price: 4, count: 2 }])
  column = Column { cell: total }
  Console.print(added.rows.map(line => "{line.name}={column.cell(line)}").join(" "))
}
END
