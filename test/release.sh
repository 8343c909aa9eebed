#!/bin/sh
# Releases programs that import the package, as its users would, and checks what they print. They
# aren't files of this project, since its proofs would then have to cover their keys.
set -e
package=$(pwd)
folder=$(mktemp -d)
trap 'rm -rf "$folder"' EXIT
stet new "$folder/caller" tool empty >/dev/null
cd "$folder/caller"
stet add "$package" local/howsorted >/dev/null

# Once a release has anything to prove, as it does for this other package, it also proves the claims
# on our types and what our helpers require, for the program's own keys.
(cd .. && stet new other package empty >/dev/null)
cat >../other/other.stet <<'END'
pub module

pub fn half(n: Int) -> Int {
  proved require n % 2 == 0

  n / 2
}
END
stet add ../other local/other >/dev/null

release_and_run() {
  stet release >../log 2>&1 || { cat src/main.stet ../log; exit 1; }
  printed=$(out/main)
  [ "$printed" = "$1" ] || { echo "expected \"$1\", and not \"$printed\""; exit 1; }
}

# Releases the program on standard input, and then the same with a call of the other package. Each
# has to print $1.
expect_release() {
  cat >../main.stet
  cp ../main.stet src/main.stet
  release_and_run "$1"

  echo "import local/other" >src/main.stet
  awk '{ print } /^fn main/ { print "  _ = other.half(2)" }' ../main.stet >>src/main.stet
  release_and_run "$1"
}

expect_release "a1 a1 b0 b0" <<'END'
import local/howsorted { SortKey, explain }

fn cell(row: List<Text>, at: Int) -> Str { row[at] }

fn main() {
  rows: List<List<Text>> = [["a", "1"], ["b", "0"]]
  keys = [SortKey.by("name", cell(_, 0))]
  Console.print(explain(rows, keys).add(rows).rows.map(row => row.join("")).join(" "))
}
END

expect_release "a c b" <<'END'
import local/howsorted { SortKey, explain }

data Line { name: Text, price: Int, count: Int }

fn total(line: Line) -> Int { line.price * line.count }

fn main() {
  lines = [Line { name: "a", price: 2, count: 3 }, Line { name: "b", price: 1, count: 10 }]
  keys = [SortKey.by("total", total)]
  added = explain(lines, keys).add([Line { name: "c", price: 4, count: 2 }])
  Console.print(added.rows.map(line => line.name).join(" "))
}
END

expect_release "ada Zoe Émile" <<'END'
import local/howsorted { SortKey, explain }
import unicode

data Line { name: Text, price: Int = 1, count: Int = 1 }

fn lower_name(line: Line) -> Text { unicode.lower(line.name) }

fn main() {
  lines = [Line { name: "ada" }, Line { name: "Émile" }]
  keys = [SortKey.by("name", lower_name)]
  added = explain(lines, keys).add([Line { name: "Zoe" }])
  Console.print(added.rows.map(line => line.name).join(" "))
}
END

# The product is never given to the package, but it has the type of a key's function.
expect_release "a=3 c=8 b=50" <<'END'
import local/howsorted { SortKey, explain }

data Line { name: Text, price: Int, count: Int }
data Column { cell: fn(Line) -> Int }

fn price(line: Line) -> Int { line.price }
fn total(line: Line) -> Int { line.price * line.count }

fn main() {
  lines = [Line { name: "a", price: 1, count: 3 }, Line { name: "b", price: 5, count: 10 }]
  keys = [SortKey.by("price", price)]
  added = explain(lines, keys).add([Line { name: "c", price: 4, count: 2 }])
  column = Column { cell: total }
  Console.print(added.rows.map(line => "{line.name}={column.cell(line)}").join(" "))
}
END

# No claim about these keys can be proved, since each may panic or never end. The program makes
# every public call, so it's refused if any of them leaves its caller something to prove.
expect_release "value ascending: 1 true 0 | at 1 | 1 2 3 | 1 2 3 | 1 3" <<'END'
import local/howsorted { SortKey, explain }

data Row { value: Int }

fn value(row: Row) -> Int {
  var left = row.value
  while left != 1 { left = if left % 2 == 0 { left / 2 } else { 3 * left + 1 } }
  if row.value > 100 { panic("too large") }
  row.value
}

fn if_large(row: Row) -> Int? { if value(row) > 50 { row.value } else { none } }
fn is_in_lower_ten(a: Row, b: Row) -> Bool { value(a) / 10 < value(b) / 10 }
fn is_blank(row: Row) -> Bool { value(row) == 0 }
fn listed(rows: [Row]) -> Text { rows.map(row => "{row.value}").join(" ") }

fn main() {
  rows = [Row { value: 1 }, Row { value: 3 }]
  item = Row { value: 2 }
  keys = [
    SortKey.by("value", value),
    SortKey.by_optional("if large", if_large),
    SortKey.new("tens", is_in_lower_ten, is_blank),
  ]

  found = explain(rows, keys, max_strays: 1, max_chains: 10, first_key: "value")
  chain = found.chains[0]
  answers = [
    "{chain}: {chain.decided()} {chain.is_exact()} {chain.stray_count()}",
    if found.place(item) is :at(index) { "at {index}" } else { "in doubt" },
    listed(found.add([item]).rows),
    listed(found.add_guessing([item], chain: 0).rows),
    listed(found.sorted(chain, rows.reversed())),
  ]

  Console.print(answers.join(" | "))
}
END

# Its only key is a comparator that may panic, and that isn't a consistent order.
expect_release "at 2" <<'END'
import local/howsorted { SortKey, explain }

fn is_smaller(a: Int, b: Int) -> Bool { a / b <= 0 }

fn main() {
  rows = [1, 2]
  keys = [SortKey.new("size", is_smaller)]
  if explain(rows, keys).place(3) is :at(index) { Console.print("at {index}") }
}
END

# A program can still have a rule proved for its own rows.
expect_release "1: Ink Oils Torts" <<'END'
import local/howsorted { Addition, ContradictoryKey, SortKey, explain }

data Book { title: Text, year: Int? }

fn title(book: Book) -> Str { book.title }
fn year(book: Book) -> Int? { book.year }

fn keys() -> List<SortKey<Book>> { [SortKey.by("title", title), SortKey.by_optional("year", year)] }

fn chain_count(books: [Book]) -> Int {
  // This needs the keys to be consistent.
  claim never fails ContradictoryKey

  book_keys = keys()
  explain(books, book_keys).chains.size
}

fn shelve(books: [Book], batch: [Book]) -> Addition<Book> {
  // Each new book is where the report says that it is.
  claim if succeeds {
    result.report.size == batch.size and every row in 0..batch.size {
      if result.report[row].position is some(at) {
        at < result.rows.size and result.rows[at] == batch[row]
      }
    }
  }

  book_keys = keys()
  explain(books, book_keys).add(batch)
}

fn main() {
  books = [Book { title: "Ink", year: none }, Book { title: "Torts", year: none }]
  added = shelve(books, [Book { title: "Oils", year: 2001 }])
  Console.print("{chain_count(books)}: {added.rows.map(book => book.title).join(" ")}")
}
END
