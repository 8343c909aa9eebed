#!/bin/sh
# Releases programs whose keys nothing can be proved about, and one that claims rules of its own.
. test/common/releasing.sh

# No claim about these keys can be proved, since each may panic or never end. The program makes
# every public call, so it's refused if any of them leaves its caller something to prove.
expect_release "value ascending: 1 true 0 | at 1 | 1 2 3 | 1 2 3 | 1 3" <<'END'
import local/howsorted { SortKey, explain }

data Row { value: Int }

fn value(row: Row) -> Int {
  var left = row.value
  while left != 1 { left = if left % 2 == 0 { left / 2 } else { 3 * left + 1 } }
  if row.value > 100 { panic("too large") }
  row.value
}

fn if_large(row: Row) -> Int? { if value(row) > 50 { row.value } else { none } }
fn is_in_lower_ten(a: Row, b: Row) -> Bool { value(a) / 10 < value(b) / 10 }
fn is_blank(row: Row) -> Bool { value(row) == 0 }
fn listed(rows: [Row]) -> Text { rows.map(row => "{row.value}").join(" ") }

fn main() {
  rows = [Row { value: 1 }, Row { value: 3 }]
  item = Row { value: 2 }
  keys = [
    SortKey.by("value", value),
    SortKey.by_optional("if large", if_large),
    SortKey.new("tens", is_in_lower_ten, is_blank),
  ]

  found = explain(rows, keys, max_strays: 1, max_chains: 10, first_key: "value")
  chain = found.chains[0]
  answers = [
    "{chain}: {chain.decided()} {chain.is_exact()} {chain.stray_count()}",
    if found.place(item) is :at(index) { "at {index}" } else { "in doubt" },
    listed(found.add([item]).rows),
    listed(found.add_guessing([item], chain: 0).rows),
    listed(found.sorted(chain, rows.reversed())),
  ]

  Console.print(answers.join(" | "))
}
END

# Its only key is a comparator that may panic, and that isn't a consistent order.
expect_release "at 2" <<'END'
import local/howsorted { SortKey, explain }

fn is_smaller(a: Int, b: Int) -> Bool { a / b <= 0 }

fn main() {
  rows = [1, 2]
  keys = [SortKey.new("size", is_smaller)]
  if explain(rows, keys).place(3) is :at(index) { Console.print("at {index}") }
}
END

# A program can still have a rule proved for its own rows.
expect_release "1: Ink Oils Torts" <<'END'
import local/howsorted { Addition, ContradictoryKey, SortKey, explain }

data Book { title: Text, year: Int? }

fn title(book: Book) -> Str { book.title }
fn year(book: Book) -> Int? { book.year }

fn keys() -> List<SortKey<Book>> { [SortKey.by("title", title), SortKey.by_optional("year", year)] }

fn chain_count(books: [Book]) -> Int {
  // This needs the keys to be consistent.
  claim never fails ContradictoryKey

  book_keys = keys()
  explain(books, book_keys).chains.size
}

fn shelve(books: [Book], batch: [Book]) -> Addition<Book> {
  // Each new book is where the report says that it is.
  claim if succeeds {
    result.report.size == batch.size and every row in 0..batch.size {
      if result.report[row].position is some(at) {
        at < result.rows.size and result.rows[at] == batch[row]
      }
    }
  }

  book_keys = keys()
  explain(books, book_keys).add(batch)
}

fn main() {
  books = [Book { title: "Ink", year: none }, Book { title: "Torts", year: none }]
  added = shelve(books, [Book { title: "Oils", year: 2001 }])
  Console.print("{chain_count(books)}: {added.rows.map(book => book.title).join(" ")}")
}
END
