// Adds 100,000 rows to a million, both ways, and checks the new lists and how long they take.

import howsorted { Addition, SortKey, explain }
import random
import ./common/checks { check }

const row_count = 1_000_000
const batch_size = 100_000
const max_strays = 15

// NOTES.md allows a few seconds. This leaves room for a busy machine, and still stops a search
// that reads every row, or a comparison of every two new rows, which take minutes.
const time_limit = 20s

// The three keys rise together, so there are three chains. A new row's number is negative.
data Row { code: Text, serial: Int, rank: Int?, number: Int }

fn code(row: Row) -> Str { row.code }
fn serial(row: Row) -> Int { row.serial }
fn rank(row: Row) -> Int? { row.rank }

fn row_of(value: Int, number: Int) -> Row {
  Row { code: "item {value.zero_pad(9)}", serial: value, rank: -value, number }
}

type Table = exact | moved_rows | overlapping_runs
type Batch = scattered | at_one_index | disputed | with_missing_values

fn old_rows(kind: Table) -> List<Row> {
  var rng = random.new(1), values = List.filled_by(row_count, at => 10 * at)
  match kind {
    :exact => {}
    :moved_rows => for _ in 0..max_strays {
      value = values.remove(rng.below(values.size))
      values.insert(rng.below(values.size), value)
    }
    :overlapping_runs => values.sort_by(value => value / 10 % (max_strays + 1))
  }

  List.filled_by(row_count, at => row_of(values[at], at))
}

fn new_rows(kind: Batch) -> List<Row> {
  var rng = random.new(2)
  List.filled_by(batch_size, at => {
    within = rng.below(10 * row_count)
    beyond = 10 * row_count + within
    match kind {
      :scattered => row_of(within, -1 - at)
      :at_one_index => row_of(beyond, -1 - at)
      :disputed => Row { ..row_of(beyond, -1 - at), serial: 10 * row_count + batch_size - at }
      :with_missing_values => Row { ..row_of(within, -1 - at), rank: none }
    }
  })
}

fn keeps_every_row(rows: [Row], batch: [Row], added: Addition<Row>) -> Bool {
  var count = 0
  for at, entry in added.report {
    position = entry.position else continue
    if added.rows[position] != batch[at] { return false }
    count += 1
  }

  added.rows.size == rows.size + count and added.rows.filter(row => row.number >= 0) == rows
}

fn stray_count(rows: [Row]) -> Int {
  var count = 0
  for at in 1..rows.size {
    if rows[at - 1].serial > rows[at].serial { count += 1 }
  }

  count
}

fn main() {
  keys = [SortKey.by("code", code), SortKey.by("serial", serial), SortKey.by_optional("rank", rank)]
  for table_kind in Table.all {
    rows = old_rows(table_kind)
    found = explain(rows, keys, max_strays)
    check(found.chains.size == 3, "each key makes a chain")

    for batch_kind in Batch.all {
      batch = new_rows(batch_kind)
      start = Clock.monotonic()
      careful = found.add(batch)
      middle = Clock.monotonic()
      guessed = found.add_guessing(batch)
      times = [middle - start, Clock.monotonic() - middle]
      added_count = careful.rows.size - rows.size
      Console.print("{table_kind}, {batch_kind}: {added_count} added carefully, {times}")

      check(times.all(time => time < time_limit), "adding takes seconds")
      check(keeps_every_row(rows, batch, careful), "adding carefully keeps every row")
      check(keeps_every_row(rows, batch, guessed), "a guess keeps every row")
      check(guessed.rows.size == row_count + batch_size, "a guess holds nothing back")
      check(stray_count(careful.rows) == stray_count(rows), "there's no new stray")

      sure =
        guessed.rows.filter(row => row.number >= 0 or guessed.report[-1 - row.number].doubt is none)
      check(sure == careful.rows, "a guess only adds the rows with doubts")
      match batch_kind {
        :scattered => check(added_count > batch_size / 2, "most rows have no doubt")
        :at_one_index => check(added_count == batch_size, "no row has a doubt")
        :disputed | :with_missing_values => check(added_count == 0, "every row has a doubt")
      }
    }
  }
}
