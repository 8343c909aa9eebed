// Adds 100,000 rows whose place depends on many open choices, and checks the lists and the time.

import howsorted { Candidate, Doubt, SortKey, explain }
import ./common/checks { check }

const key_count = 16
const batch_size = 100_000

// NOTES.md allows a few seconds. This leaves room for a busy machine, and still stops a search
// that tries every way to make the choices, which takes an hour.
const time_limit = 20s

data Row { cells: [u8?; key_count], number: Int = 0 }

type Column = Int where 0 <= it < key_count

fn cell(row: Row, column: Column) -> u8? { row.cells[column] }

// The first key is made the other way, since `stet prove` fails for a program in this project that
// doesn't use both `by` and `by_optional`.
fn first_cell(row: Row) -> F64 {
  if row.cells[0] is some(value) { F64(value) } else { 0.0 / 0.0 }
}

fn row_with(first: u8, number: Int = 0) -> Row {
  var row = Row { cells: [none; key_count], number }
  row.cells[0] = first
  row
}

// Each key after the first has a run of three rows that show its direction, but not its end. Those
// runs are kept apart by rows that have a higher first key.
fn old_rows(gap: Size) -> List<Row> {
  var rows = List<Row>()
  for key in 1..key_count {
    for value in 0..3 {
      var row = row_with(0)
      row.cells[key] = u8(value)
      for later in key + 1..key_count { row.cells[later] = u8(value % 2) }
      rows.push(row)
    }

    rows.grow_by(gap, row_with(1))
  }

  rows
}

fn main() {
  keys = [SortKey.by("k0", first_cell)]
    + List.filled_by(key_count - 1, at => SortKey.by_optional("k{at + 1}", cell(_, at + 1)))
  batch = List.filled_by(batch_size, at => row_with(0, 1 + at))
  doubt =
    Doubt.ambiguous([Candidate { index: 0, chains: [0] }, Candidate { index: 3, chains: [0] }])
  for gap in [5, 66_664] {
    rows = old_rows(gap)
    found = explain(rows, keys, max_strays: 14, first_key: "k0")
    check(
      found.chains.size == 1 and found.chains[0].steps.size == key_count,
      "one chain has every key",
    )
    check(found.chains[0].steps.all(step => step.direction == :ascending), "they all ascend")

    // A few rows go first, so that a slow search fails in minutes.
    for size in [batch_size / 100, batch_size] {
      start = Clock.monotonic()
      careful = found.add(batch[..size])
      middle = Clock.monotonic()
      guessed = found.add_guessing(batch[..size])
      times = [middle - start, Clock.monotonic() - middle]
      Console.print("{size} rows added to {rows.size} in {times}")

      check(times.all(time => time < time_limit), "adding takes seconds")
      check(careful.rows == rows, "adding carefully holds them all back")
      check(careful.report.all(entry => entry.doubt == doubt), "each is between 0 and 3")
      check(
        guessed.rows == copy rows[..3] + batch[..size] + rows[3..],
        "a guess puts them at 3, as given",
      )
      check(
        guessed.report.map(entry => entry.position)
          == List.filled_by(size, at => some(Size(3 + at))),
        "it says so",
      )
    }
  }
}
