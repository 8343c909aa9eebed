// Names the first of a dozen keys that rise together over a million orders, and adds 100,000 more.

import howsorted { explain }
import ./common/checks { check }
import ./common/orders { Order, order_keys, order_of }

const row_count = 1_000_000
const batch_size = 100_000

// This leaves room for a busy machine. Searching the other keys' millions of chains would take far
// longer.
const time_limit = 20s

fn main() {
  keys = order_keys()
  rows = List.filled_by(row_count, order_of)

  // They're given newest first, and one in ten is backdated.
  batch = List.filled_by(batch_size, at => {
    order = order_of(row_count + batch_size - 1 - at)
    if at % 10 == 0 { Order { ..order, day: at % 1000 } } else { order }
  })

  start = Clock.monotonic()
  found = explain(rows, keys, max_chains: none, first_key: "number")
  middle = Clock.monotonic()
  added = found.add(batch)
  times = [middle - start, Clock.monotonic() - middle]
  Console.print("explained and added in {times}")

  check(times.all(time => time < time_limit), "it takes seconds")
  check(found.chains.map(chain => "{chain}") == ["number ascending"], "there's one chain")
  check(added.rows == rows + batch.reversed(), "every order is added, by its number")
  check(found.add_guessing(batch).rows == added.rows, "a guess gives the same list")
}
