// Names the first of a dozen keys that rise together over a million orders, and adds 100,000 more.

import howsorted { SortKey, explain }

const row_count = 1_000_000
const batch_size = 100_000
const milestone_count = 10

// This leaves room for a busy machine. Searching the other keys' millions of chains would take far
// longer.
const time_limit = 20s

data Order { number: Int, day: Int? }

fn number(order: Order) -> Int { order.number }
fn day(order: Order) -> Int? { order.day }

fn is_after(order: Order, milestone: Int) -> Bool {
  order.day is some(placed) and placed > milestone
}

fn order_of(at: Int) -> Order { Order { number: at, day: at / 1000 } }

fn check(is_met: Bool, rule: Str) {
  if not is_met { panic("expected that {rule}") }
}

fn main() {
  milestones = List.filled_by(milestone_count, at => SortKey.by("after {at}", is_after(_, 80 * at)))
  keys = milestones + [SortKey.by_optional("day", day), SortKey.by("number", number)]
  rows = List.filled_by(row_count, order_of)

  // They're given newest first, and one in ten is backdated.
  batch = List.filled_by(batch_size, at => {
    order = order_of(row_count + batch_size - 1 - at)
    if at % 10 == 0 { Order { ..order, day: at % 1000 } } else { order }
  })

  start = Clock.monotonic()
  found = explain(rows, keys, max_chains: none, first_key: "number")
  middle = Clock.monotonic()
  added = found.add(batch)
  times = [middle - start, Clock.monotonic() - middle]
  Console.print("explained and added in {times}")

  check(times.all(time => time < time_limit), "it takes seconds")
  check(found.chains.map(chain => "{chain}") == ["number ascending"], "there's one chain")
  check(added.rows == rows + batch.reversed(), "every order is added, by its number")
  check(found.add_guessing(batch).rows == added.rows, "a guess gives the same list")
}
