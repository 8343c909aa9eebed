// Explains tables of a million rows that have thousands of chains, and checks how long each takes.

import howsorted { Chain, SortKey, TooManyChains, explain }
import ./common/checks { check }
import ./common/orders { Order, order_keys, order_of }

const row_count = 1_000_000
const time_limit = 10s

// With these bounds, no key can panic.
type Count = Int where it > 0
type Column = Int where 0 <= it < 64

// Except in the table of orders, each row is just its number, from which the keys work out their
// values.
fn number(row: Int) -> Int { row }
fn period(row: Int, length: Count) -> Int { row / length }

fn rare_flag(row: Int, flag: Column) -> Int {
  if row % 500_000 == 100_007 + 10_000 * flag { 1 } else { 0 }
}

// One of five values, which has nothing to do with the row's number, or with another column's.
fn scrambled(row: Int, column: Column) -> Int {
  var bits = u64.wrap(row) *% 64 +% u64(column)
  for _ in 0..2 {
    bits = bits *% 0x9e37_79b9_7f4a_7c15
    bits ^= bits >> 32
  }

  Int(bits % 5)
}

fn unrelated_keys(count: Size) -> List<SortKey<Int>> {
  List.filled_by(count, at => SortKey.by("unrelated {at}", scrambled(_, at)))
}

fn scrambled_order(order: Order, column: Column) -> Int { scrambled(order.number, column) }

fn unrelated_order_keys(count: Size) -> List<SortKey<Order>> {
  List.filled_by(count, at => SortKey.by("unrelated {at}", scrambled_order(_, at)))
}

fn staff_keys(flag_count: Size) -> List<SortKey<Int>> {
  [SortKey.by("department", period(_, 50_000)), SortKey.by("number", number)]
    + List.filled_by(flag_count, at => SortKey.by("flag {at}", rare_flag(_, at)))
}

// Returns none if there are too many chains.
fn chains_in_time<Row>(
  shape: Str,
  rows: [Row],
  keys: [SortKey<Row>],
  max_strays: Size = 0,
  first_key: Str? = none,
) -> List<Chain>? {
  start = Clock.monotonic()
  chains: List<Chain>? = some(
    explain(rows, keys, max_strays, first_key: first_key).chains
  ) catch TooManyChains(_) {
    none
  }

  time = Clock.monotonic() - start
  outcome = if chains is some(found) { "{found.size} chains" } else { "refused" }
  Console.print("{shape}: {outcome} in {time}")
  check(time < time_limit, "it takes under {time_limit}")
  chains
}

fn main() {
  numbers = List.filled_by(row_count, at => Int(at))
  orders = List.filled_by(row_count, order_of)

  staff = chains_in_time("five rare flags", numbers, staff_keys(5), 10, "department") else []
  check(staff.size == 6331, "there are 6,331 chains")
  check("{staff[0]}" == "department ascending, then number ascending", "the plainest is first")
  check(chains_in_time("keys that rise together", orders, order_keys()) is none, "it's refused")

  // Each of these has many chains for another reason: its keys can come in any order, or any of
  // them can be left out, or any few can use up the strays. Real tables have other columns too.
  lengths = [2, 3, 5, 7, 11, 13, 17, 19]
  totals = lengths.map(length => SortKey.by("total {length}", period(_, length)))
  periods = List.filled_by(13, at => SortKey.by("period {at}", period(_, 2 << at)))
  for others in [unrelated_keys(0), unrelated_keys(5)] {
    Console.print("With {others.size} unrelated keys:")
    _ = chains_in_time("  thirty rare flags", numbers, staff_keys(30) + others, 4, "department")
    _ = chains_in_time("  nested periods", numbers, copy periods + others)
    _ = chains_in_time("  running totals", numbers, copy totals + others)
  }

  _ = chains_in_time("a wide table of orders", orders, order_keys() + unrelated_order_keys(10))
}
