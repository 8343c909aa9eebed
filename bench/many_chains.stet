// Explains tables of a million rows that have thousands of chains, and checks how long each takes.

import howsorted { Chain, SortKey, TooManyChains, explain }

const row_count = 1_000_000
const time_limit = 10s

// Each row is just its number, from which the keys work out their values.
fn number(row: Int) -> Int { row }
fn period(row: Int, length: Int) -> Int { row / length }
fn is_after(row: Int, day: Int) -> Bool { row / 1000 > day }

fn rare_flag(row: Int, flag: Int) -> Int {
  if row % 500_000 == 100_007 + 10_000 * flag { 1 } else { 0 }
}

fn order_keys() -> List<SortKey<Int>> {
  List.filled_by(10, at => SortKey.by("after {at}", is_after(_, 80 * at)))
    + [SortKey.by("day", period(_, 1000)), SortKey.by("number", number)]
}

fn staff_keys(flag_count: Size) -> List<SortKey<Int>> {
  [SortKey.by("department", period(_, 50_000)), SortKey.by("number", number)]
    + List.filled_by(flag_count, at => SortKey.by("flag {at}", rare_flag(_, at)))
}

fn check(is_met: Bool, rule: Str) {
  if not is_met { panic("expected that {rule}") }
}

// Returns none if there are too many chains.
fn chains_in_time(
  shape: Str,
  keys: [SortKey<Int>],
  max_strays: Size = 0,
  first_key: Str? = none,
) -> List<Chain>? {
  rows = List.filled_by(row_count, at => Int(at))
  start = Clock.monotonic()
  chains: List<Chain>? = some(
    explain(rows, keys, max_strays, first_key: first_key).chains
  ) catch TooManyChains(_) {
    none
  }

  time = Clock.monotonic() - start
  outcome = if chains is some(found) { "{found.size} chains" } else { "refused" }
  Console.print("{shape}: {outcome} in {time}")
  check(time < time_limit, "it takes under {time_limit}")
  chains
}

fn main() {
  staff = chains_in_time("five rare flags", staff_keys(5), 10, "department") else []
  check(staff.size == 6331, "there are 6,331 chains")
  check("{staff[0]}" == "department ascending, then number ascending", "the plainest is first")
  check(chains_in_time("keys that rise together", order_keys()) is none, "it's refused")
}
