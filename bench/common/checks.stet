// How a benchmark fails.

pub fn check(is_met: Bool, rule: Str) {
  if not is_met { panic("expected that {rule}") }
}
