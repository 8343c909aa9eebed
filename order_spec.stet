// The order that a chain puts rows in, in the terms that the claims use. None of it runs.

import ./chain { Step, Verdict, judge }
import ./sort_key { SortKey, is_consistent, relation, relation_is_an_order }

pub spec fn are_consistent<Row>(keys: [SortKey<Row>]) -> Bool {
  every key in keys { is_consistent(key) }
}

// Where `a` belongs beside `b`, according to the first step that doesn't tie them.
pub spec fn verdict<Row>(steps: [Step], keys: [SortKey<Row>], a: Row, b: Row) -> Verdict {
  last = steps.last() else return :tied
  earlier = verdict(steps[..steps.size - 1], keys, a, b)
  if earlier == :tied { step_verdict(last, keys, a, b) } else { earlier }
}

pub spec fn step_verdict<Row>(step: Step, keys: [SortKey<Row>], a: Row, b: Row) -> Verdict {
  if step.key >= keys.size { return :tied }
  judge(relation(keys[step.key], a, b), step.direction, step.missing)
}

// The steps name the caller's keys, each decides a pair of these rows, and every pair of neighbors
// is in order, except for exactly those that are listed as strays.
pub spec fn explains<Row>(steps: [Step], keys: [SortKey<Row>], rows: [Row]) -> Bool {
  (every step in steps { step.key < keys.size and keys[step.key].name == step.name })
    and (every at in 0..steps.size { decides_a_pair(steps[..at], steps[at], keys, rows) })
    and every pair in 0..rows.size - 1 {
      is_reported(steps, pair, verdict(steps, keys, rows[pair], rows[pair + 1]))
    }
}

pub spec fn decides_a_pair<Row>(
  earlier: [Step],
  step: Step,
  keys: [SortKey<Row>],
  rows: [Row],
) -> Bool {
  any pair in 0..rows.size - 1 {
    verdict(earlier, keys, rows[pair], rows[pair + 1]) == :tied
      and step_verdict(step, keys, rows[pair], rows[pair + 1]) == :before
  }
}

pub spec fn is_reported(steps: [Step], pair: Int, said: Verdict) -> Bool {
  said != :unsettled
    and (said == :after) == any step in steps {
      any stray in step.strays { stray == pair }
    }
}

pub spec fn has_no_strays(steps: [Step]) -> Bool {
  every step in steps { step.strays.size == 0 }
}

// The steps can compare any two of the rows, their order is one that a sort can use, and a stable
// sort by it has only one possible result, which is the rows as they are.
pub spec fn reproduces<Row>(steps: [Step], keys: [SortKey<Row>], rows: [Row]) -> Bool {
  settles_all(steps, keys, rows)
    and is_strict_weak_order(rows, (a, b) => verdict(steps, keys, a, b) == :before)
    and every in_order: List<Row> {
      if is_stable_sort(in_order, rows, steps, keys) { identical(in_order, rows) }
    }
}

// No two of the rows need a choice that the steps leave open.
spec fn settles_all<Row>(steps: [Step], keys: [SortKey<Row>], rows: [Row]) -> Bool {
  every a in rows {
    every b in rows { verdict(steps, keys, a, b) != :unsettled }
  }
}

// It has the same rows, in the steps' order, and those that tie are in the order that they had.
spec fn is_stable_sort<Row>(
  in_order: [Row],
  rows: [Row],
  steps: [Step],
  keys: [SortKey<Row>],
) -> Bool {
  in_order.sorted((a, b) => verdict(steps, keys, a, b) == :before)
    and keeps_ties(in_order, rows, (a, b) => verdict(steps, keys, a, b) == :before)
}

pub proof fn later_steps_only_break_ties<Row>(
  steps: [Step],
  count: Int,
  keys: [SortKey<Row>],
  a: Row,
  b: Row,
) {
  require 0 <= count <= steps.size
  claim if verdict(steps[..count], keys, a, b) != :tied {
    verdict(steps, keys, a, b) == verdict(steps[..count], keys, a, b)
  }

  if count < steps.size {
    later_steps_only_break_ties(steps[..steps.size - 1], count, keys, a, b)
  }
}

pub spec fn is_in_order(said: Verdict) -> Bool { said == :before or said == :tied }

// Every pair of neighbors is in order.
pub spec fn is_run<Row>(steps: [Step], keys: [SortKey<Row>], rows: [Row]) -> Bool {
  every pair in 0..rows.size - 1 {
    is_in_order(verdict(steps, keys, rows[pair], rows[pair + 1]))
  }
}

pub spec fn opposite(said: Verdict) -> Verdict {
  match said {
    :before => :after
    :after => :before
    :tied | :unsettled => said
  }
}

// If a and b are in order, and b and c are, then so are a and c, which only tie if all three do.
pub spec fn is_transitive(a_b: Verdict, b_c: Verdict, a_c: Verdict) -> Bool {
  not is_in_order(a_b) or not is_in_order(b_c) or a_c == if a_b == :tied { b_c } else { a_b }
}

pub proof fn verdict_reverses<Row>(steps: [Step], keys: [SortKey<Row>], a: Row, b: Row) {
  require are_consistent(keys)
  claim verdict(steps, keys, b, a) == opposite(verdict(steps, keys, a, b))

  if steps.last() is some(last) {
    verdict_reverses(steps[..steps.size - 1], keys, a, b)

    // If the earlier steps tie the rows, the last one reverses by itself.
    step_is_an_order(last, keys, a, b, b)
  }
}

pub proof fn verdict_is_transitive<Row>(
  steps: [Step],
  keys: [SortKey<Row>],
  a: Row,
  b: Row,
  c: Row,
) {
  require are_consistent(keys)
  claim is_transitive(
    verdict(steps, keys, a, b),
    verdict(steps, keys, b, c),
    verdict(steps, keys, a, c),
  )

  if steps.last() is some(last) {
    verdict_is_transitive(steps[..steps.size - 1], keys, a, b, c)
  }
}

proof fn step_is_an_order<Row>(step: Step, keys: [SortKey<Row>], a: Row, b: Row, c: Row) {
  require are_consistent(keys)
  claim step_verdict(step, keys, b, a) == opposite(step_verdict(step, keys, a, b))
  claim is_transitive(
    step_verdict(step, keys, a, b),
    step_verdict(step, keys, b, c),
    step_verdict(step, keys, a, c),
  )

  if step.key < keys.size {
    // A step only gives its key's order a direction and an end.
    relation_is_an_order(keys[step.key], a, b, c)
  }
}

// In a run, such as a list that an exact chain explains, any two rows are in order, and not just
// neighbors.
pub proof fn run_orders_any_two_rows<Row>(
  steps: [Step],
  keys: [SortKey<Row>],
  rows: [Row],
  low: Int,
  high: Int,
) {
  require are_consistent(keys), is_run(steps, keys, rows)
  require 0 <= low <= high < rows.size
  claim is_in_order(verdict(steps, keys, rows[low], rows[high]))
  claim verdict(steps, keys, rows[high], rows[low]) is :after | :tied

  verdict_reverses(steps, keys, rows[low], rows[high])
  if low < high {
    pair = high - 1
    run_orders_any_two_rows(steps, keys, rows, low, pair)
    verdict_is_transitive(steps, keys, rows[low], rows[pair], rows[high])
  }
}

proof fn run_is_sorted<Row>(steps: [Step], keys: [SortKey<Row>], rows: [Row]) {
  require are_consistent(keys), is_run(steps, keys, rows)
  claim settles_all(steps, keys, rows)
  claim rows.sorted((a, b) => verdict(steps, keys, a, b) == :before)

  prove every i in 0..rows.size {
    every j in 0..rows.size {
      verdict(steps, keys, rows[i], rows[j]) != :unsettled
        and (i < j or verdict(steps, keys, rows[i], rows[j]) != :before)
    }
  } by {
    run_orders_any_two_rows(steps, keys, rows, min(i, j), max(i, j))
  }
}

proof fn settled_order_is_valid<Row>(steps: [Step], keys: [SortKey<Row>], rows: [Row]) {
  require are_consistent(keys), settles_all(steps, keys, rows)
  claim is_strict_weak_order(rows, (a, b) => verdict(steps, keys, a, b) == :before)

  prove every a in rows {
    every b in rows {
      verdict(steps, keys, b, a) == opposite(verdict(steps, keys, a, b))
    }
  } by {
    verdict_reverses(steps, keys, a, b)
  }

  prove every a in rows {
    every b in rows {
      every c in rows {
        verdict(steps, keys, a, c) != :before
          or verdict(steps, keys, a, b) == :before
          or verdict(steps, keys, b, c) == :before
      }
    }
  } by {
    verdict_is_transitive(steps, keys, b, a, c)
  }
}

// A run is a stable sort of itself, and under a valid order a list has only one.
pub proof fn run_is_reproduced<Row>(steps: [Step], keys: [SortKey<Row>], rows: [Row]) {
  require are_consistent(keys), is_run(steps, keys, rows)
  claim reproduces(steps, keys, rows)

  run_is_sorted(steps, keys, rows)
  settled_order_is_valid(steps, keys, rows)
}
