// The order that a chain puts rows in, in the terms that the claims use. None of it runs.

import ./chain { Step, Verdict, judge }
import ./sort_key { SortKey, is_consistent, relation }

pub spec fn are_consistent<Row>(keys: [SortKey<Row>]) -> Bool {
  every key in keys { is_consistent(key) }
}

// Where `a` belongs beside `b`, according to the first step that doesn't tie them.
pub spec fn verdict<Row>(steps: [Step], keys: [SortKey<Row>], a: Row, b: Row) -> Verdict {
  last = steps.last() else return :tied
  earlier = verdict(steps[..steps.size - 1], keys, a, b)
  if earlier == :tied { step_verdict(last, keys, a, b) } else { earlier }
}

pub spec fn step_verdict<Row>(step: Step, keys: [SortKey<Row>], a: Row, b: Row) -> Verdict {
  if step.key >= keys.size { return :tied }
  judge(relation(keys[step.key], a, b), step.direction, step.missing)
}

// The steps name the caller's keys, each decides a pair of these rows, and every pair of neighbors
// is in order, except for exactly those that are listed as strays.
pub spec fn explains<Row>(steps: [Step], keys: [SortKey<Row>], rows: [Row]) -> Bool {
  (every step in steps { step.key < keys.size and keys[step.key].name == step.name })
    and (every at in 0..steps.size { decides_a_pair(steps[..at], steps[at], keys, rows) })
    and every pair in 0..rows.size - 1 {
      is_reported(steps, pair, verdict(steps, keys, rows[pair], rows[pair + 1]))
    }
}

pub spec fn decides_a_pair<Row>(
  earlier: [Step],
  step: Step,
  keys: [SortKey<Row>],
  rows: [Row],
) -> Bool {
  any pair in 0..rows.size - 1 {
    verdict(earlier, keys, rows[pair], rows[pair + 1]) == :tied
      and step_verdict(step, keys, rows[pair], rows[pair + 1]) == :before
  }
}

pub spec fn is_reported(steps: [Step], pair: Int, said: Verdict) -> Bool {
  said != :unsettled
    and (said == :after) == any step in steps {
      any stray in step.strays { stray == pair }
    }
}

pub proof fn later_steps_only_break_ties<Row>(
  steps: [Step],
  count: Int,
  keys: [SortKey<Row>],
  a: Row,
  b: Row,
) {
  require 0 <= count <= steps.size
  claim if verdict(steps[..count], keys, a, b) != :tied {
    verdict(steps, keys, a, b) == verdict(steps[..count], keys, a, b)
  }

  if count < steps.size {
    later_steps_only_break_ties(steps[..steps.size - 1], count, keys, a, b)
  }
}
