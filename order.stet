// The order that a chain puts rows in, in the terms that the claims use. None of it runs.

import ./chain { Step, Verdict, judge }
import ./sort_key { SortKey, is_consistent, relation }

pub spec fn are_consistent<Row>(keys: [SortKey<Row>]) -> Bool {
  every key in keys { is_consistent(key) }
}

// Where `a` belongs beside `b`, according to the first step that doesn't tie them.
pub spec fn verdict<Row>(steps: [Step], keys: [SortKey<Row>], a: Row, b: Row) -> Verdict {
  last = steps.last() else return :tied
  earlier = verdict(steps[..steps.size - 1], keys, a, b)
  if earlier == :tied { step_verdict(last, keys, a, b) } else { earlier }
}

pub spec fn step_verdict<Row>(step: Step, keys: [SortKey<Row>], a: Row, b: Row) -> Verdict {
  if step.key >= keys.size { return :tied }
  judge(relation(keys[step.key], a, b), step.direction, step.missing)
}

pub proof fn later_steps_only_break_ties<Row>(
  steps: [Step],
  count: Int,
  keys: [SortKey<Row>],
  a: Row,
  b: Row,
) {
  require 0 <= count <= steps.size
  claim if verdict(steps[..count], keys, a, b) != :tied {
    verdict(steps, keys, a, b) == verdict(steps[..count], keys, a, b)
  }

  if count < steps.size {
    later_steps_only_break_ties(steps[..steps.size - 1], count, keys, a, b)
  }
}
