// The order that a guide puts rows in, in the terms that the claims use. None of it runs.

import ./chain { Verdict, Way, judge, reading_steps }
import ./guide { Guide }
import ./order_spec { are_consistent, is_transitive, opposite, verdict }
import ./placing/placement_spec
import ./sort_key { SortKey, relation, relation_is_an_order }

// Where `a` belongs beside `b`. The open choices are all made one way, or for none, are left open.
pub spec fn guide_verdict<Row>(
  guide: Guide,
  way: Way?,
  keys: [SortKey<Row>],
  a: Row,
  b: Row,
) -> Verdict {
  match guide {
    :chain(chain) if way is some(made) => verdict(reading_steps(chain.steps, made), keys, a, b)
    :chain(chain) => verdict(chain.steps, keys, a, b)
    :named_key(key) if key < keys.size =>
      judge(relation(keys[key], a, b), way?.direction, way?.missing)
    :named_key(_) | :order_given => :tied
  }
}

pub proof fn guide_is_an_order<Row>(
  guide: Guide,
  way: Way,
  keys: [SortKey<Row>],
  a: Row,
  b: Row,
  c: Row,
) {
  require are_consistent(keys)

  spec a_b = guide_verdict(guide, way, keys, a, b)
  claim guide_verdict(guide, way, keys, b, a) == opposite(a_b)
  claim is_transitive(
    a_b,
    guide_verdict(guide, way, keys, b, c),
    guide_verdict(guide, way, keys, a, c),
  )

  if guide is :chain(chain) {
    order_spec.verdict_reverses(reading_steps(chain.steps, way), keys, a, b)
    order_spec.verdict_is_transitive(reading_steps(chain.steps, way), keys, a, b, c)
  }

  if guide is :named_key(key) and key < keys.size {
    // A consistent key is an order when it ascends.
    relation_is_an_order(keys[key], a, b, c)

    // It is when it descends too.
    relation_is_an_order(keys[key], c, b, a)
  }
}

// If the usual and the opposite way agree about two rows, their order needs no open choice.
pub proof fn two_ways_are_enough<Row>(guide: Guide, keys: [SortKey<Row>], a: Row, b: Row) {
  spec usual = guide_verdict(guide, Way.usual, keys, a, b)
  claim if usual == guide_verdict(guide, Way.opposite, keys, a, b) {
    guide_verdict(guide, none, keys, a, b) == usual
  }

  claim (usual == :tied) == (guide_verdict(guide, Way.opposite, keys, a, b) == :tied)

  if guide is :chain(chain) {
    placement_spec.two_readings_are_enough(chain.steps, keys, a, b)
  }
}
