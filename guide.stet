// Puts a batch's rows in order among themselves, whether or not the list has a chain.

import ./batch_spec { is_order_of }
import ./chain { Chain, Way, judge, reading_steps }
import ./guide_spec { guide_verdict }
import ./order_spec { later_steps_only_break_ties, verdict }
import ./sort_key { ContradictoryKey, SortKey, relate }

// What the new rows are ordered by.
pub type Guide =
  | chain(read Chain)
  // An empty list is sorted by the key at this position, which was named as the first. It shows no
  // direction and no end for it.
  | named_key(Size)
  // Nothing shows an order, so all of the rows tie.
  | order_given

// Whether the guide puts `a` strictly before `b`, if its open choices are all made this way.
pub fn Guide.precedes<Row>(self, way: Way, keys: [SortKey<Row>], a: Row, b: Row) -> Bool
    fails ContradictoryKey {
  spec said = guide_verdict(self, way, keys, a, b)
  claim if succeeds { said != :unsettled and result == (said == :before) }

  match self {
    :chain(chain) => reading_precedes(chain, way, keys, a, b)
    :named_key(key) => judge(relate(keys[key], a, b), way.direction, way.missing) == :before
    :order_given => false
  }
}

fn reading_precedes<Row>(chain: Chain, way: Way, keys: [SortKey<Row>], a: Row, b: Row) -> Bool
    fails ContradictoryKey {
  spec reading = reading_steps(chain.steps, way)
  claim if succeeds {
    verdict(reading, keys, a, b) != :unsettled
      and result == (verdict(reading, keys, a, b) == :before)
  }

  for at, step in chain.steps {
    invariant verdict(reading[..at], keys, a, b) == :tied

    proof later_steps_only_break_ties(reading, at + 1, keys, a, b)
    relation = relate(keys[step.key], a, b)
    if relation == :tie { continue }
    return judge(relation, step.direction else way.direction, step.missing else way.missing)
      == :before
  }

  false
}

// Returns each position in the batch, stably sorted by the guide, read the usual way.
pub fn Guide.order_of<Row>(self, keys: [SortKey<Row>], new_rows: [Row]) -> List<Size>
    fails ContradictoryKey {
  // The order is only tested, since the prover can't follow a sort whose comparison can fail.
  claim if succeeds { is_order_of(result, new_rows.size) }

  new_rows.sorted_indexes((a, b) => @precedes(:usual, keys, a, b)).map(row => Size(row))
}
