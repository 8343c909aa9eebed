// A chain of keys that explains a list's order, with the evidence for each key.

import ./order_spec {
  are_consistent, has_no_strays, later_steps_only_break_ties, step_verdict, verdict,
}
import ./sort_key { ContradictoryKey, Relation, SortKey, relate }

pub type Direction = ascending | descending

// The end of the list where missing values go, whichever way the other values run.
pub type End = first | last

// One key of a chain. Its evidence is about the pairs of neighboring rows that the keys before it
// left tied.
pub data Step {
  // The key's position in the caller's list of keys.
  key: Size,
  name: Text,
  // This is none if none of those pairs has two different values.
  direction: Direction?,
  // This is none if none of those pairs has a value beside a missing one.
  missing: End?,
  // How many of the pairs this key puts in the order that they're in.
  decided: Size,
  // The pairs where it goes backward. Pair n is rows n and n + 1.
  strays: List<Size>,
  // How many pairs it leaves tied.
  ties: Size,
}

pub spec fn is_open(step: Step) -> Bool { step.direction is none or step.missing is none }

Step is Shown {
  fn text(self) -> Text {
    var words = copy @name
    if @direction is some(direction) { words.add(" {direction}") }
    if @missing is some(end) { words.add(" (missing {end})") }
    words
  }
}

// Sorts by the first step's key, breaks its ties by the second's, and so on.
pub data Chain { steps: List<Step> }

// How many pairs of neighbors the chain puts in the order that they're in.
pub fn Chain.decided(self) -> Int { @steps.sum(step => step.decided) }

pub fn Chain.stray_count(self) -> Int { @steps.sum(step => step.strays.size) }

// Whether the chain never goes backward, so that a stable sort by it leaves the list unchanged.
pub fn Chain.is_exact(self) -> Bool {
  claim result == has_no_strays(@steps)

  @stray_count() == 0
}

// Two ways to make all of a chain's open choices at once. A guess makes them the usual way.
pub table Way | direction: Direction | missing: End {
  usual       | :ascending           | :last
  opposite    | :descending          | :first
}

// A reading is a chain with each of its open choices made. This one makes them all one way.
internal fn Chain.reading(self, way: Way) -> Chain {
  claim result.steps == reading_steps(@steps, way)

  Chain {
    steps: @steps.map(step => Step {
      ..step,
      direction: step.direction else way.direction,
      missing: step.missing else way.missing,
    }),
  }
}

pub spec fn reading_steps(steps: [Step], way: Way) -> [Step] {
  steps.map(step => Step {
    ..step,
    direction: step.direction else way.direction,
    missing: step.missing else way.missing,
  })
}

Chain is Shown {
  fn text(self) -> Text { @steps.map(step => "{step}").join(", then ") }
}

// The steps are exact, and `longer` continues them with a step that has strays.
pub spec fn is_exact_start(steps: [Step], longer: [Step]) -> Bool {
  has_no_strays(steps)
    and steps.is_prefix_of(longer)
    and steps.size < longer.size
    and longer[steps.size].strays.size > 0
}

// Whether the chain has a say in where an item belongs.
pub spec fn has_a_say(chain: Chain, chains: [Chain]) -> Bool {
  not any longer in chains { is_exact_start(chain.steps, longer.steps) }
}

// Returns, for each chain that's an exact start, the position of the first one that continues it.
pub fn find_continuations(chains: [Chain]) -> List<Size?> {
  claim result.size == chains.size
    and every at in 0..chains.size { (result[at] is none) == has_a_say(chains[at], chains) }

  var first_after = Map<List<Step>, Size>()
  for done, chain in chains {
    invariant every steps: List<Step> {
      first_after.has(steps) == any at in 0..done { is_exact_start(steps, chains[at].steps) }
    }

    if chain.steps.find_where(step => not step.strays.is_empty()) is some(count) {
      _ = first_after.get_or_insert(chain.steps[..count], done)
    }
  }

  chains.map(chain => if chain.is_exact() { first_after.get(chain.steps) } else { none })
}

// Where one row belongs beside another. It's unsettled if that depends on a direction or an end
// that the list didn't show.
pub type Verdict = before | tied | after | unsettled

pub table judge(relation: Relation, direction: Direction?, missing: End?) -> Verdict {
  :tie           | _                 | _            => :tied
  :rises         | some(:ascending)  | _            => :before
  :rises         | some(:descending) | _            => :after
  :falls         | some(:ascending)  | _            => :after
  :falls         | some(:descending) | _            => :before
  :missing_first | _                 | some(:first) => :before
  :missing_first | _                 | some(:last)  => :after
  :missing_last  | _                 | some(:first) => :after
  :missing_last  | _                 | some(:last)  => :before
  _              | _                 | _            => :unsettled
}

// Two rows can't be put in order without a direction or an end that a chain leaves open.
pub data Unsettled {
  // The position in the chain of the step that leaves it open.
  step: Size,
  name: Text,
}

Unsettled is Shown {
  fn text(self) -> Text {
    "the list doesn't show how the key \"{@name}\" orders these rows"
  }
}

// Whether the chain puts `a` strictly before `b`.
pub fn is_before<Row>(chain: Chain, keys: [SortKey<Row>], a: Row, b: Row) -> Bool
    fails ContradictoryKey | Unsettled {
  spec said = verdict(chain.steps, keys, a, b)
  claim if succeeds { said != :unsettled and result == (said == :before) }
  claim if fails Unsettled(open) {
    said == :unsettled
      and open.step < chain.steps.size
      and is_open(chain.steps[open.step])
      and verdict(chain.steps[..open.step], keys, a, b) == :tied
      and step_verdict(chain.steps[open.step], keys, a, b) == :unsettled
  }

  claim if are_consistent(keys) { never fails ContradictoryKey }

  for at, step in chain.steps {
    invariant verdict(chain.steps[..at], keys, a, b) == :tied

    // The first step that doesn't tie the rows has the last word.
    proof later_steps_only_break_ties(chain.steps, at + 1, keys, a, b)
    match judge(relate(keys[step.key], a, b), step.direction, step.missing) {
      :tied => {}
      :before => return true
      :after => return false
      :unsettled => fail Unsettled { step: at, name: step.name }
    }
  }

  false
}
