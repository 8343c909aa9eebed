// Finds the chains that fit. It never sees the rows, only how each key relates their neighbors.

import ./chain { Chain, Direction, End, Step, judge }
import ./fit {
  backward_pairs, fits, has_true_evidence, is_column_of, pairs_with, tied_pairs, votes_add_up,
}
import ./sort_key { ContradictoryKey, Relation, SortKey, is_consistent, relate }

// What one key says about each pair of neighbors. Pair n is rows n and n + 1.
pub data Column { name: Text, relations: List<Relation> }

pub fn Column.of<Row>(key: SortKey<Row>, rows: [Row]) -> Column fails ContradictoryKey {
  claim if succeeds { is_column_of(result, key, rows) }
  claim if is_consistent(key) { succeeds }

  pair_count = max(rows.size - 1, 0)
  Column {
    name: key.name,
    relations: List.filled_by(pair_count, pair => relate(key, rows[pair], rows[pair + 1])),
  }
}

fn Column.ties_among(self, pairs: [Size]) -> List<Size> {
  proved require every pair in pairs { pair < @relations.size }
  claim result == pairs_with(self, pairs, :tie)

  pairs.filter(pair => @relations[pair] == :tie)
}

fn Column.strays_among(self, pairs: [Size], direction: Direction?, missing: End?) -> List<Size> {
  proved require every pair in pairs { pair < @relations.size }
  claim result == backward_pairs(self, pairs, direction, missing)

  pairs.filter(pair => judge(@relations[pair], direction, missing) == :after)
}

// More chains fit than the caller allowed. None are returned, since those that were left out might
// disagree with the rest.
pub data TooManyChains { max_chains: Size }

TooManyChains is Shown {
  fn text(self) -> Text { "more chains fit than max_chains, which is {@max_chains}" }
}

pub data Search { columns: List<Column>, pair_count: Size, max_strays: Size, max_chains: Size? }
  where columns.all(column => column.relations.size == pair_count)

// Returns every chain that fits and can't be continued, with the best first.
pub fn Search.find_chains(self) -> List<Chain> fails TooManyChains {
  claim if succeeds {
    every chain in result { @allows(chain.steps) }
  }

  var chains = List<Chain>()
  @explore([], List.filled_by(@pair_count, pair => Size(pair)), edit chains)

  // They aren't found in the order of their keys, since each side of a draw is followed in turn.
  chains.sort_by(chain => {
    (-chain.decided(), chain.stray_count(), chain.steps.size, chain.steps.map(step => step.key))
  })

  chains
}

spec fn Search.allows(self, steps: [Step]) -> Bool {
  fits(steps, @columns, @pair_count) and steps.sum(step => step.strays.size) <= @max_strays
}

// Adds each chain that begins with `steps`, which leave the pairs in `tied` undecided. A key that's
// already in `steps` ties all of those, so it can't be chosen twice.
fn Search.explore(self, steps: [Step], tied: [Size], edit chains: List<Chain>) fails TooManyChains {
  proved require @allows(steps) and tied == tied_pairs(steps, @columns, @pair_count)
  proved require every pair in tied { pair < @pair_count }
  proved require every chain in chains { @allows(chain.steps) }
  claim every chain in chains { @allows(chain.steps) }
  claim terminates
  decreases tied.size

  spare_strays = @max_strays - steps.sum(step => step.strays.size)
  var is_complete = true
  for key, column in @columns {
    for step in fitting_steps(key, column, tied, spare_strays) {
      is_complete = false
      still_tied = column.ties_among(tied)

      // allow(deep-input): Each level uses up one of the caller's keys.
      @explore(steps + [step], still_tied, edit chains)
    }
  }

  if not is_complete or steps.is_empty() { return }
  if @max_chains is some(max_chains) and chains.size >= max_chains {
    fail TooManyChains { max_chains }
  }

  chains.push(Chain { steps })
}

// Returns the ways that a key can come next. There's more than one only if strays leave two
// directions or two ends with equal support.
fn fitting_steps(key: Size, column: Column, tied: [Size], spare_strays: Size) -> List<Step> {
  proved require every pair in tied { pair < column.relations.size }
  claim every step in result { is_sound(step, key, column, tied, spare_strays) }

  by_value = count_votes(column, tied, :rises, :falls)
  by_missing = count_votes(column, tied, :missing_first, :missing_last)
  decided = by_value.majority() + by_missing.majority()
  stray_count = by_value.minority() + by_missing.minority()

  // A key has to be right more often than wrong, or any key would fit the last few ties.
  if stray_count > spare_strays or decided <= stray_count { return [] }

  var steps = List<Step>()
  for direction in by_value.winners(Direction.ascending, Direction.descending) {
    invariant every step in steps { is_sound(step, key, column, tied, spare_strays) }

    for missing in by_missing.winners(End.first, End.last) {
      strays = column.strays_among(tied, direction, missing)
      ties = tied.size - decided - stray_count
      step = Step { key, name: column.name, direction, missing, decided, strays, ties }
      proof votes_add_up(column, tied, direction, missing)
      steps.push(step)
    }
  }

  steps
}

spec fn is_sound(step: Step, key: Int, column: Column, tied: [Int], spare_strays: Int) -> Bool {
  step.key == key and step.strays.size <= spare_strays and has_true_evidence(step, column, tied)
}

// How many pairs support each of two opposite choices.
type Votes { one: Size, other: Size }

fn count_votes(column: Column, pairs: [Size], one: Relation, other: Relation) -> Votes {
  proved require every pair in pairs { pair < column.relations.size }
  claim result.one == pairs_with(column, pairs, one).size
  claim result.other == pairs_with(column, pairs, other).size

  Votes {
    one: pairs.count(pair => column.relations[pair] == one),
    other: pairs.count(pair => column.relations[pair] == other),
  }
}

fn Votes.majority(self) -> Size { max(@one, @other) }
fn Votes.minority(self) -> Size { min(@one, @other) }

// Returns the choice with more support, or both in a draw, or just none if neither has any.
fn Votes.winners<Choice: Plain>(self, one: Choice, other: Choice) -> List<Choice?> {
  claim every choice in result {
    (choice is none and @one == 0 and @other == 0)
      or (identical(choice, some(one)) and @one >= @other)
      or (identical(choice, some(other)) and @other >= @one)
  }

  if @majority() == 0 { return [none] }
  if @one == @other { return [one, other] }
  if @one > @other { [one] } else { [other] }
}
