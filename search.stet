// Finds the chains that fit. It never sees the rows, only how each key relates their neighbors.

import ./chain { Chain, Direction, End, Step, judge }
import ./sort_key { Relation }

// What one key says about each pair of neighbors. Pair n is rows n and n + 1.
pub data Column { name: Text, relations: List<Relation> }

// More chains fit than the caller allowed. None are returned, since those that were left out might
// disagree with the rest.
pub data TooManyChains { max_chains: Size }

TooManyChains is Shown {
  fn text(self) -> Text { "more chains fit than max_chains, which is {@max_chains}" }
}

// Returns every chain that fits and can't be continued, with the best first.
pub fn find_chains(
  columns: [Column],
  pair_count: Size,
  max_strays: Size,
  max_chains: Size?,
) -> List<Chain> fails TooManyChains {
  var chains = List<Chain>()
  explore(
    columns,
    [],
    List.filled_by(pair_count, pair => Size(pair)),
    max_strays,
    max_chains,
    edit chains,
  )
  chains.sort_by(chain => (-chain.decided(), chain.stray_count(), chain.steps.size))
  chains
}

// Adds each chain that begins with `steps`, which leave the pairs in `tied` undecided. A key that's
// already in `steps` ties all of those, so it can't be chosen twice.
fn explore(
  columns: [Column],
  steps: [Step],
  tied: [Size],
  spare_strays: Size,
  max_chains: Size?,
  edit chains: List<Chain>,
) fails TooManyChains {
  var is_complete = true
  for key, column in columns {
    for step in fitting_steps(key, column, tied, spare_strays) {
      is_complete = false
      still_tied = tied.filter(pair => column.relations[pair] == :tie)
      explore(
        columns,
        steps + [step],
        still_tied,
        spare_strays - step.strays.size,
        max_chains,
        edit chains,
      )
    }
  }

  if not is_complete or steps.is_empty() { return }
  if max_chains is some(limit) and chains.size >= limit { fail TooManyChains { max_chains: limit } }
  chains.push(Chain { steps })
}

// Returns the ways that a key can come next. There's more than one only if strays leave two
// directions or two ends with equal support.
fn fitting_steps(key: Size, column: Column, tied: [Size], spare_strays: Size) -> List<Step> {
  by_value = count_votes(column, tied, :rises, :falls)
  by_missing = count_votes(column, tied, :missing_first, :missing_last)
  decided = by_value.majority() + by_missing.majority()
  stray_count = by_value.minority() + by_missing.minority()

  // A key has to be right more often than wrong, or any key would fit the last few ties.
  if stray_count > spare_strays or decided <= stray_count { return [] }

  var steps = List<Step>()
  for direction in by_value.winners(Direction.ascending, Direction.descending) {
    for missing in by_missing.winners(End.first, End.last) {
      strays = tied.filter(pair => judge(column.relations[pair], direction, missing) == :after)
      ties = tied.size - decided - stray_count
      steps.push(Step { key, name: column.name, direction, missing, decided, strays, ties })
    }
  }

  steps
}

// How many pairs support each of two opposite choices.
type Votes { one: Size, other: Size }

fn count_votes(column: Column, pairs: [Size], one: Relation, other: Relation) -> Votes {
  Votes {
    one: pairs.count(pair => column.relations[pair] == one),
    other: pairs.count(pair => column.relations[pair] == other),
  }
}

fn Votes.majority(self) -> Size { max(@one, @other) }
fn Votes.minority(self) -> Size { min(@one, @other) }

// Returns the choice with more support, or both in a draw, or just none if neither has any.
fn Votes.winners<Choice: Plain>(self, one: Choice, other: Choice) -> List<Choice?> {
  if @majority() == 0 { return [none] }
  if @one == @other { return [one, other] }
  if @one > @other { [one] } else { [other] }
}
