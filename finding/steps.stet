// Works out the steps that one key can make, from the pairs that the earlier keys left tied.

import ../chain { Direction, End, Step }
import ./columns { Column }
import ./fit_spec { is_sound, votes_add_up }
import ./groups { Grouped }

// Returns the ways that a key can come next. There's more than one only if the pairs show both
// directions or both ends, and there are enough spare strays for either.
internal fn fitting_steps(
  key: Size,
  column: Column,
  tied: Grouped,
  spare_strays: Size,
) -> List<Step> {
  proved require tied.suits(column)
  claim every step: Step {
    result.has(step) == is_sound(step, key, column, tied.pairs, spare_strays)
  }

  claim result.all_distinct(step => step)

  [ties, rises, falls, firsts, lasts] = tied.counts(column)
  by_value = Votes { one: rises, other: falls }
  by_missing = Votes { one: firsts, other: lasts }
  pair_count = ties + by_value.total() + by_missing.total()
  directions = by_value.choices(Direction.ascending, Direction.descending)
  ends = by_missing.choices(End.first, End.last)

  var steps = List<Step>()
  for directions_done, direction in directions {
    invariant every step in steps { is_sound(step, key, column, tied.pairs, spare_strays) }

    for ends_done, missing in ends {
      invariant steps.all_distinct(step => step)
      invariant every step in steps {
        directions[..directions_done].has(step.direction)
          or (step.direction == direction and ends[..ends_done].has(step.missing))
      }

      invariant every wanted: Step {
        if is_sound(wanted, key, column, tied.pairs, spare_strays)
            and (directions[..directions_done].has(wanted.direction)
              or (wanted.direction == direction and ends[..ends_done].has(wanted.missing))) {
          steps.has(wanted)
        }
      }

      proof votes_add_up(column, tied.pairs, direction, missing)
      decided = by_value.support(direction == :ascending) + by_missing.support(missing == :first)
      stray_count = pair_count - ties - decided
      if decided == 0 or stray_count > spare_strays { continue }

      // Strays have to be the exception, or any key would fit the last few ties.
      if 2 * stray_count >= pair_count { continue }

      strays = tied.strays(column, direction, missing)
      steps.push(Step { key, name: column.name, direction, missing, decided, strays, ties })
    }
  }

  steps
}

// How many pairs support each of two opposite choices.
type Votes { one: Size, other: Size }

fn Votes.total(self) -> Int { @one + @other }

fn Votes.support(self, is_one: Bool) -> Size {
  if is_one { @one } else { @other }
}

// Returns each choice that some pair supports, or just none if neither has any. The one with fewer
// votes may be the real one, since a key with two values decides one pair, however long the list.
fn Votes.choices<Choice: Plain>(self, one: Choice, other: Choice) -> List<Choice?> {
  claim every choice in result {
    (choice is none and @one == 0 and @other == 0)
      or (identical(choice, some(one)) and @one > 0)
      or (identical(choice, some(other)) and @other > 0)
  }

  claim if not identical(one, other) { result.all_distinct(choice => choice) }
  claim if @one == 0 and @other == 0 {
    any choice in result { choice is none }
  }

  claim if @one > 0 {
    any choice in result { identical(choice, some(one)) }
  }

  claim if @other > 0 {
    any choice in result { identical(choice, some(other)) }
  }

  match (@one > 0, @other > 0) {
    (true, true) => [one, other]
    (true, false) => [one]
    (false, true) => [other]
    (false, false) => [none]
  }
}
