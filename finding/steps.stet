// Works out the steps that one key can make, from the pairs that the earlier keys left tied.

import ../chain { Direction, End, Step }
import ./columns { Column }
import ./fit_spec { is_sound, relations_add_up }
import ./groups { TiedPairs }

// Returns the ways that a key can come next. There's more than one only if the pairs show both
// directions or both ends, and there are enough spare strays for either.
internal fn fitting_steps(
  key: Size,
  column: Column,
  tied: TiedPairs,
  spare_strays: Size,
) -> List<Step> {
  proved require tied.suits(column)
  claim every step: Step {
    result.has(step) == is_sound(step, key, column, tied.pairs, spare_strays)
  }

  claim result.all_distinct(step => step)

  counts = tied.counts(column)
  ties = counts.ties
  pair_count = ties + counts.rises + counts.falls + counts.missing_first + counts.missing_last
  directions = supported_choices(Direction.ascending, counts.rises, :descending, counts.falls)
  ends = supported_choices(End.first, counts.missing_first, :last, counts.missing_last)

  var steps = List<Step>()
  for directions_done, direction in directions {
    invariant every step in steps { is_sound(step, key, column, tied.pairs, spare_strays) }

    for ends_done, missing in ends {
      invariant steps.all_distinct(step => step)
      invariant every step in steps {
        directions[..directions_done].has(step.direction)
          or (step.direction == direction and ends[..ends_done].has(step.missing))
      }

      invariant every wanted: Step {
        if is_sound(wanted, key, column, tied.pairs, spare_strays)
            and (directions[..directions_done].has(wanted.direction)
              or (wanted.direction == direction and ends[..ends_done].has(wanted.missing))) {
          steps.has(wanted)
        }
      }

      proof relations_add_up(column, tied.pairs, direction, missing)
      by_value = if direction == :ascending { counts.rises } else { counts.falls }
      by_missing = if missing == :first { counts.missing_first } else { counts.missing_last }
      decided = by_value + by_missing
      stray_count = pair_count - ties - decided
      if decided == 0 or stray_count > spare_strays { continue }

      // Strays have to be the exception, or any key would fit the last few ties.
      if 2 * stray_count >= pair_count { continue }

      strays = tied.strays(column, direction, missing)
      steps.push(Step { key, name: column.name, direction, missing, decided, strays, ties })
    }
  }

  steps
}

// Returns each of two opposite choices that some pair supports, or just none if neither has any.
// The one with less support may be the real one, since a key with two values decides one pair,
// however long the list.
fn supported_choices<Choice: Plain>(
  one: Choice,
  for_one: Size,
  other: Choice,
  for_other: Size,
) -> List<Choice?> {
  claim every choice in result {
    (choice is none and for_one == 0 and for_other == 0)
      or (identical(choice, some(one)) and for_one > 0)
      or (identical(choice, some(other)) and for_other > 0)
  }

  claim if not identical(one, other) { result.all_distinct(choice => choice) }
  claim if for_one == 0 and for_other == 0 {
    any choice in result { choice is none }
  }

  claim if for_one > 0 {
    any choice in result { identical(choice, some(one)) }
  }

  claim if for_other > 0 {
    any choice in result { identical(choice, some(other)) }
  }

  match (for_one > 0, for_other > 0) {
    (true, true) => [one, other]
    (true, false) => [one]
    (false, true) => [other]
    (false, false) => [none]
  }
}
