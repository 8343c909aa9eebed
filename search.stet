// Finds the chains that fit. It never sees the rows, only how each key relates their neighbors.

import ./chain { Chain, Direction, End, Step }
import ./sort_key { Relation }

// What one key says about each pair of neighbors. Pair n is rows n and n + 1.
pub data Column { name: Text, relations: List<Relation> }

type Tally { rises: Size, falls: Size, missing_first: Size, missing_last: Size }

// Returns every chain that fits and can't be continued, with the shortest first.
pub fn find_chains(columns: [Column], pair_count: Size) -> List<Chain> {
  var chains = List<Chain>()
  explore(columns, [], List.filled_by(pair_count, pair => Size(pair)), edit chains)
  chains.sort_by(chain => chain.steps.size)
  chains
}

// Adds each chain that begins with `steps`, which leave the pairs in `tied` undecided. A key that's
// already in `steps` ties all of those, so it can't be chosen twice.
fn explore(columns: [Column], steps: [Step], tied: [Size], edit chains: List<Chain>) {
  var is_complete = true
  for key, column in columns {
    step = fitting_step(key, column, tied) else continue
    is_complete = false
    still_tied = tied.filter(pair => column.relations[pair] == :tie)
    explore(columns, steps + [step], still_tied, edit chains)
  }

  if is_complete and not steps.is_empty() { chains.push(Chain { steps }) }
}

// Returns how a key can come next, if it decides some of the tied pairs and never goes backward.
fn fitting_step(key: Size, column: Column, tied: [Size]) -> Step? {
  tally = count_relations(column, tied)
  if tally.rises > 0 and tally.falls > 0 { return none }
  if tally.missing_first > 0 and tally.missing_last > 0 { return none }
  decided = tally.rises + tally.falls + tally.missing_first + tally.missing_last
  if decided == 0 { return none }

  direction: Direction? = if tally.rises > 0 {
    :ascending
  } else if tally.falls > 0 {
    :descending
  } else {
    none
  }

  missing: End? = if tally.missing_first > 0 {
    :first
  } else if tally.missing_last > 0 {
    :last
  } else {
    none
  }

  Step { key, name: column.name, direction, missing, decided, ties: tied.size - decided }
}

fn count_relations(column: Column, pairs: [Size]) -> Tally {
  Tally {
    rises: pairs.count(pair => column.relations[pair] == :rises),
    falls: pairs.count(pair => column.relations[pair] == :falls),
    missing_first: pairs.count(pair => column.relations[pair] == :missing_first),
    missing_last: pairs.count(pair => column.relations[pair] == :missing_last),
  }
}
