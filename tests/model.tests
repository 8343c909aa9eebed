// A slow, plain version of the rules, which shares no code with the package, and generated tables
// to compare the two on.

import howsorted { Chain }
import ./tables { Row }

// A key with both of its choices made.
pub data Term { key: Size, is_descending: Bool, is_missing_last: Bool }

fn terms_for(key: Size) -> List<Term> {
  [false, true].flat_map(is_descending => [false, true].map(is_missing_last => Term {
    key,
    is_descending,
    is_missing_last,
  }))
}

// Returns numbers that put rows in the terms' order.
pub fn rank(row: Row, terms: [Term]) -> List<Int> {
  terms.map(term => match row.cell(term.key) {
    none => if term.is_missing_last { 1000 } else { -1000 }
    some(value) => if term.is_descending { -value } else { value }
  })
}

pub data Evidence { decided: Int = 0, strays: List<Size> = [], ties: Int = 0 }

// Returns what the last term says about the neighbors that the others tie.
pub fn evidence(rows: [Row], terms: [Term]) -> Evidence {
  earlier = terms[..terms.size - 1]
  var seen = Evidence {}
  for at in 1..rows.size {
    if rank(rows[at - 1], earlier) != rank(rows[at], earlier) { continue }
    a = rank(rows[at - 1], terms)
    b = rank(rows[at], terms)
    if a < b {
      seen.decided += 1
    } else if a > b {
      seen.strays.push(at - 1)
    } else {
      seen.ties += 1
    }
  }

  seen
}

fn can_follow(rows: [Row], terms: [Term], next: Term, max_strays: Int) -> Bool {
  longer = terms + [next]
  seen = evidence(rows, longer)
  var backward = 0
  for at in 1..rows.size {
    if rank(rows[at - 1], longer) > rank(rows[at], longer) { backward += 1 }
  }

  backward <= max_strays
    and seen.decided > 0
    and seen.decided + seen.ties > seen.strays.size
    and not terms_for(next.key).any(rival => only_mends(evidence(rows, terms + [rival]), seen))
}

// The rival mends some strays and makes no new one, so no pair supports the choice that it
// reverses.
fn only_mends(rival: Evidence, seen: Evidence) -> Bool {
  rival.strays.size < seen.strays.size and rival.strays.all(pair => seen.strays.has(pair))
}

// Returns every list of terms that begins with `terms`, fits, and can't be continued. If
// there's a `first_key`, each begins with the key at that position.
pub fn fitting(
  rows: [Row],
  key_count: Size,
  max_strays: Int,
  first_key: Size? = none,
  terms: [Term] = [],
) -> List<List<Term>> {
  var longer = List<List<Term>>()
  for key in 0..key_count {
    if terms.is_empty() and first_key is not none and first_key != key { continue }
    for next in terms_for(key) {
      if can_follow(rows, terms, next, max_strays) {
        longer.append(fitting(rows, key_count, max_strays, first_key, terms + [next]))
      }
    }
  }

  if longer.is_empty() and not terms.is_empty() { [terms] } else { longer }
}

// Returns what fits with the allowance, and whatever else fits with none.
pub fn returned(
  rows: [Row],
  key_count: Size,
  max_strays: Int,
  first_key: Size?,
) -> List<List<Term>> {
  tolerant = fitting(rows, key_count, max_strays, first_key)
  Set.of(tolerant + fitting(rows, key_count, 0, first_key)).keys()
}

// Returns the orders that have a say about a batch. An empty list could be sorted by the named key
// in any way.
pub fn rival_orders(
  rows: [Row],
  key_count: Size,
  max_strays: Int,
  first_key: Size?,
) -> List<List<Term>> {
  if rows.is_empty() and first_key is some(key) { return terms_for(key).map(term => [term]) }
  fitting(rows, key_count, max_strays, first_key)
}

// Whether the chain is an exact one that another of `chains` continues.
pub fn is_continued(chain: Chain, chains: [Chain]) -> Bool {
  chain.steps.all(step => step.strays.is_empty())
    and chains.any(
      other => other != chain and other.steps.first_items(chain.steps.size) == chain.steps
    )
}

// The lower this is, the earlier a chain comes: by the pairs that it decides, its strays, its
// length, and then the order of the caller's keys.
pub fn standing(rows: [Row], terms: [Term]) -> (Int, Int, Int, List<Size>) {
  var forward = 0, backward = 0
  for at in 1..rows.size {
    a = rank(rows[at - 1], terms)
    b = rank(rows[at], terms)
    if a < b { forward += 1 }
    if a > b { backward += 1 }
  }

  (-forward, backward, terms.size, terms.map(term => term.key))
}

// Returns each way to make the choices that a chain leaves open.
pub fn readings(chain: Chain) -> List<List<Term>> {
  var all: List<List<Term>> = [[]]
  for step in chain.steps {
    allowed = terms_for(step.key).filter(term => {
      step.direction != (if term.is_descending { :ascending } else { :descending })
        and step.missing != (if term.is_missing_last { :first } else { :last })
    })

    all = all.flat_map(terms => allowed.map(term => terms + [term]))
  }

  all
}

// Returns the terms that a guess follows, if it's told to use the chain at `position`. In an
// empty list, it follows the named key, ascending and with missing values last.
pub fn followed(rows: [Row], chains: [Chain], position: Int, first_key: Size?) -> List<Term> {
  if rows.is_empty() and first_key is some(key) {
    return [Term { key, is_descending: false, is_missing_last: true }]
  }

  named = chains.get(position) else return []
  longer = chains.first_where(other => is_continued(named, [other]))
  (longer else named).steps.map(step => Term {
    key: step.key,
    is_descending: step.direction == :descending,
    is_missing_last: step.missing != :first,
  })
}

// Returns the indexes where the fewest rows would be on the wrong side of the item.
pub fn best_indexes(rows: [Row], terms: [Term], item: Row) -> List<Int> {
  is_later = rows.map(row => rank(row, terms) > rank(item, terms))
  wrong = List.filled_by(rows.size + 1, index => {
    is_later[..index].count(later => later) + is_later[index..].count(later => not later)
  })

  fewest = wrong.min()
  List.filled_by(wrong.size, index => index).filter(index => wrong[index] == fewest)
}

// Whether the terms put the new row at `a` before the one at `b`. Ties stay in the order given.
fn goes_first(new_rows: [Row], terms: [Term], a: Int, b: Int) -> Bool {
  (rank(new_rows[a], terms), a) < (rank(new_rows[b], terms), b)
}

// Whether any two of the orders disagree about this new row and another that has the same index.
// `indexes` has none for a row that has no one index.
pub fn is_disputed(new_rows: [Row], indexes: [Int?], orders: [List<Term>], row: Int) -> Bool {
  for other in 0..new_rows.size {
    if indexes[row] is none or indexes[other] != indexes[row] { continue }
    votes = orders.count(terms => goes_first(new_rows, terms, row, other))
    if 0 < votes < orders.size { return true }
  }

  false
}

// Returns the new list, and where each new row is in it. A row with no index is left out.
pub fn added(
  rows: [Row],
  new_rows: [Row],
  indexes: [Int?],
  terms: [Term],
) -> (List<Row>, List<Size?>) {
  in_order = List.filled_by(new_rows.size, row => row).sorted_by(row => rank(new_rows[row], terms))
  var list = List<Row>(), positions: List<Size?> = new_rows.map(_ => none)
  for index in 0..=rows.size {
    for row in in_order.filter(row => indexes[row] == index) {
      positions[row] = list.size
      list.push(new_rows[row])
    }

    if index < rows.size { list.push(rows[index]) }
  }

  (list, positions)
}

// How many keys a Sample has.
pub const width = 3

pub type SampleTerm = Term where it.key < width

// With so few values, ties are common. A 0 stands for a missing value.
pub type Cell = Int where 0 <= it <= 3
pub type Allowance = Int where 0 <= it <= 3

pub fn sample_row(cells: [Cell; width]) -> Row {
  Row { cells: cells.map(cell => if cell == 0 { none } else { some(Int(cell)) }) }
}

// A table that someone sorted, and then moved a row or two in.
pub data Sample { cells: List<[Cell; width]>, sorted_by: List<SampleTerm>, moves: List<(u8, u8)> }
  where cells.size <= 12 and sorted_by.size <= width and moves.size <= 2

pub fn Sample.rows(self) -> List<Row> {
  var rows = @cells.map(sample_row).sorted_by(row => rank(row, @sorted_by))
  if rows.is_empty() { return rows }
  for (source, target) in @moves {
    row = rows.remove(Int(source) % rows.size)
    rows.insert(Int(target) % (rows.size + 1), row)
  }

  rows
}
