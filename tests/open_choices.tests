// Drawn lists in which an item's place depends on many directions and ends that a chain leaves
// open.

import howsorted { explain }
import random { Rng }
import ./model { Term }
import ./tables { Row, indexes, keys_of }

data Puzzle { rows: List<Row>, item: Row, max_strays: Size }

// What the list shows of a key, by two cells that are in order. `rivals` are the cells whose order
// with the item's that leaves open.
data Showing { low: Int?, high: Int?, item: Int?, rivals: List<Int?> }

const showings = [
  Showing { low: 1, high: 3, item: none, rivals: [1, 3] },
  Showing { low: 1, high: 3, item: 2, rivals: [none] },
  Showing { low: 2, high: none, item: 2, rivals: [1, 3] },
  Showing { low: none, high: 2, item: 2, rivals: [1, 3] },
]

fn with_cell(take row: Row, at: Int, cell: Int?) -> Row {
  row.cells[at] = cell
  row
}

// The list has a sorted run for each of `run_keys`, in which that key is the first to tell some
// rows from the item. Every key but the first leaves a choice open.
fn draw_puzzle(edit rng: Rng, width: Size, run_keys: [Int]) -> Puzzle {
  shown = List.filled_by(width, _ => showings[rng.below(showings.size)])
  item = with_cell(Row { cells: shown.map(showing => showing.item) }, 0, 2)

  var rows = List<Row>()
  for key in run_keys {
    rival = shown[key].rivals[rng.below(shown[key].rivals.size)]
    rows.grow_by(rng.below(3), with_cell(item, 0, 1))
    rows.grow_by(rng.below(5), with_cell(item, key, rival))
    rows.grow_by(1 + rng.below(2), with_cell(item, 0, 3))
  }

  // The later keys go backward in each key's pair, so the keys only fit in their own order.
  for key in 1..width {
    start = [some(3 + key)] + item.cells[1..key]
    later = shown[key + 1..]
    rows.push(Row { cells: copy start + [shown[key].low] + later.map(showing => showing.high) })
    rows.push(Row { cells: copy start + [shown[key].high] + later.map(showing => showing.low) })
  }

  strays =
    model.evidence(rows, [Term { key: 0, is_descending: false, is_missing_last: true }]).strays
  Puzzle { rows, item, max_strays: strays.size }
}

test "the places are the model's, however the runs share their open choices" (seed: u64) {
  var rng = random.new(seed)
  width = 2 + rng.below(6)
  run_keys = List.filled_by(1 + rng.below(12), _ => 1 + rng.below(width - 1))
  puzzle = draw_puzzle(edit rng, width, run_keys)
  keys = keys_of(width)
  found = explain(puzzle.rows, keys, puzzle.max_strays, first_key: "x")
  expect found.chains.any(chain => chain.steps.size == width)

  expected = found.chains
    .flat_map(model.readings)
    .flat_map(terms => model.best_indexes(puzzle.rows, terms, puzzle.item))
  expect indexes(found.place(puzzle.item)) == Set.of(expected).keys().sorted()
}

test "an item is placed in time, though there are millions of ways to make the choices" (
  seed: u64,
) {
  var rng = random.new(seed)
  width = 26
  var run_keys = List.filled_by(width - 1, at => 1 + at)
  for _ in 0..rng.below(4) { run_keys.push(1 + rng.below(width - 1)) }
  rng.shuffle(edit run_keys)
  puzzle = draw_puzzle(edit rng, width, run_keys)
  keys = keys_of(width)
  found = explain(puzzle.rows, keys, puzzle.max_strays, first_key: "x")
  offered = indexes(found.place(puzzle.item))

  chain = found.chains.first_where(chain => chain.steps.size == width) else panic("every key fits")
  for _ in 0..3 {
    terms = chain.steps.map(step => Term {
      key: step.key,
      is_descending: if step.direction is none {
        rng.below(2) == 0
      } else {
        step.direction == :descending
      },
      is_missing_last: if step.missing is none { rng.below(2) == 0 } else { step.missing == :last },
    })

    expect model.best_indexes(puzzle.rows, terms, puzzle.item).all(index => offered.has(index))
  }
}
