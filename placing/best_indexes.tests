type Few = Int where 0 <= it <= 3

// How many of a run's rows are earlier than the item, depend on a choice, and are later.
data Shape { earlier: Few, unsure: Few, later: Few, step: Few, is_low_usually: Bool }
type Shapes = List<Shape> where 1 <= it.size <= 10

fn runs_of(shapes: [Shape]) -> List<Run> {
  var runs = List<Run>(), start = 0
  for shape in shapes {
    low = start + shape.earlier
    high = low + shape.unsure
    (usual, opposite) = if shape.is_low_usually { (low, high) } else { (high, low) }
    choice: Choice? = if low == high { none } else { :end(shape.step) }
    runs.push(Run { start, end: high + shape.later, usual, opposite, choice })
    start = high + shape.later
  }

  runs
}

// Each bit of `reversed` is for one step's choice.
fn best_indexes_by(runs: [Run], reversed: Int) -> List<Size> {
  is_later = runs.flat_map(run => {
    is_reversed = run.choice is some(:end(step)) and (reversed >> step) % 2 == 1
    split = if is_reversed { run.opposite } else { run.usual }
    List.filled_by(run.end - run.start, at => run.start + at >= split)
  })

  wrong = List.filled_by(is_later.size + 1, index => {
    is_later[..index].count(later => later) + is_later[index..].count(later => not later)
  })

  List.filled_by(wrong.size, index => Size(index)).filter(index => wrong[index] == wrong.min())
}

test "the possible indexes are those that trying every way to make the choices finds" (
  shapes: Shapes,
) {
  runs = runs_of(shapes)
  expected =
    List.filled_by(16, reversed => best_indexes_by(runs, reversed)).flat_map(indexes => indexes)
  expect Set.of(possible_indexes(runs)) == Set.of(expected)
}

test "a choice that two runs share can't go both ways" {
  first = Shape { earlier: 0, unsure: 3, later: 1, step: 0, is_low_usually: true }
  expect Set.of(possible_indexes(runs_of([first, Shape { ..first, step: 1 }]))) == Set.of([0, 3, 7])
  expect Set.of(possible_indexes(runs_of([first, first]))) == Set.of([0, 7])
}
