import ./places { Place }
import ./sight { Height }
import ./terrain { Point }

fn at(column: Size) -> Point { Point { column, row: 0 } }

// Walks through these columns of one row, looking at its last point from a tripod height of 2.
fn walked(elevations: List<Int?>, columns: [Size], reach: Height) -> List<Stretch> {
  steps = columns.map(column => Step { place: Place { point: at(column), name: "" }, distance: 0 })
  summit = Summit { place: Place { point: at(elevations.size - 1), name: "" } }
  view(Terrain { rows: [elevations] }, steps, summit, Camera {
    tripod: 2,
    given_reach: reach,
  }).stretches
}

fn stretch(first: Size, last: Size, outlook: Outlook) -> Stretch {
  Stretch { run: Run { first, last }, outlook }
}

fn hidden(step: Size, height: i128) -> Outlook { :hidden(Easiest { step, height }) }

// The first three points need camera heights of 4, 9 and 4.
const wall: List<Int?> = [7, 2, 7, 10, 10]

test "a stretch in reach has the greatest of its steps' heights, which may be the reach" {
  expect walked(wall, [0, 1, 2, 3], each(9, 20))
    == [stretch(0, 2, :in_reach(9)), stretch(3, 3, :in_view)]
}

test "a step that needs one more than the reach is hidden" {
  expect walked(wall, [0, 1, 2], 8)
    == [stretch(0, 0, :in_reach(4)), stretch(1, 1, hidden(1, 9)), stretch(2, 2, :in_reach(4))]
}

test "of two steps that are equally easy, the earlier is given" {
  expect walked(wall, [3, 2, 1, 0], 2) == [stretch(0, 0, :in_view), stretch(1, 3, hidden(1, 4))]
}

test "a line with a gap is hidden while known ground blocks the reach, and then unknown" {
  expect walked([2, 10, none, 10], [0], 8) == [stretch(0, 0, :hidden(none))]
  expect walked([2, 10, none, 10], [0], 9) == [stretch(0, 0, :unknown)]
}

test "a lower bound is never given as the easiest height" {
  // The first point needs at least 4, across the gap, and the third needs 9.
  expect walked([7, none, 2, 10, 10], [0, 2], 2) == [stretch(0, 1, hidden(1, 9))]
}

test "a step or a summit with no elevation is unknown" {
  expect walked([none, 50, 10], [0], 9) == [stretch(0, 0, :unknown)]
  expect walked([0, 50, none], [0, 1, 2], 9) == [stretch(0, 2, :unknown)]
}
