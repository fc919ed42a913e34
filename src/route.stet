// Joins a trail's points by straight legs, and divides each leg into steps between grid points.
import big
import ./crossings { Line }
import ./places { Place }
import ./terrain { Point }

// The distance between neighboring columns or rows.
pub type Spacing = Int where 1 <= it <= 1_000_000, "has to be from 1 to 1000000"

// Only a waypoint's step has a name. The distance is from the start, rounded as it's printed.
pub data Step { place: Place, distance: Int }

// Lengths are added up with this many binary places. A float can put a distance such as 6.5 on the
// wrong side of the half, and loses more with each leg.
const fraction_bits = 64
const unit = i128(u64.max_value()) + 1

pub fn steps(trail: [Place], spacing: Spacing) -> List<Step> {
  require not trail.is_empty()

  var walk: List<Step> = [Step { place: trail[0], distance: 0 }], walked: i128 = 0
  for index in 1..trail.size {
    leg = Line { start: trail[index - 1].point, end: trail[index].point }

    // A waypoint in the same place as the one before has a leg of no steps, so it's skipped.
    (count, length) = (step_count(leg), scaled_length(leg, spacing))
    for taken in 1..=count {
      name = if taken == count { trail[index].name[..] } else { "" }
      along = length.mul_div(taken, count, :floor) else never
      walk.push(Step {
        place: Place { point: point_after(leg, taken, count), name },
        distance: Int((walked + along + unit / 2) / unit),
      })
    }

    walked += length
  }

  walk
}

fn step_count(leg: Line) -> Int {
  max((leg.end.column - leg.start.column).abs(), (leg.end.row - leg.start.row).abs())
}

fn point_after(leg: Line, taken: Int, count: Int) -> Point {
  Point {
    column: nearest(leg.start.column, leg.end.column, taken, count),
    row: nearest(leg.start.row, leg.end.row, taken, count),
  }
}

// Rounds the number that's `taken / count` of the way from `start` to `end`. A half goes up.
fn nearest(start: Int, end: Int, taken: Int, count: Int) -> Int {
  (2 * (start * (count - taken) + end * taken) + count) / (2 * count)
}

// Returns the leg's straight length times `unit`, rounded down.
fn scaled_length(leg: Line, spacing: Spacing) -> i128 {
  right = i128(leg.end.column - leg.start.column) * spacing
  down = i128(leg.end.row - leg.start.row) * spacing
  square = big.Integer.from_i128(right * right + down * down).magnitude
  square.shl(2 * fraction_bits).sqrt().to_integer().to_i128()
    else panic("a grid that fits in memory has no leg so long")
}
