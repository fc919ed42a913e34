// Joins a trail's points by straight legs, and divides each leg into steps between grid points.
import big
import ./places { Place }
import ./terrain { Point }

part proofs/route

// The distance between neighboring columns or rows.
pub type Spacing = Int where 1 <= it <= 1_000_000, "has to be from 1 to 1000000"

// Only a waypoint's step has a name. The distance is from the start, rounded as it's printed.
pub data Step { place: Place, distance: Int }

// The straight way from one waypoint to the next.
data Leg { start: Point, end: Point }

// Lengths are added up with this many binary places. A float can put a distance such as 6.5 on the
// wrong side of the half, and loses more with each leg.
const fraction_bits = 64
const unit = i128(u64.max_value()) + 1

// Whether the points differ, but by no more than one column and one row.
spec fn are_adjacent(one: Point, other: Point) -> Bool {
  max((one.column - other.column).abs(), (one.row - other.row).abs()) == 1
}

// How many steps a leg should have after its start. The code has its own `step_count`.
spec fn steps_due(leg: Leg) -> Int {
  max((leg.end.column - leg.start.column).abs(), (leg.end.row - leg.start.row).abs())
}

// Whether `number` is the whole one that's nearest to `taken / count` of the way from `start` to
// `end`, or the greater of two that are equally near.
spec fn is_nearest(number: Int, start: Int, end: Int, taken: Int, count: Int) -> Bool {
  -count < 2 * ((number - start) * count - (end - start) * taken) <= count
}

spec fn is_step(point: Point, leg: Leg, taken: Int, count: Int) -> Bool {
  is_nearest(point.column, leg.start.column, leg.end.column, taken, count)
    and is_nearest(point.row, leg.start.row, leg.end.row, taken, count)
}

pub fn steps(trail: [Place], spacing: Spacing) -> List<Step> {
  require not trail.is_empty()
  claim result.size > 0 and result[0].place == trail[0]
  claim result[result.size - 1].place.point == trail[trail.size - 1].point

  // The walk never jumps over a grid point, and never stands still.
  claim every at in 1..result.size {
    are_adjacent(result[at - 1].place.point, result[at].place.point)
  }

  // Each waypoint that isn't skipped has a step, with its name.
  claim every index in 1..trail.size {
    trail[index].point == trail[index - 1].point
      or any step in result { step.place == trail[index] }
  }

  var walk: List<Step> = [Step { place: trail[0], distance: 0 }], walked: i128 = 0
  for index in 1..trail.size {
    invariant walk.size > 0 and walk[walk.size - 1].place.point == trail[index - 1].point

    leg = Leg { start: trail[index - 1].point, end: trail[index].point }
    length = scaled_length(leg, spacing)
    walk.append(leg_steps(leg, trail[index].name, walked, length))
    walked += length
  }

  walk
}

// Returns the steps after the leg's start, of which the last has the name. A waypoint in the same
// place as the one before has none, so it's skipped. `walked` and `length` are times `unit`.
fn leg_steps(leg: Leg, name: Str, walked: i128, length: i128) -> List<Step> {
  claim result.size == steps_due(leg)
  claim every at, step in result { is_step(step.place.point, leg, at + 1, result.size) }
  claim if result.size > 0 {
    are_adjacent(leg.start, result[0].place.point)
      and result[result.size - 1].place == Place { point: leg.end, name }
  }

  claim every at in 1..result.size {
    are_adjacent(result[at - 1].place.point, result[at].place.point)
  }

  count = step_count(leg)
  found = List.filled_by(count, before => {
    taken = before + 1
    along = length.mul_div(taken, count, :floor) else never
    Step {
      place: Place {
        point: point_after(leg, taken, count),
        name: if taken == count { name } else { "" },
      },
      distance: Int((walked + along + unit / 2) / unit),
    }
  })

  proof steps_join_up(leg, found)
  found
}

fn step_count(leg: Leg) -> Int {
  max((leg.end.column - leg.start.column).abs(), (leg.end.row - leg.start.row).abs())
}

fn point_after(leg: Leg, taken: Int, count: Int) -> Point {
  claim if 0 < taken <= count { is_step(result, leg, taken, count) }

  Point {
    column: nearest(leg.start.column, leg.end.column, taken, count),
    row: nearest(leg.start.row, leg.end.row, taken, count),
  }
}

// Rounds the number that's `taken / count` of the way from `start` to `end`. A half goes up.
fn nearest(start: Int, end: Int, taken: Int, count: Int) -> Int {
  claim if start >= 0 and end >= 0 and 0 <= taken <= count {
    is_nearest(result, start, end, taken, count)
  }

  (2 * (start * (count - taken) + end * taken) + count) / (2 * count)
}

// Returns the leg's straight length times `unit`, rounded down.
fn scaled_length(leg: Leg, spacing: Spacing) -> i128 {
  right = i128(leg.end.column - leg.start.column) * spacing
  down = i128(leg.end.row - leg.start.row) * spacing
  square = big.Integer.from_i128(right * right + down * down).magnitude
  square.shl(2 * fraction_bits).sqrt().to_integer().to_i128()
    else panic("a grid that fits in memory has no leg so long")
}
