// Finds where a straight line between two grid points crosses the triangles' edges. The ground is
// straight from one crossing to the next, so no other place between the ends needs a test. The line
// may end below the ground or over a missing grid point, so `sight.look` tests its end as well.
import ./terrain { Point, Scale, Spot }

// A part of the way along a line, strictly between its ends.
pub data Fraction { done: Int, whole: Scale } where 0 < done < whole

// A sight line ends at `end_elevation` if it has one, and otherwise on the ground.
pub data Line { start: Point, end: Point, end_elevation: Int? = none }

pub fn Line.spot_at(self, fraction: Fraction) -> Spot {
  left = fraction.whole - fraction.done
  Spot {
    x: @start.column * left + @end.column * fraction.done,
    y: @start.row * left + @end.row * fraction.done,
    scale: fraction.whole,
  }
}

// Whether the line is tested at each cut that divides it into this many equal pieces.
pub spec fn Line.is_cut_into(self, pieces: Int) -> Bool {
  (right, down) = (@end.column - @start.column, @end.row - @start.row)
  longest = max(max(right.abs(), down.abs()), (right - down).abs())
  pieces == right.abs()
    or pieces == down.abs()
    or pieces == (right - down).abs()
    or (longest == 1 and pieces == 2)
}

// Returns the crossings in order from the start. Edges meet at a grid point, so a line through one
// has that crossing more than once.
pub fn Line.crossings(self) -> List<Fraction> {
  claim every fraction: Fraction { result.has(fraction) == @is_cut_into(fraction.whole) }

  if @start == @end { return [] }

  // The edges lie on three sets of parallel lines, and each set cuts this line into equal pieces.
  (right, down) = (@end.column - @start.column, @end.row - @start.row)
  (columns, rows, diagonals) = (right.abs(), down.abs(), (right - down).abs())

  // A line between neighbors runs along one edge and crosses none. It can still graze that edge.
  if columns <= 1 and rows <= 1 and diagonals <= 1 { return [Fraction { done: 1, whole: 2 }] }

  merged(merged(cuts(columns), cuts(rows)), cuts(diagonals))
}

fn cuts(pieces: Int) -> List<Fraction> {
  claim every fraction: Fraction { result.has(fraction) == (fraction.whole == pieces) }

  var fractions = List<Fraction>()
  for done in 1..pieces {
    invariant every each: Fraction {
      fractions.has(each) == (each.whole == pieces and each.done < done)
    }

    fractions.push(Fraction { done, whole: pieces })
  }

  fractions
}

fn Fraction.is_before(self, other: Fraction) -> Bool { @done * other.whole < other.done * @whole }

// Merges two lists that are each in order.
fn merged(first: [Fraction], second: [Fraction]) -> List<Fraction> {
  claim every fraction: Fraction {
    result.has(fraction) == (first.has(fraction) or second.has(fraction))
  }

  var fractions = List<Fraction>(), taken = 0
  for fraction in first {
    while taken < second.size and second[taken].is_before(fraction) {
      fractions.push(second[taken])
      taken += 1
    }

    fractions.push(fraction)
  }

  fractions.extend(second[taken..])
  fractions
}
