type Near = Int where 0 <= it <= 20

fn line(start: (Size, Size), end: (Size, Size)) -> Line {
  Line { start: Point { column: start.0, row: start.1 }, end: Point { column: end.0, row: end.1 } }
}

fn listed(start: (Size, Size), end: (Size, Size)) -> Text {
  line(start, end).crossings().map(fraction => "{fraction.done}/{fraction.whole}").join(" ")
}

test "a line crosses columns, rows and diagonals" {
  expect listed((0, 2), (3, 0)) == "1/5 1/3 2/5 1/2 3/5 2/3 4/5"
  expect listed((0, 0), (3, 2)) == "1/3 1/2 2/3"
}

test "a line across one square crosses its diagonal" { expect listed((0, 1), (1, 0)) == "1/2" }

test "a line between neighbors is tested halfway" {
  expect listed((1, 1), each((0, 0), (1, 0), (2, 1))) == "1/2"
}

test "a line with no length crosses nothing" { expect listed((1, 1), (1, 1)) == "" }

test "crossings come in order" (a: Near, b: Near, c: Near, d: Near) {
  crossings = line((a, b), (c, d)).crossings()
  expect crossings.map(fraction => F64(fraction.done) / F64(fraction.whole)).is_sorted()
}

test "a spot is part of the way from the start to the end" {
  expect line((4, 0), (1, 2)).spot_at(Fraction { done: 1, whole: 3 })
    == Spot { x: 9, y: 2, scale: 3 }
}
