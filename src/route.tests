fn at(column: Size, row: Size, name: Str = "") -> Place {
  Place { point: Point { column, row }, name }
}

fn labels(trail: [Place]) -> Text { steps(trail, 1).map(step => step.place.label()).join(", ") }

fn distances(trail: [Place], spacing: Spacing) -> List<Int> {
  steps(trail, spacing).map(step => step.distance)
}

test "a trail of one place is a walk of one step" {
  expect steps([at(3, 4, "Hut")], 30) == [Step { place: at(3, 4, "Hut"), distance: 0 }]
}

test "a half goes to the greater coordinate, whichever way the leg runs" {
  expect labels([at(0, 0), at(2, 1), at(0, 0)]) == "(0, 0), (1, 1), (2, 1), (1, 1), (0, 0)"
  expect labels([at(1, 0), at(0, 2), at(1, 0)]) == "(1, 0), (1, 1), (0, 2), (1, 1), (1, 0)"
}

test "a waypoint in the same place as the one before is skipped, with its name" {
  expect labels([at(0, 0), at(0, 0, "Gate"), at(1, 0, "Bend"), at(1, 0, "Again"), at(1, 0)])
    == "(0, 0), Bend (1, 0)"
}

test "a place that I come back to is a new step, and only a waypoint names it" {
  expect labels([at(1, 0, "Hut"), at(2, 0, "Col"), at(0, 0), at(1, 0, "Home")])
    == "Hut (1, 0), Col (2, 0), (1, 0), (0, 0), Home (1, 0)"
}

test "distances follow the straight legs, and not the steps" {
  expect distances([at(0, 0), at(2, 1), at(3, 4)], 100) == [0, 112, 224, 329, 434, 540]
}

test "rounding doesn't add up from leg to leg" {
  expect distances([at(0, 0), at(1, 1), at(2, 2), at(3, 3)], 1) == [0, 1, 3, 4]

  // That's 44,721,359,549.996.
  to_and_fro = List.filled_by(20_001, i => at(i % 2 * 2, i % 2))
  expect distances(to_and_fro, 1_000_000).last() == 44_721_359_550
}

test "a distance that's halfway goes up, even where a float would fall short of the half" {
  expect distances([at(0, 0), at(4, 3)], 1) == [0, 1, 3, 4, 5]
  expect distances([at(0, 0), at(12, 5)], 27)[2] == 59
  expect distances([at(0, 0), at(24, 7)], 12)[1] == 13
}

test "a distance just below a half goes down, even where a float would land on the half" {
  // That's 3,630,838,469.499999996.
  expect distances([at(0, 0), at(3600, 493)], 999_240).last() == 3_630_838_469
}
