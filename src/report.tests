import ./places { Place }
import ./terrain { Terrain }

fn at(column: Size, name: Str) -> Place { Place { point: Point { column, row: 0 }, name } }

// Reports on one row, seen from its first point with a tripod height of 2.
fn reported(elevations: List<Int?>, tops: [Place]) -> Text {
  summits = tops.map(place => Summit { place })
  text([survey.viewpoint(Terrain { rows: [elevations] }, at(0, "Hut"), summits, 2)], summits, 2)
}

test "with everything in view, there are no obstructions" {
  expect reported([0, 5, 20], [at(1, "Knoll"), at(2, "")]) == """
    VIEWPOINTS at a tripod height of 2

    In view: Knoll (1, 0) + (2, 0)
      Hut (0, 0)

    """
}

test "each kind of obstruction is explained" {
  summits = [at(4, "Blocked"), at(5, "Void"), at(6, "Both")]
  expect reported([0, 9, 0, 9, 8, none, 0], summits) == """
    VIEWPOINTS at a tripod height of 2

    No summit in view
      Hut (0, 0), unknown for Void (5, 0)

    OBSTRUCTIONS

    From Hut (0, 0)
      Blocked (4, 0): blocked, needs camera height 13 (11 extra)
        ridge at (1, 0), elevation 9: 8 extra
        ridge at (3, 0), elevation 9: 11 extra
      Void (5, 0): unknown
        elevation missing at (5, 0)
      Both (6, 0): blocked, height unknown (at least 23 extra)
        ridge at (1, 0), elevation 9: 9 extra
        ridge at (4, 0), elevation 8: 23 extra
        elevation missing at (5, 0)

    """
}

expect rounded(0, 3) == "0"
expect rounded(300, 3) == "100"
expect rounded(5, 2) == "2.5"
expect rounded(21, 20) == "1.05"
expect rounded(2, 3) == "0.67"
expect rounded(-1, 8) == "-0.13"
expect rounded(-1, 300) == "0"
expect rounded(1999, 1000) == "2"
expect rounded(i128(Int.min_value()) * 7, 7) == "-9223372036854775808"
