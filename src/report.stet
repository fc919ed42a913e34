// Words the survey for a photographer.
import ./places { Summit }
import ./sight { Height, Ridge, Verdict }
import ./survey { Combination, Viewpoint }
import ./terrain { Point, Scale, Spot }

pub fn text(viewpoints: [Viewpoint], summits: [Summit], tripod: Height) -> Text {
  var report = "VIEWPOINTS at a tripod height of {tripod}\n"
  for combination in survey.combinations(viewpoints) {
    add_combination(edit report, combination, summits)
  }

  hindered = viewpoints.filter(viewpoint => viewpoint.verdicts.any(each => each is not :visible))
  if not hindered.is_empty() { report.add("\nOBSTRUCTIONS\n") }
  for viewpoint in hindered {
    report.add("\nFrom {viewpoint.place.label()}\n")
    for index, verdict in viewpoint.verdicts {
      add_obstruction(edit report, summits[index], verdict, tripod)
    }
  }

  report
}

fn add_combination(edit report: Text, combination: Combination, summits: [Summit]) {
  in_view = labels(summits, combination.visible_by_summit)
  report.add(
    if in_view.is_empty() { "\nNo summit in view\n" } else { "\nIn view: {in_view.join(" + ")}\n" }
  )

  for viewpoint in combination.viewpoints {
    unknown = labels(summits, viewpoint.verdicts.map(verdict => verdict is :unknown(_)))
    caveat = if unknown.is_empty() { "" } else { ", unknown for {unknown.join(" and ")}" }
    report.add("  {viewpoint.place.label()}{caveat}\n")
  }
}

pub fn labels(summits: [Summit], is_chosen: [Bool]) -> List<Text> {
  var chosen = List<Text>()
  for index, summit in summits {
    if is_chosen[index] { chosen.push(summit.label()) }
  }

  chosen
}

fn add_obstruction(edit report: Text, summit: Summit, verdict: Verdict, tripod: Height) {
  match verdict {
    :visible => {}
    :blocked(height, ridges) => {
      report.add(
        "  {summit.label()}: blocked, needs camera height {height} ({height - tripod} extra)\n"
      )
      add_ridges(edit report, ridges, tripod)
    }
    :blocked_with_gap(bound, ridges, gap) => {
      report.add("  {summit.label()}: blocked, height unknown (at least {bound - tripod} extra)\n")
      add_ridges(edit report, ridges, tripod)
      add_gap(edit report, gap)
    }
    :buried(ground) => {
      report.add("  {summit.label()}: blocked at any height\n")
      report.add("    the summit is below the grid's ground there, elevation {ground}\n")
    }
    :unknown(gap) => {
      report.add("  {summit.label()}: unknown\n")
      add_gap(edit report, gap)
    }
  }
}

fn add_ridges(edit report: Text, ridges: [Ridge], tripod: Height) {
  for ridge in ridges {
    elevation = rounded(ridge.ground, ridge.crest.scale)
    extra = ridge.camera_height - tripod
    report.add("    ridge at {position(ridge.crest)}, elevation {elevation}: {extra} extra\n")
  }
}

fn add_gap(edit report: Text, gap: Point) {
  report.add("    elevation missing at ({gap.column}, {gap.row})\n")
}

fn position(spot: Spot) -> Text {
  "({rounded(spot.x, spot.scale)}, {rounded(spot.y, spot.scale)})"
}

// Shows `value / scale` to at most two decimal places. No verdict uses a rounded number.
fn rounded(value: i128, scale: Scale) -> Text {
  hundredths = (value.abs() * 100 + scale / 2) / scale
  sign = if value < 0 and hundredths > 0 { "-" } else { "" }
  "{sign}{hundredths / 100}.{Int(hundredths % 100).zero_pad(2)}".without_trailing_zeros()
}
