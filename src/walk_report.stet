// Words what a walk sees.
import ./camera { Camera }
import ./places { Summit }
import ./report
import ./route { Step }
import ./runs { Run }
import ./stretches { Outlook }
import ./walk { Findings }

pub fn text(steps: [Step], findings: Findings, summits: [Summit], camera: Camera) -> Text {
  length = steps[steps.size - 1].distance
  reaching = if camera.given_reach is some(height) { ", reaching {height}" } else { "" }
  var page = "WALK of length {length} at a tripod height of {camera.tripod}{reaching}\n"
  for index, summit in summits {
    page.add("\n{summit.label()}\n")
    for stretch in findings.views[index].stretches {
      page.add("  {span(steps, stretch.run)}: {describe(steps, stretch.outlook)}\n")
    }
  }

  if findings.best is some(best) {
    in_view = report.labels(summits, best.visible_by_summit).join(" + ")
    page.add("\nBest: {span(steps, best.run)}: {in_view}\n")
  } else {
    page.add("\nBest: no summit in view\n")
  }

  page
}

fn span(steps: [Step], run: Run) -> Text {
  (first, last) = (steps[run.first], steps[run.last])
  if run.size() == 1 { return "{first.distance}, {first.place.label()}" }
  "{first.distance}-{last.distance}, {first.place.label()} to {last.place.label()}"
}

fn describe(steps: [Step], outlook: Outlook) -> Text {
  match outlook {
    :in_view => "in view"
    :in_reach(height) => "in reach with camera height {height}"
    :hidden(some(easiest)) => {
      "hidden, easiest at {steps[easiest.step].place.label()} with camera height {easiest.height}"
    }
    :hidden(none) => "hidden, height unknown"
    :buried => "hidden at any height"
    :unknown => "unknown"
  }
}
