// Each chart is of one summit, with an x at each step that sees it. Returns the best run's first
// and last steps, and an x for each summit that it sees.
fn best_of(charts: [Str]) -> (Int, Int, Text)? {
  found = try find(List.filled_by(charts[0].size, step => charts.map(chart => chart[step] == 'x')))
  marks = found.visible_by_summit.map(is_visible => if is_visible { "x" } else { "." })
  (found.run.first, found.run.last, marks.join(""))
}

test "the best run has the most summits, then the most steps, and then is the earliest" {
  expect best_of(["xxxx.", "...xx"]) == (3, 3, "xx")
  expect best_of(["x.xx..."]) == (2, 3, "x")
  expect best_of(["...xx.xx", "xx......"]) == (0, 1, ".x")
}

test "steps that see equally many summits, but different ones, aren't one run" {
  expect best_of(["xx...xxx", "..xx...."]) == (5, 7, "x.")
}

test "there's no best run if no step sees a summit" { expect best_of(["...", "..."]) is none }
