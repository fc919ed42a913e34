// Runs the real main on drawn files, reads its report back, and compares that with the slow model.
import server/scenarios
import ./model { Crest, Pair, Side, Verdict }
import ./scene { FileForm, Place, Scene, Summit, random_scene }

// What a report says. Points and summits are named as they're printed.
data Reading { tripod: Int, groups: List<Group> = [], hindered: List<Hindered> = [] }
data Group { in_view: List<Text>, members: List<Member> = [] }
data Member { point: Text, unknown: List<Text> }
data Hindered { point: Text, obstructions: List<Obstruction> = [] }
data Obstruction { summit: Text, verdict: Verdict, crests: List<Crest> = [], gap: Pair? = none }

// Returns what stands for each * in the pattern, or none if the line doesn't fit it.
fn fields(line: Str, pattern: Str) -> List<Text>? {
  fixed = pattern.split_text("*")
  var rest = try line.strip_prefix(fixed[0]), found = List<Text>()
  for separator in fixed[1..] {
    (field, after) = if separator.is_empty() { (rest, some("")) } else { rest.cut_text(separator) }
    found.push(field)
    rest = try after
  }

  if rest.is_empty() { found } else { none }
}

fn whole(text: Str) -> Int {
  if text.to_int() is some(number) and text == "{number}" { return number }
  panic("{text} isn't a plain whole number")
}

fn decimal(text: Str) -> F64 { text.to_float() else panic("{text} isn't a number") }

// Panics at any line that has no place in a report.
fn read_report(report: Str) -> Reading {
  (viewpoints, obstructions) = report.cut_text("\nOBSTRUCTIONS\n\n")
  paragraphs = viewpoints.split_text("\n\n")
  some([tripod]) =
    fields(paragraphs[0], "VIEWPOINTS at a tripod height of *") else panic("there's no title")
  var reading = Reading { tripod: whole(tripod), groups: paragraphs[1..].map(read_group) }
  if obstructions is some(text) {
    reading.hindered = text.split_text("\n\n").map(each => read_hindered(each, reading.tripod))
  }

  reading
}

fn read_group(paragraph: Str) -> Group {
  lines = paragraph.lines()
  var group = Group { in_view: [] }
  if lines[0] != "No summit in view" {
    some([summits]) = fields(lines[0], "In view: *") else panic("can't read {lines[0]}")
    for summit in summits.split_text(" + ") { group.in_view.push(summit) }
  }

  for line in lines[1..] {
    some([entry]) = fields(line, "  *") else panic("can't read {line}")
    (point, caveat) = entry.cut_text(", unknown for ")
    var member = Member { point, unknown: [] }
    if caveat is some(summits) {
      for summit in summits.split_text(" and ") { member.unknown.push(summit) }
    }

    group.members.push(member)
  }

  group
}

fn read_hindered(paragraph: Str, tripod: Int) -> Hindered {
  lines = paragraph.lines()
  some([point]) = fields(lines[0], "From *") else panic("can't read {lines[0]}")

  // Each summit's line is followed by its details, which are indented further.
  var entries = List<List<Str>>()
  for line in lines[1..] {
    if line.starts_with("    ") {
      entries[entries.size - 1].push(line)
    } else {
      entries.push([line])
    }
  }

  Hindered { point, obstructions: entries.map(entry => read_obstruction(entry, tripod)) }
}

fn read_obstruction(lines: [Str], tripod: Int) -> Obstruction {
  some([summit, words]) = fields(lines[0], "  *: *") else panic("can't read {lines[0]}")
  if words == "blocked at any height" {
    [_, line] = lines else panic("{lines[0]} should have one detail")
    some([ground]) = fields(line, "    the summit is below the grid's ground there, elevation *")
      else panic("can't read {line}")
    return Obstruction { summit, verdict: :under(whole(ground)) }
  }

  var obstruction = Obstruction { summit, verdict: read_verdict(words, tripod) }
  for line in lines[1..] { obstruction.read_detail(line, tripod) }
  obstruction
}

fn read_verdict(text: Str, tripod: Int) -> Verdict {
  if fields(text, "blocked, needs camera height * (* extra)") is some([height, extra]) {
    if whole(height) != tripod + whole(extra) { panic("the extra height is wrong in {text}") }
    :needs(whole(height))
  } else if fields(text, "blocked, height unknown (at least * extra)") is some([extra]) {
    :needs_at_least(tripod + whole(extra))
  } else if text == "unknown" {
    :unknown
  } else {
    panic("can't read {text}")
  }
}

fn Obstruction.read_detail(edit self, line: Str, tripod: Int) {
  if @gap is not none { panic("{line} follows the missing elevation") }
  if fields(line, "    ridge at (*, *), elevation *: * extra") is some([x, y, z, extra]) {
    @crests.push(Crest {
      column: decimal(x),
      row: decimal(y),
      elevation: decimal(z),
      camera_height: tripod + whole(extra),
    })
  } else {
    some([x, y]) = fields(line, "    elevation missing at (*, *)") else panic("can't read {line}")
    @gap = (whole(x), whole(y))
  }
}

// On grids this small, any number that's halfway between two hundredths is exact as a float.
fn to_hundredths(number: F64) -> F64 { decimal(number.to_fixed(2)) }

fn expected_obstruction(
  rows: [List<Int?>],
  point: Place,
  summit: Summit,
  tripod: Int,
) -> Obstruction {
  (start, end) = (point.at, summit.place.at)
  Obstruction {
    summit: summit.label(),
    verdict: model.verdict(rows, start, end, tripod, summit.surveyed),
    crests: model.crests(rows, start, end, tripod, summit.surveyed).map(crest => Crest {
      column: to_hundredths(crest.column),
      row: to_hundredths(crest.row),
      elevation: to_hundredths(crest.elevation),
      camera_height: crest.camera_height,
    }),
    gap: model.gap(rows, start, end, summit.surveyed),
  }
}

fn summits_with(all: [Obstruction], verdict: Verdict) -> List<Text> {
  all.filter(each => each.verdict == verdict).map(each => each.summit)
}

fn expected_reading(drawn: Scene, tripod: Int) -> Reading {
  var reading = Reading { tripod }
  for point in drawn.trail {
    all = drawn.summits.map(summit => expected_obstruction(drawn.rows, point, summit, tripod))
    in_view = summits_with(all, :visible)
    member = Member { point: point.label(), unknown: summits_with(all, :unknown) }
    if edit reading.groups.first_where(group => group.in_view == in_view) is some(group) {
      group.members.push(member)
    } else {
      place = reading.groups.count(group => group.in_view.size >= in_view.size)
      reading.groups.insert(place, Group { in_view, members: [member] })
    }

    obstructions = all.filter(each => each.verdict != :visible)
    if not obstructions.is_empty() {
      reading.hindered.push(Hindered { point: point.label(), obstructions })
    }
  }

  reading
}

test "the report says just what the model does" (
  seed: u64,
  columns: Side,
  rows: Side,
  has_gaps: Bool,
  form: FileForm,
) with scenarios {
  drawn = random_scene(seed, columns, rows, has_gaps, longest_trail: 12)
  for tripod in [0, 1, 3] {
    run = drawn.files(form).run("--tripod {tripod}")
    expect run.exit_code == 0 and run.stderr == ""
    expect read_report(run.stdout) == expected_reading(drawn, tripod)
  }
}
