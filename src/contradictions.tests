// Draws charts with lines that are well written but may contradict an earlier chart, the lengths
// above them or a grubbed stretch, and checks that just the first such line in each row is blamed.
import ./chart
import ./helpers { gala, mistake_places, orchard_of_files }
import ./layout { Distance }
import ./source { Location }

// A line of the 2023 chart, and what the 2024 chart has in its place.
table Edit        | before: Str | after: Str                                   | is_wrong: Bool {
  same_tree       | gala        | gala                                         | false
  same_gap        | "gap 1.5"   | "gap 1.5"                                    | false
  removed         | gala        | "empty"                                      | false
  unresolved      | gala        | "tree Fuji on M9 planted 2015"               | false
  late_regraft    | gala        | "tree Cox on M9 planted 2015 regrafted 2023" | true
  late_replanting | gala        | "tree Cox on M9 replanted 2023"              | true
  other_base      | gala        | "tree Cox on M7 planted 2015 regrafted 2024" | true
  old_tree        | "empty x3"  | "tree Gala on M9 planted 2023 x3"            | true
}

type Indent = Int where 0 <= it <= 5

data EditedRow { indent: Indent, edits: List<(Indent, Edit)>, is_cut_short: Bool }

test "each row's first contradiction is located" (rows: List<EditedRow>) {
  var before = "season 2023\n", after = "# a copy\nseason 2024\n", expected = List<Location>()
  for number, row in rows {
    var first: Location? = none
    if row.is_cut_short {
      first = Location { line: after.count("\n") + 1, column: row.indent + 1 }
    }

    before += "row {number} spacing 4\n"
    after += "{" ".repeat(row.indent)}row {number} spacing 4\n"
    for (indent, change) in row.edits {
      if change.is_wrong and first is none {
        first = Location { line: after.count("\n") + 1, column: indent + 1 }
      }

      before += "{change.before}\n"
      after += "{" ".repeat(indent)}{change.after}\n"
    }

    if row.is_cut_short { before += "gap 0.001\n" }
    if first is some(at) { expected.push(at) }
  }

  _ = orchard_of_files([("after", after), ("before", before)]) catch e {
    expect e.file == "after" and e.mistakes.map(each => each.at) == expected
    return
  }

  expect expected.is_empty()
}

// A line in a row whose spacing is 4, and the ground that it takes, in thousandths.
table Step   | text: Str    | ground: Int | wrong_column: Int? {
  tree       | gala         | 4000        | none
  run        | "empty x3"   | 12000       | none
  gap        | "gap 0.125"  | 125         | none
  comment    | "# at 1"     | 0           | none
  misspelled | "emty"       | 0           | 1
  extra_word | "gap 1 m"    | 0           | 7
  open_quote | `tree "Gala` | 0           | 6
  bad_check  | "at 1,5"     | 0           | 4
}

// How far a check is from the truth, in thousandths.
type Slip = Int where -4000 <= it <= 4000
type RowLine = step(Step) | true_check | check(Slip)

// Each row's positions and length.
fn measurements(text: Str) -> List<List<Distance>> {
  chart.parse("test", text).rows
    .map(row => row.walk.stops.map(stop => stop.position) + [row.walk.length])
}

test "a chart is accepted only if every check is true, and the checks move nothing" (
  rows: List<List<RowLine>>,
) {
  var lines: List<Text> = ["season 2024"], expected = List<Location>()
  for number, row in rows {
    lines.push("row {number} spacing 4")
    var ground = 0, has_mistake = false
    for line in row {
      var column: Int? = none
      if line is :step(step) {
        lines.push(step.text)
        ground += step.ground
        column = step.wrong_column
      } else {
        stated = if line is :check(slip) { (ground + slip).abs() } else { ground }
        lines.push("at {stated / 1000}.{(stated % 1000).zero_pad(3)}")
        if stated != ground and not has_mistake { column = 4 }
      }

      if column is some(wrong) {
        expected.push(Location { line: lines.size, column: wrong })
        has_mistake = true
      }
    }
  }

  expect mistake_places(lines.join("\n")) == expected
  if expected.is_empty() {
    unchecked = lines.filter(line => not line.starts_with("at "))
    expect measurements(lines.join("\n")) == measurements(unchecked.join("\n"))
  }
}

// Lengths are whole meters, and years are counted from 2020, so that ties are common.
type Small = Int where 0 <= it <= 4

// `to` is counted from a meter before the line's own position.
type StretchLine =
  | grubbed(year: Small, to: Small?)
  | tree(planted: Small, is_replanted: Bool, is_pair: Bool)
  | empty
  | spacing(Small)
  | false_check

test "a chart is accepted only if no line contradicts a stretch" (rows: List<List<StretchLine>>) {
  var lines: List<Text> = ["season 2024"], expected = List<Location>()
  for number, row in rows {
    lines.append(["row {number} spacing 1", "gap 1"])
    var here = 1, spacing = 1, has_mistake = false, stretches = List<(Int, Int, Int)>()
    for line in row {
      // The years of all the stretches that the line is in.
      years = stretches.filter(((_, start, end)) => start <= here < end).map(each => each.0)
      var column: Int? = none
      match line {
        :grubbed(year, to) => {
          end = to.map(offset => here - 1 + offset)
          lines.push("grubbed {2020 + year}{end.map(length => " to {length}") else ""}")
          if not years.is_empty() { column = 1 }
          if end is some(length) and length <= here { column = 17 }
          stretches.push((year, here, end else Int.max_value()))
        }
        :tree(planted, is_replanted, is_pair) => {
          count = if is_pair { 2 } else { 1 }
          verb = if is_replanted { "replanted" } else { "planted" }
          lines.push("tree Cox on M9 {verb} {2020 + planted} x{count}")
          if years.any(year => planted < year) { column = 1 }
          here += count * spacing
        }
        :empty => {
          lines.push("empty")
          here += spacing
        }
        :spacing(extra) => {
          spacing = 1 + extra
          lines.push("spacing {spacing}")
        }
        :false_check => {
          lines.push("at 0")
          column = 4
        }
      }

      if column is some(wrong) and not has_mistake {
        expected.push(Location { line: lines.size, column: wrong })
        has_mistake = true
      }
    }
  }

  expect mistake_places(lines.join("\n")) == expected
}
