import ./helpers { gala, row_a, spots_or_errors }

// Positions, and rows that get shorter

test "an empty spot or a gap removes a tree and moves no other" {
  hole = each("empty", "gap 4", "gap 1.5; gap 2.5")
  expect spots_or_errors([row_a(2023, "{gala} x3"), row_a(2024, "{gala}; {hole}; {gala}")])
    == "A0=Gala A4=none/removed A8=Gala"
}

test "new trees may fill a gap, lengthen a row or stand closer" {
  fuji = "tree Fuji on G41 planted 2024"
  expect spots_or_errors([row_a(2023, "gap 4; {gala}"), row_a(2024, "{fuji}; {gala}; {fuji}")])
    == "A4=Gala A0=Fuji A8=Fuji"
  closer = "season 2024; row a spacing 3; tree Fuji on G41 replanted 2024 x3"
  expect spots_or_errors([row_a(2023, "{gala} x2"), closer])
    == "A0=Fuji/replaced A4=none/removed A3=Fuji A6=Fuji"
}

test "a row that's interplanted still ends at the same tree" {
  fuji = "tree Fuji on G41 planted 2024"
  closer = "season 2024; row A spacing 2; {gala}; {fuji}; {gala}"
  expect spots_or_errors([row_a(2023, "{gala} x2"), closer]) == "A0=Gala A4=Gala A2=Fuji"
  expect spots_or_errors([row_a(2023, "{gala} x2; empty"), closer]).contains("long here, but was")
}

test "a later chart has to repeat a spacing, or the old trees would move" {
  before = row_a(2023, "{gala}; spacing 2; {gala} x2")
  expect spots_or_errors([before, before.replace("2023", "2024")]) == "A0=Gala A4=Gala A6=Gala"
  expect spots_or_errors([before, row_a(2024, "{gala} x3")])
    .starts_with("c1:3:1: row A at 8 m: the 2023")
}

test "whether a row is shorter goes by the spacing of its last spot, or else its row line's" {
  (before, after, is_shorter) = each(
    ("empty x3", "empty x2; spacing 1; empty", false),
    ("empty x3", "empty x2; spacing 1; empty; spacing 4", false),
    ("empty x3", "empty; spacing 1; empty x4", true),
    ("empty x3; gap 2", "empty x2; spacing 1; empty; spacing 4; gap 2", false),
    ("empty x3; gap 2", "empty x3; spacing 1", true),
    ("empty x3; gap 2", "empty x3; spacing 1; gap 1", true),
    ("empty x3; gap 2; spacing 9", "empty x3", true),
    ("gap 12", "spacing 1; gap 9", true),
    ("gap 12; spacing 1", "gap 8; spacing 1; empty", false),
  )
  expect spots_or_errors([row_a(2023, before), row_a(2024, after)]).contains("long here")
    == is_shorter
}

test "deleting a tree's line or a gap is refused" {
  expect spots_or_errors([
    row_a(2023, "{gala}; {each(gala, "gap 4")}; {gala}"),
    row_a(2024, "{gala} x2"),
  ]).starts_with("c1:2:1: row A is 8 m long here, but was 12 m in 2023.")
}

test "a longer gap is refused, even among trees planted in the previous chart's season" {
  tree = "tree Gala on M9 {each("planted 2015", "planted 2023", "replanted 2023")}"
  expect spots_or_errors([row_a(2023, "gap 2; {tree} x3"), row_a(2024, "gap 2.5; {tree} x3")])
    .starts_with("c1:4:1: row A at 2.5 m: the 2023 chart has no tree here.")
}

table Line | text: Str {
  tree     | "tree Gala on M9 planted 2023"
  empty    | "empty"
  gap      | "gap 4"
  narrow   | "gap 0.5"
}

test "adding or deleting any line before a tree is refused" (
  before: List<Line>,
  line: Line,
  after: List<Line>,
  trailing_empties: u8,
) {
  start = before.map(each => "{each.text}; ").join("")
  end = after.map(each => "{each.text}; ").join("") + gala + "; empty".repeat(trailing_empties % 3)
  (short, long) = (start + end, "{start}{line.text}; {end}")
  expect spots_or_errors([row_a(2023, long), row_a(2024, short)]).contains("long here, but was")
  expect spots_or_errors([row_a(2023, short), row_a(2024, long)]).contains("chart has no tree here")
}

// Grubbing

test "grubbing ends just the trees in its stretch" {
  (marks, expected) = each(
    ("grubbed 2024", "A0=none/grubbed(2024) A4=none/grubbed(2024) A8=none/grubbed(2024)"),
    ("{gala}; grubbed 2022 to 8; empty; {gala}", "A0=Gala A4=none/grubbed(2022) A8=Gala"),
    ("{gala}; grubbed 2022 to 4.001; empty x2", "A0=Gala A4=none/grubbed(2022) A8=none/removed"),
    ("gap 0.001; grubbed 2022", "A0=none/removed A4=none/grubbed(2022) A8=none/grubbed(2022)"),
    (
      "grubbed 2023 to 4; empty; {gala}; grubbed 2022",
      "A0=none/grubbed(2023) A4=Gala A8=none/grubbed(2022)",
    ),
    ("{gala} x3; grubbed 2022", "A0=Gala A4=Gala A8=Gala"),
  )
  expect spots_or_errors([row_a(2021, "{gala} x3"), row_a(2024, marks)]) == expected
}

test "only a new line with no end lets a row get shorter" {
  var charts: List<Text> = [row_a(2021, "{gala} x3")]
  expect spots_or_errors(charts + [row_a(2024, "{gala}; grubbed 2022 to {each(8, 12, 99)}; empty")])
    .starts_with("c1:2:1: row A is 8 m long here, but was 12 m in 2021.")

  charts.push(row_a(2023, "{gala}; grubbed 2022; empty x2"))
  expect spots_or_errors(
    charts + [row_a(2024, "{each(gala, "grubbed 2024 to 4; empty")}; grubbed 2022")]
  ).starts_with("c2:2:1: row A is 4 m long here, but was 12 m in 2023.")
}

test "a grubbed line is judged by when its row was last charted" {
  expect spots_or_errors([row_a(2021, gala), "season 2023", row_a(2024, "grubbed 2022")])
    == "A0=none/grubbed(2022)"
}

test "a stretch doesn't excuse the trees outside it" {
  before = row_a(2021, "{gala} x3")
  expect spots_or_errors([before, row_a(2024, "grubbed 2022 to 8; gap 8.5; {gala}")])
    .starts_with("c1:5:1: row A at 8.5 m: the 2021 chart has no tree here.")
  expect spots_or_errors([
    before,
    row_a(2024, "tree Fuji on M9 planted 2022; grubbed 2022 to 8; gap 8"),
  ]) == "A0=Fuji/unresolved A4=none/grubbed(2022) A8=none/removed"
}

test "an old grubbed line needs an earlier one with the same row, year and stretch" {
  charts: List<Text> = [
    row_a(2021, "{gala} x3; row B spacing 4; grubbed 2019 to 4"),
    row_a(2022, "{gala}; grubbed 2022 to 8; empty; {gala}"),
    row_a(2023, "{gala}; empty; {gala}"),
  ]
  copied = "{gala}; grubbed 2022 to 8.0; empty; {gala}; row b spacing 4; grubbed 2019 to 4"
  expect spots_or_errors(charts + [row_a(2024, copied)]) == spots_or_errors(charts)

  // Each of these rows is too short as well, and has a contradiction on an earlier line.
  wrong = each(
    "grubbed 2023 to 8",
    "grubbed 2021 to 8",
    "grubbed 2022 to 12",
    "grubbed 2022",
    "gap 1; grubbed 2022 to 8",
  )
  reported = spots_or_errors(charts + [row_a(2024, "{gala} regrafted 2020; {wrong}")])
  expect reported.starts_with("c3:{4 + wrong.count(";")}:1: row A: the charts up to 2023 don't")
  expect reported.lines().size == 1
  expect spots_or_errors(charts + [row_a(2024, "grubbed 2019 to 4; gap 12")])
    .starts_with("c3:3:1: row A: the charts up to 2023 don't have a grubbing in 2019 from 0 m to 4")
}
