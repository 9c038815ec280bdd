// The `added` and `renamed` notes on row lines, case by case. row_notes_model.tests draws them at
// random, and chart.tests has how they're written.
import server/scenarios { CommandResult }
import ./helpers { error_lines, gala, orchard_of_files, row_a, spots_or_errors }
import ./main { run_on }

const galas_2021 = "season 2021; row 1 spacing 4; tree Gala on M9 planted 2015 x3"

const two_rows_2021 = "season 2021; row A spacing 4; tree Gala on M9 planted 2015 x3; "
  + "row B spacing 5; tree Cox on MM106 planted 1998"

const b_is_taken =
  "2024.chart:2:1: row A can't be renamed B: another row goes by B. Choose another "
    + "name, or rename that row too\n"

// Each row has one tree, whose variety shows which row it really is.
fn row(name: Str, variety: Str, note: Str = "") -> Text {
  "row {name} spacing 4 {note}\ntree {variety} on M9 planted 2015\n"
}

fn renamed(name: Str, from: Str, variety: Str) -> Text {
  row(name, variety, "renamed 2024 from {from}")
}

// Applies the charts after one of 2021, and lists each row's name and trees, or else the errors.
fn rows_or_errors(later: [(Int, Text)]) -> Text {
  first = row("A", "Gala") + row("B", "Cox") + row("C", "Fuji") + "row D spacing 4\ngrubbed 2020"
  var files: List<(Text, Text)> = [("2021", "season 2021\n{first}")]
  for (season, rows) in later { files.push(("{season}", "season {season}\n{rows}")) }
  built = orchard_of_files(files) catch e { return error_lines(e) }
  built.rows
    .map((_, each) => {
      trees = each.spots.values().map(spot => {
        "={spot.standing?.graft.variety.text else "none"}{"/former".repeat(spot.former.size)}"
      })

      "{each.name.text}{trees.join("")}"
    })
    .join(" ")
}

fn in_any_order(rows: [Text]) -> Text {
  start = each(0..rows.size)
  turned = rows[start..] + rows[..start]
  if each(false, true) { turned.reversed().join("") } else { turned.join("") }
}

// New rows, and the `added` note

test "a new row needs a note only for old trees, and the report never shows it" with scenarios {
  rows = "row 1 spacing 4; tree Gala on M9 planted 2015 x3; row 2 spacing 5 added 2024; "
    + "tree Cox on MM106 planted 2021; row 3 spacing 3; tree Fuji on G41 planted 2022"
  stdout = """
    Inventory for 2025
    Row  Position  Variety  Rootstock  Planted  Age  Status    Graft history
    1         0 m  Gala     M9         2015      10  original  Gala 2015
    1         4 m  Gala     M9         2015      10  original  Gala 2015
    1         8 m  Gala     M9         2015      10  original  Gala 2015
    2         0 m  Cox      MM106      2021       4  original  Cox 2021
    3         0 m  Fuji     G41        2022       3  original  Fuji 2022

    Totals by variety
    Variety        Trees  Of them unresolved
    Cox                1                   0
    Fuji               1                   0
    Gala               3                   0
    All varieties      5                   0

    """
  expect run_on([galas_2021, "season 2024; {rows}", "season 2025; {rows}"])
    == CommandResult { exit_code: 0, stdout }
}

test "a mistyped row is refused, and isn't counted twice" with scenarios {
  mistyped = "season 2024; row 01 spacing 4; tree Gala on M9 planted 2015 x3"
  expect run_on([galas_2021, mistyped]) == CommandResult {
    exit_code: 2,
    stderr: "2024.chart:2:1: row 01 isn't in any earlier chart, but has a tree that was planted "
      + "by 2021. Either correct the name, or write 'added YEAR' on this line, with a year after "
      + "2021\n",
  }
}

test "a mistyped row is refused even if it's been grubbed" with scenarios {
  ended = run_on([
    "season 2021; row 1 spacing 4; tree Cox on MM106 planted 1998 x3",
    "season 2024; row 01 spacing 2; grubbed 2022; tree Gala on M9 planted 2023 x6",
  ])
  expect ended.exit_code == 2 and ended.stdout == ""
  expect ended.stderr.starts_with(
    "2024.chart:2:1: row 01 isn't in any earlier chart, but has a 'grubbed'"
  )
}

test "a note that's copied forward doesn't excuse a later change of name" with scenarios {
  ended = run_on([
    galas_2021,
    "season 2024; row 2 spacing 5 added 2024; tree Cox on MM106 planted 1998",
    "season 2025; ; row Two spacing 5 added 2024; tree Cox on MM106 planted 1998",
  ])
  expect ended.exit_code == 2 and ended.stdout == ""
  expect ended.stderr.starts_with("2025.chart:3:1: row Two isn't in any earlier chart")
}

// Years are drawn as how long before the chart's season they are.
type YearsAgo = Int where 0 <= it <= 5

data DrawnTree { age: YearsAgo, is_replanted: Bool, is_regrafted: Bool }
data NewRow { added: YearsAgo?, spots: List<DrawnTree?>, grubbed: YearsAgo? }

fn DrawnTree.line(self) -> Text {
  "tree Cox on M9 {if @is_replanted { "re" } else { "" }}planted {2024 - @age}"
    + if @is_regrafted { " regrafted 2024" } else { "" }
}

test "a new row is refused just if it has an old tree or a grubbed line, and no new note" (
  earlier: List<(YearsAgo, Bool)>,
  rows: List<NewRow>,
) {
  // The earlier charts come in any order, and needn't have any rows.
  var texts = Map<Int, Text>()
  for (ago, has_rows) in earlier {
    season = 2023 - ago
    texts[season] = if has_rows { row_a(season, "empty") } else { "season {season}" }
  }

  previous = texts.keys().max() else 0
  var lines: List<Text> = ["season 2024"], expected = List<Text>()
  for number, row in rows {
    note = row.added.map(ago => " added {2024 - ago}") else ""
    lines.push("row {number} spacing 4{note}")
    has_old_tree = row.spots.any(each => each is some(tree) and 2024 - tree.age <= previous)
    has_new_note = row.added is some(ago) and 2024 - ago > previous
    is_grubbed_later = row.grubbed is not none and not texts.is_empty()
    if (has_old_tree or is_grubbed_later) and not has_new_note {
      expected.push("c0:{lines.size}:1: row {number}")
    }

    lines.append(row.spots.map(each => each?.line() else "empty"))
    if row.grubbed is some(ago) { lines.push("grubbed {2024 - ago}") }
  }

  reported = spots_or_errors([lines.join("; ")] + texts.values())
    .lines()
    .filter(line => line.starts_with("c"))
  expect reported.map(line => Text(line.cut_text(" isn't in any earlier chart").0)) == expected
}

test "an added note is refused just if it's dated after its row's previous chart" {
  charts: List<Text> = [row_a(2021, gala), "season 2023"]
  year = each(2019..=2024)
  row = "season 2024; row a spacing 4 added {year}"
  if year <= 2021 {
    expect spots_or_errors(charts + ["{row}; {gala}"]) == "A0=Gala"
  } else {
    // It comes ahead of a short row, a false copy and a tree's own mistake.
    reported =
      spots_or_errors(charts + ["{row}; {each(gala, "", "grubbed 2020", "{gala} regrafted 2020")}"])
    expect reported.starts_with("c2:2:1: row a can't have been added")
      and reported.lines().size == 1
  }
}

test "an added row can't take over a row that's left out" with scenarios {
  ended = run_on([
    "season 2021; row A spacing 4; tree Gala on M9 planted 2015 x3",
    "season 2024; row A spacing 4 added 2024; tree Cox on M9 replanted 2023 x3",
  ])
  expect ended == CommandResult {
    exit_code: 2,
    stderr: "2024.chart:2:1: row A can't have been added in 2024: a row that was charted in 2021 "
      + "goes by that name. Choose another name, or drop the note if it's the same row\n",
  }
}

test "an added row can't take over a retired row, even with a note from before the last chart"
    with scenarios {
  ended = run_on([
    "season 2020; row A spacing 4; {gala}; row B spacing 4; {gala}",
    "season 2021; row A spacing 4; grubbed 2021",
    "season 2023; row B spacing 4; {gala}",
    "season 2024; row A spacing 3 added 2022; tree Cox on M9 planted 2022 x2",
  ])
  expect ended == CommandResult {
    exit_code: 2,
    stderr: "2024.chart:2:1: row A can't have been added in 2022: a row that was charted in 2021 "
      + "goes by that name. Choose another name, or drop the note if it's the same row\n",
  }
}

// Renames that are carried out

test "a renamed row keeps its history and its place, under its new name" with scenarios {
  ended = run_on([
    two_rows_2021,
    `season 2024; row B spacing 5; tree Cox on MM106 planted 1998; `
      + `row "North 1" spacing 4 renamed 2024 from A; `
      + `tree Fuji on M9 planted 2015 regrafted 2023; empty; tree Gala on G41 replanted 2022`,
  ])
  expect ended.exit_code == 0
  expect ended.stdout == """
    Inventory for 2024
    Row      Position  Variety  Rootstock  Planted  Age  Status       Graft history
    North 1       0 m  Fuji     M9         2015       9  regrafted    Gala 2015 > Fuji 2023
    North 1       4 m  (empty)
    North 1       8 m  Gala     G41        2022       2  replacement  Gala 2022
    B             0 m  Cox      MM106      1998      26  original     Cox 1998

    Former trees
    Row      Position  Rootstock  Planted  Fate              Graft history
    North 1       4 m  M9         2015     removed by 2024   Gala 2015
    North 1       8 m  M9         2015     replaced by 2024  Gala 2015

    Totals by variety
    Variety        Trees  Of them unresolved
    Cox                1                   0
    Fuji               1                   0
    Gala               1                   0
    All varieties      3                   0

    """
}

test "a row may be renamed again, and a note that's copied forward changes nothing" with scenarios {
  ended = run_on([
    two_rows_2021,
    `season 2022; row "North 1" spacing 4 renamed 2022 from a; `
      + `tree Gala on M9 planted 2015 x2; tree Fuji on M9 planted 2015 regrafted 2022`,
    `season 2023; row "North 1" spacing 4 renamed 2022 from a; `
      + `tree Gala on M9 planted 2015 x2; tree Fuji on M9 planted 2015 regrafted 2022`,
    `season 2024; row N1 spacing 4 renamed 2024 from "north 1"; `
      + `tree Gala on M9 planted 2015 x2; tree Fuji on M9 planted 2015`,
    "season 2025; row B spacing 5; tree Cox on MM106 planted 1998",
  ])
  expect ended.exit_code == 0
  expect ended.stdout == """
    Inventory for 2025
    Row  Position  Variety  Rootstock  Planted  Age  Status     Graft history
    N1        0 m  Gala     M9         2015      10  original   Gala 2015
    N1        4 m  Gala     M9         2015      10  original   Gala 2015
    N1        8 m  Fuji     M9         2015      10  regrafted  Gala 2015 > Fuji 2022
    B         0 m  Cox      MM106      1998      27  original   Cox 1998

    Rows as they were last charted
    Row  Season
    N1   2024

    Totals by variety
    Variety        Trees  Of them unresolved
    Cox                1                   0
    Fuji               1                   0
    Gala               2                   0
    All varieties      4                   0

    """
}

test "a row that recent charts left out is renamed, and judged against its own last chart"
    with scenarios {
  ended = run_on([
    two_rows_2021,
    "season 2022; row A spacing 4; tree Gala on M9 planted 2015 x2; grubbed 2022",
    "season 2023; row B spacing 5; tree Cox on MM106 planted 1998",
    "season 2024; row West spacing 4 renamed 2024 from A; "
      + "tree Fuji on M9 planted 2015 regrafted 2023; tree Cox on M9 planted 2015; "
      + "grubbed 2022; tree Jazz on G41 planted 2023",
  ])
  expect ended.exit_code == 1
  expect ended.stdout == """
    Inventory for 2024
    Row   Position  Variety  Rootstock  Planted  Age  Status      Graft history
    West       0 m  Fuji     M9         2015       9  regrafted   Gala 2015 > Fuji 2023
    West       4 m  Cox      M9         ?          ?  UNRESOLVED  ? > Cox by 2024
    West       8 m  Jazz     G41        2023       1  original    Jazz 2023
    B          0 m  Cox      MM106      1998      26  original    Cox 1998

    Rows as they were last charted
    Row  Season
    B    2023

    Former trees
    Row   Position  Rootstock  Planted  Fate                Graft history
    West       4 m  M9         2015     unresolved in 2024  Gala 2015
    West       8 m  M9         2015     grubbed in 2022     Gala 2015

    Totals by variety
    Variety        Trees  Of them unresolved
    Cox                2                   1
    Fuji               1                   0
    Jazz               1                   0
    All varieties      4                   1

    Unresolved: note 'regrafted YEAR' or 'replanted YEAR' on each of these chart lines
    Row   Position  Was               Became           Chart line
    West       4 m  Gala on M9, 2015  Cox on M9, 2015  2024.chart:4:1

    """
}

test "a renamed row's trees can't be shifted" with scenarios {
  ended = run_on([
    two_rows_2021,
    "season 2024; row West spacing 4 renamed 2023 from A; tree Gala on M9 planted 2015; "
      + "gap 1; tree Gala on M9 planted 2015 x2",
  ])
  expect ended.exit_code == 2 and ended.stdout == ""
  expect ended.stderr.starts_with("2024.chart:5:1: row West at 5 m: the 2021 chart has no tree")
}

test "rows may swap their names, or pass them along" {
  (last, expected) = each(("A", "B=Gala C=Cox A=Fuji D"), ("E", "B=Gala C=Cox E=Fuji D"))
  rows = [renamed("B", "A", "Gala"), renamed("C", "B", "Cox"), renamed(last, "C", "Fuji")]
  expect rows_or_errors([(2024, in_any_order(rows))]) == expected
}

test "the old name is matched like any other, and the new one may only respell it" {
  expect rows_or_errors([(2024, renamed("a", each("A", "a", "\"A\u{200b}\""), "Gala"))])
    == "a=Gala B=Cox C=Fuji D"
}

test "a retired row may be renamed, to free its name" {
  rows = renamed("D", "A", "Gala") + "row Old spacing 4 renamed 2024 from D"
  expect rows_or_errors([(2024, rows)]) == "D=Gala B=Cox C=Fuji Old"
}

// Names that are given up

test "a name that was given up is free for a new row, which inherits nothing" {
  (west, new) = (renamed("West", "A", "Gala"), row("A", "Jazz", "added 2024"))
  expect rows_or_errors([(2024, in_any_order([west, new]))]) == "West=Gala B=Cox C=Fuji D A=Jazz"
}

test "a row isn't counted twice if a chart still has it under its old name" {
  (west, stale) = (renamed("West", "A", "Gala"), row("A", "Gala"))
  expect rows_or_errors([(2024, west), (2025, stale)])
    == "2025:2:1: row A was renamed, so this is a new row, but has a tree that was planted by 2024. "
      + "Either correct the name, or write 'added YEAR' on this line, with a year after 2024"
  expect rows_or_errors([(2024, in_any_order([west, stale]))]).contains(":1: row A was renamed, so")
}

test "a name that was given up can't be renamed again, but its row may go back to it" {
  west = (2022, row("West", "Gala", "renamed 2022 from A"))
  expect rows_or_errors([west, (2024, renamed("A", "West", "Gala"))]) == "A=Gala B=Cox C=Fuji D"
  expect rows_or_errors([west, (2024, renamed(each("West", "East"), "A", "Gala"))])
    .contains("no row goes by A as of the 2022 chart")
}

test "after a swap, one chart may rename a row, reuse its name and copy the other's note"
    with scenarios {
  cox = "tree Cox on MM106 planted 1998"
  ended = run_on([
    "season 2021; row A spacing 4; {gala}; row B spacing 5; {cox}",
    "season 2022; row A spacing 5 renamed 2022 from B; {cox}; "
      + "row B spacing 4 renamed 2022 from A; {gala}",
    "season 2024; row A spacing 3 added 2024; tree Bramley on M25 planted 1970; "
      + "row Old spacing 5 renamed 2023 from A; {cox}; "
      + "row B spacing 4 renamed 2022 from A; tree Fuji on M9 planted 2015 regrafted 2023",
  ])
  expect ended.exit_code == 0
  expect ended.stdout == """
    Inventory for 2024
    Row  Position  Variety  Rootstock  Planted  Age  Status     Graft history
    B         0 m  Fuji     M9         2015       9  regrafted  Gala 2015 > Fuji 2023
    Old       0 m  Cox      MM106      1998      26  original   Cox 1998
    A         0 m  Bramley  M25        1970      54  original   Bramley 1970

    Totals by variety
    Variety        Trees  Of them unresolved
    Bramley            1                   0
    Cox                1                   0
    Fuji               1                   0
    All varieties      3                   0

    """
}

// Notes that rename nothing: those in the earliest chart, copies, and those dated too early

test "a renamed note in the earliest chart changes nothing" with scenarios {
  ended = run_on([
    `season 2024; row "North 1" spacing 4 renamed 2024 from A; ` + `tree Gala on M9 planted 2015`,
  ])
  expect ended.exit_code == 0
  expect ended.stdout == """
    Inventory for 2024
    Row      Position  Variety  Rootstock  Planted  Age  Status    Graft history
    North 1       0 m  Gala     M9         2015       9  original  Gala 2015

    Totals by variety
    Variety        Trees  Of them unresolved
    Gala               1                   0
    All varieties      1                   0

    """
}

test "true copies of row notes may be kept, dropped or brought back" with scenarios {
  row_c = "row C spacing 4 added 2023; tree Cox on MM106 planted 1998"
  ended = run_on([
    "season 2021; row North spacing 4 renamed 2019 from A; {gala}; row B spacing 4; {gala}",
    "season 2023; row North spacing 4; {gala}; "
      + "row South spacing 4 renamed 2022 from B; {gala}; {row_c}",
    "season 2024; row North spacing 4 renamed 2019 from a; {gala}; "
      + "row South spacing 4 renamed 2022 from B; tree Fuji on M9 planted 2015 regrafted 2024; "
      + row_c,
  ])
  expect ended.exit_code == 0
  expect ended.stdout == """
    Inventory for 2024
    Row    Position  Variety  Rootstock  Planted  Age  Status     Graft history
    North       0 m  Gala     M9         2015       9  original   Gala 2015
    South       0 m  Fuji     M9         2015       9  regrafted  Gala 2015 > Fuji 2024
    C           0 m  Cox      MM106      1998      26  original   Cox 1998

    Totals by variety
    Variety        Trees  Of them unresolved
    Cox                1                   0
    Fuji               1                   0
    Gala               1                   0
    All varieties      3                   0

    """
}

test "a swap that's copied forward isn't made twice" {
  swapped = renamed("B", "A", "Gala") + renamed("A", "B", "Cox")
  expect rows_or_errors([(2024, swapped), (2025, swapped)]) == "B=Gala A=Cox C=Fuji D"
}

test "a note is new only if it's dated after the chart just before, even in a row that's left out" {
  late = row("West", "Gala", "renamed 2023 from A")
  expect rows_or_errors([(2022, ""), (2024, late)]) == "West=Gala B=Cox C=Fuji D"
  expect rows_or_errors([(2023, ""), (2024, late)])
    == "2024:2:1: row West: the charts up to 2023 don't have 'renamed 2023 from A' for this row. "
      + "Drop the note, or date it after 2023"
}

test "an old note needs an earlier one with the same row, year and old name" {
  earlier: List<(Int, Text)> = [
    (2022, row("West", "Gala", "renamed 2022 from A")),
    (2023, row("East", "Gala", "renamed 2023 from West")),
  ]
  expect rows_or_errors(earlier + [(2024, row("East", "Gala", "renamed 2022 from a"))])
    == rows_or_errors(earlier)

  // Each of these rows has a false copy of a `grubbed` line too, and no trees.
  (name, note) = each(
    ("East", "2021 from A"),
    ("East", "2022 from West"),
    ("B", "2022 from A"),
    ("West", "2022 from A"),
  )
  expect rows_or_errors(earlier + [(2024, "row {name} spacing 4 renamed {note}\ngrubbed 2020")])
    == "2024:2:1: row {name}: the charts up to 2023 don't have 'renamed {note}' for this row. "
      + "Drop the note, or date it after 2023"
}

test "an old renamed note doesn't excuse a new name" with scenarios {
  ended = run_on([
    two_rows_2021,
    "season 2024; row West spacing 4 renamed 2021 from A; tree Gala on M9 planted 2015 x3",
  ])
  expect ended.exit_code == 2 and ended.stdout == ""
  expect ended.stderr.starts_with("2024.chart:2:1: row West: the charts up to 2021 don't have")
}

test "a swap that's dated too early is refused" with scenarios {
  ended = run_on([
    "season 2021; row A spacing 4; {gala}; row B spacing 4; {gala} regrafted 2019",
    "season 2024; row B spacing 4 renamed 2021 from A; {gala}; "
      + "row A spacing 4 renamed 2021 from B; {gala}",
  ])
  expect ended == CommandResult {
    exit_code: 2,
    stderr: "2024.chart:2:1: row B: the charts up to 2021 don't have 'renamed 2021 from A' for "
      + "this row. Drop the note, or date it after 2021\n"
      + "2024.chart:4:1: row A: the charts up to 2021 don't have 'renamed 2021 from B' for "
      + "this row. Drop the note, or date it after 2021\n",
  }
}

test "a rename that's dated too early doesn't leave a replaced tree counted" with scenarios {
  ended = run_on([
    "season 2021; row 1 spacing 4; {gala}; row 2 spacing 4; {gala}",
    "season 2023; row 2 spacing 4; {gala}",
    "season 2024; row X spacing 4 renamed 2022 from 1; tree Cox on M9 replanted 2024",
  ])
  expect ended == CommandResult {
    exit_code: 2,
    stderr: "2024.chart:2:1: row X: the charts up to 2023 don't have 'renamed 2022 from 1' for "
      + "this row. Drop the note, or date it after 2023\n",
  }
}

test "if one line of a swap is dated too early, both are blamed" with scenarios {
  cox = "tree Cox on MM106 planted 1998"
  ended = run_on([
    "season 2021; row A spacing 4; {gala}; row B spacing 5; {cox}",
    "season 2024; row B spacing 4 renamed 2024 from A; {gala}; "
      + "row A spacing 5 renamed 2021 from B; {cox}",
  ])
  expect ended == CommandResult {
    exit_code: 2,
    stderr: b_is_taken
      + "2024.chart:4:1: row A: the charts up to 2021 don't have 'renamed 2021 from B' for "
      + "this row. Drop the note, or date it after 2021\n",
  }
}

// Renames that are refused, and which lines are blamed

test "a rename can't be dated after its chart" with scenarios {
  ended = run_on([
    two_rows_2021,
    "season 2024; row B spacing 5; tree Cox on MM106 planted 1998; "
      + "row West spacing 4 renamed 2025 from A; tree Gala on M9 planted 2015 x3",
  ])
  expect ended.exit_code == 2 and ended.stdout == ""
  expect ended.stderr.starts_with("2024.chart:4:28: 2025 is after this chart's season")
}

test "a rename from a name that no row goes by is refused, ahead of the row's other mistakes"
    with scenarios {
  ended = run_on([
    two_rows_2021,
    "season 2024; row B spacing 5; tree Cox on MM106 planted 1998; "
      + "row West spacing 4 renamed 2024 from Z; grubbed 2020; tree Gala on M9 planted 2023",
  ])
  expect ended.exit_code == 2 and ended.stdout == ""
  expect ended.stderr.starts_with("2024.chart:4:1: row Z can't be renamed West: no row goes by Z")
}

test "a rename can't take the name of another row, even one that's left out or retired" {
  taken = each("B", "D")
  expect rows_or_errors([(2024, renamed(taken, "A", "Gala"))])
    == "2024:2:1: row A can't be renamed {taken}: another row goes by {taken}. Choose another "
      + "name, or rename that row too"
}

test "a row can't be renamed twice in one chart" {
  expect rows_or_errors([(2024, renamed("West", "A", "Gala") + renamed("East", "a", "Gala"))])
    == "2024:4:1: row a can't be renamed East: an earlier line renames a too, as West"
}

test "the second line to rename a row is blamed, even if the first is refused" with scenarios {
  row_a = "{gala} {each("x1", "x2")}"
  ended = run_on([
    "season 2021; row A spacing 4; {row_a}; row B spacing 4; {gala}",
    "season 2024; row B spacing 4 renamed 2024 from A; {row_a}; "
      + "row C spacing 4 renamed 2024 from A; {gala}",
  ])
  expect ended == CommandResult {
    exit_code: 2,
    stderr: b_is_taken
      + "2024.chart:4:1: row A can't be renamed C: an earlier line renames A too, as B\n",
  }
}

test "a new row isn't blamed for taking the name that a refused rename gives up" with scenarios {
  galas = "tree Gala on M9 planted 2015 x3"
  ended = run_on([
    "season 2021; row A spacing 4; {galas}; row B spacing 4; tree Fuji on M9 planted 2015",
    "season 2024; row B spacing 4 renamed 2024 from A; {galas}; "
      + "row A spacing 4; tree Cox on M9 planted 2023",
  ])
  expect ended == CommandResult { exit_code: 2, stderr: b_is_taken }
}

test "a rename that's refused doesn't get another row blamed" {
  other = each(renamed("A", "C", "Fuji"), row("A", "Gala", "added 2024"), "row A spacing 4\n")
  reported = rows_or_errors([(2024, in_any_order([renamed("B", "A", "Gala"), other]))])
  expect reported.lines().size == 1 and reported.contains("row A can't be renamed B")
}

test "a row that takes the name a refused rename gives up is new, so its old trees need a note" {
  reported = rows_or_errors([(2024, in_any_order([renamed("B", "A", "Gala"), row("A", "Gala")]))])
  expect reported.lines().size == 2 and reported.contains("row A can't be renamed B")
  expect reported.contains("row A was renamed, so this is a new row")
}

test "the other rows' contradictions are reported too, in the order of their lines" {
  rows = "row B spacing 4\n{renamed("West", "Z", "Gala")}row East spacing 4 renamed 2024 from C"
  expect rows_or_errors([(2024, rows)]).lines().map(line => Text(line[..23]))
    == ["2024:2:1: row B is 0 m ", "2024:3:1: row Z can't b", "2024:5:1: row East is 0"]
}
