import ./helpers { error_lines, orchard_of_files }

// Each row has one tree, whose variety shows which row it really is.
fn row(name: Str, variety: Str, note: Str = "") -> Text {
  "row {name} spacing 4 {note}\ntree {variety} on M9 planted 2015\n"
}

fn renamed(name: Str, from: Str, variety: Str) -> Text {
  row(name, variety, "renamed 2024 from {from}")
}

// Applies the charts after one of 2021, and lists each row's name and trees, or else the errors.
fn rows_or_errors(later: [(Int, Text)]) -> Text {
  first = row("A", "Gala") + row("B", "Cox") + row("C", "Fuji") + "row D spacing 4\ngrubbed 2020"
  var files: List<(Text, Text)> = [("2021", "season 2021\n{first}")]
  for (season, rows) in later { files.push(("{season}", "season {season}\n{rows}")) }
  built = orchard_of_files(files) catch e { return error_lines(e) }
  built.rows
    .map((_, each) => {
      trees = each.spots.values().map(spot => {
        "={spot.standing?.graft.variety.text else "none"}{"/former".repeat(spot.former.size)}"
      })

      "{each.name.text}{trees.join("")}"
    })
    .join(" ")
}

fn in_any_order(rows: [Text]) -> Text {
  start = each(0..rows.size)
  turned = rows[start..] + rows[..start]
  if each(false, true) { turned.reversed().join("") } else { turned.join("") }
}

test "rows may swap their names, or pass them along" {
  (last, expected) = each(("A", "B=Gala C=Cox A=Fuji D"), ("E", "B=Gala C=Cox E=Fuji D"))
  rows = [renamed("B", "A", "Gala"), renamed("C", "B", "Cox"), renamed(last, "C", "Fuji")]
  expect rows_or_errors([(2024, in_any_order(rows))]) == expected
}

test "a swap that's copied forward isn't made twice" {
  swapped = renamed("B", "A", "Gala") + renamed("A", "B", "Cox")
  expect rows_or_errors([(2024, swapped), (2025, swapped)]) == "B=Gala A=Cox C=Fuji D"
}

test "the old name is matched like any other, and the new one may only respell it" {
  expect rows_or_errors([(2024, renamed("a", each("A", "a", "\"A\u{200b}\""), "Gala"))])
    == "a=Gala B=Cox C=Fuji D"
}

test "a note is new only if it's dated after the chart just before, even in a row that's left out" {
  late = row("West", "Gala", "renamed 2023 from A")
  expect rows_or_errors([(2022, ""), (2024, late)]) == "West=Gala B=Cox C=Fuji D"
  expect rows_or_errors([(2023, ""), (2024, late)])
    == "2024:2:1: row West: the charts up to 2023 don't have 'renamed 2023 from A' for this row. "
      + "Drop the note, or date it after 2023"
}

test "an old note needs an earlier one with the same row, year and old name" {
  earlier: List<(Int, Text)> = [
    (2022, row("West", "Gala", "renamed 2022 from A")),
    (2023, row("East", "Gala", "renamed 2023 from West")),
  ]
  expect rows_or_errors(earlier + [(2024, row("East", "Gala", "renamed 2022 from a"))])
    == rows_or_errors(earlier)

  // Each of these rows has a false copy of a `grubbed` line too, and no trees.
  (name, note) = each(
    ("East", "2021 from A"),
    ("East", "2022 from West"),
    ("B", "2022 from A"),
    ("West", "2022 from A"),
  )
  expect rows_or_errors(earlier + [(2024, "row {name} spacing 4 renamed {note}\ngrubbed 2020")])
    == "2024:2:1: row {name}: the charts up to 2023 don't have 'renamed {note}' for this row. "
      + "Drop the note, or date it after 2023"
}

test "a name that was given up is free for a new row, which inherits nothing" {
  (west, new) = (renamed("West", "A", "Gala"), row("A", "Jazz", "added 2024"))
  expect rows_or_errors([(2024, in_any_order([west, new]))]) == "West=Gala B=Cox C=Fuji D A=Jazz"
}

test "a row isn't counted twice if a chart still has it under its old name" {
  (west, stale) = (renamed("West", "A", "Gala"), row("A", "Gala"))
  expect rows_or_errors([(2024, west), (2025, stale)])
    == "2025:2:1: row A was renamed, so this is a new row, but has a tree that was planted by 2024. "
      + "Either correct the name, or write 'added YEAR' on this line, with a year after 2024"
  expect rows_or_errors([(2024, in_any_order([west, stale]))]).contains(":1: row A was renamed, so")
}

test "a name that was given up can't be renamed again, but its row may go back to it" {
  west = (2022, row("West", "Gala", "renamed 2022 from A"))
  expect rows_or_errors([west, (2024, renamed("A", "West", "Gala"))]) == "A=Gala B=Cox C=Fuji D"
  expect rows_or_errors([west, (2024, renamed(each("West", "East"), "A", "Gala"))])
    .contains("no row goes by A as of the 2022 chart")
}

test "a rename can't take the name of another row, even one that's left out or retired" {
  taken = each("B", "D")
  expect rows_or_errors([(2024, renamed(taken, "A", "Gala"))])
    == "2024:2:1: row A can't be renamed {taken}: another row goes by {taken}. Choose another "
      + "name, or rename that row too"
}

test "a retired row may be renamed, to free its name" {
  rows = renamed("D", "A", "Gala") + "row Old spacing 4 renamed 2024 from D"
  expect rows_or_errors([(2024, rows)]) == "D=Gala B=Cox C=Fuji Old"
}

test "a row can't be renamed twice in one chart" {
  expect rows_or_errors([(2024, renamed("West", "A", "Gala") + renamed("East", "a", "Gala"))])
    == "2024:4:1: row a can't be renamed East: an earlier line renames a too, as West"
}

test "a rename that's refused doesn't get another row blamed" {
  other = each(renamed("A", "C", "Fuji"), row("A", "Gala", "added 2024"), "row A spacing 4\n")
  reported = rows_or_errors([(2024, in_any_order([renamed("B", "A", "Gala"), other]))])
  expect reported.lines().size == 1 and reported.contains("row A can't be renamed B")
}

test "a row that takes the name a refused rename gives up is new, so its old trees need a note" {
  reported = rows_or_errors([(2024, in_any_order([renamed("B", "A", "Gala"), row("A", "Gala")]))])
  expect reported.lines().size == 2 and reported.contains("row A can't be renamed B")
  expect reported.contains("row A was renamed, so this is a new row")
}

test "the other rows' contradictions are reported too, in the order of their lines" {
  rows = "row B spacing 4\n{renamed("West", "Z", "Gala")}row East spacing 4 renamed 2024 from C"
  expect rows_or_errors([(2024, rows)]).lines().map(line => Text(line[..23]))
    == ["2024:2:1: row B is 0 m ", "2024:3:1: row Z can't b", "2024:5:1: row East is 0"]
}
