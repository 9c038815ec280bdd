fn outline(row: Row) -> Text {
  stops = row.walk.stops.map(stop => {
    what = match stop.mark {
      :tree(seen) => copy seen.variety.text
      :empty => "empty"
      :gap(_) => "gap"
    }

    "{layout.show(stop.position)}={what}"
  })

  "{row.name.text}: {stops.join(" ")}"
}

fn mistakes(text: Str) -> Text {
  _ = parse("test", text) catch e {
    return e.mistakes.map(each => "{each.at.line}:{each.at.column}: {each.message}").join("\n")
  }

  ""
}

test "a chart has a season, units and rows" {
  text = """
    # The north block
    season 2024
    units ft

    row A spacing 12
      tree Gala on M9 planted 2015 x2
      gap 20.5  # the ditch
      empty x2
      tree Fuji on M9 planted 2015 regrafted 2024
    row "By the barn" spacing 10
      empty
    """
  chart = parse("test", text)
  expect chart.season == 2024 and chart.unit == :ft
  expect chart.rows.map(outline)
    == ["A: 0=Gala 12=Gala 24=gap 44.5=empty 56.5=empty 68.5=Fuji", "By the barn: 0=empty"]
}

test "a count stands for that many lines" {
  count = each(1, 2, 10, 999)
  (line, end) = (each("empty", "tree Gala on M9 planted 2015"), "tree Fuji on M9 planted 2015")
  counted = parse("test", "season 2024\nrow A spacing 0.9\n{line} x{count}\n{end}")
  written_out = parse("test", "season 2024\nrow A spacing 0.9\n{"{line}\n".repeat(count)}{end}")
  expect counted.rows.map(outline) == written_out.rows.map(outline)
}

test "a chart begins with its season" {
  expect mistakes("# nothing\n")
    == "1:1: the chart is empty, but it needs a line such as 'season 2024'"
  expect mistakes("\n row A spacing 4\nempty")
    == "2:2: expected a first line such as 'season 2024', but found 'row'"
  expect mistakes("season 2024 2025") == "1:13: expected the end of the line, but found '2025'"
}

test "units come once, before the rows" {
  expect mistakes("season 2024\nunits yd") == "2:7: expected 'm' or 'ft', but found 'yd'"
  expect mistakes("season 2024\n{each("units m", "row A spacing 4")}\nunits ft")
    == "3:1: the units are given just once, before the first row"
}

test "a row may say when it was added, which can't be after the season" {
  rows = parse("test", "season 2024\nrow A spacing 4 added 2024\nrow added spacing 4").rows
  expect rows[0].note == :added(2024) and rows[1].note is :nothing
  expect mistakes("season 2024\nrow A spacing 4 added 2025\ntree Gala on M9 planted 2015")
    == "2:23: 2025 is after this chart's season, 2024"
}

test "a row may say when it was renamed, and from what" {
  text = "season 2024\nrow from spacing 4 renamed 2024 from \"North  1\"\nrow renamed spacing 4"
  rows = parse("test", text).rows
  expect rows[0].note == :renamed(Renaming { year: 2024, from: Name("North 1") })
  expect rows[1].note is :nothing
}

test "a renamed note needs a year up to the season and a name, and is its line's only note" {
  text = """
    season 2024
    row A spacing 4 renamed 2025 from Z
    row B spacing 4 renamed 2024 Z
    row C spacing 4 renamed 2024 from
    row D spacing 4 renamed 2024 from North 1
    row E spacing 4 added 2024 renamed 2024 from Z
    row F spacing 4 renamed 2020 from Z added 2024
    """
  expect mistakes(text) == """
    2:25: 2025 is after this chart's season, 2024
    3:30: expected 'from', but found 'Z'
    4:34: expected the row's old name, but found the end of the line
    5:41: expected the end of the line, but found '1'
    6:28: a row line may have an 'added' or a 'renamed' note, but not both
    7:37: a row line may have an 'added' or a 'renamed' note, but not both
    """
}

test "every bad line is reported" {
  text = """
    season 2024
    row A spacing 4
      tre Gala on M9 planted 2015
      gap -2
      gap 2 x3
      empty x1000
      empty x0
    row a spacing 4
    """
  expect mistakes(text) == """
    3:3: expected 'row', 'tree', 'empty', 'gap', 'spacing', 'grubbed' or 'at', but found 'tre'
    4:7: expected a length above 0 with at most three decimals, such as 4.5, but found '-2'
    5:9: expected the end of the line, but found 'x3'
    6:9: expected a count from x1 to x999, or the end of the line, but found 'x1000'
    7:9: expected a count from x1 to x999, or the end of the line, but found 'x0'
    8:5: row a was already charted, on line 2
    """
}

test "a missing or broken row line is reported once" {
  expect mistakes("season 2024\nempty\nempty")
    == "2:1: a line such as 'row A spacing 4' has to come before this"
  expect mistakes("season 2024\nrow A\nempty\nempty")
    == "2:6: expected 'spacing', but found the end of the line"
}

test "the lines after an unreadable first row line aren't blamed for it" {
  expect mistakes("season 2024\nrwo A spacing 4\nempty")
    == "2:1: expected 'row', 'tree', 'empty', 'gap', 'spacing', 'grubbed' or 'at', but found 'rwo'"
  expect mistakes("season 2024\nrow \"A spacing 4\nempty") == "2:5: this quote is never closed"
  expect mistakes("season 2024\nnorth\nunits m\nempty\nunits m")
      .lines()
      .map(line => Text(line[..3]))
    == ["2:1", "5:1"]
}

test "a comment can't hide the lines after a stray line break" {
  expect mistakes("season 2024 # north\rrow A spacing 4\rempty\r")
    == "1:20: unexpected control character U+000D"
  stray = each("\r", "\u{c}", "\u{85}", "\u{2028}")
  expect mistakes("season 2024\nrow A spacing 4\nempty # lost{stray}gap 3").starts_with("3:13: ")
  expect mistakes("season 2024 #\ttabs are fine, and so is \u{200f}עברית\r\n") == ""
}

test "a row can't overflow" {
  expect mistakes("season 2024\nrow A spacing 9000000000000000\n empty x2")
    == "3:2: the row is too long to measure"
}

test "a check may stand anywhere in a row, and takes no ground" {
  text = "season 2024\nrow A spacing 4\nat 0\nat 0.0\nempty x2\ngap 0.5\nat 8.500\nempty\nat 12.5"
  expect parse("test", text).rows.map(outline) == ["A: 0=empty 4=empty 8=gap 8.5=empty"]
}

test "a check needs a row and a plain length, and takes no count" {
  text = """
    season 2024
    at 0
    row A spacing 4
      at 0 x2
      at
      at -0
      at 0.0001
    """
  expect mistakes(text) == """
    2:1: a line such as 'row A spacing 4' has to come before this
    4:8: expected the end of the line, but found 'x2'
    5:5: expected a length with at most three decimals, such as 0 or 4.5, but found the end of the line
    6:6: expected a length with at most three decimals, such as 0 or 4.5, but found '-0'
    7:6: expected a length with at most three decimals, such as 0 or 4.5, but found '0.0001'
    """
}

test "each row reports its first mismatch, unless a bad line came before it" {
  text = """
    season 2024
    units ft
    row A spacing 4
      empty
      at 4.001
      at 5
      empty x0
    row B spacing 4
      empty x0
      at 4
    row C spacing 4 oops
      at 4
    row D spacing 4
      at 4
    """
  expect mistakes(text) == """
    5:6: the row's lines above come to 4 ft, and not 4.001 ft. Check their counts, empty spots and gaps
    7:9: expected a count from x1 to x999, or the end of the line, but found 'x0'
    9:9: expected a count from x1 to x999, or the end of the line, but found 'x0'
    11:17: expected the end of the line, but found 'oops'
    14:6: the row's lines above come to 0 ft, and not 4 ft. Check their counts, empty spots and gaps
    """
}

test "a spacing lasts until the next one or the row's end, and takes no ground" {
  text = """
    season 2024
    row A spacing 4
      empty
      spacing 9
      spacing 2.5
      at 4
      empty x2
      gap 1
      tree Gala on M9 planted 2015
      spacing 3
      empty
      at 15.5
    row B spacing 4
      empty x2
    """
  expect parse("test", text).rows.map(outline)
    == ["A: 0=empty 4=empty 6.5=empty 9=gap 10=Gala 12.5=empty", "B: 0=empty 4=empty"]
}

test "a spacing needs a row and a length above 0, and takes no count" {
  text = """
    season 2024
    spacing 2
    spacing 2
    row A spacing 4
      spacing 0
      spacing 2 x2
      at 1
    """
  expect mistakes(text) == """
    2:1: a line such as 'row A spacing 4' has to come before this
    5:11: expected a length above 0 with at most three decimals, such as 4.5, but found '0'
    6:13: expected the end of the line, but found 'x2'
    """
}

test "a stretch begins where the lines above have reached, and takes no ground" {
  text = """
    season 2024
    row A spacing 4
      tree Cox on M9 planted 1998
      grubbed 2023 to 8
      tree Gala on M9 planted 2023
      grubbed 2010 to 8.001
      gap 0.001
      tree Cox on M9 planted 1998
      grubbed 2024
    row B spacing 4
      tree Cox on M9 planted 1998
    """
  rows = parse("test", text).rows
  expect rows.map(outline) == ["A: 0=Cox 4=Gala 8=gap 8.001=Cox", "B: 0=Cox"]
  stretches = rows[0].walk.grubbings.map(each => {
    "{each.year} {layout.show(each.stretch.start)}-{each.stretch.end.map(layout.show) else ""}"
  })

  expect stretches == ["2023 4-8", "2010 8-8.001", "2024 12.001-"]
}

test "a grubbed line needs a row and a year up to the season, and takes no count" {
  text = """
    season 2024
    grubbed 2024
    grubbed 2024
    row A spacing 4
      grubbed 2024 to 4 x2
      grubbed 2025
      grubbed 2024 to
      grubbed 2024 x2
    """
  expect mistakes(text) == """
    2:1: a line such as 'row A spacing 4' has to come before this
    5:21: expected the end of the line, but found 'x2'
    6:11: 2025 is after this chart's season, 2024
    7:18: expected a length with at most three decimals, such as 0 or 4.5, but found the end of the line
    8:16: expected the end of the line, but found 'x2'
    """
}

test "each row reports the first line that contradicts a stretch" {
  text = """
    season 2024
    row A spacing 4
      empty x2
      grubbed 2023 to 8
      at 1
    row B spacing 4
      grubbed 2020 to 4.001
      empty
      grubbed 2023
      tree Cox on M9 planted 1998
    row C spacing 4
      grubbed 2023
      gap 100
      tree Cox on M9 replanted 2022 regrafted 2024 x2
      grubbed 2023 to 0
    row D spacing 4
      at 1
      grubbed 2023
      tree Cox on M9 planted 1998
    """
  expect mistakes(text).lines().map(line => Text(line.cut('.').0)) == [
    "4:19: this stretch begins at 8 m, so it can't end at 8 m",
    "9:3: this line, at 4 m, is inside the stretch that line 7 grubs",
    "14:3: this tree, at 100 m, is in the stretch that line 12 grubs, but was planted before 2023",
    "17:6: the row's lines above come to 0 m, and not 1 m",
  ]
}
