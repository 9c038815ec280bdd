// These tests run the real main on a simulated machine.
import server/scenarios { CommandResult, run_command, start_command, write_file }
import ./helpers { gala, with_line_breaks }

// Runs the command on a machine that has just these files, each given by its name and its text.
fn run_with(files: [(Text, Text)], arguments: Str) -> CommandResult {
  var ended: CommandResult? = none
  scenarios.run(main, autostart: false, () => {
    for (name, text) in files { write_file("./{name}", text) }
    ended = run_command(arguments)
  })

  ended else panic("the scene has run")
}

// Runs the command on these charts, each in a file that's named for its season.
pub fn run_on(charts: [Str]) -> CommandResult {
  files = charts.map(text => ("{text.trim_prefix("season ")[..4]}.chart", with_line_breaks(text)))
  run_with(files, files.map(file => copy file.0).join(" "))
}

// The examples, bad files and the command line

const chart_2021: [u8] = embed "../examples/2021.chart"
const chart_2024: [u8] = embed "../examples/2024.chart"
const inventory: [u8] = embed "../examples/inventory.txt"

fn with_examples(scene: fn()) {
  scenarios.run(main, autostart: false, () => {
    write_file("examples/2021.chart", chart_2021)
    write_file("examples/2024.chart", chart_2024)
    scene()
  })
}

test "the example has one unresolved spot" with scenarios {
  with_examples(() => {
    expect run_command("examples/2024.chart examples/2021.chart") == CommandResult {
      exit_code: 1,
      stdout: inventory.utf8_lossy(),
      stderr: "graftmap: 1 change is unresolved\n",
    }
  })
}

test "either note settles it" with scenarios {
  (years, expected) = each(
    ("planted 2015 regrafted 2024", "2015 9 regrafted Gala 2015 > Fuji 2024"),
    ("replanted 2024", "2024 0 replacement Fuji 2024"),
  )
  with_examples(() => {
    write_file("mended", chart_2024.replace("planted 2015  # nobody", "{years} #"))
    ended = run_command("examples/2021.chart mended")
    expect ended.exit_code == 0 and ended.stderr == ""
    lines = ended.stdout.lines().map(line => line.words().list().join(" "))
    expect lines.has("A 22.5 m Fuji M9 {expected}")
  })
}

test "every bad file is reported, and there's no inventory" with scenarios {
  with_examples(() => {
    write_file("a", "season 24")
    write_file("b", concat(["season 2024\n ", [0xe9]]))
    expect run_command("a examples/2021.chart missing b") == CommandResult {
      exit_code: 2,
      stderr: "a:1:8: expected a year of four digits, but found '24'\n"
        + "graftmap: missing: no such file or folder\n"
        + "b:2:2: this isn't UTF-8 text\n",
    }
  })
}

test "charts that contradict each other give no inventory" with scenarios {
  with_examples(() => {
    write_file("again", "season 2021")
    expect run_command("examples/2021.chart again") == CommandResult {
      exit_code: 2,
      stderr: "again:1:8: examples/2021.chart is also a chart of 2021\n",
    }
  })
}

test "a reader that goes away ends the tool with 141" with scenarios {
  with_examples(() => {
    process = start_command("examples/2021.chart")
    process.close_output()
    expect process.wait_for_exit(1m) == 141
  })
}

test "it needs a chart, and its help shows the notation" with scenarios {
  expect run_with([], "").exit_code == 2
  expect run_with([], "--help").stdout.contains("row A spacing 4")
}

// Following trees from chart to chart

test "charts may have a byte-order mark, CR LF, feet and gaps that are divided anew"
    with scenarios {
  charts: List<(Int, Text)> = [
    (2021, "tree Fuji on M9 planted 2010 regrafted 2016; gap 20  # the track; {gala}"),
    (2022, "tree Fuji on M9 planted 2010; gap 20; tree Jazz on G41 replanted 2022"),
    (
      2024,
      "tree Envy on M9 planted 2010 regrafted 2023; gap 8; gap 12; "
        + `tree "Fuji #2" on G41 planted 2022 regrafted 2024`,
    ),
  ]
  files = charts.map(((season, marks)) => {
    header = "\u{feff}season {season}\r\nunits ft\r\nrow A spacing 12.5\r\n"
    ("{season}.chart", "{header}  {marks.replace("; ", "\r\n  ")}\r\n")
  })

  ended = run_with(files, "2024.chart 2021.chart 2022.chart")
  expect ended.exit_code == 0
  expect ended.stdout == """
    Inventory for 2024
    Row  Position  Variety         Rootstock  Planted  Age  Status                  Graft history
    A        0 ft  Envy            M9         2010      14  regrafted               ? 2010 > Fuji 2016 > Envy 2023
    A     12.5 ft  (gap of 8 ft)
    A     20.5 ft  (gap of 12 ft)
    A     32.5 ft  Fuji #2         G41        2022       2  replacement, regrafted  Jazz 2022 > Fuji #2 2024

    Former trees
    Row  Position  Rootstock  Planted  Fate              Graft history
    A     32.5 ft  M9         2015     replaced by 2022  Gala 2015

    Totals by variety
    Variety        Trees  Of them unresolved
    Envy               1                   0
    Fuji #2            1                   0
    All varieties      2                   0

    """
}

test "an interplanted row keeps its old trees, as they were first spelled" with scenarios {
  fuji = "tree Fuji on M9 planted 2015"
  ended = run_on([
    "season 2021; row A spacing 4; {fuji} x3",
    "season 2024; row A spacing 2; {fuji}; tree Éva on G41 planted 2023; "
      + "tree FUJI on m9 planted 2015; tree Elstar on G41 planted 2024; {fuji}",
  ])
  expect ended.exit_code == 0
  expect ended.stdout == """
    Inventory for 2024
    Row  Position  Variety  Rootstock  Planted  Age  Status    Graft history
    A         0 m  Fuji     M9         2015       9  original  Fuji 2015
    A         2 m  Éva      G41        2023       1  original  Éva 2023
    A         4 m  Fuji     M9         2015       9  original  Fuji 2015
    A         6 m  Elstar   G41        2024       0  original  Elstar 2024
    A         8 m  Fuji     M9         2015       9  original  Fuji 2015

    Totals by variety
    Variety        Trees  Of them unresolved
    Elstar             1                   0
    Éva                1                   0
    Fuji               3                   0
    All varieties      5                   0

    """
}

test "a change of rootstock stays unresolved, and a regraft may keep its variety" with scenarios {
  ended = run_on([
    "season 2021; row A spacing 4; {gala} x2",
    "season 2022; row A spacing 4;   tree Gala on M26 planted 2015;   {gala} regrafted 2022",
    "season 2024; row A spacing 4;   tree Fuji on M26 planted 2015 regrafted 2023;   {gala}",
  ])
  expect ended.exit_code == 1 and ended.stderr == "graftmap: 1 change is unresolved\n"
  expect ended.stdout == """
    Inventory for 2024
    Row  Position  Variety  Rootstock  Planted  Age  Status      Graft history
    A         0 m  Fuji     M26        ?          ?  UNRESOLVED  ? > Gala by 2022 > Fuji 2023
    A         4 m  Gala     M9         2015       9  regrafted   Gala 2015 > Gala 2022

    Former trees
    Row  Position  Rootstock  Planted  Fate                Graft history
    A         0 m  M9         2015     unresolved in 2022  Gala 2015

    Totals by variety
    Variety        Trees  Of them unresolved
    Fuji               1                   1
    Gala               1                   0
    All varieties      2                   1

    Unresolved: note 'regrafted YEAR' or 'replanted YEAR' on each of these chart lines
    Row  Position  Was               Became             Chart line
    A         0 m  Gala on M9, 2015  Gala on M26, 2015  2022.chart:3:3

    """
}

test "only the earliest chart with a contradiction is reported" with scenarios {
  ended = run_on([
    "season 2024; row Z spacing 4; {gala}",
    "season 2022; row A spacing 4;   {gala};   tree Fuji on G41 planted 2015 regrafted 2022",
    "season 2021; row A spacing 4; {gala} x2",
  ])
  expect ended == CommandResult {
    exit_code: 2,
    stderr: "2022.chart:4:3: row A at 4 m: a regrafted tree keeps its rootstock and planting "
      + "year, but these differ from the 2021 chart's. If it's a new tree, write 'replanted'\n",
  }
}

// Names

test "a curly apostrophe doesn't make another row or variety" with scenarios {
  row = `row "Miller's" spacing 4; tree "Cox's Orange" on M9 planted 2015 x2`
  stdout = """
    Inventory for 2024
    Row       Position  Variety       Rootstock  Planted  Age  Status    Graft history
    Miller's       0 m  Cox's Orange  M9         2015       9  original  Cox's Orange 2015
    Miller's       4 m  Cox's Orange  M9         2015       9  original  Cox's Orange 2015

    Totals by variety
    Variety        Trees  Of them unresolved
    Cox's Orange       2                   0
    All varieties      2                   0

    """
  expect run_on(["season 2021; {row}", "season 2024; {row.replace("'", "’")}"])
    == CommandResult { exit_code: 0, stdout }
}

test "Turkish capitals don't make another row or variety" with scenarios {
  base = "on M9 planted 2015"
  ended = run_on([
    "season 2021; row \"Sıra 1\" spacing 4; tree \"Amasya Misketi\" {base}; "
      + "tree \"AMASYA MİSKETİ\" {base}; tree Sarı {base}; tree Sarma {base}",
    "season 2024; row \"SIRA 1\" spacing 4; tree \"Amasya Misketi\" {base} x2; "
      + "tree SARI {base}; tree Sarma {base}",
  ])
  stdout = """
    Inventory for 2024
    Row     Position  Variety         Rootstock  Planted  Age  Status    Graft history
    Sıra 1       0 m  Amasya Misketi  M9         2015       9  original  Amasya Misketi 2015
    Sıra 1       4 m  AMASYA MİSKETİ  M9         2015       9  original  AMASYA MİSKETİ 2015
    Sıra 1       8 m  Sarı            M9         2015       9  original  Sarı 2015
    Sıra 1      12 m  Sarma           M9         2015       9  original  Sarma 2015

    Totals by variety
    Variety         Trees  Of them unresolved
    Amasya Misketi      2                   0
    Sarı                1                   0
    Sarma               1                   0
    All varieties       4                   0

    """
  expect ended == CommandResult { exit_code: 0, stdout }
}

test "a name in curly quotes is refused" with scenarios {
  trees = "tree Fuji on M9 planted 2015; tree “Fuji” on M9 planted 2015"
  expect run_on(["season 2024; row A spacing 4; {trees}"]) == CommandResult {
    exit_code: 2,
    stderr: "2024.chart:4:6: use straight quotes (\") around a name, and not curly ones\n",
  }
}

test "a name with a direction mark is refused" with scenarios {
  ended = run_on(["season 2024; row A spacing 4; tree Gala\u{200e} on M9 planted 2015"])
  expect ended == CommandResult {
    exit_code: 2,
    stderr: "2024.chart:3:10: unexpected control character U+200E\n",
  }
}

// `at` checks

const four_galas = "season 2021; row A spacing 4; tree Gala on M9 planted 2015 x4; empty"

test "a check catches a miscounted run" with scenarios {
  miscounted = "season 2024; row A spacing 4; tree Gala on M9 planted 2015 x3; empty; at 20; "
    + "tree Fuji on M9 planted 2023; at 24"
  expect run_on([four_galas, miscounted]) == CommandResult {
    exit_code: 2,
    stderr: "2024.chart:5:4: the row's lines above come to 16 m, and not 20 m. Check their "
      + "counts, empty spots and gaps\n",
  }
}

test "true checks aren't in the report" with scenarios {
  fuji = "tree Fuji on M9 planted 2023"
  checked = "season 2024; row A spacing 4; at 0; {gala}; empty; {gala} x2; empty; at 20; {fuji}; "
    + "gap 6.5; at 30.500; {fuji}; at 34.5"
  stdout = """
    Inventory for 2024
    Row  Position  Variety         Rootstock  Planted  Age  Status    Graft history
    A         0 m  Gala            M9         2015       9  original  Gala 2015
    A         4 m  (empty)
    A         8 m  Gala            M9         2015       9  original  Gala 2015
    A        12 m  Gala            M9         2015       9  original  Gala 2015
    A        16 m  (empty)
    A        20 m  Fuji            M9         2023       1  original  Fuji 2023
    A        24 m  (gap of 6.5 m)
    A      30.5 m  Fuji            M9         2023       1  original  Fuji 2023

    Former trees
    Row  Position  Rootstock  Planted  Fate             Graft history
    A         4 m  M9         2015     removed by 2024  Gala 2015

    Totals by variety
    Variety        Trees  Of them unresolved
    Fuji               2                   0
    Gala               3                   0
    All varieties      5                   0

    """
  expect run_on([four_galas, checked]) == CommandResult { exit_code: 0, stdout }
}

// Grubbing

test "part of a row is grubbed and planted more closely" with scenarios {
  ended = run_on([
    "season 2021; row A spacing 4; tree Cox on MM106 planted 1998 x4",
    "season 2024; row A spacing 4; tree Cox on MM106 planted 1998; grubbed 2023 to 12; "
      + "spacing 2.5; tree Gala on M9 planted 2023 x2; tree Gala on M9 replanted 2024; gap 0.5; "
      + "spacing 4; at 12; tree Fuji on MM106 planted 1998 regrafted 2022",
  ])
  expect ended.exit_code == 0
  expect ended.stdout == """
    Inventory for 2024
    Row  Position  Variety         Rootstock  Planted  Age  Status       Graft history
    A         0 m  Cox             MM106      1998      26  original     Cox 1998
    A         4 m  Gala            M9         2023       1  original     Gala 2023
    A       6.5 m  Gala            M9         2023       1  original     Gala 2023
    A         9 m  Gala            M9         2024       0  replacement  Gala 2024
    A      11.5 m  (gap of 0.5 m)
    A        12 m  Fuji            MM106      1998      26  regrafted    Cox 1998 > Fuji 2022

    Former trees
    Row  Position  Rootstock  Planted  Fate             Graft history
    A         4 m  MM106      1998     grubbed in 2023  Cox 1998
    A         8 m  MM106      1998     grubbed in 2023  Cox 1998

    Totals by variety
    Variety        Trees  Of them unresolved
    Cox                1                   0
    Fuji               1                   0
    Gala               3                   0
    All varieties      5                   0

    """
}

test "one row is grubbed and planted more closely, and another is retired" with scenarios {
  ended = run_on([
    "season 2021; row A spacing 4; tree Cox on MM106 planted 1998 x3; row B spacing 5; "
      + "tree Bramley on M25 planted 1970",
    "season 2024; row A spacing 2; grubbed 2022; tree Gala on M9 planted 2023 x3; "
      + "row B spacing 5; grubbed 2024",
    "season 2025; row A spacing 2; grubbed 2022; tree Gala on M9 planted 2023 x3",
  ])
  expect ended.exit_code == 0
  expect ended.stdout == """
    Inventory for 2025
    Row  Position  Variety  Rootstock  Planted  Age  Status    Graft history
    A         0 m  Gala     M9         2023       2  original  Gala 2023
    A         2 m  Gala     M9         2023       2  original  Gala 2023
    A         4 m  Gala     M9         2023       2  original  Gala 2023

    Former trees
    Row  Position  Rootstock  Planted  Fate             Graft history
    A         0 m  MM106      1998     grubbed in 2022  Cox 1998
    A         4 m  MM106      1998     grubbed in 2022  Cox 1998
    A         8 m  MM106      1998     grubbed in 2022  Cox 1998
    B         0 m  M25        1970     grubbed in 2024  Bramley 1970

    Totals by variety
    Variety        Trees  Of them unresolved
    Gala               3                   0
    All varieties      3                   0

    """
}

test "an orchard that's all grubbed has only former trees and a total of none" with scenarios {
  ended = run_on([
    "season 2021; row A spacing 4; {gala} x2",
    "season 2024; row A spacing 4; grubbed 2023",
  ])
  expect ended.exit_code == 0
  expect ended.stdout == """
    Former trees
    Row  Position  Rootstock  Planted  Fate             Graft history
    A         0 m  M9         2015     grubbed in 2023  Gala 2015
    A         4 m  M9         2015     grubbed in 2023  Gala 2015

    Totals by variety
    Variety        Trees  Of them unresolved
    All varieties      0                   0

    """
}

test "grubbed ground starts over, and an unresolved change there stays flagged" with scenarios {
  ended = run_on([
    "season 2019; row A spacing 4; tree Cox on M9 planted 2000 x2",
    "season 2021; row A spacing 4; tree Fuji on M9 planted 2000; empty",
    "season 2022; row A spacing 4; grubbed 2022",
    "season 2024; row A spacing 4; tree Gala on G41 planted 2024 x2",
  ])
  expect ended.exit_code == 1
  expect ended.stdout == """
    Inventory for 2024
    Row  Position  Variety  Rootstock  Planted  Age  Status    Graft history
    A         0 m  Gala     G41        2024       0  original  Gala 2024
    A         4 m  Gala     G41        2024       0  original  Gala 2024

    Former trees
    Row  Position  Rootstock  Planted  Fate                Graft history
    A         0 m  M9         2000     unresolved in 2021  Cox 2000
    A         0 m  M9         ?        grubbed in 2022     ? > Fuji by 2021
    A         4 m  M9         2000     removed by 2021     Cox 2000

    Totals by variety
    Variety        Trees  Of them unresolved
    Gala               2                   0
    All varieties      2                   0

    Unresolved: note 'regrafted YEAR' or 'replanted YEAR' on each of these chart lines
    Row  Position  Was              Became            Chart line
    A         0 m  Cox on M9, 2000  Fuji on M9, 2000  2021.chart:3:1

    """
}

test "a copied grubbed line changes nothing, even after a chart has dropped it" with scenarios {
  ended = run_on([
    "season 2019; row A spacing 4; tree Cox on M9 planted 2000 x2",
    "season 2021; row A spacing 4; grubbed 2020; tree Gala on G41 planted 2020 x2",
    "season 2022; row A spacing 4; tree Gala on G41 planted 2020; empty",
    "season 2024; row A spacing 4; grubbed 2020; tree Gala on G41 planted 2020; "
      + "tree Gala on G41 planted 2023",
  ])
  expect ended.exit_code == 0
  expect ended.stdout == """
    Inventory for 2024
    Row  Position  Variety  Rootstock  Planted  Age  Status       Graft history
    A         0 m  Gala     G41        2020       4  original     Gala 2020
    A         4 m  Gala     G41        2023       1  replacement  Gala 2023

    Former trees
    Row  Position  Rootstock  Planted  Fate             Graft history
    A         0 m  M9         2000     grubbed in 2020  Cox 2000
    A         4 m  M9         2000     grubbed in 2020  Cox 2000
    A         4 m  G41        2020     removed by 2022  Gala 2020

    Totals by variety
    Variety        Trees  Of them unresolved
    Gala               2                   0
    All varieties      2                   0

    """
}

test "an old grubbed line that no earlier chart has is refused" with scenarios {
  ended = run_on([
    "season 2021; row A spacing 4; tree Cox on MM106 planted 1998 x3",
    "season 2024; row A spacing 4; tree Cox on MM106 planted 1998; grubbed 2021",
  ])
  expect ended.exit_code == 2 and ended.stdout == ""
  expect ended.stderr.starts_with("2024.chart:4:1: row A: the charts up to 2021 don't have")
}

test "an old tree in a stretch is refused" with scenarios {
  ended = run_on([
    "season 2024; row A spacing 4; grubbed 2023 to 8; tree Gala on M9 planted 2023; "
      + "tree Cox on MM106 planted 1998 x2",
  ])
  expect ended.exit_code == 2 and ended.stdout == ""
  expect ended.stderr.starts_with("2024.chart:5:1: this tree, at 4 m, is in the stretch")
}

test "a row that's only grubbed part of the way can't get shorter" with scenarios {
  ended = run_on([
    "season 2021; row A spacing 4; tree Cox on MM106 planted 1998 x3; gap 2",
    "season 2024; row A spacing 4; grubbed 2023 to 4; empty; tree Cox on MM106 planted 1998 x2; "
      + "spacing 1",
  ])
  expect ended.exit_code == 2 and ended.stdout == ""
  expect ended.stderr.starts_with("2024.chart:2:1: row A is 12 m long here, but was 14 m")
}
