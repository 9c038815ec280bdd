import ./helpers { orchard_of }

fn report_of(texts: [Text]) -> Report { write(orchard_of(texts)) }

test "one chart gives an inventory and totals" {
  report = report_of([
    "season 2024; units ft; row A spacing 12; tree gala on M9 replanted 2015 regrafted 2020; "
      + "gap 2.5; empty; tree Jazz on M26 planted 2024",
  ])
  expect report.unresolved == 0
  expect report.text == """
    Inventory for 2024
    Row  Position  Variety          Rootstock  Planted  Age  Status                  Graft history
    A        0 ft  gala             M9         2015       9  replacement, regrafted  ? 2015 > gala 2020
    A       12 ft  (gap of 2.5 ft)
    A     14.5 ft  (empty)
    A     26.5 ft  Jazz             M26        2024       0  original                Jazz 2024

    Totals by variety
    Variety        Trees  Of them unresolved
    gala               1                   0
    Jazz               1                   0
    All varieties      2                   0

    """
}

test "a change stays unresolved after its tree has gone" {
  report = report_of([
    "season 2021; row A spacing 4; tree Gala on M9 planted 2015",
    "season 2022; row A spacing 4; tree Fuji on M9 planted 2015",
    "season 2023; row A spacing 4; tree Envy on M9 planted 2015 regrafted 2023",
    "season 2024; row A spacing 4; empty",
    "season 2025",
  ])
  expect report.unresolved == 1
  expect report.text == """
    Inventory for 2025
    Row  Position  Variety  Rootstock  Planted  Age  Status  Graft history
    A         0 m  (empty)

    Rows as they were last charted
    Row  Season
    A    2024

    Former trees
    Row  Position  Rootstock  Planted  Fate                Graft history
    A         0 m  M9         2015     unresolved in 2022  Gala 2015
    A         0 m  M9         ?        removed by 2024     ? > Fuji by 2022 > Envy 2023

    Totals by variety
    Variety        Trees  Of them unresolved
    All varieties      0                   0

    Unresolved: note 'regrafted YEAR' or 'replanted YEAR' on each of these chart lines
    Row  Position  Was               Became            Chart line
    A         0 m  Gala on M9, 2015  Fuji on M9, 2015  c1:3:1

    """
}

test "a row that's left out is listed only if it has a tree, an empty spot or a gap" {
  (marks, is_listed) = each(
    ("grubbed 2023", false),
    ("", false),
    ("at 0; spacing 2", false),
    ("grubbed 2023; empty", true),
    ("gap 1; grubbed 2023", true),
  )
  report = report_of(["season 2023; row A spacing 4; {marks}", "season 2024"])
  expect report.text.contains("Rows as they were last charted") == is_listed
}

test "a variety is spelled in the totals as the inventory first has it" {
  report = report_of([
    "season 2023; row A spacing 4; empty; tree GALA on M9 planted 2015",
    "season 2024; row A spacing 4; tree Gala on M9 planted 2024; tree gala on M9 planted 2015",
  ])
  expect report.text.ends_with("""
    Variety        Trees  Of them unresolved
    Gala               2                   0
    All varieties      2                   0

    """)
}

test "a name that's pasted with an invisible character is the same name" {
  old_chart = "season 2023; row A spacing 4; tree Gala on M9 planted 2015 x2"
  plain = old_chart.replace("2023", "2024")
  pasted = each(plain.replace("row A", "row A\u{200b}"), plain.replace("Gala", "Ga\u{ad}la"))
  expect report_of([old_chart, pasted]).text == report_of([old_chart, plain]).text
}

// The varieties of a row that has these trees, in the order that the totals list them.
fn listed_varieties(names: [Text]) -> List<Text> {
  trees = names.map(name => "; tree {name} on M9 planted 2015").join("")
  report = report_of(["season 2024; row A spacing 4{trees}"])
  lines = (report.text.cut_text("Totals by variety\n").1 else panic("there are totals")).lines()
  lines[1..lines.size - 1].map(line => Text(line.cut(' ').0))
}

test "a variety with an accent is listed among its neighbors" {
  expect listed_varieties(["Zestar", "Éva", "Fuji", "Eva", "Elstar"])
    == ["Elstar", "Eva", "Éva", "Fuji", "Zestar"]
}

test "a curly apostrophe is totaled and listed as a straight one, and spelled as it first was" {
  expect listed_varieties(["Coxa", "Cox’s", "Cox's", "Cox't", "Cox‘a"])
    == ["Cox‘a", "Cox’s", "Cox't", "Coxa"]
}

table Letter | plain: Str | marked: Str {
  a          | "a"        | "Ä"
  c          | "c"        | "č"
  e          | "e"        | "e\u{301}"
  dotless_i  | "i"        | "ı"
  dotted_i   | "i"        | "İ"
  n          | "n"        | "Ñ"
  z          | "z"        | "Z"
}

test "accents and capitals don't change the order of the totals" (
  spellings: List<List<(Letter, Bool)>>,
) {
  var plain_of = Map<Text, Text>()
  for letters in spellings.filter(each => not each.is_empty()) {
    name =
      letters.map(((letter, is_marked)) => if is_marked { letter.marked } else { letter.plain })
    plain_of[name.join("")] = letters.map(((letter, _)) => letter.plain).join("")
  }

  expect listed_varieties(plain_of.keys()).map(name => copy plain_of[name]).is_sorted()
}
