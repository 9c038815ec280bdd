import ./helpers { gala, row_a, spots_or_errors }

test "a row that a chart leaves out stays as it was" {
  charts: List<Text> = [row_a(2021, gala), "season 2023; row B spacing 3 added 2023; {gala}"]
  expect spots_or_errors(charts) == "A0=Gala B0=Gala"

  // Its notes are judged by when the row was last charted.
  expect spots_or_errors(charts + [row_a(2024, "tree Fuji on M9 planted 2015 regrafted 2022")])
    == "A0=Fuji B0=Gala"
}

test "each row reports its first contradiction" {
  before = row_a(2023, "{gala} x2; row B spacing 4; {gala}")
  after = row_a(
    2024,
    "tree Fuji on G41 planted 2015 regrafted 2024 x2; row B spacing 4; {gala} regrafted 2020",
  )
  lines = spots_or_errors([before, after]).lines().map(line => Text(line.cut('.').0))
  expect lines == [
    "c1:3:1: row A at 0 m: a regrafted tree keeps its rootstock and planting year, but these "
      + "differ from the 2023 chart's",
    "c1:5:1: row B at 0 m: the charts up to 2023 don't have this note",
  ]
}
