import ./helpers { gala, row_a, spots_or_errors }

test "charts are applied by season, whatever their order" {
  expect spots_or_errors([row_a(2024, "tree Fuji on M9 replanted 2022"), row_a(2020, gala)])
    == "A0=Fuji/replaced"
}

test "charts need different seasons and the same units" {
  expect spots_or_errors(["season 2023", "season 2023"]) == "c1:1:8: c0 is also a chart of 2023"
  expect spots_or_errors(["season 2023", "season 2024; units ft"])
    == "c1:2:7: this chart is in ft, but c0 is in m"
  expect spots_or_errors(["season 2023; units ft", "season 2024"])
    == "c1:1:8: this chart is in m, but c0 is in ft"
}
