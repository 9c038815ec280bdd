fn read(text: Str) -> Text {
  var words = Words(text, 1)
  seen = read_sighting(edit words, words.location(), 2024) catch e {
    return "{e.at.column}: {e.message}"
  }

  regrafted = seen.regrafted.map(year => "{year}") else "never"
  "{seen.variety.text}/{seen.rootstock.text} {seen.planted} {seen.is_replanted} {regrafted}"
}

test "a tree may have either note, both or neither" {
  expect read("Gala on M9 planted 2015") == "Gala/M9 2015 false never"
  expect read(`"Pink Lady" on G41 replanted 2024`) == "Pink Lady/G41 2024 true never"
  expect read("Fuji on M9 planted 2015 regrafted 2024") == "Fuji/M9 2015 false 2024"
  expect read("Fuji on M9 replanted 2020 regrafted 2020") == "Fuji/M9 2020 true 2020"
}

test "a missing part is named" {
  expect read("") == "1: expected a variety, but found the end of the line"
  expect read(`" " on M9`) == `1: expected a variety, but found " " in quotes`
  expect read("Pink Lady on M9")
    == "6: expected 'on' (a name with spaces needs quotes), but found 'Lady'"
  expect read("Gala on") == "8: expected a rootstock, but found the end of the line"
  expect read("Gala on M9 regrafted 2020")
    == "12: expected 'planted' or 'replanted', but found 'regrafted'"
}

test "a year has four digits" {
  year = each("15", "02015", "0999", "+201", "20x5")
  expect read("Gala on M9 planted {year}")
    == "20: expected a year of four digits, but found '{year}'"
}

test "years have to be in order" {
  expect read("Gala on M9 planted 2025") == "20: 2025 is after this chart's season, 2024"
  expect read("Gala on M9 planted 2015 regrafted 2025")
    == "35: 2025 is after this chart's season, 2024"
  expect read("Gala on M9 planted 2015 regrafted 2014")
    == "35: 2014 is before the tree was planted, in 2015"
}
