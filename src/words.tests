fn split(line: Str) -> Text {
  Words(line, 1).all.map(word => "{word.at.column}:{word.text}").join(" ")
}

test "words have columns that count characters" {
  expect split("  tree\tÉlan\u{a0}on M9") == "3:tree 8:Élan 13:on 16:M9"
  expect split("") == ""
}

test "quotes keep spaces and hashes, and a comment is dropped" {
  expect split(`tree "Fuji #2" on# a "comment`) == "1:tree 6:Fuji #2 16:on"
}

test "an open quote and a control character are located" {
  expect Words(`tree "Pink Lady`, 4) fails Mistake { at: Location { line: 4, column: 6 }, .. }
  expect Words("row A\rempty", 1) fails Mistake {
    at: Location { line: 1, column: 6 },
    message: "unexpected control character U+000D",
  }
}

test "an open quote is blamed, and not a tab that it has swallowed" {
  expect Words("tree \"Gala\ton M9", 1) fails Mistake { at: Location { line: 1, column: 6 }, .. }
  expect Words("tree \"Ga\tla\" on M9", 1) fails Mistake { at: Location { line: 1, column: 9 }, .. }
}

test "a word in quotes isn't a keyword" {
  var words = Words(`on "on"  # done`, 1)
  expect words.eat("on")
  expect not words.eat("on")
  expect words.expected("'on'").message == `expected 'on', but found "on" in quotes`
  expect words.eat_any() == "on"
  expect words.is_at_end()
  expect words.location() == Location { line: 1, column: 8 }
}
