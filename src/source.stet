// Places in a chart's text, and the mistakes that are found there.

// Both count from 1, and the column counts characters.
pub data Location { line: Int, column: Int }

pub data Mistake { at: Location, message: Text }

pub data Malformed { file: Text, mistakes: List<Mistake> }

// The form that editors can jump to, as in "2024.chart:7:3".
pub fn Location.in_file(self, file: Str) -> Text { "{file}:{@line}:{@column}" }

// Returns a chart's lines, or fails at the first byte that isn't UTF-8.
pub fn lines(bytes: [u8]) -> List<Str> {
  if bytes.utf8() is some(text) { return text.lines() }

  offset = bytes.find_invalid_utf8() else panic("the bytes aren't UTF-8")
  valid = bytes[..offset].utf8() else panic("the bytes before the first bad one are UTF-8")
  before = valid.trim_prefix("\u{feff}")
  line_start = if before.find_last('\n') is some(newline) { newline + 1 } else { 0 }
  at = Location { line: before.count("\n") + 1, column: before[line_start..].char_count() + 1 }
  fail Mistake { at, message: "this isn't UTF-8 text" }
}

test "lines may end in CR LF, and follow a byte-order mark" {
  expect lines("\u{feff}a\r\nb\n").join("|") == "a|b"
}

test "a byte that isn't UTF-8 is located" {
  expect lines(concat(["a\né ", [0xff]])) fails Mistake { at: Location { line: 2, column: 3 }, .. }
  expect lines(concat(["\u{feff}", [0xff]])) fails Mistake {
    at: Location { line: 1, column: 1 },
    ..,
  }
}
