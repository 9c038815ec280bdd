import ./source { Location }

test "case, spaces and the way an accent is typed don't make another name" {
  expect Name(" Pink  Lady").text == "Pink Lady"
  expect Name("pink lady").key == Name(" Pink  Lady").key
  expect Name("E\u{301}lan").key == Name("élan").key
  expect Name("M9").key != Name("M.9").key
}

// Every character that Unicode says isn't shown, a range at a time.
fn invisible_ranges() -> List<Int> {
  unicode.property_ranges("Default_Ignorable_Code_Point") else panic("Unicode has this property")
}

data Invisible { range: u8, offset: u16 }

fn Invisible.text(self) -> Text {
  bounds = invisible_ranges()
  start = 2 * (Int(@range) % (bounds.size / 2))
  code = bounds[start] + Int(@offset) % (bounds[start + 1] - bounds[start] + 1)
  "{Char.of(u32(code)) else panic("it's a character")}"
}

table Piece | text: Str {
  letter    | "e"
  capital   | "G"
  accent    | "\u{301}"
  dot_below | "\u{323}"
  digit     | "9"
  dot       | "."
  space     | " "
}

test "a name's key depends only on what can be seen" (pieces: List<(Piece, Invisible?)>) {
  shown = pieces.map(((piece, _)) => piece.text).join("")
  pasted = pieces.map(((piece, hidden)) => "{hidden?.text() else ""}{piece.text}").join("")
  expect Name(pasted).key == Name(shown).key
  expect Name("{pasted}é").key != Name(shown).key
}

test "every letter is the same as its capital and its small form" {
  var split = List<Char>()
  for code in 0..=0x10ffff {
    c = Char.of(u32(code)) else continue
    cased = [unicode.upper_char(c), unicode.lower_char(c), unicode.title_char(c)]
    if cased.any(other => other != c and Name("{other}").key != Name("{c}").key) { split.push(c) }
  }

  expect split == []
}

table LetterI      | text: Str {
  small            | "i"
  capital          | "I"
  dotless          | "ı"
  dotted           | "İ"
  dotted_in_parts  | "I\u{307}"
  dotted_lowercase | "i\u{307}"
}

test "any form of i is compared and ordered as i, and no other letter loses its dot" (
  pieces: List<(Piece, LetterI?)>,
) {
  typed = pieces.map(((piece, i)) => "{i?.text else ""}{piece.text}").join("")
  with_i = pieces.map(((piece, i)) => "{if i is none { "" } else { "i" }}{piece.text}").join("")
  name = Name(typed)
  expect name.key == unicode.name_key(single_spaced(with_i))
  expect name.key == Name(unicode.nfd(typed)).key and name.key == Name(unicode.nfc(typed)).key
  expect name.text.replace(" ", "") == typed.replace(" ", "")
  expect Name("{typed}ż").key != Name("{typed}z").key
}

table Apostrophe | text: Str {
  straight       | "'"
  opening        | "‘"
  closing        | "’"
}

test "any apostrophe is compared and ordered as a straight one" (
  pieces: List<(Piece, Apostrophe?)>,
) {
  typed = pieces.map(((piece, mark)) => "{mark?.text else ""}{piece.text}").join("")
  straight =
    pieces.map(((piece, mark)) => "{if mark is none { "" } else { "'" }}{piece.text}").join("")
  name = Name(typed)
  expect name.key == Name(straight).key
  expect sort_key(name.key) == sort_key(Name(straight).key)

  // It still counts, and is shown as it was typed.
  expect name.key.count("'") == straight.count("'")
  expect name.text.replace(" ", "") == typed.replace(" ", "")
}

table Ending | text: Str {
  nothing    | ""
  curly      | "”"
  two_words  | " Lady”"
  straight   | ` Lady"`
  hash       | " #2”"
}

test "a curly quote is refused just where it opens a name, however that ends" (
  hidden: List<Invisible>,
  is_reversed: Bool,
  ending: Ending,
) {
  // A mark that changes the text's direction would be the line's first mistake.
  start =
    hidden.map(each => each.text()).filter(text => not text.char_list()[0].is_unsafe_to_print())
  quote = if is_reversed { "”" } else { "“" }
  expect first_mistake("{start.join("")}{quote}Pink{ending.text}") == Mistake {
    at: Location { line: 1, column: start.size + 1 },
    message: `use straight quotes (") around a name, and not curly ones`,
  }

  expect read_first_name("\"{quote}Pink”\"").text == "{quote}Pink”"
  expect read_first_name("Pink{quote}").text == "Pink{quote}"
}

test "a name that can't be seen is refused" (hidden: List<Invisible>, has_spaces: Bool) {
  typed = hidden.map(each => each.text()).join(if has_spaces { " " } else { "" })
  expect read_first_name("\"{typed}\"") fails Mistake { at: Location { line: 1, .. }, .. }
}

fn read_first_name(line: Str) -> Name {
  var words = Words(line, 1)
  read_name(edit words, "a name")
}

fn first_mistake(line: Str) -> Mistake? {
  _ = read_first_name(line) catch mistake { return mistake }
  none
}
