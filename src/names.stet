// The names of varieties, rootstocks and rows.
import unicode
import ./words { Words }

// Names are compared by key, so that "gala" after "Gala" isn't a change of variety.
pub type Name { pub readonly text: Text, pub readonly key: Text }

pub fn Name.new(typed: Str) -> Name {
  text = unicode.words(typed).join(" ")
  Name { key: unicode.name_key(text), text }
}

pub fn read_name(edit words: Words, wanted: Str) -> Name {
  typed = words.eat_any() else fail words.expected(wanted)
  Name(typed)
}

test "case, spaces and the way an accent is typed don't make another name" {
  expect Name(" Pink  Lady").text == "Pink Lady"
  expect Name("pink lady").key == Name(" Pink  Lady").key
  expect Name("E\u{301}lan").key == Name("élan").key
  expect Name("M9").key != Name("M.9").key
}
