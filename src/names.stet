// The names of varieties, rootstocks and rows.
import unicode
import ./words { Words }

// Names are compared by key, so that "gala" after "Gala" isn't a change of variety.
pub type Name { pub readonly text: Text, pub readonly key: Text }

pub fn Name.new(typed: Str) -> Name {
  text = unicode.words(typed).join(" ")
  Name { key: unicode.name_key(text), text }
}

pub fn read_name(edit words: Words, wanted: Str) -> Name {
  typed = words.eat_any() else fail words.expected(wanted)
  Name(typed)
}
