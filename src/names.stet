// The names of varieties, rootstocks and rows.
import unicode
import ./source { Mistake }
import ./words { Words }

// Names are compared by key, so that "gala" after "Gala" isn't a change of variety.
pub type Name { pub readonly text: Text, pub readonly key: Text }

pub fn Name.new(typed: Str) -> Name {
  text = single_spaced(typed)
  Name { key: with_one_i(unicode.name_key(plain(text))), text }
}

fn single_spaced(text: Str) -> Text { unicode.words(text).join(" ") }

// Pasted text may have zero-width spaces, soft hyphens and the like, and a phone curls apostrophes.
fn plain(text: Str) -> Text {
  if text.is_ascii() { return text }
  var kept = ""
  for c in text.chars {
    if c is '‘' | '’' {
      kept.add("'")
    } else if not unicode.is_default_ignorable(c) {
      kept.push_char(c)
    }
  }

  single_spaced(kept)
}

const dot_above: Char = '\u{307}'

// Turkish pairs I with ı and İ with i, so all four have to be one letter. A key has İ as an i with
// a dot above, and another accent may come between the two.
fn with_one_i(take key: Text) -> Text {
  if not key.chars.any(c => c == 'ı' or c == dot_above) { return key }
  var kept = "", is_on_i = false
  for c in unicode.nfd(key.replace("ı", "i")).chars {
    if not is_accent(c) { is_on_i = c == 'i' }
    if not (is_on_i and c == dot_above) { kept.push_char(c) }
  }

  unicode.nfc(kept)
}

// Puts a name's key in alphabetical order, where an accent only breaks a tie.
pub fn sort_key(key: Str) -> (Text, Text) {
  (unicode.split_where(unicode.nfd(key), is_accent).join(""), key)
}

fn is_accent(c: Char) -> Bool { unicode.category(c) is :nonspacing_mark }

pub fn read_name(edit words: Words, wanted: Str) -> Name {
  if words.curly_quote() is some(at) {
    fail Mistake { at, message: `use straight quotes (") around a name, and not curly ones` }
  }

  typed = words.eat_any() else fail words.expected(wanted)
  Name(typed)
}
