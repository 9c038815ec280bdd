// Splits one line of a chart into words, and hands them out in order.
import unicode
import ./source { Location, Mistake }

// A word in quotes is always a name, and never a keyword or a number.
pub data Word { text: Text, is_quoted: Bool, at: Location }

// Where the curly double quote is, if one is the first that can be seen of an unquoted word.
fn Word.curly_quote(self) -> Location? {
  if @is_quoted or @text.is_ascii() { return none }
  var column = @at.column
  for c in @text.chars {
    if c is '“' | '”' { return Location { ..@at, column } }
    if not unicode.is_default_ignorable(c) { break }
    column += 1
  }

  none
}

pub type Words { all: List<Word>, end: Location, next: Size = 0 }

pub fn Words.new(line: Str, line_number: Int) -> Words {
  chars = line.char_list()
  var all = List<Word>(), index = 0, end = Location { line: line_number, column: 1 }
  all.reserve(8)  // Few lines have more words.
  while index < chars.size and chars[index] != '#' {
    if is_blank(chars[index]) {
      index += 1
      continue
    }

    (word, after) = read_word(chars, index, line_number)
    is_curly = word.curly_quote() is not none
    all.push(word)
    index = after
    end = Location { line: line_number, column: after + 1 }

    // Such a word is a mistake anywhere, and a straight quote that closes it mustn't be blamed
    // first.
    if is_curly { return Words { all, end } }
  }

  // An editor may show what follows such a character as a line of its own, so it can't be skipped.
  if chars[index..].find_where(is_line_break) is some(offset) {
    fail unexpected(chars, index + offset, line_number)
  }

  Words { all, end }
}

// A stray CR is left out, so that a file with only CRs isn't taken for one long line.
fn is_blank(c: Char) -> Bool { c == '\t' or (c.is_space() and not c.is_unsafe_to_print()) }

fn is_line_break(c: Char) -> Bool { c.is_space() and not is_blank(c) }

fn unexpected(chars: [Char], index: Int, line: Int) -> Mistake {
  Mistake {
    at: Location { line, column: index + 1 },
    message: "unexpected control character U+{Int(chars[index]).hex(4).upper_ascii()}",
  }
}

// Returns the word that begins at `start`, and the index after it.
fn read_word(chars: [Char], start: Int, line: Int) -> (Word, Int) {
  at = Location { line, column: start + 1 }
  is_quoted = chars[start] == '"'
  var text = "", index = if is_quoted { start + 1 } else { start }
  while chars.get(index) is some(c) {
    if is_quoted and c == '"' { return (Word { text, is_quoted, at }, index + 1) }
    if not is_quoted and (is_blank(c) or c is '"' | '#') { break }
    if c.is_unsafe_to_print() {
      // A tab may only seem to be in quotes because they're never closed.
      if is_quoted and not chars[index..].has('"') { break }
      fail unexpected(chars, index, line)
    }

    text.push_char(c)
    index += 1
  }

  if is_quoted { fail Mistake { at, message: "this quote is never closed" } }
  (Word { text, is_quoted, at }, index)
}

pub fn Words.is_at_end(self) -> Bool { @next >= @all.size }

// Where the next word is, or else the place just after the last one.
pub fn Words.location(self) -> Location { @all.get(@next)?.at else @end }

// Where the curly double quote is, if the next word opens with one.
pub fn Words.curly_quote(self) -> Location? { (try @all.get(@next)).curly_quote() }

// Takes the next word if it's this keyword.
pub fn Words.eat(edit self, keyword: Str) -> Bool {
  @eat_as(text => if text == keyword { true } else { none }) is not none
}

// Takes the next word if it's unquoted and `read` makes something of it.
pub fn Words.eat_as<T: Owned>(edit self, read: fn(Str) -> T?) -> T? {
  word = try @all.get(@next)
  if word.is_quoted { return none }
  value = try read(word.text)
  @next += 1
  value
}

// Takes the next word, whatever it is, unless nothing of it can be seen.
pub fn Words.eat_any(edit self) -> Text? {
  word = try @all.get(@next)
  if word.text.char_list().all(c => is_blank(c) or unicode.is_default_ignorable(c)) { return none }
  text = copy word.text
  @next += 1
  text
}

// The mistake of finding the next word in place of what's `wanted`.
pub fn Words.expected(self, wanted: Str) -> Mistake {
  found = match @all.get(@next) {
    some(word) if word.is_quoted => "\"{word.text}\" in quotes"
    some(word) => "'{word.text}'"
    none => "the end of the line"
  }

  Mistake { at: @location(), message: "expected {wanted}, but found {found}" }
}
