// Draws a sound chart, damages some of its lines, and checks that the errors point at the damage
// and at nothing else. The expected places are counted as the text is written.
import ./helpers { mistake_places }
import ./source { Location }

// Each kind of word, as it may be written and as it may not.
table Word      | sound: Str       | unsound: Str {
  season        | "season"         | "Season"
  season_year   | "2024"           | "24"
  units         | "units"          | "unit"
  unit          | "ft"             | "yd"
  row           | "row"            | "rwo"
  row_name      | "Côté"           | `""`
  spacing       | "spacing"        | "spaced"
  distance      | "2.5"            | "0"
  added         | "added"          | "new"
  added_year    | "2024"           | "2025"
  renamed       | "renamed"        | "named"
  renaming_year | "2023"           | "2025"
  from          | "from"           | "form"
  tree          | "tree"           | "tre"
  plain_name    | "Élan🍎"         | `" "`
  quoted_name   | `"Pink #2 Lady"` | `""`
  on            | "on"             | "onto"
  planted       | "planted"        | "plantde"
  replanted     | "replanted"      | "regrafted"
  planting_year | "2015"           | "2025"
  regrafted     | "regrafted"      | "grafted"
  regraft_year  | "2020"           | "2014"
  empty         | "empty"          | "x2"
  gap           | "gap"            | "gaps"
  length        | "6.125"          | "6.1255"
  count         | "x12"            | "x1000"
  grubbed       | "grubbed"        | "grubed"
  grubbing_year | "2015"           | "2025"
  to            | "to"             | "until"
  end           | "9000"           | "-4"
}

type Kind =
  | row
  | added_row
  | renamed_row
  | tree
  | noted_tree
  | empty
  | run_of_empties
  | gap
  | spacing
  | grubbed
  | blank

fn words_of(kind: Kind) -> List<Word> {
  match kind {
    :row => [:row, :row_name, :spacing, :distance]
    :added_row => [:row, :row_name, :spacing, :distance, :added, :added_year]
    :renamed_row => words_of(:row) + [:renamed, :renaming_year, :from, :quoted_name]
    :tree => [:tree, :plain_name, :on, :quoted_name, :planted, :planting_year, :count]
    :noted_tree => [
      :tree,
      :quoted_name,
      :on,
      :plain_name,
      :replanted,
      :planting_year,
      :regrafted,
      :regraft_year,
    ]
    :empty => [:empty]
    :run_of_empties => [:empty, :count]
    :gap => [:gap, :length]
    :spacing => [:spacing, :distance]
    :grubbed => [:grubbed, :grubbing_year, :to, :end]
    :blank => []
  }
}

table Blank | text: Str {
  space     | " "
  spaces    | "   "
  tab       | "\t"
  no_break  | "\u{a0}"
}

type Harm =
  | unsound_word
  | quoted_keyword
  | cut_off
  | extra_word
  | open_quote
  | curly_quotes
  | mixed_quotes
  | control_character
  | bad_byte
  | break_in_comment

// `word` picks the one that's harmed, if the harm suits it.
data Style { is_indented: Bool, blank: Blank, has_comment: Bool, harm: Harm?, word: u8 }

data Damage { at: Location, harm: Harm }

// The text has U+FFFD where the file will have a byte that isn't UTF-8.
data Draft { lines: List<Text> = [], damage: List<Damage> = [] }

const stand_in = "\u{fffd}"

// Marks the next character that's added to `line` as the damage.
fn Draft.mark(edit self, line: Str, harm: Harm) {
  at = Location { line: @lines.size + 1, column: line.char_count() + 1 }
  @damage.push(Damage { at, harm })
}

fn Draft.add(edit self, words: [Word], style: Style) {
  var line = ""
  for index, word in words {
    harm = if index == Int(style.word) % words.size { style.harm } else { none }
    if harm == :cut_off
        and index > 0
        and word is not :count | :regrafted | :added | :renamed | :to {
      @mark(line, :cut_off)
      break
    }

    if index > 0 or style.is_indented { line += style.blank.text }
    sound = if word is :row_name { "{word.sound}{@lines.size}" } else { Text(word.sound) }
    match harm {
      some(:unsound_word) => {
        @mark(line, :unsound_word)
        line += word.unsound
      }
      some(:quoted_keyword) if word is not :row_name | :plain_name | :quoted_name => {
        @mark(line, :quoted_keyword)
        line += "\"{sound}\""
      }
      some(:open_quote) => {
        @mark(line, :open_quote)
        line += "\"{sound.replace("\"", "")}"
        break
      }
      some(:curly_quotes) => {
        @mark(line, :curly_quotes)
        line += "“{sound.replace("\"", "")}”"
      }
      some(:mixed_quotes) => {
        @mark(line, :mixed_quotes)
        line += "”{sound.replace("\"", "")}\""
      }
      some(:control_character) | some(:bad_byte) => {
        chars = sound.char_list()
        line.push_char(chars[0])
        is_byte = harm == :bad_byte
        @mark(line, if is_byte { :bad_byte } else { :control_character })
        line += if is_byte { stand_in } else { "\u{1b}" }
        for c in chars[1..] { line.push_char(c) }
      }
      else => line += sound
    }
  }

  if style.harm == :extra_word {
    line += style.blank.text
    @mark(line, :extra_word)
    line += "oops"
  }

  if style.has_comment { line += "{style.blank.text}# déjà vu" }
  if style.harm == :break_in_comment {
    line += "#"
    @mark(line, :break_in_comment)
    line += "\rempty"
  }

  @lines.push(line)
}

// A bad byte makes the whole file unreadable, and nothing is read after a season that isn't.
fn Draft.expected(self, season_line: Int) -> List<Location> {
  if @damage.first_where(each => each.harm is :bad_byte) is some(first) { return [first.at] }
  if @damage.first() is some(first)
      and (first.at.line < season_line
        or (first.at.line == season_line and first.harm is not :extra_word)) {
    return [first.at]
  }

  @damage.map(each => each.at)
}

const plain = Style { is_indented: false, blank: :space, has_comment: false, harm: none, word: 0 }

data Header { has_mark: Bool, has_title: Bool, season: Style, units: Style?, row: Style }

fn check(header: Header, body: [(Kind, Style)], has_crlf: Bool) {
  var draft = Draft {}
  if header.has_title { draft.add([], Style { ..plain, has_comment: true }) }
  draft.add([:season, :season_year], header.season)
  season_line = draft.lines.size
  if header.units is some(style) { draft.add([:units, :unit], style) }
  draft.add(words_of(:row), header.row)
  for (kind, style) in body {
    // Each stretch gets a row of its own, so that it can't be inside another.
    if kind is :grubbed { draft.add(words_of(:row), plain) }
    draft.add(words_of(kind), style)
  }

  start = if header.has_mark { "\u{feff}" } else { "" }
  text = start + draft.lines.join(if has_crlf { "\r\n" } else { "\n" })
  expect mistake_places(text.bytes.replace(stand_in, [0xff])) == draft.expected(season_line)
}

test "errors point at the damage" (header: Header, body: List<(Kind, Style)>, has_crlf: Bool) {
  check(header, body, has_crlf)
}

// Most drawn charts have a damaged season or a bad byte, which hides their other lines.
test "every damaged line after the season is reported" (header: Header, body: List<(Kind, Style)>) {
  readable = body.filter(((_, style)) => style.harm != :bad_byte)
  check(Header { ..header, season: plain }, readable, false)
}

test "each harm to each word is located" {
  style = Style { ..plain, harm: each(Harm.all), word: u8(each(0..8)) }
  header = Header { has_mark: false, has_title: false, season: plain, units: plain, row: plain }
  body = Kind.all.map(kind => (kind, plain)).reversed()
  check(Header { ..header, season: style }, body, false)
  check(Header { ..header, units: style }, body, false)
  check(Header { ..header, row: style }, body, false)
  for kind in Kind.all { check(header, [(kind, style), (:empty, plain)], false) }
}
