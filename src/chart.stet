// Reads one season's chart. README.md describes the notation.
import ./layout { Clash, Distance, Mark, TooLong, Unit, Walk, measure }
import ./names { Name, read_name }
import ./sighting { Year, read_past_year, read_sighting, read_year }
import ./source { Location, Malformed, Mistake }
import ./words { Words }

// A row line's note that the row went by another name until that year.
pub data Renaming { year: Year, from: Name }

// What a row line says after its spacing. `added` has the year that the row was first charted.
pub type RowNote = nothing | added(Year) | renamed(Renaming)

pub data Row { name: Name, at: Location, note: RowNote, walk: Walk }

pub type Chart {
  pub readonly file: Text,
  pub readonly season: Year,
  pub readonly season_at: Location,
  pub readonly unit: Unit = :m,
  pub readonly units_at: Location? = none,
  pub readonly rows: List<Row> = [],
}
  // No row is charted twice.
  claim every later in 0..@rows.size {
    every earlier in 0..later { @rows[earlier].name.key != @rows[later].name.key }
  }

// A count has three digits, so that a slip of the finger can't ask for billions of trees.
type Count = Int where 1 <= it <= 999

// Fails with the first mistake on each line that has one.
pub fn parse(file: Str, bytes: [u8]) -> Chart {
  // Every `at` in an accepted chart is true.
  claim if succeeds { checks_are_true() }

  lines = source.lines(bytes) catch mistake { fail Malformed { file, mistakes: [mistake] } }
  var reader: Reader? = none, mistakes = List<Mistake>()
  for index, line in lines {
    invariant if mistakes.is_empty() { checks_are_true() }
    invariant if mistakes.is_empty() and reader is some(started) {
      started.place is :header | :sound_row
    }

    {
      var words = Words(line, index + 1)
      if words.is_at_end() { continue }
      if edit reader is some(started) {
        started.read_line(edit words)
      } else {
        reader = Reader { chart: read_season(edit words, file) }
      }

      if not words.is_at_end() { fail words.expected("the end of the line") }
    } catch mistake {
      mistakes.push(mistake)

      // Without a season, every later line would be reported as well.
      edit started = reader else break
      started.place = after_mistake(started.place)
    }
  }

  if not mistakes.is_empty() { fail Malformed { file, mistakes } }
  some(finished) = take reader else {
    message = "the chart is empty, but it needs a line such as 'season 2024'"
    fail Malformed { file, mistakes: [Mistake { at: Location { line: 1, column: 1 }, message }] }
  }

  take finished.chart
}

// Each `at` that has been read gave the length that its row had reached.
spec fn checks_are_true() -> Bool {
  Reader.check_length never failed
    and every Reader.check_length(reader, stated, _) returned _ { reader.has_row_of_length(stated) }
}

fn read_season(edit words: Words, file: Str) -> Chart {
  if not words.eat("season") { fail words.expected("a first line such as 'season 2024'") }
  season_at = words.location()
  Chart { file, season: read_year(edit words), season_at }
}

type Reader {
  chart: Chart,
  row_lines: Map<Text, Int> = Map(),  // Where each row began, by its name's key.
  place: Place = :header,
}
  claim every row in @chart.rows { @row_lines.has(row.name.key) }

type Place =
  | header         // No row has begun.
  | broken_header  // The same, but a wrong line may have been meant to begin one.
  | sound_row      // In a row that has had no mistake.
  | unsound_row    // In a row that has had one.
  | missing_row    // In a row whose first line is wrong, or isn't there.

table after_mistake(place: Place) -> Place {
  :header or :broken_header  => :broken_header
  :sound_row or :unsound_row => :unsound_row
  :missing_row               => :missing_row
}

// The row that's being read. If it's missing, its lines are checked but have nowhere to go.
fn Reader.walk(self) -> edit Walk? {
  if @place is :sound_row | :unsound_row { @chart.rows[@chart.rows.size - 1].walk } else { none }
}

// What that row's lines come to so far. It's none after a mistake, since any later `at` or stretch
// would be blamed for that too.
fn Reader.sound_length(self) -> Distance? {
  if @place is :sound_row { @walk()?.length } else { none }
}

// The lines of the row that's being read come to this length so far.
spec fn Reader.has_row_of_length(self, length: Distance) -> Bool {
  @chart.rows.last() is some(row) and row.walk.length == length
}

fn Reader.read_line(edit self, edit words: Words) {
  at = words.location()
  if words.eat("row") { return @read_row(edit words, at) }
  if words.eat("units") { return @read_units(edit words, at) }
  if words.eat("at") { return @read_check(edit words, at) }
  if words.eat("spacing") { return @read_spacing(edit words, at) }
  if words.eat("grubbed") { return @read_grubbing(edit words, at) }
  @read_marks(edit words, at)
}

// Reads a line of trees or empty spots, or a gap, which begins at `at`.
fn Reader.read_marks(edit self, edit words: Words, at: Location) {
  mark = read_mark(edit words, @chart.season)
  count = if mark is :gap(_) { 1 } else { read_count(edit words) }
  @leave_header(at)
  edit walk = @walk() else return

  {
    for _ in 0..count { walk.add(mark) }
  } catch e {
    match e {
      TooLong(_) => fail Mistake { at, message: "the row is too long to measure" }
      Clash(clash) => @refuse(clash, at)
    }
  }
}

// For a line that belongs in a row. Fails if it's the first to show that the row's line is missing.
fn Reader.leave_header(edit self, at: Location) {
  match @place {
    :header => {
      @place = :missing_row
      fail Mistake { at, message: "a line such as 'row A spacing 4' has to come before this" }
    }
    :broken_header => @place = :missing_row
    :sound_row | :unsound_row | :missing_row => {}
  }
}

// Reads what follows the word "at", which is at `at`.
fn Reader.read_check(edit self, edit words: Words, at: Location) {
  // It's only a check.
  claim identical(@chart, old @chart)

  length_at = words.location()
  stated = read_position(edit words)
  @leave_header(at)
  @check_length(stated, length_at)
}

fn Reader.check_length(self, stated: Distance, at: Location) {
  claim fails == (@place is :sound_row and not @has_row_of_length(stated))

  length = @sound_length() else return
  if stated != length {
    message = "the row's lines above come to {measure(length, @chart.unit)}, and not "
      + "{measure(stated, @chart.unit)}. Check their counts, empty spots and gaps"
    fail Mistake { at, message }
  }
}

// Reads what follows the word "spacing", which is at `at`.
fn Reader.read_spacing(edit self, edit words: Words, at: Location) {
  spacing = read_length(edit words)
  @leave_header(at)
  edit walk = @walk() else return
  walk.set_spacing(spacing)
}

// Reads what follows the word "grubbed", which is at `at`.
fn Reader.read_grubbing(edit self, edit words: Words, at: Location) {
  year = read_past_year(edit words, @chart.season)
  has_end = words.eat("to")
  end_at = words.location()
  end = if has_end { read_position(edit words) } else { none }
  @leave_header(at)
  edit walk = @walk() else return
  walk.grub(at, year, end) catch clash {
    @refuse(clash, if clash is :ends_too_soon(_) { end_at } else { at })
  }
}

// Fails, unless an earlier mistake in the row may be to blame. The chart is refused either way.
fn Reader.refuse(self, clash: Clash, at: Location) {
  length = @sound_length() else return
  here = measure(length, @chart.unit)
  message = match clash {
    :ends_too_soon(end) => "this stretch begins at {here}, so it can't end at "
      + "{measure(end, @chart.unit)}. Give the position where it ends, measured from the row's "
      + "start"
    :inside(above) => "this line, at {here}, is inside the stretch that line {above.at.line} "
      + "grubs. End that one sooner with 'to LENGTH', or drop it if it's a copy"
    :older_than(above) => "this tree, at {here}, is in the stretch that line {above.at.line} "
      + "grubs, but was planted before {above.year}. Check its year, and where the stretch ends"
  }

  fail Mistake { at, message }
}

fn Reader.read_units(edit self, edit words: Words, at: Location) {
  if @place is not :header | :broken_header or @chart.units_at is not none {
    fail Mistake { at, message: "the units are given just once, before the first row" }
  }

  @chart.units_at = words.location()
  @chart.unit = words.eat_as(text => Unit.from_name(text)) else fail words.expected("'m' or 'ft'")
}

fn Reader.read_row(edit self, edit words: Words, at: Location) {
  @place = :missing_row
  name_at = words.location()
  name = read_name(edit words, "the row's name")
  if @row_lines.get(name.key) is some(line) {
    fail Mistake { at: name_at, message: "row {name.text} was already charted, on line {line}" }
  }

  @row_lines[name.key] = at.line
  if not words.eat("spacing") { fail words.expected("'spacing'") }
  spacing = read_length(edit words)
  note = read_row_note(edit words, @chart.season)
  @chart.rows.push(Row { name, at, note, walk: Walk(spacing) })
  @place = :sound_row
}

fn read_row_note(edit words: Words, season: Year) -> RowNote {
  if words.eat("added") {
    year = read_past_year(edit words, season)
    refuse_second_note(edit words, "renamed")
    return :added(year)
  }

  if words.eat("renamed") {
    renaming = read_renaming(edit words, season)
    refuse_second_note(edit words, "added")
    return :renamed(renaming)
  }

  :nothing
}

// Reads what follows the word "renamed".
fn read_renaming(edit words: Words, season: Year) -> Renaming {
  year = read_past_year(edit words, season)
  if not words.eat("from") { fail words.expected("'from'") }
  Renaming { year, from: read_name(edit words, "the row's old name") }
}

fn refuse_second_note(edit words: Words, keyword: Str) {
  at = words.location()
  if words.eat(keyword) {
    fail Mistake { at, message: "a row line may have an 'added' or a 'renamed' note, but not both" }
  }
}

fn read_mark(edit words: Words, season: Year) -> Mark {
  at = words.location()
  if words.eat("tree") { return :tree(read_sighting(edit words, at, season)) }
  if words.eat("empty") { return :empty }
  if words.eat("gap") { return :gap(read_length(edit words)) }
  fail words.expected("'row', 'tree', 'empty', 'gap', 'spacing', 'grubbed' or 'at'")
}

fn read_length(edit words: Words) -> Distance {
  words.eat_as(layout.parse_length)
    else fail words.expected("a length above 0 with at most three decimals, such as 4.5")
}

fn read_position(edit words: Words) -> Distance {
  words.eat_as(layout.parse_position)
    else fail words.expected("a length with at most three decimals, such as 0 or 4.5")
}

fn read_count(edit words: Words) -> Count {
  if words.is_at_end() { return 1 }
  words.eat_as(text => Count.of(try (try text.strip_prefix("x")).parse_digits(10)))
    else fail words.expected("a count from x1 to x999, or the end of the line")
}
