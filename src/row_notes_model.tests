// Draws charts whose row lines have any notes at all, and checks that just the wrong lines are
// blamed, each for its own mistake. Each row has one tree, at a position of its own, so a line
// that's judged against another row gets an error too.
import ./helpers { orchard_of }

type Sign = a | b | c | d

// There's a chart every other year, so a note can be dated before, at or after any of the last two.
type YearsAgo = Int where 0 <= it <= 5

// `copied` picks one of the `renamed` notes in the earlier charts, whichever row it was for.
type Note = added(YearsAgo) | renamed(YearsAgo, Sign) | newly_renamed(Sign) | copied(u8)

data Line { sign: Sign, note: Note? }
type Seasons = List<[Line?; 4]> where it.size <= 12

table Fault   | words: Str {
  no_such_row | "no row goes by"
  second_line | "an earlier line renames"
  name_taken  | "another row goes by"
  false_copy  | "Drop the note, or date it after"
  takes_over  | "can't have been added"
}

data Renaming { year: Int, from: Sign }
data WrittenLine { sign: Sign, added: Int? = none, renamed: Renaming? = none }

// Later rows are shorter, so a new one can't pass for an old one that has grown.
data RealRow { gap: Int, planted: Int, charted_in: Int, renamings: List<Renaming> = [] }

// The orchard as the charts that were accepted leave it.
data Record {
  charts: List<Text> = [],
  season: Int? = none,
  rows: Map<Sign, RealRow> = Map(),
  gap: Int = 1000,
}

fn Record.write(self, line: Line, season: Int) -> WrittenLine {
  sign = line.sign
  note = line.note else return WrittenLine { sign }
  match note {
    :added(ago) => WrittenLine { sign, added: season - ago }
    :renamed(ago, from) => WrittenLine { sign, renamed: Renaming { year: season - ago, from } }
    :newly_renamed(from) => WrittenLine { sign, renamed: Renaming { year: season, from } }
    :copied(pick) => {
      earlier = @rows.values().flat_map(row => copy row.renamings)
      WrittenLine { sign, renamed: earlier.get(Int(pick) % max(earlier.size, 1)) }
    }
  }
}

// The old name in the line's `renamed` note, if that's dated after the chart just before.
fn Record.takes_from(self, line: WrittenLine) -> Sign? {
  note = try line.renamed
  if note.year > (try @season) { note.from } else { none }
}

fn Record.is_given_up(self, sign: Sign, lines: [WrittenLine]) -> Bool {
  lines.any(line => @takes_from(line) == sign)
}

// The row that the line is about, unless it's a new one. Fails if the line's note is wrong.
fn Record.row_of(self, lines: [WrittenLine], index: Int) -> RealRow? {
  line = lines[index]
  keeper: RealRow? = if @is_given_up(line.sign, lines) { none } else { @rows.get(line.sign) }
  if @takes_from(line) is some(from) {
    row = @rows.get(from) else fail Fault.no_such_row
    if @is_given_up(from, lines[..index]) { fail Fault.second_line }
    if keeper is not none { fail Fault.name_taken }
    return row
  }

  if line.renamed is some(note) and not @charts.is_empty() {
    if not (keeper is some(row) and row.renamings.has(note)) { fail Fault.false_copy }
  }

  if line.added is some(year) and keeper is some(row) and year > row.charted_in {
    fail Fault.takes_over
  }

  keeper
}

fn WrittenLine.text(self, row: RealRow) -> Text {
  added = @added.map(year => " added {year}") else ""
  renamed = @renamed.map(note => " renamed {note.year} from {note.from}") else ""
  "row {@sign} spacing 4{added}{renamed}\ngap {row.gap}\ntree Cox on M9 planted {row.planted}\n"
}

// Each mistake's line, and which fault it names, or else its whole message.
fn reported(charts: [Text]) -> List<(Int, Text)> {
  _ = orchard_of(charts) catch e {
    return e.mistakes.map(each => {
      fault = Fault.all.first_where(fault => each.message.contains(fault.words))
      (each.at.line, Text(fault?.name else each.message))
    })
  }

  []
}

// Checks the errors of a chart with these lines, and goes on from it if it has none.
// Returns the lines that weren't blamed.
fn Record.check(edit self, lines: [WrittenLine], season: Int) -> List<WrittenLine> {
  var text = "season {season}\n", expected = List<(Int, Text)>(), sound = List<WrittenLine>()
  var rows = copy @rows
  rows.retain((sign, _) => not @is_given_up(sign, lines))
  for index, line in lines {
    @gap -= 1
    var row = RealRow { gap: @gap, planted: season, charted_in: season }
    {
      if @row_of(lines, index) is some(known) { row = RealRow { ..known, charted_in: season } }
      sound.push(line)
    } catch fault {
      expected.push((text.count("\n") + 1, fault.name))
    }

    text += line.text(row)
    if line.renamed is some(note) { row.renamings.push(note) }
    rows[line.sign] = row
  }

  charts = @charts + [text]
  expect reported(charts) == expected
  if expected.is_empty() { self = Record { charts, season, rows, gap: @gap } }
  sound
}

test "just the row lines with wrong notes are blamed, each for its own mistake" (plans: Seasons) {
  var record = Record {}
  for number, drawn in plans {
    season = 2000 + 2 * number
    var lines = List<WrittenLine>()
    for slot in drawn {
      line = slot else continue
      if lines.all(above => above.sign != line.sign) { lines.push(record.write(line, season)) }
    }

    // The lines that were blamed are dropped, until the chart is accepted.
    while record.charts.size == number { lines = record.check(lines, season) }
  }
}
