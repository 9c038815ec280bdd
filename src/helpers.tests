// Writes charts briefly and builds an orchard from them, for the tests of several modules.
import ./chart
import ./layout
import ./orchard { Orchard }
import ./seasons
import ./source { Location, Malformed }

pub const gala = "tree Gala on M9 planted 2015"

// A test may write a chart on one line, with "; " for each line break.
pub fn with_line_breaks(text: Str) -> Text { text.replace("; ", "\n") }

// A chart that begins with row A.
pub fn row_a(season: Int, marks: Str) -> Text { "season {season}; row A spacing 4; {marks}" }

// Takes each chart's file name and text. Fails only if they contradict each other, so that a test
// can't mistake a typo of its own for that.
pub fn orchard_of_files(files: [(Text, Text)]) -> Orchard {
  seasons.build(files.map(((file, text)) => {
    chart.parse(file, with_line_breaks(text)) catch e { panic("{error_lines(e)}") }
  }))
}

// The same, with files that are named c0, c1 and so on.
pub fn orchard_of(texts: [Text]) -> Orchard {
  orchard_of_files(List.filled_by(texts.size, index => ("c{index}", copy texts[index])))
}

pub fn error_lines(malformed: Malformed) -> Text {
  malformed.mistakes.map(each => "{each.at.in_file(malformed.file)}: {each.message}").join("\n")
}

// Where the mistakes are in one chart, which is taken just as it's written.
pub fn mistake_places(bytes: [u8]) -> List<Location> {
  _ = chart.parse("test", bytes) catch e { return e.mistakes.map(each => each.at) }
  []
}

// Lists each spot's standing variety and its former trees' fates, or else the errors.
pub fn spots_or_errors(texts: [Text]) -> Text {
  built = orchard_of(texts) catch e { return error_lines(e) }
  var parts = List<Text>()
  for _, row in built.rows {
    for position, each in row.spots {
      variety = each.standing?.graft.variety.text else "none"
      fates = each.former.map(former => "/{former.fate}").join("")
      parts.push("{row.name.text}{layout.show(position)}={variety}{fates}")
    }
  }

  parts.join(" ")
}
