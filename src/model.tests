// Plays out the seasons of an imaginary row, charts each one, and checks that the report tells what
// really happened. The model knows the events, and works nothing out from the charts.
import ./chart
import ./orchard
import ./report

type Variety = cox | fuji | gala
type Work = rest | regraft(Variety) | replace(Variety) | remove

// `forgets_note` leaves the note out, and `copies_notes` keeps the old ones in the chart.
data Job { work: Work, forgets_note: Bool, copies_notes: Bool, is_gap_if_bare: Bool }

data RealTree {
  variety: Variety,
  planted: Int,
  status: Text,
  history: Text,
  is_replanted: Bool = false,
  regraft_note: Text = "",
}

data RealSpot { tree: RealTree? = none, former: List<Text> = [], changes: Int = 0 }

fn RealTree.rootstock(self) -> Text { "R{@planted % 2}" }

fn RealTree.shown_year(self) -> Text {
  if @status == "UNRESOLVED" { "?" } else { "{@planted}" }
}

fn RealSpot.lose_tree(edit self, fate: Str) {
  if @tree.take() is some(was) {
    @former.push("{was.rootstock()} {was.shown_year()} {fate} {was.history}")
  }
}

// The work was done in `year`, and is first charted in `season`.
fn RealSpot.carry_out(edit self, job: Job, year: Int, season: Int) {
  (variety, is_regraft) = match job.work {
    :rest => return
    :remove => return @lose_tree("removed by {season}")
    :regraft(variety) => (variety, true)
    :replace(variety) => (variety, false)
  }

  young = RealTree { variety, planted: year, status: "original", history: "{variety} {year}" }
  replacement = RealTree { ..young, status: "replacement", is_replanted: true }
  some(was) = copy @tree else {
    @tree = if @former.is_empty() { young } else { replacement }
    return
  }

  // A regraft to the same variety would leave no trace without its note.
  if job.forgets_note and (variety != was.variety or not is_regraft) {
    @lose_tree("unresolved in {season}")
    @changes += 1
    real = if is_regraft { was } else { young }
    @tree = RealTree { ..real, variety, status: "UNRESOLVED", history: "? > {variety} by {season}" }
  } else if is_regraft {
    status = match was.status {
      "original" => "regrafted"
      "replacement" => "replacement, regrafted"
      else => was.status
    }

    history = "{was.history} > {variety} {year}"
    @tree = RealTree { ..was, variety, status, history, regraft_note: " regrafted {year}" }
  } else {
    @lose_tree("replaced by {season}")
    @tree = replacement
  }
}

fn RealSpot.chart_line(self, job: Job, previous: Int, year: Int) -> Text {
  tree = @tree else return if job.is_gap_if_bare { "gap 2.5" } else { "empty" }
  has_replanting = tree.is_replanted and (job.copies_notes or tree.planted > previous)
  has_regraft = job.copies_notes or tree.regraft_note.ends_with("{year}")
  "tree {tree.variety} on {tree.rootstock()} {if has_replanting { "re" } else { "" }}planted "
    + "{tree.planted}{if has_regraft { tree.regraft_note[..] } else { "" }}"
}

// The lines under a title and its header, with single spaces between cells.
fn table_lines(text: Str, title: Str) -> List<Text> {
  section = text.split_text("\n\n").first_where(each => each.starts_with(title)) else return []
  section.lines()[2..].map(line => line.words().list().join(" "))
}

// The spacing is 2.5, and a gap of 0.25 follows each spot.
const positions = ["0", "2.75", "5.5"]

test "the report tells what happened" (first: [Job; 3], later: List<[Job; 3]>) {
  var spots = List.filled(3, RealSpot {}), charts = List<chart.Chart>(), season = 2000
  var seasons = copy later.first_items(12)
  seasons.insert(0, first)
  for jobs in seasons {
    season += 2
    var text = "season {season}\nrow A spacing 2.5\n"
    for index, edit spot in spots {
      year = season - index % 2
      spot.carry_out(jobs[index], year, season)
      text += "{spot.chart_line(jobs[index], season - 2, year)}\ngap 0.25\n"
    }

    charts.insert(0, chart.parse("{season}", text))
  }

  var standing = List<Text>(), former = List<Text>(), totals = List<Text>()
  for index, spot in spots {
    place = "A {positions[index]} m"
    former.extend(spot.former.map(line => "{place} {line}"))
    tree = spot.tree else continue
    age = if tree.status == "UNRESOLVED" { "?" } else { "{season - tree.planted}" }
    years = "{tree.shown_year()} {age}"
    standing.push("{place} {tree.variety} {tree.rootstock()} {years} {tree.status} {tree.history}")
  }

  for variety in Variety.all {
    lines = standing.filter(line => line.contains(" m {variety} "))
    unresolved = lines.count(line => line.contains("UNRESOLVED"))
    if lines.size > 0 { totals.push("{variety} {lines.size} {unresolved}") }
  }

  totals.push("All varieties {standing.size} {standing.count(line => line.contains("UNRESOLVED"))}")

  written = report.write(orchard.build(charts))
  expect table_lines(written.text, "Inventory").filter(line => not line.contains("(")) == standing
  expect table_lines(written.text, "Former trees") == former
  expect table_lines(written.text, "Totals") == totals
  expect written.unresolved == spots.sum(spot => spot.changes)
}
