// Plays out the seasons of an imaginary orchard, charts each one, and checks that the report tells
// what really happened. The model knows the events, and works nothing out from the charts.
import ./helpers { orchard_of_files }
import ./report

type Variety = cox | fuji | gala
type Work = rest | regraft(Variety) | replace(Variety) | remove

// How far a grubbing goes from its first spot. With `for_good`, the row then ends at that spot.
type Extent = spots(SpotCount) | to_end | for_good
type SpotCount = Int where 1 <= it <= 3

// `forgets_note` leaves the note out, and `copies_notes` keeps the old ones in the chart.
// `is_measured` writes the spot's real position before its line.
// With a `slack`, a `spacing` line comes before it too.
// `grubs` begins a stretch at the spot, ahead of the other work, unless it's already in one.
data Job {
  work: Work,
  forgets_note: Bool,
  copies_notes: Bool,
  is_gap_if_bare: Bool,
  is_measured: Bool,
  slack: Slack?,
  grubs: Extent?,
}

data RealTree {
  variety: Variety,
  planted: Int,
  status: Text,
  history: Text,
  is_replanted: Bool = false,
  regraft_note: Text = "",
}

// `end` is the index of the first spot that was spared.
data RealGrubbing { year: Int, end: Int? }

data RealSpot {
  tree: RealTree? = none,
  former: List<Text> = [],
  changes: List<Text> = [],
  is_used: Bool = false,           // It has had a tree since it was last grubbed.
  grubbing: RealGrubbing? = none,  // The latest that began here.
}

fn RealTree.rootstock(self) -> Text { "R{@planted % 2}" }

fn RealTree.summary(self) -> Text { "{@variety} on {@rootstock()}, {@planted}" }

fn RealTree.shown_year(self) -> Text {
  if @status == "UNRESOLVED" { "?" } else { "{@planted}" }
}

fn RealSpot.lose_tree(edit self, fate: Str) {
  if @tree.take() is some(was) {
    @former.push("{was.rootstock()} {was.shown_year()} {fate} {was.history}")
  }
}

// The work was done in `year`, and is first charted in `season`.
fn RealSpot.carry_out(edit self, job: Job, year: Int, season: Int) {
  (variety, is_regraft) = match job.work {
    :rest => return
    :remove => return @lose_tree("removed by {season}")
    :regraft(variety) => (variety, true)
    :replace(variety) => (variety, false)
  }

  young = RealTree { variety, planted: year, status: "original", history: "{variety} {year}" }
  replacement = RealTree { ..young, status: "replacement", is_replanted: true }
  some(was) = copy @tree else {
    @tree = if @is_used {
      RealTree { ..replacement, is_replanted: not job.forgets_note }
    } else if is_regraft or job.forgets_note {
      young
    } else {
      replacement
    }

    @is_used = true
    return
  }

  // A regraft to the same variety would leave no trace without its note.
  if job.forgets_note and (variety != was.variety or not is_regraft) {
    @lose_tree("unresolved in {season}")
    real = if is_regraft { RealTree { ..was, variety } } else { young }
    @changes.push("{was.summary()} {real.summary()}")
    @tree = RealTree { ..real, status: "UNRESOLVED", history: "? > {variety} by {season}" }
  } else if is_regraft {
    status = match was.status {
      "original" => "regrafted"
      "replacement" => "replacement, regrafted"
      else => was.status
    }

    history = "{was.history} > {variety} {year}"
    @tree = RealTree { ..was, variety, status, history, regraft_note: " regrafted {year}" }
  } else {
    @lose_tree("replaced by {season}")
    @tree = replacement
  }
}

fn RealSpot.chart_line(self, job: Job, row_last_charted: Int, year: Int, spacing: Int) -> Text {
  tree = @tree else return if job.is_gap_if_bare { "gap {meters(spacing)}" } else { "empty" }
  has_replanting = tree.is_replanted and (job.copies_notes or tree.planted > row_last_charted)
  has_regraft = job.copies_notes or tree.regraft_note.ends_with("{year}")
  "tree {tree.variety} on {tree.rootstock()} {if has_replanting { "re" } else { "" }}planted "
    + "{tree.planted}{if has_regraft { tree.regraft_note[..] } else { "" }}"
}

// The model's lengths are in quarters of a meter.
fn meters(quarters: Int) -> Text { "{quarters / 4}{["", ".25", ".5", ".75"][quarters % 4]}" }

// Where each row's spots really are. No chart changes that, however it describes the row.
table Plot | start: Int | pitch: Int {
  north    | 0          | 11
  middle   | 6          | 16
  south    | 0          | 4
}

// One row's season. A spacing in the chart is its `slack` less than the row's pitch, and a gap
// after each spot makes up the difference.
// A row's first turn settles whether its last spot gets such a gap too.
// `keeps_added` writes the row's `added` note even where it isn't needed.
// `keeps_renamed` copies its last `renamed` note, in place of that one.
// Nothing is grubbed without `may_grub`, so that trees also get long histories.
data Turn {
  jobs: [Job; 4],
  is_skipped: Bool,
  slack: Slack,
  pads_end: Bool,
  grows: Bool,
  is_in_capitals: Bool,
  keeps_added: Bool,
  keeps_renamed: Bool,
  may_grub: Bool,
}

type Slack = Int where 0 <= it <= 3

// Each plot has a post with a sign on it, and there are two more posts for the spare signs.
type Post = Int where 0 <= it <= 4

// `swaps` are pairs of posts whose signs change places, unless one's row is left out.
data Season { turns: [Turn; 3], swaps: [(Post, Post)?; 2], is_reversed: Bool, is_named_first: Bool }
type Seasons = List<Season> where 1 <= it.size <= 13

data RealRow {
  plot: Plot,
  name: Text,
  spots: List<RealSpot>,
  reach: Int,  // How many of the spots are still part of the row.
  pads_end: Bool,
  added: Int,
  charted_in: Int,
  renamed_note: Text = "",
}

// A chart that's being written, as each line and its repeat count.
data Sheet { season: Int, lines: List<(Text, Int)> = [] }

// Returns the number of the line that the mark is on.
fn Sheet.add(edit self, line: Str) -> Int {
  if edit @lines.last() is some(last) and last.0 == line and not line.starts_with("gap") {
    last.1 += 1
  } else {
    @lines.push((line, 1))
  }

  @lines.size + 1
}

fn Sheet.text(self) -> Text {
  lines = @lines.map(((line, count)) => if count > 1 { "{line} x{count}" } else { copy line })
  "season {@season}\n{lines.join("\n")}"
}

fn RealRow.position(self, index: Int) -> Text { meters(@plot.start + index * @plot.pitch) }

fn RealRow.grub(edit self, first: Int, extent: Extent, year: Int) {
  end = if extent is :spots(count) { first + count } else { none }
  @spots[first].grubbing = RealGrubbing { year, end }
  for index in first..min(end else @spots.size, @spots.size) {
    @spots[index].lose_tree("grubbed in {year}")
    @spots[index].is_used = false
  }

  // The spot before keeps the gap after it, in this chart and in later ones.
  if extent is :for_good {
    @reach = first
    @pads_end = true
  }
}

// What a season did at one place along a row. `grubbing` is the line that the chart has there,
// whether it's new or a copy, and `is_unexplained` means that a change there lacks its note.
data Step { job: Job, year: Int, grubbing: RealGrubbing? = none, is_unexplained: Bool = false }

// Does the season's work, just after the row's last chart, however long ago that was, or just
// before this one. There's a step for each spot, and one for the row's end if it was cut back.
fn RealRow.work(edit self, turn: Turn, season: Int) -> List<Step> {
  if turn.grows and @reach < turn.jobs.size { @reach += 1 }
  @spots.grow_to(max(@reach, @spots.size), RealSpot {})
  var steps = List<Step>()
  for index in 0..@spots.size {
    job = turn.jobs[index]
    var step = Step { job, year: if index < 2 { season } else { @charted_in + 1 } }
    above = steps.filter_map(each => each.grubbing).last()
    if above is some(stretch) and index < (stretch.end else @spots.size) {
      step.year = max(step.year, stretch.year)
    } else {
      extent = if turn.may_grub { job.grubs } else { none }
      if extent is some(new) { @grub(index, new, step.year) }
      if extent is not none or job.copies_notes { step.grubbing = @spots[index].grubbing }
    }

    if index == @reach { return steps + [step] }
    edit spot = @spots[index]
    changes = spot.changes.size
    spot.carry_out(job, step.year, season)
    step.is_unexplained = spot.changes.size > changes
    steps.push(step)
  }

  steps
}

// Returns whether the name is another than the row had, whatever its case.
fn RealRow.take_sign(edit self, turn: Turn, name: Str, season: Int) -> Bool {
  if name.lower_ascii() == @name.lower_ascii() { return false }
  from = if turn.is_in_capitals { @name.upper_ascii() } else { @name.lower_ascii() }
  @renamed_note = " renamed {season - if turn.grows { 1 } else { 0 }} from {from}"
  @name = name
  true
}

// The note that ends the row's line, if it has one.
fn RealRow.note(self, turn: Turn, steps: [Step], has_new_sign: Bool, season: Int) -> Text {
  if has_new_sign or (turn.keeps_renamed and not @renamed_note.is_empty()) { return @renamed_note }
  has_old_tree = @spots.any(spot => spot.tree is some(tree) and tree.planted <= season - 2)
  has_grubbing = steps.any(step => step.grubbing is not none)
  needs_note = @added == season and season > first_season and (has_old_tree or has_grubbing)
  if needs_note or turn.keeps_added { " added {@added}" } else { "" }
}

// Writes the row's lines, and records which of them each unexplained change is on.
fn RealRow.chart(edit self, turn: Turn, name: Str, note: Str, steps: [Step], edit sheet: Sheet) {
  var spacing = @plot.pitch - turn.slack
  var ground = spacing  // What the last spot took. A gap in a spot's place takes the same.
  _ = sheet.add("row {name} spacing {meters(spacing)}{note}")
  if @plot.start > 0 { _ = sheet.add("gap {meters(@plot.start)}") }
  for index, step in steps {
    job = step.job
    if job.is_measured { _ = sheet.add("at {@position(index)}") }
    if step.grubbing is some(grubbing) {
      to = grubbing.end.map(end => " to {@position(end)}") else ""
      _ = sheet.add("grubbed {grubbing.year}{to}")
    }

    if job.slack is some(slack) {
      spacing = @plot.pitch - slack
      _ = sheet.add("spacing {meters(spacing)}")
    }

    if index == @reach { break }
    edit spot = @spots[index]
    if spot.tree is not none or not job.is_gap_if_bare { ground = spacing }
    line = sheet.add(spot.chart_line(job, @charted_in, step.year, ground))
    if step.is_unexplained {
      spot.changes[spot.changes.size - 1] += " {sheet.season}:{line}:1"
    }

    if ground < @plot.pitch and (index < @reach - 1 or @pads_end) {
      _ = sheet.add("gap {meters(@plot.pitch - ground)}")
    }
  }

  @charted_in = sheet.season
}

fn RealRow.play(edit self, turn: Turn, name: Str, edit sheet: Sheet) {
  steps = @work(turn, sheet.season)
  has_new_sign = @take_sign(turn, name, sheet.season)
  @chart(turn, name, @note(turn, steps, has_new_sign, sheet.season), steps, edit sheet)
}

const first_season = 2002  // There's a chart every other year.

// `rows` is in the order that they were first charted.
data RealOrchard {
  season: Int = first_season - 2,
  rows: List<RealRow> = [],
  signs: List<Text> = ["north", "middle", "south", "barn", "pond"],
}

// Returns the season's chart.
fn RealOrchard.play(edit self, plan: Season) -> Text {
  @season += 2
  for pair in plan.swaps {
    (a, b) = pair else continue
    if not [a, b].any(post => plan.turns.get(post)?.is_skipped else false) { @signs.swap(a, b) }
  }

  var sheet = Sheet { season: @season }
  for plot in if plan.is_reversed { Plot.all.reversed() } else { copy Plot.all[..] } {
    turn = plan.turns[Int(plot)]
    if turn.is_skipped { continue }
    sign = @signs[Int(plot)]
    name = if turn.is_in_capitals { sign.upper_ascii() } else { copy sign }
    index = @rows.find_where(row => row.plot == plot) else @rows.size
    if index == @rows.size {
      spots = List.filled(3, RealSpot {})
      @rows.push(RealRow {
        plot,
        name,
        spots,
        reach: spots.size,
        pads_end: turn.pads_end,
        added: @season,
        charted_in: 1990,
      })
    }

    @rows[index].play(turn, name, edit sheet)
  }

  sheet.text()
}

// The lines that each spot gives, after its row and its position.
fn RealOrchard.lines(self, lines_of: fn(RealSpot) -> List<Text>) -> List<Text> {
  var lines = List<Text>()
  for row in @rows {
    for index, spot in row.spots {
      place = "{row.name} {meters(row.plot.start + index * row.plot.pitch)} m"
      lines.append(lines_of(spot).map(line => "{place} {line}"))
    }
  }

  lines
}

fn RealTree.inventory_line(self, season: Int) -> Text {
  age = if @status == "UNRESOLVED" { "?" } else { "{season - @planted}" }
  "{@variety} {@rootstock()} {@shown_year()} {age} {@status} {@history}"
}

fn totals_of(standing: [Text]) -> List<Text> {
  var totals = List<Text>()
  for variety in Variety.all {
    lines = standing.filter(line => line.contains(" m {variety} "))
    unresolved = lines.count(line => line.contains("UNRESOLVED"))
    if lines.size > 0 { totals.push("{variety} {lines.size} {unresolved}") }
  }

  totals.push("All varieties {standing.size} {standing.count(line => line.contains("UNRESOLVED"))}")
  totals
}

// The lines under a title and its header, with single spaces between cells.
fn table_lines(text: Str, title: Str) -> List<Text> {
  section = text.split_text("\n\n").first_where(each => each.starts_with(title)) else return []
  section.lines()[2..].map(line => line.words().list().join(" "))
}

test "the report tells what happened" (plans: Seasons) {
  var real = RealOrchard {}, files = List<(Text, Text)>()
  for plan in plans {
    text = real.play(plan)
    files.insert(if plan.is_named_first { 0 } else { files.size }, ("{real.season}", text))
  }

  standing = real.lines(spot => if spot.tree is some(tree) {
    [tree.inventory_line(real.season)]
  } else {
    []
  })

  skipped =
    real.rows.filter(row => row.charted_in < real.season and (row.reach > 0 or row.plot.start > 0))
  changes = real.lines(spot => copy spot.changes)

  written = report.write(orchard_of_files(files))
  expect table_lines(written.text, "Inventory for {real.season}")
      .filter(line => not line.contains("("))
    == standing
  expect table_lines(written.text, "Rows as") == skipped.map(row => "{row.name} {row.charted_in}")
  expect table_lines(written.text, "Former trees") == real.lines(spot => copy spot.former)
  expect table_lines(written.text, "Totals") == totals_of(standing)
  expect table_lines(written.text, "Unresolved") == changes
  expect written.unresolved == changes.size
}
