// Follows every spot through the seasons' charts. A spot is known by its row and its position.
part orchard_proofs

import ./chart { Chart, Unit }
import ./layout { Distance, Grubbing, Stop, Stretch, Walk, has_tree_at, is_within }
import ./names { Name }
import ./renames { Refusals, is_same_row, key_after }
import ./sighting { Sighting, Year }
import ./source { Malformed, Mistake }
import ./spot { Conflict, Spot, Visit, is_retired }

type Spots = Map<Distance, Spot>

// What each `grubbed` line said, in all of a row's charts so far.
type Grubbed = Set<(Year, Stretch)>

// The same for each `renamed` note: its year, and its old name's key.
type Renamings = Set<(Year, Text)>

// `season` and `walk` are from the latest chart that has this row.
pub data Row {
  name: Name,
  season: Year,
  walk: Walk,
  spots: Spots = Map(),
  grubbed: Grubbed = Set(),
  renamings: Renamings = Set(),
}

// A position that has never had a tree has a blank spot.
pub spec fn spot_at(spots: Spots, position: Distance) -> Spot { spots.get(position) else Spot() }

// The trees that stand in the row are just those that its walk has, each at its own position.
pub spec fn Row.stands_as_charted(self) -> Bool {
  shows_each = every stop in @walk.stops {
    if stop.mark is :tree(seen) {
      spot_at(@spots, stop.position).standing is some(tree) and tree.is_as_seen(seen)
    }
  }

  shows_each and every position: Distance {
    spot_at(@spots, position).standing is none or has_tree_at(@walk.stops, position)
  }
}

// Rows are keyed by their latest names' keys, in the order that they were first charted.
// `old_keys` are those that rows have been renamed from, and only serve to word an error.
pub data Orchard {
  season: Year,
  unit: Unit,
  rows: Map<Text, Row> = Map(),
  old_keys: Set<Text> = Set(),
}

pub spec fn Orchard.stands_as_charted(self) -> Bool {
  every _, row in @rows { row.stands_as_charted() }
}

// A tree like the one that was seen is in the history of that spot, whether or not it still stands.
spec fn Orchard.remembers(self, row_key: Text, position: Distance, seen: Sighting) -> Bool {
  @rows.get(row_key) is some(row) and spot_at(row.spots, position).remembers(seen)
}

spec fn Orchard.remembers_chart(self, given: Chart) -> Bool {
  every charted in given.rows {
    every stop in charted.walk.stops {
      if stop.mark is :tree(seen) { @remembers(charted.name.key, stop.position, seen) }
    }
  }
}

spec fn is_added_since(charted: chart.Row, season: Year) -> Bool {
  charted.added is some(year) and year > season
}

// The row has a tree that was in the ground by that season, or a `grubbed` line that may stand for
// some, and doesn't say that it was added since.
spec fn hides_old_tree(charted: chart.Row, season: Year) -> Bool {
  not is_added_since(charted, season)
    and (not charted.walk.grubbings.is_empty()
      or any stop in charted.walk.stops { stop.mark is :tree(seen) and seen.planted <= season })
}

// The key that a row of `charts[from]` goes by after `charts[to]`, following each rename between
// them. Here and below, `charts` are in order of season.
spec fn key_in(charts: [Chart], from: Int, to: Int, key: Text) -> Text {
  if not (0 <= from < to < charts.size) { return key }
  key_after(key_in(charts, from, to - 1, key), charts[to], charts[to - 1].season)
}

// Takes the charts in any order. Fails with the mistakes of the first that contradicts the earlier
// ones, since those after it can't be judged.
pub fn build(take charts: List<Chart>) -> Orchard {
  spec in_order = (old charts).sorted_by(each => each.season)

  require not charts.is_empty()
  claim if succeeds { result.stands_as_charted() }
  claim if succeeds {
    result.season == (old charts).map(given => given.season).max()
  }

  // Each row is laid out as the latest chart that has it says, whatever order the charts came in.
  claim if succeeds { is_no_older(result, in_order, in_order.size) }
  claim if succeeds {
    every key, row in result.rows {
      any given in old charts { given.season == row.season and has_row(given.rows, key) }
    }
  }

  // The harm: a tree that any chart shows is missing from the record of that row and position.
  claim if succeeds { remembers_charts(result, in_order, in_order.size) }

  // Another: a tree that any earlier chart could have shown comes in under a new row name, unnoted.
  claim if succeeds {
    every index in 0..in_order.size { has_known_names(in_order, index) }
  }

  // Another: a `grubbed` line is passed over as a copy, though no earlier chart has it.
  claim if succeeds {
    every index in 0..in_order.size { has_true_copies(in_order, index) }
  }

  // Another: after the earliest chart, a `renamed` note is neither carried out nor a true copy.
  claim if succeeds {
    every index in 1..in_order.size { heeds_renamings(in_order, index) }
  }

  // Another: a row that says it was added takes over one that was last charted before then.
  claim if succeeds {
    every index in 0..in_order.size { takes_over_no_row(in_order, index) }
  }

  charts.sort_by(each => each.season)
  proof stable_sorts_agree(charts, in_order, old charts, (a, b) => a.season < b.season)
  var orchard = Orchard { season: charts[0].season, unit: charts[0].unit }
  for index, next in charts {
    // What's claimed of all the charts holds of those that have been applied so far.
    invariant orchard.stands_as_charted()
    invariant remembers_charts(orchard, charts, index)
    invariant is_no_older(orchard, charts, index)
    invariant has_only_charted_rows(orchard, charts, index)
    invariant every key, row in orchard.rows {
      any done in charts[..index] { done.season == row.season and has_row(done.rows, key) }
    }

    invariant orchard.season == charts[max(index - 1, 0)].season
    invariant every done in 0..index { has_known_names(charts, done) }
    invariant every done in 0..index { has_true_copies(charts, done) }
    invariant has_only_charted_grubbings(orchard, charts, index)
    invariant every done in 1..index { heeds_renamings(charts, done) }
    invariant has_only_charted_renamings(orchard, charts, index)
    invariant every done in 0..index { takes_over_no_row(charts, done) }

    if index > 0 { check_sequence(charts[index - 1], next) }
    spec before = orchard
    orchard.follow(next)
    proof keeps_remembering(before, orchard, charts, index)
    proof stays_no_older(before, orchard, charts, index)
    proof keeps_to_charted_rows(before, orchard, charts, index)
    proof keeps_to_charted_grubbings(before, orchard, charts, index)
    proof finds_known_names(before, orchard, charts, index)
    proof finds_true_copies(before, orchard, charts, index)
    proof keeps_to_charted_renamings(before, orchard, charts, index)
    proof finds_heeded_renamings(before, orchard, charts, index)
    proof finds_no_takeover(before, orchard, charts, index)
  }

  orchard
}

// Every tree in the first `count` charts is on record, under the name that its row has after them.
spec fn remembers_charts(orchard: Orchard, charts: [Chart], count: Int) -> Bool {
  opaque

  every index, given in charts {
    index >= count or every charted in given.rows {
      every stop in charted.walk.stops {
        if stop.mark is :tree(seen) {
          orchard.remembers(key_in(charts, index, count - 1, charted.name.key), stop.position, seen)
        }
      }
    }
  }
}

// `charts[from]` has the row that goes by this key after `charts[to]`.
spec fn charts_row(charts: [Chart], from: Int, to: Int, key: Text) -> Bool {
  charts.get(from) is some(given)
    and any charted in given.rows { key_in(charts, from, to, charted.name.key) == key }
}

spec fn has_only_charted_rows(orchard: Orchard, charts: [Chart], count: Int) -> Bool {
  opaque

  every key, row in orchard.rows {
    any done in 0..count {
      charts.get(done)?.season == row.season and charts_row(charts, done, count - 1, key)
    }
  }
}

spec fn has_only_charted_grubbings(orchard: Orchard, charts: [Chart], count: Int) -> Bool {
  opaque

  every key: Text, year: Year, stretch: Stretch {
    if orchard.knows_grubbing(key, year, stretch) {
      any done in 0..count { charts_grubbing(charts, done, count - 1, key, year, stretch) }
    }
  }
}

spec fn has_only_charted_renamings(orchard: Orchard, charts: [Chart], count: Int) -> Bool {
  opaque

  every key, row in orchard.rows {
    every year: Year, old_key: Text {
      if row.renamings.has((year, old_key)) {
        any done in 0..count { charts_renaming(charts, done, count - 1, key, year, old_key) }
      }
    }
  }
}

// A row that hides a tree from before some earlier chart is one that an earlier chart has too.
spec fn has_known_names(charts: [Chart], index: Int) -> Bool {
  opaque

  charts.get(index) is some(given) and every charted in given.rows {
    if any earlier in 0..index { hides_old_tree(charted, charts[earlier].season) } {
      any earlier in 0..index { charts_row(charts, earlier, index, charted.name.key) }
    }
  }
}

// If a `grubbed` line is dated no later than an earlier chart of its row, an earlier chart has it.
spec fn has_true_copies(charts: [Chart], index: Int) -> Bool {
  opaque

  charts.get(index) is some(given) and every charted in given.rows {
    every each in charted.walk.grubbings {
      if any earlier in 0..index {
        each.year <= charts[earlier].season and charts_row(charts, earlier, index, charted.name.key)
      } {
        any earlier in 0..index {
          charts_grubbing(charts, earlier, index, charted.name.key, each.year, each.stretch)
        }
      }
    }
  }
}

// `charts[from]` has such a line, in the row that goes by this key after `charts[to]`.
spec fn charts_grubbing(
  charts: [Chart],
  from: Int,
  to: Int,
  key: Text,
  year: Year,
  stretch: Stretch,
) -> Bool {
  charts.get(from) is some(given) and any charted in given.rows {
    key_in(charts, from, to, charted.name.key) == key and has_grubbing(charted.walk, year, stretch)
  }
}

// Each `renamed` note gives its line's name to a row that went by the old name until then, or else
// an earlier chart has the same note for the same row.
spec fn heeds_renamings(charts: [Chart], index: Int) -> Bool {
  opaque

  charts.get(index) is some(given) and every charted in given.rows {
    if charted.renamed is some(note) {
      if charts.get(index - 1) is some(last) and note.year > last.season {
        key_in(charts, index - 1, index, note.from.key) == charted.name.key
          and any earlier in 0..index { charts_row(charts, earlier, index - 1, note.from.key) }
      } else {
        any earlier in 0..index {
          charts_renaming(charts, earlier, index, charted.name.key, note.year, note.from.key)
        }
      }
    }
  }
}

// `charts[from]` has such a note, for the row that goes by this key after `charts[to]`.
spec fn charts_renaming(
  charts: [Chart],
  from: Int,
  to: Int,
  key: Text,
  year: Year,
  old_key: Text,
) -> Bool {
  charts.get(from) is some(given) and any charted in given.rows {
    key_in(charts, from, to, charted.name.key) == key and has_renaming(charted, year, old_key)
  }
}

spec fn has_renaming(charted: chart.Row, year: Year, old_key: Text) -> Bool {
  charted.renamed is some(note) and note.year == year and note.from.key == old_key
}

// If an earlier chart has the row of a line with an `added` note, so does one of that year or
// later.
spec fn takes_over_no_row(charts: [Chart], index: Int) -> Bool {
  opaque

  charts.get(index) is some(given) and every charted in given.rows {
    if charted.added is some(year)
        and any earlier in 0..index { charts_row(charts, earlier, index, charted.name.key) } {
      any earlier in 0..index {
        year <= charts[earlier].season and charts_row(charts, earlier, index, charted.name.key)
      }
    }
  }
}

spec fn Orchard.knows_grubbing(self, key: Text, year: Year, stretch: Stretch) -> Bool {
  @rows.get(key) is some(row) and row.grubbed.has((year, stretch))
}

// The orchard has each row of the first `count` charts, either as that chart has it or from a later
// season.
spec fn is_no_older(orchard: Orchard, charts: [Chart], count: Int) -> Bool {
  opaque

  every index, given in charts {
    index >= count or every charted in given.rows {
      orchard.rows.get(key_in(charts, index, count - 1, charted.name.key)) is some(row)
        and (row.season > given.season or (row.season == given.season and row.walk == charted.walk))
    }
  }
}

fn check_sequence(earlier: Chart, later: Chart) {
  mistake = if later.season == earlier.season {
    Mistake { at: later.season_at, message: "{earlier.file} is also a chart of {later.season}" }
  } else if later.unit != earlier.unit {
    message = "this chart is in {later.unit}, but {earlier.file} is in {earlier.unit}"
    Mistake { at: later.units_at else later.season_at, message }
  } else {
    return
  }

  fail Malformed { file: later.file, mistakes: [mistake] }
}

spec fn has_row(rows: [chart.Row], key: Text) -> Bool {
  any row in rows { row.name.key == key }
}

// The row has been brought up to date with what `next` says of it. Its notes were judged by when
// this row was last charted, which may be several charts ago.
spec fn is_updated(before: Row?, after: Row?, charted: chart.Row, next: Chart) -> Bool {
  opaque

  visit = Visit { file: next.file, season: next.season, previous: before?.season }
  spots = before?.spots else Map()
  grubbed = before?.grubbed else Set()
  after is some(row)
    and row.walk == charted.walk
    and row.season == next.season
    and not (before is some(was) and is_added_since(charted, was.season))
    and not (before is some(was) and is_cut_short(was.walk, charted.walk, visit))
    and not has_false_copy(grubbed, charted.walk, visit)
    and adds_grubbings(grubbed, row.grubbed, charted.walk)
    and adds_renaming(before?.renamings else Set(), row.renamings, charted)
    and row.stands_as_charted()
    and forgets_nothing(spots, row.spots)
    and starts_over(spots, row.spots, charted.walk, visit)
    and judges_the_rest(spots, row.spots, charted.walk, visit)
}

// Each row that there was has the name that `next` gives it, and is updated if `next` has it.
spec fn carries_rows(before: Orchard, after: Orchard, next: Chart) -> Bool {
  opaque

  every key, was in before.rows {
    later_key = key_after(key, next, before.season)
    after.rows.get(later_key) is some(now)
      and (has_row(next.rows, later_key) or (later_key == key and is_same_row(was, now)))
      and every charted in next.rows {
        if charted.name.key == later_key { is_updated(was, now, charted, next) }
      }
  }
}

// Some row that there was goes by this key after `next`.
spec fn is_carried(key: Text, before: Orchard, next: Chart) -> Bool {
  any earlier_key, _ in before.rows { key_after(earlier_key, next, before.season) == key }
}

// Any other row is one that `next` has, and starts from nothing.
spec fn adds_rows(before: Orchard, after: Orchard, next: Chart) -> Bool {
  opaque

  adds_each = every charted in next.rows {
    is_carried(charted.name.key, before, next)
      or (is_updated(none, after.rows.get(charted.name.key), charted, next)
        and not (before.season < next.season and hides_old_tree(charted, before.season)))
  }

  adds_each
    and every key, _ in after.rows { is_carried(key, before, next) or has_row(next.rows, key) }
}

// Unless `next` is the earliest chart, each new `renamed` note names a row that there was, and
// gives it the line's name. The line's row already had each old one.
spec fn has_sound_renamings(before: Orchard, next: Chart) -> Bool {
  opaque

  before.season >= next.season or every charted in next.rows {
    if charted.renamed is some(note) {
      any key, was in before.rows {
        key_after(key, next, before.season) == charted.name.key
          and if note.year > before.season {
            key == note.from.key
          } else {
            was.renamings.has((note.year, note.from.key))
          }
      }
    }
  }
}

fn Orchard.follow(edit self, next: Chart) {
  proved require every _, row in @rows { row.season < next.season }

  claim @season == next.season
  claim if succeeds { carries_rows(old self, self, next) }
  claim if succeeds { adds_rows(old self, self, next) }
  claim if succeeds { has_sound_renamings(old self, next) }
  claim if succeeds { @remembers_chart(next) }
  claim if succeeds and (old self).stands_as_charted() { @stands_as_charted() }
  claim if succeeds {
    every key, row in @rows {
      if has_row(next.rows, key) {
        row.season == next.season
      } else {
        (old @rows).get(key)?.season == row.season
      }
    }
  }

  // A renamed row is judged against the row that went by its old name, as any other is against its
  // own.
  claim if succeeds {
    every charted in next.rows {
      if charted.renamed is some(note) and note.year > old @season {
        (old @rows).get(note.from.key) is some(was)
          and is_updated(was, @rows.get(charted.name.key), charted, next)
      }
    }
  }

  // A row that was added after all the others were last charted starts from nothing.
  claim if succeeds {
    every charted in next.rows {
      if charted.added is some(year) and every _, was in old @rows { year > was.season } {
        is_updated(none, @rows.get(charted.name.key), charted, next)
      }
    }
  }

  // No note is dated after its own chart, so those in the earliest rename nothing.
  refusals = renames.carry_out(edit self, next)
  spec renamed = @rows
  prove if refusals.is_empty() {
    every charted in next.rows {
      if charted.renamed is some(note) and note.year > @season {
        (old @rows).get(note.from.key) is some(was)
          and renamed.get(charted.name.key) is some(now)
          and is_same_row(was, now)
      }
    }
  }

  @apply(next, refusals)
  prove refusals.is_empty()
  prove every charted in next.rows {
    every _, was in old @rows {
      if renamed.get(charted.name.key) is some(now) and is_same_row(was, now) {
        is_updated(was, @rows.get(charted.name.key), charted, next)
      }
    }
  }
}

// Only a row's first mistake is reported, because one wrong gap misplaces all that follows it.
// The rows already have the chart's new names. The lines in `refusals` aren't judged any further.
fn Orchard.apply(edit self, next: Chart, refusals: Refusals) {
  spec before = old @rows

  // The seasons are applied in order.
  proved require every _, row in @rows { row.season < next.season }

  claim if succeeds {
    every charted in next.rows {
      is_updated(before.get(charted.name.key), @rows.get(charted.name.key), charted, next)
    }
  }

  claim if succeeds {
    every charted in next.rows { not refusals.has(charted.name.key) }
  }

  // A row that the chart leaves out stays as it was.
  claim every key: Text {
    has_row(next.rows, key) or identical(@rows.get(key), before.get(key))
  }

  // A new row with an old tree or a `grubbed` line needs its note, in any chart but the earliest.
  claim if succeeds and old @season < next.season {
    every charted in next.rows {
      before.has(charted.name.key) or not hides_old_tree(charted, old @season)
    }
  }

  // There too, an old `renamed` note has to be one that its row has had.
  claim if succeeds and old @season < next.season {
    every charted in next.rows {
      not has_false_renaming(before.get(charted.name.key), charted, old @season)
    }
  }

  claim @season == next.season
  claim if succeeds { @remembers_chart(next) }
  claim if succeeds {
    every key: Text, position: Distance, seen: Sighting {
      if (old self).remembers(key, position, seen) { @remembers(key, position, seen) }
    }
  }

  claim if succeeds and (old self).stands_as_charted() { @stands_as_charted() }

  last_season = @season  // For the earliest chart, this is its own.
  @season = next.season
  var mistakes = List<Mistake>()
  for index, charted in next.rows {
    invariant every key: Text {
      has_row(next.rows[..index], key) or identical(@rows.get(key), before.get(key))
    }

    invariant if mistakes.is_empty() {
      every done in next.rows[..index] {
        is_updated(before.get(done.name.key), @rows.get(done.name.key), done, next)
      }
    }

    invariant if mistakes.is_empty() {
      every done in next.rows[..index] { not refusals.has(done.name.key) }
    }

    invariant if mistakes.is_empty() and last_season < next.season {
      every done in next.rows[..index] {
        (before.has(done.name.key) or not hides_old_tree(done, last_season))
          and not has_false_renaming(before.get(done.name.key), done, last_season)
      }
    }

    if refusals.get(charted.name.key) is some(mistake) {
      mistakes.push(mistake)
      continue
    }

    prove not has_row(next.rows[..index], charted.name.key)
    previous = @rows.get(charted.name.key)?.season
    visit = Visit { file: next.file, season: next.season, previous }
    edit row = @rows.get_or_insert_by(charted.name.key, () => {
      Row { name: charted.name, season: next.season, walk: Walk(charted.walk.spacing) }
    })

    {
      if last_season < next.season {
        row.check_renaming(charted, last_season)
        if previous is none {
          check_new_row(charted, last_season, @old_keys.has(charted.name.key))
        }
      }

      row.update(charted, visit, next.unit)
    } catch mistake {
      mistakes.push(mistake)
    }
  }

  if not mistakes.is_empty() { fail Malformed { file: next.file, mistakes } }
}

// The line has an old `renamed` note that no earlier chart gave this row.
spec fn has_false_renaming(row: Row?, charted: chart.Row, last_season: Year) -> Bool {
  charted.renamed is some(note)
    and note.year <= last_season
    and not (row is some(was) and was.renamings.has((note.year, note.from.key)))
}

spec fn adds_renaming(before: Renamings, after: Renamings, charted: chart.Row) -> Bool {
  every year: Year, old_key: Text {
    after.has((year, old_key))
      == (before.has((year, old_key)) or has_renaming(charted, year, old_key))
  }
}

// A note that's no newer than the chart just before renames nothing, so it has to be a copy.
fn Row.check_renaming(self, charted: chart.Row, last_season: Year) {
  claim fails == has_false_renaming(self, charted, last_season)

  note = charted.renamed else return
  if note.year > last_season or @renamings.has((note.year, note.from.key)) { return }
  message = "row {charted.name.text}: the charts up to {last_season} don't have 'renamed "
    + "{note.year} from {note.from.text}' for this row. Drop the note, or date it after {last_season}"
  fail Mistake { at: charted.at, message }
}

// A row that no earlier chart has may be an old one whose name was mistyped, or is out of date.
fn check_new_row(charted: chart.Row, last_season: Year, is_old_name: Bool) {
  claim fails == hides_old_tree(charted, last_season)

  if charted.added is some(year) and year > last_season { return }
  has_old_tree =
    charted.walk.stops.any(stop => stop.mark is :tree(seen) and seen.planted <= last_season)
  if not has_old_tree and charted.walk.grubbings.is_empty() { return }

  sign = if has_old_tree { "a tree that was planted by {last_season}" } else { "a 'grubbed' line" }
  why_new = if is_old_name {
    "was renamed, so this is a new row"
  } else {
    "isn't in any earlier chart"
  }

  message = "row {charted.name.text} {why_new}, but has {sign}. Either correct the name, or "
    + "write 'added YEAR' on this line, with a year after {last_season}"
  fail Mistake { at: charted.at, message }
}

// Each tree's line has been applied to the spot at the same position, and to no other.
spec fn applies_trees(before: Spots, after: Spots, stops: [Stop], visit: Visit) -> Bool {
  every stop in stops {
    if stop.mark is :tree(seen) {
      spot_at(before, stop.position).observed(seen, visit) == spot_at(after, stop.position)
    }
  }
}

// Wherever the chart has an empty spot, a gap or no stop at all, the spot has been cleared.
spec fn clears_the_rest(before: Spots, after: Spots, stops: [Stop], season: Year) -> Bool {
  every position: Distance {
    if not has_tree_at(stops, position) {
      is_cleared(spot_at(before, position), spot_at(after, position), season)
    }
  }
}

spec fn is_cleared(before: Spot, after: Spot, season: Year) -> Bool {
  after.standing is none
    and is_retired(before, after, :removed, season)
    and after.is_fresh == before.is_fresh
}

spec fn forgets_nothing(before: Spots, after: Spots) -> Bool {
  every position: Distance {
    spot_at(after, position).remembers_all_of(spot_at(before, position))
  }
}

// The line is dated after the row's previous chart.
spec fn is_new(grubbing: Grubbing, visit: Visit) -> Bool { grubbing.year > (visit.previous else 0) }

spec fn is_newly_grubbed(position: Distance, walk: Walk, visit: Visit) -> Bool {
  any each in walk.grubbings { is_new(each, visit) and is_within(position, each.stretch) }
}

// An old line has a year and stretch that no earlier chart gave in this row.
spec fn has_false_copy(grubbed: Grubbed, walk: Walk, visit: Visit) -> Bool {
  any each in walk.grubbings {
    not is_new(each, visit) and not grubbed.has((each.year, each.stretch))
  }
}

spec fn has_grubbing(walk: Walk, year: Year, stretch: Stretch) -> Bool {
  any each in walk.grubbings { each.year == year and each.stretch == stretch }
}

spec fn adds_grubbings(before: Grubbed, after: Grubbed, walk: Walk) -> Bool {
  every year: Year, stretch: Stretch {
    after.has((year, stretch)) == (before.has((year, stretch)) or has_grubbing(walk, year, stretch))
  }
}

// The row has got shorter, and hasn't been newly grubbed to its end.
spec fn is_cut_short(earlier: Walk, walk: Walk, visit: Visit) -> Bool {
  walk.is_shorter_than(earlier)
    and not any each in walk.grubbings { is_new(each, visit) and each.stretch.end is none }
}

// In each new stretch, every tree that stood is on record as grubbed. One that stands there now is
// no older than the stretch, and has only what its own line gives it.
spec fn starts_over(before: Spots, after: Spots, walk: Walk, visit: Visit) -> Bool {
  every each in walk.grubbings {
    if is_new(each, visit) {
      ends_each = every position: Distance {
        if is_within(position, each.stretch) {
          now = spot_at(after, position)
          is_retired(spot_at(before, position), now, :grubbed(each.year), visit.season)
            and (now.is_fresh or has_tree_at(walk.stops, position))
        }
      }

      ends_each and every stop in walk.stops {
        if stop.mark is :tree(seen) and is_within(stop.position, each.stretch) {
          seen.planted >= each.year and has_only(spot_at(after, stop.position), seen)
        }
      }
    }
  }
}

// The standing tree is the line's, and has inherited nothing.
spec fn has_only(now: Spot, seen: Sighting) -> Bool {
  now.standing is some(new)
    and new.is_as_seen(seen)
    and new.is_replacement == seen.is_replanted
    and new.earlier_grafts.is_empty()
    and new.doubt is none
}

// Everywhere else, even in the stretch of a copied line, it's as if nothing had been grubbed.
spec fn judges_the_rest(before: Spots, after: Spots, walk: Walk, visit: Visit) -> Bool {
  applies_each = every stop in walk.stops {
    if stop.mark is :tree(seen) and not is_newly_grubbed(stop.position, walk, visit) {
      spot_at(before, stop.position).observed(seen, visit) == spot_at(after, stop.position)
    }
  }

  applies_each and every position: Distance {
    if not has_tree_at(walk.stops, position) and not is_newly_grubbed(position, walk, visit) {
      is_cleared(spot_at(before, position), spot_at(after, position), visit.season)
    }
  }
}

fn Row.update(edit self, charted: chart.Row, visit: Visit, unit: Unit) {
  spec before = old @spots
  spec stops = charted.walk.stops

  claim if succeeds { starts_over(before, @spots, charted.walk, visit) }
  claim if succeeds { judges_the_rest(before, @spots, charted.walk, visit) }
  claim if succeeds { adds_grubbings(old @grubbed, @grubbed, charted.walk) }
  claim if succeeds { adds_renaming(old @renamings, @renamings, charted) }
  claim if succeeds {
    @walk == charted.walk and @season == visit.season and @stands_as_charted()
  }

  claim if succeeds { forgets_nothing(before, @spots) }

  // A row is refused just if it says it was added since its last chart, has a false copy or is cut
  // short, or a line outside the new stretches is refused at its own spot.
  claim fails
    == (is_added_since(charted, old @season)
      or has_false_copy(old @grubbed, charted.walk, visit)
      or is_cut_short(old @walk, charted.walk, visit)
      or any stop in stops {
        stop.mark is :tree(seen)
          and not is_newly_grubbed(stop.position, charted.walk, visit)
          and spot_at(before, stop.position).observed(seen, visit) is none
      })

  // The harm: a tree that was already planted turns up where no tree stood.
  claim if succeeds {
    every stop in stops {
      if stop.mark is :tree(seen) and seen.planted <= (visit.previous else 0) {
        spot_at(before, stop.position).standing is not none
      }
    }
  }

  @check_added(charted)
  @check_copies(charted.walk, visit, unit)
  is_grubbed_to_end =
    charted.walk.grubbings.any(each => each.stretch.end is none and visit.is_news(each.year))

  // Deleting a dead tree's line would move every tree after it, and leave the row short.
  if not is_grubbed_to_end and charted.walk.is_shorter_than(@walk) {
    message = "row {@name.text} is {layout.show(charted.walk.length)} {unit} long here, but was "
      + "{layout.show(@walk.length)} {unit} in {@season}. Write 'empty' where a tree was removed, "
      + "and keep the gaps, so that the other trees keep their positions"
    fail Mistake { at: charted.at, message }
  }

  grub_stretches(edit @spots, charted.walk, visit)
  spec bared = @spots
  @record_trees(charted.walk, visit, unit)

  // Recording a tree on fresh ground, or the lack of one, adds no former tree.
  prove every position: Distance {
    if spot_at(bared, position).is_fresh {
      spot_at(@spots, position).former == spot_at(bared, position).former
        and (spot_at(@spots, position).is_fresh or has_tree_at(stops, position))
    }
  }

  remember_grubbings(edit @grubbed, charted.walk)
  if charted.renamed is some(note) { @renamings.add((note.year, note.from.key)) }
}

fn remember_grubbings(edit grubbed: Grubbed, walk: Walk) {
  claim adds_grubbings(old grubbed, grubbed, walk)

  for each in walk.grubbings { grubbed.add((each.year, each.stretch)) }
}

// A line that says its row was added after this one was last charted is about another row. A new
// row passes, since it starts out with its chart's season.
fn Row.check_added(self, charted: chart.Row) {
  claim fails == is_added_since(charted, @season)

  year = charted.added else return
  if year <= @season { return }
  message = "row {charted.name.text} can't have been added in {year}: a row that was charted in "
    + "{@season} goes by that name. Choose another name, or drop the note if it's the same row"
  fail Mistake { at: charted.at, message }
}

// A `grubbed` line that's no newer than the row's previous chart can only have been copied forward.
fn Row.check_copies(self, walk: Walk, visit: Visit, unit: Unit) {
  claim fails == has_false_copy(@grubbed, walk, visit)

  for each in walk.grubbings {
    if visit.is_news(each.year) or @grubbed.has((each.year, each.stretch)) { continue }
    end = each.stretch.end.map(end => "to {layout.show(end)} {unit}") else "on"
    message = "row {@name.text}: the charts up to {@season} don't have a grubbing in {each.year} "
      + "from {layout.show(each.stretch.start)} {unit} {end}. If this is a copy, check its year "
      + "and the lines above it. Otherwise add it to the chart that first shows the work, or date "
      + "it after {@season}"
    fail Mistake { at: each.at, message }
  }
}

// Grubs each spot that's in the stretch of a new line.
fn grub_stretches(edit spots: Spots, walk: Walk, visit: Visit) {
  spec before = old spots

  claim every position: Distance {
    is_grubbed_at(position, spot_at(before, position), spot_at(spots, position), walk, visit)
  }

  if not walk.grubbings.any(each => visit.is_news(each.year)) { return }
  for position, edit each in spots {
    invariant every other: Distance {
      if _rest.has(other) {
        spot_at(spots, other) == spot_at(before, other)
      } else {
        is_grubbed_at(other, spot_at(before, other), spot_at(spots, other), walk, visit)
      }
    }

    if walk.grubbing_at(position) is some(grubbing) and visit.is_news(grubbing.year) {
      each.grub(grubbing.year, visit.season)
    }
  }
}

// The spot has been grubbed if it's in a new stretch, and otherwise left alone.
spec fn is_grubbed_at(
  position: Distance,
  before: Spot,
  after: Spot,
  walk: Walk,
  visit: Visit,
) -> Bool {
  (is_newly_grubbed(position, walk, visit) or after == before)
    and after.remembers_all_of(before)
    and every each in walk.grubbings {
      if is_new(each, visit) and is_within(position, each.stretch) {
        after.is_fresh and is_retired(before, after, :grubbed(each.year), visit.season)
      }
    }
}

// A tree on fresh ground has only what its own line gives it, and ends no other.
spec fn plants_afresh(before: Spots, after: Spots, stops: [Stop]) -> Bool {
  every stop in stops {
    if stop.mark is :tree(seen) and spot_at(before, stop.position).is_fresh {
      now = spot_at(after, stop.position)
      now.former == spot_at(before, stop.position).former and has_only(now, seen)
    }
  }
}

// Applies each tree's line to its spot, and clears the other spots.
fn Row.record_trees(edit self, walk: Walk, visit: Visit, unit: Unit) {
  spec before = old @spots
  spec stops = walk.stops

  claim identical(@grubbed, old @grubbed) and identical(@renamings, old @renamings)
  claim if succeeds { applies_trees(before, @spots, stops, visit) }
  claim if succeeds { clears_the_rest(before, @spots, stops, visit.season) }
  claim if succeeds { plants_afresh(before, @spots, stops) }
  claim if succeeds {
    @walk == walk and @season == visit.season and @stands_as_charted()
  }

  claim if succeeds { forgets_nothing(before, @spots) }
  claim fails == any stop in stops {
    stop.mark is :tree(seen) and spot_at(before, stop.position).observed(seen, visit) is none
  }

  var has_tree = Set<Distance>()
  for index, stop in walk.stops {
    invariant every position: Distance {
      has_tree.has(position) == has_tree_at(stops[..index], position)
    }

    invariant every position: Distance {
      has_tree.has(position) or identical(spot_at(@spots, position), spot_at(before, position))
    }

    invariant applies_trees(before, @spots, stops[..index], visit)
    invariant plants_afresh(before, @spots, stops[..index])

    :tree(seen) = stop.mark else continue
    prove not has_tree.has(stop.position)
    has_tree.add(stop.position)
    @spots.get_or_insert(stop.position, Spot()).observe(seen, visit) catch conflict {
      place = "row {@name.text} at {layout.show(stop.position)} {unit}"
      fail Mistake { at: seen.at, message: "{place}: {explain(conflict, @season)}" }
    }

    prove spot_at(before, stop.position).observed(seen, visit) == spot_at(@spots, stop.position)
  }

  spec observed = @spots
  for position, edit each in @spots {
    invariant every other: Distance {
      if _rest.has(other) or has_tree.has(other) {
        spot_at(@spots, other) == spot_at(observed, other)
      } else {
        is_cleared(spot_at(observed, other), spot_at(@spots, other), visit.season)
      }
    }

    if not has_tree.has(position) { each.clear(visit.season) }
  }

  @season = visit.season
  @walk = walk
}

fn explain(conflict: Conflict, previous: Year) -> Text {
  match conflict {
    :old_tree_on_bare_ground => "the {previous} chart has no tree here. A new tree needs a year "
      + "after {previous}. If this is an old one, check the spacing, gaps and empty spots before it"
    :note_too_late => "the charts up to {previous} don't have this note. Add it to the one that "
      + "first shows the work, or date it after {previous}"
    :regraft_changes_base => "a regrafted tree keeps its rootstock and planting year, but these "
      + "differ from the {previous} chart's. If it's a new tree, write 'replanted'"
  }
}
