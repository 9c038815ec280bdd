// Follows every spot through the seasons' charts. A spot is known by its row and its position.
part orchard_proofs

import ./chart { Chart, Unit }
import ./layout { Distance, Stretch, Walk }
import ./renames { Refusals, is_same_row, key_after }
import ./row {
  Row, Rows, has_false_renaming, has_grubbing, has_renaming, is_added_since, is_updated, spot_at,
}
import ./sighting { Sighting, Year }
import ./source { Malformed, Mistake }
import ./spot { Visit }

// `old_keys` are those that rows have been renamed from, and only serve to word an error.
pub data Orchard { season: Year, unit: Unit, rows: Rows = Map(), old_keys: Set<Text> = Set() }

pub spec fn Orchard.stands_as_charted(self) -> Bool {
  every _, row in @rows { row.stands_as_charted() }
}

// A tree like the one that was seen is in the history of that spot, whether or not it still stands.
spec fn Orchard.remembers(self, row_key: Text, position: Distance, seen: Sighting) -> Bool {
  @rows.get(row_key) is some(row) and spot_at(row.spots, position).remembers(seen)
}

spec fn Orchard.remembers_chart(self, given: Chart) -> Bool {
  every charted in given.rows {
    every stop in charted.walk.stops {
      if stop.mark is :tree(seen) { @remembers(charted.name.key, stop.position, seen) }
    }
  }
}

// The row has a tree that was in the ground by that season, or a `grubbed` line that may stand for
// some, and doesn't say that it was added since.
spec fn hides_old_tree(charted: chart.Row, season: Year) -> Bool {
  not is_added_since(charted, season)
    and (not charted.walk.grubbings.is_empty()
      or any stop in charted.walk.stops { stop.mark is :tree(seen) and seen.planted <= season })
}

// The key that a row of `charts[from]` goes by after `charts[to]`, following each rename between
// them. Here and below, `charts` are in order of season.
spec fn key_in(charts: [Chart], from: Int, to: Int, key: Text) -> Text {
  if not (0 <= from < to < charts.size) { return key }
  key_after(key_in(charts, from, to - 1, key), charts[to], charts[to - 1].season)
}

// Takes the charts in any order. Fails with the mistakes of the first that contradicts the earlier
// ones, since those after it can't be judged.
pub fn build(take charts: List<Chart>) -> Orchard {
  spec in_order = (old charts).sorted_by(each => each.season)

  require not charts.is_empty()
  claim if succeeds { result.stands_as_charted() }
  claim if succeeds {
    result.season == (old charts).map(given => given.season).max()
  }

  // Each row is laid out as the latest chart that has it says, whatever order the charts came in.
  claim if succeeds { is_no_older(result, in_order, in_order.size) }
  claim if succeeds {
    every key, row in result.rows {
      any given in old charts { given.season == row.season and has_row(given.rows, key) }
    }
  }

  // The harm: a tree that any chart shows is missing from the record of that row and position.
  claim if succeeds { remembers_charts(result, in_order, in_order.size) }

  // Another: a tree that any earlier chart could have shown comes in under a new row name, unnoted.
  claim if succeeds {
    every index in 0..in_order.size { has_known_names(in_order, index) }
  }

  // Another: a `grubbed` line is passed over as a copy, though no earlier chart has it.
  claim if succeeds {
    every index in 0..in_order.size { has_true_copies(in_order, index) }
  }

  // Another: after the earliest chart, a `renamed` note is neither carried out nor a true copy.
  claim if succeeds {
    every index in 1..in_order.size { heeds_renamings(in_order, index) }
  }

  // Another: a row that says it was added takes over one that was last charted before then.
  claim if succeeds {
    every index in 0..in_order.size { takes_over_no_row(in_order, index) }
  }

  charts.sort_by(each => each.season)
  proof stable_sorts_agree(charts, in_order, old charts, (a, b) => a.season < b.season)
  var orchard = Orchard { season: charts[0].season, unit: charts[0].unit }
  for index, next in charts {
    // What's claimed of all the charts holds of those that have been applied so far.
    invariant orchard.stands_as_charted()
    invariant remembers_charts(orchard, charts, index)
    invariant is_no_older(orchard, charts, index)
    invariant has_only_charted_rows(orchard, charts, index)
    invariant every key, row in orchard.rows {
      any done in charts[..index] { done.season == row.season and has_row(done.rows, key) }
    }

    invariant orchard.season == charts[max(index - 1, 0)].season
    invariant every done in 0..index { has_known_names(charts, done) }
    invariant every done in 0..index { has_true_copies(charts, done) }
    invariant has_only_charted_grubbings(orchard, charts, index)
    invariant every done in 1..index { heeds_renamings(charts, done) }
    invariant has_only_charted_renamings(orchard, charts, index)
    invariant every done in 0..index { takes_over_no_row(charts, done) }

    if index > 0 { check_sequence(charts[index - 1], next) }
    spec before = orchard
    orchard.follow(next)
    proof keeps_remembering(before, orchard, charts, index)
    proof stays_no_older(before, orchard, charts, index)
    proof keeps_to_charted_rows(before, orchard, charts, index)
    proof keeps_to_charted_grubbings(before, orchard, charts, index)
    proof finds_known_names(before, orchard, charts, index)
    proof finds_true_copies(before, orchard, charts, index)
    proof keeps_to_charted_renamings(before, orchard, charts, index)
    proof finds_heeded_renamings(before, orchard, charts, index)
    proof finds_no_takeover(before, orchard, charts, index)
  }

  orchard
}

// Every tree in the first `count` charts is on record, under the name that its row has after them.
spec fn remembers_charts(orchard: Orchard, charts: [Chart], count: Int) -> Bool {
  opaque

  every index, given in charts {
    index >= count or every charted in given.rows {
      every stop in charted.walk.stops {
        if stop.mark is :tree(seen) {
          orchard.remembers(key_in(charts, index, count - 1, charted.name.key), stop.position, seen)
        }
      }
    }
  }
}

// `charts[from]` has the row that goes by this key after `charts[to]`.
spec fn charts_row(charts: [Chart], from: Int, to: Int, key: Text) -> Bool {
  charts.get(from) is some(given)
    and any charted in given.rows { key_in(charts, from, to, charted.name.key) == key }
}

spec fn has_only_charted_rows(orchard: Orchard, charts: [Chart], count: Int) -> Bool {
  opaque

  every key, row in orchard.rows {
    any done in 0..count {
      charts.get(done)?.season == row.season and charts_row(charts, done, count - 1, key)
    }
  }
}

spec fn has_only_charted_grubbings(orchard: Orchard, charts: [Chart], count: Int) -> Bool {
  opaque

  every key: Text, year: Year, stretch: Stretch {
    if orchard.knows_grubbing(key, year, stretch) {
      any done in 0..count { charts_grubbing(charts, done, count - 1, key, year, stretch) }
    }
  }
}

spec fn has_only_charted_renamings(orchard: Orchard, charts: [Chart], count: Int) -> Bool {
  opaque

  every key, row in orchard.rows {
    every year: Year, old_key: Text {
      if row.renamings.has((year, old_key)) {
        any done in 0..count { charts_renaming(charts, done, count - 1, key, year, old_key) }
      }
    }
  }
}

// A row that hides a tree from before some earlier chart is one that an earlier chart has too.
spec fn has_known_names(charts: [Chart], index: Int) -> Bool {
  opaque

  charts.get(index) is some(given) and every charted in given.rows {
    if any earlier in 0..index { hides_old_tree(charted, charts[earlier].season) } {
      any earlier in 0..index { charts_row(charts, earlier, index, charted.name.key) }
    }
  }
}

// If a `grubbed` line is dated no later than an earlier chart of its row, an earlier chart has it.
spec fn has_true_copies(charts: [Chart], index: Int) -> Bool {
  opaque

  charts.get(index) is some(given) and every charted in given.rows {
    every each in charted.walk.grubbings {
      if any earlier in 0..index {
        each.year <= charts[earlier].season and charts_row(charts, earlier, index, charted.name.key)
      } {
        any earlier in 0..index {
          charts_grubbing(charts, earlier, index, charted.name.key, each.year, each.stretch)
        }
      }
    }
  }
}

// `charts[from]` has such a line, in the row that goes by this key after `charts[to]`.
spec fn charts_grubbing(
  charts: [Chart],
  from: Int,
  to: Int,
  key: Text,
  year: Year,
  stretch: Stretch,
) -> Bool {
  charts.get(from) is some(given) and any charted in given.rows {
    key_in(charts, from, to, charted.name.key) == key and has_grubbing(charted.walk, year, stretch)
  }
}

// Each `renamed` note gives its line's name to a row that went by the old name until then, or else
// an earlier chart has the same note for the same row.
spec fn heeds_renamings(charts: [Chart], index: Int) -> Bool {
  opaque

  charts.get(index) is some(given) and every charted in given.rows {
    if charted.renamed is some(note) {
      if charts.get(index - 1) is some(last) and note.year > last.season {
        key_in(charts, index - 1, index, note.from.key) == charted.name.key
          and any earlier in 0..index { charts_row(charts, earlier, index - 1, note.from.key) }
      } else {
        any earlier in 0..index {
          charts_renaming(charts, earlier, index, charted.name.key, note.year, note.from.key)
        }
      }
    }
  }
}

// `charts[from]` has such a note, for the row that goes by this key after `charts[to]`.
spec fn charts_renaming(
  charts: [Chart],
  from: Int,
  to: Int,
  key: Text,
  year: Year,
  old_key: Text,
) -> Bool {
  charts.get(from) is some(given) and any charted in given.rows {
    key_in(charts, from, to, charted.name.key) == key and has_renaming(charted, year, old_key)
  }
}

// If an earlier chart has the row of a line with an `added` note, so does one of that year or
// later.
spec fn takes_over_no_row(charts: [Chart], index: Int) -> Bool {
  opaque

  charts.get(index) is some(given) and every charted in given.rows {
    if charted.added is some(year)
        and any earlier in 0..index { charts_row(charts, earlier, index, charted.name.key) } {
      any earlier in 0..index {
        year <= charts[earlier].season and charts_row(charts, earlier, index, charted.name.key)
      }
    }
  }
}

spec fn Orchard.knows_grubbing(self, key: Text, year: Year, stretch: Stretch) -> Bool {
  @rows.get(key) is some(row) and row.grubbed.has((year, stretch))
}

// The orchard has each row of the first `count` charts, either as that chart has it or from a later
// season.
spec fn is_no_older(orchard: Orchard, charts: [Chart], count: Int) -> Bool {
  opaque

  every index, given in charts {
    index >= count or every charted in given.rows {
      orchard.rows.get(key_in(charts, index, count - 1, charted.name.key)) is some(row)
        and (row.season > given.season or (row.season == given.season and row.walk == charted.walk))
    }
  }
}

fn check_sequence(earlier: Chart, later: Chart) {
  mistake = if later.season == earlier.season {
    Mistake { at: later.season_at, message: "{earlier.file} is also a chart of {later.season}" }
  } else if later.unit != earlier.unit {
    message = "this chart is in {later.unit}, but {earlier.file} is in {earlier.unit}"
    Mistake { at: later.units_at else later.season_at, message }
  } else {
    return
  }

  fail Malformed { file: later.file, mistakes: [mistake] }
}

spec fn has_row(rows: [chart.Row], key: Text) -> Bool {
  any row in rows { row.name.key == key }
}

// Each row that there was has the name that `next` gives it, and is updated if `next` has it.
spec fn carries_rows(before: Orchard, after: Orchard, next: Chart) -> Bool {
  opaque

  every key, was in before.rows {
    later_key = key_after(key, next, before.season)
    after.rows.get(later_key) is some(now)
      and (has_row(next.rows, later_key) or (later_key == key and is_same_row(was, now)))
      and every charted in next.rows {
        if charted.name.key == later_key { is_updated(was, now, charted, next) }
      }
  }
}

// Some row that there was goes by this key after `next`.
spec fn is_carried(key: Text, before: Orchard, next: Chart) -> Bool {
  any earlier_key, _ in before.rows { key_after(earlier_key, next, before.season) == key }
}

// Any other row is one that `next` has, and starts from nothing.
spec fn adds_rows(before: Orchard, after: Orchard, next: Chart) -> Bool {
  opaque

  adds_each = every charted in next.rows {
    is_carried(charted.name.key, before, next)
      or (is_updated(none, after.rows.get(charted.name.key), charted, next)
        and not (before.season < next.season and hides_old_tree(charted, before.season)))
  }

  adds_each
    and every key, _ in after.rows { is_carried(key, before, next) or has_row(next.rows, key) }
}

// Unless `next` is the earliest chart, each new `renamed` note names a row that there was, and
// gives it the line's name. The line's row already had each old one.
spec fn has_sound_renamings(before: Orchard, next: Chart) -> Bool {
  opaque

  before.season >= next.season or every charted in next.rows {
    if charted.renamed is some(note) {
      any key, was in before.rows {
        key_after(key, next, before.season) == charted.name.key
          and if note.year > before.season {
            key == note.from.key
          } else {
            was.renamings.has((note.year, note.from.key))
          }
      }
    }
  }
}

fn Orchard.follow(edit self, next: Chart) {
  proved require every _, row in @rows { row.season < next.season }

  claim @season == next.season
  claim if succeeds { carries_rows(old self, self, next) }
  claim if succeeds { adds_rows(old self, self, next) }
  claim if succeeds { has_sound_renamings(old self, next) }
  claim if succeeds { @remembers_chart(next) }
  claim if succeeds and (old self).stands_as_charted() { @stands_as_charted() }
  claim if succeeds {
    every key, row in @rows {
      if has_row(next.rows, key) {
        row.season == next.season
      } else {
        (old @rows).get(key)?.season == row.season
      }
    }
  }

  // A renamed row is judged against the row that went by its old name, as any other is against its
  // own.
  claim if succeeds {
    every charted in next.rows {
      if charted.renamed is some(note) and note.year > old @season {
        (old @rows).get(note.from.key) is some(was)
          and is_updated(was, @rows.get(charted.name.key), charted, next)
      }
    }
  }

  // A row that was added after all the others were last charted starts from nothing.
  claim if succeeds {
    every charted in next.rows {
      if charted.added is some(year) and every _, was in old @rows { year > was.season } {
        is_updated(none, @rows.get(charted.name.key), charted, next)
      }
    }
  }

  // No note is dated after its own chart, so those in the earliest rename nothing.
  refusals = renames.carry_out(edit @rows, edit @old_keys, next, @season)
  spec renamed = @rows
  prove if refusals.is_empty() {
    every charted in next.rows {
      if charted.renamed is some(note) and note.year > @season {
        (old @rows).get(note.from.key) is some(was)
          and renamed.get(charted.name.key) is some(now)
          and is_same_row(was, now)
      }
    }
  }

  @apply(next, refusals)
  prove refusals.is_empty()
  prove every charted in next.rows {
    every _, was in old @rows {
      if renamed.get(charted.name.key) is some(now) and is_same_row(was, now) {
        is_updated(was, @rows.get(charted.name.key), charted, next)
      }
    }
  }
}

// Only a row's first mistake is reported, because one wrong gap misplaces all that follows it.
// The rows already have the chart's new names. The lines in `refusals` aren't judged any further.
fn Orchard.apply(edit self, next: Chart, refusals: Refusals) {
  spec before = old @rows

  // The seasons are applied in order.
  proved require every _, row in @rows { row.season < next.season }

  claim if succeeds {
    every charted in next.rows {
      is_updated(before.get(charted.name.key), @rows.get(charted.name.key), charted, next)
    }
  }

  claim if succeeds {
    every charted in next.rows { not refusals.has(charted.name.key) }
  }

  // A row that the chart leaves out stays as it was.
  claim every key: Text {
    has_row(next.rows, key) or identical(@rows.get(key), before.get(key))
  }

  // A new row with an old tree or a `grubbed` line needs its note, in any chart but the earliest.
  claim if succeeds and old @season < next.season {
    every charted in next.rows {
      before.has(charted.name.key) or not hides_old_tree(charted, old @season)
    }
  }

  // There too, an old `renamed` note has to be one that its row has had.
  claim if succeeds and old @season < next.season {
    every charted in next.rows {
      not has_false_renaming(before.get(charted.name.key), charted, old @season)
    }
  }

  claim @season == next.season
  claim if succeeds { @remembers_chart(next) }
  claim if succeeds {
    every key: Text, position: Distance, seen: Sighting {
      if (old self).remembers(key, position, seen) { @remembers(key, position, seen) }
    }
  }

  claim if succeeds and (old self).stands_as_charted() { @stands_as_charted() }

  last_season = @season  // For the earliest chart, this is its own.
  @season = next.season
  var mistakes = List<Mistake>()
  for index, charted in next.rows {
    invariant every key: Text {
      has_row(next.rows[..index], key) or identical(@rows.get(key), before.get(key))
    }

    invariant if mistakes.is_empty() {
      every done in next.rows[..index] {
        is_updated(before.get(done.name.key), @rows.get(done.name.key), done, next)
      }
    }

    invariant if mistakes.is_empty() {
      every done in next.rows[..index] { not refusals.has(done.name.key) }
    }

    invariant if mistakes.is_empty() and last_season < next.season {
      every done in next.rows[..index] {
        (before.has(done.name.key) or not hides_old_tree(done, last_season))
          and not has_false_renaming(before.get(done.name.key), done, last_season)
      }
    }

    if refusals.get(charted.name.key) is some(mistake) {
      mistakes.push(mistake)
      continue
    }

    prove not has_row(next.rows[..index], charted.name.key)
    previous = @rows.get(charted.name.key)?.season
    visit = Visit { file: next.file, season: next.season, previous }
    edit row = @rows.get_or_insert_by(charted.name.key, () => {
      Row { name: charted.name, season: next.season, walk: Walk(charted.walk.spacing) }
    })

    {
      if last_season < next.season {
        row.check_renaming(charted, last_season)
        if previous is none {
          check_new_row(charted, last_season, @old_keys.has(charted.name.key))
        }
      }

      row.update(charted, visit, next.unit)
    } catch mistake {
      mistakes.push(mistake)
    }
  }

  if not mistakes.is_empty() { fail Malformed { file: next.file, mistakes } }
}

// A row that no earlier chart has may be an old one whose name was mistyped, or is out of date.
fn check_new_row(charted: chart.Row, last_season: Year, is_old_name: Bool) {
  claim fails == hides_old_tree(charted, last_season)

  if charted.added is some(year) and year > last_season { return }
  has_old_tree =
    charted.walk.stops.any(stop => stop.mark is :tree(seen) and seen.planted <= last_season)
  if not has_old_tree and charted.walk.grubbings.is_empty() { return }

  sign = if has_old_tree { "a tree that was planted by {last_season}" } else { "a 'grubbed' line" }
  why_new = if is_old_name {
    "was renamed, so this is a new row"
  } else {
    "isn't in any earlier chart"
  }

  message = "row {charted.name.text} {why_new}, but has {sign}. Either correct the name, or "
    + "write 'added YEAR' on this line, with a year after {last_season}"
  fail Mistake { at: charted.at, message }
}
