// Follows the orchard through all of its charts, in order of season.
part seasons_proofs

import ./chart { Chart }
import ./layout { Distance, Stretch }
import ./orchard { Orchard, adds_rows, carries_rows, has_row, has_sound_renamings, is_carried }
import ./renames { key_after }
import ./row { has_grubbing, has_renaming }
import ./row_notes { hides_old_tree }
import ./sighting { Sighting, Year }
import ./source { Malformed, Mistake }

// Takes the charts in any order. Fails with the mistakes of the first that contradicts the earlier
// ones, since those after it can't be judged.
pub fn build(take charts: List<Chart>) -> Orchard {
  spec in_order = (old charts).sorted_by(each => each.season)

  require not charts.is_empty()
  claim if succeeds { result.stands_as_charted() }
  claim if succeeds {
    result.season == (old charts).map(given => given.season).max()
  }

  // Each row is laid out as the latest chart that has it says, whatever order the charts came in.
  claim if succeeds { is_no_older(result, in_order, in_order.size) }
  claim if succeeds {
    every key, row in result.rows {
      any given in old charts { given.season == row.season and has_row(given.rows, key) }
    }
  }

  // Every tree that any chart shows is on record, in that row and at that position.
  claim if succeeds { remembers_charts(result, in_order, in_order.size) }

  // A tree that an earlier chart could have shown never comes in under a new row name, unnoted.
  claim if succeeds {
    every index in 0..in_order.size { has_known_names(in_order, index) }
  }

  // A `grubbed` line is only passed over as a copy if an earlier chart has it.
  claim if succeeds {
    every index in 0..in_order.size { has_true_copies(in_order, index) }
  }

  // After the earliest chart, each `renamed` note is either carried out or a true copy.
  claim if succeeds {
    every index in 1..in_order.size { heeds_renamings(in_order, index) }
  }

  // A row that says it was added never takes over one that was last charted before then.
  claim if succeeds {
    every index in 0..in_order.size { takes_over_no_row(in_order, index) }
  }

  charts.sort_by(each => each.season)
  proof stable_sorts_agree(charts, in_order, old charts, (a, b) => a.season < b.season)
  var orchard = Orchard(charts[0])
  proof begins_with_earliest(orchard, charts)
  for index in 1..charts.size {
    // What's claimed of the result holds of the orchard so far.
    invariant orchard.stands_as_charted()
      and is_no_older(orchard, charts, index)
      and remembers_charts(orchard, charts, index)
    invariant orchard.season == charts[index - 1].season
    invariant every key, row in orchard.rows {
      any done in charts[..index] { done.season == row.season and has_row(done.rows, key) }
    }

    // What's claimed of each chart holds of those that have been applied.
    invariant every done in 0..index {
      has_known_names(charts, done)
        and has_true_copies(charts, done)
        and takes_over_no_row(charts, done)
        and (done == 0 or heeds_renamings(charts, done))
    }

    // That carries over to the next chart because all that's on record comes from an earlier one.
    invariant has_only_charted_rows(orchard, charts, index)
      and has_only_charted_grubbings(orchard, charts, index)
      and has_only_charted_renamings(orchard, charts, index)

    check_sequence(charts[index - 1], charts[index])
    spec before = orchard
    orchard.apply_chart(charts[index])
    proof keeps_remembering(before, orchard, charts, index)
    proof stays_no_older(before, orchard, charts, index)
    proof keeps_to_charted_rows(before, orchard, charts, index)
    proof keeps_to_charted_grubbings(before, orchard, charts, index)
    proof finds_known_names(before, orchard, charts, index)
    proof finds_true_copies(before, orchard, charts, index)
    proof keeps_to_charted_renamings(before, orchard, charts, index)
    proof finds_heeded_renamings(before, orchard, charts, index)
    proof finds_no_takeover(before, orchard, charts, index)
  }

  orchard
}

fn check_sequence(earlier: Chart, later: Chart) {
  mistake = if later.season == earlier.season {
    Mistake { at: later.season_at, message: "{earlier.file} is also a chart of {later.season}" }
  } else if later.unit != earlier.unit {
    message = "this chart is in {later.unit}, but {earlier.file} is in {earlier.unit}"
    Mistake { at: later.units_at else later.season_at, message }
  } else {
    return
  }

  fail Malformed { file: later.file, mistakes: [mistake] }
}

// The rest of this file defines the terms that `build`'s claims use, and none of it runs.

// The key that a row of `charts[from]` goes by after `charts[to]`, following each rename between
// them. Here and below, `charts` are in order of season.
spec fn key_in(charts: [Chart], from: Int, to: Int, key: Text) -> Text {
  if not (0 <= from < to < charts.size) { return key }
  key_after(key_in(charts, from, to - 1, key), charts[to], charts[to - 1].season)
}

// `charts[from]` has the row that goes by this key after `charts[to]`.
spec fn charts_row(charts: [Chart], from: Int, to: Int, key: Text) -> Bool {
  charts.get(from) is some(given)
    and any charted in given.rows { key_in(charts, from, to, charted.name.key) == key }
}

// `charts[from]` has such a line, in the row that goes by this key after `charts[to]`.
spec fn charts_grubbing(
  charts: [Chart],
  from: Int,
  to: Int,
  key: Text,
  year: Year,
  stretch: Stretch,
) -> Bool {
  charts.get(from) is some(given) and any charted in given.rows {
    key_in(charts, from, to, charted.name.key) == key and has_grubbing(charted.walk, year, stretch)
  }
}

// `charts[from]` has such a note, for the row that goes by this key after `charts[to]`.
spec fn charts_renaming(
  charts: [Chart],
  from: Int,
  to: Int,
  key: Text,
  year: Year,
  old_key: Text,
) -> Bool {
  charts.get(from) is some(given) and any charted in given.rows {
    key_in(charts, from, to, charted.name.key) == key and has_renaming(charted, year, old_key)
  }
}

// The orchard has each row of the first `count` charts, either as that chart has it or from a later
// season.
spec fn is_no_older(orchard: Orchard, charts: [Chart], count: Int) -> Bool {
  opaque

  every index, given in charts {
    index >= count or every charted in given.rows {
      orchard.rows.get(key_in(charts, index, count - 1, charted.name.key)) is some(row)
        and (row.season > given.season or (row.season == given.season and row.walk == charted.walk))
    }
  }
}

// Every tree in the first `count` charts is on record, under the name that its row has after them.
spec fn remembers_charts(orchard: Orchard, charts: [Chart], count: Int) -> Bool {
  opaque

  every index, given in charts {
    index >= count or every charted in given.rows {
      every stop in charted.walk.stops {
        if stop.mark is :tree(seen) {
          orchard.remembers(key_in(charts, index, count - 1, charted.name.key), stop.position, seen)
        }
      }
    }
  }
}

// A row that hides a tree from before some earlier chart is one that an earlier chart has too.
spec fn has_known_names(charts: [Chart], index: Int) -> Bool {
  opaque

  charts.get(index) is some(given) and every charted in given.rows {
    if any earlier in 0..index { hides_old_tree(charted, charts[earlier].season) } {
      any earlier in 0..index { charts_row(charts, earlier, index, charted.name.key) }
    }
  }
}

// If a `grubbed` line is dated no later than an earlier chart of its row, an earlier chart has it.
spec fn has_true_copies(charts: [Chart], index: Int) -> Bool {
  opaque

  charts.get(index) is some(given) and every charted in given.rows {
    every each in charted.walk.grubbings {
      if any earlier in 0..index {
        each.year <= charts[earlier].season and charts_row(charts, earlier, index, charted.name.key)
      } {
        any earlier in 0..index {
          charts_grubbing(charts, earlier, index, charted.name.key, each.year, each.stretch)
        }
      }
    }
  }
}

// Each `renamed` note gives its line's name to a row that went by the old name until then, or else
// an earlier chart has the same note for the same row.
spec fn heeds_renamings(charts: [Chart], index: Int) -> Bool {
  opaque

  charts.get(index) is some(given) and every charted in given.rows {
    if charted.note is :renamed(note) {
      if charts.get(index - 1) is some(last) and note.year > last.season {
        key_in(charts, index - 1, index, note.from.key) == charted.name.key
          and any earlier in 0..index { charts_row(charts, earlier, index - 1, note.from.key) }
      } else {
        any earlier in 0..index {
          charts_renaming(charts, earlier, index, charted.name.key, note.year, note.from.key)
        }
      }
    }
  }
}

// If an earlier chart has the row of a line with an `added` note, so does one of that year or
// later.
spec fn takes_over_no_row(charts: [Chart], index: Int) -> Bool {
  opaque

  charts.get(index) is some(given) and every charted in given.rows {
    if charted.note is :added(year)
        and any earlier in 0..index { charts_row(charts, earlier, index, charted.name.key) } {
      any earlier in 0..index {
        year <= charts[earlier].season and charts_row(charts, earlier, index, charted.name.key)
      }
    }
  }
}
