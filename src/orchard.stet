// The orchard's record, and how one more chart brings it up to date.
import ./chart { Chart }
import ./layout { Distance, Unit, Walk }
import ./renames { is_same_row, key_after }
import ./row { Row, Rows, is_updated, spot_at }
import ./row_notes { Refusals, hides_old_tree, is_added_since }
import ./sighting { Sighting, Year }
import ./source { Malformed, Mistake }
import ./spot { Visit }

// `old_keys` are those that rows have been renamed from, and only serve to word an error.
pub data Orchard { season: Year, unit: Unit, rows: Rows = Map(), old_keys: Set<Text> = Set() }

// In the earliest chart every row is new, and the notes on the row lines are only kept on record.
pub fn Orchard.new(earliest: Chart) -> Orchard {
  claim if succeeds { result.begins_with(earliest) }
  claim if succeeds {
    result.remembers_chart(earliest) and result.stands_as_charted()
  }

  var orchard = Orchard { season: earliest.season, unit: earliest.unit }
  orchard.update_rows(earliest, Refusals())
  orchard
}

// Judges the notes on a later chart's row lines, carries out its renames, and then updates its
// rows.
pub fn Orchard.apply_chart(edit self, next: Chart) {
  proved require every _, row in @rows { row.season < next.season }

  claim @season == next.season
  claim if succeeds { carries_rows(old self, self, next) }
  claim if succeeds { adds_rows(old self, self, next) }
  claim if succeeds { has_sound_renamings(old self, next) }
  claim if succeeds { @remembers_chart(next) }
  claim if succeeds and (old self).stands_as_charted() { @stands_as_charted() }
  claim if succeeds {
    every key, row in @rows {
      if has_row(next.rows, key) {
        row.season == next.season
      } else {
        (old @rows).get(key)?.season == row.season
      }
    }
  }

  // A renamed row is judged against the row that went by its old name, as any other is against its
  // own.
  claim if succeeds {
    every charted in next.rows {
      if charted.note is :renamed(note) and note.year > old @season {
        (old @rows).get(note.from.key) is some(was)
          and is_updated(was, @rows.get(charted.name.key), charted, next)
      }
    }
  }

  // A row that was added after all the others were last charted starts from nothing.
  claim if succeeds {
    every charted in next.rows {
      if charted.note is :added(year) and every _, was in old @rows { year > was.season } {
        is_updated(none, @rows.get(charted.name.key), charted, next)
      }
    }
  }

  new_names = renames.asked_for(next, @season)
  for key, _ in new_names { @old_keys.add(key) }
  refusals = row_notes.judge(@rows, new_names, @old_keys, next, @season)
  proof renames.passes_over_no_note(@rows, next, @season)
  renames.carry_out(edit @rows, new_names, next, @season)
  spec renamed = @rows
  prove if refusals.is_empty() {
    every charted in next.rows {
      if charted.note is :renamed(note) and note.year > @season {
        (old @rows).get(note.from.key) is some(was)
          and renamed.get(charted.name.key) is some(now)
          and is_same_row(was, now)
      }
    }
  }

  @update_rows(next, refusals)
  prove refusals.is_empty()

  // This isn't needed, but saves the prover a long search.
  prove every key, row in @rows {
    if has_row(next.rows, key) { row.season == next.season }
  }

  prove every charted in next.rows {
    every _, was in old @rows {
      if renamed.get(charted.name.key) is some(now) and is_same_row(was, now) {
        is_updated(was, @rows.get(charted.name.key), charted, next)
      }
    }
  }
}

// Only a row's first mistake is reported, because one wrong gap misplaces all that follows it.
// The rows already have the chart's new names. The lines in `refusals` aren't judged any further.
fn Orchard.update_rows(edit self, next: Chart, refusals: Refusals) {
  spec before = old @rows

  // The seasons are applied in order.
  proved require every _, row in @rows { row.season < next.season }

  claim if succeeds {
    every charted in next.rows {
      is_updated(before.get(charted.name.key), @rows.get(charted.name.key), charted, next)
    }
  }

  claim if succeeds {
    every charted in next.rows { not refusals.has(charted.name.key) }
  }

  // A row that the chart leaves out stays as it was.
  claim every key: Text {
    has_row(next.rows, key) or identical(@rows.get(key), before.get(key))
  }

  claim @season == next.season
  claim if succeeds { @remembers_chart(next) }
  claim if succeeds and (old self).stands_as_charted() { @stands_as_charted() }

  @season = next.season
  var mistakes = List<Mistake>()
  for index, charted in next.rows {
    invariant every key: Text {
      has_row(next.rows[..index], key) or identical(@rows.get(key), before.get(key))
    }

    invariant if mistakes.is_empty() {
      every done in next.rows[..index] {
        is_updated(before.get(done.name.key), @rows.get(done.name.key), done, next)
      }
    }

    invariant if mistakes.is_empty() {
      every done in next.rows[..index] { not refusals.has(done.name.key) }
    }

    if refusals.get(charted.name.key) is some(mistake) {
      mistakes.push(mistake)
      continue
    }

    prove not has_row(next.rows[..index], charted.name.key)
    update_row(edit @rows, charted, next) catch mistake { mistakes.push(mistake) }
  }

  if not mistakes.is_empty() { fail Malformed { file: next.file, mistakes } }
}

// A new row starts from nothing, and has no previous chart.
fn update_row(edit rows: Rows, charted: chart.Row, next: Chart) {
  spec key = charted.name.key

  claim if succeeds {
    is_updated((old rows).get(key), rows.get(key), charted, next)
  }

  claim every other: Text {
    other == key or identical(rows.get(other), (old rows).get(other))
  }

  if edit rows.get(charted.name.key) is some(row) {
    row.update(charted, visit_of(next, row.season), next.unit)
  } else {
    var row = Row { name: charted.name, season: next.season, walk: Walk(charted.walk.spacing) }
    row.update(charted, visit_of(next, none), next.unit)
    rows[charted.name.key] = row
  }
}

fn visit_of(next: Chart, row_last_charted: Year?) -> Visit {
  Visit { file: next.file, season: next.season, row_last_charted }
}

// The rest of this file defines the terms that claims use, and none of it runs.

pub spec fn Orchard.stands_as_charted(self) -> Bool {
  every _, row in @rows { row.stands_as_charted() }
}

// A tree like the one that was seen is in the history of that spot, whether or not it still stands.
pub spec fn Orchard.remembers(self, row_key: Text, position: Distance, seen: Sighting) -> Bool {
  @rows.get(row_key) is some(row) and spot_at(row.spots, position).remembers(seen)
}

pub spec fn Orchard.remembers_chart(self, given: Chart) -> Bool {
  every charted in given.rows {
    every stop in charted.walk.stops {
      if stop.mark is :tree(seen) { @remembers(charted.name.key, stop.position, seen) }
    }
  }
}

pub spec fn has_row(rows: [chart.Row], key: Text) -> Bool {
  any row in rows { row.name.key == key }
}

// The orchard has just this chart's rows, and each has started from nothing.
pub spec fn Orchard.begins_with(self, given: Chart) -> Bool {
  @season == given.season
    and (every charted in given.rows {
      is_updated(none, @rows.get(charted.name.key), charted, given)
    })
    and every key, _ in @rows { has_row(given.rows, key) }
}

// Each row that there was has the name that `next` gives it, and is updated if `next` has it.
pub spec fn carries_rows(before: Orchard, after: Orchard, next: Chart) -> Bool {
  opaque

  every key, was in before.rows {
    later_key = key_after(key, next, before.season)
    after.rows.get(later_key) is some(now)
      and (has_row(next.rows, later_key) or (later_key == key and is_same_row(was, now)))
      and every charted in next.rows {
        if charted.name.key == later_key {
          is_updated(was, now, charted, next) and not is_added_since(charted, was.season)
        }
      }
  }
}

// Some row that there was goes by this key after `next`.
pub spec fn is_carried(key: Text, before: Orchard, next: Chart) -> Bool {
  any earlier_key, _ in before.rows { key_after(earlier_key, next, before.season) == key }
}

// Any other row is one that `next` has, and starts from nothing.
pub spec fn adds_rows(before: Orchard, after: Orchard, next: Chart) -> Bool {
  opaque

  adds_each = every charted in next.rows {
    is_carried(charted.name.key, before, next)
      or (is_updated(none, after.rows.get(charted.name.key), charted, next)
        and not hides_old_tree(charted, before.season))
  }

  adds_each
    and every key, _ in after.rows { is_carried(key, before, next) or has_row(next.rows, key) }
}

// Each new `renamed` note names a row that there was, and gives it the line's name. The line's row
// already had each old one.
pub spec fn has_sound_renamings(before: Orchard, next: Chart) -> Bool {
  opaque

  every charted in next.rows {
    if charted.note is :renamed(note) {
      any key, was in before.rows {
        key_after(key, next, before.season) == charted.name.key
          and if note.year > before.season {
            key == note.from.key
          } else {
            was.renamings.has((note.year, note.from.key))
          }
      }
    }
  }
}
