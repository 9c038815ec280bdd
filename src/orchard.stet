// The orchard's record, and how one more chart brings it up to date.
import ./chart { Chart, Unit }
import ./layout { Distance, Walk }
import ./renames { Refusals, is_same_row, key_after }
import ./row { Row, Rows, has_false_renaming, is_added_since, is_updated, spot_at }
import ./sighting { Sighting, Year }
import ./source { Malformed, Mistake }
import ./spot { Visit }

// `old_keys` are those that rows have been renamed from, and only serve to word an error.
pub data Orchard { season: Year, unit: Unit, rows: Rows = Map(), old_keys: Set<Text> = Set() }

// Carries out the chart's renames, and then updates each row that it has.
pub fn Orchard.apply_chart(edit self, next: Chart) {
  proved require every _, row in @rows { row.season < next.season }

  claim @season == next.season
  claim if succeeds { carries_rows(old self, self, next) }
  claim if succeeds { adds_rows(old self, self, next) }
  claim if succeeds { has_sound_renamings(old self, next) }
  claim if succeeds { @remembers_chart(next) }
  claim if succeeds and (old self).stands_as_charted() { @stands_as_charted() }
  claim if succeeds {
    every key, row in @rows {
      if has_row(next.rows, key) {
        row.season == next.season
      } else {
        (old @rows).get(key)?.season == row.season
      }
    }
  }

  // A renamed row is judged against the row that went by its old name, as any other is against its
  // own.
  claim if succeeds {
    every charted in next.rows {
      if charted.note is :renamed(note) and note.year > old @season {
        (old @rows).get(note.from.key) is some(was)
          and is_updated(was, @rows.get(charted.name.key), charted, next)
      }
    }
  }

  // A row that was added after all the others were last charted starts from nothing.
  claim if succeeds {
    every charted in next.rows {
      if charted.note is :added(year) and every _, was in old @rows { year > was.season } {
        is_updated(none, @rows.get(charted.name.key), charted, next)
      }
    }
  }

  // No note is dated after its own chart, so those in the earliest rename nothing.
  refusals = renames.carry_out(edit @rows, edit @old_keys, next, @season)
  spec renamed = @rows
  prove if refusals.is_empty() {
    every charted in next.rows {
      if charted.note is :renamed(note) and note.year > @season {
        (old @rows).get(note.from.key) is some(was)
          and renamed.get(charted.name.key) is some(now)
          and is_same_row(was, now)
      }
    }
  }

  @update_rows(next, refusals)
  prove refusals.is_empty()
  prove every charted in next.rows {
    every _, was in old @rows {
      if renamed.get(charted.name.key) is some(now) and is_same_row(was, now) {
        is_updated(was, @rows.get(charted.name.key), charted, next)
      }
    }
  }
}

// Only a row's first mistake is reported, because one wrong gap misplaces all that follows it.
// The rows already have the chart's new names. The lines in `refusals` aren't judged any further.
fn Orchard.update_rows(edit self, next: Chart, refusals: Refusals) {
  spec before = old @rows

  // The seasons are applied in order.
  proved require every _, row in @rows { row.season < next.season }

  claim if succeeds {
    every charted in next.rows {
      is_updated(before.get(charted.name.key), @rows.get(charted.name.key), charted, next)
    }
  }

  claim if succeeds {
    every charted in next.rows { not refusals.has(charted.name.key) }
  }

  // A row that the chart leaves out stays as it was.
  claim every key: Text {
    has_row(next.rows, key) or identical(@rows.get(key), before.get(key))
  }

  // A new row with an old tree or a `grubbed` line needs its note, in any chart but the earliest.
  claim if succeeds and old @season < next.season {
    every charted in next.rows {
      before.has(charted.name.key) or not hides_old_tree(charted, old @season)
    }
  }

  // There too, an old `renamed` note has to be one that its row has had.
  claim if succeeds and old @season < next.season {
    every charted in next.rows {
      not has_false_renaming(before.get(charted.name.key), charted, old @season)
    }
  }

  claim @season == next.season
  claim if succeeds { @remembers_chart(next) }
  claim if succeeds {
    every key: Text, position: Distance, seen: Sighting {
      if (old self).remembers(key, position, seen) { @remembers(key, position, seen) }
    }
  }

  claim if succeeds and (old self).stands_as_charted() { @stands_as_charted() }

  orchard_last_charted = @season  // For the earliest chart, this is its own.
  @season = next.season
  var mistakes = List<Mistake>()
  for index, charted in next.rows {
    invariant every key: Text {
      has_row(next.rows[..index], key) or identical(@rows.get(key), before.get(key))
    }

    invariant if mistakes.is_empty() {
      every done in next.rows[..index] {
        is_updated(before.get(done.name.key), @rows.get(done.name.key), done, next)
      }
    }

    invariant if mistakes.is_empty() {
      every done in next.rows[..index] { not refusals.has(done.name.key) }
    }

    invariant if mistakes.is_empty() and orchard_last_charted < next.season {
      every done in next.rows[..index] {
        (before.has(done.name.key) or not hides_old_tree(done, orchard_last_charted))
          and not has_false_renaming(before.get(done.name.key), done, orchard_last_charted)
      }
    }

    if refusals.get(charted.name.key) is some(mistake) {
      mistakes.push(mistake)
      continue
    }

    prove not has_row(next.rows[..index], charted.name.key)
    row_last_charted = @rows.get(charted.name.key)?.season
    visit = Visit { file: next.file, season: next.season, row_last_charted }
    edit row = @rows.get_or_insert_by(charted.name.key, () => {
      Row { name: charted.name, season: next.season, walk: Walk(charted.walk.spacing) }
    })

    {
      if orchard_last_charted < next.season {
        row.check_renaming(charted, orchard_last_charted)
        if row_last_charted is none {
          check_new_row(charted, orchard_last_charted, @old_keys.has(charted.name.key))
        }
      }

      row.update(charted, visit, next.unit)
    } catch mistake {
      mistakes.push(mistake)
    }
  }

  if not mistakes.is_empty() { fail Malformed { file: next.file, mistakes } }
}

// A row that no earlier chart has may be an old one whose name was mistyped, or is out of date.
fn check_new_row(charted: chart.Row, orchard_last_charted: Year, is_old_name: Bool) {
  claim fails == hides_old_tree(charted, orchard_last_charted)

  if charted.note is :added(year) and year > orchard_last_charted { return }
  has_old_tree = charted.walk.stops.any(
    stop => stop.mark is :tree(seen) and seen.planted <= orchard_last_charted
  )
  if not has_old_tree and charted.walk.grubbings.is_empty() { return }

  sign = if has_old_tree {
    "a tree that was planted by {orchard_last_charted}"
  } else {
    "a 'grubbed' line"
  }

  why_new = if is_old_name {
    "was renamed, so this is a new row"
  } else {
    "isn't in any earlier chart"
  }

  message = "row {charted.name.text} {why_new}, but has {sign}. Either correct the name, or "
    + "write 'added YEAR' on this line, with a year after {orchard_last_charted}"
  fail Mistake { at: charted.at, message }
}

// The rest of this file defines the terms that claims use, and none of it runs.

pub spec fn Orchard.stands_as_charted(self) -> Bool {
  every _, row in @rows { row.stands_as_charted() }
}

// A tree like the one that was seen is in the history of that spot, whether or not it still stands.
pub spec fn Orchard.remembers(self, row_key: Text, position: Distance, seen: Sighting) -> Bool {
  @rows.get(row_key) is some(row) and spot_at(row.spots, position).remembers(seen)
}

pub spec fn Orchard.remembers_chart(self, given: Chart) -> Bool {
  every charted in given.rows {
    every stop in charted.walk.stops {
      if stop.mark is :tree(seen) { @remembers(charted.name.key, stop.position, seen) }
    }
  }
}

pub spec fn has_row(rows: [chart.Row], key: Text) -> Bool {
  any row in rows { row.name.key == key }
}

// Each row that there was has the name that `next` gives it, and is updated if `next` has it.
pub spec fn carries_rows(before: Orchard, after: Orchard, next: Chart) -> Bool {
  opaque

  every key, was in before.rows {
    later_key = key_after(key, next, before.season)
    after.rows.get(later_key) is some(now)
      and (has_row(next.rows, later_key) or (later_key == key and is_same_row(was, now)))
      and every charted in next.rows {
        if charted.name.key == later_key { is_updated(was, now, charted, next) }
      }
  }
}

// Some row that there was goes by this key after `next`.
pub spec fn is_carried(key: Text, before: Orchard, next: Chart) -> Bool {
  any earlier_key, _ in before.rows { key_after(earlier_key, next, before.season) == key }
}

// Any other row is one that `next` has, and starts from nothing.
pub spec fn adds_rows(before: Orchard, after: Orchard, next: Chart) -> Bool {
  opaque

  adds_each = every charted in next.rows {
    is_carried(charted.name.key, before, next)
      or (is_updated(none, after.rows.get(charted.name.key), charted, next)
        and not (before.season < next.season and hides_old_tree(charted, before.season)))
  }

  adds_each
    and every key, _ in after.rows { is_carried(key, before, next) or has_row(next.rows, key) }
}

// The row has a tree that was in the ground by that season, or a `grubbed` line that may stand for
// some, and doesn't say that it was added since.
pub spec fn hides_old_tree(charted: chart.Row, season: Year) -> Bool {
  not is_added_since(charted, season)
    and (not charted.walk.grubbings.is_empty()
      or any stop in charted.walk.stops { stop.mark is :tree(seen) and seen.planted <= season })
}

// Unless `next` is the earliest chart, each new `renamed` note names a row that there was, and
// gives it the line's name. The line's row already had each old one.
pub spec fn has_sound_renamings(before: Orchard, next: Chart) -> Bool {
  opaque

  before.season >= next.season or every charted in next.rows {
    if charted.note is :renamed(note) {
      any key, was in before.rows {
        key_after(key, next, before.season) == charted.name.key
          and if note.year > before.season {
            key == note.from.key
          } else {
            was.renamings.has((note.year, note.from.key))
          }
      }
    }
  }
}
