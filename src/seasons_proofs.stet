// Lemmas for `build`. The first is about the earliest chart, and each of the others takes what
// holds of the charts before `index` one chart further.
part of seasons

proof fn begins_with_earliest(orchard: Orchard, charts: [Chart]) {
  require charts.first() is some(earliest)
    and orchard.begins_with(earliest)
    and orchard.remembers_chart(earliest)
  claim remembers_charts(orchard, charts, 1) and is_no_older(orchard, charts, 1)
  claim has_only_charted_rows(orchard, charts, 1)
  claim has_only_charted_grubbings(orchard, charts, 1)
  claim has_only_charted_renamings(orchard, charts, 1)
  claim has_known_names(charts, 0) and has_true_copies(charts, 0) and takes_over_no_row(charts, 0)
}

// `charts[index]` has been applied, and turned `before` into `after`.
spec fn is_step(before: Orchard, after: Orchard, charts: [Chart], index: Int) -> Bool {
  charts.get(index) is some(next)
    and index > 0
    and before.season == charts[index - 1].season
    and (every earlier in 0..index { charts[earlier].season <= before.season < next.season })
    and carries_rows(before, after, next)
    and adds_rows(before, after, next)
}

proof fn keeps_remembering(before: Orchard, after: Orchard, charts: [Chart], index: Int) {
  require is_step(before, after, charts, index)
  require remembers_charts(before, charts, index), after.remembers_chart(charts[index])
  claim remembers_charts(after, charts, index + 1)

  prove every key: Text, position: Distance, seen: Sighting {
    if before.remembers(key, position, seen) {
      after.remembers(key_after(key, charts[index], before.season), position, seen)
    }
  }
}

proof fn stays_no_older(before: Orchard, after: Orchard, charts: [Chart], index: Int) {
  require is_step(before, after, charts, index)
  require is_no_older(before, charts, index)
  claim is_no_older(after, charts, index + 1)
}

// Each row on record comes from a chart, so a row that looks known really is.
spec fn has_only_charted_rows(orchard: Orchard, charts: [Chart], count: Int) -> Bool {
  opaque

  every key, row in orchard.rows {
    any done in 0..count {
      charts.get(done)?.season == row.season and charts_row(charts, done, count - 1, key)
    }
  }
}

// A row's latest chart is still its own under the name that `charts[index]` gives it.
proof fn carries_charted_rows(before: Orchard, after: Orchard, charts: [Chart], index: Int) {
  require is_step(before, after, charts, index)
  require has_only_charted_rows(before, charts, index)
  claim every key, was in before.rows {
    any done in 0..index {
      charts[done].season == was.season
        and charts_row(charts, done, index, key_after(key, charts[index], before.season))
    }
  }
}

proof fn keeps_to_charted_rows(before: Orchard, after: Orchard, charts: [Chart], index: Int) {
  require is_step(before, after, charts, index)
  require has_only_charted_rows(before, charts, index)
  claim has_only_charted_rows(after, charts, index + 1)

  carries_charted_rows(before, after, charts, index)
}

proof fn finds_known_names(before: Orchard, after: Orchard, charts: [Chart], index: Int) {
  require is_step(before, after, charts, index)
  require has_only_charted_rows(before, charts, index)
  claim has_known_names(charts, index)

  carries_charted_rows(before, after, charts, index)
}

proof fn finds_no_takeover(before: Orchard, after: Orchard, charts: [Chart], index: Int) {
  require is_step(before, after, charts, index)
  require is_no_older(before, charts, index), has_only_charted_rows(before, charts, index)
  claim takes_over_no_row(charts, index)

  carries_charted_rows(before, after, charts, index)
  prove every charted in charts[index].rows {
    every earlier in 0..index {
      if charts_row(charts, earlier, index, charted.name.key) {
        is_carried(charted.name.key, before, charts[index])
      }
    }
  }
}

// Each `grubbed` line on record comes from a chart, so a line that looks like a copy really is.
spec fn has_only_charted_grubbings(orchard: Orchard, charts: [Chart], count: Int) -> Bool {
  opaque

  every key: Text, year: Year, stretch: Stretch {
    if knows_grubbing(orchard, key, year, stretch) {
      any done in 0..count { charts_grubbing(charts, done, count - 1, key, year, stretch) }
    }
  }
}

spec fn knows_grubbing(orchard: Orchard, key: Text, year: Year, stretch: Stretch) -> Bool {
  orchard.rows.get(key) is some(row) and row.grubbed.has((year, stretch))
}

// A row's earlier `grubbed` lines are still its own under the name that `charts[index]` gives it.
proof fn carries_grubbings(before: Orchard, after: Orchard, charts: [Chart], index: Int) {
  require is_step(before, after, charts, index)
  require has_only_charted_grubbings(before, charts, index)
  claim every key: Text, year: Year, stretch: Stretch {
    later_key = key_after(key, charts[index], before.season)
    if knows_grubbing(before, key, year, stretch) {
      any done in 0..index {
        charts_grubbing(charts, done, index, later_key, year, stretch)
      }
    }
  }
}

proof fn keeps_to_charted_grubbings(before: Orchard, after: Orchard, charts: [Chart], index: Int) {
  require is_step(before, after, charts, index)
  require has_only_charted_grubbings(before, charts, index)
  claim has_only_charted_grubbings(after, charts, index + 1)

  carries_grubbings(before, after, charts, index)
}

proof fn finds_true_copies(before: Orchard, after: Orchard, charts: [Chart], index: Int) {
  require is_step(before, after, charts, index)
  require is_no_older(before, charts, index), has_only_charted_grubbings(before, charts, index)
  claim has_true_copies(charts, index)

  carries_grubbings(before, after, charts, index)
  spec next = charts[index]
  prove every charted in next.rows {
    every earlier in 0..index {
      if charts_row(charts, earlier, index, charted.name.key) {
        any key, was in before.rows {
          key_after(key, next, before.season) == charted.name.key
            and was.season >= charts[earlier].season
        }
      }
    }
  }

  prove every charted in next.rows {
    every key, was in before.rows {
      every each in charted.walk.grubbings {
        if key_after(key, next, before.season) == charted.name.key and each.year <= was.season {
          knows_grubbing(before, key, each.year, each.stretch)
        }
      }
    }
  }
}

// Each `renamed` note on record comes from a chart, so a note that looks like a copy really is.
spec fn has_only_charted_renamings(orchard: Orchard, charts: [Chart], count: Int) -> Bool {
  opaque

  every key, row in orchard.rows {
    every year: Year, old_key: Text {
      if row.renamings.has((year, old_key)) {
        any done in 0..count { charts_renaming(charts, done, count - 1, key, year, old_key) }
      }
    }
  }
}

// A row's earlier notes are still its own under the name that `charts[index]` gives it.
proof fn carries_renamings(before: Orchard, after: Orchard, charts: [Chart], index: Int) {
  require is_step(before, after, charts, index)
  require has_only_charted_renamings(before, charts, index)
  claim every key, was in before.rows {
    later_key = key_after(key, charts[index], before.season)
    every year: Year, old_key: Text {
      if was.renamings.has((year, old_key)) {
        any done in 0..index {
          charts_renaming(charts, done, index, later_key, year, old_key)
        }
      }
    }
  }
}

proof fn keeps_to_charted_renamings(before: Orchard, after: Orchard, charts: [Chart], index: Int) {
  require is_step(before, after, charts, index)
  require has_only_charted_renamings(before, charts, index)
  claim has_only_charted_renamings(after, charts, index + 1)

  carries_renamings(before, after, charts, index)
}

proof fn finds_heeded_renamings(before: Orchard, after: Orchard, charts: [Chart], index: Int) {
  require is_step(before, after, charts, index), has_sound_renamings(before, charts[index])
  require has_only_charted_rows(before, charts, index)
  require has_only_charted_renamings(before, charts, index)
  claim heeds_renamings(charts, index)
}
