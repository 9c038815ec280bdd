// Gives rows the new names that a chart's `renamed` notes ask for. A chart's renames all happen at
// once, so the order of its rows doesn't matter, and two rows may swap names. row_notes.stet judges
// whether they're allowed.
import ./chart { Chart }
import ./names { Name }
import ./row { Row, Rows }
import ./sighting { Year }

// The name that's asked for each row, by the key of the name that it gives up.
pub type NewNames = Map<Text, Name>

// Only a note that's dated after the chart just before asks for anything. It counts even if it will
// be refused, so that no other line finds the row under its old name.
pub fn asked_for(next: Chart, orchard_last_charted: Year) -> NewNames {
  claim are_asked_for(result, next, orchard_last_charted)

  var new_names = NewNames()
  for index, charted in next.rows {
    invariant every key: Text {
      new_names.get(key)
        == next.rows[..index].first_where(done => takes_from(done, key, orchard_last_charted))?.name
    }

    if charted.note is :renamed(note) and note.year > orchard_last_charted {
      _ = new_names.get_or_insert(note.from.key, charted.name)
    }
  }

  new_names
}

// The rows are as the chart just before `next` left them.
pub fn carry_out(edit rows: Rows, new_names: NewNames, next: Chart, orchard_last_charted: Year) {
  spec before = old rows
  spec is_allowed = every index in 0..next.rows.size {
    can_carry_out(before, next, index, orchard_last_charted)
  }

  proved require are_asked_for(new_names, next, orchard_last_charted)

  // Whatever else is refused, any other line will be judged against its own row, or as a new one.
  claim every index, charted in next.rows {
    if can_carry_out(before, next, index, orchard_last_charted) {
      finds_own_row(before, rows, next, charted, orchard_last_charted)
    }
  }

  // Each row keeps its place and all that's known of it, and has the name that the chart gives it.
  claim if is_allowed {
    rows.size == before.size and every index in 0..before.size {
      (was, now) = (before.entry_list()[index], rows.entry_list()[index])
      now.key == key_after(was.key, next, orchard_last_charted)
        and now.value.name == (name_after(was.key, next, orchard_last_charted) else was.value.name)
        and is_same_row(was.value, now.value)
    }
  }

  // No row is lost under another's name.
  claim if is_allowed {
    every key, was in before {
      rows.get(key_after(key, next, orchard_last_charted)) is some(now) and is_same_row(was, now)
    }
  }

  // No row turns up that wasn't there.
  claim every later_key, now in rows {
    any key, was in before {
      is_same_row(was, now)
        and (not is_allowed or later_key == key_after(key, next, orchard_last_charted))
    }
  }

  // A note that's copied forward changes nothing.
  claim if every charted in next.rows {
    if charted.note is :renamed(note) { note.year <= orchard_last_charted }
  } {
    is_allowed and identical(rows, before)
  }

  prove every index, charted in next.rows {
    if can_carry_out(before, next, index, orchard_last_charted) {
      gets_own_key(before, new_names, next, charted, orchard_last_charted)
    }
  }

  prove if is_allowed { are_distinct(before, new_names) }
  prove every key, _ in before {
    new_key(key, new_names) == key_after(key, next, orchard_last_charted)
  }

  if new_names.any((key, _) => rows.has(key)) {
    rows = with_names(replace(edit rows, Map()), new_names)
  }

  prove moves_rows(before, rows, new_names)
  prove every index, charted in next.rows {
    if can_carry_out(before, next, index, orchard_last_charted) {
      finds_own_row(before, rows, next, charted, orchard_last_charted)
    }
  } by {
    moves_own_row(before, rows, new_names, next, charted, orchard_last_charted)
  }
}

// The rows keep their order. If two end up with one name, the later is kept, but the line with that
// name has been refused, and so has the chart.
fn with_names(take rows: Rows, new_names: NewNames) -> Rows {
  spec before = (old rows).entry_list()

  claim if are_distinct(old rows, new_names) {
    has_new_names(before, result.entry_list(), new_names)
  }

  claim moves_rows(old rows, result, new_names)

  var renamed = Rows()
  for index, (key, row) in take rows.into_list() {
    invariant if are_distinct(old rows, new_names) {
      has_new_names(before[..index], renamed.entry_list(), new_names)
    }

    invariant every done in before[..index] { renamed.has(new_key(done.key, new_names)) }
    invariant every later_key, now in renamed {
      any earlier_key, was in old rows {
        later_key == new_key(earlier_key, new_names) and is_same_row(was, now)
      }
    }

    if new_names.get(key) is some(name) {
      renamed[name.key] = Row { ..row, name }
    } else {
      renamed[key] = row
    }
  }

  renamed
}

// The rest of this file has the terms and lemmas that claims use, and none of it runs.

// The line has a note, dated after the chart just before, that its row went by this key until now.
spec fn takes_from(charted: chart.Row, key: Text, orchard_last_charted: Year) -> Bool {
  charted.note is :renamed(note) and note.year > orchard_last_charted and note.from.key == key
}

// The name that the chart gives to the row that went by this key, if it renames it.
spec fn name_after(key: Text, next: Chart, orchard_last_charted: Year) -> Name? {
  next.rows.first_where(charted => takes_from(charted, key, orchard_last_charted))?.name
}

pub spec fn key_after(key: Text, next: Chart, orchard_last_charted: Year) -> Text {
  opaque

  claim result == key or any charted in next.rows { charted.name.key == result }

  name_after(key, next, orchard_last_charted)?.key else key
}

pub spec fn are_asked_for(new_names: NewNames, next: Chart, orchard_last_charted: Year) -> Bool {
  every key: Text {
    new_names.get(key) == name_after(key, next, orchard_last_charted)
  }
}

// If the chart's row of that number has a new note, it names a row that there is and that no line
// above renames. The name that it takes is free, or is being given up.
pub spec fn can_carry_out(rows: Rows, next: Chart, index: Int, orchard_last_charted: Year) -> Bool {
  if next.rows.get(index) is some(charted)
      and charted.note is :renamed(note)
      and note.year > orchard_last_charted {
    rows.has(note.from.key)
      and (not any other in next.rows[..index] {
        takes_from(other, note.from.key, orchard_last_charted)
      })
      and (not rows.has(charted.name.key)
        or any other in next.rows { takes_from(other, charted.name.key, orchard_last_charted) })
  }
}

// The key that the line's row went by: the one that it renames, or else its own unless that's given
// up.
pub spec fn own_key(next: Chart, charted: chart.Row, orchard_last_charted: Year) -> Text? {
  if charted.note is :renamed(note) and note.year > orchard_last_charted { return note.from.key }
  is_given_up = any other in next.rows { takes_from(other, charted.name.key, orchard_last_charted) }
  if is_given_up { none } else { charted.name.key }
}

// The line's name now leads to the row that the line is about, or to none if that's a new one.
pub spec fn finds_own_row(
  before: Rows,
  after: Rows,
  next: Chart,
  charted: chart.Row,
  orchard_last_charted: Year,
) -> Bool {
  opaque

  if own_key(next, charted, orchard_last_charted) is some(key) and before.get(key) is some(was) {
    after.get(charted.name.key) is some(now) and is_same_row(was, now)
  } else {
    not after.has(charted.name.key)
  }
}

// It's the same row in all but its name.
pub spec fn is_same_row(was: Row, now: Row) -> Bool {
  identical(now, Row { ..was, name: now.name })
}

spec fn new_key(key: Text, new_names: NewNames) -> Text { new_names.get(key)?.key else key }

// No two rows would end up with the same name.
spec fn are_distinct(rows: Rows, new_names: NewNames) -> Bool {
  every a, _ in rows {
    every b, _ in rows { a == b or new_key(a, new_names) != new_key(b, new_names) }
  }
}

spec fn has_new_names(
  before: [MapEntry<Text, Row>],
  after: [MapEntry<Text, Row>],
  new_names: NewNames,
) -> Bool {
  after.size == before.size and every index, was in before {
    after[index].key == new_key(was.key, new_names)
      and after[index].value.name == (new_names.get(was.key) else was.value.name)
      and is_same_row(was.value, after[index].value)
  }
}

// Each row's new key leads to a row that has been given that key, and there are no other keys.
spec fn moves_rows(before: Rows, after: Rows, new_names: NewNames) -> Bool {
  has_each = every key, _ in before { after.has(new_key(key, new_names)) }
  has_each and every later_key, now in after {
    any key, was in before {
      later_key == new_key(key, new_names) and is_same_row(was, now)
    }
  }
}

// No row is given the line's name but the one that the line is about.
spec fn gets_own_key(
  rows: Rows,
  new_names: NewNames,
  next: Chart,
  charted: chart.Row,
  orchard_last_charted: Year,
) -> Bool {
  opaque

  every key, _ in rows {
    (new_key(key, new_names) == charted.name.key)
      == (own_key(next, charted, orchard_last_charted) == key)
  }
}

// If every rename is allowed, each new note gives its line's name to the row that it names.
pub proof fn passes_over_no_note(rows: Rows, next: Chart, orchard_last_charted: Year) {
  claim if every index in 0..next.rows.size {
    can_carry_out(rows, next, index, orchard_last_charted)
  } {
    every charted in next.rows {
      if charted.note is :renamed(note) and note.year > orchard_last_charted {
        rows.has(note.from.key)
          and key_after(note.from.key, next, orchard_last_charted) == charted.name.key
      }
    }
  }
}

proof fn moves_own_row(
  before: Rows,
  after: Rows,
  new_names: NewNames,
  next: Chart,
  charted: chart.Row,
  orchard_last_charted: Year,
) {
  require moves_rows(before, after, new_names)
  claim if gets_own_key(before, new_names, next, charted, orchard_last_charted) {
    finds_own_row(before, after, next, charted, orchard_last_charted)
  }
}
