// Judges the `added` or `renamed` note on each of a chart's row lines, or the lack of one. The rows
// are as the chart just before left them, ahead of this one's renames.
import ./chart { Chart, Renaming }
import ./names { Name }
import ./renames { NewNames, are_asked_for, can_carry_out, own_key }
import ./row { Row, Rows }
import ./sighting { Year }
import ./source { Mistake }

// What's wrong with each line that's refused, by its name's key.
pub type Refusals = Map<Text, Mistake>

type Fault =
  | no_such_row(from: Name)
  | renamed_twice(from: Name, first: Name)
  | name_taken(from: Name)
  | false_copy(Renaming)
  | takes_over(added: Year, row_last_charted: Year)
  | unnoted_old_tree
  | unnoted_grubbing

// `old_keys` are those that rows have been renamed from, or are being renamed from now.
pub fn judge(
  rows: Rows,
  new_names: NewNames,
  old_keys: Set<Text>,
  next: Chart,
  orchard_last_charted: Year,
) -> Refusals {
  proved require are_asked_for(new_names, next, orchard_last_charted)

  // Whatever else is refused, a line is blamed just for its own note.
  claim every index, charted in next.rows {
    result.has(charted.name.key) == has_wrong_note(rows, next, index, orchard_last_charted)
  }

  claim every key, _ in result {
    any charted in next.rows { charted.name.key == key }
  }

  var refusals = Refusals()
  for index, charted in next.rows {
    invariant every key, _ in refusals {
      any done in next.rows[..index] { done.name.key == key }
    }

    invariant every at, done in next.rows[..index] {
      refusals.has(done.name.key) == has_wrong_note(rows, next, at, orchard_last_charted)
    }

    fault = find_fault(charted, rows, new_names, orchard_last_charted) else continue
    is_old_name = old_keys.has(charted.name.key)
    message = explain(fault, charted.name.text, is_old_name, orchard_last_charted)
    refusals[charted.name.key] = Mistake { at: charted.at, message }
  }

  refusals
}

// Every rule on a row line's note is here, in the order that they're tried.
fn find_fault(
  charted: chart.Row,
  rows: Rows,
  new_names: NewNames,
  orchard_last_charted: Year,
) -> Fault? {
  keeper = keeper_of(charted.name, rows, new_names)
  match charted.note {
    :renamed(note) if note.year > orchard_last_charted => {
      if not rows.has(note.from.key) { return :no_such_row(note.from) }
      first = new_names[note.from.key]
      if first.key != charted.name.key { return :renamed_twice(note.from, first) }
      if keeper is not none { return :name_taken(note.from) }
    }

    // An older note renames nothing, so it has to be a copy.
    :renamed(note) => {
      is_copy = keeper is some(row) and row.renamings.has((note.year, note.from.key))
      if not is_copy { return :false_copy(note) }
    }

    // A line that says its row was added after this one was last charted is about another row.
    :added(year) if keeper is some(row) => {
      if year > row.season { return :takes_over(year, row.season) }
    }

    :added(year) if year > orchard_last_charted => {}

    // A row that no earlier chart has may be an old one whose name was mistyped, or is out of date.
    :added(_) | :nothing => if keeper is none {
      has_old_tree = charted.walk.stops.any(
        stop => stop.mark is :tree(seen) and seen.planted <= orchard_last_charted
      )
      if has_old_tree { return :unnoted_old_tree }
      if not charted.walk.grubbings.is_empty() { return :unnoted_grubbing }
    }
  }

  none
}

// The row that goes by this name, unless it's giving the name up.
fn keeper_of(name: Name, rows: Rows, new_names: NewNames) -> read Row? {
  if new_names.has(name.key) { none } else { rows.get(name.key) }
}

fn explain(fault: Fault, name: Str, is_old_name: Bool, orchard_last_charted: Year) -> Text {
  match fault {
    :no_such_row(from) =>
      "row {from.text} can't be renamed {name}: no row goes by {from.text} as of "
        + "the {orchard_last_charted} chart. Check that name, or if this note is a copy, its year"
    :renamed_twice(from, first) =>
      "row {from.text} can't be renamed {name}: an earlier line renames "
        + "{from.text} too, as {first.text}"
    :name_taken(from) => "row {from.text} can't be renamed {name}: another row goes by {name}. "
      + "Choose another name, or rename that row too"
    :false_copy(note) => "row {name}: the charts up to {orchard_last_charted} don't have 'renamed "
      + "{note.year} from {note.from.text}' for this row. Drop the note, or date it after "
      + "{orchard_last_charted}"
    :takes_over(added, row_last_charted) =>
      "row {name} can't have been added in {added}: a row that "
        + "was charted in {row_last_charted} goes by that name. Choose another name, or drop the "
        + "note if it's the same row"
    :unnoted_old_tree | :unnoted_grubbing => {
      why_new = if is_old_name {
        "was renamed, so this is a new row"
      } else {
        "isn't in any earlier chart"
      }

      sign = if fault is :unnoted_old_tree {
        "a tree that was planted by {orchard_last_charted}"
      } else {
        "a 'grubbed' line"
      }

      "row {name} {why_new}, but has {sign}. Either correct the name, or write 'added YEAR' on "
        + "this line, with a year after {orchard_last_charted}"
    }
  }
}

// The rest of this file defines the terms that claims use, and none of it runs.

// The chart's row of that number has a rename that can't be carried out, or a note that doesn't fit
// the row that the line is about.
pub spec fn has_wrong_note(
  rows: Rows,
  next: Chart,
  index: Int,
  orchard_last_charted: Year,
) -> Bool {
  some(charted) = next.rows.get(index) else return false
  own_row: Row? = if own_key(next, charted, orchard_last_charted) is some(key) {
    rows.get(key)
  } else {
    none
  }

  not can_carry_out(rows, next, index, orchard_last_charted)
    or not note_fits(own_row, charted, orchard_last_charted)
}

// `row` is the one that the line is about, or none if that's a new one.
spec fn note_fits(row: Row?, charted: chart.Row, orchard_last_charted: Year) -> Bool {
  not has_false_renaming(row, charted, orchard_last_charted)
    and if row is some(was) {
      not is_added_since(charted, was.season)
    } else {
      not hides_old_tree(charted, orchard_last_charted)
    }
}

// The line has an old `renamed` note that no earlier chart gave this row.
spec fn has_false_renaming(row: Row?, charted: chart.Row, orchard_last_charted: Year) -> Bool {
  charted.note is :renamed(note)
    and note.year <= orchard_last_charted
    and not (row is some(was) and was.renamings.has((note.year, note.from.key)))
}

pub spec fn is_added_since(charted: chart.Row, season: Year) -> Bool {
  charted.note is :added(year) and year > season
}

// The row has a tree that was in the ground by that season, or a `grubbed` line that may stand for
// some, and doesn't say that it was added since.
pub spec fn hides_old_tree(charted: chart.Row, season: Year) -> Bool {
  not is_added_since(charted, season)
    and (not charted.walk.grubbings.is_empty()
      or any stop in charted.walk.stops { stop.mark is :tree(seen) and seen.planted <= season })
}
