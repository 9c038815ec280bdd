// Gives rows the new names that a chart's `renamed` notes ask for. A chart's renames all happen at
// once, so the order of its rows doesn't matter, and two rows may swap names.
import ./chart { Chart }
import ./names { Name }
import ./orchard { Orchard, Row }
import ./sighting { Year }
import ./source { Mistake }

// Why each rename couldn't be carried out, by the new name's key.
pub type Refusals = Map<Text, Mistake>

// The orchard is as the chart just before `next` left it.
pub fn carry_out(edit orchard: Orchard, next: Chart) -> Refusals {
  last_season = orchard.season
  edit rows = orchard.rows
  given_up = Set.of(next.rows.filter_map(charted => old_name(charted, last_season)?.key))
  var new_names = Map<Text, Name>(), refusals = Refusals()
  for charted in next.rows {
    from = old_name(charted, last_season) else continue
    problem = if not rows.has(from.key) {
      "no row goes by {from.text} as of the {last_season} chart. Give the name that it had until "
        + "now, or if this note is a copy, the year that it first had"
    } else if new_names.get(from.key) is some(first) {
      "this chart has already renamed that row {first.text}"
    } else if rows.has(charted.name.key) and not given_up.has(charted.name.key) {
      "another row goes by {charted.name.text}. Choose another name, or rename that row too"
    } else {
      new_names[from.key] = charted.name
      continue
    }

    message = "row {from.text} can't be renamed {charted.name.text}: {problem}"
    refusals[charted.name.key] = Mistake { at: charted.at, message }
  }

  if not new_names.is_empty() { rows = with_names(replace(edit rows, Map()), new_names) }
  orchard.old_keys.add_all(given_up)
  refusals
}

// The name that the line takes its row from. An older note can only have been copied forward.
fn old_name(charted: chart.Row, last_season: Year) -> Name? {
  note = try charted.renamed
  if note.year > last_season { note.from } else { none }
}

// `new_names` is keyed by the old names' keys. The rows keep their order.
fn with_names(take rows: Map<Text, Row>, new_names: Map<Text, Name>) -> Map<Text, Row> {
  var renamed = Map<Text, Row>()
  for (key, row) in take rows.into_list() {
    if new_names.get(key) is some(name) {
      renamed[name.key] = Row { ..row, name }
    } else if not renamed.has(key) {
      // A name is only taken twice if this row's own rename was refused, and so the whole chart is.
      renamed[key] = row
    }
  }

  renamed
}
