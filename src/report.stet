// Writes the inventory as plain-text tables.
import unicode { Align }
import ./chart { Unit }
import ./layout { Distance, Stop }
import ./orchard { Orchard, Row }
import ./spot { FormerTree, Spot, Tree }
import ./totals

pub data Report { text: Text, unresolved: Int }

pub fn write(orchard: Orchard) -> Report {
  changes = unresolved_changes(orchard)
  sections = [
    inventory(orchard),
    section("Rows as they were last charted", ["Row", "Season"], [], skipped_rows(orchard)),
    section(
      "Former trees",
      ["Row", "Position", "Rootstock", "Planted", "Fate", "Graft history"],
      [:left, :right],
      former_trees(orchard),
    ),
    variety_totals(orchard),
    section(
      "Unresolved: note 'regrafted YEAR' or 'replanted YEAR' on each of these chart lines",
      ["Row", "Position", "Was", "Became", "Chart line"],
      [:left, :right],
      changes,
    ),
  ]
  Report { text: sections.filter(text => not text.is_empty()).join("\n"), unresolved: changes.size }
}

type Cells = List<Text>

// A section with no lines is left out.
fn section(title: Str, header: Cells, alignments: [Align], take lines: List<Cells>) -> Text {
  if lines.is_empty() { return "" }
  lines.insert(0, header)
  "{title}\n{unicode.format_table(lines, alignments)}"
}

fn measure(distance: Distance, unit: Unit) -> Text { "{layout.show(distance)} {unit}" }

fn place(row: Row, position: Distance, unit: Unit) -> Cells {
  [row.name.text, measure(position, unit)]
}

fn inventory(orchard: Orchard) -> Text {
  var lines = List<Cells>()
  for _, row in orchard.rows {
    for stop in row.walk.stops {
      lines.push(place(row, stop.position, orchard.unit) + stop_cells(orchard, row, stop))
    }
  }

  section(
    "Inventory for {orchard.season}",
    ["Row", "Position", "Variety", "Rootstock", "Planted", "Age", "Status", "Graft history"],
    [:left, :right, :left, :left, :left, :right],
    lines,
  )
}

fn stop_cells(orchard: Orchard, row: Row, stop: Stop) -> Cells {
  match stop.mark {
    :empty => ["(empty)"]
    :gap(length) => ["(gap of {measure(length, orchard.unit)})"]
    :tree(_) => {
      some(tree) = row.spots[stop.position].standing else panic("a charted tree is standing")
      age = if tree.doubt is none { "{orchard.season - tree.planted}" } else { "?" }
      variety = tree.graft.variety.text
      [variety, tree.rootstock.text, planting_year(tree), age, status(tree), history(tree)]
    }
  }
}

fn planting_year(tree: Tree) -> Text {
  if tree.doubt is none { "{tree.planted}" } else { "?" }
}

table status_of(has_doubt: Bool, is_replacement: Bool, is_regrafted: Bool) -> Str {
  true  | _     | _     => "UNRESOLVED"
  false | false | false => "original"
  false | false | true  => "regrafted"
  false | true  | false => "replacement"
  false | true  | true  => "replacement, regrafted"
}

fn status(tree: Tree) -> Text {
  status_of(tree.doubt is not none, tree.is_replacement, tree.graft.is_regraft)
}

// A question mark stands for the part that no chart gives.
fn history(tree: Tree) -> Text {
  grafts = tree.earlier_grafts + [tree.graft]
  var steps = grafts.map(graft => "{graft.variety.text} {graft.year}")
  if tree.doubt is some(doubt) {
    steps[0] = "? > {grafts[0].variety.text} by {doubt.season}"
  } else if grafts[0].is_regraft {
    steps.insert(0, "? {tree.planted}")
  }

  steps.join(" > ")
}

fn skipped_rows(orchard: Orchard) -> List<Cells> {
  orchard.rows.filter_map((_, row) => {
    if row.season < orchard.season { [row.name.text, "{row.season}"] } else { none }
  })
}

// Gathers the lines for each spot, in walking order, and begins each with its row and position.
fn spot_lines(orchard: Orchard, lines_of: fn(Spot) -> List<Cells>) -> List<Cells> {
  var lines = List<Cells>()
  for _, row in orchard.rows {
    for position in row.spots.keys().sorted() {
      for cells in lines_of(row.spots[position]) {
        lines.push(place(row, position, orchard.unit) + cells)
      }
    }
  }

  lines
}

fn former_trees(orchard: Orchard) -> List<Cells> {
  spot_lines(orchard, spot => spot.former.map(former_cells))
}

fn former_cells(former: FormerTree) -> Cells {
  fate = match former.fate {
    :removed => "removed by {former.season}"
    :replaced => "replaced by {former.season}"
    :unresolved => "unresolved in {former.season}"
  }

  [former.tree.rootstock.text, planting_year(former.tree), fate, history(former.tree)]
}

// A change stays on this list even after its tree has gone, since the spot's history is in doubt.
fn unresolved_changes(orchard: Orchard) -> List<Cells> {
  spot_lines(orchard, spot => {
    var lines = List<Cells>()
    for index, former in spot.former {
      if former.fate is not :unresolved { continue }
      next = spot.former.get(index + 1)?.tree else spot.standing else panic("a tree followed")
      lines.push(change_cells(former.tree, next))
    }

    lines
  })
}

fn change_cells(was: Tree, next: Tree) -> Cells {
  doubt = next.doubt else panic("an unresolved change leaves a doubt")
  first_graft = next.earlier_grafts.first() else next.graft
  [
    "{was.graft.variety.text} on {was.rootstock.text}, {was.planted}",
    "{first_graft.variety.text} on {next.rootstock.text}, {next.planted}",
    doubt.at.in_file(doubt.file),
  ]
}

fn variety_totals(orchard: Orchard) -> Text {
  var trees = List<Tree>()
  for _, row in orchard.rows {
    for _, spot in row.spots {
      if spot.standing is some(tree) { trees.push(tree) }
    }
  }

  varieties = totals.by_variety(trees).entry_list().sorted_by(entry => entry.key[..])
  all = totals.Total {
    variety: "All varieties",
    trees: trees.size,
    unresolved: varieties.sum(entry => entry.value.unresolved),
  }

  lines = (varieties.map(entry => entry.value) + [all]).map(total_cells)
  section(
    "Totals by variety",
    ["Variety", "Trees", "Of them unresolved"],
    [:left, :right, :right],
    lines,
  )
}

fn total_cells(total: totals.Total) -> Cells {
  [total.variety, "{total.trees}", "{total.unresolved}"]
}
