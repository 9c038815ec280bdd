// Writes the inventory as plain-text tables.
import unicode { Align }
import ./layout { Distance, Stop, Unit, measure }
import ./names
import ./orchard { Orchard }
import ./row { Row, spot_at }
import ./spot { FormerTree, Spot, Tree, doubts_match_fates }
import ./totals { Total }

pub data Report { text: Text, unresolved: Int }

pub fn write(orchard: Orchard) -> Report {
  proved require orchard.stands_as_charted()
  claim result.unresolved == doubts_in(orchard)

  changes = unresolved_changes(orchard)
  sections = [
    section(
      "Inventory for {orchard.season}",
      ["Row", "Position", "Variety", "Rootstock", "Planted", "Age", "Status", "Graft history"],
      [:left, :right, :left, :left, :left, :right],
      inventory(orchard),
    ),
    section("Rows as they were last charted", ["Row", "Season"], [], skipped_rows(orchard)),
    section(
      "Former trees",
      ["Row", "Position", "Rootstock", "Planted", "Fate", "Graft history"],
      [:left, :right],
      former_trees(orchard),
    ),
    section(
      "Totals by variety",
      ["Variety", "Trees", "Of them unresolved"],
      [:left, :right, :right],
      variety_totals(orchard).map(total_cells),
    ),
    section(
      "Unresolved: note 'regrafted YEAR' or 'replanted YEAR' on each of these chart lines",
      ["Row", "Position", "Was", "Became", "Chart line"],
      [:left, :right],
      changes,
    ),
  ]
  Report { text: sections.filter(text => not text.is_empty()).join("\n"), unresolved: changes.size }
}

type Cells = List<Text>

// A section with no lines is left out.
fn section(title: Str, header: Cells, alignments: [Align], take lines: List<Cells>) -> Text {
  if lines.is_empty() { return "" }
  lines.insert(0, header)
  "{title}\n{unicode.format_table(lines, alignments)}"
}

fn place(row: Row, position: Distance, unit: Unit) -> Cells {
  [row.name.text, measure(position, unit)]
}

// The tree that stands at each stop, in walking order. Since no two stops share a position, and a
// tree only stands at a stop, this has every standing tree once.
spec fn trees_along(row: Row, stops: [Stop]) -> [Tree] {
  stops.filter_map(stop => spot_at(row.spots, stop.position).standing)
}

spec fn trees_in(rows: [MapEntry<Text, Row>]) -> [Tree] {
  rows.flat_map(entry => trees_along(entry.value, entry.value.walk.stops))
}

// What the totals go by: a tree's variety, and whether it's unresolved.
spec fn tree_keys(trees: [Tree]) -> [(Text, Bool)] {
  trees.map(tree => (tree.graft.variety.text, tree.doubt is not none))
}

// The same, read from the inventory. Only a tree's line has all eight cells.
spec fn line_keys(lines: [Cells]) -> [(Text, Bool)] {
  lines.filter_map(cells => if cells.size == 8 {
    (cells[2], cells[6] == "UNRESOLVED")
  } else {
    none
  })
}

fn inventory(orchard: Orchard) -> List<Cells> {
  proved require orchard.stands_as_charted()
  claim line_keys(result) == tree_keys(trees_in(orchard.rows.entry_list()))
  claim result == orchard.rows.entry_list().flat_map(entry => row_lines(orchard, entry.value))

  var lines = List<Cells>()
  for _, row in orchard.rows { lines.append(row_lines(orchard, row)) }
  lines
}

fn row_lines(orchard: Orchard, row: Row) -> List<Cells> {
  proved require row.stands_as_charted()
  claim line_keys(result) == tree_keys(trees_along(row, row.walk.stops))
  claim result.size == row.walk.stops.size
  claim every index, stop in row.walk.stops {
    result[index].get(0) == row.name.text
      and result[index].get(1) == measure(stop.position, orchard.unit)
  }

  var lines = List<Cells>()
  for index, stop in row.walk.stops {
    invariant line_keys(lines) == tree_keys(trees_along(row, row.walk.stops[..index]))

    prove (stop.mark is :tree(_)) == (spot_at(row.spots, stop.position).standing is not none)
    lines.push(place(row, stop.position, orchard.unit) + stop_cells(orchard, row, stop))
  }

  lines
}

fn stop_cells(orchard: Orchard, row: Row, stop: Stop) -> Cells {
  match stop.mark {
    :empty => ["(empty)"]
    :gap(length) => ["(gap of {measure(length, orchard.unit)})"]
    :tree(_) => {
      some(tree) = row.spots[stop.position].standing else panic("a charted tree is standing")
      age = if tree.doubt is none { "{orchard.season - tree.planted}" } else { "?" }
      variety = tree.graft.variety.text
      [variety, tree.rootstock.text, planting_year(tree), age, status(tree), history(tree)]
    }
  }
}

fn planting_year(tree: Tree) -> Text {
  if tree.doubt is none { "{tree.planted}" } else { "?" }
}

table status_of(has_doubt: Bool, is_replacement: Bool, is_regrafted: Bool) -> Str {
  true  | _     | _     => "UNRESOLVED"
  false | false | false => "original"
  false | false | true  => "regrafted"
  false | true  | false => "replacement"
  false | true  | true  => "replacement, regrafted"
}

fn status(tree: Tree) -> Text {
  status_of(tree.doubt is not none, tree.is_replacement, tree.graft.is_regraft)
}

// A question mark stands for the part that no chart gives.
fn history(tree: Tree) -> Text {
  grafts = tree.earlier_grafts + [tree.graft]
  var steps = grafts.map(graft => "{graft.variety.text} {graft.year}")
  if tree.doubt is some(doubt) {
    steps[0] = "? > {grafts[0].variety.text} by {doubt.season}"
  } else if grafts[0].is_regraft {
    steps.insert(0, "? {tree.planted}")
  }

  steps.join(" > ")
}

// A row with nothing in it has been retired, so nobody expects it to be charted.
fn skipped_rows(orchard: Orchard) -> List<Cells> {
  orchard.rows.filter_map((_, row) => {
    is_retired = row.walk.stops.is_empty()
    if row.season < orchard.season and not is_retired {
      [row.name.text, "{row.season}"]
    } else {
      none
    }
  })
}

// Each position that has ever had a tree, in walking order.
fn positions(row: Row) -> List<Distance> { row.spots.keys().sorted() }

fn former_trees(orchard: Orchard) -> List<Cells> {
  var lines = List<Cells>()
  for _, row in orchard.rows {
    for position in positions(row) {
      for former in row.spots[position].former {
        lines.push(place(row, position, orchard.unit) + former_cells(former))
      }
    }
  }

  lines
}

fn former_cells(former: FormerTree) -> Cells {
  fate = match former.fate {
    :removed => "removed by {former.season}"
    :replaced => "replaced by {former.season}"
    :unresolved => "unresolved in {former.season}"
    :grubbed(year) => "grubbed in {year}"
  }

  [former.tree.rootstock.text, planting_year(former.tree), fate, history(former.tree)]
}

// How many trees have a doubt, whether or not they still stand.
pub spec fn doubts_in(orchard: Orchard) -> Int {
  orchard.rows.entry_list().sum(entry => doubts_along(entry.value))
}

spec fn doubts_along(row: Row) -> Int { row.spots.entry_list().sum(entry => entry.value.doubts()) }

// A change stays on this list even after its tree has gone, since the spot's history is in doubt.
fn unresolved_changes(orchard: Orchard) -> List<Cells> {
  claim result.size == doubts_in(orchard)

  var lines = List<Cells>()
  for _, row in orchard.rows { lines.append(changes_along(row, orchard.unit)) }
  lines
}

fn changes_along(row: Row, unit: Unit) -> List<Cells> {
  claim result.size == doubts_along(row)

  var lines = List<Cells>()
  in_order = positions(row)
  for index, position in in_order {
    invariant lines.size == in_order[..index].sum(done => spot_at(row.spots, done).doubts())

    lines.append(changes_at(row.spots[position]).map(cells => place(row, position, unit) + cells))
  }

  proof permutation_sum(
    in_order,
    row.spots.entry_list().map(entry => entry.key),
    done => spot_at(row.spots, done).doubts(),
  )
  proof sum_same(
    row.spots.entry_list(),
    entry => spot_at(row.spots, entry.key).doubts(),
    entry => entry.value.doubts(),
  )
  lines
}

fn changes_at(spot: Spot) -> List<Cells> {
  claim result.size == spot.doubts()

  proof doubts_match_fates(spot)
  var lines = List<Cells>()
  for index, former in spot.former {
    if former.fate is not :unresolved { continue }
    next = spot.former.get(index + 1)?.tree else spot.standing else panic("a tree followed")
    lines.push(change_cells(former.tree, next))
  }

  lines
}

fn change_cells(was: Tree, next: Tree) -> Cells {
  doubt = next.doubt else panic("an unresolved change leaves a doubt")
  first_graft = next.earlier_grafts.first() else next.graft
  [
    "{was.graft.variety.text} on {was.rootstock.text}, {was.planted}",
    "{first_graft.variety.text} on {next.rootstock.text}, {next.planted}",
    doubt.at.in_file(doubt.file),
  ]
}

fn standing_trees(orchard: Orchard) -> List<Tree> {
  claim result == trees_in(orchard.rows.entry_list())

  var trees = List<Tree>()
  for _, row in orchard.rows {
    spec before = trees
    for index, stop in row.walk.stops {
      invariant trees == before + trees_along(row, row.walk.stops[..index])

      if row.spots.get(stop.position)?.standing is some(tree) { trees.push(tree) }
    }
  }

  trees
}

// Each variety's total, by name, and then the sum of them all.
fn variety_totals(orchard: Orchard) -> List<Total> {
  spec listed = trees_in(orchard.rows.entry_list())

  claim result.last() is some(all)
    and all.trees == listed.size
    and all.unresolved == listed.count(tree => tree.doubt is not none)
  claim result[..result.size - 1].sum(total => total.trees) == listed.size
  claim every total in result[..result.size - 1] {
    any tree in listed {
      total.variety == tree.graft.variety.text
        and total.trees == listed.count(each => each.graft.variety.key == tree.graft.variety.key)
        and total.unresolved == listed.count(
          each => each.graft.variety.key == tree.graft.variety.key and each.doubt is not none
        )
    }
  }

  // No variety is left out.
  claim every tree in listed {
    any total in result[..result.size - 1] {
      any first in listed {
        first.graft.variety.key == tree.graft.variety.key
          and first.graft.variety.text == total.variety
      }
    }
  }

  trees = standing_trees(orchard)
  by_key = totals.by_variety(trees)
  varieties = by_key.entry_list().sorted_by(entry => names.sort_key(entry.key))
  prove every tree in trees { by_key.has(tree.graft.variety.key) }
  prove every tree in trees {
    any entry in varieties { entry.key == tree.graft.variety.key }
  }

  prove every entry in varieties {
    any first in trees {
      first.graft.variety.key == entry.key and first.graft.variety.text == entry.value.variety
    }
  }

  all = Total {
    variety: "All varieties",
    trees: trees.size,
    unresolved: varieties.sum(entry => entry.value.unresolved),
  }

  varieties.map(entry => entry.value) + [all]
}

fn total_cells(total: Total) -> Cells { [total.variety, "{total.trees}", "{total.unresolved}"] }
