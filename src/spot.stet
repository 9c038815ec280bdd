// The history of one spot in a row. This is where a replacement is told from a regraft.
import ./names { Name }
import ./sighting { Sighting, Year }
import ./source { Location }

pub data Graft { variety: Name, year: Year, is_regraft: Bool }

// The chart line that showed a change and didn't explain it.
pub data Doubt { file: Text, at: Location, season: Year }

// With a doubt, this may be a new tree or the one before it. Its years and notes are then only
// what that line said, and are kept to compare with later charts.
pub data Tree {
  rootstock: Name,
  planted: Year,
  is_replacement: Bool,
  graft: Graft,
  earlier_grafts: List<Graft> = [],
  doubt: Doubt? = none,
}

pub type Fate = removed | replaced | unresolved

// `season` is that of the first chart that no longer showed it.
pub data FormerTree { tree: Tree, fate: Fate, season: Year }

pub type Spot { pub readonly standing: Tree? = none, pub readonly former: List<FormerTree> = [] }

// The chart that's being applied, and the season of the last one that had this row.
pub data Visit { file: Text, season: Year, previous: Year? }

// The ways that a line can contradict the earlier charts.
pub type Conflict = old_tree_on_bare_ground | note_too_late | regraft_changes_base

type Change = unchanged | regrafted | replaced | unresolved

fn Visit.is_news(self, year: Year) -> Bool {
  if @previous is some(previous) { year > previous } else { true }
}

fn Tree.has_regraft(self, year: Year) -> Bool {
  (@graft.is_regraft and @graft.year == year)
    or @earlier_grafts.any(graft => graft.is_regraft and graft.year == year)
}

// Only a note that's dated after the previous chart can explain a change. An older one has to be
// on record already, since it can only have been copied forward.
fn judge(tree: Tree, seen: Sighting, visit: Visit) -> Change {
  if seen.is_replanted {
    if visit.is_news(seen.planted) { return :replaced }
    if not tree.is_replacement or tree.planted != seen.planted { fail Conflict.note_too_late }
  }

  has_same_base = seen.rootstock.key == tree.rootstock.key and seen.planted == tree.planted
  if seen.regrafted is some(year) {
    if visit.is_news(year) {
      if not has_same_base { fail Conflict.regraft_changes_base }
      return :regrafted
    }

    if not tree.has_regraft(year) { fail Conflict.note_too_late }
  }

  if has_same_base and seen.variety.key == tree.graft.variety.key {
    :unchanged
  } else {
    :unresolved
  }
}

fn graft_of(seen: Sighting) -> Graft {
  Graft {
    variety: seen.variety,
    year: seen.regrafted else seen.planted,
    is_regraft: seen.regrafted is not none,
  }
}

fn tree_of(seen: Sighting) -> Tree {
  Tree {
    rootstock: seen.rootstock,
    planted: seen.planted,
    is_replacement: seen.is_replanted,
    graft: graft_of(seen),
  }
}

// Records that a chart shows a tree here.
pub fn Spot.observe(edit self, seen: Sighting, visit: Visit) {
  some(tree) = @standing else {
    // An old tree can't appear on bare ground. The chart must have shifted it.
    if not visit.is_news(seen.planted) { fail Conflict.old_tree_on_bare_ground }
    @standing = Tree { ..tree_of(seen), is_replacement: seen.is_replanted or @former.size > 0 }
    return
  }

  match judge(tree, seen, visit) {
    :unchanged => {}
    :regrafted => {
      earlier_grafts = tree.earlier_grafts + [tree.graft]
      @standing = Tree { ..tree, graft: graft_of(seen), earlier_grafts }
    }
    :replaced => {
      @retire(:replaced, visit.season)
      @standing = tree_of(seen)
    }
    :unresolved => {
      @retire(:unresolved, visit.season)
      doubt = Doubt { file: visit.file, at: seen.at, season: visit.season }
      @standing = Tree { ..tree_of(seen), doubt }
    }
  }
}

// Records that a chart shows no tree here.
pub fn Spot.clear(edit self, season: Year) { @retire(:removed, season) }

fn Spot.retire(edit self, fate: Fate, season: Year) {
  if @standing.take() is some(tree) { @former.push(FormerTree { tree, fate, season }) }
}
