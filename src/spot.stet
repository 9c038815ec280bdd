// The history of one spot in a row. This is where a replacement is told from a regraft.
import ./names { Name }
import ./sighting { Sighting, Year }
import ./source { Location }

pub data Graft { variety: Name, year: Year, is_regraft: Bool }

// The chart line that showed a change and didn't explain it.
pub data Doubt { file: Text, at: Location, season: Year }

// With a doubt, this may be a new tree or the one before it. Its years and notes are then only
// what that line said, and are kept to compare with later charts.
pub data Tree {
  rootstock: Name,
  planted: Year,
  is_replacement: Bool,
  graft: Graft,
  earlier_grafts: List<Graft> = [],
  doubt: Doubt? = none,
}

pub type Fate = removed | replaced | unresolved | grubbed(Year)

// `season` is that of the first chart that no longer showed it.
pub data FormerTree { tree: Tree, fate: Fate, season: Year }

pub type Spot {
  pub readonly standing: Tree? = none,
  pub readonly former: List<FormerTree> = [],
  // No tree has stood here yet, or none has since the ground was grubbed.
  pub readonly is_fresh: Bool = true,
}
  claim if @standing is not none { not @is_fresh } else if @former.is_empty() { @is_fresh }
  // The report flags a tree by its doubt, and lists a change by its fate. They always come in
  // pairs: a tree has a doubt just when the one before it has an unresolved fate, from the same
  // season.
  claim @doubt_season(0) is none
  claim every index, each in @former {
    @doubt_season(index + 1) == if each.fate is :unresolved { some(each.season) } else { none }
  }

// The season of the doubt about the spot's tree of that number, if there's such a tree and doubt.
spec fn Spot.doubt_season(self, index: Int) -> Year? {
  tree = if index == @former.size { @standing } else { @former.get(index)?.tree }
  tree?.doubt?.season
}

pub fn Spot.new() -> Spot {
  claim result.standing is none and result.former.is_empty() and result.is_fresh

  Spot {}
}

// The chart that's being applied, and the season of the last one that had this row.
pub data Visit { file: Text, season: Year, row_last_charted: Year? }

// The ways that a line can contradict the earlier charts.
pub type Conflict = old_tree_on_bare_ground | note_too_late | regraft_changes_base

type Change = unchanged | regrafted | replaced | unresolved

pub fn Visit.is_news(self, year: Year) -> Bool {
  if @row_last_charted is some(season) { year > season } else { true }
}

fn Tree.has_replanting(self, year: Year) -> Bool { @is_replacement and @planted == year }

fn Tree.has_regraft(self, year: Year) -> Bool {
  (@graft.is_regraft and @graft.year == year)
    or @earlier_grafts.any(graft => graft.is_regraft and graft.year == year)
}

// Only a note that's dated after the previous chart can explain a change. An older one has to be
// on record already, since it can only have been copied forward. After an unresolved change, it
// may be a former tree's.
fn judge(tree: Tree, former: [FormerTree], seen: Sighting, visit: Visit) -> Change {
  if seen.is_replanted {
    if visit.is_news(seen.planted) { return :replaced }
    is_on_record = tree.has_replanting(seen.planted)
      or former.any(each => each.tree.has_replanting(seen.planted))
    if not is_on_record { fail Conflict.note_too_late }
  }

  has_same_base = seen.rootstock.key == tree.rootstock.key and seen.planted == tree.planted
  if seen.regrafted is some(year) {
    if visit.is_news(year) {
      if not has_same_base { fail Conflict.regraft_changes_base }
      return :regrafted
    }

    is_on_record = tree.has_regraft(year) or former.any(each => each.tree.has_regraft(year))
    if not is_on_record { fail Conflict.note_too_late }
  }

  if has_same_base and seen.variety.key == tree.graft.variety.key {
    :unchanged
  } else {
    :unresolved
  }
}

fn graft_of(seen: Sighting) -> Graft {
  Graft {
    variety: seen.variety,
    year: seen.regrafted else seen.planted,
    is_regraft: seen.regrafted is not none,
  }
}

fn tree_of(seen: Sighting) -> Tree {
  Tree {
    rootstock: seen.rootstock,
    planted: seen.planted,
    is_replacement: seen.is_replanted,
    graft: graft_of(seen),
  }
}

// The line has a note that's dated after the row's previous chart.
spec fn notes_replanting(seen: Sighting, visit: Visit) -> Bool {
  seen.is_replanted and seen.planted > (visit.row_last_charted else 0)
}

spec fn notes_regrafting(seen: Sighting, visit: Visit) -> Bool {
  seen.regrafted is some(year) and year > (visit.row_last_charted else 0)
}

pub spec fn Tree.is_as_seen(self, seen: Sighting) -> Bool {
  @graft.variety.key == seen.variety.key
    and @rootstock.key == seen.rootstock.key
    and @planted == seen.planted
}

// Every tree that the spot has had, oldest first.
spec fn Spot.trees(self) -> [Tree] {
  @former.map(each => each.tree) + if @standing is some(tree) { [tree] } else { [] }
}

pub spec fn Spot.doubts(self) -> Int { @trees().count(tree => tree.doubt is not none) }

pub proof fn doubts_match_fates(spot: Spot) {
  claim spot.doubts() == spot.former.count(each => each.fate is :unresolved)

  doubts_match_fates_up_to(spot, spot.former.size)
}

proof fn doubts_match_fates_up_to(spot: Spot, end: Int) {
  require 0 <= end <= spot.former.size
  claim spot.trees()[..min(end + 1, spot.trees().size)].count(tree => tree.doubt is not none)
    == spot.former[..end].count(each => each.fate is :unresolved)

  if end > 0 { doubts_match_fates_up_to(spot, end - 1) }
}

// One of the spot's trees was planted as a replacement in that year.
spec fn Spot.knows_replanting(self, year: Year) -> Bool {
  any tree in @trees() { tree.is_replacement and tree.planted == year }
}

// One of the spot's trees was regrafted in that year.
spec fn Spot.knows_regraft(self, year: Year) -> Bool {
  any tree in @trees() {
    any graft in tree.earlier_grafts + [tree.graft] { graft.is_regraft and graft.year == year }
  }
}

// One of the spot's trees has that rootstock and planting year, and has borne that variety.
pub spec fn Spot.remembers(self, seen: Sighting) -> Bool {
  opaque

  claim if @standing is some(tree) and tree.is_as_seen(seen) { result }

  any tree in @trees() {
    tree.rootstock.key == seen.rootstock.key
      and tree.planted == seen.planted
      and any graft in tree.earlier_grafts + [tree.graft] { graft.variety.key == seen.variety.key }
  }
}

pub spec fn Spot.remembers_all_of(self, before: Spot) -> Bool {
  every seen: Sighting {
    if before.remembers(seen) { @remembers(seen) }
  }
}

// `later` is the same tree as `earlier`, with all of its grafts and any doubt about it.
spec fn continues(earlier: Tree, later: Tree) -> Bool {
  later.rootstock == earlier.rootstock
    and later.planted == earlier.planted
    and later.is_replacement == earlier.is_replacement
    and later.doubt == earlier.doubt
    and (later == earlier or later.earlier_grafts == earlier.earlier_grafts + [earlier.graft])
}

// The standing tree, if there was one, has joined the former ones with this fate and season.
pub spec fn has_ended(before: Spot, after: Spot, fate: Fate, season: Year) -> Bool {
  if before.standing is some(tree) {
    after.former == before.former + [FormerTree { tree, fate, season }]
  } else {
    after.former == before.former
  }
}

// Records that a chart shows a tree here.
pub fn Spot.observe(edit self, seen: Sighting, visit: Visit) {
  spec before = old self
  spec is_replanted = notes_replanting(seen, visit)
  spec is_regrafted = notes_regrafting(seen, visit) and not is_replanted

  // A replacement starts over, and the old tree joins the former ones.
  claim if is_replanted {
    succeeds
      and @standing is some(new)
      and new.is_replacement
      and new.planted == seen.planted
      and new.rootstock == seen.rootstock
      and new.earlier_grafts.is_empty()
      and new.doubt is none
      and @trees() == before.trees() + [new]
      and has_ended(before, self, :replaced, visit.season)
  }

  // A regraft adds one graft to the same tree.
  claim if succeeds and is_regrafted and before.standing is some(was) {
    @former == before.former
      and @standing is some(now)
      and continues(was, now)
      and now.earlier_grafts == was.earlier_grafts + [was.graft]
      and now.graft.is_regraft
      and seen.regrafted == now.graft.year
  }

  // With no new note, a change of variety is flagged, and a line that matches changes nothing.
  claim if succeeds and not is_replanted and not is_regrafted and before.standing is some(was) {
    if seen.variety.key == was.graft.variety.key
        and seen.rootstock.key == was.rootstock.key
        and seen.planted == was.planted {
      identical(self, before)
    } else {
      @standing is some(now)
        and now.doubt == Doubt { file: visit.file, at: seen.at, season: visit.season }
        and now.earlier_grafts.is_empty()
        and @trees() == before.trees() + [now]
        and has_ended(before, self, :unresolved, visit.season)
    }
  }

  // On bare ground, an old tree is refused. A new one inherits nothing, and is a replacement just
  // if its line says so or the spot has had a tree since it was last grubbed.
  claim if before.standing is none {
    if seen.planted <= (visit.row_last_charted else 0) {
      fails Conflict.old_tree_on_bare_ground
    } else {
      succeeds
        and @former == before.former
        and @standing is some(new)
        and new.is_replacement == (seen.is_replanted or not before.is_fresh)
        and new.earlier_grafts.is_empty()
        and new.doubt is none
    }
  }

  // Where a tree stands and isn't replaced, these are the only reasons to refuse a line.
  claim if not is_replanted and before.standing is some(was) {
    fails
      == ((seen.is_replanted and not before.knows_replanting(seen.planted))
        or (not is_regrafted and seen.regrafted is some(year) and not before.knows_regraft(year))
        or (is_regrafted
          and (seen.rootstock.key != was.rootstock.key or seen.planted != was.planted)))
  }

  // A new tree's history begins with the line's regraft if it has one, or else with its planting.
  claim if @trees().size > before.trees().size {
    @standing is some(new)
      and new.graft.year == (seen.regrafted else seen.planted)
      and new.graft.is_regraft == (seen.regrafted is not none)
  }

  // The record agrees with the chart, and never loses or rewrites a tree.
  claim if succeeds { @standing is some(now) and now.is_as_seen(seen) }
  claim @trees().size >= before.trees().size
  claim every index, was in before.trees() { continues(was, @trees()[index]) }
  claim before.former.is_prefix_of(@former)
  claim @remembers_all_of(before) and (fails or @remembers(seen))
  claim if fails { identical(self, before) }

  some(tree) = @standing else {
    // An old tree can't appear on bare ground. The chart must have shifted it.
    if not visit.is_news(seen.planted) { fail Conflict.old_tree_on_bare_ground }
    @standing = Tree { ..tree_of(seen), is_replacement: seen.is_replanted or not @is_fresh }
    @is_fresh = false
    return
  }

  match judge(tree, @former, seen, visit) {
    :unchanged => {}
    :regrafted => {
      earlier_grafts = tree.earlier_grafts + [tree.graft]
      @standing = Tree { ..tree, graft: graft_of(seen), earlier_grafts }
    }
    :replaced => {
      end_tree(edit @standing, edit @former, :replaced, visit.season)
      @standing = tree_of(seen)
    }
    :unresolved => {
      end_tree(edit @standing, edit @former, :unresolved, visit.season)
      doubt = Doubt { file: visit.file, at: seen.at, season: visit.season }
      @standing = Tree { ..tree_of(seen), doubt }
    }
  }
}

// Records that a chart shows no tree here.
pub fn Spot.clear(edit self, season: Year) {
  claim @standing is none and @trees() == (old self).trees()
  claim has_ended(old self, self, :removed, season) and @is_fresh == old @is_fresh
  claim @remembers_all_of(old self)

  end_tree(edit @standing, edit @former, :removed, season)
}

// Records that the ground was grubbed in `year`, whether or not a tree stood here.
pub fn Spot.grub(edit self, year: Year, season: Year) {
  claim @standing is none and @trees() == (old self).trees()
  claim has_ended(old self, self, :grubbed(year), season) and @is_fresh
  claim @remembers_all_of(old self)

  end_tree(edit @standing, edit @former, :grubbed(year), season)
  @is_fresh = true
}

// A claim can't make a call that edits, so the claims about rows name `observe` through this. It's
// none if the line is refused.
pub fn Spot.observed(self, seen: Sighting, visit: Visit) -> Spot? {
  var after = copy self
  after.observe(seen, visit) catch _ { return none }
  after
}

// This takes a Spot's fields, since the Spot's claims don't hold until the next tree is in place.
fn end_tree(edit standing: Tree?, edit former: List<FormerTree>, fate: Fate, season: Year) {
  if standing.take() is some(tree) { former.push(FormerTree { tree, fate, season }) }
}
