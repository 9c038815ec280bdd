// One row's record, and how the row's lines in a later chart bring it up to date. A spot is known
// by its position.
import ./chart { Chart }
import ./layout { Distance, Grubbing, Stop, Stretch, Unit, Walk, has_tree_at, is_within, measure }
import ./names { Name }
import ./sighting { Sighting, Year }
import ./source { Mistake }
import ./spot { Conflict, Spot, Visit, has_ended }

type Spots = Map<Distance, Spot>

// What each `grubbed` line said, in all of a row's charts so far.
type Grubbed = Set<(Year, Stretch)>

// The same for each `renamed` note: its year, and its old name's key.
type Renamings = Set<(Year, Text)>

// `season` and `walk` are from the latest chart that has this row.
pub data Row {
  name: Name,
  season: Year,
  walk: Walk,
  spots: Spots = Map(),
  grubbed: Grubbed = Set(),
  renamings: Renamings = Set(),
}

// Rows are keyed by their latest names' keys, in the order that they were first charted.
pub type Rows = Map<Text, Row>

pub fn Row.update(edit self, charted: chart.Row, visit: Visit, unit: Unit) {
  spec before = old @spots
  spec stops = charted.walk.stops

  claim if succeeds { starts_over(before, @spots, charted.walk, visit) }
  claim if succeeds { judges_the_rest(before, @spots, charted.walk, visit) }
  claim if succeeds { adds_grubbings(old @grubbed, @grubbed, charted.walk) }
  claim if succeeds { adds_renaming(old @renamings, @renamings, charted) }
  claim if succeeds {
    @walk == charted.walk and @season == visit.season and @stands_as_charted()
  }

  claim if succeeds { forgets_nothing(before, @spots) }

  // A row is refused just if it has a false copy or is cut short, or a line outside the new
  // stretches is refused at its own spot.
  claim fails
    == (has_false_copy(old @grubbed, charted.walk, visit)
      or is_cut_short(old @walk, charted.walk, visit)
      or any stop in stops {
        stop.mark is :tree(seen)
          and not is_newly_grubbed(stop.position, charted.walk, visit)
          and spot_at(before, stop.position).observed(seen, visit) is none
      })

  // A tree that was already planted never turns up where no tree stood.
  claim if succeeds {
    every stop in stops {
      if stop.mark is :tree(seen) and seen.planted <= (visit.row_last_charted else 0) {
        spot_at(before, stop.position).standing is not none
      }
    }
  }

  @check_copies(charted.walk, visit, unit)
  is_grubbed_to_end =
    charted.walk.grubbings.any(each => each.stretch.end is none and visit.is_news(each.year))

  // Deleting a dead tree's line would move every tree after it, and leave the row short.
  if not is_grubbed_to_end and charted.walk.is_shorter_than(@walk) {
    message = "row {@name.text} is {measure(charted.walk.length, unit)} long here, but was "
      + "{measure(@walk.length, unit)} in {@season}. Write 'empty' where a tree was removed, "
      + "and keep the gaps, so that the other trees keep their positions"
    fail Mistake { at: charted.at, message }
  }

  grub_stretches(edit @spots, charted.walk, visit)
  spec bared = @spots
  @record_trees(charted.walk, visit, unit)

  // Recording a tree on fresh ground, or the lack of one, adds no former tree.
  prove every position: Distance {
    if spot_at(bared, position).is_fresh {
      spot_at(@spots, position).former == spot_at(bared, position).former
        and (spot_at(@spots, position).is_fresh or has_tree_at(stops, position))
    }
  }

  remember_grubbings(edit @grubbed, charted.walk)
  if charted.note is :renamed(note) { @renamings.add((note.year, note.from.key)) }
}

// A `grubbed` line that's no newer than the row's previous chart can only have been copied forward.
fn Row.check_copies(self, walk: Walk, visit: Visit, unit: Unit) {
  claim fails == has_false_copy(@grubbed, walk, visit)

  for each in walk.grubbings {
    if visit.is_news(each.year) or @grubbed.has((each.year, each.stretch)) { continue }
    end = each.stretch.end.map(end => "to {measure(end, unit)}") else "on"
    message = "row {@name.text}: the charts up to {@season} don't have a grubbing in {each.year} "
      + "from {measure(each.stretch.start, unit)} {end}. If this is a copy, check its year "
      + "and the lines above it. Otherwise add it to the chart that first shows the work, or date "
      + "it after {@season}"
    fail Mistake { at: each.at, message }
  }
}

// Grubs each spot that's in the stretch of a new line.
fn grub_stretches(edit spots: Spots, walk: Walk, visit: Visit) {
  spec before = old spots

  claim every position: Distance {
    is_grubbed_at(position, spot_at(before, position), spot_at(spots, position), walk, visit)
  }

  if not walk.grubbings.any(each => visit.is_news(each.year)) { return }
  for position, edit each in spots {
    invariant every other: Distance {
      if _rest.has(other) {
        spot_at(spots, other) == spot_at(before, other)
      } else {
        is_grubbed_at(other, spot_at(before, other), spot_at(spots, other), walk, visit)
      }
    }

    if walk.grubbing_at(position) is some(grubbing) and visit.is_news(grubbing.year) {
      each.grub(grubbing.year, visit.season)
    }
  }
}

// Applies each tree's line to its spot, and clears the other spots.
fn Row.record_trees(edit self, walk: Walk, visit: Visit, unit: Unit) {
  spec before = old @spots
  spec stops = walk.stops

  claim identical(@grubbed, old @grubbed) and identical(@renamings, old @renamings)
  claim if succeeds { applies_trees(before, @spots, stops, visit) }
  claim if succeeds { clears_the_rest(before, @spots, stops, visit.season) }
  claim if succeeds { plants_afresh(before, @spots, stops) }
  claim if succeeds {
    @walk == walk and @season == visit.season and @stands_as_charted()
  }

  claim if succeeds { forgets_nothing(before, @spots) }
  claim fails == any stop in stops {
    stop.mark is :tree(seen) and spot_at(before, stop.position).observed(seen, visit) is none
  }

  var has_tree = Set<Distance>()
  for index, stop in walk.stops {
    invariant every position: Distance {
      has_tree.has(position) == has_tree_at(stops[..index], position)
    }

    invariant every position: Distance {
      has_tree.has(position) or identical(spot_at(@spots, position), spot_at(before, position))
    }

    invariant applies_trees(before, @spots, stops[..index], visit)
    invariant plants_afresh(before, @spots, stops[..index])

    :tree(seen) = stop.mark else continue
    prove not has_tree.has(stop.position)
    has_tree.add(stop.position)
    @spots.get_or_insert(stop.position, Spot()).observe(seen, visit) catch conflict {
      place = "row {@name.text} at {measure(stop.position, unit)}"
      fail Mistake { at: seen.at, message: "{place}: {explain(conflict, @season)}" }
    }

    prove spot_at(before, stop.position).observed(seen, visit) == spot_at(@spots, stop.position)
  }

  spec observed = @spots
  for position, edit each in @spots {
    invariant every other: Distance {
      if _rest.has(other) or has_tree.has(other) {
        spot_at(@spots, other) == spot_at(observed, other)
      } else {
        is_cleared(spot_at(observed, other), spot_at(@spots, other), visit.season)
      }
    }

    if not has_tree.has(position) { each.clear(visit.season) }
  }

  @season = visit.season
  @walk = walk
}

fn explain(conflict: Conflict, row_last_charted: Year) -> Text {
  match conflict {
    :old_tree_on_bare_ground => "the {row_last_charted} chart has no tree here. A new tree needs a "
      + "year after {row_last_charted}. If this is an old one, check the spacing, gaps and empty "
      + "spots before it"
    :note_too_late => "the charts up to {row_last_charted} don't have this note. Add it to the one "
      + "that first shows the work, or date it after {row_last_charted}"
    :regraft_changes_base => "a regrafted tree keeps its rootstock and planting year, but these "
      + "differ from the {row_last_charted} chart's. If it's a new tree, write 'replanted'"
  }
}

fn remember_grubbings(edit grubbed: Grubbed, walk: Walk) {
  claim adds_grubbings(old grubbed, grubbed, walk)

  for each in walk.grubbings { grubbed.add((each.year, each.stretch)) }
}

// The rest of this file defines the terms that claims use, and none of it runs.

// A position that has never had a tree has a blank spot.
pub spec fn spot_at(spots: Spots, position: Distance) -> Spot { spots.get(position) else Spot() }

// The trees that stand in the row are just those that its walk has, each at its own position.
pub spec fn Row.stands_as_charted(self) -> Bool {
  shows_each = every stop in @walk.stops {
    if stop.mark is :tree(seen) {
      spot_at(@spots, stop.position).standing is some(tree) and tree.is_as_seen(seen)
    }
  }

  shows_each and every position: Distance {
    spot_at(@spots, position).standing is none or has_tree_at(@walk.stops, position)
  }
}

// The row has been brought up to date with what `next` says of it. Its notes were judged by when
// this row was last charted, which may be several charts ago.
pub spec fn is_updated(before: Row?, after: Row?, charted: chart.Row, next: Chart) -> Bool {
  opaque

  visit = Visit { file: next.file, season: next.season, row_last_charted: before?.season }
  spots = before?.spots else Map()
  grubbed = before?.grubbed else Set()
  after is some(row)
    and row.walk == charted.walk
    and row.season == next.season
    and not (before is some(was) and is_cut_short(was.walk, charted.walk, visit))
    and not has_false_copy(grubbed, charted.walk, visit)
    and adds_grubbings(grubbed, row.grubbed, charted.walk)
    and adds_renaming(before?.renamings else Set(), row.renamings, charted)
    and row.stands_as_charted()
    and forgets_nothing(spots, row.spots)
    and starts_over(spots, row.spots, charted.walk, visit)
    and judges_the_rest(spots, row.spots, charted.walk, visit)
}

spec fn forgets_nothing(before: Spots, after: Spots) -> Bool {
  every position: Distance {
    spot_at(after, position).remembers_all_of(spot_at(before, position))
  }
}

spec fn adds_grubbings(before: Grubbed, after: Grubbed, walk: Walk) -> Bool {
  every year: Year, stretch: Stretch {
    after.has((year, stretch)) == (before.has((year, stretch)) or has_grubbing(walk, year, stretch))
  }
}

pub spec fn has_grubbing(walk: Walk, year: Year, stretch: Stretch) -> Bool {
  any each in walk.grubbings { each.year == year and each.stretch == stretch }
}

spec fn adds_renaming(before: Renamings, after: Renamings, charted: chart.Row) -> Bool {
  every year: Year, old_key: Text {
    after.has((year, old_key))
      == (before.has((year, old_key)) or has_renaming(charted, year, old_key))
  }
}

pub spec fn has_renaming(charted: chart.Row, year: Year, old_key: Text) -> Bool {
  charted.note is :renamed(note) and note.year == year and note.from.key == old_key
}

// An old line has a year and stretch that no earlier chart gave in this row.
spec fn has_false_copy(grubbed: Grubbed, walk: Walk, visit: Visit) -> Bool {
  any each in walk.grubbings {
    not is_new(each, visit) and not grubbed.has((each.year, each.stretch))
  }
}

// The row has got shorter, and hasn't been newly grubbed to its end.
spec fn is_cut_short(earlier: Walk, walk: Walk, visit: Visit) -> Bool {
  walk.is_shorter_than(earlier)
    and not any each in walk.grubbings { is_new(each, visit) and each.stretch.end is none }
}

// The line is dated after the row's previous chart.
spec fn is_new(grubbing: Grubbing, visit: Visit) -> Bool {
  grubbing.year > (visit.row_last_charted else 0)
}

spec fn is_newly_grubbed(position: Distance, walk: Walk, visit: Visit) -> Bool {
  any each in walk.grubbings { is_new(each, visit) and is_within(position, each.stretch) }
}

// In each new stretch, every tree that stood is on record as grubbed. One that stands there now is
// no older than the stretch, and has only what its own line gives it.
spec fn starts_over(before: Spots, after: Spots, walk: Walk, visit: Visit) -> Bool {
  every each in walk.grubbings {
    if is_new(each, visit) {
      ends_each = every position: Distance {
        if is_within(position, each.stretch) {
          now = spot_at(after, position)
          has_ended(spot_at(before, position), now, :grubbed(each.year), visit.season)
            and (now.is_fresh or has_tree_at(walk.stops, position))
        }
      }

      ends_each and every stop in walk.stops {
        if stop.mark is :tree(seen) and is_within(stop.position, each.stretch) {
          seen.planted >= each.year and has_only(spot_at(after, stop.position), seen)
        }
      }
    }
  }
}

// The spot has been grubbed if it's in a new stretch, and otherwise left alone.
spec fn is_grubbed_at(
  position: Distance,
  before: Spot,
  after: Spot,
  walk: Walk,
  visit: Visit,
) -> Bool {
  (is_newly_grubbed(position, walk, visit) or after == before)
    and after.remembers_all_of(before)
    and every each in walk.grubbings {
      if is_new(each, visit) and is_within(position, each.stretch) {
        after.is_fresh and has_ended(before, after, :grubbed(each.year), visit.season)
      }
    }
}

// A tree on fresh ground has only what its own line gives it, and ends no other.
spec fn plants_afresh(before: Spots, after: Spots, stops: [Stop]) -> Bool {
  every stop in stops {
    if stop.mark is :tree(seen) and spot_at(before, stop.position).is_fresh {
      now = spot_at(after, stop.position)
      now.former == spot_at(before, stop.position).former and has_only(now, seen)
    }
  }
}

// The standing tree is the line's, and has inherited nothing.
spec fn has_only(now: Spot, seen: Sighting) -> Bool {
  now.standing is some(new)
    and new.is_as_seen(seen)
    and new.is_replacement == seen.is_replanted
    and new.earlier_grafts.is_empty()
    and new.doubt is none
}

// Everywhere else, even in the stretch of a copied line, it's as if nothing had been grubbed.
spec fn judges_the_rest(before: Spots, after: Spots, walk: Walk, visit: Visit) -> Bool {
  applies_each = every stop in walk.stops {
    if stop.mark is :tree(seen) and not is_newly_grubbed(stop.position, walk, visit) {
      spot_at(before, stop.position).observed(seen, visit) == spot_at(after, stop.position)
    }
  }

  applies_each and every position: Distance {
    if not has_tree_at(walk.stops, position) and not is_newly_grubbed(position, walk, visit) {
      is_cleared(spot_at(before, position), spot_at(after, position), visit.season)
    }
  }
}

// Each tree's line has been applied to the spot at the same position, and to no other.
spec fn applies_trees(before: Spots, after: Spots, stops: [Stop], visit: Visit) -> Bool {
  every stop in stops {
    if stop.mark is :tree(seen) {
      spot_at(before, stop.position).observed(seen, visit) == spot_at(after, stop.position)
    }
  }
}

// Wherever the chart has an empty spot, a gap or no stop at all, the spot has been cleared.
spec fn clears_the_rest(before: Spots, after: Spots, stops: [Stop], season: Year) -> Bool {
  every position: Distance {
    if not has_tree_at(stops, position) {
      is_cleared(spot_at(before, position), spot_at(after, position), season)
    }
  }
}

spec fn is_cleared(before: Spot, after: Spot, season: Year) -> Bool {
  after.standing is none
    and has_ended(before, after, :removed, season)
    and after.is_fresh == before.is_fresh
}
