// Works out how far along a row each tree, empty spot and gap lies.
import ./sighting { Sighting, Year }
import ./source { Location }

// Exact, so that a spot has the same position in every chart however its row's gaps are divided.
pub type Distance = Decimal(3)

pub type Unit = m | ft

pub type Mark = tree(Sighting) | empty | gap(Distance)

// `spacing` is the one in force here, which a gap makes no use of.
pub data Stop { position: Distance, spacing: Distance, mark: Mark }

// It takes in its start and stops just short of its end, if it has one.
pub data Stretch { start: Distance, end: Distance? }

pub spec fn is_within(position: Distance, stretch: Stretch) -> Bool {
  position >= stretch.start and if stretch.end is some(end) { position < end } else { true }
}

fn Stretch.covers(self, position: Distance) -> Bool {
  claim result == is_within(position, self)

  @start <= position and not (@end is some(end) and end <= position)
}

// A chart's line that says that every tree in the stretch was pulled out that year.
pub data Grubbing { at: Location, year: Year, stretch: Stretch }

// A walk along one row. Its length is where the next mark would go, and its spacing is the ground
// that the next spot would take.
pub type Walk {
  pub readonly first_spacing: Distance,
  pub readonly spacing: Distance,
  pub readonly stops: List<Stop> = [],
  pub readonly grubbings: List<Grubbing> = [],
  pub readonly length: Distance = 0,
}
  claim @first_spacing > 0 and @spacing > 0 and @length.units == ground(@stops)
  claim every stop in @stops { stop.spacing > 0 }
  // A position depends only on the ground before it, and not on what grows there.
  claim every index, stop in @stops { stop.position.units == ground(@stops[..index]) }
  // A spot has a whole spacing before the row ends, and the last one has no more.
  claim every stop in @stops {
    stop.mark is :gap(_) or stop.position.units + stop.spacing.units <= @length.units
  }
  claim if @stops.last() is some(end) and end.mark is not :gap(_) {
    end.position.units + end.spacing.units == @length.units
  }
  // No two marks share a position.
  claim every stop in @stops { stop.position < @length }
  claim every later in 0..@stops.size {
    every earlier in 0..later { @stops[earlier].position < @stops[later].position }
  }
  // The stretches are in walking order. Each has some ground, and no two share any.
  claim every each in @grubbings {
    each.stretch.start <= @length and is_within(each.stretch.start, each.stretch)
  }
  claim every later in 0..@grubbings.size {
    every earlier in 0..later {
      @grubbings[earlier].stretch.end is some(end) and end <= @grubbings[later].stretch.start
    }
  }
  // No tree in a stretch was planted before it was grubbed.
  claim every stop in @stops {
    every each in @grubbings { not predates(stop.mark, stop.position, each) }
  }

spec fn predates(mark: Mark, position: Distance, grubbing: Grubbing) -> Bool {
  mark is :tree(seen) and is_within(position, grubbing.stretch) and seen.planted < grubbing.year
}

// A tree and an empty spot each take one spacing, and a gap takes its stated length.
spec fn ground(stops: [Stop]) -> Int {
  stops.sum(stop => if stop.mark is :gap(length) { length.units } else { stop.spacing.units })
}

pub spec fn has_tree_at(stops: [Stop], position: Distance) -> Bool {
  any stop in stops { stop.position == position and stop.mark is :tree(_) }
}

pub data TooLong {}

// The ways that a line can contradict a stretch.
pub type Clash = ends_too_soon(end: Distance) | inside(Grubbing) | older_than(Grubbing)

pub fn Walk.new(spacing: Distance) -> Walk {
  require spacing > 0

  Walk { first_spacing: spacing, spacing }
}

// Sets the ground that each later spot takes.
pub fn Walk.set_spacing(edit self, spacing: Distance) {
  require spacing > 0
  claim identical(self, Walk { ..old self, spacing })

  @spacing = spacing
}

pub fn Walk.add(edit self, mark: Mark) {
  require if mark is :gap(length) { length > 0 } else { true }
  claim if succeeds {
    @stops == old @stops + [Stop { position: old @length, spacing: old @spacing, mark }]
  }

  claim @spacing == old @spacing and @first_spacing == old @first_spacing
  claim @grubbings == old @grubbings
  claim (fails Clash) == any each in old @grubbings { predates(mark, old @length, each) }

  if mark is :tree(seen) and @grubbing_at(@length) is some(above) and seen.planted < above.year {
    fail Clash.older_than(above)
  }

  width = match mark {
    :tree(_) | :empty => @spacing
    :gap(length) => length
  }

  end = @length.checked_add(width) else fail TooLong {}
  @stops.push(Stop { position: @length, spacing: @spacing, mark })
  @length = end
}

// Begins a grubbed stretch where the next mark would go.
pub fn Walk.grub(edit self, at: Location, year: Year, end: Distance?) {
  claim identical(self, Walk { ..old self, grubbings: @grubbings })
  claim if succeeds {
    @grubbings == old @grubbings + [Grubbing { at, year, stretch: Stretch { start: @length, end } }]
  }

  claim fails
    == ((end is some(stated) and stated <= @length)
      or any each in old @grubbings { is_within(@length, each.stretch) })

  if end is some(stated) and stated <= @length { fail Clash.ends_too_soon(stated) }
  if @grubbing_at(@length) is some(above) { fail Clash.inside(above) }
  @grubbings.push(Grubbing { at, year, stretch: Stretch { start: @length, end } })
}

// The one whose stretch has this position, if any does.
pub fn Walk.grubbing_at(self, position: Distance) -> Grubbing? {
  claim if result is some(found) { @grubbings.has(found) and is_within(position, found.stretch) }
  claim every each in @grubbings {
    if is_within(position, each.stretch) { result == each }
  }

  begun = @grubbings.partition_point(each => each.stretch.start <= position)
  last = try @grubbings[..begun].last()
  if last.stretch.covers(position) { last } else { none }
}

// The spacing of the row's last tree or empty spot, or the one that it began with if it has none.
fn Walk.last_spacing(self) -> Distance {
  claim if @stops.all(stop => stop.mark is :gap(_)) { result == @first_spacing }
  claim every index, stop in @stops {
    if stop.mark is not :gap(_)
        and every later in index + 1..@stops.size { @stops[later].mark is :gap(_) } {
      result == stop.spacing
    }
  }

  @stops.last_where(stop => stop.mark is not :gap(_))?.spacing else @first_spacing
}

// Whether a row that was once walked as `earlier` has lost ground, as when a line is deleted.
pub fn Walk.is_shorter_than(self, earlier: Walk) -> Bool {
  claim if @last_spacing() == earlier.last_spacing() { result == (@length < earlier.length) }

  // A row that stops short of a spot that it used to have is shorter.
  claim if any stop in earlier.stops { stop.mark is not :gap(_) and stop.position >= @length } {
    result
  }

  // A row that still has its last spot isn't shorter, whatever its spacing is now.
  claim if earlier.stops.last() is some(end) and end.mark is not :gap(_) {
    if any stop in @stops { stop.mark is not :gap(_) and stop.position >= end.position } {
      not result
    }
  }

  // A length takes in one spacing beyond the last spot, so a closer spacing alone would shrink it.
  @length < earlier.length and @length - @last_spacing() < earlier.length - earlier.last_spacing()
}

// Takes only plain decimals, and not the signs and exponents that `Distance.read` allows.
pub fn parse_position(text: Str) -> Distance? {
  if not text.bytes.all(byte => byte.is_digit() or byte == '.') { return none }
  Distance.read(text)
}

pub fn parse_length(text: Str) -> Distance? {
  claim if result is some(length) { length > 0 }

  length = try parse_position(text)
  if length > 0 { length } else { none }
}

pub fn show(distance: Distance) -> Text { distance.text().without_trailing_zeros() }

// A length with its unit, as in "6.5 m".
pub fn measure(distance: Distance, unit: Unit) -> Text { "{show(distance)} {unit}" }
