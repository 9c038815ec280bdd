import ./names { Name }
import ./source { Location }

fn gala() -> Mark {
  at = Location { line: 1, column: 1 }
  :tree(Sighting { at, variety: Name("Gala"), rootstock: Name("M9"), planted: 2015 })
}

fn positions(spacing: Distance, marks: [Mark]) -> Text {
  var walk = Walk(spacing)
  for mark in marks { walk.add(mark) }
  walk.stops.map(stop => show(stop.position)).join(" ")
}

test "a gap adds its length to the usual spacing" {
  expect positions(4, [gala(), gala(), :gap(6.5), gala(), :empty, gala()]) == "0 4 8 14.5 18.5 22.5"
  expect positions(0.1, [:gap(0.2), gala(), gala()]) == "0 0.2 0.3"
}

test "taking a tree out leaves its neighbors where they were" {
  middle = each(gala(), Mark.empty, Mark.gap(10))
  expect positions(10, [gala(), middle, gala()]) == "0 10 20"
}

test "a row that's too long to measure is refused" {
  expect positions(9_000_000_000_000_000, [gala(), gala()]) fails TooLong {}
}

test "a length is a plain decimal above zero, and is never rounded" {
  expect parse_length("6.125") == 6.125
  expect parse_length(each("0", "-4", "+4", "1e3", "4m", "4,5", "1.2345", ".", "1.2.3")) is none
}
