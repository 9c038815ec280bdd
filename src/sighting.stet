// What one chart says about one tree:
//
//     tree VARIETY on ROOTSTOCK (planted | replanted) YEAR [regrafted YEAR]
import ./names { Name, read_name }
import ./source { Location, Mistake }
import ./words { Words }

pub type Year = Int where 1000 <= it <= 9999

// Notes have years, so one that's copied into the next season's chart isn't taken for new work.
pub data Sighting {
  at: Location,
  variety: Name,
  rootstock: Name,
  planted: Year,
  is_replanted: Bool = false,
  regrafted: Year? = none,
}

pub fn read_year(edit words: Words) -> Year {
  words.eat_as(text => if text.size == 4 { Year.of(try text.parse_digits(10)) } else { none })
    else fail words.expected("a year of four digits")
}

// Reads what follows the word "tree", which is at `at`.
pub fn read_sighting(edit words: Words, at: Location, season: Year) -> Sighting {
  // No work is dated after the chart that shows it, or a copy of its note would be taken for new
  // work.
  claim if succeeds {
    result.planted <= (result.regrafted else result.planted) <= season
  }

  variety = read_name(edit words, "a variety")
  if not words.eat("on") {
    fail words.expected("'on' (a name with spaces needs quotes)")
  }

  rootstock = read_name(edit words, "a rootstock")

  is_replanted = words.eat("replanted")
  if not is_replanted and not words.eat("planted") {
    fail words.expected("'planted' or 'replanted'")
  }

  planted = read_past_year(edit words, season)
  var regrafted: Year? = none
  if words.eat("regrafted") {
    year_at = words.location()
    year = read_past_year(edit words, season)
    if year < planted {
      fail Mistake { at: year_at, message: "{year} is before the tree was planted, in {planted}" }
    }

    regrafted = year
  }

  Sighting { at, variety, rootstock, planted, is_replanted, regrafted }
}

pub fn read_past_year(edit words: Words, season: Year) -> Year {
  at = words.location()
  year = read_year(edit words)
  if year > season {
    fail Mistake { at, message: "{year} is after this chart's season, {season}" }
  }

  year
}
