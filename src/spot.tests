import ./words { Words }

// Applies one line for each season from 2021 on.
fn after(lines: [Str]) -> Spot {
  var spot = Spot {}, row_last_charted: Year? = none
  for index, line in lines {
    season = Year(2021 + index)
    if line == "empty" {
      spot.clear(season)
    } else if line == "grubbed" {
      spot.grub(season, season)
    } else {
      var words = Words(line, 1)
      seen = sighting.read_sighting(edit words, words.location(), season)
      spot.observe(seen, Visit { file: "test", season, row_last_charted })
    }

    row_last_charted = season
  }

  spot
}

fn describe(tree: Tree) -> Text {
  grafts = (tree.earlier_grafts + [tree.graft]).map(graft => "{graft.variety.text} {graft.year}")
  var text = "{tree.rootstock.text} {tree.planted}: {grafts.join(", ")}"
  if tree.is_replacement { text += " (new)" }
  if tree.doubt is some(doubt) { text += " (doubt {doubt.season})" }
  text
}

// The history of a spot that has an old Gala in 2021, and then these lines.
fn gala_then(lines: [Str]) -> Text {
  first: List<Str> = ["Gala on M9 planted 2015"]
  spot = after(first + lines)
  former = spot.former.map(each => "{describe(each.tree)} {each.fate} {each.season}; ")
  former.join("") + (spot.standing.map(describe) else "empty")
}

test "a tree that's charted again is the same tree" {
  expect gala_then(["gala on m9 planted 2015"]) == "M9 2015: Gala 2015"
}

test "a regrafted tree keeps its rootstock, its year and its grafts" {
  expect gala_then([
    "Fuji on M9 planted 2015 regrafted 2022",
    "Fuji on M9 planted 2015 regrafted 2023",
  ]) == "M9 2015: Gala 2015, Fuji 2022, Fuji 2023"
}

test "a replacement starts over, even if it's the same kind" {
  expect gala_then(["Gala on M9 replanted 2022"])
    == "M9 2015: Gala 2015 replaced 2022; M9 2022: Gala 2022 (new)"
  expect gala_then(["Fuji on G41 replanted 2022 regrafted 2022"])
    == "M9 2015: Gala 2015 replaced 2022; G41 2022: Fuji 2022 (new)"
}

test "a tree after an empty season is a replacement" {
  expect gala_then(["empty", "empty", "Fuji on M9 planted 2024"])
    == "M9 2015: Gala 2015 removed 2022; M9 2024: Fuji 2024 (new)"
}

test "after grubbing, the first tree is a replacement only if its line says so" {
  grubbed = "M9 2015: Gala 2015 grubbed(2022) 2022; M9 2024: Fuji 2024"
  expect gala_then(["grubbed", "empty", "Fuji on M9 planted 2024"]) == grubbed
  expect gala_then(["grubbed", "empty", "Fuji on M9 replanted 2024"]) == "{grubbed} (new)"
  expect gala_then(["empty", "grubbed", "Fuji on M9 planted 2024"])
    == "M9 2015: Gala 2015 removed 2022; M9 2024: Fuji 2024"
  expect gala_then(["grubbed", "Cox on M9 planted 2023", "empty", "Fuji on M9 planted 2025"])
    .ends_with("Fuji 2025 (new)")
}

test "a note that's copied forward or dropped changes nothing" {
  noted = each("Fuji on M9 planted 2015 regrafted 2022", "Fuji on M9 replanted 2022")
  plain = noted.trim_suffix(" regrafted 2022").replace("replanted", "planted")
  expect gala_then([noted, noted, plain, noted]) == gala_then([noted])
}

test "a change with no note is unresolved, however likely one answer looks" {
  gala = "M9 2015: Gala 2015 unresolved 2022; "
  expect gala_then(["Fuji on M9 planted 2015"]) == gala + "M9 2015: Fuji 2015 (doubt 2022)"
  expect gala_then(["Fuji on G41 planted 2022"]) == gala + "G41 2022: Fuji 2022 (doubt 2022)"
  expect gala_then(["Gala on G41 planted 2015"]) == gala + "G41 2015: Gala 2015 (doubt 2022)"
  expect gala_then(["Gala on M9 planted 2022"]) == gala + "M9 2022: Gala 2022 (doubt 2022)"
}

test "an old note doesn't explain a new change" {
  noted = each("Fuji on M9 planted 2015 regrafted 2022", "Fuji on M9 replanted 2022")
  expect gala_then([noted, noted.replace("Fuji", "Envy")]).ends_with("(doubt 2023)")
}

test "an old note may come back after an unresolved line has left it out" {
  noted = each("Fuji on M9 planted 2015 regrafted 2022", "Fuji on M9 replanted 2022")
  restored = noted.replace("Fuji", "Envy")
  plain = restored.trim_suffix(" regrafted 2022").replace("replanted", "planted")
  expect gala_then([noted, plain, restored]) == gala_then([noted, plain])
}

test "the note of an earlier regraft is still on record after another" {
  first = "Fuji on M9 planted 2015 regrafted 2022"
  second = "Fuji on M9 planted 2015 regrafted 2023"
  expect gala_then([first, second, first]) == "M9 2015: Gala 2015, Fuji 2022, Fuji 2023"
}

test "a later regraft doesn't settle an earlier doubt" {
  expect gala_then(["Fuji on M9 planted 2015", "Envy on M9 planted 2015 regrafted 2023"])
    == "M9 2015: Gala 2015 unresolved 2022; M9 2015: Fuji 2015, Envy 2023 (doubt 2022)"
}

test "a line that contradicts the earlier charts is refused" {
  expect gala_then([
    "Fuji on {each("G41 planted 2015", "M9 planted 2022")} regrafted 2022",
  ]) fails Conflict.regraft_changes_base
  expect gala_then([
    "Fuji on M9 {each("replanted 2021", "planted 2015 regrafted 2021")}",
  ]) fails Conflict.note_too_late
  expect gala_then([
    "empty",
    "Gala on M9 planted {each(2015, 2022)}",
  ]) fails Conflict.old_tree_on_bare_ground
}
