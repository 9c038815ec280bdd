import ./names { Name }
import ./source { Location }
import ./spot { Doubt, Graft }

fn tree(variety: Str) -> Tree {
  graft = Graft { variety: Name(variety), year: 2015, is_regraft: false }
  Tree { rootstock: Name("M9"), planted: 2015, is_replacement: false, graft }
}

test "spellings count together, and an unresolved tree counts under its present variety" {
  doubt = Doubt { file: "test", at: Location { line: 1, column: 1 }, season: 2024 }
  trees = [tree("Gala"), Tree { ..tree("Fuji"), doubt }, tree("GALA"), tree("Fuji")]
  expect by_variety(trees).values()
    == [Total { variety: "Gala", trees: 2 }, Total { variety: "Fuji", trees: 2, unresolved: 1 }]
}
