// Counts trees by the variety that they now bear.
import ./spot { Tree }

// `unresolved` counts those of the trees that have a doubt.
pub data Total { variety: Text, trees: Int = 0, unresolved: Int = 0 }

// The map's keys are the varieties' keys. Each variety is spelled as its first tree has it.
pub fn by_variety(trees: [Tree]) -> Map<Text, Total> {
  claim every key: Text {
    (result.get(key)?.trees else 0) == trees.count(tree => tree.graft.variety.key == key)
  }

  claim every key: Text {
    (result.get(key)?.unresolved else 0)
      == trees.count(tree => tree.graft.variety.key == key and tree.doubt is not none)
  }

  claim every key, total in result {
    any tree in trees {
      tree.graft.variety.key == key and tree.graft.variety.text == total.variety
    }
  }

  claim result.values().sum(total => total.trees) == trees.size
  claim result.values().sum(total => total.unresolved)
    == trees.count(tree => tree.doubt is not none)

  var totals = Map<Text, Total>()
  for tree in trees {
    variety = tree.graft.variety
    edit total = totals.get_or_insert_by(variety.key, () => Total { variety: variety.text })
    total.trees += 1
    if tree.doubt is not none { total.unresolved += 1 }
  }

  totals
}
