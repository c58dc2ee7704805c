// Terms that only the proofs of the choice use.
part of matching

spec fn is_as_cheap(best: Maple?, other: Maple) -> Bool {
  best is some(maple) and (maple.loss(), maple.volume()) <= (other.loss(), other.volume())
}

spec fn of_tree(sources: [Source], tree: Int) -> [Source] {
  claim if is_cheapest_first(sources) { is_cheapest_first(result) }
  claim every source: Source {
    result.has(source) == (sources.has(source) and source.first.tree == tree)
  }

  sources.filter(source => source.first.tree == tree)
}

// True if `trees` has just these sources, each under its own tree.
spec fn are_grouped(
  trees: Map<Size, Choices>,
  backs: [Source],
  sides: [Source],
  necks: [Source],
) -> Bool {
  every tree: Size {
    (trees.get(tree)?.backs else []) == of_tree(backs, tree)
      and (trees.get(tree)?.sides else []) == of_tree(sides, tree)
      and (trees.get(tree)?.necks else []) == of_tree(necks, tree)
  }
}

spec fn Source.least_flame(self) -> Int { min(@first.grain.flame, @second.grain.flame) }

spec fn Source.fewest_lines(self) -> Int {
  min(@first.grain.lines_per_cm, @second.grain.lines_per_cm)
}

spec fn Maple.least_flame(self) -> Int {
  min(@back.least_flame(), min(@sides.least_flame(), @neck.least_flame()))
}

spec fn Maple.fewest_lines(self) -> Int {
  min(@back.fewest_lines(), min(@sides.fewest_lines(), @neck.fewest_lines()))
}
