import random
import ./wood { Flame, LinesPerCm }

fn single(
  index: Size,
  flame: Flame,
  lines_per_cm: LinesPerCm,
  tree: Size = 0,
  loss: Int = 0,
) -> Source {
  sample = Sample { index, tree, grain: Grain { angle: 0, lines_per_cm, flame } }
  Source { first: sample, second: sample, cost: Cost { loss, volume: 1 } }
}

fn matches(back: Source, sides: Source, neck: Source) -> Bool {
  Choices { backs: [back], sides: [sides], necks: [neck] }.best() is not none
}

test "each piece has to look like both of the others, and not only like the back" {
  expect matches(single(0, 3, 10), single(1, 4, 13), single(2, 3, 11))
  expect matches(single(0, 5, 40), single(1, 5, 40), single(2, 5, 40))
  expect not matches(single(0, 3, 10), single(1, 4, 10), single(2, 2, 10))
  expect not matches(single(0, 3, 10), single(1, 3, 12), single(2, 3, 8))
}

test "a piece isn't used for two parts" {
  expect not matches(single(0, 3, 10), single(1, 3, 10), single(1, 3, 10))
}

// Returns (loss, whether the trees are mixed, volume), or none if the three can't go together.
fn plain_rank(parts: [Source]) -> (Int, Bool, Int)? {
  for i, a in parts {
    for j, b in parts {
      for (x, y) in [(a.first, b.first), (a.first, b.second), (a.second, b.second)] {
        if i != j and x.index == y.index { return none }
        if (x.grain.flame - y.grain.flame).abs() > 1 { return none }
        if (x.grain.lines_per_cm - y.grain.lines_per_cm).abs() > 3 { return none }
      }
    }
  }

  trees = Set.of(parts.map(part => part.first.tree))
  (parts.sum(part => part.cost.loss), trees.size > 1, parts.sum(part => part.cost.volume))
}

fn draw_sources(edit rng: random.Rng, pieces: [Source]) -> List<Source> {
  List
    .filled_by(rng.below(8), _ => {
      (a, b) = (pieces[rng.below(pieces.size)], pieces[rng.below(pieces.size)])
      if a == b or a.first.tree != b.first.tree { return a }
      Source { first: a.first, second: b.first, cost: a.cost.plus(b.cost) }
    })
    .sorted_by(source => source.cost)
}

test "the choice is as good as the best of every three sources" {
  var rng = random.new(1644), found = 0
  for _ in 0..2000 {
    pieces = List.filled_by(10, index => Source {
      ..single(index, rng.below(3), 1 + rng.below(6), rng.below(3)),
      cost: Cost { loss: rng.below(3) / 2, volume: rng.below(6) },
    })

    backs = draw_sources(edit rng, pieces)
    sides = draw_sources(edit rng, pieces)
    necks = draw_sources(edit rng, pieces)
    ranks = backs.flat_map(a => sides.flat_map(b => necks.filter_map(c => plain_rank([a, b, c]))))
    best = Choices { backs, sides, necks }.best()
    expect (best is none) == ranks.is_empty()
    Maple { back, sides: ribs, neck } = best else continue
    expect plain_rank([back, ribs, neck]) == ranks.min()
    found += 1
  }

  expect found > 300
}
