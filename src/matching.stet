// Chooses the maple for a set: a back, sides and a neck that look alike, at the least cost.
import ./wood { Grain, max_flame, max_lines_per_cm }

const flame_tolerance = 1
const lines_tolerance = 3

pub fn look_alike(a: Grain, b: Grain) -> Bool {
  claim result == ((a.flame - b.flame).abs() <= 1 and (a.lines_per_cm - b.lines_per_cm).abs() <= 3)

  (a.flame - b.flame).abs() <= flame_tolerance
    and (a.lines_per_cm - b.lines_per_cm).abs() <= lines_tolerance
}

// What using some wood costs the workshop. `loss` is what it takes from bigger instruments, and
// counts before `volume`.
pub data Cost { loss: Int, volume: Int }
pub Cost is Ordered

pub fn Cost.plus(self, other: Cost) -> Cost {
  Cost { loss: @loss + other.loss, volume: @volume + other.volume }
}

// What the choice needs to know of a piece. `index` and `tree` only have to tell them apart.
pub data Sample { index: Size, tree: Size, grain: Grain }

// The wood for one part. If it's a single piece, that's both `first` and `second`.
pub data Source { first: Sample, second: Sample, cost: Cost }

pub fn Source.has(self, index: Size) -> Bool { @first.index == index or @second.index == index }

pub fn Source.overlaps(self, other: Source) -> Bool {
  @has(other.first.index) or @has(other.second.index)
}

pub data Maple { back: Source, sides: Source, neck: Source }

pub fn Maple.has(self, index: Size) -> Bool {
  @back.has(index) or @sides.has(index) or @neck.has(index)
}

fn Maple.cost(self) -> Cost { @back.cost.plus(@sides.cost).plus(@neck.cost) }

// Lower is better. Sparing comes first, then wood from a single tree, and then the least wood.
fn Maple.rank(self) -> (Int, Bool, Int) {
  is_one_tree = @back.first.tree == @sides.first.tree == @neck.first.tree
  (@cost().loss, not is_one_tree, @cost().volume)
}

// The sources for each part. Each list has the cheapest first.
pub data Choices { backs: List<Source> = [], sides: List<Source> = [], necks: List<Source> = [] }

pub fn Choices.only(self, keeps: fn(Sample) -> Bool) -> Choices {
  Choices {
    backs: @backs.filter(source => keeps(source.first) and keeps(source.second)),
    sides: @sides.filter(source => keeps(source.first) and keeps(source.second)),
    necks: @necks.filter(source => keeps(source.first) and keeps(source.second)),
  }
}

fn Choices.by_tree(self) -> Map<Size, Choices> {
  var trees = Map<Size, Choices>()
  for back in @backs {
    trees.get_or_insert(back.first.tree, Choices {}).backs.push(back)
  }

  for side in @sides {
    trees.get_or_insert(side.first.tree, Choices {}).sides.push(side)
  }

  for neck in @necks {
    trees.get_or_insert(neck.first.tree, Choices {}).necks.push(neck)
  }

  trees
}

// Returns the cheapest three that share no piece, whatever they look like.
fn Choices.cheapest(self) -> Maple? {
  cheapest_neck = try @necks.first()
  var best: Maple? = none
  for back in @backs {
    for sides in @sides {
      floor = back.cost.plus(sides.cost).plus(cheapest_neck.cost)
      if best is some(found) and found.cost() <= floor { break }
      if back.overlaps(sides) { continue }

      neck = @necks.first_where(neck => not neck.overlaps(back) and not neck.overlaps(sides))
        else continue
      keep_cheaper(edit best, Maple { back, sides, neck })
    }
  }

  best
}

fn keep_cheaper(edit best: Maple?, maple: Maple) {
  if best is some(found) and found.cost() <= maple.cost() { return }
  best = maple
}

// Pieces all look alike just when they lie in one window of flame and grain lines, as wide as the
// tolerances. So this tries each window, where trying each three sources would take too long.
pub fn Choices.best(self) -> Maple? {
  var finalists = List<Maple>()
  for flame in 0..=max_flame {
    flamed = @only(piece => flame <= piece.grain.flame <= flame + flame_tolerance)
    for lines in 1..=max_lines_per_cm {
      alike = flamed.only(piece => lines <= piece.grain.lines_per_cm <= lines + lines_tolerance)
      finalists.push(alike.cheapest() else continue)
      for _, of_one_tree in alike.by_tree() { finalists.push(of_one_tree.cheapest() else continue) }
    }
  }

  finalists.min_by(maple => maple.rank())
}
