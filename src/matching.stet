// Chooses the maple for a set: a back, sides and a neck that look alike, at the least cost.
import ./wood { Grain, max_flame, max_lines_per_cm }

part proofs/matching

const flame_tolerance = 1
const lines_tolerance = 3

pub fn look_alike(a: Grain, b: Grain) -> Bool {
  claim result == ((a.flame - b.flame).abs() <= 1 and (a.lines_per_cm - b.lines_per_cm).abs() <= 3)

  (a.flame - b.flame).abs() <= flame_tolerance
    and (a.lines_per_cm - b.lines_per_cm).abs() <= lines_tolerance
}

// What using some wood costs the workshop. `loss` is what it takes from bigger instruments, and
// counts before `volume`.
pub data Cost { loss: Int, volume: Int }
pub Cost is Ordered

pub fn Cost.plus(self, other: Cost) -> Cost {
  Cost { loss: @loss + other.loss, volume: @volume + other.volume }
}

// What the choice needs to know of a piece. `index` and `tree` only have to tell them apart.
pub data Sample { index: Size, tree: Size, grain: Grain }

// The wood for one part. If it's a single piece, that's both `first` and `second`.
pub data Source { first: Sample, second: Sample, cost: Cost }

pub fn Source.has(self, index: Size) -> Bool { @first.index == index or @second.index == index }

pub fn Source.overlaps(self, other: Source) -> Bool {
  @has(other.first.index) or @has(other.second.index)
}

pub data Maple { back: Source, sides: Source, neck: Source }

pub fn Maple.has(self, index: Size) -> Bool {
  @back.has(index) or @sides.has(index) or @neck.has(index)
}

fn Maple.cost(self) -> Cost { @back.cost.plus(@sides.cost).plus(@neck.cost) }

// Lower is better. Sparing comes first, then wood from a single tree, and then the least wood.
fn Maple.rank(self) -> (Int, Bool, Int) {
  is_one_tree = @back.first.tree == @sides.first.tree == @neck.first.tree
  (@cost().loss, not is_one_tree, @cost().volume)
}

// The sources for each part. Each list has the cheapest first.
pub data Choices { backs: List<Source> = [], sides: List<Source> = [], necks: List<Source> = [] }

// The wood for a whole instrument.
pub data Pick { top: Source, maple: Maple }

// ## The rules

pub spec fn Source.looks_like(self, other: Source) -> Bool {
  look_alike(@first.grain, other.first.grain)
    and look_alike(@first.grain, other.second.grain)
    and look_alike(@second.grain, other.first.grain)
    and look_alike(@second.grain, other.second.grain)
}

pub spec fn Source.is_apart_from(self, other: Source) -> Bool {
  @first.index != other.first.index
    and @first.index != other.second.index
    and @second.index != other.first.index
    and @second.index != other.second.index
}

pub spec fn Maple.shares_no_piece(self) -> Bool {
  @back.is_apart_from(@sides) and @back.is_apart_from(@neck) and @sides.is_apart_from(@neck)
}

pub spec fn Maple.looks_alike(self) -> Bool {
  @back.looks_like(@back)
    and @back.looks_like(@sides)
    and @back.looks_like(@neck)
    and @sides.looks_like(@sides)
    and @sides.looks_like(@neck)
    and @neck.looks_like(@neck)
}

pub spec fn Maple.loss(self) -> Int { @back.cost.loss + @sides.cost.loss + @neck.cost.loss }
pub spec fn Maple.volume(self) -> Int { @back.cost.volume + @sides.cost.volume + @neck.cost.volume }

pub spec fn Maple.is_one_tree(self) -> Bool {
  @back.first.tree == @sides.first.tree and @back.first.tree == @neck.first.tree
}

pub spec fn Maple.is_as_good_as(self, other: Maple) -> Bool {
  if @loss() != other.loss() { return @loss() < other.loss() }
  if @is_one_tree() != other.is_one_tree() { return @is_one_tree() }
  @volume() <= other.volume()
}

pub spec fn is_cheapest_first(sources: [Source]) -> Bool {
  every j in 0..sources.size {
    every i in 0..j { sources[i].cost <= sources[j].cost }
  }
}

pub spec fn Choices.is_in_order(self) -> Bool {
  is_cheapest_first(@backs) and is_cheapest_first(@sides) and is_cheapest_first(@necks)
}

pub spec fn Choices.offers(self, maple: Maple) -> Bool {
  @backs.has(maple.back) and @sides.has(maple.sides) and @necks.has(maple.neck)
}

pub spec fn Choices.allows(self, maple: Maple) -> Bool {
  @offers(maple) and maple.shares_no_piece() and maple.looks_alike()
}

pub spec fn Maple.is_apart_from(self, source: Source) -> Bool {
  @back.is_apart_from(source) and @sides.is_apart_from(source) and @neck.is_apart_from(source)
}

// A top is spruce, so it can only share a piece with another top.
pub spec fn Pick.is_apart_from(self, other: Pick) -> Bool {
  @top.is_apart_from(other.top)
    and @maple.is_apart_from(other.maple.back)
    and @maple.is_apart_from(other.maple.sides)
    and @maple.is_apart_from(other.maple.neck)
}

pub spec fn Pick.is_from(self, tops: [Source], choices: Choices) -> Bool {
  tops.has(@top) and choices.allows(@maple)
}

pub spec fn Pick.is_as_good_as(self, other: Pick) -> Bool {
  @top.cost <= other.top.cost and @maple.is_as_good_as(other.maple)
}

// True if the first `count` picks leave all of this one's wood.
pub spec fn Pick.is_left_by(self, picks: [Pick], count: Int) -> Bool {
  count <= picks.size and every i in 0..count { picks[i].is_apart_from(self) }
}

// True if each pick is the best of what the earlier ones leave.
pub spec fn are_best_first(picks: [Pick], tops: [Source], choices: Choices) -> Bool {
  every i in 0..picks.size {
    picks[i].is_from(tops, choices) and picks[i].is_left_by(picks, i) and every other: Pick {
      if other.is_from(tops, choices) and other.is_left_by(picks, i) {
        picks[i].is_as_good_as(other)
      }
    }
  }
}

pub spec fn leave_nothing(picks: [Pick], tops: [Source], choices: Choices) -> Bool {
  not any other: Pick {
    other.is_from(tops, choices) and other.is_left_by(picks, picks.size)
  }
}

// ## The search

pub fn Choices.only(self, keeps: fn(Sample) -> Bool) -> Choices {
  claim if @is_in_order() { result.is_in_order() }
  claim every maple: Maple {
    result.offers(maple)
      == (@offers(maple)
        and keeps(maple.back.first)
        and keeps(maple.back.second)
        and keeps(maple.sides.first)
        and keeps(maple.sides.second)
        and keeps(maple.neck.first)
        and keeps(maple.neck.second))
  }

  Choices {
    backs: @backs.filter(source => keeps(source.first) and keeps(source.second)),
    sides: @sides.filter(source => keeps(source.first) and keeps(source.second)),
    necks: @necks.filter(source => keeps(source.first) and keeps(source.second)),
  }
}

fn Choices.by_tree(self) -> Map<Size, Choices> {
  claim every tree: Size {
    if result.get(tree) is some(group) and @is_in_order() { group.is_in_order() }
  }

  claim every tree: Size, maple: Maple {
    (result.get(tree) is some(group) and group.offers(maple))
      == (@offers(maple) and maple.is_one_tree() and maple.back.first.tree == tree)
  }

  var trees = Map<Size, Choices>()
  for i, back in @backs {
    invariant are_grouped(trees, @backs[..i], [], [])

    trees.get_or_insert(back.first.tree, Choices {}).backs.push(back)
  }

  for i, side in @sides {
    invariant are_grouped(trees, @backs, @sides[..i], [])

    trees.get_or_insert(side.first.tree, Choices {}).sides.push(side)
  }

  for i, neck in @necks {
    invariant are_grouped(trees, @backs, @sides, @necks[..i])

    trees.get_or_insert(neck.first.tree, Choices {}).necks.push(neck)
  }

  prove every tree: Size {
    if trees.get(tree) is some(group) {
      group.backs == of_tree(@backs, tree)
        and group.sides == of_tree(@sides, tree)
        and group.necks == of_tree(@necks, tree)
    }
  }

  trees
}

// Returns the cheapest three that share no piece, whatever they look like.
fn Choices.cheapest(self) -> Maple? {
  proved require @is_in_order()
  claim if result is some(maple) { @offers(maple) and maple.shares_no_piece() }
  claim every other: Maple {
    if @offers(other) and other.shares_no_piece() { is_as_cheap(result, other) }
  }

  cheapest_neck = try @necks.first()
  var best: Maple? = none
  for i, back in @backs {
    for j, sides in @sides {
      invariant every other: Maple {
        if @offers(other) and other.shares_no_piece() {
          if @backs[..i].has(other.back) or (other.back == back and @sides[..j].has(other.sides)) {
            is_as_cheap(best, other)
          }
        }
      }

      floor = back.cost.plus(sides.cost).plus(cheapest_neck.cost)
      if best is some(found) and found.cost() <= floor { break }
      if back.overlaps(sides) { continue }

      neck = @necks.first_where(neck => not neck.overlaps(back) and not neck.overlaps(sides))
        else continue
      keep_cheaper(edit best, Maple { back, sides, neck })
    }
  }

  best
}

fn keep_cheaper(edit best: Maple?, maple: Maple) {
  if best is some(found) and found.cost() <= maple.cost() { return }
  best = maple
}

// Returns the best three that share no piece, whatever they look like.
fn Choices.best_of_any_look(self) -> Maple? {
  proved require @is_in_order()
  claim if result is some(maple) { @offers(maple) and maple.shares_no_piece() }
  claim every other: Maple {
    if @offers(other) and other.shares_no_piece() {
      result is some(maple) and maple.is_as_good_as(other)
    }
  }

  var best = try @cheapest()
  spec cheapest = best
  trees = @by_tree()
  for tree, of_one_tree in trees {
    invariant @offers(best) and best.shares_no_piece() and best.is_as_good_as(cheapest)
    invariant every other: Maple {
      if @offers(other) and other.shares_no_piece() and other.is_one_tree() {
        _rest.has(other.back.first.tree) or best.is_as_good_as(other)
      }
    }

    prove of_one_tree.is_in_order()
    prove every other: Maple {
      of_one_tree.offers(other)
        == (@offers(other) and other.is_one_tree() and other.back.first.tree == tree)
    }

    maple = of_one_tree.cheapest() else continue
    if maple.rank() < best.rank() { best = maple }
  }

  best
}

// Pieces all look alike just when they lie in one window of flame and grain lines, as wide as the
// tolerances. So this tries each window, where trying each three sources would take too long.
pub fn Choices.best(self) -> Maple? {
  proved require @is_in_order()
  claim if result is some(maple) { @allows(maple) }
  claim every other: Maple {
    if @allows(other) { result is some(maple) and maple.is_as_good_as(other) }
  }

  var best: Maple? = none
  for flame in 0..max_flame + 1 {
    invariant every other: Maple {
      if @allows(other) and other.least_flame() < flame {
        best is some(maple) and maple.is_as_good_as(other)
      }
    }

    flamed = @only(piece => flame <= piece.grain.flame <= flame + flame_tolerance)
    for lines in 1..max_lines_per_cm + 1 {
      invariant every other: Maple {
        if @allows(other) and (other.least_flame(), other.fewest_lines()) < (flame, lines) {
          best is some(maple) and maple.is_as_good_as(other)
        }
      }

      alike = flamed.only(piece => lines <= piece.grain.lines_per_cm <= lines + lines_tolerance)

      // Any three that look alike are in the window that starts at their least flame and lines.
      prove every other: Maple {
        if @allows(other) and other.least_flame() == flame and other.fewest_lines() == lines {
          alike.offers(other)
        }
      }

      maple = alike.best_of_any_look() else continue
      if best is some(found) and found.rank() <= maple.rank() { continue }
      best = maple
    }
  }

  best
}

// Returns up to `limit` picks that share no piece, the best first.
pub fn choose(tops: [Source], choices: Choices, limit: Size) -> List<Pick> {
  proved require is_cheapest_first(tops), choices.is_in_order()
  claim are_best_first(result, tops, choices)
  claim result.size == limit or (result.size < limit and leave_nothing(result, tops, choices))

  var picks = List<Pick>(), tops_left = copy tops, left = copy choices
  while picks.size < limit {
    invariant picks.size <= limit and is_cheapest_first(tops_left) and left.is_in_order()

    // What's left is all of the wood that no pick has taken.
    invariant every other: Pick {
      other.is_from(tops_left, left)
        == (other.is_from(tops, choices) and other.is_left_by(picks, picks.size))
    }

    top = tops_left.first() else break
    maple = left.best() else break
    pick = Pick { top, maple }
    prove every other: Pick {
      if other.is_from(tops_left, left) { pick.is_as_good_as(other) }
    }

    spec earlier = picks
    picks.push(pick)
    tops_left.retain(other => not other.overlaps(top))
    left = left.only(piece => not maple.has(piece.index))

    prove every other: Pick {
      every i in 0..=earlier.size { other.is_left_by(picks, i) == other.is_left_by(earlier, i) }
    }
  }

  picks
}
