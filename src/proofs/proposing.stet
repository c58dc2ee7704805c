// Ties the sources that the search works with to the pieces that the claims speak of.
part of proposing

// ## Sources

// True if each piece has a source of its own, and two have the same tree just if their pieces do.
spec fn are_samples_of(singles: [Source], stock: [Piece]) -> Bool {
  singles.size == stock.size
    and (every i in 0..stock.size {
      singles[i].second == singles[i].first
        and singles[i].first.index == i
        and singles[i].first.grain == stock[i].wood.grain
    })
    and every i in 0..stock.size {
      every j in 0..stock.size {
        (singles[i].first.tree == singles[j].first.tree)
          == (stock[i].wood.tree == stock[j].wood.tree)
      }
    }
}

spec fn are_costed(
  singles: [Source],
  stock: [Piece],
  pattern: Pattern,
  patterns: [Pattern],
  attic: [Piece],
) -> Bool {
  singles.size <= stock.size and every i in 0..singles.size {
    singles[i].cost.loss == worth(stock[i], pattern, patterns, attic)
      and singles[i].cost.volume == stock[i].wood.doubled_volume()
  }
}

// True if the source is one of `singles`, or two of them at the cost of both.
spec fn is_made_of(source: Source, singles: [Source]) -> Bool {
  (i, j) = (source.first.index, source.second.index)
  i <= j < singles.size
    and source.first == singles[i].first
    and source.second == singles[j].first
    and source.cost.loss == singles[i].cost.loss + (if i == j { 0 } else { singles[j].cost.loss })
    and source.cost.volume
      == singles[i].cost.volume + (if i == j { 0 } else { singles[j].cost.volume })
}

// True if the pieces at `i` and `j`, or the one at both, can give the part.
spec fn give_at(stock: [Piece], i: Int, j: Int, pattern: Pattern, name: PartName) -> Bool {
  0 <= i <= j < stock.size
    and if i == j {
      gives(stock[i], pattern, name)
    } else {
      stock[i].id != stock[j].id
        and give_halves(stock[i], stock[j], pattern, name)
        and look_alike(stock[i].wood.grain, stock[j].wood.grain)
    }
}

spec fn has_source(sources: [Source], i: Int, j: Int) -> Bool {
  any source in sources { source.first.index == i and source.second.index == j }
}

spec fn are_all_sound(
  sources: [Source],
  name: PartName,
  pattern: Pattern,
  stock: [Piece],
  singles: [Source],
) -> Bool {
  every source in sources {
    is_made_of(source, singles)
      and give_at(stock, source.first.index, source.second.index, pattern, name)
  }
}

// True if no source among the first `count` pieces is missed.
spec fn are_all_found(
  sources: [Source],
  name: PartName,
  pattern: Pattern,
  stock: [Piece],
  count: Int,
) -> Bool {
  every j in 0..count {
    every i in 0..=j {
      if give_at(stock, i, j, pattern, name) { has_source(sources, i, j) }
    }
  }
}

// True if the half stands for a piece of this split, and has the ways in which that can give one.
spec fn Half.is_of(
  self,
  split: Split,
  name: PartName,
  pattern: Pattern,
  stock: [Piece],
  singles: [Source],
) -> Bool {
  i = @source.first.index
  i < stock.size
    and i < singles.size
    and @source == singles[i]
    and split_of(stock[i]) == some(split)
    and pattern.part(name).count == 2
    and every way: Way { @ways.has(way) == gives_half(stock[i], pattern, name, way) }
}

proof fn suit_if_they_give(
  a: Half,
  b: Half,
  split: Split,
  name: PartName,
  pattern: Pattern,
  stock: [Piece],
  singles: [Source],
) {
  require are_samples_of(singles, stock), a.source.first.index < b.source.first.index
  require a.is_of(split, name, pattern, stock, singles),
    b.is_of(split, name, pattern, stock, singles)
  claim a.suits(b, stock)
    == give_at(stock, a.source.first.index, b.source.first.index, pattern, name)
}

// ## Lots

spec fn are_sources_for(
  sources: [Source],
  name: PartName,
  pattern: Pattern,
  stock: [Piece],
  singles: [Source],
) -> Bool {
  opaque
  are_all_sound(sources, name, pattern, stock, singles)
    and are_all_found(sources, name, pattern, stock, stock.size)
}

spec fn is_lot_of(lot: Lot, source: Source, stock: [Piece]) -> Bool {
  stock.get(source.first.index) == lot.first and stock.get(source.second.index) == lot.second
}

// True if the source is for these pieces, in either order.
spec fn stands_for(source: Source, lot: Lot, stock: [Piece]) -> Bool {
  is_lot_of(lot, source, stock)
    or is_lot_of(Lot { first: lot.second, second: lot.first }, source, stock)
}

proof fn lot_has_source(
  lot: Lot,
  sources: [Source],
  name: PartName,
  pattern: Pattern,
  stock: [Piece],
  singles: [Source],
) {
  require are_sources_for(sources, name, pattern, stock, singles), have_own_ids(stock)
  require lot.is_in(stock), lot.gives(pattern, name)
  claim any source in sources { stands_for(source, lot, stock) }

  i = stock.find(lot.first) else return
  j = stock.find(lot.second) else return
  prove has_source(sources, min(i, j), max(i, j))
}

proof fn is_empty_if_lacking(
  sources: [Source],
  name: PartName,
  pattern: Pattern,
  stock: [Piece],
  singles: [Source],
) {
  require are_sources_for(sources, name, pattern, stock, singles), have_own_ids(stock)
  claim sources.is_empty() == is_lacking(name, pattern, stock)
}

spec fn is_lacking(name: PartName, pattern: Pattern, stock: [Piece]) -> Bool {
  not any lot: Lot { lot.is_in(stock) and lot.gives(pattern, name) }
}

// ## Sets

// What `propose` has worked out before it chooses.
spec data Search {
  pattern: Pattern,
  patterns: List<Pattern>,
  attic: List<Piece>,
  stock: List<Piece>,
  singles: List<Source>,
  tops: List<Source>,
  choices: Choices,
}

spec fn Search.sources(self, name: PartName) -> [Source] {
  match name {
    :top => @tops
    :back => @choices.backs
    :sides => @choices.sides
    :neck => @choices.necks
  }
}

spec fn Search.is_sound(self) -> Bool {
  opaque
  have_own_ids(@stock)
    and are_samples_of(@singles, @stock)
    and are_costed(@singles, @stock, @pattern, @patterns, @attic)
    and every name: PartName {
      are_sources_for(@sources(name), name, @pattern, @stock, @singles)
    }
}

// True if the source was found for this part, and stands for the lot.
spec fn Search.pairs(self, name: PartName, source: Source, lot: Lot) -> Bool {
  opaque
  @sources(name).has(source) and stands_for(source, lot, @stock)
}

// The search's figures for a source are true of its lot.
proof fn one_lot(search: Search, name: PartName, source: Source, lot: Lot) {
  require search.is_sound(), search.pairs(name, source, lot)
  claim lot.is_in(search.stock) and lot.gives(search.pattern, name)
  claim search.sources(name).has(source) and source.looks_like(source)
  claim source.cost.loss == lot.loss(search.pattern, search.patterns, search.attic)
    and source.cost.volume == lot.volume()
  claim lot.first.wood.species == name.species and lot.second.wood.species == name.species

  prove is_made_of(source, search.singles)
    and give_at(search.stock, source.first.index, source.second.index, search.pattern, name)
  prove (lot.first == lot.second) == (source.first.index == source.second.index)
}

// Two sources compare as their lots do.
proof fn two_lots(
  search: Search,
  name: PartName,
  source: Source,
  lot: Lot,
  other_name: PartName,
  other_source: Source,
  other: Lot,
) {
  require search.is_sound(),
    search.pairs(name, source, lot),
    search.pairs(other_name, other_source, other)
  claim source.is_apart_from(other_source) == lot.is_apart_from(other)
  claim source.looks_like(other_source) == lot.looks_like(other)
  claim (source.first.tree == other_source.first.tree)
    == (lot.first.wood.tree == other.first.wood.tree)
  claim if name.species != other_name.species { lot.is_apart_from(other) }

  one_lot(search, name, source, lot)
  one_lot(search, other_name, other_source, other)
  prove is_made_of(source, search.singles) and is_made_of(other_source, search.singles)
}

spec fn Search.pairs_all(self, pick: Pick, lots: Lots) -> Bool {
  @pairs(:top, pick.top, lots.top)
    and @pairs(:back, pick.maple.back, lots.back)
    and @pairs(:sides, pick.maple.sides, lots.sides)
    and @pairs(:neck, pick.maple.neck, lots.neck)
}

proof fn one_set(search: Search, pick: Pick, lots: Lots) {
  require search.is_sound(), search.pairs_all(pick, lots)
  claim pick.is_from(search.tops, search.choices) == lots.make_a_set(search.pattern)
  claim pick.top.cost.loss + pick.maple.loss()
    == lots.loss(search.pattern, search.patterns, search.attic)
  claim pick.top.cost.volume + pick.maple.volume() == lots.volume()
  claim pick.maple.is_one_tree() == lots.has_one_maple_tree()

  Maple { back, sides, neck } = pick.maple
  one_lot(search, :top, pick.top, lots.top)
  one_lot(search, :back, back, lots.back)
  one_lot(search, :sides, sides, lots.sides)
  one_lot(search, :neck, neck, lots.neck)
  against_lot(search, pick, lots, :top, pick.top, lots.top)
  two_lots(search, :back, back, lots.back, :sides, sides, lots.sides)
  two_lots(search, :back, back, lots.back, :neck, neck, lots.neck)
  two_lots(search, :sides, sides, lots.sides, :neck, neck, lots.neck)
}

// Only lots of one species can share a piece.
proof fn against_lot(
  search: Search,
  pick: Pick,
  lots: Lots,
  name: PartName,
  source: Source,
  lot: Lot,
) {
  require search.is_sound(), search.pairs_all(pick, lots), search.pairs(name, source, lot)
  claim lots.avoid(lot)
    == if name == :top { pick.top.is_apart_from(source) } else { pick.maple.is_apart_from(source) }
  claim if name == :top {
    lots.back.is_apart_from(lot) and lots.sides.is_apart_from(lot) and lots.neck.is_apart_from(lot)
  }

  two_lots(search, :top, pick.top, lots.top, name, source, lot)
  two_lots(search, :back, pick.maple.back, lots.back, name, source, lot)
  two_lots(search, :sides, pick.maple.sides, lots.sides, name, source, lot)
  two_lots(search, :neck, pick.maple.neck, lots.neck, name, source, lot)
}

proof fn two_sets(search: Search, pick: Pick, lots: Lots, other_pick: Pick, other: Lots) {
  require search.is_sound(), search.pairs_all(pick, lots), search.pairs_all(other_pick, other)
  claim pick.is_apart_from(other_pick) == lots.is_apart_from(other)
  claim if pick.is_as_good_as(other_pick) {
    lots.is_as_good_as(other, search.pattern, search.patterns, search.attic)
  }

  one_set(search, pick, lots)
  one_set(search, other_pick, other)
  against_lot(search, pick, lots, :top, other_pick.top, other.top)
  against_lot(search, pick, lots, :back, other_pick.maple.back, other.back)
  against_lot(search, pick, lots, :sides, other_pick.maple.sides, other.sides)
  against_lot(search, pick, lots, :neck, other_pick.maple.neck, other.neck)
}

spec fn Search.source_of(self, name: PartName, lot: Lot) -> Source? {
  claim if result is some(source) { @pairs(name, source, lot) }
  claim if @is_sound() and lot.is_in(@stock) and lot.gives(@pattern, name) {
    result is not none
  } by {
    lot_has_source(lot, @sources(name), name, @pattern, @stock, @singles)
  }

  @sources(name).first_where(source => stands_for(source, lot, @stock))
}

spec fn Search.pick_of(self, lots: Lots) -> Pick? {
  opaque

  claim if result is some(pick) { @pairs_all(pick, lots) }
  claim if @is_sound() and lots.is_in(@stock) and lots.make_a_set(@pattern) { result is not none }

  maple = Maple {
    back: try @source_of(:back, lots.back),
    sides: try @source_of(:sides, lots.sides),
    neck: try @source_of(:neck, lots.neck),
  }

  Pick { top: try @source_of(:top, lots.top), maple }
}

spec fn is_set_of(set: WoodSet, pick: Pick, stock: [Piece]) -> Bool {
  is_lot_of(lot_of(set.top), pick.top, stock)
    and is_lot_of(lot_of(set.back), pick.maple.back, stock)
    and is_lot_of(lot_of(set.sides), pick.maple.sides, stock)
    and is_lot_of(lot_of(set.neck), pick.maple.neck, stock)
}

spec fn are_sets_of(sets: [WoodSet], picks: [Pick], search: Search) -> Bool {
  sets.size == picks.size and every i in 0..sets.size {
    is_set_of(sets[i], picks[i], search.stock) and picks[i].is_from(search.tops, search.choices)
  }
}

// The first sets leave the lots just if the first picks leave their sources.
proof fn left_alike(
  sets: [WoodSet],
  picks: [Pick],
  search: Search,
  pick: Pick,
  lots: Lots,
  count: Int,
) {
  require search.is_sound(),
    are_sets_of(sets, picks, search),
    search.pairs_all(pick, lots),
    count <= sets.size
  claim is_left_by(lots, sets, count) == pick.is_left_by(picks, count)

  prove every i in 0..count {
    picks[i].is_apart_from(pick) == sets[i].lots().is_apart_from(lots)
  } by {
    two_sets(search, picks[i], sets[i].lots(), pick, lots)
  }
}

// True if `other` could have been offered after the first `count` sets.
spec fn is_rival(other: Lots, sets: [WoodSet], count: Int, search: Search) -> Bool {
  other.is_in(search.stock) and other.make_a_set(search.pattern) and is_left_by(other, sets, count)
}

spec fn is_best_at(sets: [WoodSet], i: Int, search: Search) -> Bool {
  0 <= i < sets.size
    and sets[i].lots().make_a_set(search.pattern)
    and is_left_by(sets[i].lots(), sets, i)
    and every other: Lots {
      if is_rival(other, sets, i, search) {
        sets[i].lots().is_as_good_as(other, search.pattern, search.patterns, search.attic)
      }
    }
}

spec fn leave_no_set(sets: [WoodSet], search: Search) -> Bool {
  every other: Lots { not is_rival(other, sets, sets.size, search) }
}

proof fn rival_has_pick(sets: [WoodSet], picks: [Pick], search: Search, other: Lots, count: Int) {
  require search.is_sound(), are_sets_of(sets, picks, search), is_rival(other, sets, count, search)
  claim search.pick_of(other) is some(pick)
    and pick.is_from(search.tops, search.choices)
    and pick.is_left_by(picks, count)

  if search.pick_of(other) is some(pick) {
    one_set(search, pick, other)
    left_alike(sets, picks, search, pick, other, count)
  }
}

proof fn set_is_best(sets: [WoodSet], picks: [Pick], search: Search, i: Int) {
  require search.is_sound(),
    are_sets_of(sets, picks, search),
    are_best_first(picks, search.tops, search.choices)
  require 0 <= i < sets.size
  claim is_best_at(sets, i, search)

  lots = sets[i].lots()
  one_set(search, picks[i], lots)
  left_alike(sets, picks, search, picks[i], lots, i)
  prove every other: Lots {
    if is_rival(other, sets, i, search) {
      lots.is_as_good_as(other, search.pattern, search.patterns, search.attic)
    }
  } by {
    rival_has_pick(sets, picks, search, other, i)
    if search.pick_of(other) is some(pick) { two_sets(search, picks[i], lots, pick, other) }
  }
}

proof fn none_is_missed(sets: [WoodSet], picks: [Pick], search: Search) {
  require search.is_sound(),
    are_sets_of(sets, picks, search),
    leave_nothing(picks, search.tops, search.choices)
  claim leave_no_set(sets, search)

  prove every other: Lots {
    if is_rival(other, sets, sets.size, search) { false }
  } by {
    rival_has_pick(sets, picks, search, other, sets.size)
  }
}
