// Ties the sources that the search works with to the pieces that the claims speak of.
part of proposing

// ## Sources

// True if each piece has a source of its own, and two have the same tree just if their pieces do.
spec fn are_samples_of(singles: [Source], stock: [Piece]) -> Bool {
  singles.size == stock.size
    and (every i in 0..stock.size {
      singles[i].second == singles[i].first
        and singles[i].first.index == i
        and singles[i].first.grain == stock[i].wood.grain
    })
    and every i in 0..stock.size {
      every j in 0..stock.size {
        (singles[i].first.tree == singles[j].first.tree)
          == (stock[i].wood.tree == stock[j].wood.tree)
      }
    }
}

spec fn are_costed(
  singles: [Source],
  stock: [Piece],
  pattern: Pattern,
  patterns: [Pattern],
) -> Bool {
  singles.size <= stock.size and every i in 0..singles.size {
    singles[i].cost.loss == worth(stock[i], pattern, patterns)
      and singles[i].cost.volume == stock[i].wood.volume()
  }
}

// True if the source is one of `singles`, or two of them at the cost of both.
spec fn is_made_of(source: Source, singles: [Source]) -> Bool {
  (i, j) = (source.first.index, source.second.index)
  i <= j < singles.size
    and source.first == singles[i].first
    and source.second == singles[j].first
    and source.cost.loss == singles[i].cost.loss + (if i == j { 0 } else { singles[j].cost.loss })
    and source.cost.volume
      == singles[i].cost.volume + (if i == j { 0 } else { singles[j].cost.volume })
}

// True if the pieces at `i` and `j`, or the one at both, can give the part.
spec fn give_at(stock: [Piece], i: Int, j: Int, pattern: Pattern, name: PartName) -> Bool {
  0 <= i <= j < stock.size
    and if i == j {
      gives(stock[i], pattern, name, pattern.part(name).count)
    } else {
      give_halves(stock[i], stock[j], pattern, name)
        and look_alike(stock[i].wood.grain, stock[j].wood.grain)
    }
}

spec fn has_source(sources: [Source], i: Int, j: Int) -> Bool {
  any source in sources { source.first.index == i and source.second.index == j }
}

spec fn are_all_sound(
  sources: [Source],
  name: PartName,
  pattern: Pattern,
  stock: [Piece],
  singles: [Source],
) -> Bool {
  every source in sources {
    is_made_of(source, singles)
      and give_at(stock, source.first.index, source.second.index, pattern, name)
  }
}

// True if no source among the first `count` pieces is missed.
spec fn are_all_found(
  sources: [Source],
  name: PartName,
  pattern: Pattern,
  stock: [Piece],
  count: Int,
) -> Bool {
  every j in 0..count {
    every i in 0..=j {
      if give_at(stock, i, j, pattern, name) { has_source(sources, i, j) }
    }
  }
}

// True if the piece at `i` is of this split, and can give one half of the part.
spec fn is_half_at(
  i: Int,
  key: (Size, Text),
  name: PartName,
  pattern: Pattern,
  stock: [Piece],
  singles: [Source],
) -> Bool {
  0 <= i < stock.size
    and i < singles.size
    and singles[i].first.tree == key.0
    and stock[i].wood.split == some(key.1)
    and pattern.part(name).count == 2
    and gives(stock[i], pattern, name, 1)
}

// ## Lots

spec fn are_sources_for(
  sources: [Source],
  name: PartName,
  pattern: Pattern,
  stock: [Piece],
  singles: [Source],
) -> Bool {
  opaque
  are_all_sound(sources, name, pattern, stock, singles)
    and are_all_found(sources, name, pattern, stock, stock.size)
}

spec fn is_lot_of(lot: Lot, source: Source, stock: [Piece]) -> Bool {
  stock.get(source.first.index) == lot.first and stock.get(source.second.index) == lot.second
}

// True if the source is for these pieces, in either order.
spec fn stands_for(source: Source, lot: Lot, stock: [Piece]) -> Bool {
  is_lot_of(lot, source, stock)
    or is_lot_of(Lot { first: lot.second, second: lot.first }, source, stock)
}

proof fn lot_has_source(
  lot: Lot,
  sources: [Source],
  name: PartName,
  pattern: Pattern,
  stock: [Piece],
  singles: [Source],
) {
  require are_sources_for(sources, name, pattern, stock, singles)
  require lot.is_in(stock), lot.gives(pattern, name)
  claim any source in sources { stands_for(source, lot, stock) }

  i = stock.find(lot.first) else return
  j = stock.find(lot.second) else return
  prove give_at(stock, min(i, j), max(i, j), pattern, name)
  prove has_source(sources, min(i, j), max(i, j))
}

proof fn source_gives(
  source: Source,
  lot: Lot,
  sources: [Source],
  name: PartName,
  pattern: Pattern,
  stock: [Piece],
  singles: [Source],
) {
  require are_sources_for(sources, name, pattern, stock, singles), have_own_ids(stock)
  require sources.has(source), is_lot_of(lot, source, stock)
  claim lot.is_in(stock) and lot.gives(pattern, name)
}

proof fn is_empty_if_lacking(
  sources: [Source],
  name: PartName,
  pattern: Pattern,
  stock: [Piece],
  singles: [Source],
) {
  require are_sources_for(sources, name, pattern, stock, singles), have_own_ids(stock)
  claim sources.is_empty() == is_lacking(name, pattern, stock)

  if sources.first() is some(source) {
    prove give_at(stock, source.first.index, source.second.index, pattern, name)
    lot = Lot { first: stock[source.first.index], second: stock[source.second.index] }
    source_gives(source, lot, sources, name, pattern, stock, singles)
  } else {
    prove every lot: Lot {
      if lot.is_in(stock) and lot.gives(pattern, name) { sources.size > 0 }
    } by {
      lot_has_source(lot, sources, name, pattern, stock, singles)
    }
  }
}

spec fn is_lacking(name: PartName, pattern: Pattern, stock: [Piece]) -> Bool {
  not any lot: Lot { lot.is_in(stock) and lot.gives(pattern, name) }
}
