// Proposes sets of wood for an instrument, from all that's in the attic.
import time { Date }
import ./lots { Lot, Lots, have_own_ids }
import ./marking {
  Marking, are_from_one_split, give_halves, gives, gives_half, make_part, mark_part, place_on,
  ways_for_half,
}
import ./matching {
  Choices, Cost, Maple, Pick, Sample, Source, are_best_first, choose, is_cheapest_first,
  leave_nothing, look_alike,
}
import ./pairing { Split, are_a_pair_to_offer, share_a_way, split_of }
import ./pattern { PartName, Pattern }
import ./sparing { best_use, bigger_uses, splits_of, worth }
import ./turning { Way }
import ./wood { Piece }

part proofs/proposing

type Markings = List<Marking> where 1 <= it.size <= 2

pub data WoodSet { top: Markings, back: Markings, sides: Markings, neck: Markings }

// `lacking` has the parts for which no wood on offer will do.
pub data Proposal { sets: List<WoodSet>, lacking: List<PartName> }

// ## The rules

spec fn may_be_offered(markings: [Marking], attic: [Piece], today: Date) -> Bool {
  every marking in markings {
    attic.has(marking.piece)
      and not marking.piece.is_reserved
      and marking.piece.wood.is_seasoned(today)
  }
}

spec fn WoodSet.may_be_offered(self, attic: [Piece], today: Date) -> Bool {
  may_be_offered(@top, attic, today)
    and may_be_offered(@back, attic, today)
    and may_be_offered(@sides, attic, today)
    and may_be_offered(@neck, attic, today)
}

spec fn WoodSet.makes(self, pattern: Pattern) -> Bool {
  make_part(@top, pattern, :top)
    and make_part(@back, pattern, :back)
    and make_part(@sides, pattern, :sides)
    and make_part(@neck, pattern, :neck)
}

// True if no piece is used twice, and any two of one species look alike.
fn WoodSet.is_matched(self) -> Bool {
  markings = @top + @back + @sides + @neck
  for i, marking in markings {
    for earlier in markings[..i] {
      (a, b) = (marking.piece.wood, earlier.piece.wood)
      if marking.piece.id == earlier.piece.id { return false }
      if a.species == b.species and not look_alike(a.grain, b.grain) { return false }
    }
  }

  true
}

spec fn lot_of(markings: Markings) -> Lot {
  Lot { first: markings[0].piece, second: markings[markings.size - 1].piece }
}

spec fn WoodSet.lots(self) -> Lots {
  Lots { top: lot_of(@top), back: lot_of(@back), sides: lot_of(@sides), neck: lot_of(@neck) }
}

// True if none of these lots' pieces is in the first `count` sets.
spec fn is_left_by(lots: Lots, sets: [WoodSet], count: Int) -> Bool {
  count <= sets.size and every i in 0..count { sets[i].lots().is_apart_from(lots) }
}

// ## The search

fn stock_of(attic: [Piece], today: Date) -> List<Piece> {
  claim every piece: Piece {
    result.has(piece)
      == (attic.has(piece) and not piece.is_reserved and piece.wood.is_seasoned(today))
  }

  claim if have_own_ids(attic) { have_own_ids(result) }

  attic.filter(piece => not piece.is_reserved and piece.wood.is_seasoned(today))
}

// Returns each piece as a source of its own, whether or not it's large enough for anything.
fn appraise(stock: [Piece], pattern: Pattern, patterns: [Pattern], attic: [Piece]) -> List<Source> {
  claim are_samples_of(result, stock) and are_costed(result, stock, pattern, patterns, attic)

  (uses, splits) = (bigger_uses(pattern, patterns), splits_of(attic))
  var trees = Map<Text, Size>(), singles = List<Source>()
  for index, piece in stock {
    invariant singles.size == index
    invariant every name, first in trees { first < index and stock[first].wood.tree == name }
    invariant every i in 0..index { trees.get(stock[i].wood.tree) == singles[i].first.tree }
    invariant every i in 0..index {
      singles[i].second == singles[i].first
        and singles[i].first.index == i
        and singles[i].first.grain == stock[i].wood.grain
    }

    tree = trees.get_or_insert(piece.wood.tree, index)
    sample = Sample { index, tree, grain: piece.wood.grain }
    cost = Cost {
      loss: best_use(piece, uses, patterns, splits)?.bulk else 0,
      volume: piece.wood.doubled_volume(),
    }

    singles.push(Source { first: sample, second: sample, cost })
  }

  singles
}

// A piece that can give one half of a part, and the ways in which that can point.
data Half { source: Source, ways: List<Way> }

fn Half.suits(self, other: Half, stock: [Piece]) -> Bool {
  are_a_pair_to_offer(stock[@source.first.index], stock[other.source.first.index])
    and share_a_way(@ways, other.ways)
}

// Returns each piece or split pair that can give the part, the cheapest first.
fn sources_for(
  name: PartName,
  pattern: Pattern,
  stock: [Piece],
  singles: [Source],
) -> List<Source> {
  proved require are_samples_of(singles, stock)
  claim is_cheapest_first(result)
  claim are_sources_for(result, name, pattern, stock, singles)
  claim if have_own_ids(stock) { result.is_empty() == is_lacking(name, pattern, stock) } by {
    is_empty_if_lacking(result, name, pattern, stock, singles)
  }

  count = pattern.part(name).count
  var sources = List<Source>(), halves = Map<Split, List<Half>>()
  for index, piece in stock {
    invariant are_all_sound(sources, name, pattern, stock, singles)
    invariant are_all_found(sources, name, pattern, stock, index)

    // `halves` has just the pieces so far that can give one half, each under its split.
    invariant every its_split, known in halves {
      every half in known {
        half.source.first.index < index and half.is_of(its_split, name, pattern, stock, singles)
      }
    }

    invariant every i in 0..index {
      every way: Way {
        if split_of(stock[i]) is some(its_split)
            and count == 2
            and gives_half(stock[i], pattern, name, way) {
          halves.get(its_split) is some(known)
            and any half in known { half.source.first.index == i }
        }
      }
    }

    single = singles[index]
    if place_on(piece, pattern, name) is not none { sources.push(single) }

    split = split_of(piece) else continue
    if count != 2 { continue }

    latest = Half { source: single, ways: ways_for_half(piece, pattern, name) }
    if latest.ways.is_empty() { continue }

    edit siblings = halves.get_or_insert(split, [])
    prove latest.is_of(split, name, pattern, stock, singles)
    prove every half in siblings {
      half.source.first.index < index and half.is_of(split, name, pattern, stock, singles)
    }

    prove every half in siblings {
      half.suits(latest, stock) == give_at(stock, half.source.first.index, index, pattern, name)
    } by {
      suit_if_they_give(half, latest, split, name, pattern, stock, singles)
    }

    prove every i in 0..index {
      if give_at(stock, i, index, pattern, name) {
        any half in siblings { half.source.first.index == i }
      }
    }

    for at, sibling in siblings {
      invariant are_all_sound(sources, name, pattern, stock, singles)
      invariant are_all_found(sources, name, pattern, stock, index)
      invariant if give_at(stock, index, index, pattern, name) { has_source(sources, index, index) }
      invariant every done in 0..at {
        if siblings[done].suits(latest, stock) {
          has_source(sources, siblings[done].source.first.index, index)
        }
      }

      if sibling.suits(latest, stock) {
        sources.push(Source {
          ..sibling.source,
          second: single.first,
          cost: sibling.source.cost.plus(single.cost),
        })
      }
    }

    siblings.push(latest)
  }

  sources.sort_by(source => source.cost)
  sources
}

fn markings_from(source: Source, name: PartName, pattern: Pattern, stock: [Piece]) -> Markings {
  claim is_lot_of(lot_of(result), source, stock)
  claim make_part(result, pattern, name) and are_from_one_split(result)
  claim every marking in result { stock.has(marking.piece) }

  var pieces: List<Piece> = [stock[source.first.index]]
  if source.second.index != source.first.index { pieces.push(stock[source.second.index]) }
  mark_part(pieces, pattern, name) else panic("a source can give the part that it was found for")
}

fn set_from(pick: Pick, pattern: Pattern, stock: [Piece]) -> WoodSet {
  claim result.makes(pattern) and are_from_one_split(result.top) and result.is_matched()
  claim result.lots().is_in(stock) and is_set_of(result, pick, stock)

  set = WoodSet {
    top: markings_from(pick.top, :top, pattern, stock),
    back: markings_from(pick.maple.back, :back, pattern, stock),
    sides: markings_from(pick.maple.sides, :sides, pattern, stock),
    neck: markings_from(pick.maple.neck, :neck, pattern, stock),
  }

  if not set.is_matched() {
    panic("the search only chooses different pieces that look alike")
  }

  set
}

// Returns up to `limit` sets, the best first. They share no piece, so all of them could be
// reserved. `patterns` has the instruments that wood may be spared for.
pub fn propose(
  pattern: Pattern,
  patterns: [Pattern],
  attic: [Piece],
  today: Date,
  limit: Size,
) -> Proposal {
  claim every set in result.sets { set.may_be_offered(attic, today) }
  claim every set in result.sets { set.makes(pattern) and are_from_one_split(set.top) }
  claim every set in result.sets { set.is_matched() }

  // Each set is a whole one, and no piece is used twice, in one set or in two.
  claim if have_own_ids(attic) {
    every i, set in result.sets {
      set.lots().make_a_set(pattern) and is_left_by(set.lots(), result.sets, i)
    }
  }

  // Each set is the best of all that the earlier ones leave.
  claim if have_own_ids(attic) {
    every i, set in result.sets {
      every other: Lots {
        if other.is_on_offer(attic, today)
            and other.make_a_set(pattern)
            and is_left_by(other, result.sets, i) {
          set.lots().is_as_good_as(other, pattern, patterns, attic)
        }
      }
    }
  }

  // It only stops short of the limit when no set is left.
  claim result.sets.size <= limit
  claim if have_own_ids(attic) and result.sets.size < limit {
    not any other: Lots {
      other.is_on_offer(attic, today)
        and other.make_a_set(pattern)
        and is_left_by(other, result.sets, result.sets.size)
    }
  }

  // A part is lacking just if no piece or pair on offer can give it.
  claim if have_own_ids(attic) {
    every name: PartName {
      result.lacking.has(name)
        == not any lot: Lot { lot.is_on_offer(attic, today) and lot.gives(pattern, name) }
    }
  }

  stock = stock_of(attic, today)
  singles = appraise(stock, pattern, patterns, attic)
  tops = sources_for(:top, pattern, stock, singles)
  choices = Choices {
    backs: sources_for(:back, pattern, stock, singles),
    sides: sources_for(:sides, pattern, stock, singles),
    necks: sources_for(:neck, pattern, stock, singles),
  }

  lacking = PartName.all.filter(name => match name {
    :top => tops.is_empty()
    :back => choices.backs.is_empty()
    :sides => choices.sides.is_empty()
    :neck => choices.necks.is_empty()
  })

  picks = choose(tops, choices, limit)
  sets = picks.map(pick => set_from(pick, pattern, stock))

  // `choose` is proved of sources. These steps carry that over to the pieces.
  spec search = Search { pattern, patterns, attic, stock, singles, tops, choices }
  prove every i in 0..sets.size {
    if have_own_ids(attic) { is_best_at(sets, i, search) }
  } by {
    set_is_best(sets, picks, search, i)
  }

  prove if have_own_ids(attic) and sets.size < limit { leave_no_set(sets, search) } by {
    none_is_missed(sets, picks, search)
  }

  prove every lots: Lots { lots.is_on_offer(attic, today) == lots.is_in(stock) }
  Proposal { sets, lacking }
}
