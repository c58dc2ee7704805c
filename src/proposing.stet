// Proposes sets of wood for an instrument, from all that's in the attic.
import time { Date }
import ./cutting { Cut, are_from_one_split, cut_part, make_part, place_on }
import ./matching { Choices, Cost, Sample, Source, is_cheapest_first, look_alike }
import ./pattern { PartName, Pattern }
import ./sparing { best_use, bigger_uses }
import ./wood { Piece }

pub data WoodSet { top: List<Cut>, back: List<Cut>, sides: List<Cut>, neck: List<Cut> }

// `lacking` has the parts for which no wood on offer will do.
pub data Proposal { sets: List<WoodSet>, lacking: List<PartName> }

// ## The rules

spec fn may_be_offered(cuts: [Cut], attic: [Piece], today: Date) -> Bool {
  every cut in cuts {
    attic.has(cut.piece) and not cut.piece.is_reserved and cut.piece.wood.is_seasoned(today)
  }
}

spec fn WoodSet.may_be_offered(self, attic: [Piece], today: Date) -> Bool {
  may_be_offered(@top, attic, today)
    and may_be_offered(@back, attic, today)
    and may_be_offered(@sides, attic, today)
    and may_be_offered(@neck, attic, today)
}

spec fn WoodSet.makes(self, pattern: Pattern) -> Bool {
  make_part(@top, pattern, :top)
    and make_part(@back, pattern, :back)
    and make_part(@sides, pattern, :sides)
    and make_part(@neck, pattern, :neck)
}

// True if no piece is used twice, and any two of one species look alike.
fn WoodSet.is_matched(self) -> Bool {
  cuts = @top + @back + @sides + @neck
  for i, cut in cuts {
    for earlier in cuts[..i] {
      (a, b) = (cut.piece.wood, earlier.piece.wood)
      if cut.piece.id == earlier.piece.id { return false }
      if a.species == b.species and not look_alike(a.grain, b.grain) { return false }
    }
  }

  true
}

// ## The search

// Returns each piece as a source of its own, whether or not it's large enough for anything.
fn appraise(stock: [Piece], pattern: Pattern, patterns: [Pattern]) -> List<Source> {
  uses = bigger_uses(pattern, patterns)
  var trees = Map<Text, Size>(), singles = List<Source>()
  for index, piece in stock {
    tree = trees.get_or_insert(piece.wood.tree, index)
    sample = Sample { index, tree, grain: piece.wood.grain }
    cost = Cost { loss: best_use(piece, uses, patterns)?.bulk else 0, volume: piece.wood.volume() }
    singles.push(Source { first: sample, second: sample, cost })
  }

  singles
}

// Returns each piece or split pair that can give the part, the cheapest first.
fn sources_for(
  name: PartName,
  pattern: Pattern,
  stock: [Piece],
  singles: [Source],
) -> List<Source> {
  claim is_cheapest_first(result)

  count = pattern.part(name).count
  var sources = List<Source>(), halves = Map<(Size, Text), List<Source>>()
  for index, piece in stock {
    single = singles[index]
    if place_on(piece, pattern, name, count) is not none { sources.push(single) }

    split = piece.wood.split else continue
    if count != 2 or place_on(piece, pattern, name, 1) is none { continue }

    edit siblings = halves.get_or_insert((single.first.tree, split), [])
    for sibling in siblings {
      if look_alike(sibling.first.grain, single.first.grain) {
        sources.push(Source {
          ..sibling,
          second: single.first,
          cost: sibling.cost.plus(single.cost),
        })
      }
    }

    siblings.push(single)
  }

  sources.sort_by(source => source.cost)
  sources
}

fn cuts_from(source: Source, name: PartName, pattern: Pattern, stock: [Piece]) -> List<Cut> {
  claim make_part(result, pattern, name) and are_from_one_split(result)
  claim every cut in result { stock.has(cut.piece) }

  var pieces: List<Piece> = [stock[source.first.index]]
  if source.second.index != source.first.index { pieces.push(stock[source.second.index]) }
  cut_part(pieces, pattern, name) else panic("a source can give the part that it was found for")
}

// Returns up to `limit` sets, the best first. They share no piece, so all of them could be
// reserved. `patterns` has the instruments that wood may be spared for.
pub fn propose(
  pattern: Pattern,
  patterns: [Pattern],
  attic: [Piece],
  today: Date,
  limit: Size,
) -> Proposal {
  claim every set in result.sets { set.may_be_offered(attic, today) }
  claim every set in result.sets { set.makes(pattern) and are_from_one_split(set.top) }
  claim every set in result.sets { set.is_matched() }

  stock = attic.filter(piece => not piece.is_reserved and piece.wood.is_seasoned(today))
  singles = appraise(stock, pattern, patterns)
  var tops = sources_for(:top, pattern, stock, singles)
  var choices = Choices {
    backs: sources_for(:back, pattern, stock, singles),
    sides: sources_for(:sides, pattern, stock, singles),
    necks: sources_for(:neck, pattern, stock, singles),
  }

  lacking = PartName.all.filter(name => match name {
    :top => tops.is_empty()
    :back => choices.backs.is_empty()
    :sides => choices.sides.is_empty()
    :neck => choices.necks.is_empty()
  })

  var sets = List<WoodSet>()
  while sets.size < limit {
    top = tops.first() else break
    maple = choices.best() else break
    set = WoodSet {
      top: cuts_from(top, :top, pattern, stock),
      back: cuts_from(maple.back, :back, pattern, stock),
      sides: cuts_from(maple.sides, :sides, pattern, stock),
      neck: cuts_from(maple.neck, :neck, pattern, stock),
    }

    if not set.is_matched() {
      panic("the search only chooses different pieces that look alike")
    }

    sets.push(set)
    tops.retain(other => not other.overlaps(top))
    choices = choices.only(piece => not maple.has(piece.index))
  }

  Proposal { sets, lacking }
}
