// Works out what a bigger instrument would lose if a piece were used for this one.
import ./geometry { bounds_of }
import ./marking { give_halves, gives, gives_half, place_on, ways_for_half }
import ./matching { look_alike }
import ./pairing { Split, are_a_pair_to_offer, are_of_one_split, share_a_way, split_of }
import ./pattern { Part, PartName, Pattern }
import ./turning { Way }
import ./wood { Piece }

// A part of the pattern at this position. `bulk` is the volume of the box around one blank.
pub data Use { pattern: Size, part: PartName, bulk: Int }

fn bulk_of(part: Part) -> Int {
  spec box = bounds_of(part.outline)
  claim result == (box.right - box.left) * (box.top - box.bottom) * part.thickness
  claim result >= 0

  bounds = bounds_of(part.outline)
  (bounds.right - bounds.left) * (bounds.top - bounds.bottom) * part.thickness
}

// ## The rule

// True if the piece can give the whole part, alone or with another half from its split. That half
// may still be green, since it will dry.
spec fn serves(piece: Piece, other: Pattern, part: PartName, attic: [Piece]) -> Bool {
  opaque
  gives(piece, other, part) or any mate in attic {
    mate.id != piece.id
      and not mate.is_reserved
      and give_halves(piece, mate, other, part)
      and look_alike(piece.wood.grain, mate.wood.grain)
  }
}

spec fn worth_as(piece: Piece, other: Pattern, part: PartName, attic: [Piece]) -> Int {
  if serves(piece, other, part, attic) { bulk_of(other.part(part)) } else { 0 }
}

// The bulkiest blank of a part that the piece can serve as, in an instrument that's bigger than
// `pattern`, or 0.
pub spec fn worth(piece: Piece, pattern: Pattern, patterns: [Pattern], attic: [Piece]) -> Int {
  claim result >= 0
  claim every other in patterns {
    every part: PartName {
      if other.size() > pattern.size() { worth_as(piece, other, part, attic) <= result }
    }
  }

  claim result == 0 or any other in patterns {
    other.size() > pattern.size()
      and any part: PartName { worth_as(piece, other, part, attic) == result }
  }

  other = patterns.last() else return 0
  rest = worth(piece, pattern, patterns[..patterns.size - 1], attic)
  if other.size() <= pattern.size() { return rest }

  plates = max(worth_as(piece, other, :top, attic), worth_as(piece, other, :back, attic))
  max(
    max(rest, plates),
    max(worth_as(piece, other, :sides, attic), worth_as(piece, other, :neck, attic)),
  )
}

// ## The search

spec fn Use.is_bigger(self, pattern: Pattern, patterns: [Pattern]) -> Bool {
  @pattern < patterns.size
    and patterns[@pattern].size() > pattern.size()
    and @bulk == bulk_of(patterns[@pattern].part(@part))
}

spec fn has_use(uses: [Use], at: Int, part: PartName) -> Bool {
  any use in uses { use.pattern == at and use.part == part }
}

pub spec fn are_bigger_uses(uses: [Use], pattern: Pattern, patterns: [Pattern]) -> Bool {
  (every use in uses { use.is_bigger(pattern, patterns) })
    and (every at in 0..patterns.size {
      every part: PartName {
        if patterns[at].size() > pattern.size() { has_use(uses, at, part) }
      }
    })
    and every j in 0..uses.size {
      every i in 0..j { uses[i].bulk >= uses[j].bulk }
    }
}

// Returns the parts of every instrument that's bigger than `pattern`, the bulkiest first.
pub fn bigger_uses(pattern: Pattern, patterns: [Pattern]) -> List<Use> {
  claim are_bigger_uses(result, pattern, patterns)

  var uses = List<Use>()
  for at, other in patterns {
    invariant every use in uses { use.is_bigger(pattern, patterns) }
    invariant every done in 0..at {
      every part: PartName {
        if patterns[done].size() > pattern.size() { has_use(uses, done, part) }
      }
    }

    if other.size() <= pattern.size() { continue }
    for part in PartName.all {
      uses.push(Use { pattern: at, part, bulk: bulk_of(other.part(part)) })
    }
  }

  uses.sorted_by(candidate => -candidate.bulk)
}

// The pieces that aren't reserved, by their split.
pub data Splits { pieces: Map<Split, List<Piece>> }

fn Splits.mates_of(self, piece: Piece) -> [Piece] {
  from self

  split = split_of(piece) else return []
  @pieces.get(split) else []
}

pub spec fn Splits.are_of(self, attic: [Piece]) -> Bool {
  opaque
  every piece: Piece, mate: Piece {
    @mates_of(piece).has(mate)
      == (attic.has(mate) and not mate.is_reserved and are_of_one_split(piece, mate))
  }
}

pub fn splits_of(attic: [Piece]) -> Splits {
  claim result.are_of(attic)

  var pieces = Map<Split, List<Piece>>()
  for at, piece in attic {
    invariant every key: Split, mate: Piece {
      (pieces.get(key) is some(mates) and mates.has(mate))
        == (attic[..at].has(mate) and not mate.is_reserved and split_of(mate) == key)
    }

    if not piece.is_reserved and split_of(piece) is some(split) {
      pieces.get_or_insert(split, []).push(piece)
    }
  }

  Splits { pieces }
}

// `ways` has those in which the piece can give one half.
fn is_other_half(mate: Piece, piece: Piece, ways: [Way], other: Pattern, part: PartName) -> Bool {
  claim if other.part(part).count == 2
      and every way: Way { ways.has(way) == gives_half(piece, other, part, way) } {
    result
      == (mate.id != piece.id
        and give_halves(piece, mate, other, part)
        and look_alike(piece.wood.grain, mate.wood.grain))
  }

  are_a_pair_to_offer(piece, mate) and share_a_way(ways, ways_for_half(mate, other, part))
}

fn can_serve(piece: Piece, other: Pattern, part: PartName, splits: Splits) -> Bool {
  claim every attic: [Piece] {
    if splits.are_of(attic) { result == serves(piece, other, part, attic) }
  }

  if place_on(piece, other, part) is not none { return true }

  // Only the piece's own split has to be searched for its other half.
  mates = splits.mates_of(piece)
  prove every attic: [Piece], mate: Piece {
    if splits.are_of(attic) and give_halves(piece, mate, other, part) {
      mates.has(mate) == (attic.has(mate) and not mate.is_reserved)
    }
  }

  if mates.is_empty() or other.part(part).count != 2 { return false }

  ways = ways_for_half(piece, other, part)
  not ways.is_empty() and mates.any(mate => is_other_half(mate, piece, ways, other, part))
}

// Returns the first of `uses` that the piece can serve.
pub fn best_use(piece: Piece, uses: [Use], patterns: [Pattern], splits: Splits) -> Use? {
  claim every pattern: Pattern, attic: [Piece] {
    if are_bigger_uses(uses, pattern, patterns) and splits.are_of(attic) {
      (result?.bulk else 0) == worth(piece, pattern, patterns, attic)
    }
  }

  at = uses.find_where(
    candidate => can_serve(piece, patterns[candidate.pattern], candidate.part, splits)
  ) else uses.size
  prove every pattern: Pattern, attic: [Piece] {
    if are_bigger_uses(uses, pattern, patterns) and splits.are_of(attic) {
      (uses.get(at)?.bulk else 0) == worth(piece, pattern, patterns, attic)
    }
  } by {
    first_is_bulkiest(piece, uses, at, pattern, patterns, attic)
  }

  uses.get(at)
}

proof fn first_is_bulkiest(
  piece: Piece,
  uses: [Use],
  at: Int,
  pattern: Pattern,
  patterns: [Pattern],
  attic: [Piece],
) {
  require are_bigger_uses(uses, pattern, patterns), 0 <= at <= uses.size
  require every i in 0..at {
    not serves(piece, patterns[uses[i].pattern], uses[i].part, attic)
  }

  require if at < uses.size {
    serves(piece, patterns[uses[at].pattern], uses[at].part, attic)
  }

  claim (uses.get(at)?.bulk else 0) == worth(piece, pattern, patterns, attic)
}
