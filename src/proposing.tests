import random
import ./pattern { Part }
import ./samples {
  at, block, box_bass, box_fiddle, crack, date, knot, maple, plain_layers, redrawn, spruce,
}
import ./wood { Flame, Flaw, Grain, Label, Wood }

fn back() -> Wood { maple(390, 120, 40) }
fn sides() -> Wood { maple(420, 40, 12) }
fn neck() -> Wood { maple(270, 60, 50) }

// Each piece's id is its position.
fn attic_of(woods: [Wood]) -> List<Piece> {
  List.filled_by(woods.size, id => Piece { id, wood: woods[id] })
}

fn for_fiddle(attic: [Piece], limit: Size = 5) -> Proposal {
  propose(box_fiddle(), [box_fiddle(), box_bass()], attic, date("2027-03-01"), limit)
}

// Returns the ids in each set, for the top, the back, the sides and the neck.
fn chosen(attic: [Piece], limit: Size = 5) -> List<List<Int>> {
  for_fiddle(attic, limit).sets
    .map(set => (set.top + set.back + set.sides + set.neck).map(marking => marking.piece.id))
}

fn flamed(wood: Wood, flame: Flame) -> Wood {
  Wood { ..wood, grain: Grain { ..wood.grain, flame } }
}

fn half(split: Label?) -> Wood { Wood { ..spruce(), thickness: 20, split } }

test "an empty attic lacks everything" {
  expect for_fiddle([]) == Proposal { sets: [], lacking: [:top, :back, :sides, :neck] }
}

test "wood that's reserved, green or flawed isn't offered" {
  attic = attic_of([neck(), sides(), back(), spruce()])
  expect chosen(attic) == [[3, 2, 1, 0]]

  for top in [
    Piece { ..attic[3], is_reserved: true },
    Piece { ..attic[3], wood: Wood { ..spruce(), cut_on: date("2022-03-02") } },
    Piece { ..attic[3], flaws: [knot(at(200, 60), 1)] },
  ] {
    expect for_fiddle(attic[..3] + [top]) == Proposal { sets: [], lacking: [:top] }
  }
}

test "halves are paired by their split, and have to look alike" {
  maples: List<Wood> = [back(), sides(), neck()]
  tops = [
    half("a"),
    half(none),
    half("b"),
    half(none),
    Wood { ..half("a"), tree: "other" },
    half("b"),
  ]
  expect chosen(attic_of(maples + tops)) == [[5, 8, 0, 1, 2]]
  expect chosen(attic_of(maples + [half("a"), flamed(half("a"), 2)])) == []
}

test "maple that doesn't match gives no set, though no part is lacking" {
  attic = attic_of([spruce(), back(), flamed(sides(), 5), neck()])
  expect for_fiddle(attic) == Proposal { sets: [], lacking: [] }
}

test "a piece for a bigger instrument is spared, even at the cost of more wood" {
  for_bass_sides = maple(830, 130, 13)
  stout = maple(700, 120, 40)
  expect chosen(attic_of([spruce(), back(), neck(), for_bass_sides, stout])) == [[0, 1, 4, 2]]
  expect chosen(attic_of([spruce(), back(), neck(), for_bass_sides])) == [[0, 1, 3, 2]]

  for_bass_top = Wood { ..spruce(), length: 770, width: 230, thickness: 62 }
  long = Wood { ..spruce(), length: 2000, thickness: 100 }
  expect chosen(attic_of([for_bass_top, long, back(), sides(), neck()])) == [[1, 2, 3, 4]]
}

test "maple from one tree is preferred to smaller pieces from several" {
  stranger = Wood { ..sides(), tree: "other" }
  expect chosen(attic_of([spruce(), back(), neck(), stranger, maple(420, 50, 12)]))
    == [[0, 1, 4, 2]]
}

test "sets share no piece, and the one that uses least wood is first" {
  small: List<Wood> = [spruce(), back(), sides(), neck()]
  large = small.map(wood => Wood { ..wood, thickness: wood.thickness + 1 })
  expect chosen(attic_of(large + small)) == [[4, 5, 6, 7], [0, 1, 2, 3]]
  expect chosen(attic_of(large + small), 1) == [[4, 5, 6, 7]]

  // Any two of these three would make a top.
  thirds: List<Wood> = [half("a"), half("a"), half("a")]
  expect chosen(attic_of(thirds + small[1..] + large[1..])) == [[0, 1, 3, 4, 5]]
}

test "a wedge ranks by its true volume, to the half of a cubic millimetre" {
  maples: List<Wood> = [back(), sides(), neck()]
  flat = Wood { ..spruce(), length: 362, width: 143, thickness: 43 }
  larger = Wood { ..spruce(), length: 461, width: 111, thickness: 51, thin_edge: 36 }
  smaller = Wood { ..spruce(), length: 419, width: 125, thickness: 49, thin_edge: 36 }
  expect chosen(attic_of(maples + [larger, flat])) == [[4, 0, 1, 2]]
  expect chosen(attic_of(maples + [flat, smaller])) == [[4, 0, 1, 2]]
}

test "neither half of a split pair is in a later set, whatever part it's for" {
  // Each part is longer and narrower than the last, so no wood will do for two.
  parts = List.filled_by(4, i => block(100 + 10 * i, 70 - 10 * i, 10, 2))
  pattern = Pattern { top: parts[0], back: parts[1], sides: parts[2], neck: parts[3] }
  for paired in PartName.all {
    // Three leaves give only one pair, though the other parts have wood for two sets.
    woods = PartName.all.flat_map(name => {
      (length, width) = (100 + 10 * Int(name), 70 - 10 * Int(name))
      thick = Wood { ..maple(length, width, 22), species: name.species }
      leaf = Wood { ..thick, thickness: 10, split: "a" }
      if name == paired { List.filled(3, leaf) } else { List.filled(2, thick) }
    })

    expect propose(pattern, [], attic_of(woods), date("2027-03-01"), 5).sets.size == 1
  }
}

test "a split pair is spared if either half could serve a bigger instrument" {
  maples: List<Wood> = [back(), sides(), neck()]
  for_bass_top = Wood { ..half("a"), length: 770, width: 230, thickness: 62 }
  long = Wood { ..spruce(), length: 2000, thickness: 100 }
  expect chosen(attic_of(maples + [half("a"), for_bass_top, long])) == [[5, 0, 1, 2]]
  expect chosen(attic_of(maples + [for_bass_top, half("a"), long])) == [[5, 0, 1, 2]]
}

test "a viola's only top isn't used up to spare a half that can't make a bass's" {
  viola = Pattern { ..box_fiddle(), top: block(430, 130, 20, 2) }
  for_viola = Wood { ..spruce(), length: 430, width: 130, thickness: 42 }
  wide = Wood { ..half("a"), length: 770, width: 230, thickness: 30 }
  attic = attic_of([for_viola, wide, back(), sides(), neck()])
  mate = Piece { id: 5, wood: wide }
  cases: List<(List<Piece>, Int)> = [
    ([], 1),
    ([Piece { ..mate, is_reserved: true }], 1),
    ([Piece { ..mate, flaws: [knot(at(385, 115), 100)] }], 1),
    ([Piece { ..mate, wood: Wood { ..wide, length: 800, split: "b" } }], 1),
    ([mate], 0),
    ([Piece { ..mate, wood: Wood { ..wide, cut_on: date("2026-01-01") } }], 0),
  ]
  for (mates, top) in cases {
    proposal = propose(box_fiddle(), [viola, box_bass()], attic + mates, date("2027-03-01"), 1)
    expect proposal.sets[0].top.map(marking => marking.piece.id) == [top]
  }
}

test "`lacking` names just the part that's missing" {
  woods: List<Wood> = [spruce(), maple(390, 120, 40), maple(420, 40, 12), maple(270, 60, 50)]
  for name in PartName.all {
    attic = attic_of(woods).filter(piece => piece.id != Int(name))
    expect for_fiddle(attic) == Proposal { sets: [], lacking: [name] }
  }
}

test "the last check refuses a piece that's used twice, and maple that doesn't match" {
  set = for_fiddle(attic_of([spruce(), back(), sides(), neck()])).sets[0]
  expect set.is_matched() and not WoodSet { ..set, neck: set.back }.is_matched()

  plain = Marking { ..set.neck[0], piece: Piece { id: 9, wood: flamed(neck(), 0) } }
  expect not WoodSet { ..set, neck: [plain] }.is_matched()
}

// ## Against a plain model
// It's written from NOTES.md, tries every set, and calls none of the search. Each outline is a
// block with a thin tail, and the block is over half as long and as wide as any piece. So a piece
// has room for one at most, and a knot at its centre spoils it. A crack that stops 95 mm short of
// one end leaves room for the block at that end alone, with the tail beside the crack. On a wedge,
// the best place always has the tail along the thick edge.

fn draw_part(edit rng: random.Rng, length: Int, count: Int) -> Part {
  width = 40 + 10 * rng.below(2)
  shape = Part {
    outline: [at(0, 0), at(length, 0), at(length, 5), at(85, 5), at(85, width), at(0, width)],
    thickness: 8 + 2 * rng.below(2),
    edge_thickness: if rng.below(3) == 0 { none } else { 2 + rng.below(6) },
    count,
  }

  redrawn(shape, 200 * rng.below(2), 100 * rng.below(2))
}

fn draw_pattern(edit rng: random.Rng, length: Int) -> Pattern {
  Pattern {
    top: draw_part(edit rng, length, 2),
    back: draw_part(edit rng, length + 10 * rng.below(2), 1 + rng.below(2)),
    sides: draw_part(edit rng, length + 10 * rng.below(2), [1, 2, 2, 3][rng.below(4)]),
    neck: draw_part(edit rng, length + 10 * rng.below(2), 1 + rng.below(2)),
  }
}

// Most pieces are thin, and from one split or one board, so that pairs compete for them.
fn draw_piece(edit rng: random.Rng, id: Int, are_most_labelled: Bool) -> Piece {
  is_labelled = (rng.below(6) > 0) == are_most_labelled
  thickness = [10, 10, 10, 10, 20, 34][rng.below(6)]
  var wood = Wood {
    shelf: "A1",
    species: if rng.below(3) == 0 { :spruce } else { :maple },
    tree: "tree {rng.below(4) / 3}",
    split: if is_labelled { "billet {rng.below(6) / 5}" } else { none },
    cut_on: date(if rng.below(12) == 0 { "2022-03-02" } else { "2022-03-01" }),
    length: [100, 115, 130, 130, 145, 160][rng.below(6)],
    width: 45 + 5 * rng.below(5),
    thickness,
    thin_edge: if rng.below(3) == 0 { rng.below(thickness + 1) } else { none },
    grain: Grain { angle: 0, lines_per_cm: 1 + rng.below(5), flame: rng.below(8) / 3 },
  }

  middle = wood.width / 2
  flaws: List<Flaw> = match rng.below(12) {
    0 => [knot(at(wood.length / 2, middle), 1)]
    1 | 2 => [crack(at(95, middle), at(wood.length, middle))]
    3 | 4 => [crack(at(0, middle), at(wood.length - 95, middle))]
    else => []
  }

  // Some of the clear, flat pieces were measured across their grain.
  if flaws.is_empty() and wood.thin_edge is none and rng.below(3) == 0 {
    wood = Wood { ..wood, length: wood.width, width: wood.length }
    wood.grain.angle = [-90, 90][rng.below(2)]
  }

  sawn_from: Int? = if rng.below(6) == 0 { none } else { rng.below(6) / 5 }
  Piece { id, wood, flaws, is_reserved: rng.below(12) == 0, sawn_from }
}

fn Pattern.plain_parts(self) -> List<Part> { [@top, @back, @sides, @neck] }
fn Part.plain_length(self) -> Int { @outline[2].x - @outline[0].x }
fn Part.plain_width(self) -> Int { @outline[4].y - @outline[0].y }

// `at` is the part's position, so the top's is 0.
fn plain_gives(piece: Piece, pattern: Pattern, at: Int, count: Int) -> Bool {
  (wood, part) = (piece.wood, pattern.plain_parts()[at])
  (along, across) = (max(wood.length, wood.width), min(wood.length, wood.width))
  (wood.species == :spruce) == (at == 0)
    and not piece.flaws.any(flaw => flaw is :knot(_))
    and part.plain_length() <= along
    and part.plain_width() <= across
    and count <= plain_layers(wood, part, redrawn(part, 0, -part.outline[0].y).outline)
}

// True if the pieces' grain runs opposite ways, or they're cracked at opposite ends, so that their
// blanks would lie head to tail.
fn plain_clash(a: Piece, b: Piece) -> Bool {
  if a.wood.grain.angle * b.wood.grain.angle < 0 { return true }

  a.flaws.first() is some(:crack(mine))
    and b.flaws.first() is some(:crack(theirs))
    and mine.from.x != theirs.from.x
}

// A piece is only worth something to an instrument that could be offered it, now or once it's dry.
fn plain_worths(attic: [Piece], pattern: Pattern, patterns: [Pattern]) -> Map<Int, Int> {
  var worths = Map.of(attic, piece => (piece.id, 0))
  for other in patterns.filter(other => other.top.plain_length() > pattern.top.plain_length()) {
    for at, part in other.plain_parts() {
      bulk = part.plain_length() * part.plain_width() * part.thickness
      for way in plain_ways(attic, other, at, cut_by: "9999-12-31") {
        for piece in way { worths[piece.id] = max(worths[piece.id], bulk) }
      }
    }
  }

  worths
}

fn plain_match(pieces: [Piece]) -> Bool {
  Set.of(pieces.map(piece => piece.id)).size == pieces.size and pieces.all(a => pieces.all(b => {
    (x, y) = (a.wood.grain, b.wood.grain)
    a.wood.species != b.wood.species
      or (x.flame <= y.flame + 1 and x.lines_per_cm <= y.lines_per_cm + 3)
  }))
}

// Returns each piece or pair that's on offer and can give the part.
fn plain_ways(
  attic: [Piece],
  pattern: Pattern,
  at: Int,
  cut_by: Str = "2022-03-01",
) -> List<List<Piece>> {
  stock = attic.filter(piece => not piece.is_reserved and piece.wood.cut_on <= date(cut_by))
  count = pattern.plain_parts()[at].count
  var ways = List<List<Piece>>()
  for i, b in stock {
    if plain_gives(b, pattern, at, count) { ways.push([b]) }
    for a in stock[..i] {
      is_split = a.wood.tree == b.wood.tree and match (a.wood.split, b.wood.split) {
        (some(mine), some(theirs)) => mine == theirs
        (none, none) => a.sawn_from is not none and a.sawn_from == b.sawn_from
        else => false
      }

      are_halves = count == 2 and [a, b].all(piece => plain_gives(piece, pattern, at, 1))
      if is_split and are_halves and not plain_clash(a, b) and plain_match([a, b]) {
        ways.push([a, b])
      }
    }
  }

  ways
}

data PlainSet { parts: List<List<Piece>> = [], pieces: List<Piece> = [] }

fn plain_sets(attic: [Piece], pattern: Pattern) -> List<PlainSet> {
  var sets: List<PlainSet> = [PlainSet {}]
  for at in 0..4 {
    ways = plain_ways(attic, pattern, at)
    sets = sets
      .flat_map(set => ways.map(way => PlainSet {
        parts: set.parts + [way],
        pieces: set.pieces + way,
      }))
      .filter(set => plain_match(set.pieces))
  }

  sets
}

fn PlainSet.rank(self, worths: Map<Int, Int>) -> (Int, Bool, F64) {
  maple_trees = Set.of(@parts[1..].flat_map(way => way.map(piece => piece.wood.tree)))
  volume = @pieces.sum(piece => {
    Wood { length, width, thickness, thin_edge, .. } = piece.wood
    F64(length * width) * F64(thickness + (thin_edge else thickness)) / 2.0
  })

  (@pieces.sum(piece => worths[piece.id]), maple_trees.size > 1, volume)
}

// Draws a workshop, and checks its proposal. Sets that tie may come in any order.
fn check_against_model(seed: u32) -> Proposal {
  var rng = random.new(seed)
  patterns = [100, 100, 115, 130].map(length => draw_pattern(edit rng, length))
  (pattern, limit) = (patterns[rng.below(3)], 1 + rng.below(4))
  attic = List.filled_by(6 + rng.below(21), at => draw_piece(edit rng, 100 - 3 * at, seed % 3 > 0))
  worths = plain_worths(attic, pattern, patterns)

  proposal = propose(pattern, patterns, attic, date("2027-03-01"), limit)
  expect proposal.lacking
    == PartName.all.filter(name => plain_ways(attic, pattern, Int(name)).is_empty())

  var left = plain_sets(attic, pattern)
  for set in proposal.sets {
    parts = [set.top, set.back, set.sides, set.neck].map(
      markings => markings.map(marking => marking.piece)
    )
    offered = PlainSet { parts, pieces: parts.flat_map(way => way) }
    expect left.has(offered)
    expect left.map(other => other.rank(worths)).min() == offered.rank(worths)
    left.retain(other => not other.pieces.any(piece => offered.pieces.has(piece)))
  }

  expect proposal.sets.size == limit or (proposal.sets.size < limit and left.is_empty())
  proposal
}

test "each set is the best of all that are left, and none is missed" (seed: u32) {
  _ = check_against_model(seed)
}

test "a thousand attics agree with the model, and reach each kind of answer" {
  set_time_limit(120s)
  proposals = List.filled_by(1000, seed => check_against_model(u32(seed)))
  sets = proposals.flat_map(proposal => proposal.sets)
  expect proposals.count(proposal => proposal.sets.size >= 2) >= 50
  expect proposals.any(proposal => proposal.sets.is_empty() and proposal.lacking.is_empty())
  expect sets.count(set => set.top.any(marking => marking.piece.wood.thin_edge is not none)) >= 50
  expect sets.any(set => set.top.size == 2 and set.top[0].piece.wood.split is none)
  for name in PartName.all {
    expect proposals.any(proposal => proposal.lacking == [name])
    expect sets.any(set => [set.top, set.back, set.sides, set.neck][Int(name)].size == 2)
  }
}
