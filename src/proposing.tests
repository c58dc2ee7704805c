import ./samples { at, box_bass, box_fiddle, date, knot, maple, spruce }
import ./wood { Flame, Grain, Label, Wood }

fn back() -> Wood { maple(390, 120, 40) }
fn sides() -> Wood { maple(420, 40, 12) }
fn neck() -> Wood { maple(270, 60, 50) }

// Each piece's id is its position.
fn attic_of(woods: [Wood]) -> List<Piece> {
  List.filled_by(woods.size, id => Piece { id, wood: woods[id] })
}

fn for_fiddle(attic: [Piece], limit: Size = 5) -> Proposal {
  propose(box_fiddle(), [box_fiddle(), box_bass()], attic, date("2027-03-01"), limit)
}

// Returns the ids in each set, for the top, the back, the sides and the neck.
fn chosen(attic: [Piece], limit: Size = 5) -> List<List<Int>> {
  for_fiddle(attic, limit).sets
    .map(set => (set.top + set.back + set.sides + set.neck).map(cut => cut.piece.id))
}

fn flamed(wood: Wood, flame: Flame) -> Wood {
  Wood { ..wood, grain: Grain { ..wood.grain, flame } }
}

fn half(split: Label?) -> Wood { Wood { ..spruce(), thickness: 20, split } }

test "an empty attic lacks everything" {
  expect for_fiddle([]) == Proposal { sets: [], lacking: [:top, :back, :sides, :neck] }
}

test "wood that's reserved, green or flawed isn't offered" {
  attic = attic_of([neck(), sides(), back(), spruce()])
  expect chosen(attic) == [[3, 2, 1, 0]]

  for top in [
    Piece { ..attic[3], is_reserved: true },
    Piece { ..attic[3], wood: Wood { ..spruce(), cut_on: date("2022-03-02") } },
    Piece { ..attic[3], flaws: [knot(at(200, 60), 1)] },
  ] {
    expect for_fiddle(attic[..3] + [top]) == Proposal { sets: [], lacking: [:top] }
  }
}

test "halves are paired by their split, and have to look alike" {
  maples: List<Wood> = [back(), sides(), neck()]
  tops = [
    half("a"),
    half(none),
    half("b"),
    half(none),
    Wood { ..half("a"), tree: "other" },
    half("b"),
  ]
  expect chosen(attic_of(maples + tops)) == [[5, 8, 0, 1, 2]]
  expect chosen(attic_of(maples + [half("a"), flamed(half("a"), 2)])) == []
}

test "maple that doesn't match gives no set, though no part is lacking" {
  attic = attic_of([spruce(), back(), flamed(sides(), 5), neck()])
  expect for_fiddle(attic) == Proposal { sets: [], lacking: [] }
}

test "a piece for a bigger instrument is spared, even at the cost of more wood" {
  for_bass_sides = maple(830, 130, 3)
  stout = maple(700, 120, 40)
  expect chosen(attic_of([spruce(), back(), neck(), for_bass_sides, stout])) == [[0, 1, 4, 2]]
  expect chosen(attic_of([spruce(), back(), neck(), for_bass_sides])) == [[0, 1, 3, 2]]

  for_bass_top = Wood { ..spruce(), length: 770, width: 230, thickness: 30 }
  long = Wood { ..spruce(), length: 2000, thickness: 100 }
  expect chosen(attic_of([for_bass_top, long, back(), sides(), neck()])) == [[1, 2, 3, 4]]
}

test "maple from one tree is preferred to smaller pieces from several" {
  stranger = Wood { ..sides(), tree: "other" }
  expect chosen(attic_of([spruce(), back(), neck(), stranger, maple(420, 50, 12)]))
    == [[0, 1, 4, 2]]
}

test "sets share no piece, and the one that uses least wood is first" {
  small: List<Wood> = [spruce(), back(), sides(), neck()]
  large = small.map(wood => Wood { ..wood, thickness: wood.thickness + 1 })
  expect chosen(attic_of(large + small)) == [[4, 5, 6, 7], [0, 1, 2, 3]]
  expect chosen(attic_of(large + small), 1) == [[4, 5, 6, 7]]

  // Any two of these three would make a top.
  thirds: List<Wood> = [half("a"), half("a"), half("a")]
  expect chosen(attic_of(thirds + small[1..] + large[1..])) == [[0, 1, 3, 4, 5]]
}

test "the last check refuses a piece that's used twice, and maple that doesn't match" {
  set = for_fiddle(attic_of([spruce(), back(), sides(), neck()])).sets[0]
  expect set.is_matched() and not WoodSet { ..set, neck: set.back }.is_matched()

  plain = Cut { ..set.neck[0], piece: Piece { id: 9, wood: flamed(neck(), 0) } }
  expect not WoodSet { ..set, neck: [plain] }.is_matched()
}
