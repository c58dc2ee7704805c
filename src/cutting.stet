// Says which pieces may be used together for one part, and how they're to be sawn.
import ./layout { Placement, are_sound, lay_out, lay_out_half, point_same_way }
import ./pattern { Part, PartName, Pattern }
import ./turning { Way }
import ./wood { Piece, Wood }

pub data Cut { piece: Piece, placements: List<Placement> }

// Where a blank points on its piece, in degrees from x toward y.
spec fn heading(placement: Placement, wood: Wood) -> Int {
  wood.grain.angle + if placement.pose is :as_drawn | :flipped { 0 } else { 180 }
}

// The pieces of a split are measured from the same end, so their headings can be compared.
pub spec fn are_matched(a: Placement, on_a: Wood, b: Placement, on_b: Wood) -> Bool {
  point_same_way(a, b) and (heading(a, on_a) - heading(b, on_b)).abs() <= 90
}

spec fn point_one_way(cuts: [Cut]) -> Bool {
  every cut in cuts {
    every other in cuts {
      every a in cut.placements {
        every b in other.placements { are_matched(a, cut.piece.wood, b, other.piece.wood) }
      }
    }
  }
}

// The cuts give just the blanks that the part needs, and keep every rule of a layout. If the blanks
// are two halves, they point the same way along the grain.
pub spec fn make_part(cuts: [Cut], pattern: Pattern, name: PartName) -> Bool {
  cuts.sum(cut => cut.placements.sum(placement => placement.layers)) == pattern.part(name).count
    and (pattern.part(name).count != 2 or point_one_way(cuts))
    and every cut in cuts {
      cut.piece.wood.species == name.species
        and are_sound(cut.placements, cut.piece.wood, cut.piece.flaws, pattern.part(name))
    }
}

// They're of one tree, and have the same label, or else have none and were sawn from one piece.
spec fn share_a_split(a: Piece, b: Piece) -> Bool {
  a.wood.tree == b.wood.tree
    and a.wood.split == b.wood.split
    and (a.wood.split is not none or (a.sawn_from is not none and a.sawn_from == b.sawn_from))
}

pub spec fn are_from_one_split(cuts: [Cut]) -> Bool {
  cuts.size == 1
    or (cuts.size == 2
      and cuts[0].piece.id != cuts[1].piece.id
      and share_a_split(cuts[0].piece, cuts[1].piece))
}

// Returns where to saw the whole of a part from one piece.
pub fn place_on(piece: Piece, pattern: Pattern, name: PartName) -> List<Placement>? {
  claim if piece.wood.species == (if name == :top { :spruce } else { :maple }) {
    result == lay_out(piece.wood, piece.flaws, pattern.part(name))
  } else {
    result is none
  }

  if piece.wood.species != name.species { return none }
  lay_out(piece.wood, piece.flaws, pattern.part(name))
}

// Returns where to saw one half of a part, so that it points this way.
fn place_half_on(piece: Piece, pattern: Pattern, name: PartName, way: Way) -> Placement? {
  claim if piece.wood.species == (if name == :top { :spruce } else { :maple }) {
    result == lay_out_half(piece.wood, piece.flaws, pattern.part(name), way)
  } else {
    result is none
  }

  if piece.wood.species != name.species { return none }
  lay_out_half(piece.wood, piece.flaws, pattern.part(name), way)
}

// True if the search finds room on the piece for the whole part.
pub spec fn gives(piece: Piece, pattern: Pattern, name: PartName) -> Bool {
  place_on(piece, pattern, name) is not none
}

pub spec fn gives_half(piece: Piece, pattern: Pattern, name: PartName, way: Way) -> Bool {
  opaque
  place_half_on(piece, pattern, name, way) is not none
}

// Returns each way in which one half of the part can point on this piece.
pub fn ways_for_half(piece: Piece, pattern: Pattern, name: PartName) -> List<Way> {
  claim every way: Way { result.has(way) == gives_half(piece, pattern, name, way) }

  Way.all.filter(way => place_half_on(piece, pattern, name, way) is not none)
}

pub spec fn give_halves(a: Piece, b: Piece, pattern: Pattern, name: PartName) -> Bool {
  pattern.part(name).count == 2
    and share_a_split(a, b)
    and -90 <= a.wood.grain.angle - b.wood.grain.angle <= 90
    and any way: Way {
      gives_half(a, pattern, name, way) and gives_half(b, pattern, name, way)
    }
}

fn are_a_pair(a: Piece, b: Piece) -> Bool {
  a.id != b.id and a.was_split_with(b) and a.wood.grain.runs_with(b.wood.grain)
}

// A part comes from one piece. If it has two halves, it may instead take one from each of two
// pieces that were split or sawn apart. Returns none if these pieces won't do.
pub fn cut_part(pieces: [Piece], pattern: Pattern, name: PartName) -> List<Cut>? {
  claim if result is some(cuts) { make_part(cuts, pattern, name) and are_from_one_split(cuts) }
  claim if result is some(cuts) {
    cuts.size == pieces.size and every i in 0..cuts.size { cuts[i].piece == pieces[i] }
  }

  // No wood that will do is refused.
  claim (result is not none) == match pieces {
    [piece] => gives(piece, pattern, name)
    [a, b] => a.id != b.id and give_halves(a, b, pattern, name)
    else => false
  }

  match pieces {
    [piece] => [Cut { piece, placements: try place_on(piece, pattern, name) }]
    [a, b] if pattern.part(name).count == 2 and are_a_pair(a, b) =>
      cut_halves(a, b, pattern, name, :forward) else cut_halves(a, b, pattern, name, :backward)
    else => none
  }
}

fn cut_halves(a: Piece, b: Piece, pattern: Pattern, name: PartName, way: Way) -> List<Cut>? {
  [
    Cut { piece: a, placements: [try place_half_on(a, pattern, name, way)] },
    Cut { piece: b, placements: [try place_half_on(b, pattern, name, way)] },
  ]
}
