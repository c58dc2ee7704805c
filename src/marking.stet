// Marks a part's outlines out on the one or two pieces that are to give it.
import ./layout { lay_out, lay_out_half }
import ./pairing { are_a_pair }
import ./pattern { PartName, Pattern }
import ./placement { Placement, are_sound, point_same_way }
import ./turning { Way }
import ./wood { Piece, Wood }

// A piece, with the outlines that are to be sawn from it.
pub data Marking { piece: Piece, placements: List<Placement> }

// Where a blank points on its piece, in degrees from x toward y.
spec fn heading(placement: Placement, wood: Wood) -> Int {
  wood.grain.angle + if placement.pose is :as_drawn | :flipped { 0 } else { 180 }
}

// The pieces of a split are measured from the same end, so their headings can be compared.
pub spec fn are_matched(a: Placement, on_a: Wood, b: Placement, on_b: Wood) -> Bool {
  point_same_way(a, b) and (heading(a, on_a) - heading(b, on_b)).abs() <= 90
}

spec fn point_one_way(markings: [Marking]) -> Bool {
  every marking in markings {
    every other in markings {
      every a in marking.placements {
        every b in other.placements { are_matched(a, marking.piece.wood, b, other.piece.wood) }
      }
    }
  }
}

// The markings give just the blanks that the part needs, and keep every rule of a layout. If the
// blanks are two halves, they point the same way along the grain.
pub spec fn make_part(markings: [Marking], pattern: Pattern, name: PartName) -> Bool {
  markings.sum(marking => marking.placements.sum(placement => placement.layers))
      == pattern.part(name).count
    and (pattern.part(name).count != 2 or point_one_way(markings))
    and every marking in markings {
      marking.piece.wood.species == name.species
        and are_sound(
          marking.placements,
          marking.piece.wood,
          marking.piece.flaws,
          pattern.part(name),
        )
    }
}

// They're of one tree, and have the same label, or else have none and were sawn from one piece.
spec fn share_a_split(a: Piece, b: Piece) -> Bool {
  a.wood.tree == b.wood.tree
    and a.wood.split == b.wood.split
    and (a.wood.split is not none or (a.sawn_from is not none and a.sawn_from == b.sawn_from))
}

pub spec fn are_from_one_split(markings: [Marking]) -> Bool {
  markings.size == 1
    or (markings.size == 2
      and markings[0].piece.id != markings[1].piece.id
      and share_a_split(markings[0].piece, markings[1].piece))
}

// Returns where to saw the whole of a part from one piece.
pub fn place_on(piece: Piece, pattern: Pattern, name: PartName) -> List<Placement>? {
  claim if piece.wood.species == (if name == :top { :spruce } else { :maple }) {
    result == lay_out(piece.wood, piece.flaws, pattern.part(name))
  } else {
    result is none
  }

  if piece.wood.species != name.species { return none }
  lay_out(piece.wood, piece.flaws, pattern.part(name))
}

// Returns where to saw one half of a part, so that it points this way.
fn place_half_on(piece: Piece, pattern: Pattern, name: PartName, way: Way) -> Placement? {
  claim if piece.wood.species == (if name == :top { :spruce } else { :maple }) {
    result == lay_out_half(piece.wood, piece.flaws, pattern.part(name), way)
  } else {
    result is none
  }

  if piece.wood.species != name.species { return none }
  lay_out_half(piece.wood, piece.flaws, pattern.part(name), way)
}

// True if the search finds room on the piece for the whole part.
pub spec fn gives(piece: Piece, pattern: Pattern, name: PartName) -> Bool {
  place_on(piece, pattern, name) is not none
}

pub spec fn gives_half(piece: Piece, pattern: Pattern, name: PartName, way: Way) -> Bool {
  opaque
  place_half_on(piece, pattern, name, way) is not none
}

// Returns each way in which one half of the part can point on this piece.
pub fn ways_for_half(piece: Piece, pattern: Pattern, name: PartName) -> List<Way> {
  claim every way: Way { result.has(way) == gives_half(piece, pattern, name, way) }

  Way.all.filter(way => place_half_on(piece, pattern, name, way) is not none)
}

pub spec fn give_halves(a: Piece, b: Piece, pattern: Pattern, name: PartName) -> Bool {
  pattern.part(name).count == 2
    and share_a_split(a, b)
    and -90 <= a.wood.grain.angle - b.wood.grain.angle <= 90
    and any way: Way {
      gives_half(a, pattern, name, way) and gives_half(b, pattern, name, way)
    }
}

// A part comes from one piece. If it has two halves, it may instead take one from each of two
// pieces that were split or sawn apart. Returns none if these pieces won't do.
pub fn mark_part(pieces: [Piece], pattern: Pattern, name: PartName) -> List<Marking>? {
  claim if result is some(markings) {
    make_part(markings, pattern, name) and are_from_one_split(markings)
  }

  claim if result is some(markings) {
    markings.size == pieces.size and every i in 0..markings.size { markings[i].piece == pieces[i] }
  }

  // No wood that will do is refused.
  claim (result is not none) == match pieces {
    [piece] => gives(piece, pattern, name)
    [a, b] => a.id != b.id and give_halves(a, b, pattern, name)
    else => false
  }

  match pieces {
    [piece] => [Marking { piece, placements: try place_on(piece, pattern, name) }]
    [a, b] if pattern.part(name).count == 2 and are_a_pair(a, b) =>
      mark_halves(a, b, pattern, name, :forward) else mark_halves(a, b, pattern, name, :backward)
    else => none
  }
}

fn mark_halves(a: Piece, b: Piece, pattern: Pattern, name: PartName, way: Way) -> List<Marking>? {
  [
    Marking { piece: a, placements: [try place_half_on(a, pattern, name, way)] },
    Marking { piece: b, placements: [try place_half_on(b, pattern, name, way)] },
  ]
}
