// Says which pieces may be used together for one part, and how they're to be sawn.
import ./layout { Placement, are_sound, lay_out, point_same_way }
import ./pattern { Count, Part, PartName, Pattern }
import ./wood { Piece }

pub data Cut { piece: Piece, placements: List<Placement> }

spec fn point_one_way(cuts: [Cut]) -> Bool {
  every cut in cuts {
    every other in cuts {
      every a in cut.placements {
        every b in other.placements { point_same_way(a, b) }
      }
    }
  }
}

// The cuts give just the blanks that the part needs, and keep every rule of a layout. If the blanks
// are two halves, they point the same way along the grain.
pub spec fn make_part(cuts: [Cut], pattern: Pattern, name: PartName) -> Bool {
  cuts.sum(cut => cut.placements.sum(placement => placement.layers)) == pattern.part(name).count
    and (pattern.part(name).count != 2 or point_one_way(cuts))
    and every cut in cuts {
      cut.piece.wood.species == name.species
        and are_sound(cut.placements, cut.piece.wood, cut.piece.flaws, pattern.part(name))
    }
}

pub spec fn are_from_one_split(cuts: [Cut]) -> Bool {
  cuts.size == 1
    or (cuts.size == 2
      and cuts[0].piece.id != cuts[1].piece.id
      and cuts[0].piece.wood.tree == cuts[1].piece.wood.tree
      and cuts[0].piece.wood.split is not none
      and cuts[0].piece.wood.split == cuts[1].piece.wood.split)
}

// Returns where to saw `count` blanks of a part from one piece.
pub fn place_on(piece: Piece, pattern: Pattern, name: PartName, count: Count) -> List<Placement>? {
  claim if piece.wood.species == (if name == :top { :spruce } else { :maple }) {
    result == lay_out(piece.wood, piece.flaws, pattern.part(name), count)
  } else {
    result is none
  }

  if piece.wood.species != name.species { return none }
  lay_out(piece.wood, piece.flaws, pattern.part(name), count)
}

// True if the search finds room on the piece for `count` blanks of the part.
pub spec fn gives(piece: Piece, pattern: Pattern, name: PartName, count: Count) -> Bool {
  place_on(piece, pattern, name, count) is not none
}

pub spec fn give_halves(a: Piece, b: Piece, pattern: Pattern, name: PartName) -> Bool {
  pattern.part(name).count == 2
    and a.wood.tree == b.wood.tree
    and a.wood.split is not none
    and a.wood.split == b.wood.split
    and gives(a, pattern, name, 1)
    and gives(b, pattern, name, 1)
}

// A part comes from one piece. If it has two halves, it may instead take one from each of two
// pieces that were split apart. Returns none if these pieces won't do.
pub fn cut_part(pieces: [Piece], pattern: Pattern, name: PartName) -> List<Cut>? {
  claim if result is some(cuts) { make_part(cuts, pattern, name) and are_from_one_split(cuts) }
  claim if result is some(cuts) {
    cuts.size == pieces.size and every i in 0..cuts.size { cuts[i].piece == pieces[i] }
  }

  // No wood that will do is refused.
  claim (result is not none) == match pieces {
    [piece] => gives(piece, pattern, name, pattern.part(name).count)
    [a, b] => a.id != b.id and give_halves(a, b, pattern, name)
    else => false
  }

  count = pattern.part(name).count
  match pieces {
    [piece] => [Cut { piece, placements: try place_on(piece, pattern, name, count) }]
    [a, b] if count == 2 and a.id != b.id and a.wood.was_split_with(b.wood) => [
      Cut { piece: a, placements: try place_on(a, pattern, name, 1) },
      Cut { piece: b, placements: try place_on(b, pattern, name, 1) },
    ]
    else => none
  }
}
