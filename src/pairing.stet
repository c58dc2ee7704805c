// Says which two pieces may each give one half of a part. Reservations, proposals and sparing all
// ask here. `give_halves` in src/marking.stet states the rule apart from this, and judges them all.
import ./matching { look_alike }
import ./turning { Way }
import ./wood { Piece }

// Names the pieces that were split or sawn apart from each other. It has the tree, since two
// billets of different trees may have been given the same label.
pub data Split { tree: Str, origin: Origin }
pub type Origin = labelled(Str) | sawn_from(Int)

// Returns none for a piece that has no label and hasn't been sawn.
pub fn split_of(piece: Piece) -> Split? {
  tree = piece.wood.tree
  if piece.wood.split is some(label) { return Split { tree, origin: :labelled(label) } }
  Split { tree, origin: :sawn_from(try piece.sawn_from) }
}

pub fn are_of_one_split(a: Piece, b: Piece) -> Bool {
  split_of(a) is some(split) and split_of(b) == split
}

// This is all that a reservation asks. It leaves out `look_alike` on purpose, since a maker who has
// seen the wood may reserve a pair that the service wouldn't offer.
pub fn are_a_pair(a: Piece, b: Piece) -> Bool {
  // Beyond a right angle, the records can't say which ends of two pieces match.
  a.id != b.id and (a.wood.grain.angle - b.wood.grain.angle).abs() <= 90 and are_of_one_split(a, b)
}

// A pair is only proposed, or spared for a bigger instrument, if it looks alike too.
pub fn are_a_pair_to_offer(a: Piece, b: Piece) -> Bool {
  look_alike(a.wood.grain, b.wood.grain) and are_a_pair(a, b)
}

// True if two halves can point the same way, given the ways in which each fits on its piece.
pub fn share_a_way(a: [Way], b: [Way]) -> Bool { a.any(way => b.has(way)) }
