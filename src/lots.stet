// Says which sets of wood there are, and which is better, without searching for any. The claims of
// `propose` compare its answer with these.
import time { Date }
import ./marking { give_halves, gives }
import ./matching { look_alike }
import ./pattern { PartName, Pattern }
import ./sparing { worth }
import ./wood { Piece }

// The wood for one part. If it's a single piece, that's both `first` and `second`.
pub data Lot { first: Piece, second: Piece }

pub spec fn Lot.is_in(self, pieces: [Piece]) -> Bool { pieces.has(@first) and pieces.has(@second) }

pub spec fn Lot.is_on_offer(self, attic: [Piece], today: Date) -> Bool {
  @is_in(attic)
    and not @first.is_reserved
    and not @second.is_reserved
    and @first.wood.is_seasoned(today)
    and @second.wood.is_seasoned(today)
}

pub spec fn Lot.gives(self, pattern: Pattern, name: PartName) -> Bool {
  if @first == @second { return gives(@first, pattern, name) }

  give_halves(@first, @second, pattern, name) and look_alike(@first.wood.grain, @second.wood.grain)
}

// What bigger instruments lose if it's used.
pub spec fn Lot.loss(self, pattern: Pattern, patterns: [Pattern], attic: [Piece]) -> Int {
  worth(@first, pattern, patterns, attic)
    + if @first == @second { 0 } else { worth(@second, pattern, patterns, attic) }
}

// In halves of a cubic millimetre, so that a wedge's isn't rounded.
spec fn volume_of(piece: Piece) -> Int {
  wood = piece.wood
  wood.length * wood.width * (wood.thickness + (wood.thin_edge else wood.thickness))
}

pub spec fn Lot.volume(self) -> Int {
  volume_of(@first) + if @first == @second { 0 } else { volume_of(@second) }
}

pub spec fn Lot.is_apart_from(self, other: Lot) -> Bool {
  @first.id != other.first.id
    and @first.id != other.second.id
    and @second.id != other.first.id
    and @second.id != other.second.id
}

pub spec fn Lot.looks_like(self, other: Lot) -> Bool {
  look_alike(@first.wood.grain, other.first.wood.grain)
    and look_alike(@first.wood.grain, other.second.wood.grain)
    and look_alike(@second.wood.grain, other.first.wood.grain)
    and look_alike(@second.wood.grain, other.second.wood.grain)
}

// ## Sets

pub data Lots { top: Lot, back: Lot, sides: Lot, neck: Lot }

pub spec fn Lots.is_in(self, pieces: [Piece]) -> Bool {
  @top.is_in(pieces) and @back.is_in(pieces) and @sides.is_in(pieces) and @neck.is_in(pieces)
}

pub spec fn Lots.is_on_offer(self, attic: [Piece], today: Date) -> Bool {
  @top.is_on_offer(attic, today)
    and @back.is_on_offer(attic, today)
    and @sides.is_on_offer(attic, today)
    and @neck.is_on_offer(attic, today)
}

// True if each lot gives its part, they share no piece, and the maple looks alike.
pub spec fn Lots.make_a_set(self, pattern: Pattern) -> Bool {
  @top.gives(pattern, :top)
    and @back.gives(pattern, :back)
    and @sides.gives(pattern, :sides)
    and @neck.gives(pattern, :neck)
    and @top.is_apart_from(@back)
    and @top.is_apart_from(@sides)
    and @top.is_apart_from(@neck)
    and @back.is_apart_from(@sides)
    and @back.is_apart_from(@neck)
    and @sides.is_apart_from(@neck)
    and @back.looks_like(@sides)
    and @back.looks_like(@neck)
    and @sides.looks_like(@neck)
}

pub spec fn Lots.avoid(self, lot: Lot) -> Bool {
  @top.is_apart_from(lot)
    and @back.is_apart_from(lot)
    and @sides.is_apart_from(lot)
    and @neck.is_apart_from(lot)
}

pub spec fn Lots.is_apart_from(self, other: Lots) -> Bool {
  @avoid(other.top) and @avoid(other.back) and @avoid(other.sides) and @avoid(other.neck)
}

pub spec fn Lots.loss(self, pattern: Pattern, patterns: [Pattern], attic: [Piece]) -> Int {
  @top.loss(pattern, patterns, attic)
    + @back.loss(pattern, patterns, attic)
    + @sides.loss(pattern, patterns, attic)
    + @neck.loss(pattern, patterns, attic)
}

pub spec fn Lots.volume(self) -> Int {
  @top.volume() + @back.volume() + @sides.volume() + @neck.volume()
}

// The two halves of a lot are always of one tree.
pub spec fn Lots.has_one_maple_tree(self) -> Bool {
  @back.first.wood.tree == @sides.first.wood.tree and @back.first.wood.tree == @neck.first.wood.tree
}

// Sparing comes first, then maple from a single tree, and then the least wood.
pub spec fn Lots.is_as_good_as(
  self,
  other: Lots,
  pattern: Pattern,
  patterns: [Pattern],
  attic: [Piece],
) -> Bool {
  (mine, theirs) = (@loss(pattern, patterns, attic), other.loss(pattern, patterns, attic))
  if mine != theirs { return mine < theirs }
  if @has_one_maple_tree() != other.has_one_maple_tree() { return @has_one_maple_tree() }
  @volume() <= other.volume()
}

// The table's primary key makes this true of the attic.
pub spec fn have_own_ids(pieces: [Piece]) -> Bool {
  every j in 0..pieces.size {
    every i in 0..j { pieces[i].id != pieces[j].id }
  }
}
