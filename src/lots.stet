// Says which sets of wood there are, and which is better, without searching for any. The claims of
// `propose` compare its answer with these.
import time { Date }
import ./cutting { give_halves, gives }
import ./matching { look_alike }
import ./pattern { PartName, Pattern }
import ./sparing { worth }
import ./wood { Piece }

// The wood for one part. If it's a single piece, that's both `first` and `second`.
pub data Lot { first: Piece, second: Piece }

pub spec fn Lot.is_in(self, pieces: [Piece]) -> Bool { pieces.has(@first) and pieces.has(@second) }

pub spec fn Lot.is_on_offer(self, attic: [Piece], today: Date) -> Bool {
  @is_in(attic)
    and not @first.is_reserved
    and not @second.is_reserved
    and @first.wood.is_seasoned(today)
    and @second.wood.is_seasoned(today)
}

pub spec fn Lot.gives(self, pattern: Pattern, name: PartName) -> Bool {
  if @first == @second {
    return gives(@first, pattern, name, pattern.part(name).count)
  }

  give_halves(@first, @second, pattern, name) and look_alike(@first.wood.grain, @second.wood.grain)
}

// What bigger instruments lose if it's used.
pub spec fn Lot.loss(self, pattern: Pattern, patterns: [Pattern]) -> Int {
  worth(@first, pattern, patterns)
    + if @first == @second { 0 } else { worth(@second, pattern, patterns) }
}

pub spec fn Lot.volume(self) -> Int {
  @first.wood.volume() + if @first == @second { 0 } else { @second.wood.volume() }
}

// The database's key sees to this.
pub spec fn have_own_ids(pieces: [Piece]) -> Bool {
  every j in 0..pieces.size {
    every i in 0..j { pieces[i].id != pieces[j].id }
  }
}
