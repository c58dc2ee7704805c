// What's known of a piece of wood. Sizes are in millimetres.
import json { Json }
import sql { Row }
import time { Date }
import unicode
import ./geometry { Point }

pub type Species = spruce | maple
pub Species is Json
pub Species is Row

pub type Label = Text
  where it.char_count() <= 100 and not unicode.trim(it).is_empty(), "must have 1 to 100 characters",
    not it.has(0), "can't have a NUL"

// Postgres has no year 0.
pub type CuttingDate = Date where it.year >= 1, "can't be in the year 0000"

pub type Length = Int where 1 <= it <= 3000
pub type Width = Int where 1 <= it <= 1000
pub type Thickness = Int where 1 <= it <= 500
pub type ThinEdge = Int where 0 <= it <= 500

// Degrees from the piece's length (x) toward its width (y).
pub type Angle = Int where -90 <= it <= 90

pub const max_lines_per_cm = 40
pub type LinesPerCm = Int where 1 <= it <= max_lines_per_cm

// How strong the figure is, from 0 for plain wood.
pub type Flame = Int where 0 <= it <= max_flame
pub const max_flame = 5

pub data Grain is Json, Row { angle: Angle, lines_per_cm: LinesPerCm, flame: Flame }

// What an apprentice measures and writes down.
pub data Wood is Json, Row {
  shelf: Label,
  species: Species,
  tree: Label,
  split: Label? = none,  // Pieces that were split from one billet of the tree share this label.
  cut_on: CuttingDate,
  length: Length,
  width: Width,
  thickness: Thickness,
  thin_edge: ThinEdge? = none,  // A wedge thins evenly to this, from y = 0 to y = width.
  grain: Grain,
}

pub const seasoning_years = 5

// Wood that was cut on 29 February is ready on 1 March.
pub fn Wood.is_seasoned(self, today: Date) -> Bool {
  claim result
    == (today.year - @cut_on.year > 5
      or (today.year - @cut_on.year == 5
        and 100 * today.month + today.day >= 100 * @cut_on.month + @cut_on.day))
  claim if result { time.days_between(@cut_on, today) >= 5 * 365 }
  claim if time.days_between(@cut_on, today) > 5 * 366 { result }

  (@cut_on.year + seasoning_years, @cut_on.month, @cut_on.day)
    <= (today.year, today.month, today.day)
}

pub fn Wood.has(self, point: Point) -> Bool { 0 <= point.x <= @length and 0 <= point.y <= @width }

// How much thinner the piece is at its far side than along y = 0.
pub fn Wood.taper(self) -> Int { @thickness - (@thin_edge else @thickness) }

// It's doubled so that a wedge's is a whole number.
pub fn Wood.doubled_volume(self) -> Int { @length * @width * (2 * @thickness - @taper()) }

// ## Flaws

pub type Radius = Int where 1 <= it <= 500

pub data Knot { center: Point, radius: Radius }
pub data Crack { from: Point, to: Point }

// A flaw is taken to go through the whole thickness.
pub type Flaw = knot(Knot) | crack(Crack)
pub Flaw is Json { tag = :member("kind") }

pub fn Flaw.is_on(self, wood: Wood) -> Bool {
  match self {
    :knot(knot) => wood.has(knot.center)
    :crack(crack) => wood.has(crack.from) and wood.has(crack.to)
  }
}

// ## Pieces

pub data Piece {
  id: Int,
  wood: Wood,
  flaws: List<Flaw> = [],
  is_reserved: Bool = false,
  sawn_from: Int? = none,  // Every length of one recorded piece has that piece's id here.
}
