// Saws a piece in two, straight across, and works out which flaws each length has.
import ./geometry { Point }
import ./layout { clearance }
import ./taper { kerf }
import ./wood { Crack, Flaw, Knot, Length, Wood }

// One of the two lengths. `start` is where its x = 0 was on the piece.
pub data Stretch { start: Int, wood: Wood }

// Returns the length before the cut and the one after it, or none if either would be under 1 mm.
pub fn saw(wood: Wood, at: Int) -> (Stretch, Stretch)? {
  kept = try Length.of(at)
  rest = try Length.of(wood.length - kept - kerf)
  (
    Stretch { start: 0, wood: Wood { ..wood, length: kept } },
    Stretch { start: kept + kerf, wood: Wood { ..wood, length: rest } },
  )
}

// Returns the whole flaw as it's measured from this length's corner, so it may be off the wood.
pub fn Stretch.measure(self, flaw: Flaw) -> Flaw {
  match flaw {
    :knot(knot) => :knot(Knot { ..knot, center: @measure_point(knot.center) })
    :crack(crack) =>
      :crack(Crack { from: @measure_point(crack.from), to: @measure_point(crack.to) })
  }
}

fn Stretch.measure_point(self, point: Point) -> Point { Point { ..point, x: point.x - @start } }

// Returns what to record of a flaw on a piece of this length, or none if it doesn't reach it.
pub fn trim(flaw: Flaw, length: Length) -> Flaw? {
  match flaw {
    :knot(knot) => :knot(try trim_knot(knot, length))
    :crack(crack) => :crack(try trim_crack(crack, length))
  }
}

// A centre has to be on its piece. So one that's beyond an end moves to it, and the knot becomes
// just large enough to keep outlines from all of the wood that it did before.
fn trim_knot(knot: Knot, length: Length) -> Knot? {
  x = knot.center.x.clamp(0, length)
  beyond = (knot.center.x - x).abs()
  if beyond > knot.radius { return none }

  reach = knot.radius + clearance
  half_chord = (reach * reach - beyond * beyond - 1).isqrt() + 1  // rounded up
  Knot { center: Point { ..knot.center, x }, radius: half_chord - clearance }
}

fn trim_crack(crack: Crack, length: Length) -> Crack? {
  Crack { from, to } = crack
  if max(from.x, to.x) < 0 or min(from.x, to.x) > length { return none }

  Crack { from: trim_end(from, to, length), to: trim_end(to, from, length) }
}

// Moves one end of a crack toward the other, until it's on the piece.
fn trim_end(end: Point, other: Point, length: Length) -> Point {
  x = end.x.clamp(0, length)
  if x == end.x { return end }

  (run, rise, along) = ((other.x - end.x).abs(), other.y - end.y, (x - end.x).abs())
  Point { x, y: end.y + (2 * rise * along + run).floor_div(2 * run) }  // to the nearest
}
