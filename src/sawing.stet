// Saws a piece in two, straight across, and works out which flaws each length has.
import ./allowances { clearance, kerf }
import ./geometry { Point }
import ./placement { spoils }
import ./wood { Crack, Flaw, Knot, Length, Wood }

// One of the two lengths that a cut leaves. `start` is where its x = 0 was on the piece.
pub data LengthOfWood { start: Int, wood: Wood }

// Returns the length before the cut and the one after it, or none if either would be under 1 mm.
pub fn saw(wood: Wood, at: Int) -> (LengthOfWood, LengthOfWood)? {
  claim (result is not none) == (1 <= at <= wood.length - 3)
  claim if result is some((first, second)) {
    first.wood.length + 2 + second.wood.length == wood.length
      and (first.start, first.wood.length) == (0, at)
      and second.start == at + 2
      and Wood { ..first.wood, length: wood.length } == wood
      and Wood { ..second.wood, length: wood.length } == wood
  }

  kept = try Length.of(at)
  rest = try Length.of(wood.length - kept - kerf)
  (
    LengthOfWood { start: 0, wood: Wood { ..wood, length: kept } },
    LengthOfWood { start: kept + kerf, wood: Wood { ..wood, length: rest } },
  )
}

spec fn LengthOfWood.is_same_place(self, on_piece: Point, here: Point) -> Bool {
  here.x + @start == on_piece.x and here.y == on_piece.y
}

// Returns the whole flaw as it's measured from this length's corner, so it may be off the wood.
pub fn LengthOfWood.measure(self, flaw: Flaw) -> Flaw {
  claim match (flaw, result) {
    (:knot(was), :knot(now)) => now.radius == was.radius and @is_same_place(was.center, now.center)
    (:crack(was), :crack(now)) =>
      @is_same_place(was.from, now.from) and @is_same_place(was.to, now.to)
    else => false
  }

  match flaw {
    :knot(knot) => :knot(Knot { ..knot, center: @measure_point(knot.center) })
    :crack(crack) =>
      :crack(Crack { from: @measure_point(crack.from), to: @measure_point(crack.to) })
  }
}

fn LengthOfWood.measure_point(self, point: Point) -> Point {
  Point { ..point, x: point.x - @start }
}

spec fn reaches(flaw: Flaw, length: Int) -> Bool {
  match flaw {
    :knot(knot) => -knot.radius <= knot.center.x <= length + knot.radius
    :crack(crack) =>
      (crack.from.x >= 0 or crack.to.x >= 0) and (crack.from.x <= length or crack.to.x <= length)
  }
}

spec fn is_within_width(flaw: Flaw, wood: Wood) -> Bool {
  match flaw {
    :knot(knot) => 0 <= knot.center.y <= wood.width
    :crack(crack) => 0 <= crack.from.y <= wood.width and 0 <= crack.to.y <= wood.width
  }
}

// True if the point is where the crack passes, to half a millimetre across.
spec fn passes_through(crack: Crack, point: Point) -> Bool {
  (run, rise) = (crack.to.x - crack.from.x, crack.to.y - crack.from.y)
  2 * ((point.y - crack.from.y) * run - (point.x - crack.from.x) * rise).abs() <= run.abs()
}

// Returns what to record of a flaw on a piece of this length, or none if it doesn't reach it.
pub fn trim(flaw: Flaw, length: Length) -> Flaw? {
  claim (result is not none) == reaches(flaw, length)
  claim every wood: Wood {
    if wood.length == length and flaw.is_on(wood) { result == flaw }
  }

  // It could have been recorded by hand, so the piece can still be corrected.
  claim every wood: Wood {
    if wood.length == length and is_within_width(flaw, wood) and result is some(left) {
      left.is_on(wood)
    }
  }

  // No wood that a knot kept outlines from is freed for them.
  claim if flaw is :knot(_) and result is some(left) {
    every point: Point {
      if 0 <= point.x <= length and spoils(flaw, point) { spoils(left, point) }
    }
  }

  // A crack still runs as far along the piece as it did, and on the same line.
  claim if flaw is :crack(whole) and result is some(trimmed) {
    trimmed is :crack(left)
      and left.from.x == whole.from.x.clamp(0, length)
      and left.to.x == whole.to.x.clamp(0, length)
      and passes_through(whole, left.from)
      and passes_through(whole, left.to)
      and (left.from.x != whole.from.x or left.from == whole.from)
      and (left.to.x != whole.to.x or left.to == whole.to)
  }

  match flaw {
    :knot(knot) => :knot(try trim_knot(knot, length))
    :crack(crack) => :crack(try trim_crack(crack, length))
  }
}

// A centre has to be on its piece. So one that's beyond an end moves to it, and the knot becomes
// just large enough to keep outlines from all of the wood that it did before.
fn trim_knot(knot: Knot, length: Length) -> Knot? {
  x = knot.center.x.clamp(0, length)
  beyond = (knot.center.x - x).abs()
  if beyond > knot.radius { return none }

  reach = knot.radius + clearance
  half_chord = (reach * reach - beyond * beyond - 1).isqrt() + 1  // rounded up
  Knot { center: Point { ..knot.center, x }, radius: half_chord - clearance }
}

fn trim_crack(crack: Crack, length: Length) -> Crack? {
  Crack { from, to } = crack
  if max(from.x, to.x) < 0 or min(from.x, to.x) > length { return none }

  Crack { from: trim_end(from, to, length), to: trim_end(to, from, length) }
}

// Moves one end of a crack toward the other, until it's on the piece.
fn trim_end(end: Point, other: Point, length: Length) -> Point {
  proved require reaches(:crack(Crack { from: end, to: other }), length)
  claim result.x == end.x.clamp(0, length) and (result.x != end.x or result == end)
  claim min(end.y, other.y) <= result.y <= max(end.y, other.y)
  claim passes_through(Crack { from: end, to: other }, result)
  claim passes_through(Crack { from: other, to: end }, result)

  x = end.x.clamp(0, length)
  if x == end.x { return end }

  (run, rise, along) = ((other.x - end.x).abs(), other.y - end.y, (x - end.x).abs())
  Point { x, y: end.y + (2 * rise * along + run).floor_div(2 * run) }  // to the nearest
}
