// Wood and patterns for tests to start from.
import time { Date }
import ./geometry { Coordinate, Point }
import ./pattern { Count, Part, Pattern }
import ./wood { Crack, Flaw, Grain, Knot, Length, Radius, Thickness, Width, Wood }

pub fn date(text: Str) -> Date { Date.parse(text) else panic("not a date") }

// Enough for both halves of a violin's top, one above the other.
pub fn spruce() -> Wood {
  Wood {
    shelf: "A1",
    species: :spruce,
    tree: "Paneveggio 7",
    cut_on: date("2010-01-15"),
    length: 420,
    width: 125,
    thickness: 40,
    grain: Grain { angle: 0, lines_per_cm: 8, flame: 0 },
  }
}

pub fn at(x: Coordinate, y: Coordinate) -> Point { Point { x, y } }
pub fn knot(center: Point, radius: Radius) -> Flaw { :knot(Knot { center, radius }) }
pub fn crack(from: Point, to: Point) -> Flaw { :crack(Crack { from, to }) }

pub fn block(length: Length, width: Width, thickness: Thickness, count: Count = 1) -> Part {
  Part { outline: [at(0, 0), at(length, 0), at(length, width), at(0, width)], thickness, count }
}

// The same shape, drawn further from the origin.
pub fn redrawn(part: Part, x: Int, y: Int) -> Part {
  Part { ..part, outline: part.outline.map(corner => at(corner.x + x, corner.y + y)) }
}

pub fn box_fiddle() -> Pattern {
  Pattern {
    top: block(360, 110, 17, 2),
    back: block(380, 110, 17, 2),
    sides: block(400, 36, 2, 3),
    neck: block(260, 56, 44),
  }
}

pub fn box_bass() -> Pattern {
  Pattern {
    top: block(770, 230, 30, 2),
    back: block(800, 230, 30, 2),
    sides: block(830, 130, 3, 3),
    neck: block(490, 165, 70),
  }
}

pub fn maple(length: Length, width: Width, thickness: Thickness) -> Wood {
  grain = Grain { angle: 0, lines_per_cm: 5, flame: 3 }
  Wood { ..spruce(), species: :maple, tree: "Bosnia 2", length, width, thickness, grain }
}
