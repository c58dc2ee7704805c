// Wood for tests to start from.
import time { Date }
import ./geometry { Coordinate, Point }
import ./wood { Crack, Flaw, Grain, Knot, Radius, Wood }

pub fn date(text: Str) -> Date { Date.parse(text) else panic("not a date") }

// Enough for both halves of a violin's top, one above the other.
pub fn spruce() -> Wood {
  Wood {
    shelf: "A1",
    species: :spruce,
    tree: "Paneveggio 7",
    cut_on: date("2010-01-15"),
    length: 420,
    width: 125,
    thickness: 40,
    grain: Grain { angle: 0, lines_per_cm: 8, flame: 0 },
  }
}

pub fn at(x: Coordinate, y: Coordinate) -> Point { Point { x, y } }
pub fn knot(center: Point, radius: Radius) -> Flaw { :knot(Knot { center, radius }) }
pub fn crack(from: Point, to: Point) -> Flaw { :crack(Crack { from, to }) }
