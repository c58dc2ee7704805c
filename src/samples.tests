// Wood and patterns for tests to start from, and a ruler to check the answers with.
import random
import time { Date }
import ./geometry { Coordinate, Point }
import ./pattern { Count, Part, Pattern }
import ./wood { Crack, Flaw, Grain, Knot, Length, Radius, Thickness, Width, Wood }

pub fn date(text: Str) -> Date { Date.parse(text) else panic("not a date") }

// Enough for both halves of a violin's top, one above the other.
pub fn spruce() -> Wood {
  Wood {
    shelf: "A1",
    species: :spruce,
    tree: "Paneveggio 7",
    cut_on: date("2010-01-15"),
    length: 420,
    width: 125,
    thickness: 40,
    grain: Grain { angle: 0, lines_per_cm: 8, flame: 0 },
  }
}

pub fn at(x: Coordinate, y: Coordinate) -> Point { Point { x, y } }
pub fn knot(center: Point, radius: Radius) -> Flaw { :knot(Knot { center, radius }) }
pub fn crack(from: Point, to: Point) -> Flaw { :crack(Crack { from, to }) }

pub fn draw_flaw(edit rng: random.Rng, wood: Wood) -> Flaw {
  ends = [0, 1].map(_ => at(rng.below(wood.length + 1), rng.below(wood.width + 1)))
  if rng.below(2) == 0 { knot(ends[0], 1 + rng.below(20)) } else { crack(ends[0], ends[1]) }
}

pub fn block(length: Length, width: Width, thickness: Thickness, count: Count = 1) -> Part {
  Part { outline: [at(0, 0), at(length, 0), at(length, width), at(0, width)], thickness, count }
}

// The same shape, drawn further from the origin.
pub fn redrawn(part: Part, x: Int, y: Int) -> Part {
  Part { ..part, outline: part.outline.map(corner => at(corner.x + x, corner.y + y)) }
}

pub fn box_fiddle() -> Pattern {
  Pattern {
    top: block(360, 110, 17, 2),
    back: block(380, 110, 17, 2),
    sides: block(400, 36, 2, 3),
    neck: block(260, 56, 44),
  }
}

pub fn box_bass() -> Pattern {
  Pattern {
    top: block(770, 230, 30, 2),
    back: block(800, 230, 30, 2),
    sides: block(830, 130, 3, 3),
    neck: block(490, 165, 70),
  }
}

pub fn maple(length: Length, width: Width, thickness: Thickness) -> Wood {
  grain = Grain { angle: 0, lines_per_cm: 5, flame: 3 }
  Wood { ..spruce(), species: :maple, tree: "Bosnia 2", length, width, thickness, grain }
}

// ## Plain tapers, in fractions

// Returns how many layers an outline gives where it lies. Each takes its own thickness and one
// kerf, and the last has no kerf.
pub fn plain_layers(wood: Wood, part: Part, outline: [Point]) -> Int {
  heights = part.outline.map(corner => Int(corner.y)).sorted()
  (joint, edge) = (heights[0], heights[heights.size - 1])
  (thick, thin) = (wood.thickness, wood.thin_edge else wood.thickness)
  var layers = Int.max_value()
  for i, corner in outline {
    has = ((thin + 2) * wood.width + (thick - thin) * (wood.width - corner.y), wood.width)
    takes = if part.edge_thickness is some(least) and edge > joint {
      extra = (part.thickness - least) * (edge - part.outline[i].y)
      ((least + 2) * (edge - joint) + extra, edge - joint)
    } else {
      (part.thickness + 2, 1)
    }

    layers = min(layers, has.0 * takes.1 / (has.1 * takes.0))
  }

  layers
}

// ## Plain geometry, in floats

fn distance(point: Point, a: Point, b: Point) -> F64 {
  (x, y, run, rise) = (F64(point.x - a.x), F64(point.y - a.y), F64(b.x - a.x), F64(b.y - a.y))
  t = if a == b {
    0.0
  } else {
    ((x * run + y * rise) / (run * run + rise * rise)).clamp(0.0, 1.0)
  }

  ((x - t * run).powi(2) + (y - t * rise).powi(2)).sqrt()
}

fn side(a: Point, b: Point, point: Point) -> Int {
  ((b.x - a.x) * (point.y - a.y) - (b.y - a.y) * (point.x - a.x)).sign()
}

// Returns how far the line from `a` to `b` is from the polygon, which is 0 if it enters it.
pub fn gap(outline: [Point], a: Point, b: Point) -> F64 {
  var least = F64.infinity(), is_inside = false
  for i, c in outline {
    d = outline[(i + 1) % outline.size]
    if side(a, b, c) * side(a, b, d) < 0 and side(c, d, a) * side(c, d, b) < 0 { return 0.0 }
    if (c.y > a.y) != (d.y > a.y) and (side(c, d, a) > 0) == (d.y > c.y) {
      is_inside = not is_inside
    }

    for each_gap in [distance(a, c, d), distance(b, c, d), distance(c, a, b), distance(d, a, b)] {
      least = min(least, each_gap)
    }
  }

  if is_inside { 0.0 } else { least }
}
