// Says where wood that tapers is thick enough for blanks that taper.
import ./allowances { kerf }
import ./geometry { Bounds, Coordinate, Point, bounds_of }
import ./pattern { Count, Part }
import ./wood { Wood }

part proofs/taper

// ## The rule

// True if the wood at `y` is as thick as these layers need at the part's corner `i`, with 2 mm
// between each two. Both sides are multiplied out, so that nothing is rounded.
pub spec fn is_thick_enough_at(wood: Wood, part: Part, layers: Int, i: Int, y: Int) -> Bool {
  opaque
  corner = part.outline.get(i) else return false
  box = bounds_of(part.outline)
  (height, from_joint) = (max(box.top - box.bottom, 1), corner.y - box.bottom)
  (edge, thin_edge) = (part.edge_thickness else part.thickness, wood.thin_edge else wood.thickness)
  blank = part.thickness * (height - from_joint) + edge * from_joint
  piece = wood.thickness * (wood.width - y) + thin_edge * y
  (layers * blank + (layers - 1) * 2 * height) * wood.width <= piece * height
}

// No blank is too thin between its corners either. Each point of an outline, or inside it, is some
// weighted mean of three corners, both as it's drawn and where it lies.
pub proof fn is_thick_enough_throughout(
  wood: Wood,
  part: Part,
  layers: Int,
  outline: [Point],
  corners: [Size; 3],
  weights: [Size; 3],
) {
  require outline.size == part.outline.size, every i in corners { i < outline.size }
  require every i, corner in outline { is_thick_enough_at(wood, part, layers, i, corner.y) }

  spec box = bounds_of(part.outline)
  spec height = max(box.top - box.bottom, 1)
  spec whole = weights[0] + weights[1] + weights[2]
  spec from_joint = mix(part.outline, corners, weights) - box.bottom * whole
  spec blank = part.thickness * height * whole - part.taper() * from_joint
  spec piece = wood.thickness * wood.width * whole - wood.taper() * mix(outline, corners, weights)
  claim (layers * blank + (layers - 1) * 2 * height * whole) * wood.width <= piece * height

  weigh_corner(wood, part, layers, corners[0], outline[corners[0]].y, weights[0])
  weigh_corner(wood, part, layers, corners[1], outline[corners[1]].y, weights[1])
  weigh_corner(wood, part, layers, corners[2], outline[corners[2]].y, weights[2])
}

// The y of the corners' weighted mean, times the sum of the weights.
spec fn mix(outline: [Point], corners: [Size; 3], weights: [Size; 3]) -> Int {
  weights[0] * outline[corners[0]].y
    + weights[1] * outline[corners[1]].y
    + weights[2] * outline[corners[2]].y
}

// True if the outline gives this many layers, or any fewer, wherever it moves by up to `rise`
// toward the thin edge.
pub spec fn gives_layers(wood: Wood, part: Part, outline: [Point], rise: Int, layers: Int) -> Bool {
  layers * part.thickness + (layers - 1) * 2 <= wood.thickness and every i in 0..outline.size {
    every fewer in 1..=layers {
      every y in outline[i].y..=outline[i].y + rise { is_thick_enough_at(wood, part, fewer, i, y) }
    }
  }
}

// ## The search

// The most that any outline could give, with its joint where the wood is thickest.
pub fn most_layers(wood: Wood, part: Part) -> Int {
  (wood.thickness + kerf) / (part.thickness + kerf)
}

// Returns how far the part's corner `i` can move from `y` toward the thin edge, and still have
// enough wood for these layers. Returns none if it hasn't at `y`.
fn corner_leeway(
  wood: Wood,
  part: Part,
  box: Bounds,
  layers: Count,
  i: Size,
  y: Coordinate,
) -> Int? {
  proved require i < part.outline.size, box == bounds_of(part.outline)
  claim if result is some(most) {
    most >= 0 and every fewer in 1..=layers {
      every at in y..=y + most { is_thick_enough_at(wood, part, fewer, i, at) }
    }
  }

  claim every rise in 0..=wood.width {
    if is_thick_enough_at(wood, part, layers, i, y)
        and is_thick_enough_at(wood, part, layers, i, y + rise) {
      result is some(most) and rise <= most
    }
  }

  // These are thicknesses, times the outline's height and the piece's width.
  height = max(box.top - box.bottom, 1)
  blank = (part.thickness * height - part.taper() * (part.outline[i].y - box.bottom)) * wood.width
  piece = (wood.thickness * wood.width - wood.taper() * y) * height
  spare = piece - layers * blank - (layers - 1) * kerf * height * wood.width
  loss_per_mm = wood.taper() * height
  prove every at: Int {
    is_thick_enough_at(wood, part, layers, i, at) == (loss_per_mm * (at - y) <= spare)
  }

  prove every fewer in 1..=layers {
    every at: Int {
      if is_thick_enough_at(wood, part, layers, i, at) {
        is_thick_enough_at(wood, part, fewer, i, at)
      }
    }
  } by {
    fewer_need_less(wood, part, layers, fewer, i, at)
  }

  if spare < 0 { return none }
  if loss_per_mm > 0 { spare / loss_per_mm } else { wood.width }
}

// Returns how far the outline can move toward the thin edge and still give this many layers, up to
// the piece's width. Returns none if the wood is too thin where it lies.
pub fn leeway(wood: Wood, part: Part, outline: [Point], layers: Count) -> Int? {
  require outline.size == part.outline.size
  claim if result is some(most) {
    0 <= most <= wood.width and gives_layers(wood, part, outline, most, layers)
  }

  // No place that's thick enough is left out.
  claim every rise in 0..=wood.width {
    if gives_layers(wood, part, outline, rise, layers) { result is some(most) and rise <= most }
  }

  if layers > most_layers(wood, part) { return none }

  box = bounds_of(part.outline)
  var most: Int = wood.width
  for i, corner in outline {
    // The corners so far can all move by `most`.
    invariant 0 <= most <= wood.width and gives_layers(wood, part, outline[..i], most, layers)

    // The whole outline can move no further.
    invariant every rise in 0..=wood.width {
      if gives_layers(wood, part, outline, rise, layers) { rise <= most }
    }

    most = min(most, try corner_leeway(wood, part, box, layers, i, corner.y))
  }

  most
}

// Returns how many layers the outline gives, of those that are wanted, once it has moved by `rise`
// toward the thin edge.
pub fn layers_at(wood: Wood, part: Part, outline: [Point], rise: Int, wanted: Count) -> Int {
  require outline.size == part.outline.size, 0 <= rise <= wood.width
  claim 0 <= result <= wanted and gives_layers(wood, part, outline, rise, result)
  claim every layers in 1..=wanted {
    if gives_layers(wood, part, outline, rise, layers) { layers <= result }
  }

  for layers in reverse 1..wanted + 1 {
    if leeway(wood, part, outline, layers) is some(most) and rise <= most { return layers }
  }

  0
}
