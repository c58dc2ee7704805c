// Says where wood that tapers is thick enough for blanks that taper.
import ./geometry { Point, bounds_of }
import ./pattern { Count, Part }
import ./wood { Wood }

pub const kerf = 2  // what the saw takes, between two outlines or two layers

// ## The rule

// True if the wood at `y` is as thick as these layers need at the part's corner `i`, with 2 mm
// between each two. Both sides are multiplied out, so that nothing is rounded.
pub spec fn is_thick_enough_at(wood: Wood, part: Part, layers: Int, i: Int, y: Int) -> Bool {
  opaque
  corner = part.outline.get(i) else return false
  box = bounds_of(part.outline)
  (height, from_joint) = (max(box.top - box.bottom, 1), corner.y - box.bottom)
  (edge, thin_edge) = (part.edge_thickness else part.thickness, wood.thin_edge else wood.thickness)
  blank = part.thickness * (height - from_joint) + edge * from_joint
  piece = wood.thickness * (wood.width - y) + thin_edge * y
  (layers * blank + (layers - 1) * 2 * height) * wood.width <= piece * height
}

// True if the outline gives this many layers, or any fewer, wherever it moves by up to `rise`
// toward the thin edge.
pub spec fn gives_layers(wood: Wood, part: Part, outline: [Point], rise: Int, layers: Int) -> Bool {
  layers * part.thickness + (layers - 1) * 2 <= wood.thickness and every i in 0..outline.size {
    every fewer in 1..=layers {
      every y in outline[i].y..=outline[i].y + rise { is_thick_enough_at(wood, part, fewer, i, y) }
    }
  }
}

// ## The search

// The most that any outline could give, with its joint where the wood is thickest.
pub fn most_layers(wood: Wood, part: Part) -> Int {
  (wood.thickness + kerf) / (part.thickness + kerf)
}

// Returns how far the outline can move toward the thin edge and still give this many layers, up to
// the piece's width. Returns none if the wood is too thin where it lies.
pub fn leeway(wood: Wood, part: Part, outline: [Point], layers: Count) -> Int? {
  require outline.size == part.outline.size
  claim if result is some(rise) {
    rise >= 0 and gives_layers(wood, part, outline, rise, layers)
  }

  if layers > most_layers(wood, part) { return none }

  box = bounds_of(part.outline)
  height = max(box.top - box.bottom, 1)
  var rise: Int = wood.width
  for i, corner in outline {
    // These are thicknesses, times the outline's height and the piece's width.
    blank = (part.thickness * height - part.taper() * (part.outline[i].y - box.bottom)) * wood.width
    piece = (wood.thickness * wood.width - wood.taper() * corner.y) * height
    spare = piece - layers * blank - (layers - 1) * kerf * height * wood.width
    if spare < 0 { return none }
    if wood.taper() > 0 { rise = min(rise, spare / (wood.taper() * height)) }
  }

  rise
}

// Returns how many layers the outline gives, of those that are wanted, once it has moved by `rise`
// toward the thin edge.
pub fn layers_at(wood: Wood, part: Part, outline: [Point], rise: Int, wanted: Count) -> Int {
  require outline.size == part.outline.size
  claim 0 <= result <= wanted and gives_layers(wood, part, outline, rise, result)

  for layers in reverse 1..=wanted {
    if leeway(wood, part, outline, layers) is some(most) and rise <= most { return layers }
  }

  0
}
