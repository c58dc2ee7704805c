// The algebra of two tapers.
part of taper

proof fn fewer_need_less(wood: Wood, part: Part, layers: Int, fewer: Int, i: Int, y: Int) {
  require fewer <= layers, is_thick_enough_at(wood, part, layers, i, y)
  claim is_thick_enough_at(wood, part, fewer, i, y)

  box = bounds_of(part.outline)
  (height, from_joint) = (max(box.top - box.bottom, 1), part.outline[i].y - box.bottom)
  edge = part.edge_thickness else part.thickness
  blank = part.thickness * (height - from_joint) + edge * from_joint
  prove blank >= 0
}

// An outline that's thick enough at each corner gives that many layers, or any fewer.
pub proof fn gives_where_it_lies(wood: Wood, part: Part, outline: [Point], layers: Int) {
  require layers >= 1, layers * part.thickness + (layers - 1) * 2 <= wood.thickness
  require every i in 0..outline.size { is_thick_enough_at(wood, part, layers, i, outline[i].y) }
  claim gives_layers(wood, part, outline, 0, layers) and gives_layers(wood, part, outline, 0, 1)

  prove every i in 0..outline.size {
    every fewer in 1..=layers { is_thick_enough_at(wood, part, fewer, i, outline[i].y) }
  } by {
    fewer_need_less(wood, part, layers, fewer, i, outline[i].y)
  }
}

proof fn weigh_corner(wood: Wood, part: Part, layers: Int, i: Int, y: Int, weight: Int) {
  require 0 <= i < part.outline.size, weight >= 0, is_thick_enough_at(wood, part, layers, i, y)

  spec box = bounds_of(part.outline)
  spec height = max(box.top - box.bottom, 1)
  spec blank = part.thickness * height - part.taper() * (part.outline[i].y - box.bottom)
  spec need = (layers * blank + (layers - 1) * 2 * height) * wood.width
  spec has = (wood.thickness * wood.width - wood.taper() * y) * height
  claim need * weight <= has * weight
}
