// Turns an outline to a piece's grain, and slides it to a place that's clear. Each search does
// that.
part of layout

// An outline that's been turned to the grain, and lies in the piece's corner. It can move by
// `room`, and the wood is thick enough for `layers` wherever it goes.
data Stencil { pose: Pose, origin: Point, outline: List<Point>, room: Shift, layers: Count }

spec fn Stencil.is_for(self, wood: Wood, part: Part) -> Bool {
  @is_on(wood, part) and gives_layers(wood, part, @outline, @room.y, @layers)
}

spec fn Stencil.is_on(self, wood: Wood, part: Part) -> Bool {
  @room.x >= 0
    and @room.y >= 0
    and @outline.size == part.outline.size
    and every i in 0..@outline.size {
      0 <= @outline[i].x <= wood.length - @room.x
        and 0 <= @outline[i].y <= wood.width - @room.y
        and is_turned(
          part.outline[i],
          wood.grain.angle,
          @pose,
          @outline[i].x - @origin.x,
          @outline[i].y - @origin.y,
        )
    }
}

// Returns none if the piece is too short, too narrow or too thin for one layer.
fn stencil_on(wood: Wood, part: Part, pose: Pose) -> Stencil? {
  claim if result is some(stencil) { stencil.is_for(wood, part) and stencil.pose == pose }
  claim every layers: Count {
    if has_room(wood, part, pose) and is_thick_enough(wood, part, pose, layers) {
      result is some(stencil) and gives_layers(wood, part, stencil.outline, 0, layers)
    }
  }

  turned = part.outline.map(corner => turn(corner, wood.grain.angle, pose))
  bounds = bounds_of(turned)
  spare = Shift {
    x: wood.length - (bounds.right - bounds.left),
    y: wood.width - (bounds.top - bounds.bottom),
  }

  if spare.x < 0 or spare.y < 0 { return none }

  origin = Point { x: -bounds.left, y: -bounds.bottom }
  outline = shifted(turned, Shift { x: origin.x, y: origin.y })
  prove every layers: Count {
    if is_thick_enough(wood, part, pose, layers) {
      gives_layers(wood, part, outline, 0, layers) and gives_layers(wood, part, outline, 0, 1)
    }
  } by {
    gives_where_it_lies(wood, part, outline, layers)
  }

  (room, layers) = try thick_part_of(spare, wood, part, outline, 1)
  Stencil { pose, origin, outline, room, layers }
}

// Returns the part of `room` in which the outline gives at least `least` layers, if there is one,
// and the number that it gives throughout that part.
fn thick_part_of(
  room: Shift,
  wood: Wood,
  part: Part,
  outline: [Point],
  least: Count,
) -> (Shift, Count)? {
  rise = min(room.y, try leeway(wood, part, outline, least))
  (Shift { x: room.x, y: rise }, layers_at(wood, part, outline, rise, part.count))
}

// Returns the stencil with just the room in which it gives at least this many layers, if it has
// any.
fn Stencil.kept_to(take self, wood: Wood, part: Part, layers: Count) -> Stencil? {
  proved require layers <= part.count, @is_for(wood, part)
  claim if result is some(kept) {
    kept.is_for(wood, part)
      and kept.layers >= layers
      and kept.pose == old @pose
      and kept.outline == old @outline
  }

  // It keeps every place that's thick enough.
  claim every rise in 0..=old @room.y {
    if gives_layers(wood, part, old @outline, rise, layers) {
      result is some(kept) and kept.room.x == old @room.x and rise <= kept.room.y
    }
  }

  if layers <= @layers { return self }

  (room, given) = try thick_part_of(@room, wood, part, @outline, layers)
  Stencil { ..self, room, layers: given }
}

fn moved(point: Point, shift: Shift) -> Point {
  Point { x: point.x + shift.x, y: point.y + shift.y }
}

fn shifted(outline: [Point], shift: Shift) -> List<Point> {
  outline.map(corner => moved(corner, shift))
}

// Returns the stencil moved by `shift`, with no room to move further.
fn Stencil.pinned(self, shift: Shift) -> Stencil {
  claim every wood: Wood, part: Part {
    if @is_for(wood, part) and 0 <= shift.x <= @room.x and 0 <= shift.y <= @room.y {
      result.is_for(wood, part)
    }
  }

  Stencil {
    pose: @pose,
    origin: moved(@origin, shift),
    outline: shifted(@outline, shift),
    room: Shift { x: 0, y: 0 },
    layers: @layers,
  }
}

fn flaw_shadow(flaw: Flaw, grid: Grid) -> Shadow {
  claim result.grid == grid
  claim every point: Point {
    if spoils(flaw, point) { result.covers(point.x, point.y) }
  }

  match flaw {
    :knot(knot) => disc_shadow(knot.center, knot.radius + clearance, grid)
    :crack(crack) => polygon_shadow([crack.from, crack.to], clearance, grid)
  }
}

spec fn is_clear_of(outline: [Point], obstacle: Shadow) -> Bool {
  every point: Point {
    not (polygon_reaches(outline, 0, point) and obstacle.covers(point.x, point.y))
  }
}

// Returns the stencil pinned at the sweep's first place that's clear of the obstacles.
fn Stencil.slid_clear(self, grid: Grid, obstacles: [Shadow], sweep: Sweep) -> Stencil? {
  proved require every obstacle in obstacles { obstacle.grid == grid }
  claim if result is some(clear) {
    clear.layers == @layers
      and clear.pose == @pose
      and every obstacle in obstacles { is_clear_of(clear.outline, obstacle) }
  }

  claim every wood: Wood, part: Part {
    if @is_for(wood, part) and result is some(clear) { clear.is_for(wood, part) }
  }

  claim if obstacles.is_empty() and @room.x >= 0 and @room.y >= 0 { result is not none }

  shadow = polygon_shadow(@outline, 0, grid)
  shift = try slide(shadow, @room, obstacles, sweep)
  clear = @pinned(shift)
  prove every point: Point {
    if polygon_reaches(clear.outline, 0, point) {
      shadow.covers(point.x - shift.x, point.y - shift.y)
    }
  } by {
    shadow_moves_too(@outline, clear.outline, shift, shadow, point)
  }

  clear
}

fn Stencil.into_placement(take self, layers: Int) -> Placement {
  claim every wood: Wood, part: Part {
    if (old self).is_for(wood, part) {
      is_on(result.outline, wood)
        and follows_grain(result, wood, part)
        and gives_layers(wood, part, result.outline, 0, old @layers)
    }
  }

  Stencil { pose, origin, outline, .. } = take self
  Placement { pose, origin, outline, layers }
}
