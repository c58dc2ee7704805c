// Lays a part's outline out on one piece, as many times as it takes to get the blanks.
import ./allowances { clearance, kerf }
import ./geometry { Point, bounds_of, edge_from, polygon_reaches }
import ./grid { Grid, Shadow, disc_shadow, polygon_shadow }
import ./pattern { Count, Part }
import ./placement {
  Placement, are_apart, are_sound, avoids, follows_grain, is_on, point_same_way, spoils,
  stays_within,
}
import ./sliding { Shift, Sweep, blockage_of, leave_room, slide }
import ./taper {
  gives_layers, gives_where_it_lies, is_thick_enough_at, layers_at, leeway, most_layers,
}
import ./turning { Pose, Way, is_turned, turn }
import ./wood { Flaw, Wood }

// ## When there's room

// True if the outline, once it's turned to the grain, is no longer and no wider than the piece.
spec fn has_room(wood: Wood, part: Part, pose: Pose) -> Bool {
  every i in 0..part.outline.size {
    every j in 0..part.outline.size {
      turn(part.outline[i], wood.grain.angle, pose).x
            - turn(part.outline[j], wood.grain.angle, pose).x
          <= wood.length
        and turn(part.outline[i], wood.grain.angle, pose).y
            - turn(part.outline[j], wood.grain.angle, pose).y
          <= wood.width
    }
  }
}

// True if the wood is thick enough for these layers when the outline lies against its thick edge,
// where each corner's y is the furthest that it's beyond another's.
spec fn is_thick_enough(wood: Wood, part: Part, pose: Pose, layers: Int) -> Bool {
  layers * part.thickness + (layers - 1) * 2 <= wood.thickness and every i in 0..part.outline.size {
    every j in 0..part.outline.size {
      is_thick_enough_at(
        wood,
        part,
        layers,
        i,
        turn(part.outline[i], wood.grain.angle, pose).y
          - turn(part.outline[j], wood.grain.angle, pose).y,
      )
    }
  }
}

// ## The search

// An outline that's been turned to the grain, and lies in the piece's corner. It can move by
// `room`, and the wood is thick enough for `layers` wherever it goes.
data Stencil { pose: Pose, origin: Point, outline: List<Point>, room: Shift, layers: Int }

spec fn Stencil.is_for(self, wood: Wood, part: Part) -> Bool {
  @is_on(wood, part) and @layers >= 1 and gives_layers(wood, part, @outline, @room.y, @layers)
}

spec fn Stencil.is_on(self, wood: Wood, part: Part) -> Bool {
  @room.x >= 0
    and @room.y >= 0
    and @outline.size == part.outline.size
    and every i in 0..@outline.size {
      0 <= @outline[i].x <= wood.length - @room.x
        and 0 <= @outline[i].y <= wood.width - @room.y
        and is_turned(
          part.outline[i],
          wood.grain.angle,
          @pose,
          @outline[i].x - @origin.x,
          @outline[i].y - @origin.y,
        )
    }
}

// Returns none if the piece is too short, too narrow or too thin for one layer.
fn stencil_on(wood: Wood, part: Part, pose: Pose) -> Stencil? {
  claim if result is some(stencil) { stencil.is_for(wood, part) and stencil.pose == pose }
  claim every layers: Count {
    if has_room(wood, part, pose) and is_thick_enough(wood, part, pose, layers) {
      result is some(stencil) and gives_layers(wood, part, stencil.outline, 0, layers)
    }
  }

  turned = part.outline.map(corner => turn(corner, wood.grain.angle, pose))
  bounds = bounds_of(turned)
  room = Shift {
    x: wood.length - (bounds.right - bounds.left),
    y: wood.width - (bounds.top - bounds.bottom),
  }

  if room.x < 0 or room.y < 0 { return none }

  origin = Point { x: -bounds.left, y: -bounds.bottom }
  outline = shifted(turned, Shift { x: origin.x, y: origin.y })
  prove every layers: Count {
    if is_thick_enough(wood, part, pose, layers) {
      gives_layers(wood, part, outline, 0, layers) and gives_layers(wood, part, outline, 0, 1)
    }
  } by {
    gives_where_it_lies(wood, part, outline, layers)
  }

  Stencil { pose, origin, outline, room, layers: 0 }.kept_to(wood, part, 1)
}

// Returns the stencil with just the room in which it gives at least this many layers, if it has
// any.
fn Stencil.kept_to(take self, wood: Wood, part: Part, layers: Count) -> Stencil? {
  proved require layers <= part.count, @is_on(wood, part), @layers == 0 or @is_for(wood, part)
  claim if result is some(kept) {
    kept.is_for(wood, part)
      and kept.layers >= layers
      and kept.pose == old @pose
      and kept.outline == old @outline
  }

  // It keeps every place that's thick enough.
  claim every rise in 0..=old @room.y {
    if gives_layers(wood, part, old @outline, rise, layers) {
      result is some(kept) and kept.room.x == old @room.x and rise <= kept.room.y
    }
  }

  if layers <= @layers { return self }

  rise = min(@room.y, try leeway(wood, part, @outline, layers))
  Stencil {
    ..self,
    room: Shift { x: @room.x, y: rise },
    layers: layers_at(wood, part, @outline, rise, part.count),
  }
}

fn moved(point: Point, shift: Shift) -> Point {
  Point { x: point.x + shift.x, y: point.y + shift.y }
}

fn shifted(outline: [Point], shift: Shift) -> List<Point> {
  outline.map(corner => moved(corner, shift))
}

// Returns the stencil moved by `shift`, with no room to move further.
fn Stencil.pinned(self, shift: Shift) -> Stencil {
  claim every wood: Wood, part: Part {
    if @is_for(wood, part) and 0 <= shift.x <= @room.x and 0 <= shift.y <= @room.y {
      result.is_for(wood, part)
    }
  }

  Stencil {
    pose: @pose,
    origin: moved(@origin, shift),
    outline: shifted(@outline, shift),
    room: Shift { x: 0, y: 0 },
    layers: @layers,
  }
}

fn flaw_shadow(flaw: Flaw, grid: Grid) -> Shadow {
  claim result.grid == grid
  claim every point: Point {
    if spoils(flaw, point) { result.covers(point.x, point.y) }
  }

  match flaw {
    :knot(knot) => disc_shadow(knot.center, knot.radius + clearance, grid)
    :crack(crack) => polygon_shadow([crack.from, crack.to], clearance, grid)
  }
}

spec fn is_clear_of(outline: [Point], obstacle: Shadow) -> Bool {
  every point: Point {
    not (polygon_reaches(outline, 0, point) and obstacle.covers(point.x, point.y))
  }
}

fn Stencil.place(self, grid: Grid, obstacles: [Shadow], sweep: Sweep, layers: Int) -> Placement? {
  proved require every obstacle in obstacles { obstacle.grid == grid }
  claim if result is some(placement) {
    placement.layers == layers
      and placement.pose == @pose
      and every obstacle in obstacles { is_clear_of(placement.outline, obstacle) }
  }

  claim every wood: Wood, part: Part {
    if @is_for(wood, part) and result is some(placement) {
      is_on(placement.outline, wood)
        and follows_grain(placement, wood, part)
        and gives_layers(wood, part, placement.outline, 0, @layers)
    }
  }

  claim if obstacles.is_empty() and @room.x >= 0 and @room.y >= 0 { result is not none }

  shadow = polygon_shadow(@outline, 0, grid)
  shift = try slide(shadow, @room, obstacles, sweep)
  outline = shifted(@outline, shift)
  prove every point: Point {
    if polygon_reaches(outline, 0, point) { shadow.covers(point.x - shift.x, point.y - shift.y) }
  } by {
    shadow_moves_too(@outline, outline, shift, shadow, point)
  }

  Placement { pose: @pose, origin: moved(@origin, shift), outline, layers }
}

proof fn shadow_moves_too(
  before: [Point],
  after: [Point],
  shift: Shift,
  shadow: Shadow,
  point: Point,
) {
  require before.size == after.size, before.size <= 1 << 48
  require every i in 0..before.size {
    after[i].x == before[i].x + shift.x and after[i].y == before[i].y + shift.y
  }

  require every inner: Point {
    if polygon_reaches(before, 0, inner) { shadow.covers(inner.x, inner.y) }
  }

  require polygon_reaches(after, 0, point)
  claim shadow.covers(point.x - shift.x, point.y - shift.y)

  back = Point { x: point.x - shift.x, y: point.y - shift.y }
  prove every i in 0..before.size {
    edge_from(before, i).passes_under(back, 0) == edge_from(after, i).passes_under(point, 0)
      and edge_from(before, i).passes_over(back, 0) == edge_from(after, i).passes_over(point, 0)
  }
}

// Returns the first clear place that's thick enough for one outline, from any of these stencils.
fn place_one(wood: Wood, flaws: [Flaw], part: Part, layers: Count, posed: [Stencil]) -> Placement? {
  proved require layers <= part.count, every stencil in posed { stencil.is_for(wood, part) }
  claim if result is some(placement) {
    are_sound([placement], wood, flaws, part)
      and placement.layers == layers
      and any stencil in posed { stencil.pose == placement.pose }
  }

  claim every stencil in posed {
    if flaws.is_empty() and gives_layers(wood, part, stencil.outline, 0, layers) {
      result is not none
    }
  }

  stencils = posed.filter_map(stencil => stencil.kept_to(wood, part, layers))
  prove every stencil in stencils {
    stencil.is_for(wood, part)
      and stencil.layers >= layers
      and any other in posed { other.pose == stencil.pose }
  }

  if stencils.is_empty() { return none }

  // The coarse grid is quicker, and the fine one finds the tight fits.
  for grid in Grid.all {
    obstacles = flaws.map(flaw => flaw_shadow(flaw, grid))
    for stencil in stencils {
      if stencil.place(grid, obstacles, :from_end, layers) is some(placement) { return placement }
    }
  }

  none
}

// Each outline takes the first clear place, and gives as many of the layers that are still wanted
// as it can there. One is drawn from `first`, and any others from `rest`.
fn pack(
  wood: Wood,
  flaws: [Flaw],
  part: Part,
  first: Stencil,
  rest: Stencil,
  sweep: Sweep,
) -> List<Placement>? {
  proved require first.is_for(wood, part), rest.is_for(wood, part)
  claim if result is some(placements) { are_sound(placements, wood, flaws, part) }
  claim if result is some(placements) {
    placements.sum(placement => placement.layers) == part.count
  }

  claim if result is some(placements) {
    every placement in placements { placement.pose == first.pose or placement.pose == rest.pose }
  }

  var obstacles = flaws.map(flaw => flaw_shadow(flaw, :coarse))
  var placements = List<Placement>(), wanted: Int = part.count
  while wanted > 0 {
    invariant wanted >= 0 and placements.sum(placement => placement.layers) + wanted == part.count

    // What has been placed so far keeps every rule.
    invariant are_sound(placements, wood, flaws, part)

    // The obstacles are the shadows of the flaws, and then of the outlines so far.
    invariant obstacles.size == flaws.size + placements.size
    invariant every obstacle in obstacles { obstacle.grid == :coarse }

    // Each flaw lies in its shadow, and so does each outline with its kerf.
    invariant every i in 0..flaws.size {
      every point: Point {
        if spoils(flaws[i], point) { obstacles[i].covers(point.x, point.y) }
      }
    }

    invariant every i in 0..placements.size {
      every point: Point {
        if polygon_reaches(placements[i].outline, kerf, point) {
          obstacles[flaws.size + i].covers(point.x, point.y)
        }
      }
    }

    stencil = if placements.is_empty() { first } else { rest }
    var placement = try stencil.place(:coarse, obstacles, sweep, 1)
    prove gives_layers(wood, part, placement.outline, 0, 1)
    placement.layers = layers_at(wood, part, placement.outline, 0, wanted)
    prove stays_within(placement, wood, part)
    prove every i in 0..flaws.size { avoids(placement, flaws[i]) }
    prove every i in 0..placements.size { are_apart(placements[i], placement) }
    wanted -= placement.layers
    obstacles.push(polygon_shadow(placement.outline, kerf, :coarse))
    placements.push(placement)
  }

  placements
}

// A stencil, with the outermost places at which it's clear of the flaws.
data Range { stencil: Stencil, shadow: Shadow, shifts: List<Shift> }

// The bands are of one stencil, so what the flaws block is only worked out once.
fn ranges_of(bands: [Stencil], obstacles: [Shadow]) -> List<Range> {
  claim every range in result { bands.has(range.stencil) and range.is_in_its_room() }

  shadow = polygon_shadow(bands[0].outline, 0, :coarse)
  blockage = blockage_of(shadow, bands[0].room.x, obstacles)
  bands.filter_map(stencil => {
    shifts = blockage.outermost_shifts(stencil.room)
    if shifts.is_empty() { none } else { Range { stencil, shadow, shifts } }
  })
}

spec fn Range.is_in_its_room(self) -> Bool {
  every shift in @shifts {
    0 <= shift.x <= @stencil.room.x and 0 <= shift.y <= @stencil.room.y
  }
}

// Returns the stencil, and then the ever narrower bands of its room in which it gives more layers.
// It leaves out those that give all the blanks, or too few for another outline to give the rest.
fn Stencil.bands(self, wood: Wood, part: Part) -> List<Stencil> {
  proved require @is_for(wood, part)
  claim every band in result { band.is_for(wood, part) }

  var bands = List<Stencil>(), band = copy self
  while band.layers < part.count {
    invariant band.is_for(wood, part) and every wider in bands { wider.is_for(wood, part) }

    if band.layers + most_layers(wood, part) >= part.count { bands.push(band) }
    band = band.kept_to(wood, part, band.layers + 1) else break
  }

  bands
}

// Tries every two poses that the part allows, and every way to share its blanks between them.
// Returns a stencil that's pinned where it leaves room for another, and that other.
fn stencils_for_two(
  wood: Wood,
  flaws: [Flaw],
  part: Part,
  posed: [Stencil],
) -> (Stencil, Stencil)? {
  proved require every stencil in posed { stencil.is_for(wood, part) }
  claim if result is some((first, second)) {
    first.is_for(wood, part)
      and second.is_for(wood, part)
      and (part.count != 2 or first.pose.way == second.pose.way)
  }

  by_pose = posed.map(stencil => stencil.bands(wood, part)).filter(bands => not bands.is_empty())
  if by_pose.is_empty() { return none }

  obstacles = flaws.map(flaw => flaw_shadow(flaw, :coarse))
  ranges = by_pose.flat_map(bands => ranges_of(bands, obstacles))
  prove every range in ranges { range.stencil.is_for(wood, part) and range.is_in_its_room() }
  for first in ranges {
    with_kerf = polygon_shadow(first.stencil.outline, kerf, :coarse)
    for pose in Pose.all {
      if part.count == 2 and first.stencil.pose.way != pose.way { continue }

      // The first band that gives the rest of the blanks has all the places of the later ones.
      second = ranges.first_where(range => {
        range.stencil.pose == pose and first.stencil.layers + range.stencil.layers >= part.count
      }) else continue

      shift = leave_room(with_kerf, first.shifts, second.shadow, second.shifts) else continue
      return (first.stencil.pinned(shift), second.stencil)
    }
  }

  none
}

// Returns where to saw all of the part's blanks, or none if no way was found.
pub fn lay_out(wood: Wood, flaws: [Flaw], part: Part) -> List<Placement>? {
  claim if result is some(placements) { are_sound(placements, wood, flaws, part) }
  claim if result is some(placements) {
    placements.sum(placement => placement.layers) == part.count
  }

  claim if part.count == 2 and result is some(placements) {
    every a in placements {
      every b in placements { point_same_way(a, b) }
    }
  }

  // Clear wood that's large enough for one outline, and thick enough for all the blanks, is used.
  claim every pose: Pose {
    if flaws.is_empty()
        and is_thick_enough(wood, part, pose, part.count)
        and has_room(wood, part, pose) {
      result is not none
    }
  }

  if most_layers(wood, part) == 0 { return none }

  posed = Pose.all.filter_map(pose => stencil_on(wood, part, pose))
  if place_one(wood, flaws, part, part.count, posed) is some(placement) { return [placement] }

  for_two = stencils_for_two(wood, flaws, part, posed)
  for stencil in posed {
    // The search for two outlines misses nothing, so if it fails, only a sweep for more may work.
    if for_two is none and part.count <= 2 * stencil.layers { continue }

    for sweep in Sweep.all {
      if pack(wood, flaws, part, stencil, stencil, sweep) is some(placements) { return placements }
    }
  }

  // The first clear place was in the way, or the two need different poses.
  (first, second) = try for_two
  pack(wood, flaws, part, first, second, :from_end)
}

// Returns where to saw one blank that points this way, or none if no place was found.
pub fn lay_out_half(wood: Wood, flaws: [Flaw], part: Part, way: Way) -> Placement? {
  claim if result is some(placement) {
    are_sound([placement], wood, flaws, part)
      and placement.layers == 1
      and placement.pose.way == way
  }

  // Clear wood that's large enough for it is used.
  claim every pose: Pose {
    if pose.way == way
        and flaws.is_empty()
        and is_thick_enough(wood, part, pose, 1)
        and has_room(wood, part, pose) {
      result is not none
    }
  }

  if most_layers(wood, part) == 0 { return none }

  poses = Pose.all.filter(pose => pose.way == way)
  place_one(wood, flaws, part, 1, poses.filter_map(pose => stencil_on(wood, part, pose)))
}
