import random
import ./pattern { Corner }
import ./samples { at, block, crack, gap, knot, plain_layers, redrawn, spruce }
import ./wood { Angle, Grain, Length, Thickness, ThinEdge, Width }

fn plank(length: Length, width: Width, thickness: Thickness = 10, angle: Angle = 0) -> Wood {
  Wood { ..spruce(), length, width, thickness, grain: Grain { ..spruce().grain, angle } }
}

// Returns each placement's origin and layers.
fn places(wood: Wood, flaws: [Flaw], part: Part) -> List<(Int, Int, Int)> {
  (lay_out(wood, flaws, part) else []).map(
    placement => (Int(placement.origin.x), Int(placement.origin.y), placement.layers)
  )
}

test "an outline fits a piece of its own size, and none that's smaller" {
  part = block(100, 40, 10)
  expect places(plank(100, 40), [], part) == [(0, 0, 1)]
  for wood in [plank(99, 40), plank(100, 39), plank(100, 40, 9)] {
    expect places(wood, [], part) == []
  }
}

test "an outline turns with the grain, even if it would fit unturned" {
  part = block(100, 40, 10)
  expect places(plank(100, 40, angle: 2), [], part) == []
  expect places(plank(100, 40, angle: 90), [], part) == []
  expect places(plank(40, 100, angle: 90), [], part) == [(40, 0, 1)]
  expect lay_out(plank(110, 90, angle: 30), [], part)?.first()?.outline
    == [at(20, 0), at(107, 50), at(87, 85), at(0, 35)]
}

test "an outline keeps more than 3 mm from a flaw" {
  part = block(100, 40, 10)
  expect places(plank(100, 60), [knot(at(50, 10), 6)], part) == [(0, 20, 1)]
  expect places(plank(100, 59), [knot(at(50, 10), 6)], part) == []
  expect places(plank(135, 40), [crack(at(0, 20), at(30, 20))], part) == [(35, 0, 1)]
  expect places(plank(134, 40), [crack(at(0, 20), at(30, 20))], part) == [(34, 0, 1)]
  expect places(plank(133, 40), [crack(at(0, 20), at(30, 20))], part) == []
}

test "a knot can lie in the waste, whichever corner it's in" {
  triangle = Part { outline: [at(0, 0), at(100, 0), at(0, 60)], thickness: 10, count: 1 }
  for (center, pose) in [
    (at(95, 55), Pose.as_drawn),
    (at(95, 5), Pose.flipped),
    (at(5, 55), Pose.end_for_end),
    (at(5, 5), Pose.rotated),
  ] {
    expect lay_out(plank(100, 60), [knot(center, 4)], triangle)?.first()?.pose == pose
  }
}

test "blanks are sliced from one outline where the wood is thick enough, allowing for the saw" {
  part = block(100, 40, 10, 3)
  expect places(plank(100, 40, 34), [], part) == [(0, 0, 3)]
  expect places(plank(100, 40, 33), [], part) == []
  expect places(plank(100, 83, 33), [], part) == [(0, 0, 2), (0, 43, 1)]
  expect places(plank(100, 82, 33), [], part) == []
  expect places(plank(310, 40), [], part) == [(0, 0, 1), (105, 0, 1), (210, 0, 1)]
}

test "two outlines go side by side beyond a knot that would leave room for only one" {
  expect places(plank(130, 83), [knot(at(5, 10), 5)], block(100, 40, 10, 2))
    == [(15, 0, 1), (0, 43, 1)]
}

test "two outlines fit a clear piece whichever way its grain slants" {
  expect places(plank(135, 113, angle: each(-20, 20)), [], block(100, 40, 10, 2)).size == 2
}

test "two halves lie as mirror images, with a knot in the waste of each" {
  pentagon = Part {
    outline: [at(0, 0), at(100, 0), at(100, 20), at(50, 60), at(0, 20)],
    thickness: 10,
    count: 2,
  }

  knots = [at(5, 5), at(95, 5), at(5, 120), at(95, 120)].map(center => knot(center, 15))
  expect places(plank(100, 125), knots, pentagon).size == 2
}

// ## Wedges

fn wedge_of(length: Length, width: Width, thickness: Thickness, thin_edge: ThinEdge) -> Wood {
  Wood { ..plank(length, width, thickness), thin_edge }
}

fn plate(count: Count) -> Part { Part { ..block(100, 40, 10, count), edge_thickness: 4 } }

test "a blank that tapers fits a wedge of its own shape, and none that's thinner" {
  expect places(wedge_of(100, 40, 10, 4), [], plate(1)) == [(0, 0, 1)]
  expect places(wedge_of(100, 40, 22, 10), [], plate(2)) == [(0, 0, 2)]
  for wood in [wedge_of(100, 40, 21, 10), wedge_of(100, 40, 22, 9), plank(100, 40, 21)] {
    expect places(wood, [], plate(2)) == []
  }
}

test "the taper starts at the outline's lowest y, wherever that's drawn" {
  expect places(wedge_of(100, 40, 10, 4), [], redrawn(plate(1), 0, 500)) == [(0, -500, 1)]
  expect places(wedge_of(100, 40, 10, 3), [], redrawn(plate(1), 0, 500)) == []
}

test "a blank with no edge thickness, or no height, needs its thickness everywhere" {
  line = Part { ..plate(1), outline: [at(0, 7), at(50, 7), at(100, 7)] }
  expect places(wedge_of(100, 40, 20, 10), [], block(100, 40, 10)) == [(0, 0, 1)]
  expect places(wedge_of(100, 40, 20, 9), [], block(100, 40, 10)) == []
  expect places(wedge_of(100, 40, 10, 0), [], line) == [(0, -7, 1)]
  expect places(wedge_of(100, 40, 10, 0), [knot(at(50, 0), 1)], line) == []
}

test "the taper turns and mirrors with the outline" {
  // The joint runs across this wedge, so its far end needs the full thickness.
  across = Wood { ..plank(40, 100, 20, angle: each(-90, 90)), thin_edge: 10 }
  expect places(across, [], plate(1)).size == 1
  expect places(Wood { ..across, thin_edge: 9 }, [], plate(1)) == []

  // These knots only leave the poses that put the joint at the thin edge.
  gable = Part { ..plate(1), outline: [at(0, 0), at(100, 0), at(50, 40)] }
  knots = [knot(at(2, 2), 1), knot(at(98, 2), 1)]
  expect lay_out(wedge_of(100, 40, 20, 10), knots, gable)?.first()?.pose == :flipped
  expect places(wedge_of(100, 40, 20, 9), knots, gable) == []
}

test "outlines give fewer layers toward the thin edge" {
  expect places(wedge_of(100, 130, 14, 2), [], block(100, 40, 2, 6))
    == [(0, 0, 3), (0, 43, 2), (0, 86, 1)]
  expect places(wedge_of(100, 130, 14, 1), [], block(100, 40, 2, 6)) == []
}

test "two halves lie side by side if a crack keeps them from where the wedge gives both" {
  wood = wedge_of(100, 130, 23, 10)
  expect places(wood, [], plate(2)) == [(0, 0, 2)]
  expect places(wood, [crack(at(0, 20), at(100, 20))], plate(2)) == [(0, 24, 1), (0, 67, 1)]
}

// ## Against plain geometry, in floats

// The claims speak of whole millimetres, and this measures between them too.
test "outlines keep their distance from flaws and from each other" {
  var rng = random.new(1715), placed = 0
  for _ in 0..1500 {
    wood = plank(150, 100, 10, rng.below(181) - 90)
    spots = List.filled_by(8, _ => at(rng.below(151), rng.below(101)))
    outline: List<Corner> = List.filled_by(3 + rng.below(4), _ => at(rng.below(70), rng.below(40)))
    flaws = [
      knot(spots[0], 1),
      knot(spots[1], 9),
      crack(spots[2], spots[3]),
      crack(spots[4], spots[5]),
    ]
    [first, second] = lay_out(wood, flaws, Part { outline, thickness: 10, count: 2 }) else continue
    placed += 1
    for found in [first.outline, second.outline] {
      expect gap(found, spots[0], spots[0]) >= 1.0 + 3.0
        and gap(found, spots[1], spots[1]) >= 9.0 + 3.0
      expect gap(found, spots[2], spots[3]) >= 3.0 and gap(found, spots[4], spots[5]) >= 3.0
    }

    for i, corner in second.outline {
      expect gap(first.outline, corner, second.outline[(i + 1) % outline.size]) >= 2.0
    }
  }

  expect placed > 500
}

// Hides a place for one outline among flaws, which keep just over 6 mm from it.
test "a clear place is found, whatever the grain and however many flaws are around it" {
  var rng = random.new(1737), surrounded = 0
  for _ in 0..400 {
    wood = plank(200, 150, 10, rng.below(181) - 90)
    outline: List<Corner> = List.filled_by(3, _ => at(rng.below(70), rng.below(40)))
    (pose, x, y) = (Pose.all[rng.below(4)], rng.below(201), rng.below(151))
    hidden = outline
      .map(corner => turn(corner, wood.grain.angle, pose))
      .map(corner => at(corner.x + x, corner.y + y))
    if not hidden.all(corner => wood.has(corner)) { continue }

    var flaws = List<Flaw>()
    while flaws.size < 100 {
      from = at(rng.below(201), rng.below(151))
      (to, radius) = (at(rng.below(201), rng.below(151)), 1 + rng.below(9))
      if gap(hidden, from, to) > 6.0 {
        flaws.push(crack(from, to))
      } else if gap(hidden, from, from) > F64(radius) + 6.0 {
        flaws.push(knot(from, radius))
      }
    }

    expect lay_out(wood, flaws, Part { outline, thickness: 10, count: 1 }) is not none
    surrounded += 1
  }

  expect surrounded > 150
}

fn near(edit rng: random.Rng, point: Point) -> Point {
  at(point.x + rng.below(25) - 12, point.y + rng.below(25) - 12)
}

fn gap_to(outline: [Point], flaw: Flaw) -> F64 {
  match flaw {
    :knot(knot) => gap(outline, knot.center, knot.center) - F64(knot.radius)
    :crack(crack) => gap(outline, crack.from, crack.to)
  }
}

// Draws knots by the outline's corners and cracks along its edges, as close as 6 mm allows.
fn hem_in(edit rng: random.Rng, outline: [Point], wood: Wood) -> List<Flaw> {
  var flaws = List<Flaw>()
  for _ in 0..100 {
    for i, corner in outline {
      (from, to) = (near(edit rng, corner), near(edit rng, outline[(i + 1) % outline.size]))
      for flaw in [crack(from, to), knot(from, 1 + rng.below(5))] {
        if flaw.is_on(wood) and 6.0 < gap_to(outline, flaw) < 6.5 { flaws.push(flaw) }
      }
    }
  }

  flaws
}

// Draws an outline and an angle that leave no notch open along the piece. That's a triangle at any
// angle, or a shape whose waist opens toward the side.
fn draw_unnotched(edit rng: random.Rng) -> (List<Corner>, Angle) {
  if rng.below(3) > 0 {
    return (List.filled_by(3, _ => at(rng.below(90), rng.below(60))), rng.below(181) - 90)
  }

  (left, waist, right) = (30 + rng.below(30), 10 + rng.below(20), 30 + rng.below(30))
  ([at(0, 0), at(0, left), at(40, waist), at(80, right), at(80, 0)], rng.below(61) - 30)
}

// Returns the wood with the least thin edge at which the outline gives these layers.
fn thinnest_for(wood: Wood, part: Part, outline: [Point], layers: Int) -> Wood {
  for thin_edge in 0..wood.thickness {
    wedge = Wood { ..wood, thin_edge }
    if plain_layers(wedge, part, outline) >= layers { return wedge }
  }

  wood
}

// The piece's edges hold the outline on some sides, so that it can't slip away from the flaws.
test "one outline is found wherever it's over 6 mm from every flaw, and keeps over 3 mm" {
  var rng = random.new(1744), tapers = random.new(1745)
  for _ in 0..2500 {
    (outline, angle) = draw_unnotched(edit rng)
    pose = Pose.all[rng.below(4)]
    turned = outline.map(corner => turn(corner, angle, pose))
    box = bounds_of(turned)
    spare = List.filled_by(4, _ => rng.below(2) * rng.below(20))
    hidden =
      turned.map(corner => at(corner.x - box.left + spare[0], corner.y - box.bottom + spare[1]))
    far = bounds_of(hidden)
    wood = plank(max(far.right + spare[2], 1), max(far.top + spare[3], 1), 22, angle)
    flaws = hem_in(edit rng, hidden, wood)

    part = Part { outline, thickness: 10, count: 2 }
    for found in [lay_out(wood, flaws, part)?.first(), lay_out_half(wood, flaws, part, pose.way)] {
      expect found is some(placement) and flaws.all(flaw => gap_to(placement.outline, flaw) > 3.0)
    }

    // So it is on a wedge that's only just thick enough there.
    tapered = Part { ..part, edge_thickness: 1 + tapers.below(10) }
    thick = Wood { ..wood, thickness: 22 + tapers.below(40) }
    for layers in [1, 2] {
      wedge = thinnest_for(thick, tapered, hidden, layers)
      found = if layers == 1 {
        lay_out_half(wedge, flaws, tapered, pose.way)
      } else {
        lay_out(wedge, flaws, tapered)?.first()
      }

      expect found is some(placement)
        and placement.layers == layers
        and plain_layers(wedge, tapered, placement.outline) >= layers
        and flaws.all(flaw => gap_to(placement.outline, flaw) > 3.0)
    }
  }
}

// ## Against trying every place on the grid

fn meet(a: Shadow, b: Shadow) -> Bool {
  for i, mine in a.spans {
    theirs = b.spans.get(a.first_column + i - b.first_column) else continue
    if max(mine.low, theirs.low) <= min(mine.high, theirs.high) { return true }
  }

  false
}

// Returns the outline in each pose, at each place on the grid where it's clear of the flaws.
fn clear_outlines(wood: Wood, flaws: [Flaw], part: Part, poses: [Pose]) -> List<List<Point>> {
  obstacles = flaws.map(flaw => flaw_shadow(flaw, :coarse))
  var clear = List<List<Point>>()
  for pose in poses {
    stencil = stencil_on(wood, part, pose) else continue
    for x in 0..=stencil.room.x by 5 {
      for y in 0..=stencil.room.y {
        outline = shifted(stencil.outline, Shift { x, y })
        shadow = polygon_shadow(outline, 0, :coarse)
        if not obstacles.any(obstacle => meet(shadow, obstacle)) { clear.push(outline) }
      }
    }
  }

  clear
}

fn has_two_apart(clear: [List<Point>]) -> Bool {
  shadows = clear.map(second => polygon_shadow(second, 0, :coarse))
  clear.any(first => {
    with_kerf = polygon_shadow(first, 2, :coarse)
    shadows.any(second => not meet(with_kerf, second))
  })
}

// Two halves have to point the same way, and three or four blanks needn't.
test "two outlines are laid out just if the grid has two clear places that are apart" {
  var rng = random.new(1742), fitted = 0
  for _ in 0..1000 {
    wood = plank(30 + rng.below(30), 15 + rng.below(25), 22, rng.below(61) - 30)
    spots = List.filled_by(4, _ => at(rng.below(wood.length + 1), rng.below(wood.width + 1)))
    flaws = copy [knot(spots[0], 1), knot(spots[1], 3), crack(spots[2], spots[3])][..rng.below(4)]
    outline: List<Corner> = List.filled_by(3 + rng.below(3), _ => at(rng.below(40), rng.below(20)))
    (thickness, count) = [(22, 2), (10, 3), (10, 4)][rng.below(3)]
    part = Part { outline, thickness, count }

    allowed: List<List<Pose>> = if count == 2 {
      [[:as_drawn, :flipped], [:end_for_end, :rotated]]
    } else {
      [[:as_drawn, :flipped, :end_for_end, :rotated]]
    }

    fits = allowed.any(poses => has_two_apart(clear_outlines(wood, flaws, part, poses)))
    expect (lay_out(wood, flaws, part) is not none) == fits
    if fits { fitted += 1 }
  }

  expect 200 < fitted < 800
}

// ## Wedges, against trying every place on the grid

// A clear outline, and how many layers the wood gives there.
data Spot { outline: List<Point>, layers: Int, shadow: Shadow }

// Returns the places that give a layer, starting from the piece's end.
fn spots_on(wood: Wood, flaws: [Flaw], part: Part, pose: Pose) -> List<Spot> {
  clear_outlines(Wood { ..wood, thickness: 500, thin_edge: none }, flaws, part, [pose])
    .map(outline => Spot {
      outline,
      layers: plain_layers(wood, part, outline),
      shadow: polygon_shadow(outline, 0, :coarse),
    })
    .filter(spot => spot.layers > 0)
}

fn two_give(spots: [Spot], count: Int) -> Bool {
  spots.any(first => {
    with_kerf = polygon_shadow(first.outline, 2, :coarse)
    spots.any(
      second => first.layers + second.layers >= count and not meet(with_kerf, second.shadow)
    )
  })
}

// True if taking the first of the spots that's still clear, again and again, gives enough.
fn sweep_gives(spots: [Spot], count: Int) -> Bool {
  var taken = List<Shadow>(), layers = 0
  for spot in spots {
    if taken.any(with_kerf => meet(with_kerf, spot.shadow)) { continue }
    taken.push(polygon_shadow(spot.outline, 2, :coarse))
    layers += spot.layers
  }

  layers >= count
}

// Returns the first of the search's tries that should work, by the limits in NOTES.md.
fn first_to_work(wood: Wood, flaws: [Flaw], part: Part) -> Str {
  by_pose = Pose.all.map(pose => spots_on(wood, flaws, part, pose))
  if by_pose.any(spots => spots.any(spot => spot.layers >= part.count)) { return "one" }

  from_side = by_pose.map(spots => spots.sorted_by(spot => spot.outline[0].y))
  if (by_pose + from_side).any(spots => sweep_gives(spots, part.count)) { return "sweep" }

  (forward, backward) = (by_pose[0] + by_pose[1], by_pose[2] + by_pose[3])
  allowed: List<List<Spot>> = if part.count == 2 {
    [forward, backward]
  } else {
    [forward + backward]
  }

  if allowed.any(spots => two_give(spots, part.count)) { "two" } else { "none" }
}

test "a wedge gives a part just if its places that are thick enough do, within the limits" {
  set_time_limit(120s)
  var rng = random.new(1721), seen = Map<Text, Int>()
  for _ in 0..5000 {
    thickness = 4 + rng.below(20)
    wood = Wood {
      ..plank(25 + rng.below(25), 15 + rng.below(25), thickness, rng.below(181) - 90),
      thin_edge: rng.below(thickness / 2 + 1),
    }

    ends = List.filled_by(4, _ => at(rng.below(wood.length + 1), rng.below(wood.width + 1)))
    flaws = copy [knot(ends[0], 1), knot(ends[1], 3), crack(ends[2], ends[3])][..rng.below(4)]
    joint = 1 + rng.below(5)
    part = Part {
      outline: List.filled_by(3 + rng.below(3), _ => at(rng.below(30), rng.below(20))),
      thickness: joint,
      edge_thickness: if rng.below(3) == 0 { none } else { 1 + rng.below(joint) },
      count: 2 + rng.below(6),
    }

    found = lay_out(wood, flaws, part) else []
    expect found.all(placement => placement.layers <= plain_layers(wood, part, placement.outline))

    // The fine grid may have a place for one outline where the coarse grid has none.
    expected = first_to_work(wood, flaws, part)
    expect found.size == 1 or match expected {
      "one" => false
      "sweep" => found.size >= 2
      "two" => found.size == 2
      else => found.is_empty()
    }

    seen.increment(expected)
    if found.size >= 3 { seen.increment("three") }
    if expected == "two" and found.size == 2 and found[0].layers != found[1].layers {
      seen.increment("unequal")
    }
  }

  for kind in ["one", "sweep", "two", "none", "three", "unequal"] { expect seen[kind] >= 20 }
}
