// The search for any number of outlines, in one sweep over the piece. It may miss a packing.
part of layout

// Each outline takes the first clear place, and gives as many of the layers that are still wanted
// as it can there. One is drawn from `first`, and any others from `rest`.
fn pack(
  wood: Wood,
  flaws: [Flaw],
  part: Part,
  first: Stencil,
  rest: Stencil,
  sweep: Sweep,
) -> List<Placement>? {
  proved require first.is_for(wood, part), rest.is_for(wood, part)
  claim if result is some(placements) { are_sound(placements, wood, flaws, part) }
  claim if result is some(placements) {
    placements.sum(placement => placement.layers) == part.count
  }

  claim if result is some(placements) {
    every placement in placements { placement.pose == first.pose or placement.pose == rest.pose }
  }

  var obstacles = flaws.map(flaw => flaw_shadow(flaw, :coarse))
  var placements = List<Placement>(), wanted: Int = part.count
  while wanted > 0 {
    invariant wanted >= 0 and placements.sum(placement => placement.layers) + wanted == part.count

    // What has been placed so far keeps every rule.
    invariant are_sound(placements, wood, flaws, part)

    // The obstacles are the shadows of the flaws, and then of the outlines so far.
    invariant obstacles.size == flaws.size + placements.size
    invariant every obstacle in obstacles { obstacle.grid == :coarse }

    // Each flaw lies in its shadow, and so does each outline with its kerf.
    invariant every i in 0..flaws.size {
      every point: Point {
        if spoils(flaws[i], point) { obstacles[i].covers(point.x, point.y) }
      }
    }

    invariant every i in 0..placements.size {
      every point: Point {
        if polygon_reaches(placements[i].outline, kerf, point) {
          obstacles[flaws.size + i].covers(point.x, point.y)
        }
      }
    }

    stencil = if placements.is_empty() { first } else { rest }
    clear = try stencil.slid_clear(:coarse, obstacles, sweep)
    prove gives_layers(wood, part, clear.outline, 0, 1)
    layers = layers_at(wood, part, clear.outline, 0, wanted)
    placement = clear.into_placement(layers)
    prove stays_within(placement, wood, part)
    prove every i in 0..flaws.size { avoids(placement, flaws[i]) }
    prove every i in 0..placements.size { are_apart(placements[i], placement) }
    wanted -= layers
    obstacles.push(polygon_shadow(placement.outline, kerf, :coarse))
    placements.push(placement)
  }

  placements
}
