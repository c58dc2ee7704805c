// Lays a part's outline out on one piece, as many times as it takes to get the blanks.
import ./allowances { clearance, kerf }
import ./geometry { Point, bounds_of, edge_from, polygon_reaches }
import ./grid { Grid, Shadow, disc_shadow, polygon_shadow }
import ./pattern { Count, Part }
import ./placement {
  Placement, are_apart, are_sound, avoids, follows_grain, is_on, point_same_way, spoils,
  stays_within,
}
import ./sliding { Shift, Sweep, blockage_of, leave_room, slide }
import ./taper {
  gives_layers, gives_where_it_lies, is_thick_enough_at, layers_at, leeway, most_layers,
}
import ./turning { Pose, Way, is_turned, turn }
import ./wood { Flaw, Wood }

part layout/stencils, layout/one_outline, layout/packing, layout/two_outlines, proofs/layout

// Returns where to saw all of the part's blanks, or none if no way was found.
pub fn lay_out(wood: Wood, flaws: [Flaw], part: Part) -> List<Placement>? {
  claim if result is some(placements) { are_sound(placements, wood, flaws, part) }
  claim if result is some(placements) {
    placements.sum(placement => placement.layers) == part.count
  }

  claim if part.count == 2 and result is some(placements) {
    every a in placements {
      every b in placements { point_same_way(a, b) }
    }
  }

  // Clear wood that's large enough for one outline, and thick enough for all the blanks, is used.
  claim every pose: Pose {
    if flaws.is_empty()
        and is_thick_enough(wood, part, pose, part.count)
        and has_room(wood, part, pose) {
      result is not none
    }
  }

  if most_layers(wood, part) == 0 { return none }

  posed = Pose.all.filter_map(pose => stencil_on(wood, part, pose))
  if place_one(wood, flaws, part, part.count, posed) is some(placement) { return [placement] }

  for_two = stencils_for_two(wood, flaws, part, posed)
  for stencil in posed {
    // The search for two outlines misses nothing, so if it fails, only a sweep for more may work.
    if for_two is none and part.count <= 2 * stencil.layers { continue }

    for sweep in Sweep.all {
      if pack(wood, flaws, part, stencil, stencil, sweep) is some(placements) { return placements }
    }
  }

  // The first clear place was in the way, or the two need different poses.
  (first, second) = try for_two
  pack(wood, flaws, part, first, second, :from_end)
}

// Returns where to saw one blank that points this way, or none if no place was found.
pub fn lay_out_half(wood: Wood, flaws: [Flaw], part: Part, way: Way) -> Placement? {
  claim if result is some(placement) {
    are_sound([placement], wood, flaws, part)
      and placement.layers == 1
      and placement.pose.way == way
  }

  // Clear wood that's large enough for it is used.
  claim every pose: Pose {
    if pose.way == way
        and flaws.is_empty()
        and is_thick_enough(wood, part, pose, 1)
        and has_room(wood, part, pose) {
      result is not none
    }
  }

  if most_layers(wood, part) == 0 { return none }

  poses = Pose.all.filter(pose => pose.way == way)
  place_one(wood, flaws, part, 1, poses.filter_map(pose => stencil_on(wood, part, pose)))
}

// ## Wood that's sure to be used

// True if the outline, once it's turned to the grain, is no longer and no wider than the piece.
spec fn has_room(wood: Wood, part: Part, pose: Pose) -> Bool {
  every i in 0..part.outline.size {
    every j in 0..part.outline.size {
      turn(part.outline[i], wood.grain.angle, pose).x
            - turn(part.outline[j], wood.grain.angle, pose).x
          <= wood.length
        and turn(part.outline[i], wood.grain.angle, pose).y
            - turn(part.outline[j], wood.grain.angle, pose).y
          <= wood.width
    }
  }
}

// True if the wood is thick enough for these layers when the outline lies against its thick edge,
// where each corner's y is the furthest that it's beyond another's.
spec fn is_thick_enough(wood: Wood, part: Part, pose: Pose, layers: Int) -> Bool {
  layers * part.thickness + (layers - 1) * 2 <= wood.thickness and every i in 0..part.outline.size {
    every j in 0..part.outline.size {
      is_thick_enough_at(
        wood,
        part,
        layers,
        i,
        turn(part.outline[i], wood.grain.angle, pose).y
          - turn(part.outline[j], wood.grain.angle, pose).y,
      )
    }
  }
}
