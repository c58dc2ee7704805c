// The search for two outlines, which tries every two places on the coarse grid.
part of layout

// A stencil, with the outermost places at which it's clear of the flaws.
data Range { stencil: Stencil, shadow: Shadow, shifts: List<Shift> }

spec fn Range.is_in_its_room(self) -> Bool {
  every shift in @shifts {
    0 <= shift.x <= @stencil.room.x and 0 <= shift.y <= @stencil.room.y
  }
}

// The bands are of one stencil, so what the flaws block is only worked out once.
fn ranges_of(bands: [Stencil], obstacles: [Shadow]) -> List<Range> {
  claim every range in result { bands.has(range.stencil) and range.is_in_its_room() }

  shadow = polygon_shadow(bands[0].outline, 0, :coarse)
  blockage = blockage_of(shadow, bands[0].room.x, obstacles)
  bands.filter_map(stencil => {
    shifts = blockage.outermost_shifts(stencil.room)
    if shifts.is_empty() { none } else { Range { stencil, shadow, shifts } }
  })
}

// Returns the stencil, and then the ever narrower bands of its room in which it gives more layers.
// It leaves out those that give all the blanks, or too few for another outline to give the rest.
fn Stencil.bands(self, wood: Wood, part: Part) -> List<Stencil> {
  proved require @is_for(wood, part)
  claim every band in result { band.is_for(wood, part) }

  var bands = List<Stencil>(), band = copy self
  while band.layers < part.count {
    if band.layers + most_layers(wood, part) >= part.count { bands.push(band) }
    band = band.kept_to(wood, part, band.layers + 1) else break
  }

  bands
}

// Tries every two poses that the part allows, and every way to share its blanks between them.
// Returns a stencil that's pinned where it leaves room for another, and that other.
fn stencils_for_two(
  wood: Wood,
  flaws: [Flaw],
  part: Part,
  posed: [Stencil],
) -> (Stencil, Stencil)? {
  proved require every stencil in posed { stencil.is_for(wood, part) }
  claim if result is some((first, second)) {
    first.is_for(wood, part)
      and second.is_for(wood, part)
      and (part.count != 2 or first.pose.way == second.pose.way)
  }

  by_pose = posed.map(stencil => stencil.bands(wood, part)).filter(bands => not bands.is_empty())
  if by_pose.is_empty() { return none }

  obstacles = flaws.map(flaw => flaw_shadow(flaw, :coarse))
  ranges = by_pose.flat_map(bands => ranges_of(bands, obstacles))
  prove every range in ranges { range.stencil.is_for(wood, part) and range.is_in_its_room() }
  for first in ranges {
    with_kerf = polygon_shadow(first.stencil.outline, kerf, :coarse)
    for pose in Pose.all {
      if part.count == 2 and first.stencil.pose.way != pose.way { continue }

      // The first band that gives the rest of the blanks has all the places of the later ones.
      second = ranges.first_where(range => {
        range.stencil.pose == pose and first.stencil.layers + range.stencil.layers >= part.count
      }) else continue

      shift = leave_room(with_kerf, first.shifts, second.shadow, second.shifts) else continue
      return (first.stencil.pinned(shift), second.stencil)
    }
  }

  none
}
