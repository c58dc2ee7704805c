// The search for one outline that gives all the layers that are wanted.
part of layout

// Returns the first clear place that's thick enough for one outline, from any of these stencils.
fn place_one(wood: Wood, flaws: [Flaw], part: Part, layers: Count, posed: [Stencil]) -> Placement? {
  proved require layers <= part.count, every stencil in posed { stencil.is_for(wood, part) }
  claim if result is some(placement) {
    are_sound([placement], wood, flaws, part)
      and placement.layers == layers
      and any stencil in posed { stencil.pose == placement.pose }
  }

  claim every stencil in posed {
    if flaws.is_empty() and gives_layers(wood, part, stencil.outline, 0, layers) {
      result is not none
    }
  }

  stencils = posed.filter_map(stencil => stencil.kept_to(wood, part, layers))
  prove every stencil in stencils {
    stencil.is_for(wood, part)
      and stencil.layers >= layers
      and any other in posed { other.pose == stencil.pose }
  }

  if stencils.is_empty() { return none }

  // The coarse grid is quicker, and the fine one finds the tight fits.
  for grid in Grid.all {
    obstacles = flaws.map(flaw => flaw_shadow(flaw, grid))
    for stencil in stencils {
      clear = stencil.slid_clear(grid, obstacles, :from_end) else continue
      placement = clear.into_placement(layers)
      prove stays_within(placement, wood, part)
      prove every i in 0..flaws.size { avoids(placement, flaws[i]) }
      return placement
    }
  }

  none
}
