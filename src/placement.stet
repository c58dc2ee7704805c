// Where an outline lies on a piece, and the rules that it has to keep. src/layout.stet searches for
// such places.
import json { Json }
import ./geometry { Point, disc_reaches, polygon_reaches }
import ./pattern { Part }
import ./taper { is_thick_enough_at }
import ./turning { Pose, is_turned }
import ./wood { Flaw, Wood }

// `outline` is the saw line on the piece, and `origin` is where the pattern's (0, 0) lands. What's
// sawn out is then sliced through its thickness into `layers` blanks.
pub data Placement is Json { pose: Pose, origin: Point, outline: List<Point>, layers: Int }

// ## The rules
// These have the distances written out, so that they judge those in src/allowances.stet.

// The piece is a rectangle, so an outline is on it if its corners are.
pub spec fn is_on(outline: [Point], wood: Wood) -> Bool {
  every corner in outline { 0 <= corner.x <= wood.length and 0 <= corner.y <= wood.width }
}

pub spec fn stays_within(placement: Placement, wood: Wood, part: Part) -> Bool {
  is_on(placement.outline, wood)
    and placement.layers >= 1
    and placement.layers * part.thickness + (placement.layers - 1) * 2 <= wood.thickness
    and every i, corner in placement.outline {
      is_thick_enough_at(wood, part, placement.layers, i, corner.y)
    }
}

pub spec fn follows_grain(placement: Placement, wood: Wood, part: Part) -> Bool {
  Placement { pose, origin, outline, .. } = placement
  outline.size == part.outline.size and every i in 0..outline.size {
    is_turned(
      part.outline[i],
      wood.grain.angle,
      pose,
      outline[i].x - origin.x,
      outline[i].y - origin.y,
    )
  }
}

pub spec fn spoils(flaw: Flaw, point: Point) -> Bool {
  match flaw {
    :knot(knot) => disc_reaches(knot.center, knot.radius + 3, point)
    :crack(crack) => polygon_reaches([crack.from, crack.to], 3, point)
  }
}

pub spec fn avoids(placement: Placement, flaw: Flaw) -> Bool {
  every point: Point {
    not (polygon_reaches(placement.outline, 0, point) and spoils(flaw, point))
  }
}

pub spec fn are_apart(earlier: Placement, later: Placement) -> Bool {
  every point: Point {
    not (polygon_reaches(later.outline, 0, point) and polygon_reaches(earlier.outline, 2, point))
  }
}

pub spec fn point_same_way(a: Placement, b: Placement) -> Bool {
  (a.pose is :as_drawn | :flipped) == (b.pose is :as_drawn | :flipped)
}

pub spec fn are_sound(placements: [Placement], wood: Wood, flaws: [Flaw], part: Part) -> Bool {
  (every placement in placements {
    stays_within(placement, wood, part)
      and follows_grain(placement, wood, part)
      and every flaw in flaws { avoids(placement, flaw) }
  })
    and every j in 0..placements.size {
      every i in 0..j { are_apart(placements[i], placements[j]) }
    }
}
