// Shapes on the face of a piece, in millimetres. x runs along the piece and y across it.
import json { Json }

// This has room for any outline, however it's turned and wherever it's slid on a piece.
pub type Coordinate = Int where -10_000 <= it <= 10_000

pub data Point is Json { x: Coordinate, y: Coordinate }

pub type Margin = Int where 0 <= it <= 1000

// ## What a shape covers
// These say what the claims mean, and have nothing to do with the grid.

pub data Edge { left: Point, right: Point } where left.x <= right.x

// Returns the edge from corner `i` to the next, or from the last corner to the first.
pub fn edge_from(corners: [Point], i: Size) -> Edge {
  require i < corners.size
  claim (result.left, result.right) == (corners[i], corners[(i + 1) % corners.size])
    or (result.right, result.left) == (corners[i], corners[(i + 1) % corners.size])

  (a, b) = (corners[i], corners[if i + 1 == corners.size { 0 } else { i + 1 }])
  if a.x <= b.x { Edge { left: a, right: b } } else { Edge { left: b, right: a } }
}

// True if the edge passes through or under the square that reaches `margin` each way from `point`.
pub spec fn Edge.passes_under(self, point: Point, margin: Int) -> Bool {
  (run, rise) = (@right.x - @left.x, @right.y - @left.y)
  @left.x - margin <= point.x <= @right.x + margin
    and min(@left.y, @right.y) <= point.y + margin
    and rise * (point.x - @left.x) - rise.abs() * margin <= (point.y + margin - @left.y) * run
}

// The same, for through or over.
pub spec fn Edge.passes_over(self, point: Point, margin: Int) -> Bool {
  (run, rise) = (@right.x - @left.x, @right.y - @left.y)
  @left.x - margin <= point.x <= @right.x + margin
    and max(@left.y, @right.y) >= point.y - margin
    and rise * (point.x - @left.x) + rise.abs() * margin >= (point.y - margin - @left.y) * run
}

// True of each point that's inside the polygon or within `margin` of it, since one edge passes
// under such a point and one over. Two corners make a line.
pub spec fn polygon_reaches(corners: [Point], margin: Int, point: Point) -> Bool {
  (any i in 0..corners.size { edge_from(corners, i).passes_under(point, margin) })
    and (any i in 0..corners.size { edge_from(corners, i).passes_over(point, margin) })
}

pub spec fn disc_reaches(center: Point, radius: Int, point: Point) -> Bool {
  (x, y) = (point.x - center.x, point.y - center.y)
  x * x + y * y <= radius * radius
}

// ## Bounds

pub data Bounds { left: Coordinate, right: Coordinate, bottom: Coordinate, top: Coordinate }

pub fn bounds_of(corners: [Point]) -> Bounds {
  require corners.size > 0
  claim every corner in corners {
    result.left <= corner.x <= result.right and result.bottom <= corner.y <= result.top
  }

  // The box is no larger than it has to be.
  claim corners.any(corner => corner.x == result.left)
    and corners.any(corner => corner.x == result.right)
    and corners.any(corner => corner.y == result.bottom)
    and corners.any(corner => corner.y == result.top)

  first = corners[0]
  var bounds = Bounds { left: first.x, right: first.x, bottom: first.y, top: first.y }
  for corner in corners {
    bounds = Bounds {
      left: min(bounds.left, corner.x),
      right: max(bounds.right, corner.x),
      bottom: min(bounds.bottom, corner.y),
      top: max(bounds.top, corner.y),
    }
  }

  bounds
}
