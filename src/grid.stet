// The grids that outlines slide over. A cell is one column along the piece, and 1 mm across. A
// shape casts a shadow on a grid, which is one run of cells in each column, and has every cell that
// the shape covers. So if two shadows are apart, their shapes are too.
import ./geometry { Edge, Margin, Point, bounds_of, disc_reaches, edge_from, polygon_reaches }

pub table Grid | column_width: Int {
  coarse       | 5
  fine         | 1
}

pub fn Grid.column_of(self, x: Int) -> Int { x.floor_div(@column_width) }

// It includes both ends.
pub data Span { low: Int, high: Int }

pub fn Span.hull(self, other: Span) -> Span {
  Span { low: min(@low, other.low), high: max(@high, other.high) }
}

// The hull of this and any span on the grid is that span.
pub const no_span = Span { low: 1_000_000, high: -1_000_000 }

pub data Shadow { grid: Grid, first_column: Int, spans: List<Span> }

pub spec fn Shadow.covers(self, x: Int, y: Int) -> Bool {
  at = x.floor_div(@grid.column_width) - @first_column
  0 <= at < @spans.size and @spans[at].low <= y <= @spans[at].high
}

// Returns the rows that come within `margin` of the edge in one column.
fn edge_span(edge: Edge, grid: Grid, column: Int, margin: Margin) -> Span {
  claim every point: Point {
    if grid.column_of(point.x) == column {
      (if edge.passes_under(point, margin) { result.low <= point.y })
        and (if edge.passes_over(point, margin) { point.y <= result.high })
    }
  }

  Edge { left, right } = edge
  from = max(column * grid.column_width - margin, left.x)
  to = min((column + 1) * grid.column_width + margin, right.x)
  if from > to { return no_span }

  (run, rise) = (right.x - left.x, right.y - left.y)
  if run == 0 {
    return Span { low: min(left.y, right.y) - margin, high: max(left.y, right.y) + margin }
  }

  // An outline is rounded outward, so the margin that it has to miss needn't be. On the fine grid,
  // rounding both would lose places that are over 6 mm from a crack.
  inward = if grid == :fine and margin > 0 { run - 1 } else { 0 }
  (lowest_at, highest_at) = if rise >= 0 { (from, to) } else { (to, from) }
  least = (rise * (lowest_at - left.x) + inward).floor_div(run)
  most = -(-rise * (highest_at - left.x) + inward).floor_div(run)
  prove every point: Point {
    if grid.column_of(point.x) == column and edge.passes_under(point, margin) {
      least <= point.y + margin - left.y
    }
  } by {
    over_lowest(
      run,
      inward,
      rise,
      lowest_at - left.x,
      margin,
      point.x - left.x,
      point.y + margin - left.y,
    )
  }

  prove every point: Point {
    if grid.column_of(point.x) == column and edge.passes_over(point, margin) {
      -most <= left.y + margin - point.y
    }
  } by {
    over_lowest(
      run,
      inward,
      -rise,
      highest_at - left.x,
      margin,
      point.x - left.x,
      left.y + margin - point.y,
    )
  }

  Span { low: left.y + least - margin, high: left.y + most + margin }
}

// What's over a line somewhere within `margin` of `x` is over it at `at`, if that's further
// downhill.
proof fn over_lowest(run: Int, inward: Int, rise: Int, at: Int, margin: Int, x: Int, y: Int) {
  require 0 <= inward < run
  require min(0, rise) <= y and rise * x - rise.abs() * margin <= y * run
  require if rise > 0 { at == 0 or at <= x - margin }
  require if rise < 0 { at == run or at >= x + margin }
  claim (rise * at + inward).floor_div(run) <= y
}

// True if the point's column reaches down to it where the edge passes under it, and up to it where
// the edge passes over.
spec fn Shadow.allows_for(self, edge: Edge, margin: Int, point: Point) -> Bool {
  span = @spans.get(@grid.column_of(point.x) - @first_column) else return true
  (not edge.passes_under(point, margin) or span.low <= point.y)
    and (not edge.passes_over(point, margin) or point.y <= span.high)
}

// Widens the shadow until it has every row that comes within `margin` of the edge.
fn Shadow.add_edge(edit self, edge: Edge, margin: Margin) {
  claim @grid == old @grid and @first_column == old @first_column and @spans.size == old @spans.size
  claim every at in 0..@spans.size {
    @spans[at].low <= (old @spans)[at].low and @spans[at].high >= (old @spans)[at].high
  }

  claim every point: Point { @allows_for(edge, margin, point) }

  // A column includes its far boundary, so an edge that starts on that is in the column before too.
  from = max(@grid.column_of(edge.left.x - margin - 1) - @first_column, 0)
  to = @grid.column_of(edge.right.x + margin) - @first_column
  for at in from..to + 1 {
    @spans[at] = @spans[at].hull(edge_span(edge, @grid, @first_column + at, margin))
  }
}

pub fn polygon_shadow(corners: [Point], margin: Margin, grid: Grid) -> Shadow {
  require corners.size > 0
  claim result.grid == grid
  claim every point: Point {
    if polygon_reaches(corners, margin, point) { result.covers(point.x, point.y) }
  }

  bounds = bounds_of(corners)
  first_column = grid.column_of(bounds.left - margin)
  last_column = grid.column_of(bounds.right + margin)
  var shadow = Shadow {
    grid,
    first_column,
    spans: List.filled(last_column - first_column + 1, no_span),
  }

  for i in 0..corners.size {
    invariant every point: Point {
      every done in 0..i { shadow.allows_for(edge_from(corners, done), margin, point) }
    }

    shadow.add_edge(edge_from(corners, i), margin)
  }

  shadow
}

fn disc_span(center: Point, radius: Margin, grid: Grid, column: Int) -> Span {
  claim every point: Point {
    if grid.column_of(point.x) == column and disc_reaches(center, radius, point) {
      result.low <= point.y <= result.high
    }
  }

  nearest = center.x.clamp(column * grid.column_width, (column + 1) * grid.column_width)
  distance = nearest - center.x
  room = radius * radius - distance * distance

  if room < 0 { return no_span }

  half = room.isqrt()
  Span { low: center.y - half, high: center.y + half }
}

pub fn disc_shadow(center: Point, radius: Margin, grid: Grid) -> Shadow {
  claim result.grid == grid
  claim every point: Point {
    if disc_reaches(center, radius, point) { result.covers(point.x, point.y) }
  }

  prove every point: Point {
    if disc_reaches(center, radius, point) { (point.x - center.x).abs() <= radius }
  }

  first_column = grid.column_of(center.x - radius)
  last_column = grid.column_of(center.x + radius)
  spans = List.filled_by(last_column - first_column + 1, i => {
    disc_span(center, radius, grid, first_column + i)
  })

  Shadow { grid, first_column, spans }
}
