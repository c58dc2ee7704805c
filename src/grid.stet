// The grid that outlines slide over. Its cells are 5 mm along the piece and 1 mm across. A shape
// casts a shadow on it, which is one run of cells in each column, and is never smaller than the
// shape. So if two shadows are apart, their shapes are too.
import ./geometry { Edge, Margin, Point, bounds_of, disc_reaches, edge_from, polygon_reaches }

pub const column_width = 5

// It includes both ends.
pub data Span { low: Int, high: Int }

pub fn Span.hull(self, other: Span) -> Span {
  Span { low: min(@low, other.low), high: max(@high, other.high) }
}

// The hull of this and any span on the grid is that span.
pub const no_span = Span { low: 1_000_000, high: -1_000_000 }

pub data Shadow { first_column: Int, spans: List<Span> }

pub spec fn Shadow.covers(self, x: Int, y: Int) -> Bool {
  at = x.floor_div(column_width) - @first_column
  0 <= at < @spans.size and @spans[at].low <= y <= @spans[at].high
}

// Returns the rows that come within `margin` of the edge in one column.
fn edge_span(edge: Edge, column: Int, margin: Margin) -> Span {
  claim every point: Point {
    if point.x.floor_div(column_width) == column {
      (if edge.passes_under(point, margin) { result.low <= point.y })
        and (if edge.passes_over(point, margin) { point.y <= result.high })
    }
  }

  Edge { left, right } = edge
  from = max(column * column_width - margin, left.x)
  to = min((column + 1) * column_width + margin, right.x)
  if from > to { return no_span }

  (run, rise) = (right.x - left.x, right.y - left.y)
  if run == 0 {
    return Span { low: min(left.y, right.y) - margin, high: max(left.y, right.y) + margin }
  }

  (lowest_at, highest_at) = if rise >= 0 { (from, to) } else { (to, from) }
  least = (rise * (lowest_at - left.x)).floor_div(run)
  most = -(-rise * (highest_at - left.x)).floor_div(run)
  prove every point: Point {
    if point.x.floor_div(column_width) == column and edge.passes_under(point, margin) {
      least <= point.y + margin - left.y
    }
  } by {
    over_lowest(run, rise, lowest_at - left.x, margin, point.x - left.x, point.y + margin - left.y)
  }

  prove every point: Point {
    if point.x.floor_div(column_width) == column and edge.passes_over(point, margin) {
      -most <= left.y + margin - point.y
    }
  } by {
    over_lowest(
      run,
      -rise,
      highest_at - left.x,
      margin,
      point.x - left.x,
      left.y + margin - point.y,
    )
  }

  Span { low: left.y + least - margin, high: left.y + most + margin }
}

// What's over a line somewhere within `margin` of `x` is over it at `at`, if that's further
// downhill.
proof fn over_lowest(run: Int, rise: Int, at: Int, margin: Int, x: Int, y: Int) {
  require run > 0
  require min(0, rise) <= y and rise * x - rise.abs() * margin <= y * run
  require if rise > 0 { at == 0 or at <= x - margin }
  require if rise < 0 { at == run or at >= x + margin }
  claim (rise * at).floor_div(run) <= y
}

fn polygon_span(corners: [Point], column: Int, margin: Margin) -> Span {
  claim every point: Point {
    if point.x.floor_div(column_width) == column and polygon_reaches(corners, margin, point) {
      result.low <= point.y <= result.high
    }
  }

  var span = no_span
  for i in 0..corners.size {
    invariant every point: Point {
      every done in 0..i {
        if point.x.floor_div(column_width) == column {
          (if edge_from(corners, done).passes_under(point, margin) { span.low <= point.y })
            and (if edge_from(corners, done).passes_over(point, margin) { point.y <= span.high })
        }
      }
    }

    span = span.hull(edge_span(edge_from(corners, i), column, margin))
  }

  span
}

pub fn polygon_shadow(corners: [Point], margin: Margin) -> Shadow {
  require corners.size > 0
  claim every point: Point {
    if polygon_reaches(corners, margin, point) { result.covers(point.x, point.y) }
  }

  bounds = bounds_of(corners)
  first_column = (bounds.left - margin).floor_div(column_width)
  last_column = (bounds.right + margin).floor_div(column_width)
  spans = List.filled_by(last_column - first_column + 1, i => {
    polygon_span(corners, first_column + i, margin)
  })

  Shadow { first_column, spans }
}

fn disc_span(center: Point, radius: Margin, column: Int) -> Span {
  claim every point: Point {
    if point.x.floor_div(column_width) == column and disc_reaches(center, radius, point) {
      result.low <= point.y <= result.high
    }
  }

  nearest = center.x.clamp(column * column_width, (column + 1) * column_width)
  distance = nearest - center.x
  room = radius * radius - distance * distance
  prove every point: Point {
    if point.x.floor_div(column_width) == column and disc_reaches(center, radius, point) {
      0 <= (point.y - center.y) * (point.y - center.y) <= room
    }
  }

  if room < 0 { return no_span }

  half = room.isqrt()
  Span { low: center.y - half, high: center.y + half }
}

pub fn disc_shadow(center: Point, radius: Margin) -> Shadow {
  claim every point: Point {
    if disc_reaches(center, radius, point) { result.covers(point.x, point.y) }
  }

  prove every point: Point {
    if disc_reaches(center, radius, point) { (point.x - center.x).abs() <= radius }
  }

  first_column = (center.x - radius).floor_div(column_width)
  last_column = (center.x + radius).floor_div(column_width)
  spans = List.filled_by(last_column - first_column + 1, i => {
    disc_span(center, radius, first_column + i)
  })

  Shadow { first_column, spans }
}
