import ./grid { Grid, disc_shadow, polygon_shadow }
import ./samples { at }

test "a shape passes a knot beside it or beyond it" {
  square = polygon_shadow([at(0, 0), at(19, 0), at(19, 19), at(0, 19)], 0, :coarse)
  knot = [disc_shadow(at(10, 10), 4, :coarse)]
  expect slide(square, Shift { x: 50, y: 50 }, knot, :from_end) == Shift { x: 0, y: 15 }
  expect slide(square, Shift { x: 50, y: 50 }, knot, :from_side) == Shift { x: 15, y: 0 }
  expect slide(square, Shift { x: 14, y: 14 }, knot, :from_end) is none
  expect slide(square, Shift { x: -1, y: 50 }, [], :from_end) is none
}

type Small = Int where 0 <= it <= 30
data Spot { x: Small, y: Small }

fn shadow_of(spots: [Spot], grid: Grid) -> Shadow {
  polygon_shadow(spots.map(spot => at(spot.x, spot.y)), 0, grid)
}

fn cells(shadow: Shadow, columns: Int, rows: Int) -> Set<(Int, Int)> {
  var found = Set<(Int, Int)>()
  for i, span in shadow.spans {
    for row in span.low..=span.high { found.add((shadow.first_column + i + columns, row + rows)) }
  }

  found
}

// The claims allow a search that gives up at any obstacle. This shows that it misses no place on
// the grid.
test "it finds the place that trying every cell finds" (
  shape: [Spot; 4],
  cracks: [[Spot; 2]; 3],
  room: Spot,
  sweep: Sweep,
  grid: Grid,
) {
  (moving, obstacles) = (shadow_of(shape, grid), cracks.map(ends => shadow_of(ends, grid)))
  taken = obstacles.map(obstacle => cells(obstacle, 0, 0))
  var clear = List<Shift>()
  for columns in 0..=room.x / grid.column_width {
    for y in 0..=room.y {
      covered = cells(moving, columns, y)
      if not taken.any(other => other.has_any(covered)) {
        clear.push(Shift { x: columns * grid.column_width, y })
      }
    }
  }

  expected =
    clear.min_by(shift => if sweep == :from_end { (shift.x, shift.y) } else { (shift.y, shift.x) })
  expect slide(moving, Shift { x: room.x, y: room.y }, obstacles, sweep) == expected
}
