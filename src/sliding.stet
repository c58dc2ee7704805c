// Slides a shadow over the grid, until it's clear of some others.
import ./grid { Grid, Shadow, Span, no_span }

// How far a shadow has moved, in millimetres.
pub data Shift { x: Int, y: Int }

// Which clear place is taken: the one nearest the piece's end, or the one nearest its side.
pub type Sweep = from_end | from_side

pub spec fn misses(moving: Shadow, by_x: Int, by_y: Int, obstacle: Shadow) -> Bool {
  every x: Int, y: Int {
    not (obstacle.covers(x, y) and moving.covers(x - by_x, y - by_y))
  }
}

// Returns the shifts across the piece at which `moving` meets the obstacle, once it has moved along
// by `columns`. Neither shadow has gaps, so those shifts have none either. A `step` over 1 skips
// columns, and so may return only some of them.
fn blocked_rows(moving: Shadow, columns: Int, obstacle: Shadow, step: Int = 1) -> Span {
  claim every row: Int {
    if step == 1 and obstacle.grid == moving.grid and not (result.low <= row <= result.high) {
      misses(moving, columns * moving.grid.column_width, row, obstacle)
    }
  }

  offset = obstacle.first_column - moving.first_column - columns
  var blocked = no_span
  for at in max(offset, 0)..min(offset + obstacle.spans.size, moving.spans.size) by step {
    (mine, theirs) = (moving.spans[at], obstacle.spans[at - offset])
    blocked = blocked.hull(Span { low: theirs.low - mine.high, high: theirs.high - mine.low })
  }

  blocked
}

fn lowest_free_row(blocked: [Span], last_row: Int) -> Int? {
  claim if result is some(row) {
    0 <= row <= last_row and every span in blocked { not (span.low <= row <= span.high) }
  }

  claim if blocked.is_empty() and last_row >= 0 { result == 0 }

  var row = 0
  while row <= last_row {
    tried = row
    for span in blocked {
      invariant row >= tried

      if span.low <= row <= span.high { row = span.high + 1 }
    }

    if row == tried { return row }
  }

  none
}

// True if a few of the columns are enough to show that no row is free, as they usually are.
fn is_plainly_blocked(moving: Shadow, columns: Int, obstacles: [Shadow], last_row: Int) -> Bool {
  [64, 8].any(step => {
    blocked = obstacles.map(obstacle => blocked_rows(moving, columns, obstacle, step))
    lowest_free_row(blocked, last_row) is none
  })
}

// Returns a shift, of no more than `room`, after which `moving` is clear of every obstacle.
pub fn slide(moving: Shadow, room: Shift, obstacles: [Shadow], sweep: Sweep) -> Shift? {
  proved require every obstacle in obstacles { obstacle.grid == moving.grid }
  claim if result is some(shift) {
    0 <= shift.x <= room.x
      and 0 <= shift.y <= room.y
      and every obstacle in obstacles { misses(moving, shift.x, shift.y, obstacle) }
  }

  claim if obstacles.is_empty() and room.x >= 0 and room.y >= 0 { result is not none }

  var best: Shift? = none
  for columns in 0..moving.grid.column_of(room.x) + 1 {
    last_row = if best is some(shift) { shift.y - 1 } else { room.y }
    if is_plainly_blocked(moving, columns, obstacles, last_row) { continue }

    blocked = obstacles.map(obstacle => blocked_rows(moving, columns, obstacle))
    row = lowest_free_row(blocked, last_row) else continue
    best = Shift { x: columns * moving.grid.column_width, y: row }
    if sweep == :from_end or row == 0 { break }
  }

  best
}

// ## Two shadows at once
// If two clear places are apart, they stay so as each moves away from the other, across the piece.
// So only the outermost places in each column have to be tried.

// The rows that the obstacles block, for each number of columns that a shadow has moved along.
pub data Blockage { grid: Grid, columns: List<List<Span>> }

pub fn blockage_of(moving: Shadow, last_x: Int, obstacles: [Shadow]) -> Blockage {
  columns = List.filled_by(moving.grid.column_of(last_x) + 1, along => {
    obstacles.map(obstacle => blocked_rows(moving, along, obstacle))
  })

  Blockage { grid: moving.grid, columns }
}

// Returns the lowest and the highest clear shift in each column, starting from the piece's end.
pub fn Blockage.outermost_shifts(self, room: Shift) -> List<Shift> {
  claim every shift in result { 0 <= shift.x <= room.x and 0 <= shift.y <= room.y }

  var shifts = List<Shift>()
  for columns in 0..@grid.column_of(room.x) + 1 {
    blocked = @columns[columns]
    lowest = lowest_free_row(blocked, room.y) else continue
    mirrored = blocked.map(span => Span { low: room.y - span.high, high: room.y - span.low })
    from_far_side = lowest_free_row(mirrored, room.y) else panic("one row is known to be free")
    shifts.push(Shift { x: columns * @grid.column_width, y: lowest })
    shifts.push(Shift { x: columns * @grid.column_width, y: room.y - from_far_side })
  }

  shifts
}

// Returns one of `firsts` at which the first shadow leaves the second clear at one of `seconds`.
// Both lists come from `outermost_shifts`.
pub fn leave_room(first: Shadow, firsts: [Shift], second: Shadow, seconds: [Shift]) -> Shift? {
  claim if result is some(shift) { firsts.has(shift) }

  // Which rows are blocked only depends on how many columns the second is beyond the first.
  column_width = first.grid.column_width
  least = ((try seconds.first()).x - (try firsts.last()).x) / column_width
  most = ((try seconds.last()).x - (try firsts.first()).x) / column_width
  blocked = List.filled_by(most - least + 1, i => blocked_rows(second, least + i, first))
  firsts.first_where(a => seconds.any(b => {
    span = blocked[(b.x - a.x) / column_width - least]
    not (span.low <= b.y - a.y <= span.high)
  }))
}
