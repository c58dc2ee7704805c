// A lemma that only the proofs of the stencils use.
part of layout

proof fn shadow_moves_too(
  before: [Point],
  after: [Point],
  shift: Shift,
  shadow: Shadow,
  point: Point,
) {
  require before.size == after.size, before.size <= 1 << 48
  require every i in 0..before.size {
    after[i].x == before[i].x + shift.x and after[i].y == before[i].y + shift.y
  }

  require every inner: Point {
    if polygon_reaches(before, 0, inner) { shadow.covers(inner.x, inner.y) }
  }

  require polygon_reaches(after, 0, point)
  claim shadow.covers(point.x - shift.x, point.y - shift.y)

  back = Point { x: point.x - shift.x, y: point.y - shift.y }
  prove every i in 0..before.size {
    edge_from(before, i).passes_under(back, 0) == edge_from(after, i).passes_under(point, 0)
      and edge_from(before, i).passes_over(back, 0) == edge_from(after, i).passes_over(point, 0)
  }
}
