import ./samples { at }

fn Shadow.rows(self) -> List<(Int, Int)> { @spans.map(span => (span.low, span.high)) }

test "a triangle's shadow climbs with its slope, and is rounded outward" {
  shadow = polygon_shadow([at(0, 0), at(14, 0), at(14, 7)], 0, :coarse)
  expect shadow.first_column == 0 and shadow.rows() == [(0, 3), (0, 5), (0, 7)]
}

test "a line's shadow is widened by the margin, even past the edge of the piece" {
  shadow = polygon_shadow([at(1, 20), at(1, 10)], 3, :coarse)
  expect shadow.first_column == -1 and shadow.rows() == [(7, 23), (7, 23)]
}

test "a disc's shadow is round" {
  shadow = disc_shadow(at(20, 0), 13, :coarse)
  expect shadow.first_column == 1
  expect shadow.rows() == [(-8, 8), (-12, 12), (-13, 13), (-13, 13), (-12, 12), (-8, 8)]
}
