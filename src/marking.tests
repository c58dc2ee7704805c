import ./pattern { Part }
import ./samples { at, box_fiddle, knot, spruce }
import ./turning { Pose }
import ./wood { Label, Wood }

// It's too thin to give both halves of a top.
fn half(id: Int, split: Label?, tree: Label = "Paneveggio 7") -> Piece {
  Piece { id, wood: Wood { ..spruce(), thickness: 20, split, tree } }
}

fn makes(name: PartName, pieces: [Piece]) -> Bool {
  mark_part(pieces, box_fiddle(), name) is not none
}

test "a top comes from one piece, or from two that were split apart" {
  expect makes(:top, [Piece { id: 1, wood: spruce() }])
  expect makes(:top, [half(1, "a"), half(2, "a")])
}

test "a top doesn't come from any other pair" {
  expect not makes(:top, [half(1, "a"), half(2, "b")])
  expect not makes(:top, [half(1, none), half(2, none)])
  expect not makes(:top, [half(1, "a"), half(2, "a", "Paneveggio 8")])
  expect not makes(:top, [half(1, "a"), half(1, "a")])
  expect not makes(:top, [half(1, "a"), Piece { ..half(2, "a"), flaws: [knot(at(200, 60), 2)] }])
}

test "a pair gives two halves just if its knots let them point the same way" {
  triangle = Part { outline: [at(0, 0), at(100, 0), at(0, 60)], thickness: 20, count: 2 }
  pattern = Pattern { ..box_fiddle(), top: triangle }

  // A knot in each of these corners leaves one pose, in the order of `Pose.all`.
  corners = [at(95, 55), at(95, 5), at(5, 55), at(5, 5)]
  wood = Wood { ..half(0, "a").wood, length: 100, width: 60 }
  (i, j) = (each(0..4), each(0..4))
  pair =
    [(1, i), (2, j)].map(((id, corner)) => Piece { id, wood, flaws: [knot(corners[corner], 4)] })
  poses = (mark_part(pair, pattern, :top) else []).map(marking => marking.placements[0].pose)
  expected: List<Pose> = if (i < 2) == (j < 2) { [Pose.all[i], Pose.all[j]] } else { [] }
  expect poses == expected
}

// This measures the saw lines, where the claims go by angles and poses.
test "at any two grain angles, a pair gives halves just if their joints don't run against each other" {
  var a = half(1, "a"), b = half(2, "a")
  (a.wood.width, b.wood.width) = (420, 420)
  for first in -90..=90 {
    for second in -90..=90 {
      (a.wood.grain.angle, b.wood.grain.angle) = (first, second)
      markings = mark_part([a, b], box_fiddle(), :top)
      expect (markings is not none) == (F64(first - second).to_radians().cos() > -0.001)

      joints = (markings else continue).map(marking => {
        outline = marking.placements[0].outline
        at(outline[1].x - outline[0].x, outline[1].y - outline[0].y)
      })

      expect joints[0].x * joints[1].x + joints[0].y * joints[1].y >= 0
    }
  }
}

test "a part needs enough wood, of its own species" {
  expect not makes(:top, []) and not makes(:top, [half(1, "a")])
  maple = Piece { id: 1, wood: Wood { ..spruce(), species: :maple } }
  expect makes(:back, [maple]) and not makes(:top, [maple])
  expect not makes(:back, [Piece { id: 1, wood: spruce() }])
}
