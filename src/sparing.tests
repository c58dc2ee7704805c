import ./samples { at, box_bass, box_fiddle, knot, maple, redrawn }
import ./wood { Flaw, Wood }

fn spared_for(wood: Wood, flaws: List<Flaw> = []) -> PartName? {
  patterns = [box_fiddle(), box_bass()]
  best_use(
    Piece { id: 1, wood, flaws },
    bigger_uses(box_fiddle(), patterns),
    patterns,
    splits_of([]),
  )?.part
}

test "a piece is valued by the bulkiest blank of a bigger instrument that it could give" {
  expect spared_for(maple(850, 250, 70)) == :neck  // which is bulkier than half of a back
  expect spared_for(maple(850, 250, 69)) == :back
  expect spared_for(maple(850, 250, 20)) == :sides
  expect spared_for(maple(500, 170, 70)) == :neck
  expect spared_for(maple(420, 125, 40)) is none
}

test "a large piece isn't spared if its flaws rule the bigger instrument out" {
  expect spared_for(maple(850, 250, 70), [knot(at(425, 125), 5)]) is none
}

test "nothing is spared for an instrument of the same size or smaller" {
  expect bigger_uses(box_bass(), [box_fiddle(), box_bass()]).is_empty()
}

test "where a pattern is drawn changes neither its size nor its bulk" {
  (fiddle, bass) = (box_fiddle(), box_bass())
  far_fiddle = Pattern { ..fiddle, top: redrawn(fiddle.top, 2000, 500) }
  far_bass = Pattern { ..bass, neck: redrawn(bass.neck, 2000, 500) }
  expect far_fiddle.size() == 360
  expect bigger_uses(fiddle, [far_fiddle]).is_empty()
  expect bigger_uses(far_fiddle, [far_bass]).map(use => (use.part, use.bulk)) == [
    (:neck, 490 * 165 * 70),
    (:back, 800 * 230 * 30),
    (:top, 770 * 230 * 30),
    (:sides, 830 * 130 * 3),
  ]
}
