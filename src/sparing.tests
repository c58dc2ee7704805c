import ./samples { at, box_bass, box_fiddle, knot, maple }
import ./wood { Flaw, Wood }

fn spared_for(wood: Wood, flaws: List<Flaw> = []) -> PartName? {
  patterns = [box_fiddle(), box_bass()]
  best_use(Piece { id: 1, wood, flaws }, bigger_uses(box_fiddle(), patterns), patterns)?.part
}

test "a piece is valued by the bulkiest blank of a bigger instrument that it could give" {
  expect spared_for(maple(850, 250, 70)) == :neck  // which is bulkier than half of a back
  expect spared_for(maple(850, 250, 69)) == :back
  expect spared_for(maple(850, 250, 20)) == :sides
  expect spared_for(maple(500, 170, 70)) == :neck
  expect spared_for(maple(420, 125, 40)) is none
}

test "a large piece isn't spared if its flaws rule the bigger instrument out" {
  expect spared_for(maple(850, 250, 70), [knot(at(425, 125), 5)]) is none
}

test "nothing is spared for an instrument of the same size or smaller" {
  expect bigger_uses(box_bass(), [box_fiddle(), box_bass()]).is_empty()
}
