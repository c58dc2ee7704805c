// The routes by which apprentices record the attic's wood.
import error
import json { Json }
import sql { Row }
import time { Date }
import server/db { Tx }
import server/http { Created, SignedIn, Staff }
import server/owned
import server/row
import server/verbs { Verbs }
import ./access
import ./accounts { Added }
import ./wood { Label, Species, Wood }

pub fn add_routes(edit router: http.Router<Text>) {
  router.query("GET /pieces", list_pieces)
  router.query("GET /pieces/:id", show_piece)
  router.change("POST /pieces", add_piece)
  router.change("PUT /pieces/:id", correct_piece)
  router.change("DELETE /pieces/:id", remove_piece)
}

data PieceRow is Row { id: Int, wood: Wood }
data PieceView is Json { id: Int, wood: Wood, is_seasoned: Bool }

pub fn today() -> Date { time.date(Clock.now()) }

fn PieceRow.view(self) -> PieceView {
  PieceView { id: @id, wood: @wood, is_seasoned: @wood.is_seasoned(today()) }
}

data Filter is http.Query { species: Species? = none, tree: Label? = none }
data Listing is Json { items: List<PieceView>, next: Text? }

fn list_pieces(
  _: SignedIn<Text>,
  edit tx: Tx,
  filter: Filter,
  paging: owned.Wanted<100>,
) -> Listing {
  var rows = access.pieces().read_only()
  if filter.species is some(species) { rows = rows.where("species = {species}") }
  if filter.tree is some(tree) { rows = rows.where("tree = {tree}") }
  page = tx.page<PieceRow>(rows, "id", paging.page())
  Listing { items: page.items.map(piece => piece.view()), next: page.next }
}

fn show_piece(_: SignedIn<Text>, edit tx: Tx, id: Int) -> PieceView {
  error.found(tx.find<PieceRow>(access.pieces(), id)).view()
}

fn check_cutting_date(wood: Wood) {
  error.check(wood.cut_on <= today(), "cut_on is in the future")
}

fn add_piece(_: SignedIn<Text>, edit tx: Tx, new: Wood) -> Created<Added> {
  check_cutting_date(new)
  Created(row.required(tx.execute_one<Added>("""
    insert into {access.pieces()}
      (shelf, species, tree, split, cut_on, length, width, thickness, angle, lines_per_cm, flame)
    values (
      {new.shelf}, {new.species}, {new.tree}, {new.split}, {new.cut_on},
      {new.length}, {new.width}, {new.thickness},
      {new.grain.angle}, {new.grain.lines_per_cm}, {new.grain.flame})
    returning id
    """)))
}

fn correct_piece(_: SignedIn<Text>, edit tx: Tx, id: Int, corrected: Wood) {
  check_cutting_date(corrected)
  piece = error.found(tx.find<PieceRow>(access.pieces(), id))
  tx.save(access.pieces(), piece, PieceRow { ..piece, wood: corrected })
}

fn remove_piece(_: Staff<Text>, edit tx: Tx, id: Int) {
  tx.must_change("delete from {access.pieces()} where id = {id}")
}
