// The routes by which apprentices record the attic's wood.
import error
import json { Json }
import server/db { Tx }
import server/http { Created, SignedIn, Staff }
import server/owned
import server/verbs { Verbs }
import ./access
import ./calendar
import ./piece_checks { check_cutting_date, check_flaw, check_thin_edge }
import ./piece_rows {
  PieceRow, find_row, flaws_on, insert_flaw, insert_piece, load_details, update_piece,
}
import ./replies { Added }
import ./wood { Flaw, Label, Species, Wood }

pub fn add_routes(edit router: http.Router<Text>) {
  router.query("GET /pieces", list_pieces)
  router.query("GET /pieces/:id", show_piece)
  router.change("POST /pieces", add_piece)
  router.change("PUT /pieces/:id", correct_piece)
  router.change("DELETE /pieces/:id", remove_piece)
}

data FlawView is Json { id: Int, flaw: Flaw }

data PieceView is Json {
  id: Int,
  wood: Wood,
  flaws: List<FlawView>,
  is_seasoned: Bool,
  reservation_id: Int?,
}

fn views(edit tx: Tx, rows: [PieceRow]) -> List<PieceView> {
  load_details(edit tx, rows).map(stored => PieceView {
    id: stored.piece.id,
    wood: stored.piece.wood,
    flaws: stored.flaws.map(flaw => FlawView { id: flaw.id, flaw: flaw.shape.value }),
    is_seasoned: stored.piece.wood.is_seasoned(calendar.today()),
    reservation_id: stored.reservation_id,
  })
}

data Filter is http.Query { species: Species? = none, tree: Label? = none }
data Listing is Json { items: List<PieceView>, next: Text? }

fn list_pieces(
  _: SignedIn<Text>,
  edit tx: Tx,
  filter: Filter,
  paging: owned.Wanted<100>,
) -> Listing {
  var rows = access.pieces().read_only()
  if filter.species is some(species) { rows = rows.where("species = {species}") }
  if filter.tree is some(tree) { rows = rows.where("tree = {tree}") }
  page = tx.page<PieceRow>(rows, "id", paging.page())
  Listing { items: views(edit tx, page.items), next: page.next }
}

fn show_piece(_: SignedIn<Text>, edit tx: Tx, id: Int) -> PieceView {
  views(edit tx, [find_row(edit tx, id)])[0]
}

// The flaws come with the piece, so that it's never on offer without them.
data NewPiece is Json { wood: Wood, flaws: List<Flaw> = [] }

fn add_piece(_: SignedIn<Text>, edit tx: Tx, piece: NewPiece) -> Created<Added> {
  check_cutting_date(piece.wood, "wood.cut_on")
  check_thin_edge(piece.wood, "wood.thin_edge")
  for flaw in piece.flaws { check_flaw(flaw, piece.wood) }

  added = insert_piece(edit tx, piece.wood, sawn_length: none, sawn_from: none)
  for flaw in piece.flaws { _ = insert_flaw(edit tx, added.id, flaw) }
  Created(added)
}

fn correct_piece(_: SignedIn<Text>, edit tx: Tx, id: Int, corrected: Wood) {
  check_cutting_date(corrected, "cut_on")
  check_thin_edge(corrected, "thin_edge")
  piece = find_row(edit tx, id)
  if piece.sawn_length is some(most) and corrected.length > most {
    fail error.conflict("piece {id} was sawn to {most} mm", code: "sawn")
  }

  if not flaws_on(edit tx, id).all(flaw => flaw.shape.value.is_on(corrected)) {
    fail error.conflict("a recorded flaw would be off the piece", code: "flaw_off_piece")
  }

  // What was sawn off a flaw mustn't come back in the added length, where it could be off the side.
  if corrected.length > piece.wood.length {
    tx.execute("update {access.flaws()} set whole = null where piece_id = {id}")
  }

  update_piece(edit tx, piece, corrected)
}

fn remove_piece(_: Staff<Text>, edit tx: Tx, id: Int) {
  tx.must_change("delete from {access.pieces()} where id = {id}")
}
