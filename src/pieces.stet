// The routes by which apprentices record the attic's wood.
import error
import json { Json }
import sql { Row }
import server/db { Tx }
import server/http { Created, SignedIn, Staff }
import server/owned
import server/row
import server/verbs { Verbs }
import ./access
import ./calendar
import ./replies { Added }
import ./sawing { LengthOfWood, saw, trim }
import ./wood { Flaw, Label, Length, Piece, Species, Wood }

pub fn add_routes(edit router: http.Router<Text>) {
  router.query("GET /pieces", list_pieces)
  router.query("GET /pieces/:id", show_piece)
  router.change("POST /pieces", add_piece)
  router.change("PUT /pieces/:id", correct_piece)
  router.change("DELETE /pieces/:id", remove_piece)
  router.change("POST /pieces/:id/saw", saw_piece)
  router.change("POST /pieces/:id/flaws", add_flaw)
  router.change("DELETE /pieces/:id/flaws/:flaw_id", remove_flaw)
}

// If a piece has been sawn, `sawn_length` is how long its last cut left it, and `sawn_from` is the
// id of the piece that was first recorded.
data PieceRow is Row { id: Int, wood: Wood, sawn_length: Length?, sawn_from: Int? }

fn PieceRow.into_piece(take self, take flaws: List<Flaw>, is_reserved: Bool) -> Piece {
  PieceRow { id, wood, sawn_from, .. } = take self
  Piece { id, wood, flaws, is_reserved, sawn_from }
}

// If a cut has trimmed a flaw, `whole` is all of it, measured from this piece's corner. The next
// cut trims that afresh, or else a crack would drift with each rounding.
data FlawRow is Row { id: Int, piece_id: Int, shape: json.AsText<Flaw>, whole: json.AsText<Flaw>? }

data FlawView is Json { id: Int, flaw: Flaw }

data PieceView is Json {
  id: Int,
  wood: Wood,
  flaws: List<FlawView>,
  is_seasoned: Bool,
  reservation_id: Int?,
}

fn find_row(edit tx: Tx, id: Int) -> PieceRow {
  error.found(tx.find<PieceRow>(access.pieces(), id))
}

fn flaws_on(edit tx: Tx, id: Int) -> List<FlawRow> {
  tx.all<FlawRow>("select * from {access.flaws()} where piece_id = {id} order by id")
}

data Hold is Row { piece_id: Int, reservation_id: Int }

// Returns the reservation of each of these pieces that has one, by the piece's id.
fn reservations_of(edit tx: Tx, ids: [Int]) -> Map<Int, Int> {
  holds = tx.all<Hold>("select * from {access.reserved_pieces()} where piece_id = any({ids})")
  Map.of(holds, hold => (hold.piece_id, hold.reservation_id))
}

data AtticRow is Row { piece: PieceRow, flaws: json.AsText<List<Flaw>>, is_reserved: Bool }

// It's one statement, so it sees the attic at one moment. Its rows come in batches, so that other
// requests get their turns, and only the pieces have to fit in memory.
pub fn attic() -> List<Piece> {
  var pieces = List<Piece>()
  db.each_batch<AtticRow>(
    """
      select piece.*, coalesce(shapes, '[]') as flaws, hold.piece_id is not null as is_reserved
      from {access.pieces()}
      left join (
        select piece_id, jsonb_agg(shape order by id) as shapes
        from {access.flaws()} group by piece_id
      ) found on found.piece_id = piece.id
      left join (select piece_id from {access.reserved_pieces()}) hold on hold.piece_id = piece.id
      order by piece.id
      """,
    rows => for found in take rows {
      AtticRow { piece, flaws, is_reserved } = take found
      pieces.push(piece.into_piece(flaws.value, is_reserved))
    },
  )

  pieces
}

// A piece's row, with what the other tables have on it.
data StoredPiece { piece: PieceRow, flaws: List<FlawRow>, reservation_id: Int? }

fn load_details(edit tx: Tx, rows: [PieceRow]) -> List<StoredPiece> {
  ids = rows.map(piece => piece.id)
  flaws = tx.all<FlawRow>("select * from {access.flaws()} where piece_id = any({ids}) order by id")
    .group_by(flaw => flaw.piece_id)
  reservations = reservations_of(edit tx, ids)
  rows.map(piece => StoredPiece {
    piece,
    flaws: flaws.get(piece.id) else [],
    reservation_id: reservations.get(piece.id),
  })
}

// Returns them in the order of their ids. Fails with 404 if any of them is missing.
pub fn find_all(edit tx: Tx, ids: [Int]) -> List<Piece> {
  rows = ids.sorted().map(id => find_row(edit tx, id))
  load_details(edit tx, rows).map(stored => {
    flaws = stored.flaws.map(flaw => flaw.shape.value)
    stored.piece.into_piece(flaws, is_reserved: stored.reservation_id is not none)
  })
}

fn views(edit tx: Tx, rows: [PieceRow]) -> List<PieceView> {
  load_details(edit tx, rows).map(stored => PieceView {
    id: stored.piece.id,
    wood: stored.piece.wood,
    flaws: stored.flaws.map(flaw => FlawView { id: flaw.id, flaw: flaw.shape.value }),
    is_seasoned: stored.piece.wood.is_seasoned(calendar.today()),
    reservation_id: stored.reservation_id,
  })
}

data Filter is http.Query { species: Species? = none, tree: Label? = none }
data Listing is Json { items: List<PieceView>, next: Text? }

fn list_pieces(
  _: SignedIn<Text>,
  edit tx: Tx,
  filter: Filter,
  paging: owned.Wanted<100>,
) -> Listing {
  var rows = access.pieces().read_only()
  if filter.species is some(species) { rows = rows.where("species = {species}") }
  if filter.tree is some(tree) { rows = rows.where("tree = {tree}") }
  page = tx.page<PieceRow>(rows, "id", paging.page())
  Listing { items: views(edit tx, page.items), next: page.next }
}

fn show_piece(_: SignedIn<Text>, edit tx: Tx, id: Int) -> PieceView {
  views(edit tx, [find_row(edit tx, id)])[0]
}

// A year that's typed short would make green wood look seasoned. This isn't part of `CuttingDate`,
// since a piece that's already stored with such a year still has to open.
spec fn has_full_year(wood: Wood) -> Bool { wood.cut_on.year >= 1000 }

type FullYear = Int where it >= 1000

// `field` is where the date is in the request's body.
fn check_cutting_date(wood: Wood, field: Str) {
  _ = error.check_field(field, FullYear.of(wood.cut_on.year), "can't be before the year 1000")
  error.check(wood.cut_on <= calendar.today(), "cut_on is in the future")
}

// This isn't a rule of `Wood`, since the reply then wouldn't name the field.
fn check_thin_edge(wood: Wood, field: Str) {
  _ = error.check_field(field, Size.of(wood.taper()), "can't be over the thickness")
}

fn check_flaw(flaw: Flaw, wood: Wood) { error.check(flaw.is_on(wood), "a flaw is off the piece") }

// The flaws come with the piece, so that it's never on offer without them.
data NewPiece is Json { wood: Wood, flaws: List<Flaw> = [] }

fn add_piece(_: SignedIn<Text>, edit tx: Tx, piece: NewPiece) -> Created<Added> {
  check_cutting_date(piece.wood, "wood.cut_on")
  check_thin_edge(piece.wood, "wood.thin_edge")
  for flaw in piece.flaws { check_flaw(flaw, piece.wood) }

  added = insert_piece(edit tx, piece.wood, sawn_length: none, sawn_from: none)
  for flaw in piece.flaws { _ = insert_flaw(edit tx, added.id, flaw) }
  Created(added)
}

fn insert_piece(edit tx: Tx, new: Wood, sawn_length: Length?, sawn_from: Int?) -> Added {
  // A length that's sawn from a stored piece has that piece's date, whatever it is.
  proved require has_full_year(new) or sawn_from is not none

  row.required(tx.execute_one<Added>("""
    insert into {access.pieces()}
      (shelf, species, tree, split, cut_on, length, width, thickness, thin_edge,
        angle, lines_per_cm, flame, sawn_length, sawn_from)
    values (
      {new.shelf}, {new.species}, {new.tree}, {new.split}, {new.cut_on},
      {new.length}, {new.width}, {new.thickness}, {new.thin_edge},
      {new.grain.angle}, {new.grain.lines_per_cm}, {new.grain.flame}, {sawn_length}, {sawn_from})
    returning id
    """))
}

fn correct_piece(_: SignedIn<Text>, edit tx: Tx, id: Int, corrected: Wood) {
  check_cutting_date(corrected, "cut_on")
  check_thin_edge(corrected, "thin_edge")
  piece = find_row(edit tx, id)
  if piece.sawn_length is some(most) and corrected.length > most {
    fail error.conflict("piece {id} was sawn to {most} mm", code: "sawn")
  }

  if not flaws_on(edit tx, id).all(flaw => flaw.shape.value.is_on(corrected)) {
    fail error.conflict("a recorded flaw would be off the piece", code: "flaw_off_piece")
  }

  // What was sawn off a flaw mustn't come back in the added length, where it could be off the side.
  if corrected.length > piece.wood.length {
    tx.execute("update {access.flaws()} set whole = null where piece_id = {id}")
  }

  update_piece(edit tx, piece, corrected)
}

fn update_piece(edit tx: Tx, piece: PieceRow, corrected: Wood) {
  proved require has_full_year(corrected)
  proved require if piece.sawn_length is some(most) { corrected.length <= most }

  tx.save(access.pieces(), piece, PieceRow { ..piece, wood: corrected })
}

fn remove_piece(_: Staff<Text>, edit tx: Tx, id: Int) {
  tx.must_change("delete from {access.pieces()} where id = {id}")
}

data NewCut is Json { at: Int }

fn saw_piece(_: SignedIn<Text>, edit tx: Tx, id: Int, cut: NewCut) -> Created<Added> {
  // A cut is only saved for a piece that wasn't found in a reservation.
  claim before save_cut(_, sawn, _, _) {
    any find_row(_, asked) returned found { asked == id and found == sawn }
  }

  claim before save_cut(_, _, _, _) {
    any reservations_of(_, asked) returned held { asked == [id] and not held.has(id) }
  }

  piece = find_row(edit tx, id)
  if reservations_of(edit tx, [id]).has(id) {
    fail error.conflict("piece {id} is reserved", code: "reserved")
  }

  (kept, rest) =
    error.check_field("at", saw(piece.wood, cut.at), "must leave each piece at least 1 mm long")
  Created(save_cut(edit tx, piece, kept, rest))
}

// The piece's own row becomes `kept`. Returns the id of the row that's added for `rest`.
fn save_cut(edit tx: Tx, piece: PieceRow, kept: LengthOfWood, rest: LengthOfWood) -> Added {
  proved require saw(piece.wood, kept.wood.length) == (kept, rest)
  claim before insert_piece(_, new, _, _) { new == Wood { ..piece.wood, length: new.length } }

  flaws = flaws_on(edit tx, piece.id)
  sawn_from = piece.sawn_from else piece.id
  shortened = PieceRow { ..piece, wood: kept.wood, sawn_length: kept.wood.length, sawn_from }
  tx.save(access.pieces(), piece, shortened)
  added = insert_piece(edit tx, rest.wood, sawn_length: rest.wood.length, sawn_from: sawn_from)
  for flaw in flaws {
    if left_on(rest, flaw) is some(left) {
      _ = insert_flaw(edit tx, added.id, left.shape.value, left.whole)
    }

    if left_on(kept, flaw) is some(left) {
      tx.save(access.flaws(), flaw, left)
    } else {
      tx.delete(access.flaws(), flaw)
    }
  }

  added
}

// Returns what this length has of the flaw, if anything.
fn left_on(length: LengthOfWood, flaw: FlawRow) -> FlawRow? {
  whole = length.measure((flaw.whole else flaw.shape).value)
  shape = try trim(whole, length.wood.length)
  FlawRow {
    ..flaw,
    shape: json.AsText(shape),
    whole: if whole == shape { none } else { json.AsText(whole) },
  }
}

fn add_flaw(_: SignedIn<Text>, edit tx: Tx, id: Int, flaw: Flaw) -> Created<Added> {
  check_flaw(flaw, find_row(edit tx, id).wood)
  Created(insert_flaw(edit tx, id, flaw))
}

fn insert_flaw(edit tx: Tx, piece_id: Int, flaw: Flaw, whole: json.AsText<Flaw>? = none) -> Added {
  row.required(tx.execute_one<Added>("""
    insert into {access.flaws()} (piece_id, shape, whole)
    values ({piece_id}, {json.AsText(flaw)}, {whole})
    returning id
    """))
}

fn remove_flaw(_: Staff<Text>, edit tx: Tx, id: Int, flaw_id: Int) {
  tx.must_change("delete from {access.flaws()} where piece_id = {id} and id = {flaw_id}")
}
