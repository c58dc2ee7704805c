// How pieces and their flaws are stored and loaded.
import error
import json
import sql { Row }
import server/db { Tx }
import server/row
import ./access
import ./replies { Added }
import ./wood { Flaw, Length, Piece, Wood }

// If a piece has been sawn, `sawn_length` is how long its last cut left it, and `sawn_from` is the
// id of the piece that was first recorded.
pub data PieceRow is Row { id: Int, wood: Wood, sawn_length: Length?, sawn_from: Int? }

fn piece_from(take stored: PieceRow, take flaws: List<Flaw>, is_reserved: Bool) -> Piece {
  PieceRow { id, wood, sawn_from, .. } = take stored
  Piece { id, wood, flaws, is_reserved, sawn_from }
}

// If a cut has trimmed a flaw, `whole` is all of it, measured from this piece's corner. The next
// cut trims that afresh, or else a crack would drift with each rounding.
pub data FlawRow is Row {
  id: Int,
  piece_id: Int,
  shape: json.AsText<Flaw>,
  whole: json.AsText<Flaw>?,
}

// ## Loading

pub fn find_row(edit tx: Tx, id: Int) -> PieceRow {
  error.found(tx.find<PieceRow>(access.pieces(), id))
}

pub fn flaws_on(edit tx: Tx, id: Int) -> List<FlawRow> {
  tx.all<FlawRow>("select * from {access.flaws()} where piece_id = {id} order by id")
}

data Hold is Row { piece_id: Int, reservation_id: Int }

// Returns the reservation of each of these pieces that has one, by the piece's id.
pub fn reservations_of(edit tx: Tx, ids: [Int]) -> Map<Int, Int> {
  holds = tx.all<Hold>("select * from {access.reserved_pieces()} where piece_id = any({ids})")
  Map.of(holds, hold => (hold.piece_id, hold.reservation_id))
}

// A piece's row, with what the other tables have on it.
pub data StoredPiece { piece: PieceRow, flaws: List<FlawRow>, reservation_id: Int? }

pub fn load_details(edit tx: Tx, rows: [PieceRow]) -> List<StoredPiece> {
  ids = rows.map(piece => piece.id)
  flaws = tx.all<FlawRow>("select * from {access.flaws()} where piece_id = any({ids}) order by id")
    .group_by(flaw => flaw.piece_id)
  reservations = reservations_of(edit tx, ids)
  rows.map(piece => StoredPiece {
    piece,
    flaws: flaws.get(piece.id) else [],
    reservation_id: reservations.get(piece.id),
  })
}

// Returns them in the order of their ids. Fails with 404 if any of them is missing.
pub fn find_all(edit tx: Tx, ids: [Int]) -> List<Piece> {
  rows = ids.sorted().map(id => find_row(edit tx, id))
  load_details(edit tx, rows).map(stored => {
    flaws = stored.flaws.map(flaw => flaw.shape.value)
    piece_from(stored.piece, flaws, is_reserved: stored.reservation_id is not none)
  })
}

data AtticRow is Row { piece: PieceRow, flaws: json.AsText<List<Flaw>>, is_reserved: Bool }

// It's one statement, so it sees the attic at one moment. Its rows come in batches, so that other
// requests get their turns, and only the pieces have to fit in memory.
pub fn attic() -> List<Piece> {
  var pieces = List<Piece>()
  db.each_batch<AtticRow>(
    """
      select piece.*, coalesce(shapes, '[]') as flaws, hold.piece_id is not null as is_reserved
      from {access.pieces()}
      left join (
        select piece_id, jsonb_agg(shape order by id) as shapes
        from {access.flaws()} group by piece_id
      ) found on found.piece_id = piece.id
      left join (select piece_id from {access.reserved_pieces()}) hold on hold.piece_id = piece.id
      order by piece.id
      """,
    rows => for found in take rows {
      AtticRow { piece, flaws, is_reserved } = take found
      pieces.push(piece_from(piece, flaws.value, is_reserved))
    },
  )

  pieces
}

// ## Saving

// A year that's typed short would make green wood look seasoned. This isn't part of `CuttingDate`,
// since a piece that's already stored with such a year still has to open.
spec fn has_full_year(wood: Wood) -> Bool { wood.cut_on.year >= 1000 }

pub fn insert_piece(edit tx: Tx, new: Wood, sawn_length: Length?, sawn_from: Int?) -> Added {
  // A length that's sawn from a stored piece has that piece's date, whatever it is.
  proved require has_full_year(new) or sawn_from is not none

  row.required(tx.execute_one<Added>("""
    insert into {access.pieces()}
      (shelf, species, tree, split, cut_on, length, width, thickness, thin_edge,
        angle, lines_per_cm, flame, sawn_length, sawn_from)
    values (
      {new.shelf}, {new.species}, {new.tree}, {new.split}, {new.cut_on},
      {new.length}, {new.width}, {new.thickness}, {new.thin_edge},
      {new.grain.angle}, {new.grain.lines_per_cm}, {new.grain.flame}, {sawn_length}, {sawn_from})
    returning id
    """))
}

pub fn update_piece(edit tx: Tx, piece: PieceRow, corrected: Wood) {
  proved require has_full_year(corrected)
  proved require if piece.sawn_length is some(most) { corrected.length <= most }

  tx.save(access.pieces(), piece, PieceRow { ..piece, wood: corrected })
}

pub fn insert_flaw(
  edit tx: Tx,
  piece_id: Int,
  flaw: Flaw,
  whole: json.AsText<Flaw>? = none,
) -> Added {
  row.required(tx.execute_one<Added>("""
    insert into {access.flaws()} (piece_id, shape, whole)
    values ({piece_id}, {json.AsText(flaw)}, {whole})
    returning id
    """))
}
