// The route that saws a piece in two, and stores both lengths. src/sawing.stet works them out.
import error
import json { Json }
import server/db { Tx }
import server/http { Created, SignedIn }
import server/verbs { Verbs }
import ./access
import ./piece_rows {
  FlawRow, PieceRow, find_row, flaws_on, insert_flaw, insert_piece, reservations_of,
}
import ./replies { Added }
import ./sawing { LengthOfWood, saw, trim }
import ./wood { Wood }

pub fn add_routes(edit router: http.Router<Text>) {
  router.change("POST /pieces/:id/saw", saw_piece)
}

data NewCut is Json { at: Int }

fn saw_piece(_: SignedIn<Text>, edit tx: Tx, id: Int, cut: NewCut) -> Created<Added> {
  // A cut is only saved for a piece that wasn't found in a reservation.
  claim before save_cut(_, sawn, _, _) {
    any find_row(_, asked) returned found { asked == id and found == sawn }
  }

  claim before save_cut(_, _, _, _) {
    any reservations_of(_, asked) returned held { asked == [id] and not held.has(id) }
  }

  piece = find_row(edit tx, id)
  if reservations_of(edit tx, [id]).has(id) {
    fail error.conflict("piece {id} is reserved", code: "reserved")
  }

  (kept, rest) =
    error.check_field("at", saw(piece.wood, cut.at), "must leave each piece at least 1 mm long")
  Created(save_cut(edit tx, piece, kept, rest))
}

// The piece's own row becomes `kept`. Returns the id of the row that's added for `rest`.
fn save_cut(edit tx: Tx, piece: PieceRow, kept: LengthOfWood, rest: LengthOfWood) -> Added {
  proved require saw(piece.wood, kept.wood.length) == (kept, rest)
  claim before insert_piece(_, new, _, _) { new == Wood { ..piece.wood, length: new.length } }

  flaws = flaws_on(edit tx, piece.id)
  sawn_from = piece.sawn_from else piece.id
  shortened = PieceRow { ..piece, wood: kept.wood, sawn_length: kept.wood.length, sawn_from }
  tx.save(access.pieces(), piece, shortened)
  added = insert_piece(edit tx, rest.wood, sawn_length: rest.wood.length, sawn_from: sawn_from)
  for flaw in flaws {
    if left_on(rest, flaw) is some(left) {
      _ = insert_flaw(edit tx, added.id, left.shape.value, left.whole)
    }

    if left_on(kept, flaw) is some(left) {
      tx.save(access.flaws(), flaw, left)
    } else {
      tx.delete(access.flaws(), flaw)
    }
  }

  added
}

// Returns what this length has of the flaw, if anything.
fn left_on(length: LengthOfWood, flaw: FlawRow) -> FlawRow? {
  whole = length.measure((flaw.whole else flaw.shape).value)
  shape = try trim(whole, length.wood.length)
  FlawRow {
    ..flaw,
    shape: json.AsText(shape),
    whole: if whole == shape { none } else { json.AsText(whole) },
  }
}
