// The routes by which a maker sets wood aside for an instrument.
import error
import json { Json }
import sql { Row }
import time { Date }
import server/db { Page, Tx }
import server/http { Created, SignedIn, Staff }
import server/owned
import server/row
import server/verbs { Verbs }
import ./access
import ./calendar
import ./marking { Marking, are_matched, mark_part }
import ./pattern { PartName, Pattern }
import ./patterns
import ./piece_rows
import ./placement { Placement, are_sound }
import ./replies { Added }
import ./wood { Label, Piece, Wood }

pub fn add_routes(edit router: http.Router<Text>) {
  router.read("GET /reservations", list_reservations)
  router.change("DELETE /reservations/:id", release)

  // These lay a set out, which can take seconds if its pieces are huge and full of cracks.
  router.with(http.Options { cpu: 10s }, group => group.change("POST /reservations", reserve))
  router.with(http.Options { slow: :cut }, group => {
    group.read("GET /reservations/:id", show_reservation)
  })
}

data ReservationRow is Json, Row { id: Int, name: Text, pattern_id: Int }

fn list_reservations(_: SignedIn<Text>, paging: owned.Wanted<100>) -> Page<ReservationRow> {
  db.page<ReservationRow>(access.reservations(), "id", paging.page())
}

type PieceIds = List<Int> where 1 <= it.size <= 2, "must have one or two pieces"

data NewReservation is Json {
  name: Label,
  pattern_id: Int,
  top: PieceIds,
  back: PieceIds,
  sides: PieceIds,
  neck: PieceIds,
}

fn NewReservation.ids(self, part: PartName) -> List<Int> {
  match part {
    :top => @top
    :back => @back
    :sides => @sides
    :neck => @neck
  }
}

data ReservedPiece is Row { piece_id: Int, reservation_id: Int, part: PartName }

spec fn may_be_reserved(chosen: [Piece], pattern: Pattern, part: PartName, today: Date) -> Bool {
  (every piece in chosen { not piece.is_reserved and piece.wood.is_seasoned(today) })
    and mark_part(chosen, pattern, part) is not none
}

// A proposal may be out of date, so the wood is judged again as it's now recorded.
fn reserve(_: Staff<Text>, edit tx: Tx, new: NewReservation) -> Created<Added> {
  // Nothing is saved unless the wood that was loaded for each part may be reserved for it.
  claim before save(_, saved) {
    saved == new and any patterns.find(_, pattern_id) returned named {
      pattern_id == new.pattern_id and any calendar.today() returned date {
        every part: PartName {
          any piece_rows.find_all(_, asked) returned found {
            asked == new.ids(part) and may_be_reserved(found, named.parts, part, date)
          }
        }
      }
    }
  }

  ids = PartName.all.flat_map(part => new.ids(part))
  error.check(Set.of(ids).size == ids.size, "a piece is listed twice")

  (pattern, today) = (patterns.find(edit tx, new.pattern_id).parts, calendar.today())
  for part in PartName.all {
    check_wood(piece_rows.find_all(edit tx, new.ids(part)), pattern, part, today)
  }

  Created(save(edit tx, new))
}

fn save(edit tx: Tx, new: NewReservation) -> Added {
  added = row.required(tx.execute_one<Added>("""
    insert into {access.reservations()} (name, pattern_id) values ({new.name}, {new.pattern_id})
    returning id
    """))
  _ = tx.insert_all(
    access.reserved_pieces_to_write(),
    PartName.all.flat_map(part => {
      new.ids(part).map(piece_id => ReservedPiece { piece_id, reservation_id: added.id, part })
    }),
  )

  added
}

fn check_wood(chosen: [Piece], pattern: Pattern, part: PartName, today: Date) {
  claim succeeds == may_be_reserved(chosen, pattern, part, today)

  for piece in chosen {
    if piece.is_reserved {
      fail error.conflict("piece {piece.id} is reserved", code: "reserved")
    }

    if not piece.wood.is_seasoned(today) {
      fail error.conflict("piece {piece.id} isn't seasoned", code: "unseasoned")
    }
  }

  if mark_part(chosen, pattern, part) is none {
    fail error.conflict("that wood can't give the {part}", code: "unfit")
  }
}

data Held is Json { piece_id: Int, wood: Wood, is_seasoned: Bool, placements: List<Placement> }
data PartView is Json { part: PartName, fits: Bool, pieces: List<Held> }
data ReservationView is Json { id: Int, name: Text, pattern_id: Int, parts: List<PartView> }

// `held` has the pieces for each part, in the order of `PartName`.
data Reservation { stored: ReservationRow, pattern: Pattern, held: List<List<Piece>> }

fn find(edit tx: Tx, id: Int) -> Reservation {
  stored = error.found(tx.find<ReservationRow>(access.reservations(), id))
  pattern = patterns.find(edit tx, stored.pattern_id).parts
  rows =
    tx.all<ReservedPiece>("select * from {access.reserved_pieces()} where reservation_id = {id}")
  held = PartName.all.map(part => {
    piece_rows.find_all(
      edit tx,
      rows.filter(piece => piece.part == part).map(piece => piece.piece_id),
    )
  })

  Reservation { stored, pattern, held }
}

// Placements aren't stored, so a flaw that's found later can't end up under one. They're worked out
// after the snapshot has ended, so that it delays nobody else.
fn show_reservation(_: SignedIn<Text>, request: http.Request, id: Int) -> ReservationView {
  Reservation { stored, pattern, held } = db.snapshot(tx => find(edit tx, id))
  today = calendar.today()
  parts = request.compute(() => {
    PartName.all.map(part => part_view(held[Int(part)], pattern, part, today))
  })

  ReservationView { id, name: stored.name, pattern_id: stored.pattern_id, parts }
}

fn part_view(held: [Piece], pattern: Pattern, part: PartName, today: Date) -> PartView {
  // The maker is never told to saw green wood, or that a part fits without all of its blanks.
  claim if result.fits {
    (every piece in held { piece.wood.is_seasoned(today) })
      and result.pieces.sum(shown => shown.placements.sum(placement => placement.layers))
        == pattern.part(part).count
  }

  claim result.part == part
    and result.fits
      == (held.all(piece => piece.wood.is_seasoned(today))
        and mark_part(held, pattern, part) is not none)

  // Nor to saw two halves head to tail.
  claim if pattern.part(part).count == 2 {
    every shown in result.pieces {
      every other in result.pieces {
        every a in shown.placements {
          every b in other.placements { are_matched(a, shown.wood, b, other.wood) }
        }
      }
    }
  }

  // Each piece is shown, with placements that keep the rules or else with none.
  claim result.pieces.size == held.size and every i, shown in result.pieces {
    shown.piece_id == held[i].id
      and shown.wood == held[i].wood
      and are_sound(shown.placements, held[i].wood, held[i].flaws, pattern.part(part))
      and (result.fits or shown.placements.is_empty())
  }

  is_seasoned = held.all(piece => piece.wood.is_seasoned(today))
  found = if is_seasoned { mark_part(held, pattern, part) } else { none }
  markings = found else held.map(piece => Marking { piece, placements: [] })
  PartView {
    part,
    fits: found is not none,
    pieces: markings.map(marking => Held {
      piece_id: marking.piece.id,
      wood: marking.piece.wood,
      is_seasoned: marking.piece.wood.is_seasoned(today),
      placements: marking.placements,
    }),
  }
}

fn release(_: Staff<Text>, edit tx: Tx, id: Int) {
  tx.must_change("delete from {access.reservations()} where id = {id}")
}
