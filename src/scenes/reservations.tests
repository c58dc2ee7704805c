// Reserving a set, showing it and releasing it.
import error
import server/db
import server/scenarios { becomes_true, day, wait }
import server/test_db
import ../access
import ../main { with_server }
import ../samples { at, crack, date, knot, maple, spruce }
import ../wood { Wood }
import ./helpers {
  add_apprentice, correct, expect_conflict, expect_lacking, maker, post_flaw, proposals, race,
  record, record_maples, reserve, reserve_in_halves, stock_up, stock_up_in_halves, violin, wedge,
  wood_of,
}

with main

test "reserved wood isn't offered, reserved again or removed until a maker releases it" {
  with_server(() => {
    (ann, ids) = (add_apprentice("ann"), stock_up())
    expect reserve(ids[..1], ids[1..], ann).status() == 403
    id = reserve(ids[..1], ids[1..]).int_at("id")
    expect_lacking(["top", "back", "sides", "neck"])
    expect ann.get("/pieces/{ids[2]}").int_at("reservation_id") == id
    expect ann.get("/reservations").text_at("items.0.name") == "Opus 12"
    expect reserve([record(spruce())], ids[1..]).contains("piece {ids[1]} is reserved")
    expect maker().delete("/pieces/{ids[0]}").status() == 409
    expect maker().delete("/patterns/{violin}").status() == 409

    expect ann.delete("/reservations/{id}").status() == 403
    expect maker().delete("/reservations/{id}").status() == 204
    expect proposals().int_at("sets.size") == 1
    expect ann.get("/reservations/{id}").status() == 404
  })
}

test "any part that has two halves can be reserved as a split pair" {
  with_server(() => {
    reply = maker().get("/reservations/{reserve_in_halves("halves").int_at("id")}")
    for i in 0..4 {
      expect reply.json_at("parts.{i}.fits") == "true"
      expect reply.int_at("parts.{i}.pieces.1.placements.0.layers") == 1
    }
  })
}

// ## What is refused

test "a set that breaks a rule is refused whole" {
  with_server(() => {
    ids = stock_up()
    half = Wood { ..spruce(), thickness: 20, split: "a" }
    halves = [half, half, Wood { ..half, split: "b" }].map(wood => record(wood))
    green = record(Wood { ..spruce(), cut_on: date("2026-01-01") })
    flawed = record(spruce(), [knot(at(200, 62), 2)])
    for (top, code) in [
      (halves[1..], "unfit"),
      ([green][..], "unseasoned"),
      ([flawed][..], "unfit"),
    ] {
      expect_conflict(reserve(top, ids[1..]), code)
    }

    expect reserve([99], ids[1..]).status() == 404
    expect reserve(ids[..1], [ids[1], ids[3], ids[3]]).status() == 400
    expect maker().get("/reservations").int_at("items.size") == 0
    expect reserve(halves[..2], ids[1..]).status() == 201
  })
}

test "any one piece that's green, too small or of another split keeps a set from being reserved" {
  with_server(() => {
    (body, ids) = stock_up_in_halves("halves")
    for id in ids {
      good = wood_of(id)
      for (bad, code) in [
        (Wood { ..good, cut_on: date("2022-03-02") }, "unseasoned"),
        (Wood { ..good, length: 99 }, "unfit"),
        (Wood { ..good, split: "other" }, "unfit"),
      ] {
        correct(id, bad)
        expect_conflict(maker().post("/reservations", body), code)
      }

      just_seasoned = Wood { ..good, cut_on: date("2022-03-01") }
      correct(id, just_seasoned)
    }

    expect maker().post("/reservations", body).status() == 201
  })
}

// The route's own check would hide the loss of this key from every other test.
test "the database itself refuses to put a piece in a second reservation" {
  with_server(() => {
    (first, second) = (stock_up(), stock_up())
    spare = record(spruce())
    _ = reserve(first[..1], first[1..])
    id = reserve(second[..1], second[1..]).int_at("id")
    with db.Pool = db.new_pool(), db.Db = test_db.of_scene() {
      expect add_to_reservation(id, spare) succeeds
      expect add_to_reservation(id, first[0]) fails error.Error { status: 409, .. }
    }
  })
}

fn add_to_reservation(id: Int, piece_id: Int) {
  db.transaction(tx => tx.execute("""
    insert into {access.reserved_pieces_to_write()} (piece_id, reservation_id, part)
    values ({piece_id}, {id}, 'top')
    """))
}

// ## Wood that changes once it's reserved

test "a reservation's placements heed a flaw that's found later" {
  with_server(() => {
    ids = stock_up()
    path = "/reservations/{reserve(ids[..1], ids[1..]).int_at("id")}"
    _ = post_flaw(ids[0], crack(at(0, 30), at(30, 30)))
    expect maker().get(path).int_at("parts.0.pieces.0.placements.0.origin.x") == 35

    _ = post_flaw(ids[0], knot(at(200, 62), 2))
    reply = maker().get(path)
    expect reply.json_at("parts.0.fits") == "false" and reply.json_at("parts.1.fits") == "true"
    expect reply.json_at("parts.0.pieces.0.placements") == "[]"
  })
}

test "a reservation doesn't say where to saw a piece that turns out to be green, until it's dry" {
  with_server(() => {
    ids = stock_up()
    path = "/reservations/{reserve(ids[..1], ids[1..]).int_at("id")}"
    green = Wood { ..spruce(), cut_on: date("2022-03-02") }
    correct(ids[0], green)
    reply = maker().get(path)
    expect reply.json_at("parts.0.fits") == "false" and reply.json_at("parts.1.fits") == "true"
    expect reply.json_at("parts.0.pieces.0.placements") == "[]"
    expect reply.json_at("parts.0.pieces.0.is_seasoned") == "false"

    wait(day)
    expect maker().get(path).int_at("parts.0.pieces.0.placements.size") == 1
  })
}

test "a reserved top no longer fits if its halves turn out to be from different splits" {
  with_server(() => {
    (body, ids) = stock_up_in_halves("halves")
    path = "/reservations/{maker().post("/reservations", body).int_at("id")}"
    corrected = Wood { ..maple(100, 40, 10), species: :spruce, split: "other" }
    correct(ids[1], corrected)
    reply = maker().get(path)
    expect reply.json_at("parts.0.fits") == "false" and reply.json_at("parts.1.fits") == "true"
  })
}

test "a reserved top stops fitting if its wedge turns out to be thinner" {
  with_server(() => {
    (maples, top) = (record_maples(), record(wedge(420, 130, 45, 15)))
    path = "/reservations/{reserve([top], maples).int_at("id")}"
    expect maker().get(path).json_at("parts.0.fits") == "true"

    correct(top, wedge(420, 130, 45, 5))
    shown = maker().get(path)
    expect shown.json_at("parts.0.fits") == "false"
    expect shown.json_at("parts.0.pieces.0.placements") == "[]"
    expect shown.int_at("parts.0.pieces.0.wood.thin_edge") == 5

    correct(top, Wood { ..wedge(420, 130, 45, 5), thin_edge: none })
    expect maker().get(path).json_at("parts.0.fits") == "true"
  })
}

// ## Races and faults

test "when two sets that share a piece are reserved at once, only one gets any wood" {
  with_server(() => {
    (first, second) = (stock_up(), stock_up())
    statuses = race(() => reserve(first[..1], first[1..]), () => reserve(first[..1], second[1..]))
    expect statuses.sorted() == [201, 409]
    expect test_db.rows("select piece_id from reserved_piece").size == 4
  })
}

test "a piece is either reserved or removed, when both are asked at once" {
  with_server(() => {
    ids = stock_up()
    statuses = race(() => reserve(ids[..1], ids[1..]), () => maker().delete("/pieces/{ids[3]}"))
    held = test_db.rows("select piece_id from reserved_piece").size
    expect (statuses, held) is ([201, 409], 4) | ([404, 204], 0)
  })
}

test "a reservation is all or nothing whatever fails, and a retry doesn't repeat it" {
  set_time_limit(5m)
  with_server(() => {
    (client, ids) = (maker().with_header("idempotency-key", "k"), stock_up())
    _ = simulate(() => reserve(ids[..1], ids[1..], client))
    expect test_db.rows("select piece_id from reserved_piece").size is 0 | 4
    expect becomes_true(5m, () => reserve(ids[..1], ids[1..], client).end is :status(201))
    expect maker().get("/reservations").int_at("items.size") == 1
  })
}
