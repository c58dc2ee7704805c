// Correcting a piece's wood. pieces.tests has the checks that it shares with recording.
import error
import json
import random
import server/db
import server/test_db
import ../access
import ../main { with_server }
import ../samples { at, crack, knot, maple, spruce }
import ../wood { Wood }
import ./helpers {
  add_apprentice, attic_lengths, correct, expect_bad_field, expect_conflict, expect_lacking, maker,
  put_wood, race, record, record_maples, saw, saw_off, wood_of,
}

with main

test "a correction adds, changes or removes a thin edge" {
  with_server(() => {
    id = record(spruce())
    path = "/pieces/{id}"
    expect not maker().get(path).contains("thin_edge")
    for wood in [Wood { ..spruce(), thin_edge: 15 }, Wood { ..spruce(), thin_edge: 0 }, spruce()] {
      correct(id, wood)
      expect maker().get(path).json_at("wood") == json.encode(wood)
      expect maker().get("/pieces").json_at("items.0.wood") == json.encode(wood)
    }
  })
}

// ## A sawn length

test "a correction from before a cut doesn't bring the sawn wood back" {
  with_server(() => {
    (maples, wood) = (record_maples(), Wood { ..spruce(), width: 130 })
    id = record(wood, [knot(at(300, 60), 20)])
    rest = saw_off(id, 200)
    expect_conflict(put_wood(id, Wood { ..wood, shelf: "C3" }), "sawn")
    expect wood_of(id) == Wood { ..wood, length: 200 }
    expect_lacking(["top"])

    for length in [200, 190, 200] { correct(id, Wood { ..wood, shelf: "C3", length }) }
    expect_conflict(put_wood(id, Wood { ..wood, length: 201 }), "sawn")
    expect_conflict(put_wood(rest, Wood { ..wood, length: 219 }), "sawn")
    correct(maples[2], maple(300, 60, 46))
  })
}

test "a correction is refused for a bad field, then for sawn wood, and then for a flaw" {
  with_server(() => {
    (_, wood) = (record_maples(), Wood { ..spruce(), length: 860, width: 130 })
    id = record(wood, [knot(at(400, 120), 2)])
    _ = saw_off(id, 429)
    before = maker().get("/pieces/{id}").body
    expect_bad_field(put_wood(id, Wood { ..wood, width: 100, thin_edge: 41 }), "thin_edge")
    expect_conflict(put_wood(id, Wood { ..wood, width: 100 }), "sawn")
    expect_conflict(put_wood(id, Wood { ..wood, length: 399 }), "flaw_off_piece")
    expect maker().get("/pieces/{id}").body == before
  })
}

test "an apprentice can't erase a crack by sawing along it and correcting the length" {
  with_server(() => {
    (_, ann, wood) = (record_maples(), add_apprentice("ann"), Wood { ..spruce(), width: 130 })
    id = record(wood, [crack(at(200, 0), at(200, 130))])
    _ = saw_off(id, 199, ann)
    expect_conflict(put_wood(id, wood, ann), "sawn")
    expect_lacking(["top"])
  })
}

test "however a billet is sawn and corrected, no length outgrows the wood that its last cut left" {
  var rng = random.new(each(1, 2, 3))
  with_server(() => {
    (clients, billet) = ([maker(), add_apprentice("ann")], maple(900, 130, 40))
    first = record(billet, [knot(at(0, 60), 3)])
    var real = Map.of_pairs([(first, 450), (saw_off(first, 450), 448)])
    for step in 0..60 {
      (id, client) = (real.keys()[rng.below(real.size)], clients[rng.below(2)])
      (before, length) = (maker().get("/pieces").body, wood_of(id).length)
      if rng.below(4) == 0 and length > 3 {
        x = 1 + rng.below(length - 3)
        real[saw_off(id, x, client)] = length - x - 2
        real[id] = x
      } else {
        asked = [real[id], real[id] + 1, 1 + rng.below(real[id]), 1 + rng.below(3000)][rng.below(4)]
        var wood = Wood { ..billet, shelf: "shelf {step}", length: asked }
        if rng.below(2) == 0 { wood = Wood { ..wood, tree: "tree {step}", width: 140 } }
        reply = put_wood(id, wood, client)
        if asked <= real[id] {
          expect reply.status() == 204 and wood_of(id) == wood
        } else {
          expect_conflict(reply, "sawn")
          expect maker().get("/pieces").body == before
        }
      }

      expect attic_lengths().sum() + 2 * (real.size - 1) <= billet.length
    }
  })
}

test "a correction that's sent during a cut comes before it, or is refused" {
  with_server(() => {
    (id, longer) = (record(maple(900, 130, 40)), maple(910, 130, 40))
    statuses = race(() => put_wood(id, longer), () => saw(id, 420))
    expect (statuses, attic_lengths()) is ([204, 201], [420, 488]) | ([409, 201], [420, 478])
  })
}

// The route's own check would hide the loss of this constraint from every other test.
test "the database itself refuses a length that's longer than its last cut left it" {
  with_server(() => {
    _ = saw_off(record(maple(402, 130, 40)), 200)
    with db.Pool = db.new_pool(), db.Db = test_db.of_scene() {
      expect set_lengths(200) succeeds
      expect set_lengths(201) fails error.Error { status: 400, .. }
    }
  })
}

fn set_lengths(length: Int) {
  db.transaction(tx => tx.execute("update {access.pieces()} set length = {length}"))
}
