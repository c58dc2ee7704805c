// Recording, listing and removing pieces.
import error
import json
import server/db
import server/scenarios { kill, start }
import server/test_db
import ../access
import ../main { with_server }
import ../samples { date, maple, spruce }
import ../wood { Grain, Wood }
import ./helpers {
  add_apprentice, correct, expect_bad_field, maker, new_piece, post_piece, put_wood, race, record,
  record_maples,
}

with main

// ## Recording

test "a piece is shown as it was recorded, even after a restart, and can be corrected" {
  with_server(() => {
    (ann, id) = (add_apprentice("ann"), record(spruce()))
    kill()
    start([])
    expect ann.get("/pieces/{id}").json_at("wood") == json.encode(spruce())
    expect ann.get("/pieces/{id}").json_at("is_seasoned") == "true"

    corrected = Wood { ..spruce(), split: "7a", cut_on: date("2026-01-01") }
    expect put_wood(id, corrected, ann).status() == 204
    expect ann.get("/pieces/{id}").json_at("wood") == json.encode(corrected)
    expect ann.get("/pieces/{id}").json_at("is_seasoned") == "false"
    expect put_wood(id, Wood { ..corrected, cut_on: date("2028-01-01") }, ann).status() == 400
    expect put_wood(99, corrected, ann).status() == 404
  })
}

test "every measurement is stored as it was given, at both ends of its range" {
  with_server(() => {
    for wood in [
      Wood {
        ..maple(1, 1, 1),
        thin_edge: 0,
        cut_on: date("1500-01-01"),
        grain: Grain { angle: -90, lines_per_cm: 1, flame: 0 },
      },
      Wood {
        ..maple(3000, 1000, 500),
        thin_edge: 500,
        split: "Città",
        grain: Grain { angle: 90, lines_per_cm: 40, flame: 5 },
      },
    ] {
      expect maker().get("/pieces/{record(wood)}").json_at("wood") == json.encode(wood)
    }
  })
}

test "a retry doesn't record a piece twice, even if a reply is lost" {
  with_server(() => {
    client = maker().with_header("idempotency-key", "k")
    _ = simulate(only: [:lost_reply], () => post_piece(spruce(), client: client))
    expect post_piece(spruce(), client: client).status() == 201
    expect test_db.rows("select id from piece").size == 1
  })
}

// ## What is refused

test "a piece that can't exist is refused" {
  with_server(() => {
    good = new_piece(spruce())
    for (from, to) in [
      (`"length":420`, `"length":0`),
      (`"angle":0`, `"angle":91`),
      (`"species":"spruce"`, `"species":"oak"`),
      (`"tree":"Paneveggio 7"`, `"tree":" "`),
      (`"tree":`, `"split":"","tree":`),
      ("2010-01-15", "2010-02-30"),
      ("2010-01-15", "2027-03-02"),
    ] {
      expect maker().post("/pieces", good.replace(from, to)).status() == 400
    }

    expect maker().post("/pieces", good.replace("2010-01-15", "2027-03-01")).status() == 201
  })
}

test "a NUL in a label, or the year 0000, is refused with the name of its field" {
  with_server(() => {
    good = new_piece(spruce())
    expect maker().post("/pieces", good.replace("A1", `A\u0000`)).text_at("field") == "wood.shelf"
    expect maker().post("/pieces", good.replace("2010", "0000")).text_at("field") == "wood.cut_on"
  })
}

test "a cutting date before the year 1000 is refused with the name of its field" {
  with_server(() => {
    id = record(spruce())
    for typed in ["0026-03-01", "0999-12-31"] {
      mistyped = Wood { ..spruce(), cut_on: date(typed) }
      expect_bad_field(post_piece(mistyped), "wood.cut_on")
      expect_bad_field(put_wood(id, mistyped), "cut_on")
      expect maker().get("/pieces/{id}").json_at("wood") == json.encode(spruce())
    }

    oldest = Wood { ..spruce(), cut_on: date("1000-01-01") }
    expect post_piece(oldest).status() == 201
    correct(id, oldest)
  })
}

test "a thin edge that isn't from 0 to the thickness is refused with the name of its field" {
  with_server(() => {
    good = Wood { ..spruce(), thickness: 45, thin_edge: 15 }
    path = "/pieces/{record(good)}"
    for edge in ["46", "-1", "501", "7.5"] {
      (from, to) = (`"thin_edge":15`, `"thin_edge":` + edge)
      recorded = maker().post("/pieces", new_piece(good).replace(from, to))
      expect_bad_field(recorded, "wood.thin_edge")
      corrected = maker().put(path, json.encode(good).replace(from, to))
      expect_bad_field(corrected, "thin_edge")
      expect maker().get(path).json_at("wood") == json.encode(good)
    }
  })
}

// The route's own check would hide the loss of this constraint from every other test.
test "the database itself refuses a thin edge that's over the thickness" {
  with_server(() => {
    _ = record(spruce())
    with db.Pool = db.new_pool(), db.Db = test_db.of_scene() {
      expect set_thin_edges(40) succeeds
      expect set_thin_edges(41) fails error.Error { status: 400, .. }
    }
  })
}

fn set_thin_edges(edge: Int) {
  db.transaction(tx => tx.execute("update {access.pieces()} set thin_edge = {edge}"))
}

test "a split has at most eight pieces" {
  with_server(() => {
    leaf = Wood { ..spruce(), split: "a" }
    for _ in 0..8 { _ = record(leaf) }
    expect post_piece(leaf).status() == 409
    other = record(Wood { ..leaf, tree: "Paneveggio 8" })
    expect put_wood(other, leaf).status() == 409
  })
}

test "when two pieces race for a split's last place, one is refused" {
  with_server(() => {
    leaf = Wood { ..spruce(), split: "a" }
    for _ in 0..7 { _ = record(leaf) }
    expect race(() => post_piece(leaf), () => post_piece(leaf)).sorted() == [201, 409]
  })
}

// ## Listing and removing

test "pieces are listed in pages, by species or by tree" {
  with_server(() => {
    _ = record(spruce())
    maple = record(Wood { ..spruce(), species: :maple, tree: "Bosnia" })
    first = maker().get("/pieces?limit=1")
    expect maker().get("/pieces?after={first.text_at("next")}").int_at("items.0.id") == maple
    for query in ["species=maple", "tree=Bosnia"] {
      found = maker().get("/pieces?{query}")
      expect found.int_at("items.size") == 1 and found.int_at("items.0.id") == maple
    }
  })
}

test "a list by species and tree has just the pieces that are of both" {
  with_server(() => {
    _ = (record_maples(), record(Wood { ..spruce(), width: 130, tree: "U" }))
    id = record(Wood { ..maple(420, 130, 40), tree: "U" })
    found = maker().get("/pieces?species=maple&tree=U")
    expect found.int_at("items.size") == 1 and found.int_at("items.0.id") == id
  })
}

test "only a maker removes a piece" {
  with_server(() => {
    id = record(spruce())
    expect add_apprentice("ann").delete("/pieces/{id}").status() == 403
    expect maker().delete("/pieces/{id}").status() == 204
    expect maker().get("/pieces/{id}").status() == 404
  })
}
