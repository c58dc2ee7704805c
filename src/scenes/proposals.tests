// Which wood is proposed, and in what order.
import server/scenarios { day, wait }
import ../main { with_server }
import ../pattern { Pattern }
import ../samples { at, block, box_bass, crack, date, gap, knot, maple, spruce }
import ../wood { Wood }
import ./helpers {
  add_apprentice, add_pattern, cello, correct, expect_conflict, expect_lacking, expect_no_top_from,
  maker, offered_ids, only_placements, parts_of, post_flaw, proposals, record, record_maples,
  reserve, saw_off, slanted_half, stock_up, violin, wedge,
}

with main

test "a violin is proposed from the wood that's recorded, and a cello isn't" {
  with_server(() => {
    ids = stock_up()
    reply = add_apprentice("ann").get("/patterns/{violin}/proposals")
    expect reply.int_at("sets.size") == 1 and reply.json_at("lacking") == "[]"
    for i, part in ["top", "back", "sides", "neck"] {
      expect reply.int_at("sets.0.{part}.0.piece_id") == ids[i]
    }

    expect reply.json_at("sets.0.sides.0.placements")
      == `[{"pose":"as_drawn","origin":{"x":0,"y":0},"outline":`
        + `[{"x":0,"y":0},{"x":0,"y":36},{"x":400,"y":36},{"x":400,"y":0}],"layers":3}]`
    expect not reply.contains("could_serve")
    expect_lacking(["top", "back", "sides", "neck"], cello)
    expect proposals(99).status() == 404
    expect maker().get("/patterns/{violin}/proposals?limit=0").status() == 400
  })
}

test "a proposal has three sets, unless it's asked for another number" {
  with_server(() => {
    for _ in 0..4 { _ = stock_up() }
    expect proposals().int_at("sets.size") == 3
    for (limit, size) in [(1, 1), (10, 4)] {
      expect maker().get("/patterns/{violin}/proposals?limit={limit}").int_at("sets.size") == size
    }

    expect maker().get("/patterns/{violin}/proposals?limit=11").status() == 400
  })
}

test "wood is offered from the day that it's seasoned" {
  with_server(() => {
    top = stock_up()[0]
    correct(top, Wood { ..spruce(), cut_on: date("2022-03-02") })
    expect proposals().int_at("sets.size") == 0
    wait(day)
    expect proposals().int_at("sets.size") == 1
  })
}

// ## Flaws

test "a new flaw moves a placement, or withdraws the piece" {
  with_server(() => {
    top = stock_up()[0]
    _ = post_flaw(top, crack(at(0, 30), at(30, 30)))
    expect proposals().json_at("sets.0.top.0.placements.0.origin") == `{"x":35,"y":0}`
    _ = post_flaw(top, knot(at(200, 40), 2))
    expect proposals().text_at("sets.0.top.0.placements.0.pose") == "flipped"  // It's in the waist.
    _ = post_flaw(top, knot(at(200, 62), 2))
    expect_lacking(["top"])
  })
}

test "the last of a piece's hundred flaws is heeded" {
  with_server(() => {
    top = stock_up()[0]
    expect maker().delete("/pieces/{top}").status() == 204
    id = record(spruce(), List.filled(99, knot(at(420, 125), 1)))
    expect proposals().int_at("sets.size") == 1
    _ = post_flaw(id, knot(at(200, 62), 2))
    expect_lacking(["top"])
  })
}

test "a billet with a crack in one end gives a top at its other end" {
  with_server(() => {
    billet = record(Wood { ..spruce(), length: 385, width: 115 }, [crack(at(0, 74), at(39, 74))])
    maples = record_maples()
    expect proposals().int_at("sets.0.top.0.piece_id") == billet
    placements = only_placements(:top)
    expect placements.map(placement => placement.layers) == [2]
    expect gap(placements[0].outline, at(0, 74), at(39, 74)) > 3.0
    expect reserve([billet], maples).status() == 201
  })
}

// ## Wedges

test "an ordinary wedge gives a top, unless the pattern needs its full thickness at the edge" {
  with_server(() => {
    _ = (record_maples(), record(wedge(420, 130, 45, 15)))
    placements = only_placements(:top)
    expect placements.map(placement => placement.layers) == [2]
    expect placements[0].pose is :as_drawn | :end_for_end
    expect placements[0].outline.all(corner => corner.y <= 125)
    expect proposals().int_at("sets.0.top.0.wood.thin_edge") == 15

    var parts = parts_of(violin)
    parts.top.edge_thickness = none
    parts.back.edge_thickness = none
    expect_lacking(["top"], add_pattern("slab", parts).int_at("id"))
  })
}

test "a wedge that's just thick enough gives a top, and one that's 1 mm thinner doesn't" {
  with_server(() => {
    (maples, top) = (record_maples(), record(wedge(420, 109, 36, 16)))
    expect only_placements(:top).size == 1
    for thinner in [wedge(420, 109, 36, 15), wedge(420, 109, 35, 16)] {
      correct(top, thinner)
      expect_no_top_from([top], maples)
    }
  })
}

test "a crack pushes a top toward the thin edge, for as long as that's thick enough" {
  with_server(() => {
    (_, wood) = (record_maples(), wedge(370, 160, 45, 15))
    near = record(wood, [crack(at(0, 30), at(370, 30))])
    expect 34 <= only_placements(:top)[0].origin.y <= 45

    expect maker().delete("/pieces/{near}").status() == 204
    far = record(wood, [crack(at(0, 43), at(370, 43))])
    expect_lacking(["top"])
    correct(far, Wood { ..wood, thin_edge: none })
    expect only_placements(:top).size == 1
  })
}

test "the sides take two layers from a wedge's thick side, and one from its thin side" {
  with_server(() => {
    (maples, top) = (record_maples(), record(Wood { ..spruce(), width: 130 }))
    correct(maples[1], Wood { ..maple(420, 80, 10), thin_edge: 2 })
    placements = only_placements(:sides).sorted_by(placement => placement.outline[0].y)
    expect proposals().int_at("sets.0.sides.0.piece_id") == maples[1]
    expect placements.map(placement => placement.layers) == [2, 1]

    correct(maples[1], Wood { ..maple(420, 80, 9), thin_edge: 2 })
    expect proposals().int_at("sets.size") == 0
    expect_conflict(reserve([top], maples), "unfit")
  })
}

test "a wedge is ranked by its true volume" {
  with_server(() => {
    _ = record_maples()
    flat = record(Wood { ..spruce(), width: 130, thickness: 36 })
    tapered = record(wedge(420, 130, 45, 15))
    expect proposals().int_at("sets.size") == 1
    expect proposals().int_at("sets.0.top.0.piece_id") == tapered
    correct(tapered, wedge(420, 130, 50, 23))
    expect proposals().int_at("sets.0.top.0.piece_id") == flat
  })
}

// ## Sparing wood for bigger instruments

test "a cello's spruce is offered last, and says what it could serve" {
  with_server(() => {
    large = record(Wood { ..spruce(), length: 800, width: 240, thickness: 62 })
    for _ in 0..2 { _ = stock_up() }
    _ = maker().delete("/pieces/{large + 1}")
    reply = proposals()
    expect reply.int_at("sets.0.top.0.piece_id") != large
    expect reply.int_at("sets.1.top.0.piece_id") == large
    expect reply.json_at("sets.1.top.0.could_serve") == `{"pattern":"cello","part":"top"}`
  })
}

test "a half only says that it could serve a cello while its other half is there" {
  with_server(() => {
    _ = maker().delete("/pieces/{stock_up()[0]}")
    half = Wood { ..spruce(), length: 770, width: 228, thickness: 30, split: "a" }
    (_, green) = (record(half), record(Wood { ..half, cut_on: date("2026-01-01") }))
    expect proposals().json_at("sets.0.top.0.could_serve") == `{"pattern":"cello","part":"top"}`
    _ = maker().delete("/pieces/{green}")
    expect proposals().int_at("sets.size") == 1 and not proposals().contains("cello")
  })
}

test "wood is spared for any bigger pattern, even one that the maker has added" {
  with_server(() => {
    _ = stock_up()
    long = record(Wood { ..spruce(), length: 1000, thickness: 42 })
    expect proposals().int_at("sets.0.top.0.piece_id") != long
    expect maker().delete("/pieces/1").status() == 204
    expect proposals().int_at("sets.0.top.0.piece_id") == long
      and not proposals().contains("could_serve")

    for (name, length) in [("slim", 900), ("too long", 1001)] {
      parts = Pattern { ..box_bass(), top: block(length, 100, 20, 2) }
      _ = add_pattern(name, parts)
    }

    expect proposals().json_at("sets.0.top.0.could_serve") == `{"pattern":"slim","part":"top"}`
    stout = record(Wood { ..spruce(), thickness: 200 })
    expect proposals().int_at("sets.0.top.0.piece_id") == stout
  })
}

test "a wedge could only serve a viola if its thin edge is thick enough" {
  with_server(() => {
    (_, top) = (record_maples(), record(wedge(450, 130, 44, 18)))
    expect proposals().json_at("sets.0.top.0.could_serve") == `{"pattern":"viola","part":"top"}`
    correct(top, wedge(450, 130, 44, 16))
    expect proposals().int_at("sets.0.top.0.piece_id") == top
    expect not proposals().contains("could_serve")
  })
}

test "a half could only serve a viola while the pair's grain angles differ by at most 90" {
  with_server(() => {
    _ = record_maples()
    pair = [45, -45].map(angle => record(Wood { ..slanted_half(360, 360, angle), thickness: 38 }))
    expect offered_ids(proposals(), :top) == [pair[0]]
    expect proposals().json_at("sets.0.top.0.could_serve") == `{"pattern":"viola","part":"top"}`

    correct(pair[0], Wood { ..slanted_half(360, 360, 46), thickness: 38 })
    expect offered_ids(proposals(), :top) == [pair[0]] and not proposals().contains("could_serve")
  })
}

test "a length could only serve a viola while the other length isn't reserved" {
  with_server(() => {
    maples = record_maples()
    first = record(Wood { ..spruce(), length: 860, width: 130, thickness: 38 })
    second = saw_off(first, 429)
    expect offered_ids(proposals(), :top) == [first]
    expect proposals().json_at("sets.0.top.0.could_serve") == `{"pattern":"viola","part":"top"}`

    (id, _) = (reserve([first], maples).int_at("id"), record_maples())
    expect offered_ids(proposals(), :top) == [second] and not proposals().contains("could_serve")

    expect maker().delete("/reservations/{id}").status() == 204
    expect proposals().json_at("sets.0.top.0.could_serve") == `{"pattern":"viola","part":"top"}`
  })
}
