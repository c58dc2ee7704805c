// These scenes run the real server.
import json
import random
import time { Date }
import server/access_test { Customer }
import server/scenarios { Reply, anonymous, becomes_true, day, wait }
import server/test_db
import ./cutting { Cut, cut_part }
import ./pattern { Part, PartName, Pattern }
import ./proposing { propose }
import ./samples { at, box_fiddle, crack, date, draw_flaw, knot, maple, spruce }
import ./scenes/helpers {
  add_apprentice, add_pattern, attic_lengths, board, correct, expect_bad_field, expect_conflict,
  expect_lacking, flaws_on, maker, new_pattern, new_piece, parts_of, post_flaw, post_piece,
  proposals, put_wood, race, record, record_maples, reserve, reserve_in_halves, saw, saw_off,
  stock_up, stock_up_in_halves, violin, wedge, wood_of,
}
import ./wood { Flaw, Piece, Wood }

with main

// ## Sawing

test "a billet that's sawn in three gives a back, sides and a neck, which a reservation protects" {
  with_server(() => {
    (top, back) = (record(Wood { ..spruce(), width: 130 }), record(maple(1110, 130, 46)))
    expect_lacking([])

    ann = add_apprentice("ann")
    sides = saw_off(back, 390, ann)
    expect attic_lengths() == [420, 390, 718]
    neck = saw_off(sides, 410, ann)
    expect attic_lengths() == [420, 390, 410, 306]
    offered = proposals()
    expect offered.int_at("sets.size") == 1
    expect PartName.all.map(part => offered.int_at("sets.0.{part}.0.piece_id"))
      == [top, back, sides, neck]

    path = "/reservations/{reserve([top], [back, sides, neck]).int_at("id")}"
    before = maker().get(path).body
    expect_conflict(saw(neck, 280), "reserved")
    expect maker().get(path).body == before and attic_lengths() == [420, 390, 410, 306]
    expect maker().delete(path).status() == 204
    expect wood_of(saw_off(neck, 280)).length == 24
  })
}

test "flaws stay where they are in the wood" {
  with_server(() => {
    flaws = [knot(at(100, 60), 8), knot(at(700, 30), 5), crack(at(850, 100), at(900, 104))]
    id = record(maple(900, 130, 40), flaws)
    first = maker().get("/pieces/{id}").json_at("flaws.0")
    rest = saw_off(id, 420)
    expect attic_lengths() == [420, 478]
    expect maker().get("/pieces/{id}").json_at("flaws") == "[{first}]"
    expect flaws_on(rest) == [knot(at(278, 30), 5), crack(at(428, 100), at(478, 104))]
  })
}

test "both lengths have the piece's wood, and are seasoned if it was" {
  with_server(() => {
    for (cut_on, is_seasoned) in [("2000-01-01", true), ("2026-03-01", false)] {
      var wood = Wood { ..wedge(860, 130, 45, 15), split: "a", cut_on: date(cut_on) }
      wood.grain.angle = 1
      id = record(wood)
      for length in [id, saw_off(id, 429)] {
        expect wood_of(length) == Wood { ..wood, length: 429 }
        expect maker().get("/pieces/{length}").json_at("is_seasoned") == "{is_seasoned}"
      }
    }
  })
}

test "a cut has to be in whole millimetres, and leave 1 mm on each side" {
  with_server(() => {
    id = record(maple(420, 130, 40))
    for x in ["0", "418", "420", "10.5", "-1", "null", `"10"`, "{Int.min_value()}", "1e30"] {
      expect_bad_field(maker().post("/pieces/{id}/saw", `{"at":` + x + `}`), "at")
    }

    expect saw(99, 100).status() == 404 and saw(id, 100, anonymous()).status() == 401
    expect attic_lengths() == [420]
    expect wood_of(saw_off(id, 417)).length == 1
  })
}

test "a cut that would give a split its ninth piece changes nothing" {
  with_server(() => {
    leaf = Wood { ..board(860, 130), split: "a" }
    ids = List.filled_by(8, _ => record(leaf, [knot(at(700, 9), 3), crack(at(0, 9), at(860, 9))]))
    (before, refused) = (maker().get("/pieces").body, saw(ids[0], 429))
    expect refused.status() == 409
    expect refused.body == post_piece(leaf).body
    expect maker().get("/pieces").body == before and attic_lengths() == List.filled(8, 860)
    expect maker().delete("/pieces/{ids[1]}").status() == 204
    expect saw(ids[0], 429).status() == 201
  })
}

test "a cut that's repeated with its idempotency key is made once" {
  with_server(() => {
    (id, client) = (record(maple(900, 130, 40)), maker().with_header("idempotency-key", "k"))
    expect saw_off(id, 420, client) == saw_off(id, 420, client)
    expect attic_lengths() == [420, 478]
  })
}

test "a flaw that's sawn through spoils both lengths, which can still be corrected" {
  flaw = each(knot(at(355, 55), 30), knot(at(377, 55), 30), crack(at(300, 50), at(430, 60)))
  with_server(() => {
    (_, wood) = (record_maples(), Wood { ..spruce(), length: 734, width: 112 })
    id = record(wood, [flaw])
    rest = saw_off(id, 366)
    expect_lacking(["top"])
    for length in [id, rest] {
      correct(length, Wood { ..wood, length: 366, shelf: "C3" })
      flaw_id = maker().get("/pieces/{length}").int_at("flaws.0.id")
      expect maker().delete("/pieces/{length}/flaws/{flaw_id}").status() == 204
      expect proposals().int_at("sets.0.top.0.piece_id") == length
      expect maker().delete("/pieces/{length}").status() == 204
    }
  })
}

// The crack rises by about half a millimetre in each block, which a rounding could lose.
test "a crack doesn't drift, however many blocks are sawn off its piece" {
  with_server(() => {
    var id = record(maple(1000, 130, 40), [crack(at(0, 50), at(1000, 65))])
    for _ in 0..10 { id = saw_off(id, 30) }
    expect flaws_on(id) == [crack(at(0, 55), at(680, 65))]
    for length in [650, 620, 590, 560, 530] { _ = saw_off(id, length) }
    expect flaws_on(id) == [crack(at(0, 55), at(530, 63))]
  })
}

test "the last of a knot can be sawn off" {
  with_server(() => {
    rest = saw_off(record(maple(900, 130, 40), [knot(at(407, 60), 20)]), 420)
    expect flaws_on(rest) == [knot(at(0, 60), 15)]
    expect flaws_on(saw_off(rest, 4)) == []
  })
}

test "a piece can be sawn through all of its hundred flaws" {
  with_server(() => {
    id = record(maple(900, 130, 40), List.filled_by(100, y => crack(at(0, y), at(900, y))))
    expect flaws_on(saw_off(id, 420)) == List.filled_by(100, y => crack(at(0, y), at(478, y)))
    expect flaws_on(id) == List.filled_by(100, y => crack(at(0, y), at(420, y)))
  })
}

test "two cuts of one piece at once are made one after the other" {
  with_server(() => {
    id = record(maple(900, 130, 40), [knot(at(700, 30), 5)])
    statuses = race(() => saw(id, 600), () => saw(id, 300))
    expect (statuses, attic_lengths()) is ([201, 201], [300, 298, 298]) | ([400, 201], [300, 598])
    expect test_db.rows("select id from flaw").size == 1
  })
}

test "a piece is either reserved or sawn too short, when both are asked at once" {
  with_server(() => {
    ids = stock_up()
    statuses = race(() => reserve(ids[..1], ids[1..]), () => saw(ids[3], 100))
    held = test_db.rows("select piece_id from reserved_piece").size
    expect (statuses, held, attic_lengths()[3..]) is ([201, 409], 4, [280])
      | ([409, 201], 0, [100, 178])
  })
}

test "a flaw that's recorded during a cut goes to the right length, or is refused" {
  with_server(() => {
    id = record(maple(900, 130, 40))
    statuses = race(() => post_flaw(id, knot(at(700, 30), 5)), () => saw(id, 420))
    rest = maker().get("/pieces").int_at("items.1.id")
    expect statuses is [201 | 400, 201] and flaws_on(id) == []
    expect flaws_on(rest)
      == List.filled(if statuses[0] == 201 { 1 } else { 0 }, knot(at(278, 30), 5))
  })
}

test "when two cuts race for a split's last place, one is refused" {
  with_server(() => {
    ids = List.filled_by(7, _ => record(Wood { ..board(860, 130), split: "a" }))
    expect race(() => saw(ids[0], 429), () => saw(ids[1], 429)).sorted() == [201, 409]
    expect attic_lengths().sorted() == [429, 429] + List.filled(6, 860)
  })
}

test "a cut is all or nothing whatever fails, and a retry doesn't repeat it" {
  set_time_limit(5m)
  with_server(() => {
    id = record(maple(900, 130, 40), [knot(at(700, 30), 5), crack(at(0, 9), at(900, 9))])
    client = maker().with_header("idempotency-key", "k")
    _ = simulate(() => saw(id, 420, client))
    whole = test_db.rows("select id from piece where length = 900").size
    sawn = test_db.rows("select id from piece where length in (420, 478)").size
    expect (whole, sawn, test_db.rows("select id from flaw").size) is (1, 0, 2) | (0, 2, 3)

    expect becomes_true(5m, () => saw(id, 420, client).end is :status(201))
    expect attic_lengths() == [420, 478] and flaws_on(id) == [crack(at(0, 9), at(420, 9))]
  })
}

// The model never moves or trims a flaw. It only remembers where each length lay in the billet.
data Offcut { id: Int, start: Int, end: Int }

fn expect_flaws_of(offcut: Offcut, billet: [Flaw]) {
  Offcut { id, start, end } = offcut
  reaching = billet.filter(flaw => match flaw {
    :knot(real) => start - real.radius <= real.center.x <= end + real.radius
    :crack(real) => min(real.from.x, real.to.x) <= end and max(real.from.x, real.to.x) >= start
  })

  (wood, shown) = (wood_of(id), flaws_on(id))
  expect wood == maple(end - start, 130, 40) and shown.size == reaching.size
  for i, flaw in shown {
    expect flaw.is_on(wood)
    match (flaw, reaching[i]) {
      (:knot(left), :knot(real)) => {
        expect left.center == at(real.center.x.clamp(start, end) - start, real.center.y)
        beyond = F64(left.center.x + start - real.center.x)
        expect F64(left.radius + 3) == (F64(real.radius + 3).powi(2) - beyond.powi(2)).sqrt().ceil()
      }
      (:crack(left), :crack(real)) => for (point, was) in [
        (left.from, real.from),
        (left.to, real.to),
      ] {
        x = was.x.clamp(start, end)
        rise = if x == was.x {
          0.0
        } else {
          F64((real.to.y - real.from.y) * (x - was.x)) / F64(real.to.x - real.from.x)
        }

        expect point.x + start == x and (F64(point.y - was.y) - rise).abs() <= 0.5
      }
      else => panic("a flaw changed its kind")
    }
  }
}

test "however a billet is sawn up, each length has the flaws that are in its wood" {
  var rng = random.new(each(1, 2, 3))
  with_server(() => {
    wood = maple(300, 130, 40)
    billet = List.filled_by(20, _ => draw_flaw(edit rng, wood))
    var offcuts: List<Offcut> = [Offcut { id: record(wood, billet), start: 0, end: 300 }]
    for _ in 0..20 {
      i = rng.below(offcuts.size)
      Offcut { id, start, end } = copy offcuts[i]
      x = rng.below(end - start + 1)
      reply = saw(id, x)
      expect reply.status() == if x >= 1 and start + x + 2 < end { 201 } else { 400 }
      if reply.status() == 201 {
        offcuts[i].end = start + x
        offcuts.push(Offcut { id: reply.int_at("id"), start: start + x + 2, end })
      }
    }

    expect attic_lengths().sum() + 2 * (offcuts.size - 1) == 300
    for offcut in offcuts { expect_flaws_of(offcut, billet) }
  })
}

// ## Text that can't be stored

// Puts a NUL in each text of a good body in turn.
fn expect_nuls_refused(body: Str, send: fn(Str) -> Reply) {
  for end in 0..body.size {
    if not body[..end].ends_with(`":"`) { continue }
    name = body[..end - 3].split('"').last() else panic("a text has a name")
    reply = send(body[..end] + `\u0000` + body[end..])
    expect reply.status() == 400 and reply.text_at("field").ends_with(name)
  }

  expect send(body).status() is 201 | 204
}

test "whichever text has a NUL, the reply names its field" {
  with_server(() => {
    for (path, body) in [
      ("/accounts", json.object().put("name", "Ann").put("role", "maker").finish()),
      ("/pieces", new_piece(Wood { ..spruce(), split: "a" })),
      ("/patterns", new_pattern("box", box_fiddle())),
      ("/reservations", stock_up_in_halves("halves").0),
    ] {
      expect_nuls_refused(body, sent => maker().post(path, sent))
    }

    expect_nuls_refused(json.encode(spruce()), sent => maker().put("/pieces/1", sent))
    expect maker().get("/pieces?tree=a%00").text_at("field") == "tree"
  })
}

// ## Against a plain list
// The search is proved for the pieces that it's given. This checks that those are the recorded
// ones.

data Booking { id: Int, parts: List<List<Int>> }

type Workshop {
  pattern: Pattern,
  today: Date = date("2027-03-01"),
  attic: List<Piece> = [],
  bookings: List<Booking> = [],
}

// There are six kinds, and none is large enough for a viola.
fn draw_wood(edit rng: random.Rng, kind: Int, today: Date) -> Wood {
  woods = [
    spruce(),
    Wood { ..spruce(), thickness: 19, split: "billet {rng.below(2)}" },
    maple(390, 120, 40),
    Wood { ..maple(390, 120, 19), split: "billet {rng.below(2)}" },
    maple(420, 40, 12),
    maple(270, 60, 50),
  ]

  var wood = woods[kind]
  wood.grain.lines_per_cm = 1 + rng.below(5)
  wood.grain.flame = 3 + rng.below(2)
  wood.grain.angle = rng.below(8) / 7
  if rng.below(4) == 0 { wood.thin_edge = wood.thickness / 2 }
  if rng.below(5) == 0 { wood.cut_on = date("2022-03-{(today.day + 1).zero_pad(2)}") }
  wood
}

fn Workshop.add(edit self, wood: Wood) {
  siblings = @attic.count(
    piece => wood.split is not none
      and (piece.wood.tree, piece.wood.split) == (wood.tree, wood.split)
  )
  if siblings < 8 { @attic.push(Piece { id: record(wood), wood }) }
}

fn Workshop.pieces(self, ids: [Int]) -> List<Piece> { @attic.filter(piece => ids.has(piece.id)) }

fn Workshop.offered(self) -> List<List<List<Int>>> {
  propose(@pattern, [], @attic, @today, 10).sets
    .map(set => [set.top, set.back, set.sides, set.neck].map(cuts => cuts.map(cut => cut.piece.id)))
}

fn Workshop.reserve(edit self, parts: List<List<Int>>) {
  ids = parts.flat_map(part => part)
  var body = json.object().put("name", "next").put("pattern_id", violin)
  for name in PartName.all { body = body.put(name.name, parts[Int(name)]) }
  reply = maker().post("/reservations", body.finish())

  is_free = @pieces(ids).all(piece => not piece.is_reserved and piece.wood.is_seasoned(@today))
  fits = PartName.all.all(name => cut_part(@pieces(parts[Int(name)]), @pattern, name) is not none)
  expected = if Set.of(ids).size < ids.size { 400 } else if is_free and fits { 201 } else { 409 }
  expect reply.status() == expected
  if expected == 201 { @bookings.push(Booking { id: reply.int_at("id"), parts }) }
}

fn Workshop.act(edit self, edit rng: random.Rng) {
  index = rng.below(@attic.size)
  piece = copy @attic[index]
  match rng.below(9) {
    0 => @add(draw_wood(edit rng, index % 6, @today))
    1 => {
      @attic[index].wood.thickness = [12, 19, 40][rng.below(3)]
      @attic[index].wood.thin_edge = if rng.below(2) == 0 { rng.below(13) } else { none }
      correct(piece.id, @attic[index].wood)
    }
    2 => {
      flaw = knot(at([5, 5, 130][rng.below(3)], 20), 2)
      expect post_flaw(piece.id, flaw).status() == 201
      @attic[index].flaws.push(flaw)
    }
    3 => if @attic.first_where(other => not other.flaws.is_empty()) is some(flawed) {
      flaw_id = maker().get("/pieces/{flawed.id}").int_at("flaws.0.id")
      expect maker().delete("/pieces/{flawed.id}/flaws/{flaw_id}").status() == 204
      id = flawed.id
      for edit other in @attic {
        if other.id == id { _ = other.flaws.remove(0) }
      }
    }
    4 => {
      expect maker().delete("/pieces/{piece.id}").status()
        == if piece.is_reserved { 409 } else { 204 }
      if not piece.is_reserved { _ = @attic.remove(index) }
    }
    5 | 6 => if @offered().last() is some(offered) {
      // Half of the time, one part gets some other piece.
      var parts = copy offered
      if rng.below(2) == 0 { parts[rng.below(4)] = [piece.id] }
      @reserve(parts)
    }
    7 => if not @bookings.is_empty() {
      expect maker().delete("/reservations/{@bookings.remove(0).id}").status() == 204
    }
    else => {
      wait(day)
      @today = time.date(Clock.now())
    }
  }

  held = @bookings.flat_map(booking => booking.parts.flat_map(part => part))
  for edit other in @attic { other.is_reserved = held.has(other.id) }
}

fn expect_cuts(reply: Reply, path: Str, cuts: [Cut]) {
  expect reply.int_at("{path}.size") == cuts.size
  for i, cut in cuts {
    expect reply.int_at("{path}.{i}.piece_id") == cut.piece.id
    expect reply.json_at("{path}.{i}.wood") == json.encode(cut.piece.wood)
    expect reply.json_at("{path}.{i}.placements") == json.encode(cut.placements)
  }
}

fn Workshop.check(self) {
  reply = maker().get("/patterns/{violin}/proposals?limit=10")
  proposal = propose(@pattern, [], @attic, @today, 10)
  expect reply.json_at("lacking") == json.encode(proposal.lacking)
  expect reply.int_at("sets.size") == proposal.sets.size
  for i, set in proposal.sets {
    for j, cuts in [set.top, set.back, set.sides, set.neck] {
      expect_cuts(reply, "sets.{i}.{PartName.all[j].name}", cuts)
    }
  }

  for booking in @bookings {
    shown = maker().get("/reservations/{booking.id}")
    for j, name in PartName.all {
      held = @pieces(booking.parts[j])
      cuts = cut_part(held, @pattern, name) else held.map(piece => Cut { piece, placements: [] })
      expect_cuts(shown, "parts.{j}.pieces", cuts)
    }
  }
}

test "proposals and reservations follow the records, whatever is done to them" {
  set_time_limit(5m)
  var rng = random.new(each(1, 2, 3, 4))
  with_server(() => {
    var workshop = Workshop { pattern: parts_of(violin) }
    for i in 0..24 { workshop.add(draw_wood(edit rng, i % 6, workshop.today)) }
    var booked = 0
    for _ in 0..60 {
      workshop.act(edit rng)
      workshop.check()
      booked = max(booked, workshop.bookings.size)
    }

    expect booked > 0
  })
}

// ## Access

fn set_up_workshop(name: Str) -> Customer {
  (apprentice, ids) = (add_apprentice(name), stock_up())
  _ = reserve(ids[..1], ids[1..])
  _ = reserve_in_halves(name)
  plate = Part { ..box_fiddle().top, edge_thickness: 7 }
  _ = add_pattern("{name}'s plates", Pattern { top: plate, back: plate, sides: plate, neck: plate })
  spare = stock_up()[0]
  tapered = Wood { ..spruce(), thin_edge: 20 }
  _ = post_piece(tapered, client: apprentice)
  _ = put_wood(spare, tapered, apprentice)
  _ = post_flaw(spare, knot(at(1, 120), 1), apprentice)
  _ = saw(record(maple(900, 130, 40), [knot(at(421, 60), 8)]), 420, apprentice)
  Customer {
    people: [maker(), apprentice],
    refused: [
      (
        apprentice,
        "POST PUT PATCH DELETE /* except /pieces /pieces/:id /pieces/:id/flaws /pieces/:id/saw",
      ),
    ],
  }
}

// This finds each route by itself, so it covers those that are added later.
test "no route lets a stranger in, and an apprentice only records wood" {
  set_time_limit(5m)
  access_test.run(with_server, set_up_workshop, [:shared("/*")])
}
