// Sawing a piece in two.
import random
import server/scenarios { anonymous, becomes_true }
import server/test_db
import ../main { with_server }
import ../pattern { PartName }
import ../samples { at, crack, date, draw_flaw, knot, maple, spruce }
import ../wood { Flaw, Length, Wood }
import ./helpers {
  add_apprentice, attic_lengths, board, correct, expect_bad_field, expect_conflict, expect_lacking,
  flaws_on, maker, post_flaw, post_piece, proposals, race, record, record_maples, reserve, saw,
  saw_off, stock_up, wedge, wood_of,
}

with main

test "a billet that's sawn in three gives a back, sides and a neck, which a reservation protects" {
  with_server(() => {
    (top, back) = (record(Wood { ..spruce(), width: 130 }), record(maple(1110, 130, 46)))
    expect_lacking([])

    ann = add_apprentice("ann")
    sides = saw_off(back, 390, ann)
    expect attic_lengths() == [420, 390, 718]
    neck = saw_off(sides, 410, ann)
    expect attic_lengths() == [420, 390, 410, 306]
    offered = proposals()
    expect offered.int_at("sets.size") == 1
    expect PartName.all.map(part => offered.int_at("sets.0.{part}.0.piece_id"))
      == [top, back, sides, neck]

    path = "/reservations/{reserve([top], [back, sides, neck]).int_at("id")}"
    before = maker().get(path).body
    expect_conflict(saw(neck, 280), "reserved")
    expect maker().get(path).body == before and attic_lengths() == [420, 390, 410, 306]
    expect maker().delete(path).status() == 204
    expect wood_of(saw_off(neck, 280)).length == 24
  })
}

test "both lengths have the piece's wood, and are seasoned if it was" {
  with_server(() => {
    for (cut_on, is_seasoned) in [("2000-01-01", true), ("2026-03-01", false)] {
      var wood = Wood { ..wedge(860, 130, 45, 15), split: "a", cut_on: date(cut_on) }
      wood.grain.angle = 1
      id = record(wood)
      for length in [id, saw_off(id, 429)] {
        expect wood_of(length) == Wood { ..wood, length: 429 }
        expect maker().get("/pieces/{length}").json_at("is_seasoned") == "{is_seasoned}"
      }
    }
  })
}

test "a cut that's repeated with its idempotency key is made once" {
  with_server(() => {
    (id, client) = (record(maple(900, 130, 40)), maker().with_header("idempotency-key", "k"))
    expect saw_off(id, 420, client) == saw_off(id, 420, client)
    expect attic_lengths() == [420, 478]
  })
}

// ## What is refused

test "a cut has to be in whole millimetres, and leave 1 mm on each side" {
  with_server(() => {
    id = record(maple(420, 130, 40))
    for x in ["0", "418", "420", "10.5", "-1", "null", `"10"`, "{Int.min_value()}", "1e30"] {
      expect_bad_field(maker().post("/pieces/{id}/saw", `{"at":` + x + `}`), "at")
    }

    expect saw(99, 100).status() == 404 and saw(id, 100, anonymous()).status() == 401
    expect attic_lengths() == [420]
    expect wood_of(saw_off(id, 417)).length == 1
  })
}

test "a cut is refused for a reservation before it's refused for where it is" {
  with_server(() => {
    (maples, top) = (record_maples(), record(Wood { ..spruce(), width: 130 }))
    id = reserve([top], maples).int_at("id")
    expect_conflict(saw(top, 0), "reserved")
    expect maker().delete("/reservations/{id}").status() == 204
    expect_bad_field(saw(top, 0), "at")
  })
}

test "a cut that would give a split its ninth piece changes nothing" {
  with_server(() => {
    leaf = Wood { ..board(860, 130), split: "a" }
    ids = List.filled_by(8, _ => record(leaf, [knot(at(700, 9), 3), crack(at(0, 9), at(860, 9))]))
    (before, refused) = (maker().get("/pieces").body, saw(ids[0], 429))
    expect refused.status() == 409
    expect refused.body == post_piece(leaf).body
    expect maker().get("/pieces").body == before and attic_lengths() == List.filled(8, 860)
    expect maker().delete("/pieces/{ids[1]}").status() == 204
    expect saw(ids[0], 429).status() == 201
  })
}

// ## Flaws

test "flaws stay where they are in the wood" {
  with_server(() => {
    flaws = [knot(at(100, 60), 8), knot(at(700, 30), 5), crack(at(850, 100), at(900, 104))]
    id = record(maple(900, 130, 40), flaws)
    first = maker().get("/pieces/{id}").json_at("flaws.0")
    rest = saw_off(id, 420)
    expect attic_lengths() == [420, 478]
    expect maker().get("/pieces/{id}").json_at("flaws") == "[{first}]"
    expect flaws_on(rest) == [knot(at(278, 30), 5), crack(at(428, 100), at(478, 104))]
  })
}

test "a flaw that's sawn through spoils both lengths, which can still be corrected" {
  flaw = each(knot(at(355, 55), 30), knot(at(377, 55), 30), crack(at(300, 50), at(430, 60)))
  with_server(() => {
    (_, wood) = (record_maples(), Wood { ..spruce(), length: 734, width: 112 })
    id = record(wood, [flaw])
    rest = saw_off(id, 366)
    expect_lacking(["top"])
    for length in [id, rest] {
      correct(length, Wood { ..wood, length: 366, shelf: "C3" })
      flaw_id = maker().get("/pieces/{length}").int_at("flaws.0.id")
      expect maker().delete("/pieces/{length}/flaws/{flaw_id}").status() == 204
      expect proposals().int_at("sets.0.top.0.piece_id") == length
      expect maker().delete("/pieces/{length}").status() == 204
    }
  })
}

// The crack rises by about half a millimetre in each block, which a rounding could lose.
test "a crack doesn't drift, however many blocks are sawn off its piece" {
  with_server(() => {
    var id = record(maple(1000, 130, 40), [crack(at(0, 50), at(1000, 65))])
    for _ in 0..10 { id = saw_off(id, 30) }
    expect flaws_on(id) == [crack(at(0, 55), at(680, 65))]
    for length in [650, 620, 590, 560, 530] { _ = saw_off(id, length) }
    expect flaws_on(id) == [crack(at(0, 55), at(530, 63))]
  })
}

test "the last of a knot can be sawn off" {
  with_server(() => {
    rest = saw_off(record(maple(900, 130, 40), [knot(at(407, 60), 20)]), 420)
    expect flaws_on(rest) == [knot(at(0, 60), 15)]
    expect flaws_on(saw_off(rest, 4)) == []
  })
}

test "a cut goes by a flaw as it's shown, once its piece has been corrected to be longer" {
  with_server(() => {
    _ = record_maples()
    cases: List<(List<Length>, List<Flaw>)> = [([470], []), ([470, 478], [knot(at(0, 60), 14)])]
    for (lengths, left) in cases {
      rest = saw_off(record(maple(900, 130, 40), [knot(at(407, 60), 20)]), 420)
      for length in lengths { correct(rest, maple(length, 130, 40)) }
      expect flaws_on(saw_off(rest, 4)) == left
    }
  })
}

test "a piece can be sawn through all of its hundred flaws" {
  with_server(() => {
    id = record(maple(900, 130, 40), List.filled_by(100, y => crack(at(0, y), at(900, y))))
    expect flaws_on(saw_off(id, 420)) == List.filled_by(100, y => crack(at(0, y), at(478, y)))
    expect flaws_on(id) == List.filled_by(100, y => crack(at(0, y), at(420, y)))
  })
}

// ## Races and faults

test "two cuts of one piece at once are made one after the other" {
  with_server(() => {
    id = record(maple(900, 130, 40), [knot(at(700, 30), 5)])
    statuses = race(() => saw(id, 600), () => saw(id, 300))
    expect (statuses, attic_lengths()) is ([201, 201], [300, 298, 298]) | ([400, 201], [300, 598])
    expect test_db.rows("select id from flaw").size == 1
  })
}

test "a piece is either reserved or sawn too short, when both are asked at once" {
  with_server(() => {
    ids = stock_up()
    statuses = race(() => reserve(ids[..1], ids[1..]), () => saw(ids[3], 100))
    held = test_db.rows("select piece_id from reserved_piece").size
    expect (statuses, held, attic_lengths()[3..]) is ([201, 409], 4, [280])
      | ([409, 201], 0, [100, 178])
  })
}

test "a flaw that's recorded during a cut goes to the right length, or is refused" {
  with_server(() => {
    id = record(maple(900, 130, 40))
    statuses = race(() => post_flaw(id, knot(at(700, 30), 5)), () => saw(id, 420))
    rest = maker().get("/pieces").int_at("items.1.id")
    expect statuses is [201 | 400, 201] and flaws_on(id) == []
    expect flaws_on(rest)
      == List.filled(if statuses[0] == 201 { 1 } else { 0 }, knot(at(278, 30), 5))
  })
}

test "when two cuts race for a split's last place, one is refused" {
  with_server(() => {
    ids = List.filled_by(7, _ => record(Wood { ..board(860, 130), split: "a" }))
    expect race(() => saw(ids[0], 429), () => saw(ids[1], 429)).sorted() == [201, 409]
    expect attic_lengths().sorted() == [429, 429] + List.filled(6, 860)
  })
}

test "a cut is all or nothing whatever fails, and a retry doesn't repeat it" {
  set_time_limit(5m)
  with_server(() => {
    id = record(maple(900, 130, 40), [knot(at(700, 30), 5), crack(at(0, 9), at(900, 9))])
    client = maker().with_header("idempotency-key", "k")
    _ = simulate(() => saw(id, 420, client))
    whole = test_db.rows("select id from piece where length = 900").size
    sawn = test_db.rows("select id from piece where length in (420, 478)").size
    expect (whole, sawn, test_db.rows("select id from flaw").size) is (1, 0, 2) | (0, 2, 3)

    expect becomes_true(5m, () => saw(id, 420, client).end is :status(201))
    expect attic_lengths() == [420, 478] and flaws_on(id) == [crack(at(0, 9), at(420, 9))]
  })
}

// ## Against a plain model

// The model never moves or trims a flaw. It only remembers where each length lay in the billet.
data Offcut { id: Int, start: Int, end: Int }

fn expect_flaws_of(offcut: Offcut, billet: [Flaw]) {
  Offcut { id, start, end } = offcut
  reaching = billet.filter(flaw => match flaw {
    :knot(real) => start - real.radius <= real.center.x <= end + real.radius
    :crack(real) => min(real.from.x, real.to.x) <= end and max(real.from.x, real.to.x) >= start
  })

  (wood, shown) = (wood_of(id), flaws_on(id))
  expect wood == maple(end - start, 130, 40) and shown.size == reaching.size
  for i, flaw in shown {
    expect flaw.is_on(wood)
    match (flaw, reaching[i]) {
      (:knot(left), :knot(real)) => {
        expect left.center == at(real.center.x.clamp(start, end) - start, real.center.y)
        beyond = F64(left.center.x + start - real.center.x)
        expect F64(left.radius + 3) == (F64(real.radius + 3).powi(2) - beyond.powi(2)).sqrt().ceil()
      }
      (:crack(left), :crack(real)) => for (point, was) in [
        (left.from, real.from),
        (left.to, real.to),
      ] {
        x = was.x.clamp(start, end)
        rise = if x == was.x {
          0.0
        } else {
          F64((real.to.y - real.from.y) * (x - was.x)) / F64(real.to.x - real.from.x)
        }

        expect point.x + start == x and (F64(point.y - was.y) - rise).abs() <= 0.5
      }
      else => panic("a flaw changed its kind")
    }
  }
}

test "however a billet is sawn up, each length has the flaws that are in its wood" {
  var rng = random.new(each(1, 2, 3))
  with_server(() => {
    wood = maple(300, 130, 40)
    billet = List.filled_by(20, _ => draw_flaw(edit rng, wood))
    var offcuts: List<Offcut> = [Offcut { id: record(wood, billet), start: 0, end: 300 }]
    for _ in 0..20 {
      i = rng.below(offcuts.size)
      Offcut { id, start, end } = copy offcuts[i]
      x = rng.below(end - start + 1)
      reply = saw(id, x)
      expect reply.status() == if x >= 1 and start + x + 2 < end { 201 } else { 400 }
      if reply.status() == 201 {
        offcuts[i].end = start + x
        offcuts.push(Offcut { id: reply.int_at("id"), start: start + x + 2, end })
      }
    }

    expect attic_lengths().sum() + 2 * (offcuts.size - 1) == 300
    for offcut in offcuts { expect_flaws_of(offcut, billet) }
  })
}
