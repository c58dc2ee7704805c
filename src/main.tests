// These scenes run the real server.
import error
import json
import random
import time { Date }
import server/access_test { Customer }
import server/scenarios { Reply, anonymous, becomes_true, day, wait }
import server/test_db
import ./cutting { Cut, cut_part }
import ./pattern { Part, PartName, Pattern }
import ./proposing { propose }
import ./samples { at, box_fiddle, crack, date, draw_flaw, knot, maple, spruce }
import ./scenes/helpers {
  add_apprentice, add_pattern, attic_lengths, board, clear_maples, correct, expect_bad_field,
  expect_conflict, expect_halves_on, expect_lacking, expect_no_top_from, flaws_on, maker,
  new_pattern, new_piece, offered_ids, only_placements, parts_of, post_flaw, post_piece, proposals,
  put_wood, race, record, record_maples, reserve, reserve_in_halves, saw, saw_off, stock_up,
  stock_up_in_halves, violin, wedge, wood_of,
}
import ./wood { Angle, Flaw, Grain, Label, Length, Piece, Width, Wood }

with main

// ## Pieces

test "a correction adds, changes or removes a thin edge" {
  with_server(() => {
    id = record(spruce())
    path = "/pieces/{id}"
    expect not maker().get(path).contains("thin_edge")
    for wood in [Wood { ..spruce(), thin_edge: 15 }, Wood { ..spruce(), thin_edge: 0 }, spruce()] {
      correct(id, wood)
      expect maker().get(path).json_at("wood") == json.encode(wood)
      expect maker().get("/pieces").json_at("items.0.wood") == json.encode(wood)
    }
  })
}

// ## Halves that point the same way

// It's barely larger than half of a violin's top, so a knot near its side says which way that lies.
fn split_half() -> Wood { Wood { ..board(370, 112), split: "a" } }
fn knot_for_as_drawn() -> Flaw { knot(at(295, 108), 2) }
fn knot_for_end_for_end() -> Flaw { knot(at(75, 108), 2) }

test "a board that only has room for two halves head to tail gives no top" {
  with_server(() => expect_no_top_from([record(board(400, 205))], record_maples()))
}

test "a board that only has room for two halves head to tail gives no back" {
  with_server(() => {
    _ = record(Wood { ..spruce(), width: 130 })
    for wood in [maple(400, 208, 20), clear_maples[1], clear_maples[2]] { _ = record(wood) }
    expect_lacking(["back"])
  })
}

test "a longer board gives two halves that point the same way" {
  with_server(() => {
    _ = (record(board(500, 205)), record_maples())
    reply = proposals()
    expect reply.int_at("sets.size") == 1 and reply.int_at("sets.0.top.0.placements.size") == 2
    are_as_drawn =
      [0, 1].map(i => reply.text_at("sets.0.top.0.placements.{i}.pose") is "as_drawn" | "flipped")
    expect are_as_drawn[0] == are_as_drawn[1]
  })
}

test "a split pair whose halves only fit head to tail gives no top" {
  with_server(() => {
    pair = [
      record(split_half(), [knot_for_as_drawn()]),
      record(split_half(), [knot_for_end_for_end()]),
    ]
    expect_no_top_from(pair, record_maples())
  })
}

test "the first half of a pair turns to suit the second, until a knot stops it" {
  with_server(() => {
    (pair, maples) =
      ([record(split_half()), record(split_half(), [knot_for_end_for_end()])], record_maples())
    offered = proposals()
    expect offered.int_at("sets.size") == 1 and offered.int_at("sets.0.top.1.piece_id") == pair[1]
    expect offered.text_at("sets.0.top.0.placements.0.pose") is "end_for_end" | "rotated"
    expect offered.text_at("sets.0.top.1.placements.0.pose") == "end_for_end"

    path = "/reservations/{reserve(pair, maples).int_at("id")}"
    _ = post_flaw(pair[0], knot_for_as_drawn())
    shown = maker().get(path)
    for i in 0..4 { expect shown.json_at("parts.{i}.fits") == "{i > 0}" }
    for i in 0..2 {
      expect shown.json_at("parts.0.pieces.{i}.placements") == "[]"
    }
  })
}

fn slanted_half(length: Length, width: Width, angle: Angle) -> Wood {
  Wood { ..board(length, width), split: "a", grain: Grain { ..spruce().grain, angle } }
}

test "two pieces whose grain angles differ by more than 90 give no top" {
  (length, width, angle, too_far, near) = each((200, 420, 85, -85, 80), (330, 330, -45, 46, 45))
  with_server(() => {
    maples = record_maples()
    pair = [angle, too_far].map(its_own => record(slanted_half(length, width, its_own)))
    expect_no_top_from(pair, maples)
    correct(pair[1], slanted_half(length, width, near))
    expect_halves_on(:top, pair)
    expect reserve(pair, maples).status() == 201
  })
}

// ## Wedges

test "a split pair may be two wedges, or a wedge and a flat piece" {
  with_server(() => {
    (maples, half) = (record_maples(), Wood { ..wedge(420, 125, 22, 7), split: "a" })
    pair = [record(half), record(half)]
    for second in [half, Wood { ..half, thin_edge: none }] {
      correct(pair[1], second)
      placements = only_placements(:top, 0) + only_placements(:top, 1)
      expect placements.map(placement => placement.layers) == [1, 1]
      expect (placements[0].pose, placements[1].pose) is (:as_drawn, :as_drawn)
        | (:end_for_end, :end_for_end)
    }

    correct(pair[1], Wood { ..half, thin_edge: 4 })
    expect_no_top_from(pair, maples)
  })
}

// ## Sawing

test "a billet that's sawn in three gives a back, sides and a neck, which a reservation protects" {
  with_server(() => {
    (top, back) = (record(Wood { ..spruce(), width: 130 }), record(maple(1110, 130, 46)))
    expect_lacking([])

    ann = add_apprentice("ann")
    sides = saw_off(back, 390, ann)
    expect attic_lengths() == [420, 390, 718]
    neck = saw_off(sides, 410, ann)
    expect attic_lengths() == [420, 390, 410, 306]
    offered = proposals()
    expect offered.int_at("sets.size") == 1
    expect PartName.all.map(part => offered.int_at("sets.0.{part}.0.piece_id"))
      == [top, back, sides, neck]

    path = "/reservations/{reserve([top], [back, sides, neck]).int_at("id")}"
    before = maker().get(path).body
    expect_conflict(saw(neck, 280), "reserved")
    expect maker().get(path).body == before and attic_lengths() == [420, 390, 410, 306]
    expect maker().delete(path).status() == 204
    expect wood_of(saw_off(neck, 280)).length == 24
  })
}

test "flaws stay where they are in the wood" {
  with_server(() => {
    flaws = [knot(at(100, 60), 8), knot(at(700, 30), 5), crack(at(850, 100), at(900, 104))]
    id = record(maple(900, 130, 40), flaws)
    first = maker().get("/pieces/{id}").json_at("flaws.0")
    rest = saw_off(id, 420)
    expect attic_lengths() == [420, 478]
    expect maker().get("/pieces/{id}").json_at("flaws") == "[{first}]"
    expect flaws_on(rest) == [knot(at(278, 30), 5), crack(at(428, 100), at(478, 104))]
  })
}

test "both lengths have the piece's wood, and are seasoned if it was" {
  with_server(() => {
    for (cut_on, is_seasoned) in [("2000-01-01", true), ("2026-03-01", false)] {
      var wood = Wood { ..wedge(860, 130, 45, 15), split: "a", cut_on: date(cut_on) }
      wood.grain.angle = 1
      id = record(wood)
      for length in [id, saw_off(id, 429)] {
        expect wood_of(length) == Wood { ..wood, length: 429 }
        expect maker().get("/pieces/{length}").json_at("is_seasoned") == "{is_seasoned}"
      }
    }
  })
}

test "a cut has to be in whole millimetres, and leave 1 mm on each side" {
  with_server(() => {
    id = record(maple(420, 130, 40))
    for x in ["0", "418", "420", "10.5", "-1", "null", `"10"`, "{Int.min_value()}", "1e30"] {
      expect_bad_field(maker().post("/pieces/{id}/saw", `{"at":` + x + `}`), "at")
    }

    expect saw(99, 100).status() == 404 and saw(id, 100, anonymous()).status() == 401
    expect attic_lengths() == [420]
    expect wood_of(saw_off(id, 417)).length == 1
  })
}

test "a cut that would give a split its ninth piece changes nothing" {
  with_server(() => {
    leaf = Wood { ..board(860, 130), split: "a" }
    ids = List.filled_by(8, _ => record(leaf, [knot(at(700, 9), 3), crack(at(0, 9), at(860, 9))]))
    (before, refused) = (maker().get("/pieces").body, saw(ids[0], 429))
    expect refused.status() == 409
    expect refused.body == post_piece(leaf).body
    expect maker().get("/pieces").body == before and attic_lengths() == List.filled(8, 860)
    expect maker().delete("/pieces/{ids[1]}").status() == 204
    expect saw(ids[0], 429).status() == 201
  })
}

test "a cut that's repeated with its idempotency key is made once" {
  with_server(() => {
    (id, client) = (record(maple(900, 130, 40)), maker().with_header("idempotency-key", "k"))
    expect saw_off(id, 420, client) == saw_off(id, 420, client)
    expect attic_lengths() == [420, 478]
  })
}

test "a flaw that's sawn through spoils both lengths, which can still be corrected" {
  flaw = each(knot(at(355, 55), 30), knot(at(377, 55), 30), crack(at(300, 50), at(430, 60)))
  with_server(() => {
    (_, wood) = (record_maples(), Wood { ..spruce(), length: 734, width: 112 })
    id = record(wood, [flaw])
    rest = saw_off(id, 366)
    expect_lacking(["top"])
    for length in [id, rest] {
      correct(length, Wood { ..wood, length: 366, shelf: "C3" })
      flaw_id = maker().get("/pieces/{length}").int_at("flaws.0.id")
      expect maker().delete("/pieces/{length}/flaws/{flaw_id}").status() == 204
      expect proposals().int_at("sets.0.top.0.piece_id") == length
      expect maker().delete("/pieces/{length}").status() == 204
    }
  })
}

// The crack rises by about half a millimetre in each block, which a rounding could lose.
test "a crack doesn't drift, however many blocks are sawn off its piece" {
  with_server(() => {
    var id = record(maple(1000, 130, 40), [crack(at(0, 50), at(1000, 65))])
    for _ in 0..10 { id = saw_off(id, 30) }
    expect flaws_on(id) == [crack(at(0, 55), at(680, 65))]
    for length in [650, 620, 590, 560, 530] { _ = saw_off(id, length) }
    expect flaws_on(id) == [crack(at(0, 55), at(530, 63))]
  })
}

test "the last of a knot can be sawn off" {
  with_server(() => {
    rest = saw_off(record(maple(900, 130, 40), [knot(at(407, 60), 20)]), 420)
    expect flaws_on(rest) == [knot(at(0, 60), 15)]
    expect flaws_on(saw_off(rest, 4)) == []
  })
}

test "a piece can be sawn through all of its hundred flaws" {
  with_server(() => {
    id = record(maple(900, 130, 40), List.filled_by(100, y => crack(at(0, y), at(900, y))))
    expect flaws_on(saw_off(id, 420)) == List.filled_by(100, y => crack(at(0, y), at(478, y)))
    expect flaws_on(id) == List.filled_by(100, y => crack(at(0, y), at(420, y)))
  })
}

test "two cuts of one piece at once are made one after the other" {
  with_server(() => {
    id = record(maple(900, 130, 40), [knot(at(700, 30), 5)])
    statuses = race(() => saw(id, 600), () => saw(id, 300))
    expect (statuses, attic_lengths()) is ([201, 201], [300, 298, 298]) | ([400, 201], [300, 598])
    expect test_db.rows("select id from flaw").size == 1
  })
}

test "a piece is either reserved or sawn too short, when both are asked at once" {
  with_server(() => {
    ids = stock_up()
    statuses = race(() => reserve(ids[..1], ids[1..]), () => saw(ids[3], 100))
    held = test_db.rows("select piece_id from reserved_piece").size
    expect (statuses, held, attic_lengths()[3..]) is ([201, 409], 4, [280])
      | ([409, 201], 0, [100, 178])
  })
}

test "a flaw that's recorded during a cut goes to the right length, or is refused" {
  with_server(() => {
    id = record(maple(900, 130, 40))
    statuses = race(() => post_flaw(id, knot(at(700, 30), 5)), () => saw(id, 420))
    rest = maker().get("/pieces").int_at("items.1.id")
    expect statuses is [201 | 400, 201] and flaws_on(id) == []
    expect flaws_on(rest)
      == List.filled(if statuses[0] == 201 { 1 } else { 0 }, knot(at(278, 30), 5))
  })
}

test "when two cuts race for a split's last place, one is refused" {
  with_server(() => {
    ids = List.filled_by(7, _ => record(Wood { ..board(860, 130), split: "a" }))
    expect race(() => saw(ids[0], 429), () => saw(ids[1], 429)).sorted() == [201, 409]
    expect attic_lengths().sorted() == [429, 429] + List.filled(6, 860)
  })
}

test "a cut is all or nothing whatever fails, and a retry doesn't repeat it" {
  set_time_limit(5m)
  with_server(() => {
    id = record(maple(900, 130, 40), [knot(at(700, 30), 5), crack(at(0, 9), at(900, 9))])
    client = maker().with_header("idempotency-key", "k")
    _ = simulate(() => saw(id, 420, client))
    whole = test_db.rows("select id from piece where length = 900").size
    sawn = test_db.rows("select id from piece where length in (420, 478)").size
    expect (whole, sawn, test_db.rows("select id from flaw").size) is (1, 0, 2) | (0, 2, 3)

    expect becomes_true(5m, () => saw(id, 420, client).end is :status(201))
    expect attic_lengths() == [420, 478] and flaws_on(id) == [crack(at(0, 9), at(420, 9))]
  })
}

// The model never moves or trims a flaw. It only remembers where each length lay in the billet.
data Offcut { id: Int, start: Int, end: Int }

fn expect_flaws_of(offcut: Offcut, billet: [Flaw]) {
  Offcut { id, start, end } = offcut
  reaching = billet.filter(flaw => match flaw {
    :knot(real) => start - real.radius <= real.center.x <= end + real.radius
    :crack(real) => min(real.from.x, real.to.x) <= end and max(real.from.x, real.to.x) >= start
  })

  (wood, shown) = (wood_of(id), flaws_on(id))
  expect wood == maple(end - start, 130, 40) and shown.size == reaching.size
  for i, flaw in shown {
    expect flaw.is_on(wood)
    match (flaw, reaching[i]) {
      (:knot(left), :knot(real)) => {
        expect left.center == at(real.center.x.clamp(start, end) - start, real.center.y)
        beyond = F64(left.center.x + start - real.center.x)
        expect F64(left.radius + 3) == (F64(real.radius + 3).powi(2) - beyond.powi(2)).sqrt().ceil()
      }
      (:crack(left), :crack(real)) => for (point, was) in [
        (left.from, real.from),
        (left.to, real.to),
      ] {
        x = was.x.clamp(start, end)
        rise = if x == was.x {
          0.0
        } else {
          F64((real.to.y - real.from.y) * (x - was.x)) / F64(real.to.x - real.from.x)
        }

        expect point.x + start == x and (F64(point.y - was.y) - rise).abs() <= 0.5
      }
      else => panic("a flaw changed its kind")
    }
  }
}

test "however a billet is sawn up, each length has the flaws that are in its wood" {
  var rng = random.new(each(1, 2, 3))
  with_server(() => {
    wood = maple(300, 130, 40)
    billet = List.filled_by(20, _ => draw_flaw(edit rng, wood))
    var offcuts: List<Offcut> = [Offcut { id: record(wood, billet), start: 0, end: 300 }]
    for _ in 0..20 {
      i = rng.below(offcuts.size)
      Offcut { id, start, end } = copy offcuts[i]
      x = rng.below(end - start + 1)
      reply = saw(id, x)
      expect reply.status() == if x >= 1 and start + x + 2 < end { 201 } else { 400 }
      if reply.status() == 201 {
        offcuts[i].end = start + x
        offcuts.push(Offcut { id: reply.int_at("id"), start: start + x + 2, end })
      }
    }

    expect attic_lengths().sum() + 2 * (offcuts.size - 1) == 300
    for offcut in offcuts { expect_flaws_of(offcut, billet) }
  })
}

// ## Correcting a sawn length

test "a correction from before a cut doesn't bring the sawn wood back" {
  with_server(() => {
    (maples, wood) = (record_maples(), Wood { ..spruce(), width: 130 })
    id = record(wood, [knot(at(300, 60), 20)])
    rest = saw_off(id, 200)
    expect_conflict(put_wood(id, Wood { ..wood, shelf: "C3" }), "sawn")
    expect wood_of(id) == Wood { ..wood, length: 200 }
    expect_lacking(["top"])

    for length in [200, 190, 200] { correct(id, Wood { ..wood, shelf: "C3", length }) }
    expect_conflict(put_wood(id, Wood { ..wood, length: 201 }), "sawn")
    expect_conflict(put_wood(rest, Wood { ..wood, length: 219 }), "sawn")
    correct(maples[2], maple(300, 60, 46))
  })
}

test "an apprentice can't erase a crack by sawing along it and correcting the length" {
  with_server(() => {
    (_, ann, wood) = (record_maples(), add_apprentice("ann"), Wood { ..spruce(), width: 130 })
    id = record(wood, [crack(at(200, 0), at(200, 130))])
    _ = saw_off(id, 199, ann)
    expect_conflict(put_wood(id, wood, ann), "sawn")
    expect_lacking(["top"])
  })
}

test "however a billet is sawn and corrected, no length outgrows the wood that its last cut left" {
  var rng = random.new(each(1, 2, 3))
  with_server(() => {
    (clients, billet) = ([maker(), add_apprentice("ann")], maple(900, 130, 40))
    first = record(billet, [knot(at(0, 60), 3)])
    var real = Map.of_pairs([(first, 450), (saw_off(first, 450), 448)])
    for step in 0..60 {
      (id, client) = (real.keys()[rng.below(real.size)], clients[rng.below(2)])
      (before, length) = (maker().get("/pieces").body, wood_of(id).length)
      if rng.below(4) == 0 and length > 3 {
        x = 1 + rng.below(length - 3)
        real[saw_off(id, x, client)] = length - x - 2
        real[id] = x
      } else {
        asked = [real[id], real[id] + 1, 1 + rng.below(real[id]), 1 + rng.below(3000)][rng.below(4)]
        var wood = Wood { ..billet, shelf: "shelf {step}", length: asked }
        if rng.below(2) == 0 { wood = Wood { ..wood, tree: "tree {step}", width: 140 } }
        reply = put_wood(id, wood, client)
        if asked <= real[id] {
          expect reply.status() == 204 and wood_of(id) == wood
        } else {
          expect_conflict(reply, "sawn")
          expect maker().get("/pieces").body == before
        }
      }

      expect attic_lengths().sum() + 2 * (real.size - 1) <= billet.length
    }
  })
}

test "a correction that's sent during a cut comes before it, or is refused" {
  with_server(() => {
    (id, longer) = (record(maple(900, 130, 40)), maple(910, 130, 40))
    statuses = race(() => put_wood(id, longer), () => saw(id, 420))
    expect (statuses, attic_lengths()) is ([204, 201], [420, 488]) | ([409, 201], [420, 478])
  })
}

// The route's own check would hide the loss of this constraint from every other test.
test "the database itself refuses a length that's longer than its last cut left it" {
  with_server(() => {
    _ = saw_off(record(maple(402, 130, 40)), 200)
    with db.Pool = db.new_pool(), db.Db = test_db.of_scene() {
      expect set_lengths(200) succeeds
      expect set_lengths(201) fails error.Error { status: 400, .. }
    }
  })
}

fn set_lengths(length: Int) {
  db.transaction(tx => tx.execute("update {access.pieces()} set length = {length}"))
}

// ## Lengths of one piece as a pair

test "a board that's sawn between its halves still gives a top, unless a label or a tree differs" {
  with_server(() => {
    (maples, id, half) = (record_maples(), record(board(860, 130)), board(429, 130))
    pair = [id, saw_off(id, 429)]
    expect_halves_on(:top, pair)
    for i, length in pair {
      expect proposals().json_at("sets.0.top.{i}.could_serve") == `{"pattern":"viola","part":"top"}`
      expect wood_of(length) == half
    }

    reserved = reserve(pair, maples)
    expect reserved.status() == 201
    path = "/reservations/{reserved.int_at("id")}"
    for i in 0..4 { expect maker().get(path).json_at("parts.{i}.fits") == "true" }
    expect maker().delete(path).status() == 204

    correct(id, Wood { ..half, split: "a" })
    expect_no_top_from(pair, maples)
    correct(id, half)
    expect_halves_on(:top, pair)
    correct(id, Wood { ..half, tree: "Paneveggio 8" })
    expect_no_top_from(pair, maples)
  })
}

test "a board that's sawn between its halves still gives a back" {
  with_server(() => {
    for wood in [clear_maples[1], clear_maples[2], Wood { ..spruce(), width: 130 }] {
      _ = record(wood)
    }

    id = record(maple(860, 130, 20))
    expect_halves_on(:back, [id, saw_off(id, 429)])
  })
}

test "the first and the last of ten lengths are a pair" {
  with_server(() => {
    (_, first) = (record_maples(), record(board(2476, 130)))
    var last = saw_off(first, 429)
    for _ in 0..8 { last = saw_off(last, 200) }
    expect attic_lengths()[3..] == [429] + List.filled(8, 200) + [429]
    expect_halves_on(:top, [first, last])
  })
}

test "lengths of two pieces aren't a pair" {
  with_server(() => {
    (maples, ids) = (record_maples(), [record(board(631, 130)), record(board(631, 130))])
    for id in ids { _ = saw_off(id, 429) }
    expect_no_top_from(ids, maples)
  })
}

// A length that's large enough for one half of a top, and the recorded piece that it came from.
data Sawn { id: Int, board: Int, wood: Wood }

fn Sawn.pairs_with(self, other: Sawn) -> Bool {
  @id != other.id
    and (@wood.tree, @wood.split) == (other.wood.tree, other.wood.split)
    and (@wood.split is not none or @board == other.board)
}

// Saws a board into three halves and two offcuts, with the cuts in any order, and returns the
// halves.
fn saw_into_halves(edit rng: random.Rng, split: Label?) -> List<Sawn> {
  var lengths = [429, 429, 429, 100, 100]
  rng.shuffle(edit lengths)
  starts = List.filled_by(5, i => lengths[..i].sum() + 2 * i)
  first = record(Wood { ..board(lengths.sum() + 8, 130), split })

  var ids = Map.of_pairs([(0, first)]), cuts = copy starts[1..]
  rng.shuffle(edit cuts)
  for cut in cuts {
    start = ids.keys().filter(start => start < cut).max() else panic("the first starts at 0")
    ids[cut] = saw_off(ids[start], cut - 2 - start)
  }

  ids.values()
    .map(id => Sawn { id, board: first, wood: wood_of(id) })
    .filter(length => length.wood.length == 429)
}

fn expect_just_the_pairs(halves: [Sawn], maples: [Int]) {
  var pairs = List<List<Int>>()
  for i, b in halves {
    for a in halves[..i] {
      reply = reserve([a.id, b.id], maples)
      expect reply.status() == if a.pairs_with(b) { 201 } else { 409 }
      if not a.pairs_with(b) { continue }

      pairs.push([a.id, b.id].sorted())
      expect maker().delete("/reservations/{reply.int_at("id")}").status() == 204
    }
  }

  if pairs.is_empty() {
    expect_lacking(["top"])
  } else {
    offered = proposals()
    expect pairs.has(offered_ids(offered, :top))
    expect offered.text_at("sets.0.top.0.could_serve.pattern") == "viola"
  }
}

test "however boards are sawn, relabelled and removed, the pairs are those of one split or board" {
  var rng = random.new(each(1, 2, 3))
  with_server(() => {
    maples = record_maples()
    var halves = saw_into_halves(edit rng, none) + saw_into_halves(edit rng, "a")
    while halves.size > 1 {
      expect_just_the_pairs(halves, maples)
      i = rng.below(halves.size)
      if rng.below(3) == 0 {
        expect maker().delete("/pieces/{halves.remove(i).id}").status() == 204
      } else {
        edit half = halves[i]
        half.wood.split = if half.wood.split is none and rng.below(2) == 0 { "a" } else { none }
        half.wood.tree = if rng.below(4) == 0 { "other" } else { spruce().tree }
        correct(half.id, half.wood)
      }
    }
  })
}

// ## Text that can't be stored

// Puts a NUL in each text of a good body in turn.
fn expect_nuls_refused(body: Str, send: fn(Str) -> Reply) {
  for end in 0..body.size {
    if not body[..end].ends_with(`":"`) { continue }
    name = body[..end - 3].split('"').last() else panic("a text has a name")
    reply = send(body[..end] + `\u0000` + body[end..])
    expect reply.status() == 400 and reply.text_at("field").ends_with(name)
  }

  expect send(body).status() is 201 | 204
}

test "whichever text has a NUL, the reply names its field" {
  with_server(() => {
    for (path, body) in [
      ("/accounts", json.object().put("name", "Ann").put("role", "maker").finish()),
      ("/pieces", new_piece(Wood { ..spruce(), split: "a" })),
      ("/patterns", new_pattern("box", box_fiddle())),
      ("/reservations", stock_up_in_halves("halves").0),
    ] {
      expect_nuls_refused(body, sent => maker().post(path, sent))
    }

    expect_nuls_refused(json.encode(spruce()), sent => maker().put("/pieces/1", sent))
    expect maker().get("/pieces?tree=a%00").text_at("field") == "tree"
  })
}

// ## Against a plain list
// The search is proved for the pieces that it's given. This checks that those are the recorded
// ones.

data Booking { id: Int, parts: List<List<Int>> }

type Workshop {
  pattern: Pattern,
  today: Date = date("2027-03-01"),
  attic: List<Piece> = [],
  bookings: List<Booking> = [],
}

// There are six kinds, and none is large enough for a viola.
fn draw_wood(edit rng: random.Rng, kind: Int, today: Date) -> Wood {
  woods = [
    spruce(),
    Wood { ..spruce(), thickness: 19, split: "billet {rng.below(2)}" },
    maple(390, 120, 40),
    Wood { ..maple(390, 120, 19), split: "billet {rng.below(2)}" },
    maple(420, 40, 12),
    maple(270, 60, 50),
  ]

  var wood = woods[kind]
  wood.grain.lines_per_cm = 1 + rng.below(5)
  wood.grain.flame = 3 + rng.below(2)
  wood.grain.angle = rng.below(8) / 7
  if rng.below(4) == 0 { wood.thin_edge = wood.thickness / 2 }
  if rng.below(5) == 0 { wood.cut_on = date("2022-03-{(today.day + 1).zero_pad(2)}") }
  wood
}

fn Workshop.add(edit self, wood: Wood) {
  siblings = @attic.count(
    piece => wood.split is not none
      and (piece.wood.tree, piece.wood.split) == (wood.tree, wood.split)
  )
  if siblings < 8 { @attic.push(Piece { id: record(wood), wood }) }
}

fn Workshop.pieces(self, ids: [Int]) -> List<Piece> { @attic.filter(piece => ids.has(piece.id)) }

fn Workshop.offered(self) -> List<List<List<Int>>> {
  propose(@pattern, [], @attic, @today, 10).sets
    .map(set => [set.top, set.back, set.sides, set.neck].map(cuts => cuts.map(cut => cut.piece.id)))
}

fn Workshop.reserve(edit self, parts: List<List<Int>>) {
  ids = parts.flat_map(part => part)
  var body = json.object().put("name", "next").put("pattern_id", violin)
  for name in PartName.all { body = body.put(name.name, parts[Int(name)]) }
  reply = maker().post("/reservations", body.finish())

  is_free = @pieces(ids).all(piece => not piece.is_reserved and piece.wood.is_seasoned(@today))
  fits = PartName.all.all(name => cut_part(@pieces(parts[Int(name)]), @pattern, name) is not none)
  expected = if Set.of(ids).size < ids.size { 400 } else if is_free and fits { 201 } else { 409 }
  expect reply.status() == expected
  if expected == 201 { @bookings.push(Booking { id: reply.int_at("id"), parts }) }
}

fn Workshop.act(edit self, edit rng: random.Rng) {
  index = rng.below(@attic.size)
  piece = copy @attic[index]
  match rng.below(9) {
    0 => @add(draw_wood(edit rng, index % 6, @today))
    1 => {
      @attic[index].wood.thickness = [12, 19, 40][rng.below(3)]
      @attic[index].wood.thin_edge = if rng.below(2) == 0 { rng.below(13) } else { none }
      correct(piece.id, @attic[index].wood)
    }
    2 => {
      flaw = knot(at([5, 5, 130][rng.below(3)], 20), 2)
      expect post_flaw(piece.id, flaw).status() == 201
      @attic[index].flaws.push(flaw)
    }
    3 => if @attic.first_where(other => not other.flaws.is_empty()) is some(flawed) {
      flaw_id = maker().get("/pieces/{flawed.id}").int_at("flaws.0.id")
      expect maker().delete("/pieces/{flawed.id}/flaws/{flaw_id}").status() == 204
      id = flawed.id
      for edit other in @attic {
        if other.id == id { _ = other.flaws.remove(0) }
      }
    }
    4 => {
      expect maker().delete("/pieces/{piece.id}").status()
        == if piece.is_reserved { 409 } else { 204 }
      if not piece.is_reserved { _ = @attic.remove(index) }
    }
    5 | 6 => if @offered().last() is some(offered) {
      // Half of the time, one part gets some other piece.
      var parts = copy offered
      if rng.below(2) == 0 { parts[rng.below(4)] = [piece.id] }
      @reserve(parts)
    }
    7 => if not @bookings.is_empty() {
      expect maker().delete("/reservations/{@bookings.remove(0).id}").status() == 204
    }
    else => {
      wait(day)
      @today = time.date(Clock.now())
    }
  }

  held = @bookings.flat_map(booking => booking.parts.flat_map(part => part))
  for edit other in @attic { other.is_reserved = held.has(other.id) }
}

fn expect_cuts(reply: Reply, path: Str, cuts: [Cut]) {
  expect reply.int_at("{path}.size") == cuts.size
  for i, cut in cuts {
    expect reply.int_at("{path}.{i}.piece_id") == cut.piece.id
    expect reply.json_at("{path}.{i}.wood") == json.encode(cut.piece.wood)
    expect reply.json_at("{path}.{i}.placements") == json.encode(cut.placements)
  }
}

fn Workshop.check(self) {
  reply = maker().get("/patterns/{violin}/proposals?limit=10")
  proposal = propose(@pattern, [], @attic, @today, 10)
  expect reply.json_at("lacking") == json.encode(proposal.lacking)
  expect reply.int_at("sets.size") == proposal.sets.size
  for i, set in proposal.sets {
    for j, cuts in [set.top, set.back, set.sides, set.neck] {
      expect_cuts(reply, "sets.{i}.{PartName.all[j].name}", cuts)
    }
  }

  for booking in @bookings {
    shown = maker().get("/reservations/{booking.id}")
    for j, name in PartName.all {
      held = @pieces(booking.parts[j])
      cuts = cut_part(held, @pattern, name) else held.map(piece => Cut { piece, placements: [] })
      expect_cuts(shown, "parts.{j}.pieces", cuts)
    }
  }
}

test "proposals and reservations follow the records, whatever is done to them" {
  set_time_limit(5m)
  var rng = random.new(each(1, 2, 3, 4))
  with_server(() => {
    var workshop = Workshop { pattern: parts_of(violin) }
    for i in 0..24 { workshop.add(draw_wood(edit rng, i % 6, workshop.today)) }
    var booked = 0
    for _ in 0..60 {
      workshop.act(edit rng)
      workshop.check()
      booked = max(booked, workshop.bookings.size)
    }

    expect booked > 0
  })
}

// ## Access

fn set_up_workshop(name: Str) -> Customer {
  (apprentice, ids) = (add_apprentice(name), stock_up())
  _ = reserve(ids[..1], ids[1..])
  _ = reserve_in_halves(name)
  plate = Part { ..box_fiddle().top, edge_thickness: 7 }
  _ = add_pattern("{name}'s plates", Pattern { top: plate, back: plate, sides: plate, neck: plate })
  spare = stock_up()[0]
  tapered = Wood { ..spruce(), thin_edge: 20 }
  _ = post_piece(tapered, client: apprentice)
  _ = put_wood(spare, tapered, apprentice)
  _ = post_flaw(spare, knot(at(1, 120), 1), apprentice)
  _ = saw(record(maple(900, 130, 40), [knot(at(421, 60), 8)]), 420, apprentice)
  Customer {
    people: [maker(), apprentice],
    refused: [
      (
        apprentice,
        "POST PUT PATCH DELETE /* except /pieces /pieces/:id /pieces/:id/flaws /pieces/:id/saw",
      ),
    ],
  }
}

// This finds each route by itself, so it covers those that are added later.
test "no route lets a stranger in, and an apprentice only records wood" {
  set_time_limit(5m)
  access_test.run(with_server, set_up_workshop, [:shared("/*")])
}
