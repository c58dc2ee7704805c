// Makes random changes, and compares the replies with a plain list of the pieces. The search is
// proved for the pieces that it's given, and this checks that those are the recorded ones.
import json
import random
import time { Date }
import server/scenarios { Reply, day, wait }
import ../main { with_server }
import ../marking { Marking, mark_part }
import ../pattern { PartName, Pattern }
import ../proposing { propose }
import ../samples { at, date, knot, maple, spruce }
import ../wood { Piece, Wood }
import ./helpers { correct, maker, parts_of, post_flaw, record, violin }

with main

data Booking { id: Int, parts: List<List<Int>> }

type Workshop {
  pattern: Pattern,
  today: Date = date("2027-03-01"),
  attic: List<Piece> = [],
  bookings: List<Booking> = [],
}

// There are six kinds, and none is large enough for a viola.
fn draw_wood(edit rng: random.Rng, kind: Int, today: Date) -> Wood {
  woods = [
    spruce(),
    Wood { ..spruce(), thickness: 19, split: "billet {rng.below(2)}" },
    maple(390, 120, 40),
    Wood { ..maple(390, 120, 19), split: "billet {rng.below(2)}" },
    maple(420, 40, 12),
    maple(270, 60, 50),
  ]

  var wood = woods[kind]
  wood.grain.lines_per_cm = 1 + rng.below(5)
  wood.grain.flame = 3 + rng.below(2)
  wood.grain.angle = rng.below(8) / 7
  if rng.below(4) == 0 { wood.thin_edge = wood.thickness / 2 }
  if rng.below(5) == 0 { wood.cut_on = date("2022-03-{(today.day + 1).zero_pad(2)}") }
  wood
}

fn Workshop.add(edit self, wood: Wood) {
  siblings = @attic.count(
    piece => wood.split is not none
      and (piece.wood.tree, piece.wood.split) == (wood.tree, wood.split)
  )
  if siblings < 8 { @attic.push(Piece { id: record(wood), wood }) }
}

fn Workshop.pieces(self, ids: [Int]) -> List<Piece> { @attic.filter(piece => ids.has(piece.id)) }

fn Workshop.offered(self) -> List<List<List<Int>>> {
  propose(@pattern, [], @attic, @today, 10).sets.map(
    set => [set.top, set.back, set.sides, set.neck].map(
      markings => markings.map(marking => marking.piece.id)
    )
  )
}

fn Workshop.reserve(edit self, parts: List<List<Int>>) {
  ids = parts.flat_map(part => part)
  var body = json.object().put("name", "next").put("pattern_id", violin)
  for name in PartName.all { body = body.put(name.name, parts[Int(name)]) }
  reply = maker().post("/reservations", body.finish())

  is_free = @pieces(ids).all(piece => not piece.is_reserved and piece.wood.is_seasoned(@today))
  fits = PartName.all.all(name => mark_part(@pieces(parts[Int(name)]), @pattern, name) is not none)
  expected = if Set.of(ids).size < ids.size { 400 } else if is_free and fits { 201 } else { 409 }
  expect reply.status() == expected
  if expected == 201 { @bookings.push(Booking { id: reply.int_at("id"), parts }) }
}

fn Workshop.act(edit self, edit rng: random.Rng) {
  index = rng.below(@attic.size)
  piece = copy @attic[index]
  match rng.below(9) {
    0 => @add(draw_wood(edit rng, index % 6, @today))
    1 => {
      @attic[index].wood.thickness = [12, 19, 40][rng.below(3)]
      @attic[index].wood.thin_edge = if rng.below(2) == 0 { rng.below(13) } else { none }
      correct(piece.id, @attic[index].wood)
    }
    2 => {
      flaw = knot(at([5, 5, 130][rng.below(3)], 20), 2)
      expect post_flaw(piece.id, flaw).status() == 201
      @attic[index].flaws.push(flaw)
    }
    3 => if @attic.first_where(other => not other.flaws.is_empty()) is some(flawed) {
      flaw_id = maker().get("/pieces/{flawed.id}").int_at("flaws.0.id")
      expect maker().delete("/pieces/{flawed.id}/flaws/{flaw_id}").status() == 204
      id = flawed.id
      for edit other in @attic {
        if other.id == id { _ = other.flaws.remove(0) }
      }
    }
    4 => {
      expect maker().delete("/pieces/{piece.id}").status()
        == if piece.is_reserved { 409 } else { 204 }
      if not piece.is_reserved { _ = @attic.remove(index) }
    }
    5 | 6 => if @offered().last() is some(offered) {
      // Half of the time, one part gets some other piece.
      var parts = copy offered
      if rng.below(2) == 0 { parts[rng.below(4)] = [piece.id] }
      @reserve(parts)
    }
    7 => if not @bookings.is_empty() {
      expect maker().delete("/reservations/{@bookings.remove(0).id}").status() == 204
    }
    else => {
      wait(day)
      @today = time.date(Clock.now())
    }
  }

  held = @bookings.flat_map(booking => booking.parts.flat_map(part => part))
  for edit other in @attic { other.is_reserved = held.has(other.id) }
}

fn expect_markings(reply: Reply, path: Str, markings: [Marking]) {
  expect reply.int_at("{path}.size") == markings.size
  for i, marking in markings {
    expect reply.int_at("{path}.{i}.piece_id") == marking.piece.id
    expect reply.json_at("{path}.{i}.wood") == json.encode(marking.piece.wood)
    expect reply.json_at("{path}.{i}.placements") == json.encode(marking.placements)
  }
}

fn Workshop.check(self) {
  reply = maker().get("/patterns/{violin}/proposals?limit=10")
  proposal = propose(@pattern, [], @attic, @today, 10)
  expect reply.json_at("lacking") == json.encode(proposal.lacking)
  expect reply.int_at("sets.size") == proposal.sets.size
  for i, set in proposal.sets {
    for j, markings in [set.top, set.back, set.sides, set.neck] {
      expect_markings(reply, "sets.{i}.{PartName.all[j].name}", markings)
    }
  }

  for booking in @bookings {
    shown = maker().get("/reservations/{booking.id}")
    for j, name in PartName.all {
      held = @pieces(booking.parts[j])
      markings =
        mark_part(held, @pattern, name) else held.map(piece => Marking { piece, placements: [] })
      expect_markings(shown, "parts.{j}.pieces", markings)
    }
  }
}

test "proposals and reservations follow the records, whatever is done to them" {
  set_time_limit(5m)
  var rng = random.new(each(1, 2, 3, 4))
  with_server(() => {
    var workshop = Workshop { pattern: parts_of(violin) }
    for i in 0..24 { workshop.add(draw_wood(edit rng, i % 6, workshop.today)) }
    var booked = 0
    for _ in 0..60 {
      workshop.act(edit rng)
      workshop.check()
      booked = max(booked, workshop.bookings.size)
    }

    expect booked > 0
  })
}
