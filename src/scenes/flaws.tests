// Recording and removing knots and cracks.
import ../main { with_server }
import ../samples { at, crack, knot, spruce }
import ../wood { Wood }
import ./helpers {
  add_apprentice, flaws_on, maker, post_flaw, post_piece, put_wood, race, record, wood_of,
}

with main

test "anyone records a flaw, and only a maker removes one" {
  with_server(() => {
    (ann, id) = (add_apprentice("ann"), record(spruce(), [knot(at(50, 60), 4)]))
    found = `{"kind":"crack","from":{"x":0,"y":10},"to":{"x":30,"y":12}}`
    flaw_id = ann.post("/pieces/{id}/flaws", found).int_at("id")
    expect ann.get("/pieces/{id}").json_at("flaws.1.flaw") == found
    expect ann.delete("/pieces/{id}/flaws/{flaw_id}").status() == 403
    expect maker().delete("/pieces/{record(spruce())}/flaws/{flaw_id}").status() == 404
    expect maker().delete("/pieces/{id}/flaws/{flaw_id}").status() == 204
    expect ann.get("/pieces").int_at("items.0.flaws.size") == 1
    expect maker().delete("/pieces/{id}").status() == 204
  })
}

test "a flaw has to be on its piece" {
  with_server(() => {
    good = knot(at(0, 0), 4)
    id = record(spruce(), [good, knot(at(420, 125), 4)])
    for flaw in [
      knot(at(421, 0), 4),
      knot(at(-1, 0), 4),
      knot(at(0, -1), 4),
      crack(at(0, 0), at(10, 126)),
      crack(at(10, 126), at(0, 0)),
    ] {
      expect post_piece(spruce(), [flaw]).status() == 400
      expect post_piece(spruce(), [good, flaw]).status() == 400
      expect post_flaw(id, flaw).status() == 400
    }

    expect put_wood(id, Wood { ..spruce(), width: 124 }).status() == 409
  })
}

test "when two flaws race for a piece's last place, one is refused" {
  with_server(() => {
    flaw = knot(at(1, 1), 1)
    id = record(spruce(), List.filled(99, flaw))
    expect race(() => post_flaw(id, flaw), () => post_flaw(id, flaw)).sorted() == [201, 409]
  })
}

test "a flaw doesn't end up off a piece that's made shorter at the same time" {
  with_server(() => {
    (id, shorter) = (record(spruce()), Wood { ..spruce(), length: 400 })
    statuses = race(() => post_flaw(id, knot(at(410, 60), 2)), () => put_wood(id, shorter))
    (length, flaws) = (Int(wood_of(id).length), flaws_on(id).size)
    expect (statuses, length, flaws) is ([201, 409], 420, 1) | ([400, 204], 400, 0)
  })
}

test "a piece isn't recorded without its flaws" {
  with_server(() => {
    expect post_piece(spruce(), List.filled(101, knot(at(1, 1), 1))).status() == 409
    expect maker().get("/pieces").int_at("items.size") == 0
  })
}
