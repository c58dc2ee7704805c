// These scenes try every route. Those on one subject are in src/scenes/.
import json
import server/access_test { Customer }
import server/scenarios { Reply }
import ./pattern { Part, Pattern }
import ./samples { at, box_fiddle, knot, maple, spruce }
import ./scenes/helpers {
  add_apprentice, add_pattern, maker, new_pattern, new_piece, post_flaw, post_piece, put_wood,
  record, reserve, reserve_in_halves, saw, stock_up, stock_up_in_halves,
}
import ./wood { Wood }

with main

// ## Text that can't be stored

// Puts a NUL in each text of a good body in turn.
fn expect_nuls_refused(body: Str, send: fn(Str) -> Reply) {
  for end in 0..body.size {
    if not body[..end].ends_with(`":"`) { continue }
    name = body[..end - 3].split('"').last() else panic("a text has a name")
    reply = send(body[..end] + `\u0000` + body[end..])
    expect reply.status() == 400 and reply.text_at("field").ends_with(name)
  }

  expect send(body).status() is 201 | 204
}

test "whichever text has a NUL, the reply names its field" {
  with_server(() => {
    for (path, body) in [
      ("/accounts", json.object().put("name", "Ann").put("role", "maker").finish()),
      ("/pieces", new_piece(Wood { ..spruce(), split: "a" })),
      ("/patterns", new_pattern("box", box_fiddle())),
      ("/reservations", stock_up_in_halves("halves").0),
    ] {
      expect_nuls_refused(body, sent => maker().post(path, sent))
    }

    expect_nuls_refused(json.encode(spruce()), sent => maker().put("/pieces/1", sent))
    expect maker().get("/pieces?tree=a%00").text_at("field") == "tree"
  })
}

// ## Access

fn set_up_workshop(name: Str) -> Customer {
  (apprentice, ids) = (add_apprentice(name), stock_up())
  _ = reserve(ids[..1], ids[1..])
  _ = reserve_in_halves(name)
  plate = Part { ..box_fiddle().top, edge_thickness: 7 }
  _ = add_pattern("{name}'s plates", Pattern { top: plate, back: plate, sides: plate, neck: plate })
  spare = stock_up()[0]
  tapered = Wood { ..spruce(), thin_edge: 20 }
  _ = post_piece(tapered, client: apprentice)
  _ = put_wood(spare, tapered, apprentice)
  _ = post_flaw(spare, knot(at(1, 120), 1), apprentice)
  _ = saw(record(maple(900, 130, 40), [knot(at(421, 60), 8)]), 420, apprentice)
  Customer {
    people: [maker(), apprentice],
    refused: [
      (
        apprentice,
        "POST PUT PATCH DELETE /* except /pieces /pieces/:id /pieces/:id/flaws /pieces/:id/saw",
      ),
    ],
  }
}

// This finds each route by itself, so it covers those that are added later.
test "no route lets a stranger in, and an apprentice only records wood" {
  set_time_limit(5m)
  access_test.run(with_server, set_up_workshop, [:shared("/*")])
}
