// Accounts and their tokens. src/main.tests tries who may call each route.
import json
import server/scenarios { anonymous }
import ../access { Role }
import ../main { admin_token, with_server }
import ../samples { spruce }
import ./helpers { add_apprentice, maker, post_piece, with_token }

with main

test "only a maker hands out tokens, and a new token ends the last one" {
  with_server(() => {
    ann = add_apprentice("ann")
    expect post_piece(spruce(), client: ann).status() == 201
    expect post_piece(spruce(), client: anonymous()).status() == 401
    expect ann.post("/accounts/2/token", "").status() == 403
    expect maker().post("/accounts/2/token", "").status() == 201
    expect post_piece(spruce(), client: ann).status() == 401
  })
}

test "the admin's token is a setting, so it can't be replaced by a request" {
  with_server(() => {
    reply = maker().post("/accounts/1/token", "")
    expect reply.status() == 409 and reply.contains("ADMIN_TOKEN")
  })
}

test "each account has just one token that works, however often a new one is asked for" {
  with_server(() => {
    var tokens: List<List<Text>> = [[admin_token]]
    for role in Role.all {
      _ = maker().post("/accounts", json.object().put("name", "Ann").put("role", role).finish())
      tokens.push([])
    }

    for _ in 0..2 {
      for i, edit held in tokens {
        reply = maker().post("/accounts/{i + 1}/token", "")
        if reply.status() == 201 { held.push(reply.text_at("token")) }
      }
    }

    for held in tokens {
      working = held.filter(token => with_token("holder", token).get("/pieces").status() == 200)
      expect working == held.last_items(1) and working.size == 1
    }
  })
}
