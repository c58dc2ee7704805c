// These tests run the real server beside an empty database, on a simulated network and clock.
// The clock starts on 2027-03-01.
import json
import keys { FakeKeys }
import tasks
import server/db { Schema }
import server/scenarios {
  Reply, TestClient, anonymous, as_user, becomes_true, day, kill, start, wait,
}
import server/test_db
import ./samples { spruce }
import ./wood { Wood }

with scenarios

const admin_token: Str = "the admin's token for tests"

// The test database accepts any client, so its password is empty.
with Keys, KeyChecks =
  FakeKeys.with_keys([("DATABASE_URL", "".bytes), ("ADMIN_TOKEN", admin_token.bytes)])

fn with_server(scene: fn()) { test_db.run(main, database.Migrations.steps, scene) }

fn with_token(name: Str, token: Str) -> TestClient {
  as_user(name).with_header("authorization", "Bearer {token}")
}

fn maker() -> TestClient { with_token("maker", admin_token) }

fn add_apprentice(name: Str) -> TestClient {
  body = json.object().text("name", name).text("role", "apprentice").finish()
  id = maker().post("/accounts", body).int_at("id")
  with_token(name, maker().post("/accounts/{id}/token", "").text_at("token"))
}

fn record(wood: Wood) -> Int { maker().post("/pieces", json.encode(wood)).int_at("id") }

// ## Accounts

test "only a maker hands out tokens, and a new token ends the last one" {
  with_server(() => {
    (ann, body) = (add_apprentice("ann"), json.encode(spruce()))
    expect ann.post("/pieces", body).status() == 201
    expect anonymous().post("/pieces", body).status() == 401
    expect ann.post("/accounts/2/token", "").status() == 403
    expect maker().post("/accounts/2/token", "").status() == 201
    expect ann.post("/pieces", body).status() == 401
  })
}

// ## Pieces

test "a piece that can't exist is refused" {
  with_server(() => {
    good = json.encode(spruce())
    for (from, to) in [
      (`"length":420`, `"length":0`),
      (`"angle":0`, `"angle":91`),
      (`"species":"spruce"`, `"species":"oak"`),
      (`"tree":"Paneveggio 7"`, `"tree":" "`),
      (`"tree":`, `"split":"","tree":`),
      ("2010-01-15", "2010-02-30"),
      ("2010-01-15", "2027-03-02"),
    ] {
      expect maker().post("/pieces", good.replace(from, to)).status() == 400
    }

    expect maker().post("/pieces", good.replace("2010-01-15", "2027-03-01")).status() == 201
  })
}

test "a retry doesn't record a piece twice, even if a reply is lost" {
  with_server(() => {
    (client, body) = (maker().with_header("idempotency-key", "k"), json.encode(spruce()))
    _ = simulate(only: [:lost_reply], () => client.post("/pieces", body))
    expect client.post("/pieces", body).status() == 201
    expect test_db.rows("select id from piece").size == 1
  })
}
