// What the scenes in this folder and in src/main.tests share: callers, requests and checks.
import json
import tasks
import server/scenarios { Reply, TestClient, as_user }
import ../main { admin_token }
import ../pattern { PartName, Pattern }
import ../placement { Placement }
import ../samples { block, maple, spruce }
import ../wood { Angle, Flaw, Grain, Length, Thickness, ThinEdge, Width, Wood }

// ## Callers and replies

pub fn with_token(name: Str, token: Str) -> TestClient {
  as_user(name).with_header("authorization", "Bearer {token}")
}

pub fn maker() -> TestClient { with_token("maker", admin_token) }

pub fn add_apprentice(name: Str) -> TestClient {
  body = json.object().text("name", name).text("role", "apprentice").finish()
  id = maker().post("/accounts", body).int_at("id")
  with_token(name, maker().post("/accounts/{id}/token", "").text_at("token"))
}

// Sends both requests at once, and returns their statuses.
pub fn race(first: fn() -> Reply, second: fn() -> Reply) -> List<Int> {
  simulate(
    only: [],
    () => tasks.map_index(2, i => (if i == 0 { first() } else { second() }).status()),
  )
}

pub fn expect_conflict(reply: Reply, code: Str) {
  expect reply.status() == 409 and reply.text_at("code") == code
}

pub fn expect_bad_field(reply: Reply, field: Str) {
  expect reply.status() == 400 and reply.text_at("field") == field
}

// ## Wood

pub fn board(length: Length, width: Width) -> Wood {
  Wood { ..spruce(), length, width, thickness: 20 }
}

pub fn slanted_half(length: Length, width: Width, angle: Angle) -> Wood {
  Wood { ..board(length, width), split: "a", grain: Grain { ..spruce().grain, angle } }
}

pub fn wedge(length: Length, width: Width, thickness: Thickness, thin_edge: ThinEdge) -> Wood {
  Wood { ..spruce(), length, width, thickness, thin_edge }
}

pub const clear_maples: List<Wood> = [maple(420, 130, 40), maple(420, 40, 12), maple(280, 60, 46)]

// ## Pieces

pub fn new_piece(wood: Wood, flaws: [Flaw] = []) -> Text {
  json.object().put("wood", wood).put("flaws", flaws).finish()
}

pub fn post_piece(wood: Wood, flaws: [Flaw] = [], client: TestClient = maker()) -> Reply {
  client.post("/pieces", new_piece(wood, flaws))
}

pub fn record(wood: Wood, flaws: [Flaw] = []) -> Int { post_piece(wood, flaws).int_at("id") }

// Returns the ids for a violin's back, sides and neck.
pub fn record_maples() -> List<Int> { clear_maples.map(wood => record(wood)) }

// Records just enough for a violin, and returns the ids for its top, back, sides and neck.
pub fn stock_up() -> List<Int> { [record(spruce())] + record_maples() }

pub fn put_wood(id: Int, wood: Wood, client: TestClient = maker()) -> Reply {
  client.put("/pieces/{id}", json.encode(wood))
}

pub fn correct(id: Int, wood: Wood) { expect put_wood(id, wood).status() == 204 }

pub fn wood_of(id: Int) -> Wood {
  json.decode<Wood>(maker().get("/pieces/{id}").json_at("wood"))
}

pub fn post_flaw(id: Int, flaw: Flaw, client: TestClient = maker()) -> Reply {
  client.post("/pieces/{id}/flaws", json.encode(flaw))
}

pub fn flaws_on(id: Int) -> List<Flaw> {
  reply = maker().get("/pieces/{id}")
  List.filled_by(
    reply.int_at("flaws.size"),
    i => json.decode<Flaw>(reply.json_at("flaws.{i}.flaw")),
  )
}

pub fn attic_lengths() -> List<Int> {
  reply = maker().get("/pieces")
  List.filled_by(reply.int_at("items.size"), i => reply.int_at("items.{i}.wood.length"))
}

pub fn saw(id: Int, x: Int, client: TestClient = maker()) -> Reply {
  client.post("/pieces/{id}/saw", json.object().put("at", x).finish())
}

pub fn saw_off(id: Int, x: Int, client: TestClient = maker()) -> Int {
  reply = saw(id, x, client)
  expect reply.status() == 201
  reply.int_at("id")
}

// ## Patterns

pub const violin = 1
pub const cello = 3

pub fn new_pattern(name: Str, parts: Pattern) -> Text {
  json.object().put("name", name).put("parts", parts).finish()
}

pub fn add_pattern(name: Str, parts: Pattern) -> Reply {
  maker().post("/patterns", new_pattern(name, parts))
}

pub fn parts_of(pattern: Int) -> Pattern {
  json.decode<Pattern>(maker().get("/patterns/{pattern}").json_at("parts"))
}

// Returns each part's `edge_thickness`, or 0 if it has none.
pub fn edges_of(pattern: Int) -> List<Int> {
  parts = parts_of(pattern)
  PartName.all.map(name => parts.part(name).edge_thickness else 0)
}

// ## Proposals

pub fn proposals(pattern: Int = violin) -> Reply { maker().get("/patterns/{pattern}/proposals") }

// The whole reply has to say that there's no set, and that just these parts are lacking.
pub fn expect_lacking(parts: [Str], pattern: Int = violin) {
  expect proposals(pattern).body == `{"sets":[],"lacking":` + json.encode(parts) + `}`
}

pub fn offered_ids(reply: Reply, part: PartName) -> List<Int> {
  path = "sets.0.{part}"
  List.filled_by(reply.int_at("{path}.size"), i => reply.int_at("{path}.{i}.piece_id"))
}

// Returns the placements on one piece for a part, in the only set that's proposed.
pub fn only_placements(part: PartName, piece: Int = 0) -> List<Placement> {
  reply = proposals()
  expect reply.int_at("sets.size") == 1
  json.decode<List<Placement>>(reply.json_at("sets.0.{part}.{piece}.placements"))
}

pub fn expect_halves_on(part: PartName, pair: [Int]) {
  reply = proposals()
  expect reply.int_at("sets.size") == 1 and offered_ids(reply, part) == pair
  for i in 0..2 {
    expect reply.int_at("sets.0.{part}.{i}.placements.0.layers") == 1
  }
}

// ## Reservations

// `maples` has the pieces for the back, the sides and the neck.
pub fn reserve(top: [Int], maples: [Int], client: TestClient = maker()) -> Reply {
  client.post(
    "/reservations",
    json.object()
      .put("name", "Opus 12")
      .put("pattern_id", violin)
      .put("top", top)
      .put("back", maples[0..1])
      .put("sides", maples[1..2])
      .put("neck", maples[2..3])
      .finish(),
  )
}

// Adds a pattern whose parts all have two halves, and records a split pair for each. Returns the
// body that would reserve them, and their ids.
pub fn stock_up_in_halves(name: Str) -> (Text, List<Int>) {
  part = block(100, 40, 10, 2)
  parts = Pattern { top: part, back: part, sides: part, neck: part }
  added = add_pattern(name, parts)
  var body = json.object().put("name", name).put("pattern_id", added.int_at("id"))
  var ids = List<Int>()
  for each_part in PartName.all {
    half = Wood {
      ..maple(100, 40, 10),
      species: each_part.species,
      split: "{name} {each_part.name}",
    }

    pair = [record(half), record(half)]
    body = body.put(each_part.name, pair)
    ids.extend(pair)
  }

  (body.finish(), ids)
}

pub fn reserve_in_halves(name: Str) -> Reply {
  maker().post("/reservations", stock_up_in_halves(name).0)
}

pub fn expect_no_top_from(top: [Int], maples: [Int]) {
  expect_lacking(["top"])
  expect_conflict(reserve(top, maples), "unfit")
}
