// The server starts on rows that an earlier build stored.
import json
import sql
import server/db { Schema }
import server/test_db
import ../database { Migrations }
import ../main { with_server_on }
import ../samples { at, crack, date, knot, maple, spruce }
import ../wood { Wood }
import ./helpers {
  correct, edges_of, expect_lacking, flaws_on, maker, post_flaw, proposals, record_maples, saw_off,
  wood_of,
}

with main

// A step's name can't be read from it, but its position in src/database.stet never changes.
table Migration        | position: Size {
  store_no_admin_token | 11
  taper_stock_plates   | 12
  add_whole_flaw       | 14
  add_sawn_length      | 15
}

fn steps_before(migration: Migration) -> [db.Step] { Migrations.steps[..migration.position] }

// It only fills the columns that the first build had.
fn old_piece(wood: Wood) -> Sql {
  """
    insert into piece
      (shelf, species, tree, cut_on, length, width, thickness, angle, lines_per_cm, flame)
    values (
      {wood.shelf}, {wood.species}, {wood.tree}, {wood.cut_on},
      {wood.length}, {wood.width}, {wood.thickness},
      {wood.grain.angle}, {wood.grain.lines_per_cm}, {wood.grain.flame})
    """
}

// ## Accounts and patterns

test "a token that an earlier build stored for the admin stops working" {
  stored: Sql = "update account set token_hash = sha256('second key') where id = 1"
  with_server_on(steps_before(:store_no_admin_token), [stored], () => {
    expect test_db.rows("select id from account where token_hash is not null").is_empty()
    expect maker().get("/pieces").status() == 200
  })
}

test "an older database's stock plates gain a taper, and a maker's don't, whatever their name" {
  replace_viola: Sql = """
    with removed as (delete from pattern where name = 'viola' returning parts)
    insert into pattern (name, parts) select 'viola', parts from removed
    """
  with_server_on(steps_before(:taper_stock_plates), [replace_viola], () => {
    expect maker().get("/patterns/4").text_at("name") == "viola"
    expect [1, 3, 4].map(id => edges_of(id)) == [[7, 7, 0, 0], [12, 12, 0, 0], [0, 0, 0, 0]]
  })
}

// ## Pieces

test "a piece from before there were wedges is flat" {
  with_server_on(steps_before(:taper_stock_plates), [old_piece(spruce())], () => {
    expect maker().get("/pieces/1").json_at("wood") == json.encode(spruce())
  })
}

fn misdated() -> Wood { Wood { ..spruce(), cut_on: date("0026-03-01") } }

test "a piece that's stored with a date before the year 1000 still opens, and can be corrected" {
  with_server_on(Migrations.steps, [old_piece(misdated())], () => {
    _ = record_maples()
    expect maker().get("/pieces/1").text_at("wood.cut_on") == "0026-03-01"
    expect maker().get("/pieces").int_at("items.size") == 4
    expect post_flaw(1, knot(at(420, 125), 1)).status() == 201
    expect proposals().int_at("sets.0.top.0.piece_id") == 1

    correct(1, Wood { ..spruce(), cut_on: date("2026-03-01") })
    expect_lacking(["top"])
  })
}

// ## Cuts

test "a piece that an earlier build stored with a date before the year 1000 can be sawn" {
  with_server_on(Migrations.steps, [old_piece(misdated())], () => {
    for id in [1, saw_off(1, 209)] { expect wood_of(id) == Wood { ..misdated(), length: 209 } }
  })
}

test "a flaw from before pieces could be sawn is sawn like any other" {
  flaw: Sql = """
    insert into flaw (piece_id, shape)
    values (1, '\{"kind": "knot", "center": \{"x": 300, "y": 60}, "radius": 8}')
    """
  with_server_on(steps_before(:add_whole_flaw), [old_piece(spruce()), flaw], () => {
    expect flaws_on(saw_off(1, 200)) == [knot(at(98, 60), 8)]
  })
}

// An earlier build sawed this from 900 mm, so nothing says how long its cut left it.
test "a sawn crack doesn't grow when its piece is corrected to be longer, and sawn again" {
  flaw: Sql = """
    insert into flaw (piece_id, shape, whole) values (1,
      '\{"kind": "crack", "from": \{"x": 0, "y": 0}, "to": \{"x": 450, "y": 65}}',
      '\{"kind": "crack", "from": \{"x": 0, "y": 0}, "to": \{"x": 900, "y": 130}}')
    """
  with_server_on(steps_before(:add_sawn_length), [old_piece(maple(450, 130, 40)), flaw], () => {
    correct(1, maple(900, 65, 40))
    rest = saw_off(1, 178)
    expect flaws_on(rest) == [crack(at(0, 26), at(270, 65))]
    correct(rest, maple(720, 65, 40))
  })
}
