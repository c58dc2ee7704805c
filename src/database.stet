// The tables.
import sql
import server/db
import server/db_rules
import server/idempotency_sql

const stock_patterns: Sql = embed "stock_patterns.sql"

pub type Migrations {}

// At startup the server runs any of these that it hasn't run before. To change a table, add a step
// at the end, and never edit one that has run.
pub Migrations is db.Schema {
  steps = [
    db.app_id("4ca0c689ce4a5068"),
    idempotency_sql.create_table,
    db.step(
      "create_account",
      """
        create table account (
          id bigserial primary key,
          name text not null,
          role text not null,
          token_hash bytea unique);
        insert into account (name, role) values ('admin', 'maker')
        """,
    ),
    db.step(
      "create_piece",
      """
        create table piece (
          id bigserial primary key,
          shelf text not null,
          species text not null,
          tree text not null,
          split text,
          cut_on date not null,
          length integer not null,
          width integer not null,
          thickness integer not null,
          angle integer not null,
          lines_per_cm integer not null,
          flame integer not null)
        """,
    ),
    db.step(
      "create_flaw",
      """
        create table flaw (
          id bigserial primary key,
          piece_id bigint not null references piece on delete cascade,
          shape jsonb not null);
        create index flaw_by_piece on flaw (piece_id, id)
        """,
    ),
    db_rules.always(
      "flaws_per_piece",
      "piece",
      "(select count(*) from flaw where piece_id = piece.id) <= 100",
      message: "A piece can have at most 100 flaws.",
    ),
    db.step(
      "create_pattern",
      """
        create table pattern (
          id bigserial primary key,
          name text not null unique,
          parts jsonb not null)
        """,
    ),
    db.step("add_stock_patterns", stock_patterns),
    db.step(
      "create_reservation",
      """
        create table reservation (
          id bigserial primary key,
          name text not null,
          pattern_id bigint not null references pattern);
        create index reservation_by_pattern on reservation (pattern_id);
        create table reserved_piece (
          piece_id bigint primary key references piece,
          reservation_id bigint not null references reservation on delete cascade,
          part text not null);
        create index reserved_piece_by_reservation on reserved_piece (reservation_id)
        """,
    ),
    db.step("index_splits", "create index piece_by_split on piece (tree, split)"),
    // A proposal tries every pair in a split.
    db_rules.always(
      "pieces_per_split",
      "piece",
      """
        (select count(*) from piece sibling
          where sibling.tree = piece.tree and sibling.split = piece.split) <= 8
        """,
      message: "At most 8 pieces can come from one split.",
    ),
    // The admin's one token is ADMIN_TOKEN.
    db.step(
      "store_no_admin_token",
      """
        update account set token_hash = null where id = 1;
        alter table account add constraint no_admin_token check (id <> 1 or token_hash is null)
        """,
    ),
    // The stock patterns are known by their ids, since a maker may have reused one's name.
    db.step(
      "taper_stock_plates",
      """
        update pattern
        set parts = jsonb_set(
          jsonb_set(parts, array['top', 'edge_thickness'], to_jsonb(stock.edge)),
          array['back', 'edge_thickness'], to_jsonb(stock.edge))
        from (values (1, 7), (2, 8), (3, 12)) stock (id, edge)
        where pattern.id = stock.id
        """,
    ),
    db.step(
      "add_thin_edge",
      """
        alter table piece add column thin_edge integer
          constraint thin_edge_is_thinner check (thin_edge between 0 and thickness)
        """,
    ),
    db.step("add_whole_flaw", "alter table flaw add column whole jsonb"),
    db.step(
      "add_sawn_length",
      """
        alter table piece add column sawn_length integer
          constraint no_longer_than_sawn check (length <= sawn_length)
        """,
    ),
    // It isn't a foreign key, since lengths are still a pair once the one with that id is removed.
    db.step("add_sawn_from", "alter table piece add column sawn_from bigint"),
  ]
}
