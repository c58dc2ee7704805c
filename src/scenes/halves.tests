// The two halves of a plate point the same way, whether they're on one piece or on two.
import ../main { with_server }
import ../samples { at, knot, maple, spruce }
import ../wood { Flaw, Wood }
import ./helpers {
  board, clear_maples, correct, expect_halves_on, expect_lacking, expect_no_top_from, maker,
  post_flaw, proposals, record, record_maples, reserve, slanted_half,
}

with main

// ## On one piece

test "a board that only has room for two halves head to tail gives no top" {
  with_server(() => expect_no_top_from([record(board(400, 205))], record_maples()))
}

test "a board that only has room for two halves head to tail gives no back" {
  with_server(() => {
    _ = record(Wood { ..spruce(), width: 130 })
    for wood in [maple(400, 208, 20), clear_maples[1], clear_maples[2]] { _ = record(wood) }
    expect_lacking(["back"])
  })
}

test "a longer board gives two halves that point the same way" {
  with_server(() => {
    _ = (record(board(500, 205)), record_maples())
    reply = proposals()
    expect reply.int_at("sets.size") == 1 and reply.int_at("sets.0.top.0.placements.size") == 2
    are_as_drawn =
      [0, 1].map(i => reply.text_at("sets.0.top.0.placements.{i}.pose") is "as_drawn" | "flipped")
    expect are_as_drawn[0] == are_as_drawn[1]
  })
}

// ## On two pieces

// It's barely larger than half of a violin's top, so a knot near its side says which way that lies.
fn split_half() -> Wood { Wood { ..board(370, 112), split: "a" } }
fn knot_for_as_drawn() -> Flaw { knot(at(295, 108), 2) }
fn knot_for_end_for_end() -> Flaw { knot(at(75, 108), 2) }

test "a split pair whose halves only fit head to tail gives no top" {
  with_server(() => {
    pair = [
      record(split_half(), [knot_for_as_drawn()]),
      record(split_half(), [knot_for_end_for_end()]),
    ]
    expect_no_top_from(pair, record_maples())
  })
}

test "the first half of a pair turns to suit the second, until a knot stops it" {
  with_server(() => {
    (pair, maples) =
      ([record(split_half()), record(split_half(), [knot_for_end_for_end()])], record_maples())
    offered = proposals()
    expect offered.int_at("sets.size") == 1 and offered.int_at("sets.0.top.1.piece_id") == pair[1]
    expect offered.text_at("sets.0.top.0.placements.0.pose") is "end_for_end" | "rotated"
    expect offered.text_at("sets.0.top.1.placements.0.pose") == "end_for_end"

    path = "/reservations/{reserve(pair, maples).int_at("id")}"
    _ = post_flaw(pair[0], knot_for_as_drawn())
    shown = maker().get(path)
    for i in 0..4 { expect shown.json_at("parts.{i}.fits") == "{i > 0}" }
    for i in 0..2 {
      expect shown.json_at("parts.0.pieces.{i}.placements") == "[]"
    }
  })
}

test "two pieces whose grain angles differ by more than 90 give no top" {
  (length, width, angle, too_far, near) = each((200, 420, 85, -85, 80), (330, 330, -45, 46, 45))
  with_server(() => {
    maples = record_maples()
    pair = [angle, too_far].map(its_own => record(slanted_half(length, width, its_own)))
    expect_no_top_from(pair, maples)
    correct(pair[1], slanted_half(length, width, near))
    expect_halves_on(:top, pair)
    expect reserve(pair, maples).status() == 201
  })
}
