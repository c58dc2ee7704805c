// Which two pieces are a split pair.
import random
import ../main { with_server }
import ../samples { maple, spruce }
import ../wood { Grain, Label, Wood }
import ./helpers {
  attic_lengths, board, clear_maples, correct, expect_halves_on, expect_lacking, expect_no_top_from,
  maker, offered_ids, only_placements, proposals, record, record_maples, reserve, saw_off, wedge,
  wood_of,
}

with main

test "a split pair may be two wedges, or a wedge and a flat piece" {
  with_server(() => {
    (maples, half) = (record_maples(), Wood { ..wedge(420, 125, 22, 7), split: "a" })
    pair = [record(half), record(half)]
    for second in [half, Wood { ..half, thin_edge: none }] {
      correct(pair[1], second)
      placements = only_placements(:top, 0) + only_placements(:top, 1)
      expect placements.map(placement => placement.layers) == [1, 1]
      expect (placements[0].pose, placements[1].pose) is (:as_drawn, :as_drawn)
        | (:end_for_end, :end_for_end)
    }

    correct(pair[1], Wood { ..half, thin_edge: 4 })
    expect_no_top_from(pair, maples)
  })
}

test "a maker may reserve a pair that doesn't look alike, though it isn't offered" {
  with_server(() => {
    (maples, first) = (record_maples(), record(board(860, 130)))
    second = saw_off(first, 429)
    correct(second, Wood { ..board(429, 130), grain: Grain { ..spruce().grain, flame: 2 } })
    expect_lacking(["top"])

    reserved = reserve([first, second], maples)
    expect reserved.status() == 201
    shown = maker().get("/reservations/{reserved.int_at("id")}")
    for i in 0..4 { expect shown.json_at("parts.{i}.fits") == "true" }
  })
}

// ## Lengths of one piece

test "a board that's sawn between its halves still gives a top, unless a label or a tree differs" {
  with_server(() => {
    (maples, id, half) = (record_maples(), record(board(860, 130)), board(429, 130))
    pair = [id, saw_off(id, 429)]
    expect_halves_on(:top, pair)
    for i, length in pair {
      expect proposals().json_at("sets.0.top.{i}.could_serve") == `{"pattern":"viola","part":"top"}`
      expect wood_of(length) == half
    }

    reserved = reserve(pair, maples)
    expect reserved.status() == 201
    path = "/reservations/{reserved.int_at("id")}"
    for i in 0..4 { expect maker().get(path).json_at("parts.{i}.fits") == "true" }
    expect maker().delete(path).status() == 204

    correct(id, Wood { ..half, split: "a" })
    expect_no_top_from(pair, maples)
    correct(id, half)
    expect_halves_on(:top, pair)
    correct(id, Wood { ..half, tree: "Paneveggio 8" })
    expect_no_top_from(pair, maples)
  })
}

test "a board that's sawn between its halves still gives a back" {
  with_server(() => {
    for wood in [clear_maples[1], clear_maples[2], Wood { ..spruce(), width: 130 }] {
      _ = record(wood)
    }

    id = record(maple(860, 130, 20))
    expect_halves_on(:back, [id, saw_off(id, 429)])
  })
}

test "the first and the last of ten lengths are a pair" {
  with_server(() => {
    (_, first) = (record_maples(), record(board(2476, 130)))
    var last = saw_off(first, 429)
    for _ in 0..8 { last = saw_off(last, 200) }
    expect attic_lengths()[3..] == [429] + List.filled(8, 200) + [429]
    expect_halves_on(:top, [first, last])
  })
}

test "lengths of two pieces aren't a pair" {
  with_server(() => {
    (maples, ids) = (record_maples(), [record(board(631, 130)), record(board(631, 130))])
    for id in ids { _ = saw_off(id, 429) }
    expect_no_top_from(ids, maples)
  })
}

// ## Against a plain model

// A length that's large enough for one half of a top, and the recorded piece that it came from.
data Sawn { id: Int, board: Int, wood: Wood }

fn Sawn.pairs_with(self, other: Sawn) -> Bool {
  @id != other.id
    and (@wood.tree, @wood.split) == (other.wood.tree, other.wood.split)
    and (@wood.split is not none or @board == other.board)
}

// Saws a board into three halves and two offcuts, with the cuts in any order, and returns the
// halves.
fn saw_into_halves(edit rng: random.Rng, split: Label?) -> List<Sawn> {
  var lengths = [429, 429, 429, 100, 100]
  rng.shuffle(edit lengths)
  starts = List.filled_by(5, i => lengths[..i].sum() + 2 * i)
  first = record(Wood { ..board(lengths.sum() + 8, 130), split })

  var ids = Map.of_pairs([(0, first)]), cuts = copy starts[1..]
  rng.shuffle(edit cuts)
  for cut in cuts {
    start = ids.keys().filter(start => start < cut).max() else panic("the first starts at 0")
    ids[cut] = saw_off(ids[start], cut - 2 - start)
  }

  ids.values()
    .map(id => Sawn { id, board: first, wood: wood_of(id) })
    .filter(length => length.wood.length == 429)
}

fn expect_just_the_pairs(halves: [Sawn], maples: [Int]) {
  var pairs = List<List<Int>>()
  for i, b in halves {
    for a in halves[..i] {
      reply = reserve([a.id, b.id], maples)
      expect reply.status() == if a.pairs_with(b) { 201 } else { 409 }
      if not a.pairs_with(b) { continue }

      pairs.push([a.id, b.id].sorted())
      expect maker().delete("/reservations/{reply.int_at("id")}").status() == 204
    }
  }

  if pairs.is_empty() {
    expect_lacking(["top"])
  } else {
    offered = proposals()
    expect pairs.has(offered_ids(offered, :top))
    expect offered.text_at("sets.0.top.0.could_serve.pattern") == "viola"
  }
}

test "however boards are sawn, relabelled and removed, the pairs are those of one split or board" {
  var rng = random.new(each(1, 2, 3))
  with_server(() => {
    maples = record_maples()
    var halves = saw_into_halves(edit rng, none) + saw_into_halves(edit rng, "a")
    while halves.size > 1 {
      expect_just_the_pairs(halves, maples)
      i = rng.below(halves.size)
      if rng.below(3) == 0 {
        expect maker().delete("/pieces/{halves.remove(i).id}").status() == 204
      } else {
        edit half = halves[i]
        half.wood.split = if half.wood.split is none and rng.below(2) == 0 { "a" } else { none }
        half.wood.tree = if rng.below(4) == 0 { "other" } else { spruce().tree }
        correct(half.id, half.wood)
      }
    }
  })
}
