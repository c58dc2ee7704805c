import random
import ./layout { lay_out }
import ./samples { at, block, crack, draw_flaw, gap, knot, maple }

fn lengths(length: Length, x: Int) -> (Int, Int)? {
  saw(maple(length, 130, 40), x)
    .map(((kept, rest)) => (Int(kept.wood.length), Int(rest.wood.length)))
}

test "a cut takes 2 mm, and has to leave 1 mm on each side" {
  expect lengths(900, 420) == (420, 478)
  expect lengths(420, 1) == (1, 417) and lengths(420, 417) == (417, 1)
  expect lengths(4, 1) == (1, 1) and lengths(3, 1) is none
  expect lengths(420, each(Int.min_value(), -1, 0, 418, 419, 420, 3001, Int.max_value())) is none
}

// Returns what each length has of the flaw, once 900 mm of wood is sawn at 420.
fn shares(flaw: Flaw) -> List<Flaw?> {
  (kept, rest) = saw(maple(900, 130, 40), 420) else panic("it's long enough")
  [kept, rest].map(length => trim(length.measure(flaw), length.wood.length))
}

test shares {
  // These are on one side of the cut.
  knot(at(100, 60), 8)              => [knot(at(100, 60), 8), none]
  knot(at(413, 60), 8)              => [knot(at(413, 60), 8), none]
  knot(at(429, 60), 8)              => [none, knot(at(7, 60), 8)]
  crack(at(420, 0), at(420, 130))   => [crack(at(420, 0), at(420, 130)), none]
  crack(at(900, 104), at(422, 100)) => [none, crack(at(478, 104), at(0, 100))]

  // These reach into it, or lie in it.
  crack(at(400, 50), at(421, 50))   => [crack(at(400, 50), at(420, 50)), none]
  crack(at(421, 0), at(421, 130))   => [none, none]

  // These reach both lengths.
  knot(at(414, 60), 8)              => [knot(at(414, 60), 8), knot(at(0, 60), 5)]
  knot(at(435, 60), 20)             => [knot(at(420, 60), 15), knot(at(13, 60), 20)]
  knot(at(421, 60), 1)              => [knot(at(420, 60), 1), knot(at(0, 60), 1)]
  knot(at(421, 0), 500)             => [knot(at(420, 0), 500), knot(at(0, 0), 500)]
  crack(at(400, 50), at(422, 50))   => [crack(at(400, 50), at(420, 50)), crack(at(0, 50), at(0, 50))]
  crack(at(500, 80), at(400, 50))   => [crack(at(420, 56), at(400, 50)), crack(at(78, 80), at(0, 57))]
  crack(at(419, 0), at(423, 120))   => [crack(at(419, 0), at(420, 30)), crack(at(0, 90), at(1, 120))]
}

// Each outline is put back where it was in the billet, and measured against the flaw itself.
test "no outline on either length touches a flaw that the billet had" (seed: u64) {
  var rng = random.new(seed)
  for _ in 0..20 {
    wood = maple(60, 40, 10)
    flaw = draw_flaw(edit rng, wood)
    (kept, rest) = saw(wood, 1 + rng.below(57)) else panic("it's long enough")
    for (start, length) in [(0, kept), (60 - rest.wood.length, rest)] {
      flaws = [flaw].filter_map(whole => trim(length.measure(whole), length.wood.length))
      expect flaws.all(left => left.is_on(length.wood))

      part = block(1 + rng.below(length.wood.length), 1 + rng.below(20), 10)
      for placement in lay_out(length.wood, flaws, part) else [] {
        outline = placement.outline.map(corner => at(corner.x + start, corner.y))
        match flaw {
          :knot(Knot { center, radius }) => {
            expect gap(outline, center, center) > F64(radius + 3 * flaws.size)
          }
          :crack(Crack { from, to }) => { expect gap(outline, from, to) > 0.0 }
        }
      }
    }
  }
}
