import ./samples { at }

// The claims take the table of directions on trust, so this tries all of it.
test "each direction has its angle, and a length of one" {
  for angle in -90..=90 {
    (cos, sin) = (F64(directions[angle + 90].cos), F64(directions[angle + 90].sin))
    expect (sin.atan2(cos).to_degrees() - F64(angle)).abs() < 0.001
    expect ((cos * cos + sin * sin).sqrt() - F64(unit)).abs() < 1.0
  }
}

test "a positive angle turns the length toward the width" {
  expect turn(at(100, 0), 30, :as_drawn) == at(87, 50)
  expect turn(at(100, 10), 90, :as_drawn) == at(-10, 100)
  expect turn(at(100, 10), -90, :as_drawn) == at(10, -100)
}

test "each pose mirrors the outline its own way" {
  expect Pose.all.map(pose => turn(at(7, 2), 0, pose))
    == [at(7, 2), at(7, -2), at(-7, 2), at(-7, -2)]
}
