// Turns an outline so that it runs along a piece's grain.
import json { Json }
import ./geometry { Point }
import ./pattern { Corner }
import ./wood { Angle }

// Which way a template points along the grain.
pub type Way = forward | backward

// The four ways in which a template can lie along the grain. A flaw goes right through the wood, so
// a blank that's sawn as a mirror image only has to be turned over.
pub table Pose | x_sign: Sign | y_sign: Sign | way: Way {
  as_drawn     | 1            | 1            | :forward
  flipped      | 1            | -1           | :forward
  end_for_end  | -1           | 1            | :backward
  rotated      | -1           | -1           | :backward
}

pub Pose is Json

pub type Sign = Int where it == 1 or it == -1

// Cosines and sines are whole numbers of 1 / unit, so that the claims can be exact.
const unit = 65_536

type Ratio = Int where -unit <= it <= unit
data Direction { cos: Ratio, sin: Ratio }

fn ratio(value: F64) -> Ratio { (value * F64(unit)).round().to_int_clamped(-unit, unit) }

const directions: List<Direction> = List.filled_by(181, i => {
  radians = F64(i - 90).to_radians()
  Direction { cos: ratio(radians.cos()), sin: ratio(radians.sin()) }
})

// True if `(x, y)` is the nearest whole millimetre to the point that's `corner.x` along the grain
// and `corner.y` across it, from the origin.
pub spec fn is_turned(corner: Point, angle: Angle, pose: Pose, x: Int, y: Int) -> Bool {
  Direction { cos, sin } = directions[angle + 90]
  (along, across) = (pose.x_sign * corner.x, pose.y_sign * corner.y)
  (x * unit - (along * cos - across * sin)).abs() <= unit / 2
    and (y * unit - (along * sin + across * cos)).abs() <= unit / 2
}

pub fn turn(corner: Corner, angle: Angle, pose: Pose) -> Point {
  claim is_turned(corner, angle, pose, result.x, result.y)

  Direction { cos, sin } = directions[angle + 90]
  (along, across) = (pose.x_sign * corner.x, pose.y_sign * corner.y)
  Point {
    x: (along * cos - across * sin + unit / 2).floor_div(unit),
    y: (along * sin + across * cos + unit / 2).floor_div(unit),
  }
}
