// Tamarack Road. The map draws the same curves that the search keeps off.
import ./geometry { Point }

pub const paving_width = 24

// A cubic Bézier curve, which is pulled toward `first` and then `second`.
pub data Curve { from: Point, first: Point, second: Point, to: Point }

pub const center_line = [
  Curve {
    from: Point(-10, 708),
    first: Point(200, 728),
    second: Point(420, 750),
    to: Point(600, 750),
  },
  Curve {
    from: Point(600, 750),
    first: Point(780, 750),
    second: Point(1000, 735),
    to: Point(1210, 716),
  },
]

// A step along a curve is at most 0.63 ft, so measuring to the nearest step adds less than `slack`
// to a squared distance. Allowing for that takes in under a tenth of an inch of the verge.
const steps = 1000
const slack = 0.11

// The paving's very edge counts as paved.
pub fn is_paved(point: Point) -> Bool {
  half_width = F64(paving_width) / 2.0
  for curve in center_line {
    for step in 0..=steps {
      along = F64(step) / F64(steps)
      east = blend(curve.from.x, curve.first.x, curve.second.x, curve.to.x, along) - F64(point.x)
      south = blend(curve.from.y, curve.first.y, curve.second.y, curve.to.y, along) - F64(point.y)
      if east * east + south * south <= half_width * half_width + slack { return true }
    }
  }

  false
}

// One coordinate of a curve, as `along` goes from 0 to 1.
fn blend(from: Int, first: Int, second: Int, to: Int, along: F64) -> F64 {
  rest = 1.0 - along
  rest * rest * (rest * F64(from) + 3.0 * along * F64(first))
    + along * along * (3.0 * rest * F64(second) + along * F64(to))
}

test "the paving reaches 12 ft each way, and leaves out the verge and the farm lane" {
  for y in 700..=780 { expect is_paved(Point(600, y)) == (738 <= y <= 762) }
  expect not is_paved(Point(567, 715)) and not is_paved(Point(590, 570))
}
