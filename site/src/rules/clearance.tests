import ./geometry { Point }
import ./sight { Kind }

const square = Shape([Point(10, 10), Point(20, 10), Point(20, 20), Point(10, 20)])
const wedge = Shape([Point(12, 4), Point(25, 17), Point(6, 22)])

type Small = Int where -5 <= it <= 35

fn distance_to(line: Line, point: Point) -> F64 {
  to_point = Line(line.from, point)
  angle = (to_point.azimuth() - line.azimuth()).to_radians()
  (along, aside) = (to_point.length() * angle.cos(), to_point.length() * angle.sin())
  (along - along.clamp(0.0, line.length())).hypot(aside)
}

// The distance from a shape to a line that doesn't touch it.
pub fn gap_between(shape: Shape, line: Line) -> F64 {
  var least = distance_to(line, shape.edges[0].from)
  for edge in shape.edges {
    for end in [line.from, line.to] { least = min(least, distance_to(edge, end)) }
    least = min(least, distance_to(line, edge.to))
  }

  least
}

test "exactly 3 ft will do, beside a wall, past its corner, or at either end of the line" {
  for (exact, closer) in [
    (Line(Point(0, 7), Point(999, 7)), Line(Point(0, 7), Point(999, 8))),
    (Line(Point(17, 4), Point(1217, 904)), Line(Point(17, 4), Point(1217, 905))),
    (Line(Point(15, -50), Point(15, 7)), Line(Point(15, -50), Point(15, 8))),
    (Line(Point(-50, -50), Point(7, 10)), Line(Point(-50, -50), Point(8, 8))),
  ] {
    expect passes_wide_of(square, exact) and passes_wide_of(square, Line(exact.to, exact.from))
    expect not passes_wide_of(square, closer)
    expect not passes_wide_of(square, Line(closer.to, closer.from))
  }
}

test "trees need room only in summer" {
  (kind, season) = (each(Kind.all), each(Season.all))
  obstacles = [Obstacle { name: "square", kind, shape: square }]
  for y in [8, 15] {
    expect leaves_room(obstacles, season, Line(Point(0, y), Point(40, y)))
      == (kind == :trees and season == :winter)
  }
}

test "a line passes wide exactly when it measures 3 ft off" (
  a: Small,
  b: Small,
  c: Small,
  d: Small,
) {
  line = Line(Point(a, b), Point(c, d))
  for shape in [square, wedge] {
    expect passes_wide_of(shape, line)
      == (shape.first_touch(line) is none and gap_between(shape, line) > 3.0 - 1e-9)
  }
}
