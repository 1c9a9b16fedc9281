const square = Shape([Point(10, 10), Point(20, 10), Point(20, 20), Point(10, 20)])
const wedge = Shape([Point(12, 4), Point(25, 17), Point(6, 22)])

type Small = Int where 0 <= it <= 30

fn strike(from: Point, to: Point) -> Point? {
  line = Line(from, to)
  line.at(try square.first_touch(line))
}

test "a line strikes the side that faces its start" {
  expect strike(Point(0, 15), Point(40, 15)) == Point(10, 15)
  expect strike(Point(40, 15), Point(0, 15)) == Point(20, 15)
}

test "a line that passes by or stops short strikes nothing" {
  expect strike(Point(0, 9), Point(40, 9)) is none
  expect strike(Point(0, 15), Point(9, 15)) is none
  expect strike(Point(0, 19), Point(19, 0)) is none
}

test "grazing a corner or a wall is a strike" {
  expect strike(Point(0, 20), Point(20, 0)) == Point(10, 10)
  expect strike(Point(0, 10), Point(40, 10)) == Point(10, 10)
}

test "a line that starts inside strikes at once, even if it has no length" {
  expect strike(Point(15, 15), Point(40, 15)) == Point(15, 15)
  expect strike(Point(15, 15), Point(15, 15)) == Point(15, 15)
  expect strike(Point(5, 5), Point(5, 5)) is none
}

// The textbook test of whether two segments meet, which does no clipping.
fn segments_meet(a: Line, b: Line) -> Bool {
  a.side_of(b.from) * a.side_of(b.to) <= 0
    and b.side_of(a.from) * b.side_of(a.to) <= 0
    and max(a.from.x, a.to.x) >= min(b.from.x, b.to.x)
    and max(b.from.x, b.to.x) >= min(a.from.x, a.to.x)
    and max(a.from.y, a.to.y) >= min(b.from.y, b.to.y)
    and max(b.from.y, b.to.y) >= min(a.from.y, a.to.y)
}

test "clipping agrees with crossing the edges one by one" (a: Small, b: Small, c: Small, d: Small) {
  line = Line(Point(a, b), Point(c, d))
  for shape in [square, wedge] {
    is_touched = shape.has(line.from) or shape.edges.any(edge => segments_meet(edge, line))
    expect (shape.first_touch(line) is not none) == is_touched
  }
}
