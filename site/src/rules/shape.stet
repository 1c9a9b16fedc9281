// Convex footprints, and the exact place where a line first touches one.
import ./geometry { Fraction, Line, Point, is_no_later }

// The ground that's on or to the right of every edge.
pub data Shape { edges: List<Line> }

// The vertices go clockwise round a convex outline.
pub fn Shape.new(vertices: [Point]) -> Shape {
  claim result.edges.size == vertices.size
  claim every i, edge in result.edges {
    edge.from == vertices[i] and edge.to == vertices[if i + 1 == vertices.size { 0 } else { i + 1 }]
  }

  Shape {
    edges: List.filled_by(vertices.size, i => Line(vertices[i], vertices[(i + 1) % vertices.size])),
  }
}

pub fn Shape.vertices(self) -> List<Point> {
  claim result.size == @edges.size and every i, edge in @edges { result[i] == edge.from }

  @edges.map(edge => edge.from)
}

pub fn Shape.has(self, point: Point) -> Bool {
  claim result == covers(self, point)

  @edges.all(edge => edge.side_of(point) >= 0)
}

// Whether the point at this share of the line is on or to the right of the edge. Its coordinates
// are multiplied by `share.whole` to keep them whole.
pub spec fn is_inside_edge(edge: Line, line: Line, share: Fraction) -> Bool {
  x = (line.from.x - edge.from.x) * share.whole + (line.to.x - line.from.x) * share.part
  y = (line.from.y - edge.from.y) * share.whole + (line.to.y - line.from.y) * share.part
  (edge.to.x - edge.from.x) * y - (edge.to.y - edge.from.y) * x >= 0
}

pub spec fn touches(shape: Shape, line: Line, share: Fraction) -> Bool {
  every edge in shape.edges { is_inside_edge(edge, line, share) }
}

// The ground that a shape covers is the ground on which it stops a line.
pub spec fn covers(shape: Shape, point: Point) -> Bool {
  touches(shape, Line(point, point), Fraction { part: 0, whole: 1 })
}

// A part of a line, which is empty if it ends before it starts.
data Stretch { start: Fraction, end: Fraction }

spec fn is_within(stretch: Stretch, share: Fraction) -> Bool {
  is_no_later(stretch.start, share) and is_no_later(share, stretch.end)
}

// Cuts away the part of the stretch that's outside the edge. It's none if the whole line is.
fn clip(stretch: Stretch, line: Line, edge: Line) -> Stretch? {
  claim every share: Fraction {
    (result is some(rest) and is_within(rest, share))
      == (is_within(stretch, share) and is_inside_edge(edge, line, share))
  }

  (near, far) = (edge.side_of(line.from), edge.side_of(line.to))
  if near < 0 and far < 0 { return none }
  if near >= 0 and far >= 0 { return stretch }

  crossing = Fraction { part: near.abs(), whole: near.abs() + far.abs() }
  if near < 0 and stretch.start.is_at_most(crossing) {
    return Stretch { ..stretch, start: crossing }
  }

  if far < 0 and crossing.is_at_most(stretch.end) { return Stretch { ..stretch, end: crossing } }
  stretch
}

// How far along the line it first touches the shape, if it ever does. Grazing counts.
pub fn Shape.first_touch(self, line: Line) -> Fraction? {
  claim if result is some(first) { touches(self, line, first) }
  claim every share: Fraction {
    if touches(self, line, share) { result is some(first) and is_no_later(first, share) }
  }

  var inside = Stretch {
    start: Fraction { part: 0, whole: 1 },
    end: Fraction { part: 1, whole: 1 },
  }

  for done, edge in @edges {
    invariant every share: Fraction {
      is_within(inside, share) == every i in 0..done { is_inside_edge(@edges[i], line, share) }
    }

    inside = try clip(inside, line, edge)
  }

  if inside.start.is_at_most(inside.end) { inside.start } else { none }
}
