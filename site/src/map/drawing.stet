// Turns footprints into things to draw.
import random
import ../rules/geometry { Line, Point }
import ../rules/shape { Shape }
import ../rules/sight { Obstacle }

pub data Tree { at: Point, radius: Int }

// A control point's symbol. It fits inside a station's ring.
pub const triangle: Text = "0,-22 19,11 -19,11"

// The `points` of an SVG polygon.
pub fn outline(points: [Point]) -> Text { points.map(it => "{it.x},{it.y}").join(" ") }

// The half of a rectangular roof that faces away from the light.
pub fn shaded_slope(roof: Shape) -> List<Point>? {
  [_, east, south, west] = roof.edges else return none
  [east.middle(), south.from, south.to, west.middle()]
}

// Trees to fill a stand. They're only decoration, so each stays inside the footprint that blocks.
pub fn trees_in(stand: Obstacle) -> List<Tree> {
  if stand.shape.edges is [north, _, south, _] { return rows_between(north, south) }

  var trees = List<Tree>(), chance = random.new(7)
  vertices = stand.shape.vertices()
  for radius in [28, 21, 17, 13, 10] {
    for attempt in 0..300 {
      at = if attempt == 0 { middle_of(vertices) } else { point_among(vertices, edit chance) }
      has_room = trees.all(it => Line(it.at, at).feet() * 4 > (it.radius + radius) * 3)
      if has_room and fits(stand.shape, at, radius) { trees.push(Tree { at, radius }) }
    }
  }

  trees.reversed()
}

fn rows_between(north: Line, south: Line) -> List<Tree> {
  var trees = List<Tree>()
  for column in 0..6 {
    row = Line(along(north, column, 6), along(south, 5 - column, 6))
    for place in 0..4 { trees.push(Tree { at: along(row, place, 4), radius: 14 }) }
  }

  trees
}

// The middle of one of a line's equal parts.
fn along(line: Line, index: Int, count: Int) -> Point {
  line.at(geometry.Fraction { part: 2 * index + 1, whole: 2 * count })
}

fn middle_of(points: [Point]) -> Point {
  Point(points.sum(it => it.x) / points.size, points.sum(it => it.y) / points.size)
}

fn point_among(points: [Point], edit chance: random.Rng) -> Point {
  (a, b) = (points[chance.below(points.size)], points[chance.below(points.size)])
  along(Line(along(Line(a, b), chance.below(50), 50), middle_of(points)), chance.below(25), 50)
}

fn fits(shape: Shape, at: Point, radius: Int) -> Bool {
  shape.edges.all(edge => F64(edge.side_of(at)) >= F64(radius) * edge.length())
}
