import ../rules/clearance { gap_between }
import ../rules/geometry { Point }

fn pins_at(points: [Point]) -> List<Station> {
  List.filled_by(points.size, letter => Station { letter, at: points[letter], is_pinned: true })
}

test "each pin that's in the way is named, but trees only in summer" {
  pins = pins_at([Point(275, 565), Point(410, 320), Point(683, 447)])
  shed = "station C is within 3 ft of the machine shed"
  expect why_no_plan(pins, :winter) == "There’s no winter plan, because {shed}."
  expect why_no_plan(pins, :summer)
    == "There’s no summer plan, because station A is in the orchard and {shed}."
  expect why_no_plan(pins[..2], :winter) == "The search found no winter plan."
}

test "round the orchard's corner, a pin is named just when it's under 3 ft off" {
  orchard = farm.obstacles[9].shape
  corner = orchard.edges[0].from
  for x in corner.x - 5..=corner.x + 9 {
    for y in corner.y - 5..=corner.y + 9 {
      at = Point(x, y)
      expect why_no_plan(pins_at([at]), :summer).contains("orchard")
        == (orchard.has(at) or gap_between(orchard, Line(at, at)) < 3.0 - 1e-9)
    }
  }
}
