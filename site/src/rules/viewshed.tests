import random

// The even-odd rule, by which the browser fills the outline.
fn is_lit(outline: [Point], point: Point) -> Bool {
  var is_inside = false
  for i, from in outline {
    to = outline[(i + 1) % outline.size]
    if (from.y > point.y) == (to.y > point.y) { continue }
    if (Line(from, to).side_of(point) > 0) == (to.y > from.y) { is_inside = not is_inside }
  }

  is_inside
}

test "ground is lit just where it can be seen, give or take 10 feet" (
  seed: u16,
  conditions: Conditions,
) {
  var chance = random.new(seed)
  eye = farm.open_ground_near(Point(chance.below(1200), chance.below(800)))
  outline = seen_from(eye, conditions)
  for _ in 0..100 {
    point = Point(chance.below(1200), chance.below(800))
    shown = is_lit(outline, point)
    nearby =
      [point] + List.filled_by(21 * 21, i => Point(point.x + i % 21 - 10, point.y + i / 21 - 10))
    expect nearby.any(
      it => (sight.look(farm.obstacles, conditions, Line(eye, it)) == :clear) == shown
    )
  }
}
