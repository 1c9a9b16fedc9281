fn wall(name: Str, kind: Kind, x: Int) -> Obstacle {
  Obstacle {
    name,
    kind,
    shape: Shape([Point(x, 0), Point(x + 10, 0), Point(x + 10, 99), Point(x, 99)]),
  }
}

// They aren't listed from west to east, so the first in the list isn't the first to be struck.
const walls = [wall("barn", :building, 200), wall("oaks", :trees, 100), wall("holly", :hedge, 300)]

fn describe(season: Season, from: Point, to: Point) -> Text {
  line = Line(from, to)
  match look(walls, Conditions { season, range: 500 }, line) {
    :clear => "clear"
    :too_far => "too far"
    :blocked(strike) => "{walls[strike.obstacle].name} at {line.at(strike.share).x}"
  }
}

test "trees block a line only in summer" {
  expect describe(:winter, Point(0, 50), Point(150, 50)) == "clear"
  expect describe(:summer, Point(0, 50), Point(150, 50)) == "oaks at 100"
}

test "the strike is on the nearest thing that blocks" {
  expect describe(:summer, Point(0, 50), Point(400, 50)) == "oaks at 100"
  expect describe(:winter, Point(0, 50), Point(400, 50)) == "barn at 200"
  expect describe(:winter, Point(400, 50), Point(0, 50)) == "holly at 310"
}

test "a line of exactly the range is clear, and the least bit more isn't" {
  expect describe(:winter, Point(0, 200), Point(300, 600)) == "clear"
  expect describe(:winter, Point(0, 200), Point(500, 201)) == "too far"
}

test "a line that's too long still shows its strike" {
  expect describe(:winter, Point(0, 50), Point(900, 50)) == "barn at 200"
}
