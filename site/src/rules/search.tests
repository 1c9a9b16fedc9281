import ./sight { Range, Season }

fn distance_to(line: Line, point: Point) -> F64 {
  to_point = Line(line.from, point)
  angle = (to_point.azimuth() - line.azimuth()).to_radians()
  (along, aside) = (to_point.length() * angle.cos(), to_point.length() * angle.sin())
  (along - along.clamp(0.0, line.length())).hypot(aside)
}

// The least gap between a clear line and anything that blocks.
fn least_gap(line: Line, season: Season) -> F64 {
  edges = farm.obstacles
    .filter(it => it.kind != :trees or season == :summer)
    .flat_map(it => it.shape.edges)
  var least = F64(farm.width)
  for edge in edges {
    for end in [line.from, line.to] { least = min(least, distance_to(edge, end)) }
    least = min(least, distance_to(line, edge.from))
  }

  least
}

// Every plan that a test asks for is measured here, by trigonometry that the search doesn't use.
fn suggested(season: Season, range: Range) -> Survey {
  found = fewest_setups(Conditions { season, range }) else panic("no plan was found")
  expect found.conditions == Conditions { season, range }
  drawn = Survey(found.stations, found.conditions)
  expect drawn.is_complete()
  for shot in drawn.legs.map(it => it.shot) + drawn.corners.filter_map(it => it.shot) {
    expect least_gap(shot.line, season) > 3.0 - 1e-9
  }

  drawn
}

fn setups(season: Season, range: Range) -> Int { suggested(season, range).stations.size }

// An exhaustive search of a finer grid, made apart from this program, did no better than these.
test "the search finds the known small plans" {
  expect (setups(:winter, 400), setups(:summer, 400)) == (4, 5)
  expect (setups(:winter, 500), setups(:summer, 500)) == (3, 4)
  expect setups(:summer, 800) == 3
}

test "there's a plan at every stop of the slider, and winter never needs more than summer" {
  set_time_limit(240s)
  for range in sight.min_range..=sight.max_range by 10 {
    expect setups(:winter, range) <= setups(:summer, range)
  }
}

test "at 400 ft, no suggested shot to corner 1 passes 10 inches from the hay barn" {
  shot = suggested(each(Season.all), 400).corners[0].shot else panic("the plan has stations")
  expect shot.is_clear() and shot.line.from != Point(320, 400)
}
