import ./clearance { gap_between }
import ./sight { Range, Season }

// The smaller angle between the two legs at each station, in degrees.
fn angles_of(drawn: Survey) -> List<F64> {
  azimuths = drawn.legs.map(leg => leg.shot.line.azimuth())
  List.filled_by(azimuths.size, i => {
    ((azimuths[(i + 1) % azimuths.size] - azimuths[i]).abs() - 180.0).abs()
  })
}

// Every plan that a test asks for is measured here, by trigonometry that the search doesn't use.
fn suggested(season: Season, range: Range) -> Survey {
  found = fewest_setups(Conditions { season, range }) else panic("no plan was found")
  expect found.conditions == Conditions { season, range }
  drawn = Survey(found.stations, found.conditions)
  expect drawn.is_complete()
  for station in drawn.stations { expect not road.is_paved(station.at) }
  for angle in angles_of(drawn) { expect angle >= 20.0 }
  for shot in drawn.legs.map(it => it.shot) + drawn.corners.filter_map(it => it.shot) {
    for obstacle in farm.obstacles.filter(it => it.kind != :trees or season == :summer) {
      expect gap_between(obstacle.shape, shot.line) > 3.0 - 1e-9
    }
  }

  drawn
}

fn setups(season: Season, range: Range) -> Int { suggested(season, range).stations.size }

// An exhaustive search of a finer grid, made apart from this program, did no better than these.
test "the search finds the known small plans" {
  expect (setups(:winter, 400), setups(:summer, 400)) == (4, 5)
  expect (setups(:winter, 500), setups(:summer, 500)) == (3, 4)
  expect setups(:summer, 800) == 3
}

test "there's a plan at every stop of the slider, and winter never needs more than summer" {
  set_time_limit(240s)
  for range in sight.min_range..=sight.max_range by 10 {
    expect setups(:winter, range) <= setups(:summer, range)
  }
}

test "at 400 ft, no suggested shot to corner 1 passes 10 inches from the hay barn" {
  shot = suggested(each(Season.all), 400).corners[0].shot else panic("the plan has stations")
  expect shot.is_clear() and shot.line.from != Point(320, 400)
}

test "the summer plans at 600 and 650 ft don't double back" {
  drawn = suggested(:summer, each(600, 650))
  expect drawn.stations.size <= 4
  for angle in angles_of(drawn) { expect angle >= 20.0 }
}

test "an angle is wide from 20° up to going straight on, whichever way it faces or turns" {
  station = Point(600, 400)
  for facing in 0..360 by 7 {
    for angle in [0.0, 10.0, 19.9, 20.1, 90.0, 160.1, 180.0] {
      back = station.toward(F64(facing), 1000.0)
      ahead = station.toward(F64(facing) + angle, 2000.0)
      expect is_wide_angle(back, station, ahead) == (angle >= 20.0)
      expect is_wide_angle(ahead, station, back) == (angle >= 20.0)
    }
  }
}

test "the winter plan at 450 ft has no station on Tamarack Road" {
  expect not suggested(:winter, 450).stations.map(it => it.at).has(Point(600, 760))
}
