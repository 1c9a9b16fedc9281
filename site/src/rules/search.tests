import ./sight { Range, Season }

fn setups(season: Season, range: Range) -> Int {
  found = fewest_setups(Conditions { season, range }) else panic("no plan was found")
  expect found.conditions == Conditions { season, range }
  found.stations.size
}

// An exhaustive search of a finer grid, made apart from this program, did no better than these.
test "the search finds the known small plans" {
  expect (setups(:winter, 400), setups(:summer, 400)) == (4, 5)
  expect (setups(:winter, 500), setups(:summer, 500)) == (3, 4)
  expect setups(:summer, 800) == 3
}

test "there's a plan at every stop of the slider, and winter never needs more than summer" {
  set_time_limit(240s)
  for range in sight.min_range..=sight.max_range by 10 {
    expect setups(:winter, range) <= setups(:summer, range)
  }
}
