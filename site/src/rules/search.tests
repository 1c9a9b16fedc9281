import random
import ./clearance { gap_between, leaves_room }
import ./plan { Station }
import ./road
import ./scatter { scattered_plan }
import ./sight { Conditions, Range }
import ./survey { Survey }

// The smaller angle between the two legs at each station, in degrees.
fn angles_of(drawn: Survey) -> List<F64> {
  azimuths = drawn.legs.map(leg => leg.shot.line.azimuth())
  List.filled_by(azimuths.size, i => {
    ((azimuths[(i + 1) % azimuths.size] - azimuths[i]).abs() - 180.0).abs()
  })
}

// Every plan that a test asks for is measured here, by trigonometry that the search doesn't use.
fn suggested(
  season: Season,
  range: Range,
  pins: [Station] = [],
  stays_on_parcel: Bool = false,
) -> Survey {
  found =
    fewest_setups(Terms { pins, range, stays_on_parcel }, season) else panic("no plan was found")
  expect found.conditions == Conditions { season, range }
  drawn = Survey(found.stations, found.conditions)
  expect drawn.is_complete()
  expect drawn.stations.filter(it => it.is_pinned).sorted_by(it => it.letter) == pins
  added = drawn.stations.filter(it => not it.is_pinned)
  free = List.filled_by(26, i => i).filter(letter => not pins.any(it => it.letter == letter))
  expect added.map(it => Int(it.letter)) == free[..added.size]
  for station in added { expect not road.is_paved(station.at) }
  if stays_on_parcel { expect added.all(it => farm.parcel.has(it.at)) }
  for angle in angles_of(drawn) { expect angle >= 20.0 }
  for shot in drawn.legs.map(it => it.shot) + drawn.corners.filter_map(it => it.shot) {
    for obstacle in farm.obstacles.filter(it => it.kind != :trees or season == :summer) {
      expect gap_between(obstacle.shape, shot.line) > 3.0 - 1e-9
    }
  }

  drawn
}

fn setups(season: Season, range: Range) -> Int { suggested(season, range).stations.size }

// An exhaustive search of a finer grid, made apart from this program, did no better than these.
test "the search finds the known small plans" {
  expect (setups(:winter, 400), setups(:summer, 400)) == (4, 5)
  expect (setups(:winter, 500), setups(:summer, 500)) == (3, 4)
  expect setups(:summer, 800) == 3
}

test "there's a plan at every stop of the slider, and winter never needs more than summer" {
  set_time_limit(240s)
  for range in sight.min_range..=sight.max_range by 10 {
    expect setups(:winter, range) <= setups(:summer, range)
  }
}

test "at 400 ft, no suggested shot to corner 1 passes 10 inches from the hay barn" {
  shot = suggested(each(Season.all), 400).corners[0].shot else panic("the plan has stations")
  expect shot.is_clear() and shot.line.from != Point(320, 400)
}

test "the summer plans at 600 and 650 ft don't double back" {
  drawn = suggested(:summer, each(600, 650))
  expect drawn.stations.size <= 4
  for angle in angles_of(drawn) { expect angle >= 20.0 }
}

test "the winter plan at 450 ft has no station on Tamarack Road" {
  expect not suggested(:winter, 450).stations.map(it => it.at).has(Point(600, 760))
}

// Sums up every station's letter and place, so that a change to any plan shows.
fn checksum(stations: [Station]) -> Int {
  var sum = 0
  for station in stations {
    for number in [Int(station.letter), station.at.x, station.at.y] {
      sum = (sum * 1201 + number) % 1_000_000_007
    }
  }

  sum
}

test "with no pins, all 162 plans are the ones from before there were pins" {
  set_time_limit(240s)
  var stations = List<Station>()
  for range in sight.min_range..=sight.max_range by 10 {
    for season in Season.all { stations += suggested(season, range).stations }
  }

  expect checksum(stations) == 847_044_827
}

fn pin(letter: plan.Letter, x: Int, y: Int) -> Station {
  Station { letter, at: Point(x, y), is_pinned: true }
}

fn counts(range: Range, pins: [Station]) -> List<Int> {
  Season.all.map(season => suggested(season, range, pins: pins).stations.size)
}

test "the search builds on two of the first plan's stations, or on all five" {
  expect counts(400, [pin(0, 410, 320), pin(3, 810, 670)]) == [5, 6]
  five = [pin(0, 410, 320), pin(1, 660, 235), pin(2, 930, 395), pin(3, 810, 670), pin(4, 545, 655)]
  expect counts(400, five) == [6, 7]
}

test "where a pin's shot passes 10 inches from the hay barn, a nearer station takes it" {
  (season, most) = each((Season.winter, 5), (Season.summer, 6))
  drawn = suggested(season, 400, pins: [pin(0, 320, 400)])
  shot = drawn.corners[0].shot else panic("the plan has stations")
  expect drawn.stations.size <= most and not shot.station.is_pinned and shot.line.feet() < 331
}

test "a pin in the orchard has only a winter plan, and one beside the machine shed has none" {
  in_orchard = [pin(0, 275, 565)]
  expect suggested(:winter, 400, pins: in_orchard).stations.size <= 5
  expect fewest_setups(Terms { pins: in_orchard, range: 400, stays_on_parcel: false }, :summer)
    is none
  expect fewest_setups(
    Terms { pins: [pin(0, 683, 447)], range: 400, stays_on_parcel: false },
    each(Season.all),
  ) is none
}

test "pins may stand in the road, on a corner, on the grid or just 25 ft apart" {
  pins = [pin(2, 600, 750), pin(7, 130, 130), pin(8, 840, 640), pin(9, 815, 640), pin(25, 20, 780)]
  _ = suggested(each(Season.all), each(200, 1000), pins: pins)
}

test "pins that crowd the barns get a plan, even at the shortest range" {
  set_time_limit(120s)
  pins = [pin(0, 470, 484), pin(1, 561, 305), pin(2, 688, 295), pin(3, 727, 490), pin(4, 703, 501)]
  expect suggested(:summer, 200, pins: pins).stations.size <= 18
}

test "a pin gets a plan in a nook that the grid misses" {
  // These are between the barn and the silo, and between the woodlot and the boundary.
  nook = each(pin(0, 640, 380), pin(0, 860, 115))
  _ = suggested(:summer, each(200, 400, 800), pins: [nook], stays_on_parcel: true)
}

test "scattered pins get a plan if they have 3 ft to spare, and it's the same one as ever" {
  set_time_limit(240s)
  var chance = random.new(1), stations = List<Station>()
  for round in 0..40 {
    (season, range) = (Season.all[round % 2], 200 + 10 * chance.below(1 + 2 * round))
    var scattered = scattered_plan(
      Conditions { season, range },
      1 + round % 5,
      edit chance,
      only_where: at => leaves_room(farm.obstacles, season, Line(at, at)),
    )

    for letter in 0..scattered.stations.size { scattered.set_pinned(letter, true) }
    stations += suggested(season, range, pins: scattered.terms().pins).stations
  }

  expect checksum(stations) == 488_463_565
}

test "on the parcel, both seasons have a plan at every stop of the slider, the same one as ever" {
  set_time_limit(240s)
  var stations = List<Station>()
  for range in sight.min_range..=sight.max_range by 10 {
    for season in Season.all {
      stations += suggested(season, range, stays_on_parcel: true).stations
    }
  }

  expect checksum(stations) == 512_278_279
}

test "a pin in the map's corner is too far from the parcel for 200 ft, and the search gives up" {
  set_time_limit(120s)
  pins = [pin(0, 410, 320), pin(1, 1180, 780), pin(2, 930, 395), pin(3, 20, 20), pin(4, 545, 655)]
  expect fewest_setups(Terms { pins, range: 200, stays_on_parcel: true }, :winter) is none
}
