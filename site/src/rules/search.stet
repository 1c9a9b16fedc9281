// Looks for a complete plan with few stations. It only tries a grid, so a person may do better.
import ./clearance { has_clearance, leaves_room }
import ./farm
import ./geometry { Line, Point }
import ./plan { Plan, Station }
import ./road
import ./sight { Conditions }
import ./spots { Spot, legs_to_see, scout }
import ./survey { Survey, all_see_neighbors, is_seen }

const corner_count = farm.corners.size
const all_corners = (1 << corner_count) - 1

// More starts take longer, and seldom save a station.
const start_count = 16

pub fn fewest_setups(conditions: Conditions) -> Plan? {
  claim if result is some(found) {
    found.conditions == conditions
      and found.stations.size >= 3
      and all_see_neighbors(found.stations, conditions)
      and every corner in farm.corners { is_seen(corner, found.stations, conditions) }
  }

  // Each line that the page draws has 3 ft to spare.
  claim if result is some(found) { has_room_to_spare(Survey(found.stations, conditions)) }

  // The loop never doubles back.
  claim if result is some(found) { has_wide_angles(found.stations) }

  // No tripod stands in traffic.
  claim if result is some(found) {
    every station in found.stations { not road.is_paved(station.at) }
  }

  // The search only proposes, and the proved rules have the last word.
  found = Plan.through(try shortest_loop(conditions), conditions) catch _ { return none }
  if is_fit_to_suggest(Survey(found.stations, conditions)) { found } else { none }
}

fn is_fit_to_suggest(drawn: Survey) -> Bool {
  season = drawn.conditions.season
  drawn.is_complete()
    and has_wide_angles(drawn.stations)
    and drawn.stations.all(station => not road.is_paved(station.at))
    and drawn.legs.all(leg => leaves_room(farm.obstacles, season, leg.shot.line))
    and drawn.corners.all(
      it => it.shot is some(shot) and leaves_room(farm.obstacles, season, shot.line)
    )
}

spec fn has_room_to_spare(drawn: Survey) -> Bool {
  season = drawn.conditions.season
  every leg in drawn.legs { has_clearance(farm.obstacles, season, leg.shot.line) }
    and every coverage in drawn.corners {
      coverage.shot is some(shot) and has_clearance(farm.obstacles, season, shot.line)
    }
}

fn has_wide_angles(stations: [Station]) -> Bool {
  for i, station in stations {
    previous = stations[(i + stations.size - 1) % stations.size]
    next = stations[(i + 1) % stations.size]
    if not is_wide_angle(previous.at, station.at, next.at) { return false }
  }

  true
}

// Whether the two legs at a station make 20° or more. The tangent of 20° is just under 0.364.
fn is_wide_angle(previous: Point, station: Point, next: Point) -> Bool {
  (back, ahead) = (Line(station, previous), Line(station, next))
  1000 * back.side_of(next).abs() >= 364 * back.offset().dot(ahead.offset())
}

// `legs_to_corner` has a row for each corner, and in it a count for each spot.
data Terrain { spots: List<Spot>, legs_to_corner: List<List<Int>>, range: Int }

// `dead_ends` has, for a spot and the corners seen so far, the most legs that were too few. It
// ignores the way in, so it can hide a loop that would have turned more widely there.
data Walk { route: List<Int>, dead_ends: List<u8> }

fn shortest_loop(conditions: Conditions) -> List<Point>? {
  grid = scout(conditions)
  legs_to_corner = List.filled_by(corner_count, corner => legs_to_see(grid, corner))
  terrain = Terrain { spots: grid, legs_to_corner, range: conditions.range }
  starts = terrain.starts()
  for size in 3..=plan.max_stations {
    for start in starts {
      var walk = Walk {
        route: [start],
        dead_ends: List.filled(terrain.spots.size << corner_count, u8(0)),
      }

      if walk.finish(terrain, terrain.spots[start].corners, size) {
        return walk.route.map(i => terrain.spots[i].at)
      }
    }
  }

  none
}

// Every plan has a station that sees the best hidden corner, most likely toward the farm's middle.
fn Terrain.starts(self) -> List<Int> {
  everywhere: List<Int> = List.filled_by(@spots.size, i => i)
  viewers = List.filled_by(corner_count, corner => everywhere.filter(i => @spots[i].sees(corner)))
  fewest = viewers.min_by(it => it.size) else return []
  middle = Point(farm.width / 2, farm.height / 2)
  var starts = fewest.sorted_by(i => Line(@spots[i].at, middle).squared_length())
  starts.truncate(start_count)
  starts
}

// Extends the route so that it sees the other corners and closes in exactly `legs_left` more legs.
// If it can't, it returns false and leaves the route as it was.
fn Walk.finish(edit self, terrain: Terrain, seen: Int, legs_left: Int) -> Bool {
  (home, here) = (@route[0], @route[@route.size - 1])
  if legs_left == 1 {
    return seen == all_corners
      and terrain.spots[here].neighbors.has(home)
      and terrain.can_turn(@route[@route.size - 2], here, home)
      and terrain.can_turn(here, home, @route[1])
  }

  for next in terrain.spots[here].neighbors {
    seen_next = seen | terrain.spots[next].corners
    state = (next << corner_count) | seen_next
    if @dead_ends[state] >= legs_left or @route.has(next) { continue }
    if here != home and not terrain.can_turn(@route[@route.size - 2], here, next) { continue }
    @dead_ends[state] = u8(legs_left)
    if not terrain.might_close(next, home, seen_next, legs_left - 1) { continue }

    @route.push(next)
    if @finish(terrain, seen_next, legs_left - 1) { return true }
    @route.pop()
  }

  false
}

fn Terrain.can_turn(self, previous: Int, here: Int, next: Int) -> Bool {
  is_wide_angle(@spots[previous].at, @spots[here].at, @spots[next].at)
}

// Whether there are enough legs to get home, and to pass each unseen corner taken by itself.
fn Terrain.might_close(self, here: Int, home: Int, seen: Int, legs_left: Int) -> Bool {
  for corner, legs in @legs_to_corner {
    if seen & (1 << corner) == 0 and legs[here] + legs[home] > legs_left { return false }
  }

  Line(@spots[here].at, @spots[home].at).feet() <= legs_left * @range
}
