// Looks for a complete plan with few stations. It only tries a grid, so a person may do better.
import ./farm
import ./fitness { fits, is_fit_to_suggest, is_wide_angle }
import ./geometry { Line, Point }
import ./plan { Plan, Terms, are_apart }
import ./sight { Season }
import ./spots { Spot, legs_to_see, scout }
import ./tours

const corner_count = farm.corners.size

// More starts take longer, and seldom save a station.
const start_count = 16

// The search tries no more legs than this, so that it always answers in good time.
const max_tries = 40_000_000

pub fn fewest_setups(terms: Terms, season: Season) -> Plan? {
  claim if result is some(found) { found.conditions.season == season and fits(found, terms) }

  // The search only proposes, and the proved rules have the last word.
  found = try Plan.fitting(terms, season, try shortest_loop(terms, season))
  if is_fit_to_suggest(found, terms) { found } else { none }
}

// `legs_to_corner` has a row for each corner, and in it a count for each spot. `legs_home` is the
// tours' table, and is empty if there are no pins.
data Terrain {
  spots: List<Spot>,
  pin_count: Int,
  legs_to_corner: List<List<Int>>,
  legs_home: List<u8>,
  range: Int,
}

// `dead_ends` has, for a spot and the goals met so far, the most legs that were too few. It
// ignores the way in, so it can hide a loop that would have turned more widely there. A pin is
// never marked, since no spot nearby can stand in for it.
data Walk { route: List<Int>, dead_ends: List<u8>, tries_left: Int }

fn shortest_loop(terms: Terms, season: Season) -> List<Point>? {
  (grid, pin_count) = (scout(terms, season), terms.pins.size)
  goal_count = corner_count + pin_count
  legs_to_corner = List.filled_by(corner_count, corner => legs_to_see(grid, corner))
  legs_home = if pin_count > 0 { tours.legs_home(grid, goal_count) } else { [] }
  terrain = Terrain { spots: grid, pin_count, legs_to_corner, legs_home, range: terms.range }
  starts = terrain.starts()
  var tries_left = max_tries
  for size in 3..=plan.max_stations {
    for start in starts {
      // A walk gets half of what's left, so that a hard size leaves some for a longer loop.
      share = tries_left / 2
      var walk = Walk {
        route: [start],
        dead_ends: List.filled(terrain.spots.size << goal_count, u8(0)),
        tries_left: share,
      }

      if walk.finish(terrain, terrain.spots[start].goals, size) {
        return walk.route.map(i => terrain.spots[i].at)
      }

      tries_left -= share - walk.tries_left
    }
  }

  none
}

// Every plan has the first pin. With no pins, it still has a station that sees the best hidden
// corner, most likely toward the farm's middle.
fn Terrain.starts(self) -> List<Int> {
  if @pin_count > 0 { return [0] }

  everywhere: List<Int> = List.filled_by(@spots.size, i => i)
  viewers = List.filled_by(corner_count, corner => everywhere.filter(i => @spots[i].sees(corner)))
  fewest = viewers.min_by(it => it.size) else return []
  middle = Point(farm.width / 2, farm.height / 2)
  var starts = fewest.sorted_by(i => Line(@spots[i].at, middle).squared_length())
  starts.truncate(start_count)
  starts
}

// Extends the route so that it meets the other goals and closes in exactly `legs_left` more legs.
// If it can't, it returns false and leaves the route as it was.
fn Walk.finish(edit self, terrain: Terrain, met: Int, legs_left: Int) -> Bool {
  (home, here) = (@route[0], @route[@route.size - 1])
  goal_count = corner_count + terrain.pin_count
  if legs_left == 1 {
    return met == (1 << goal_count) - 1
      and terrain.spots[here].neighbors.has(home)
      and terrain.can_turn(@route[@route.size - 2], here, home)
      and terrain.can_turn(here, home, @route[1])
  }

  if @tries_left <= 0 { return false }
  @tries_left -= terrain.spots[here].neighbors.size
  for next in terrain.spots[here].neighbors {
    met_next = met | terrain.spots[next].goals
    state = (next << goal_count) | met_next
    if @dead_ends[state] >= legs_left { continue }
    if not terrain.might_close(next, home, met_next, legs_left - 1) {
      @dead_ends[state] = u8(legs_left)
      continue
    }

    if @crowds(terrain, next) { continue }
    if here != home and not terrain.can_turn(@route[@route.size - 2], here, next) { continue }
    if next >= terrain.pin_count { @dead_ends[state] = u8(legs_left) }

    @route.push(next)
    if @finish(terrain, met_next, legs_left - 1) { return true }
    @route.pop()
  }

  false
}

// The spots off the grid can be too near others for one loop to have both.
fn Walk.crowds(self, terrain: Terrain, next: Int) -> Bool {
  @route.any(it => not are_apart(terrain.spots[it].at, terrain.spots[next].at))
}

fn Terrain.can_turn(self, previous: Int, here: Int, next: Int) -> Bool {
  is_wide_angle(@spots[previous].at, @spots[here].at, @spots[next].at)
}

// Whether there are enough legs to get home, and to meet the other goals on the way. With no pins,
// it's quicker to take each unseen corner by itself than to make a table for every start.
fn Terrain.might_close(self, here: Int, home: Int, met: Int, legs_left: Int) -> Bool {
  if @pin_count > 0 {
    goal_count = corner_count + @pin_count
    return @legs_home[(here << goal_count) | (met ^ ((1 << goal_count) - 1))] <= legs_left
  }

  for corner, legs in @legs_to_corner {
    if met & (1 << corner) == 0 and legs[here] + legs[home] > legs_left { return false }
  }

  Line(@spots[here].at, @spots[home].at).feet() <= legs_left * @range
}
