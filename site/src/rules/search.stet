// Looks for a complete plan with few stations. It only tries a grid, so a person may do better.
import ./farm
import ./fitness { fits, is_fit_to_suggest, is_wide_angle }
import ./geometry { Line, Point }
import ./plan { Plan, Terms, are_apart }
import ./sight { Season }
import ./spots { Spot, legs_to_see, scout }
import ./states { States }
import ./tours

const corner_count = farm.corners.size

// More starts take longer, and seldom save a station.
const start_count = 16

// The search tries no more legs than this, so that it always answers in good time.
const max_tries = 40_000_000

pub fn fewest_setups(terms: Terms, season: Season) -> Plan? {
  claim if result is some(found) { found.conditions.season == season and fits(found, terms) }

  // The search only proposes, and the proved rules have the last word.
  found = try Plan.fitting(terms, season, try shortest_loop(terms, season))
  if is_fit_to_suggest(found, terms) { found } else { none }
}

// Where a walk may go. `starts` has the positions of the spots to try it from.
data Terrain { spots: List<Spot>, states: States, starts: List<Int>, outlook: Outlook }

// How a walk tells that it has too few legs left. `legs_to_corner` has a row for each corner, and
// in it a count for each spot. `legs_home` is the tours' table.
type Outlook =
  | each_corner(legs_to_corner: List<List<Int>>, range: Int)
  | whole_tour(legs_home: List<u8>)

fn Terrain.new(terms: Terms, season: Season) -> Terrain {
  grid = scout(terms, season)
  layout = States { spot_count: grid.size, goal_count: corner_count + terms.pins.size }

  // Every plan has the first pin, so the loop starts there, and one table serves for every walk.
  if not terms.pins.is_empty() {
    outlook = Outlook.whole_tour(tours.legs_home(grid, layout))
    return Terrain { spots: grid, states: layout, starts: [0], outlook }
  }

  // With no pins, it's quicker to take each corner by itself than to make a table for every start.
  legs_to_corner = List.filled_by(corner_count, corner => legs_to_see(grid, corner))
  starts = likely_starts(grid)
  Terrain {
    spots: grid,
    states: layout,
    starts,
    outlook: :each_corner(legs_to_corner, terms.range),
  }
}

// Every plan has a station that sees the best hidden corner, most likely toward the farm's middle.
fn likely_starts(grid: [Spot]) -> List<Int> {
  everywhere: List<Int> = List.filled_by(grid.size, i => i)
  viewers = List.filled_by(corner_count, corner => everywhere.filter(i => grid[i].sees(corner)))
  fewest = viewers.min_by(it => it.size) else return []
  middle = Point(farm.width / 2, farm.height / 2)
  var starts = fewest.sorted_by(i => Line(grid[i].at, middle).squared_length())
  starts.truncate(start_count)
  starts
}

// `dead_ends` has, for each state that the walk has reached, the most legs that were too few. It
// ignores the way in, so it can hide a loop that would have turned more widely there. A pin is
// never marked, since no spot nearby can stand in for it.
data Walk { route: List<Int>, dead_ends: List<u8>, tries_left: Int }

fn shortest_loop(terms: Terms, season: Season) -> List<Point>? {
  terrain = Terrain(terms, season)
  var tries_left = max_tries
  for size in 3..=plan.max_stations {
    for start in terrain.starts {
      // A walk gets half of what's left, so that a hard size leaves some for a longer loop.
      share = tries_left / 2
      var walk = Walk {
        route: [start],
        dead_ends: List.filled(terrain.states.count(), u8(0)),
        tries_left: share,
      }

      if walk.finish(terrain, terrain.spots[start].goals, size) {
        return walk.route.map(i => terrain.spots[i].at)
      }

      tries_left -= share - walk.tries_left
    }
  }

  none
}

// Extends the route so that it meets the other goals and closes in exactly `legs_left` more legs.
// If it can't, it returns false and leaves the route as it was.
fn Walk.finish(edit self, terrain: Terrain, met: Int, legs_left: Int) -> Bool {
  (home, here) = (@route[0], @route[@route.size - 1])
  if legs_left == 1 {
    return met == terrain.states.all_goals()
      and terrain.spots[here].neighbors.has(home)
      and terrain.can_turn(@route[@route.size - 2], here, home)
      and terrain.can_turn(here, home, @route[1])
  }

  if @tries_left <= 0 { return false }
  @tries_left -= terrain.spots[here].neighbors.size
  for next in terrain.spots[here].neighbors {
    met_next = met | terrain.spots[next].goals
    state = terrain.states.pack(next, met_next)
    if @dead_ends[state] >= legs_left { continue }
    if not terrain.might_close(next, home, met_next, legs_left - 1) {
      @dead_ends[state] = u8(legs_left)
      continue
    }

    if @crowds(terrain, next) { continue }
    if here != home and not terrain.can_turn(@route[@route.size - 2], here, next) { continue }
    if not terrain.spots[next].is_pin() { @dead_ends[state] = u8(legs_left) }

    @route.push(next)
    if @finish(terrain, met_next, legs_left - 1) { return true }
    @route.pop()
  }

  false
}

// The spots off the grid can be too near others for one loop to have both.
fn Walk.crowds(self, terrain: Terrain, next: Int) -> Bool {
  @route.any(it => not are_apart(terrain.spots[it].at, terrain.spots[next].at))
}

fn Terrain.can_turn(self, previous: Int, here: Int, next: Int) -> Bool {
  is_wide_angle(@spots[previous].at, @spots[here].at, @spots[next].at)
}

// Whether there are enough legs to get home, and to meet the other goals on the way.
fn Terrain.might_close(self, here: Int, home: Int, met: Int, legs_left: Int) -> Bool {
  match @outlook {
    :whole_tour(legs_home) => legs_home[@states.pack(here, met ^ @states.all_goals())] <= legs_left
    :each_corner(legs_to_corner, range) => {
      for corner, legs in legs_to_corner {
        if met & (1 << corner) == 0 and legs[here] + legs[home] > legs_left { return false }
      }

      Line(@spots[here].at, @spots[home].at).feet() <= legs_left * range
    }
  }
}
