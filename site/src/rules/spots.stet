// A grid of places where a tripod could stand, and what can be seen from each.
import ./clearance { leaves_room }
import ./farm
import ./geometry { Line, Point }
import ./plan { Terms, are_apart }
import ./road
import ./sight { Conditions, Season }

pub const spacing = 40

const grid = lay_grid()

// A loop's goals are to see each corner, and then to stand on each pin. `goals` has a bit for each
// that this spot meets. `neighbors` has the positions of the other spots in view, with the
// farthest first.
pub data Spot { at: Point, goals: Int, neighbors: List<Int> = [] }

pub fn Spot.meets(self, goal: Int) -> Bool { @goals & (1 << goal) != 0 }

// The pins are the first spots.
pub fn scout(terms: Terms, season: Season) -> List<Spot> {
  conditions = Conditions { season, range: terms.range }
  pins = terms.pins.map(it => it.at)
  points = pins + grid.filter(
    at => (not terms.stays_on_parcel or farm.parcel.has(at))
      and pins.all(pin => are_apart(pin, at))
      and not farm.corners.any(it => is_narrow(Line(at, it.at), conditions))
  )

  var spots = points.map(at => Spot { at, goals: corners_seen(at, pins, conditions) })
  for i in 0..pins.size { spots[i].goals |= 1 << (farm.corners.size + i) }
  for i, from in points {
    for j in i + 1..points.size {
      if not is_usable(Line(from, points[j]), conditions) { continue }
      spots[i].neighbors.push(j)
      spots[j].neighbors.push(i)
    }

    spots[i].neighbors.sort_by(j => -Line(from, points[j]).squared_length())
  }

  spots
}

// For each spot, the fewest legs to one that meets the goal, or `spots.size` if there's no way.
pub fn legs_to_meet(spots: [Spot], goal: Int) -> List<Int> {
  var legs: List<Int> = spots.map(spot => if spot.meets(goal) { 0 } else { spots.size })
  var waiting = Deque<Int>()
  for i, spot in spots {
    if spot.meets(goal) { waiting.push_back(i) }
  }

  while waiting.pop_front() is some(here) {
    for next in spots[here].neighbors {
      if legs[next] <= legs[here] + 1 { continue }
      legs[next] = legs[here] + 1
      waiting.push_back(next)
    }
  }

  legs
}

fn lay_grid() -> List<Point> {
  var points = List<Point>()
  for x in spacing..farm.width by spacing {
    for y in spacing..farm.height by spacing { points.push(Point(x, y)) }
  }

  // A station right beside a corner would hide its marker.
  points.filter(
    at => farm.is_open_ground(at)
      and not road.is_paved(at)
      and farm.corners.all(it => Line(at, it.at).feet() > 30)
  )
}

fn corners_seen(from: Point, pins: [Point], conditions: Conditions) -> Int {
  var bits = 0
  for i, corner in farm.corners {
    line = Line(from, corner.at)
    if not is_usable(line, conditions) { continue }
    rivals = pins
      .map(pin => Line(pin, corner.at))
      .filter(it => it.squared_length() <= line.squared_length())
    if not rivals.any(it => is_narrow(it, conditions)) { bits |= 1 << i }
  }

  bits
}

// The page draws the shortest clear shot to a corner, even if another station has a wider one. So
// a spot that sees any corner with too little to spare is no place to add a station. If a pin does,
// that corner has to be seen from nearer.
fn is_narrow(line: Line, conditions: Conditions) -> Bool {
  conditions.reaches(line)
    and not is_usable(line, conditions)
    and sight.look(farm.obstacles, conditions, line) == :clear
}

// The range is tried first because that's quick, and rules out most pairs.
fn is_usable(line: Line, conditions: Conditions) -> Bool {
  conditions.reaches(line) and leaves_room(farm.obstacles, conditions.season, line)
}
