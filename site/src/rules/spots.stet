// A grid of places where a tripod could stand, and what can be seen from each.
import ./clearance { leaves_room }
import ./farm
import ./geometry { Line, Point }
import ./road
import ./sight { Conditions }

pub const spacing = 40

const grid = lay_grid()

// `corners` has a bit for each corner in view. `neighbors` has the positions of the other spots in
// view, with the farthest first.
pub data Spot { at: Point, corners: Int, neighbors: List<Int> = [] }

pub fn Spot.sees(self, corner: Int) -> Bool { @corners & (1 << corner) != 0 }

pub fn scout(conditions: Conditions) -> List<Spot> {
  points = grid.filter(at => not has_narrow_shot(at, conditions))
  var spots = points.map(at => Spot { at, corners: corners_seen(at, conditions) })
  for i, from in points {
    for j in i + 1..points.size {
      if not is_usable(Line(from, points[j]), conditions) { continue }
      spots[i].neighbors.push(j)
      spots[j].neighbors.push(i)
    }

    spots[i].neighbors.sort_by(j => -Line(from, points[j]).squared_length())
  }

  spots
}

// For each spot, the fewest legs to one that sees the corner, or `spots.size` if there's no way.
pub fn legs_to_see(spots: [Spot], corner: Int) -> List<Int> {
  var legs: List<Int> = spots.map(spot => if spot.sees(corner) { 0 } else { spots.size })
  var waiting = Deque<Int>()
  for i, spot in spots {
    if spot.sees(corner) { waiting.push_back(i) }
  }

  while waiting.pop_front() is some(here) {
    for next in spots[here].neighbors {
      if legs[next] <= legs[here] + 1 { continue }
      legs[next] = legs[here] + 1
      waiting.push_back(next)
    }
  }

  legs
}

fn lay_grid() -> List<Point> {
  var points = List<Point>()
  for x in spacing..farm.width by spacing {
    for y in spacing..farm.height by spacing { points.push(Point(x, y)) }
  }

  // A station right beside a corner would hide its marker.
  points.filter(
    at => farm.is_open_ground(at)
      and not road.is_paved(at)
      and farm.corners.all(it => Line(at, it.at).feet() > 30)
  )
}

fn corners_seen(from: Point, conditions: Conditions) -> Int {
  var bits = 0
  for i, corner in farm.corners {
    if is_usable(Line(from, corner.at), conditions) { bits |= 1 << i }
  }

  bits
}

// The page draws the shortest clear shot to a corner, even if another station has a wider one. So
// a spot that sees any corner with too little to spare is no place for a station.
fn has_narrow_shot(from: Point, conditions: Conditions) -> Bool {
  shots = farm.corners.map(it => Line(from, it.at)).filter(line => conditions.reaches(line))
  shots.any(
    line => not is_usable(line, conditions)
      and sight.look(farm.obstacles, conditions, line) == :clear
  )
}

// The range is tried first because that's quick, and rules out most pairs.
fn is_usable(line: Line, conditions: Conditions) -> Bool {
  conditions.reaches(line) and leaves_room(farm.obstacles, conditions.season, line)
}
