// A grid of places where a tripod could stand, and what can be seen from each.
import ./clearance { leaves_room }
import ./farm
import ./geometry { Line, Point }
import ./plan { Terms, are_apart }
import ./road
import ./sight { Conditions, Season }

pub const spacing = 40

const grid = lay_grid()

// A loop's goals are to see each corner, and then to stand on each pin. `goals` has a bit for each
// that this spot meets. `neighbors` has the positions of the other spots in view, with the
// farthest first.
pub data Spot { at: Point, goals: Int, neighbors: List<Int> = [] }

pub fn Spot.sees(self, corner: Int) -> Bool { @goals & (1 << corner) != 0 }

pub fn Spot.is_pin(self) -> Bool { @goals >> farm.corners.size != 0 }

// The pins are the first spots.
pub fn scout(terms: Terms, season: Season) -> List<Spot> {
  conditions = Conditions { season, range: terms.range }
  pins = terms.pins.map(it => it.at)
  on_grid = grid.filter(at => suits(at, terms, conditions))
  points = pins + on_grid + pins.flat_map(pin => ways_out(pin, on_grid, terms, conditions))
  var spots = points.map(at => Spot { at, goals: corners_seen(at, pins, conditions) })
  for i in 0..pins.size { spots[i].goals |= 1 << (farm.corners.size + i) }
  for i, from in points {
    for j in i + 1..points.size {
      if not is_usable(Line(from, points[j]), conditions) { continue }
      spots[i].neighbors.push(j)
      spots[j].neighbors.push(i)
    }

    spots[i].neighbors.sort_by(j => -Line(from, points[j]).squared_length())
  }

  spots
}

// For each spot, the fewest legs to one that sees the corner, or `spots.size` if there's no way.
pub fn legs_to_see(spots: [Spot], corner: Int) -> List<Int> {
  var legs: List<Int> = spots.map(spot => if spot.sees(corner) { 0 } else { spots.size })
  var waiting = Deque<Int>()
  for i, spot in spots {
    if spot.sees(corner) { waiting.push_back(i) }
  }

  while waiting.pop_front() is some(here) {
    for next in spots[here].neighbors {
      if legs[next] <= legs[here] + 1 { continue }
      legs[next] = legs[here] + 1
      waiting.push_back(next)
    }
  }

  legs
}

fn lay_grid() -> List<Point> {
  var points = List<Point>()
  for x in spacing..farm.width by spacing {
    for y in spacing..farm.height by spacing { points.push(Point(x, y)) }
  }

  points.filter(has_footing)
}

// A pin in a nook may see little of the grid. So on each bearing where it sees none, this has the
// farthest place in view.
fn ways_out(pin: Point, on_grid: [Point], terms: Terms, conditions: Conditions) -> List<Point> {
  in_view = on_grid.map(at => Line(pin, at)).filter(line => is_usable(line, conditions))
  azimuths = in_view.map(line => line.azimuth())
  var points = List<Point>()
  for degrees in 0..360 by 3 {
    if azimuths.any(it => ((it - F64(degrees)).abs() - 180.0).abs() > 170.0) { continue }
    ray = List.filled_by(conditions.range / 10 + 1, i => pin.toward(F64(degrees), F64(i * 10)))
    farthest = ray.last_where(
      at => is_usable(Line(pin, at), conditions)
        and suits(at, terms, conditions)
        and has_footing(at)
    )

    if farthest is some(at) { points.push(at) }
  }

  points
}

// A station right beside a corner would hide its marker.
fn has_footing(at: Point) -> Bool {
  farm.is_open_ground(at)
    and not road.is_paved(at)
    and farm.corners.all(it => Line(at, it.at).feet() > 30)
}

fn suits(at: Point, terms: Terms, conditions: Conditions) -> Bool {
  (not terms.stays_on_parcel or farm.parcel.has(at))
    and terms.pins.all(pin => are_apart(pin.at, at))
    and not farm.corners.any(it => is_narrow(Line(at, it.at), conditions))
}

fn corners_seen(from: Point, pins: [Point], conditions: Conditions) -> Int {
  var bits = 0
  for i, corner in farm.corners {
    line = Line(from, corner.at)
    if not is_usable(line, conditions) { continue }
    rivals = pins
      .map(pin => Line(pin, corner.at))
      .filter(it => it.squared_length() <= line.squared_length())
    if not rivals.any(it => is_narrow(it, conditions)) { bits |= 1 << i }
  }

  bits
}

// The page draws the shortest clear shot to a corner, even if another station has a wider one. So
// a spot that sees any corner with too little to spare is no place to add a station. If a pin does,
// that corner has to be seen from nearer.
fn is_narrow(line: Line, conditions: Conditions) -> Bool {
  conditions.reaches(line)
    and not is_usable(line, conditions)
    and sight.look(farm.obstacles, conditions, line) == :clear
}

// The range is tried first because that's quick, and rules out most pairs.
fn is_usable(line: Line, conditions: Conditions) -> Bool {
  conditions.reaches(line) and leaves_room(farm.obstacles, conditions.season, line)
}
