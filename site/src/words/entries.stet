// The rows of the field book.
import fields
import ../rules/farm
import ../rules/geometry { Coordinate, Line, Point }
import ../rules/plan { Station }
import ../rules/seasons { Seasons }
import ../rules/shape { covers }
import ../rules/survey { Coverage, Shot }
import ./notes { culprit, feet }

// Corner 1's northing and its easting.
pub const datum = 5000

pub data Position { northing: Int, easting: Int }
pub Position is fields.Fields

pub data StationEntry {
  name: Text,
  position: Position,
  is_control_point: Bool,
  is_off_parcel: Bool,
}

pub StationEntry is fields.Fields

pub data Finding { text: Text, is_fault: Bool }
pub Finding is fields.Fields

pub data MonumentEntry { number: Int, monument: Text, position: Position }
pub MonumentEntry is fields.Fields

pub data CornerEntry { number: Int, monument: Text, winter: Finding, summer: Finding }
pub CornerEntry is fields.Fields

pub data LegEntry { name: Text, bearing: Text, feet: Int, winter: Finding, summer: Finding }
pub LegEntry is fields.Fields

pub fn station_entries(stations: [Station]) -> List<StationEntry> {
  claim result.size == stations.size
  claim every i, entry in result {
    entry.name == stations[i].name()
      and leads_to(entry.position, stations[i].at)
      and entry.is_control_point == stations[i].is_pinned
      and entry.is_off_parcel == not covers(farm.parcel, stations[i].at)
  }

  stations.map(station => StationEntry {
    name: station.name(),
    position: position_of(station.at),
    is_control_point: station.is_pinned,
    is_off_parcel: not farm.parcel.has(station.at),
  })
}

pub fn monument_entries() -> List<MonumentEntry> {
  claim result.size == farm.corners.size
  claim every i, corner in farm.corners {
    result[i].number == corner.number and leads_to(result[i].position, corner.at)
  }

  farm.corners.map(corner => MonumentEntry {
    number: corner.number,
    monument: corner.monument,
    position: position_of(corner.at),
  })
}

pub fn corner_entries(both: Seasons) -> List<CornerEntry> {
  List.filled_by(both.winter.corners.size, i => CornerEntry {
    number: both.winter.corners[i].corner.number,
    monument: both.winter.corners[i].corner.monument,
    winter: corner_finding(both.winter.corners[i]),
    summer: corner_finding(both.summer.corners[i]),
  })
}

pub fn leg_entries(both: Seasons) -> List<LegEntry> {
  List.filled_by(both.winter.legs.size, i => LegEntry {
    name: both.winter.legs[i].name(),
    bearing: bearing(both.winter.legs[i].shot.line),
    feet: both.winter.legs[i].shot.line.feet(),
    winter: leg_finding(both.winter.legs[i].shot),
    summer: leg_finding(both.summer.legs[i].shot),
  })
}

pub fn position_of(point: Point) -> Position {
  offset = Line(farm.corners[0].at, point).offset()
  Position { northing: datum - offset.south, easting: datum + offset.east }
}

// It's none for a position that's far off the map.
pub fn point_at(position: Position) -> Point? {
  claim if result is some(point) { leads_to(position, point) }

  start = farm.corners[0].at
  x = try position.easting.checked_add(start.x - datum)
  y = try (start.y + datum).checked_sub(position.northing)
  Point(try Coordinate.of(x), try Coordinate.of(y))
}

// A crew that measures this position off from corner 1 ends up exactly on the point.
pub spec fn leads_to(position: Position, point: Point) -> Bool {
  start = farm.corners[0].at
  point.x == start.x + (position.easting - 5000) and point.y == start.y - (position.northing - 5000)
}

fn corner_finding(coverage: Coverage) -> Finding {
  shot = coverage.shot else return Finding { text: "Unseen", is_fault: true }
  station = shot.station.name()
  text = match shot.sight {
    :clear => "From {station}, {feet(shot.line)}"
    :too_far => "Too far from {station}, {feet(shot.line)}"
    :blocked(strike) => "Behind the {culprit(strike)}"
  }

  Finding { text, is_fault: not coverage.is_covered() }
}

fn leg_finding(shot: Shot) -> Finding {
  text = match shot.sight {
    :clear => "Clear"
    :too_far => "Too long"
    :blocked(strike) => "Hits the {culprit(strike)}"
  }

  Finding { text, is_fault: not shot.is_clear() }
}

// A surveyor's bearing is the angle from north or south, toward east or west.
fn bearing(line: Line) -> Text {
  azimuth = line.azimuth().round().to_int_clamped(0, 360)
  match azimuth {
    0..=90 => "N {azimuth}° E"
    91..=180 => "S {180 - azimuth}° E"
    181..=269 => "S {azimuth - 180}° W"
    else => "N {360 - azimuth}° W"
  }
}

test "bearings are right on the four points of the compass" {
  ends = [Point(0, -9), Point(9, 0), Point(0, 9), Point(-9, 0)]
  expect ends.map(end => bearing(Line(Point(0, 0), end)))
    == ["N 0° E", "N 90° E", "S 0° E", "N 90° W"]
}
