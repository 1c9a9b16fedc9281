// The rows of the field book.
import fields
import ../rules/geometry { Line, Point }
import ../rules/survey { Coverage, Shot, Survey }
import ./notes { culprit, feet }

pub data Finding { text: Text, is_fault: Bool }
pub Finding is fields.Fields

pub data CornerEntry { number: Int, monument: Text, winter: Finding, summer: Finding }
pub CornerEntry is fields.Fields

pub data LegEntry { name: Text, bearing: Text, feet: Int, winter: Finding, summer: Finding }
pub LegEntry is fields.Fields

pub fn corner_entries(winter: Survey, summer: Survey) -> List<CornerEntry> {
  List.filled_by(winter.corners.size, i => CornerEntry {
    number: winter.corners[i].corner.number,
    monument: winter.corners[i].corner.monument,
    winter: corner_finding(winter.corners[i]),
    summer: corner_finding(summer.corners[i]),
  })
}

// The two surveys are of the same stations.
pub fn leg_entries(winter: Survey, summer: Survey) -> List<LegEntry> {
  List.filled_by(winter.legs.size, i => LegEntry {
    name: winter.legs[i].name(),
    bearing: bearing(winter.legs[i].shot.line),
    feet: winter.legs[i].shot.line.feet(),
    winter: leg_finding(winter.legs[i].shot),
    summer: leg_finding(summer.legs[i].shot),
  })
}

fn corner_finding(coverage: Coverage) -> Finding {
  shot = coverage.shot else return Finding { text: "Unseen", is_fault: true }
  station = shot.station.name()
  text = match shot.sight {
    :clear => "From {station}, {feet(shot.line)}"
    :too_far => "Too far from {station}, {feet(shot.line)}"
    :blocked(strike) => "Behind the {culprit(strike)}"
  }

  Finding { text, is_fault: not coverage.is_covered() }
}

fn leg_finding(shot: Shot) -> Finding {
  text = match shot.sight {
    :clear => "Clear"
    :too_far => "Too long"
    :blocked(strike) => "Hits the {culprit(strike)}"
  }

  Finding { text, is_fault: not shot.is_clear() }
}

// A surveyor's bearing is the angle from north or south, toward east or west.
fn bearing(line: Line) -> Text {
  azimuth = line.azimuth().round().to_int_clamped(0, 360)
  match azimuth {
    0..=90 => "N {azimuth}° E"
    91..=180 => "S {180 - azimuth}° E"
    181..=269 => "S {azimuth - 180}° W"
    else => "N {360 - azimuth}° W"
  }
}

test "bearings are right on the four points of the compass" {
  ends = [Point(0, -9), Point(9, 0), Point(0, 9), Point(-9, 0)]
  expect ends.map(end => bearing(Line(Point(0, 0), end)))
    == ["N 0° E", "N 90° E", "S 0° E", "N 90° W"]
}
