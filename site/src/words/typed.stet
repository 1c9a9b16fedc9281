// A position that the chief has typed for a station.
import ../rules/farm
import ../rules/geometry { Point }
import ../rules/plan { Letter, Plan, Station, are_apart, keeps_pins }
import ./entries { Position, leads_to, point_at }
import ./refusals

// Why a position is refused. She can't see where a typed place is, so this names what's there.
pub type Objection =
  | pinned
  | not_whole(field: Text)
  | too_near(Station)
  | in_the(thing: Text)
  | off_the_map

pub fn Objection.sentence(self) -> Text {
  match self {
    :pinned => refusals.explain(:pinned)
    :not_whole(field) => "The {field} has to be a whole number of feet, such as 4,800."
    :too_near(other) => "That’s less than {plan.min_spacing} ft from station {other.name()}."
    :in_the(thing) => "That’s in the {thing}."
    :off_the_map => "That’s off the map, or within {farm.margin} ft of its edge."
  }
}

pub fn retype(edit draft: Plan, letter: Letter, northing: Str, easting: Str) {
  claim if fails { identical(draft, old draft) }
  claim keeps_pins(old draft.stations, draft.stations)

  // The station goes to just the place that was typed, and never to somewhere near.
  claim if succeeds {
    whole_feet(northing) is some(north)
      and whole_feet(easting) is some(east)
      and every station in draft.stations {
        station.letter != letter
          or leads_to(Position { northing: north, easting: east }, station.at)
      }
  }

  if draft.find(letter)?.is_pinned == true { fail Objection.pinned }

  position = Position {
    northing: whole_feet(northing) else fail Objection.not_whole("northing"),
    easting: whole_feet(easting) else fail Objection.not_whole("easting"),
  }

  point = point_at(position) else fail Objection.off_the_map
  draft.move(letter, point) catch refusal {
    fail match refusal {
      :crowded => Objection.too_near(crowding(draft, letter, point))
      :no_footing => why_no_footing(point)
      :pinned | :no_letters_left | :no_pins_left => panic("an unpinned station only needs room")
    }
  }
}

// A comma has to be in its place, since "48,00" may have been meant as a decimal.
fn whole_feet(text: Str) -> Int? {
  typed = text.trim()
  number = try typed.replace(",", "").to_int()
  if typed.has(',') and typed != number.with_commas() { none } else { number }
}

// The other station that's too near the point.
fn crowding(draft: Plan, letter: Letter, point: Point) -> Station {
  draft.stations.first_where(it => it.letter != letter and not are_apart(it.at, point))
    else panic("only another station makes a place crowded")
}

fn why_no_footing(point: Point) -> Objection {
  require not farm.is_open_ground(point)

  // If there's ever a new kind of bad ground, it can't pass for the map's edge.
  claim if result == :off_the_map { not (20 <= point.x <= 1180 and 20 <= point.y <= 780) }

  if farm.pond.has(point) { return :in_the("pond") }
  for obstacle in farm.obstacles {
    if obstacle.kind != :trees and obstacle.shape.has(point) { return :in_the(obstacle.name) }
  }

  :off_the_map
}

test "feet are whole, with or without the comma" {
  for text in ["4800", "4,800", " 4,800 "] { expect whole_feet(text) == 4800 }
  for text in [
    "", ",", "4800.5", "4800.0", "48,00", "4,8,00", "4800,", "4 800", "48e2", "4800 ft",
  ] {
    expect whole_feet(text) is none
  }
}
