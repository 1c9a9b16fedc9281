// A position that the chief has typed for a station.
import ../rules/farm
import ../rules/geometry { Point }
import ../rules/plan { Letter, Plan, Refusal, are_apart, keeps_pins }
import ./entries { Position, leads_to, point_at }
import ./refusals

pub data Refused { reason: Text }

pub fn retype(edit draft: Plan, letter: Letter, northing: Str, easting: Str) {
  claim if fails { identical(draft, old draft) }
  claim keeps_pins(old draft.stations, draft.stations)

  // The station goes to just the place that was typed, and never to somewhere near.
  claim if succeeds {
    whole_feet(northing) is some(north)
      and whole_feet(easting) is some(east)
      and every station in draft.stations {
        station.letter != letter
          or leads_to(Position { northing: north, easting: east }, station.at)
      }
  }

  if draft.find(letter)?.is_pinned == true { fail Refused { reason: refusals.explain(:pinned) } }

  position = Position {
    northing: whole_feet(northing) else fail not_whole("northing"),
    easting: whole_feet(easting) else fail not_whole("easting"),
  }

  point = point_at(position) else fail Refused { reason: off_the_map }
  draft.move(letter, point) catch refusal {
    fail Refused { reason: explain(refusal, draft, letter, point) }
  }
}

// A comma has to be in its place, since "48,00" may have been meant as a decimal.
fn whole_feet(text: Str) -> Int? {
  typed = text.trim()
  number = try typed.replace(",", "").to_int()
  if typed.has(',') and typed != number.with_commas() { none } else { number }
}

fn not_whole(field: Str) -> Refused {
  Refused { reason: "The {field} has to be a whole number of feet, such as 4,800." }
}

const off_the_map: Text = "That’s off the map, or within {farm.margin} ft of its edge."

// She can't see where a typed place is, so this names what's there.
fn explain(refusal: Refusal, draft: Plan, letter: Letter, point: Point) -> Text {
  near = draft.stations.first_where(it => it.letter != letter and not are_apart(it.at, point))
  if refusal == :crowded and near is some(other) {
    return "That’s less than {plan.min_spacing} ft from station {other.name()}."
  }

  if farm.pond.has(point) { return "That’s in the pond." }
  for obstacle in farm.obstacles {
    if obstacle.kind != :trees and obstacle.shape.has(point) {
      return "That’s in the {obstacle.name}."
    }
  }

  off_the_map
}

test "feet are whole, with or without the comma" {
  for text in ["4800", "4,800", " 4,800 "] { expect whole_feet(text) == 4800 }
  for text in [
    "", ",", "4800.5", "4800.0", "48,00", "4,8,00", "4800,", "4 800", "48e2", "4800 ft",
  ] {
    expect whole_feet(text) is none
  }
}
