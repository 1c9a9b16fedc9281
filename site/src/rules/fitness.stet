// What makes a plan fit to suggest, however it was found.
import ./clearance { has_clearance, leaves_room }
import ./farm
import ./geometry { Line, Point }
import ./plan { Plan, Station, Terms, keeps_pins }
import ./road
import ./shape { covers }
import ./survey { Survey, works }

// Replaces the plan, unless the suggestion was made for other terms than it has now.
pub fn borrow(edit current: Plan, suggestion: Plan) -> Bool {
  claim if result {
    current == suggestion and fits(current, (old current).terms())
  } else {
    identical(current, old current)
  }

  claim keeps_pins(old current.stations, current.stations)

  if not is_fit_to_suggest(suggestion, current.terms()) { return false }
  current = copy suggestion
  true
}

// This says what's asked, and `is_fit_to_suggest` checks it. They're written apart, so that one
// slip can't change both.
pub spec fn fits(found: Plan, terms: Terms) -> Bool {
  found.conditions.range == terms.range
    and found.stays_on_parcel == terms.stays_on_parcel
    and works(found.stations, found.conditions)
    // It has the chief's pins, and no others.
    and every pin in terms.pins { found.stations.has(pin) }
    and every station in found.stations { not station.is_pinned or terms.pins.has(station) }
    // Each line that the page draws has 3 ft to spare.
    and has_room_to_spare(Survey(found.stations, found.conditions))
    // The loop never doubles back.
    and has_wide_angles(found.stations)
    // No tripod is added in traffic.
    and every station in found.stations { station.is_pinned or not road.is_paved(station.at) }
    // Nor is one added on a neighbor's land, if the chief has ruled that out.
    and every station in found.stations {
      station.is_pinned or not terms.stays_on_parcel or covers(farm.parcel, station.at)
    }
}

pub fn is_fit_to_suggest(found: Plan, terms: Terms) -> Bool {
  claim if result { fits(found, terms) }

  (drawn, season) = (Survey(found.stations, found.conditions), found.conditions.season)
  found.terms() == terms
    and drawn.is_complete()
    and has_wide_angles(drawn.stations)
    and drawn.stations.all(station => station.is_pinned or may_add(station.at, terms))
    and drawn.legs.all(leg => leaves_room(farm.obstacles, season, leg.shot.line))
    and drawn.corners.all(
      it => it.shot is some(shot) and leaves_room(farm.obstacles, season, shot.line)
    )
}

fn may_add(point: Point, terms: Terms) -> Bool {
  not road.is_paved(point) and (not terms.stays_on_parcel or farm.parcel.has(point))
}

spec fn has_room_to_spare(drawn: Survey) -> Bool {
  season = drawn.conditions.season
  every leg in drawn.legs { has_clearance(farm.obstacles, season, leg.shot.line) }
    and every coverage in drawn.corners {
      coverage.shot is some(shot) and has_clearance(farm.obstacles, season, shot.line)
    }
}

fn has_wide_angles(stations: [Station]) -> Bool {
  for i, station in stations {
    previous = stations[(i + stations.size - 1) % stations.size]
    next = stations[(i + 1) % stations.size]
    if not is_wide_angle(previous.at, station.at, next.at) { return false }
  }

  true
}

// Whether the two legs at a station make 20° or more. The tangent of 20° is just under 0.364.
pub fn is_wide_angle(previous: Point, station: Point, next: Point) -> Bool {
  (back, ahead) = (Line(station, previous), Line(station, next))
  1000 * back.side_of(next).abs() >= 364 * back.offset().dot(ahead.offset())
}
