// What the page says about a season for which the search has no plan.
import ../rules/clearance { least_gap, leaves_room }
import ../rules/farm
import ../rules/geometry { Line }
import ../rules/plan { Station }
import ../rules/sight { Season }
import ./summary { listed }

pub fn why_no_plan(pins: [Station], season: Season) -> Text {
  reasons = pins.flat_map(pin => obstructions(pin, season))
  if reasons.is_empty() { return "The search found no {season.name} plan." }
  "There’s no {season.name} plan, because {listed(reasons)}."
}

// No line from the pin can leave room for these.
fn obstructions(pin: Station, season: Season) -> List<Text> {
  farm.obstacles.filter_map(obstacle => {
    if leaves_room([obstacle], season, Line(pin.at, pin.at)) { return none }
    place = if obstacle.shape.has(pin.at) { "in" } else { "within {least_gap} ft of" }
    "station {pin.name()} is {place} the {obstacle.name}"
  })
}
