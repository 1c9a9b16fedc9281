// The sentences that sum up a survey.
import ../rules/farm
import ../rules/seasons { Seasons }
import ../rules/sight { Conditions }
import ../rules/survey { Coverage, Leg, Survey, all_see_neighbors, is_seen, works }

pub fn headline(survey: Survey) -> Text {
  claim result.starts_with("Every corner is seen")
    == every corner in farm.corners { is_seen(corner, survey.stations, survey.conditions) }

  (unseen, season) = (survey.unseen(), survey.conditions.season.name)
  if unseen.size == survey.corners.size { return "All {unseen.size} corners remain unseen" }
  if unseen.size == 1 { return "Corner {numbers(unseen)} remains unseen in {season}" }
  if unseen.size > 1 { return "Corners {numbers(unseen)} remain unseen in {season}" }
  if not survey.is_closed {
    return "Every corner is seen in {season}, but the loop is open"
  }

  "Every corner is seen in {season}, from {survey.stations.size} setups"
}

// The line under the headline, which is about the loop.
pub fn deck(survey: Survey) -> Text {
  claim result.starts_with("The loop is closed")
    == (survey.stations.size >= 3 and all_see_neighbors(survey.stations, survey.conditions))

  (count, broken) = (survey.stations.size, survey.broken_legs())
  if survey.is_closed {
    return "The loop is closed: each of its {count} stations can see both its neighbors."
  }

  if count == 0 {
    return "There are no stations yet. Click the map to set up the first."
  }

  if count < 3 {
    return "There is no loop yet. It takes 3 stations, and this plan has {count}."
  }

  "The loop of {count} stations is open, because {name_legs(broken)} can’t be shot."
}

pub fn delay_verdict(both: Seasons) -> Text {
  spec stations = both.winter.stations
  spec range = both.winter.conditions.range
  spec in_winter = works(stations, Conditions { season: :winter, range })
  spec in_summer = works(stations, Conditions { season: :summer, range })
  claim result.starts_with("Yes.") == (in_winter and in_summer)
  claim result.starts_with("No. It works in winter") == (in_winter and not in_summer)

  (winter, summer) = (both.winter, both.summer)
  proof seasons.summer_plans_last(stations, range)
  if summer.is_complete() { return "Yes. It works with the leaves on or off." }

  (corners, legs) = (summer.corners_lost_since(winter), summer.legs_lost_since(winter))
  proof seasons.a_spoiled_plan_has_a_loss(both, corners, legs)
  var losses = List<Text>()
  if not corners.is_empty() { losses.push(name_corners(corners)) }
  if not legs.is_empty() { losses.push(name_legs(legs)) }

  if losses.is_empty() { return "It doesn’t work in either season yet." }
  lost = losses.join(", along with ")
  if winter.is_complete() { return "No. It works in winter, but summer takes {lost}." }
  "It doesn’t work in winter yet, and summer also takes {lost}."
}

pub fn tally(survey: Survey) -> Text {
  covered = survey.corners.count(it => it.is_covered())
  "{covered} of {survey.corners.size} corners, loop {if survey.is_closed { "closed" } else { "open" }}"
}

fn name_corners(corners: [Coverage]) -> Text {
  "{if corners.size == 1 { "corner" } else { "corners" }} {numbers(corners)}"
}

fn numbers(corners: [Coverage]) -> Text { listed(corners.map(it => "{it.corner.number}")) }

fn name_legs(legs: [Leg]) -> Text {
  match legs.size {
    1 => "leg {legs[0].name()}"
    2 | 3 => "legs {listed(legs.map(leg => leg.name()))}"
    else => "{legs.size} legs"
  }
}

pub fn listed(items: [Text]) -> Text {
  if items.size < 2 { return items.join("") }
  "{items[..items.size - 1].join(", ")} and {items[items.size - 1]}"
}

expect listed(["1", "2", "3"]) == "1, 2 and 3"
