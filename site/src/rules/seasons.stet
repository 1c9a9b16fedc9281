// One plan, surveyed with the leaves off and with them on.
import ./farm
import ./plan { Station }
import ./sight { Conditions, Range, can_see }
import ./survey { Coverage, Leg, Survey, works }

pub type Seasons { pub readonly winter: Survey, pub readonly summer: Survey }
  claim @winter.conditions.season == :winter and @summer.conditions.season == :summer
  claim @winter.stations == @summer.stations
    and @winter.conditions.range == @summer.conditions.range

pub fn Seasons.new(now: Survey) -> Seasons {
  claim result.winter.stations == now.stations
  claim result.winter.conditions.range == now.conditions.range

  Seasons { winter: now.in_season(:winter), summer: now.in_season(:summer) }
}

// A plan that works in summer works in winter too.
pub proof fn summer_plans_last(stations: [Station], range: Range) {
  claim if works(stations, Conditions { season: :summer, range }) {
    works(stations, Conditions { season: :winter, range })
  }
}

// If summer spoils a plan, there's a corner or a leg to name.
pub proof fn a_spoiled_plan_has_a_loss(both: Seasons, corners: [Coverage], legs: [Leg]) {
  require corners == both.summer.corners_lost_since(both.winter)
  require legs == both.summer.legs_lost_since(both.winter)

  claim if both.winter.is_complete() and corners.is_empty() and legs.is_empty() {
    both.summer.is_complete()
  }

  if both.winter.is_complete() and corners.is_empty() and legs.is_empty() {
    prove every leg in both.summer.legs { not legs.has(leg) }
    proof survey.clear_legs_close(both.summer)
    prove both.summer.is_closed
    prove every coverage in both.summer.corners { not corners.has(coverage) }
    prove every coverage in both.summer.corners { coverage.is_covered() }
  }
}
