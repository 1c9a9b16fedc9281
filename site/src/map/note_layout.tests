import random
import ../rules/scatter { scattered_plan }
import ../rules/sight { Conditions }

test "notes stay on the map, and off each other and the stations" (
  seed: u16,
  conditions: Conditions,
) {
  var chance = random.new(seed)
  scattered = scattered_plan(conditions, seed % 10, edit chance)
  survey = Survey(scattered.stations, conditions)
  areas = lay_out(notes.notes_on(survey, survey.in_season(:summer)), survey).map(it => it.area)
  for i, area in areas {
    expect area.left >= 0 and area.right <= 1200 and area.top >= 0 and area.bottom <= 800
    expect not areas[..i].any(it => it.overlaps(area))
    expect not survey.stations.any(it => area.shape().has(it.at))
  }
}

expect wrap("It strikes the farmhouse 104 ft out from E.")
  == ["It strikes the farmhouse", "104 ft out from E."]
