import random
import ../rules/scatter { scattered_plan }
import ../rules/sight { Conditions }

test "a blocked leg's note gives the distance to its strike, rounded up" (
  seed: u16,
  conditions: Conditions,
) {
  var chance = random.new(seed)
  scattered = scattered_plan(conditions, 8, edit chance)
  for leg in Survey(scattered.stations, conditions).legs {
    :blocked(strike) = leg.shot.sight else continue
    (part, whole) = (i128(strike.share.part), i128(strike.share.whole))
    if part == 0 { continue }

    words = broken_leg(leg).body.replace(",", "")
    [said] = words.split(' ').list().filter_map(it => it.to_int()) else panic("it has one number")
    exact = leg.shot.line.squared_length() * part * part
    expect (said - 1).pow(2) * whole * whole < exact <= said.pow(2) * whole * whole
  }
}
