import random
import ./geometry { Point }

// Tries every way of up to `legs` legs.
fn can_get_home(spots: [Spot], here: Int, unmet: Int, legs: Int) -> Bool {
  rest = unmet & ~spots[here].goals
  if here == 0 and rest == 0 { return true }
  legs > 0 and spots[here].neighbors.any(next => can_get_home(spots, next, rest, legs - 1))
}

test "the table agrees with trying every way" (seed: u16) {
  var chance = random.new(seed)
  var spots = List.filled_by(40, _ => Spot { at: Point(0, 0), goals: 1 << chance.below(3) })
  for _ in 0..50 {
    (a, b) = (chance.below(40), chance.below(40))
    spots[a].neighbors.push(b)
    spots[b].neighbors.push(a)
  }

  legs = legs_home(spots, States { spot_count: 40, goal_count: 3 })
  for state, fewest in legs {
    for most in 0..5 {
      expect (fewest <= most) == can_get_home(spots, state >> 3, state & 7, most)
    }
  }
}
