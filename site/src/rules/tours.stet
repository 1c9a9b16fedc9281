// The least that's left of a loop through pins, if it could turn as sharply as it liked. Pins and
// corners taken one at a time say too little, and the search would drown in hopeless routes.
import ./plan
import ./spots { Spot }

const too_many: u8 = 255

// At `(spot << goal_count) | goals`, this has the fewest legs from that spot to the first, by a way
// that meets all of those goals.
pub fn legs_home(spots: [Spot], goal_count: Int) -> List<u8> {
  var legs = legs_out(spots, goal_count)

  // A way that meets one more goal will do too.
  for goal in 0..goal_count {
    bit = 1 << goal
    for block in 0..legs.size by 2 * bit {
      for state in block..block + bit { legs[state] = min(legs[state], legs[state + bit]) }
    }
  }

  legs
}

// The same, for ways that meet just those goals. It goes breadth first from the first spot.
fn legs_out(spots: [Spot], goal_count: Int) -> List<u8> {
  // Sets of spots have a bit for each, so that 32 neighbors are tried at once.
  words = spots.size.ceil_div(32)
  var in_view = List.filled(words * spots.size, u32(0))
  for here, spot in spots {
    for next in spot.neighbors { in_view[here * words + next / 32] |= u32(1) << (next % 32) }
  }

  // For each set of goals, these are the spots that a way has already gone on to.
  var tried = List.filled(words << goal_count, u32(0))
  var legs = List.filled(spots.size << goal_count, too_many), waiting = Deque<Int>()
  legs[spots[0].goals] = 0
  waiting.push_back(spots[0].goals)
  while waiting.pop_front() is some(state) and legs[state] < plan.max_stations {
    (here, met) = (state >> goal_count, state & ((1 << goal_count) - 1))
    for word in 0..words {
      var untried = in_view[here * words + word] & ~tried[met * words + word]
      tried[met * words + word] |= untried
      while untried != 0 {
        next = word * 32 + untried.trailing_zeros()
        untried &= untried - 1
        reached = (next << goal_count) | met | spots[next].goals
        if legs[reached] != too_many { continue }
        legs[reached] = legs[state] + 1
        waiting.push_back(reached)
      }
    }
  }

  legs
}
