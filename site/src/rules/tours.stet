// The least that's left of a loop through pins, if it could turn as sharply as it liked. Pins and
// corners taken one at a time say too little, and the search would drown in hopeless routes.
import ./plan
import ./spots { Spot }
import ./states { States }

const too_many: u8 = 255

// For each state, this has the fewest legs from its spot to the first, by a way that meets all of
// its goals.
pub fn legs_home(spots: [Spot], states: States) -> List<u8> {
  var legs = legs_out(spots, states)

  // A way that meets one more goal will do too.
  for goal in 0..states.goal_count {
    bit = 1 << goal
    for block in 0..legs.size by 2 * bit {
      for state in block..block + bit { legs[state] = min(legs[state], legs[state + bit]) }
    }
  }

  legs
}

// The same, for ways that meet just those goals. It goes breadth first from the first spot.
fn legs_out(spots: [Spot], states: States) -> List<u8> {
  // Sets of spots have a bit for each, so that 32 neighbors are tried at once.
  words = spots.size.ceil_div(32)
  var in_view = List.filled(words * spots.size, u32(0))
  for here, spot in spots {
    for next in spot.neighbors { in_view[here * words + next / 32] |= u32(1) << (next % 32) }
  }

  // For each set of goals, these are the spots that a way has already gone on to.
  var tried = List.filled(words * states.goal_set_count(), u32(0))
  var legs = List.filled(states.count(), too_many), waiting = Deque<Int>()
  start = states.pack(0, spots[0].goals)
  legs[start] = 0
  waiting.push_back(start)
  while waiting.pop_front() is some(state) and legs[state] < plan.max_stations {
    (here, met) = states.unpack(state)
    for word in 0..words {
      var untried = in_view[here * words + word] & ~tried[met * words + word]
      tried[met * words + word] |= untried
      while untried != 0 {
        next = word * 32 + untried.trailing_zeros()
        untried &= untried - 1
        reached = states.pack(next, met | spots[next].goals)
        if legs[reached] != too_many { continue }
        legs[reached] = legs[state] + 1
        waiting.push_back(reached)
      }
    }
  }

  legs
}
