// A state is a spot together with a set of goals. It's packed into one number, with the goals in
// the low bits, so that the search's tables can be flat lists.

pub data States { spot_count: Int, goal_count: Int }

// How many entries a table needs, to have one for each state.
pub fn States.count(self) -> Int { @spot_count << @goal_count }

pub fn States.goal_set_count(self) -> Int { 1 << @goal_count }

pub fn States.all_goals(self) -> Int { @goal_set_count() - 1 }

pub fn States.pack(self, spot: Int, goals: Int) -> Int { (spot << @goal_count) | goals }

pub fn States.unpack(self, state: Int) -> (Int, Int) {
  (state >> @goal_count, state & @all_goals())
}
