// The chosen station or corner. The map lights up what it can see, and the buttons act on it.
import ./rules/farm { Corner }
import ./rules/plan { Letter, Plan }

pub type Choice = nothing | station(Letter) | corner(Corner)

pub var chosen = Choice.nothing

pub fn choose(choice: Choice) { @chosen = choice }

// The same station stays chosen if it has a new letter.
pub fn follow(earlier: Plan, now: Plan) {
  if @chosen is :station(was) {
    choose(if now.letter_to_follow(was, earlier) is some(it) { :station(it) } else { :nothing })
  }
}
