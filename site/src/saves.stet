// The saved plan, which every tab shares. A tab that the browser has frozen misses the others'
// saves, so each way to change the plan is here, and starts from the newest one.
import storage
import widgets/toasts
import ./choice
import ./hand
import ./history
import ./keys
import ./rules/geometry { Point }
import ./rules/plan { Letter, Plan }
import ./rules/sight { Conditions }

live slot = storage.slot("plan", first_draft(), on.outside_change: follow_other_tab())

// The plan, apart from any drag that's going on.
pub live settled = @slot.value

// The plan as this tab last saved or heard it, whose letters the choice and the keys go by.
var known = copy @settled

// The page opens on a plan that nearly works, so that there's something to mend.
fn first_draft() -> Plan {
  points = [Point(410, 320), Point(660, 235), Point(930, 395), Point(810, 670), Point(545, 655)]
  Plan.through(points, Conditions { season: :winter, range: 400 }) catch _ {
    panic("the first draft is on open ground")
  }
}

// Changes a setting. That isn't a step to undo, and doesn't end a drag.
pub fn revise(change: pure fn(edit Plan)) {
  @slot.change(newest => {
    var next = copy newest
    change(edit next)
    supersede(edit newest, next)
  })
}

// A claim in app.stet names this call, to compare the plan before and after.
fn supersede(edit was: Plan, take now: Plan) { was = now }

// Changes the stations, as one step to undo.
pub fn settle<R, E>(change: fn(edit Plan) -> R fails E) -> R fails E {
  catch_up()
  var next = copy @settled
  outcome = change(edit next)
  hand.put_back()
  history.record(@settled, next)
  save(next)
  outcome
}

// Does the same to the station that this tab shows with a letter, if it's still there. `change` is
// handed the letter that it has now.
pub fn settle_station<E>(shown: Letter, change: fn(edit Plan, Letter) fails E) fails E {
  letter = catch_up_with_station(shown) else return
  settle(it => change(edit it, letter))
}

// Undoes or redoes a step.
pub fn step(direction: history.Direction) {
  hand.put_back()
  catch_up()
  save(history.step(direction, @settled))
}

fn save(next: Plan) {
  follow_letters(next)
  @slot.set(next)
}

// If this tab has missed a save, it hears it now, and `follow_other_tab` runs before this returns.
fn catch_up() { @slot.read_again() }

// Returns the letter that the station has now. The missed save may have given any letter to any
// station, so only its place can be trusted. If none stands there, there's nothing to act on.
pub fn catch_up_with_station(shown: Letter) -> Letter? {
  earlier = copy @settled
  catch_up()
  letter = @settled.letter_in_place_of(shown, earlier)
  if letter is none {
    choice.choose(:nothing)
    if keys.holder() is not none { keys.give_to(none) }
    toasts.show("Another tab has changed the plan, and that station is no longer where it was.")
  }

  letter
}

// Once another tab has changed the stations, a drag is out of date, and Undo would erase its work.
fn follow_other_tab() {
  if @settled.stations == @known.stations { return }
  follow_letters(@settled)
  hand.put_back()
  history.clear()
}

fn follow_letters(next: Plan) {
  choice.follow(@known, next)
  keys.follow(@known, next)
  @known = next
}
