// The plan that's being worked on. Every change to it goes through this file.
import storage
import widgets/toasts
import ./choice { choose }
import ./hand
import ./history
import ./keys
import ./rules/farm
import ./rules/fitness
import ./rules/geometry { Point }
import ./rules/plan { Letter, Plan, Refusal, Station }
import ./rules/seasons { Seasons }
import ./rules/sight { Conditions, Range, Season }
import ./rules/survey { Survey }
import ./words/notes { notes_on }
import ./words/refusals { explain, unpin_to_reletter }
import ./words/typed

live saved = storage.slot("plan", first_draft(), on.outside_change: follow_other_tab())
live settled = @saved.value

// The plan as this tab last saved or heard it, to tell whether another tab has changed any station.
var known = copy @settled

pub live carried = hand.carried

pub live current = with_carried(@settled, @carried)
pub live conditions = @current.conditions
pub live terms = @settled.terms()
pub live findings = Survey(@current.stations, @conditions)
pub live both_seasons = Seasons(@findings)
pub live map_notes = notes_on(@findings, @both_seasons.summer)

pub live chosen_station = if choice.chosen is :station(letter) {
  @current.find(letter)
} else {
  none
}

pub live viewpoint = if choice.chosen is :corner(corner) {
  some(corner.at)
} else {
  @chosen_station?.at
}

// The page opens on a plan that nearly works, so that there's something to mend.
fn first_draft() -> Plan {
  points = [Point(410, 320), Point(660, 235), Point(930, 395), Point(810, 670), Point(545, 655)]
  Plan.through(points, Conditions { season: :winter, range: 400 }) catch _ {
    panic("the first draft is on open ground")
  }
}

fn with_carried(take shown: Plan, station: Station?) -> Plan {
  var moved = shown
  if station is some(it) {
    moved.move(it.letter, it.at) catch _ { return shown }
  }

  moved
}

pub fn set_season(season: Season) { revise(it => it.set_season(season)) }

pub fn set_range(range: Range) { revise(it => it.set_range(range)) }

pub fn set_stays_on_parcel(is_on: Bool) { revise(it => it.set_stays_on_parcel(is_on)) }

// Changes a setting of the newest saved plan, which may be another tab's.
fn revise(change: pure fn(edit Plan)) {
  @saved.change(newest => {
    var next = copy newest
    change(edit next)
    supersede(edit newest, next)
  })
}

// A claim in app.stet names this call, to compare the plan before and after.
fn supersede(edit was: Plan, take now: Plan) { was = now }

pub fn pick_up(drawn: Letter) -> Letter? {
  letter = try newest_letter(drawn)
  choose(:station(letter))
  hand.hold(@settled.find(letter))
  letter
}

// Over another station, the carried one waits at its last good place.
pub fn carry_to(point: Point) {
  station = @carried else return
  var trial = copy @settled
  trial.move(station.letter, farm.open_ground_near(point)) catch _ { return }
  hand.hold(trial.find(station.letter))
}

pub fn set_down() {
  station = copy (@carried else return)
  put_back()
  letter = newest_letter(station.letter) else return
  settle(it => {
    if it.find(letter)?.at != station.at { it.move(letter, station.at) }
  }) catch refusal {
    refuse(refusal)
  }
}

pub fn put_back() { hand.hold(none) }

pub fn nudge(drawn: Letter, east: Int, south: Int) {
  letter = newest_letter(drawn) else return
  choose(:station(letter))
  settle(it => {
    station = it.find(letter) else return
    it.move(letter, Point(station.at.x + east, station.at.y + south))
  }) catch refusal {
    if refusal == :pinned { refuse(refusal) }
  }
}

pub fn retype(drawn: Letter, northing: Str, easting: Str) {
  letter = newest_letter(drawn) else return
  settle(it => typed.retype(edit it, letter, northing, easting))
}

pub fn add_station(point: Point) -> Letter? {
  letter = settle(it => it.add(point)) catch refusal {
    refuse(refusal)
    return none
  }

  choose(:station(letter))
  Window.focus("station-{letter}")
  letter
}

pub fn remove_station(drawn: Letter) {
  letter = newest_letter(drawn) else return
  settle(it => it.remove(letter)) catch refusal { return refuse(refusal) }
  choose(:nothing)
}

pub fn set_pinned(drawn: Letter, is_pinned: Bool) {
  letter = newest_letter(drawn) else return
  settle(it => it.set_pinned(letter, is_pinned)) catch refusal { refuse(refusal) }
}

pub fn reletter(drawn: Letter) {
  first = newest_letter(drawn) else return
  settle(it => it.reletter(first)) catch refused { toasts.show(unpin_to_reletter(refused.pins)) }
}

pub fn clear() {
  settle(it => it.clear())
  choose(:nothing)
}

// A tab that missed another's save may still be offering a plan for the old terms.
pub fn borrow(suggestion: Plan) {
  if settle(it => fitness.borrow(edit it, suggestion)) {
    choose(:nothing)
  } else {
    toasts.show("Another tab has changed the plan, so the search is starting over.")
  }
}

// Changes the newest saved plan, as one step to undo.
fn settle<R, E>(change: fn(edit Plan) -> R fails E) -> R fails E {
  var next = newest_plan()
  outcome = change(edit next)
  put_back()
  history.record(@settled, next)
  save(next)
  outcome
}

fn save(next: Plan) {
  keep_up_with(next)
  @saved.set(next)
}

// The choice and the keys each stay with their station, if it has a new letter.
fn keep_up_with(next: Plan) {
  choice.follow(@known, next)
  keys.follow(@known, next)
  @known = next
}

// A tab that the browser has frozen doesn't hear other tabs' saves, so `settled` may be behind.
pub fn newest_plan() -> Plan {
  @saved.read_again()
  copy @settled
}

// The save that it missed may have given any letter to any station, so only the place can be
// trusted. If no station stands there now, this says so, and there's nothing to act on.
fn newest_letter(drawn: Letter) -> Letter? {
  shown = copy @settled
  letter = newest_plan().letter_in_place_of(drawn, shown)
  if letter is none {
    choose(:nothing)
    if keys.holder() is not none { keys.give_to(none) }
    toasts.show("Another tab has changed the plan, and that station is no longer where it was.")
  }

  letter
}

pub fn step(direction: history.Direction) {
  put_back()
  save(history.step(direction, newest_plan()))
}

// Once another tab has changed the stations, Undo would erase its work.
fn follow_other_tab() {
  if @settled.stations == @known.stations { return }
  keep_up_with(@settled)
  put_back()
  history.clear()
}

pub fn refuse(refusal: Refusal) { toasts.show(explain(refusal)) }
