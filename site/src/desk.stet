// The plan as the page shows it, and what the controls can do to it.
import widgets/toasts
import ./choice { choose }
import ./hand
import ./keys
import ./rules/fitness
import ./rules/geometry { Point }
import ./rules/plan { Letter, Plan, Refusal, Station }
import ./rules/seasons { Seasons }
import ./rules/sight { Range, Season }
import ./rules/survey { Survey }
import ./saves
import ./words/notes { notes_on }
import ./words/refusals { explain, unpin_to_reletter }
import ./words/typed

pub live current = with_carried(saves.settled, hand.carried)
pub live conditions = @current.conditions
pub live terms = saves.settled.terms()
pub live findings = Survey(@current.stations, @conditions)
pub live both_seasons = Seasons(@findings)
pub live map_notes = notes_on(@findings, @both_seasons.summer)

pub live chosen_station = if choice.chosen is :station(letter) {
  @current.find(letter)
} else {
  none
}

pub live viewpoint = if choice.chosen is :corner(corner) {
  some(corner.at)
} else {
  @chosen_station?.at
}

fn with_carried(take shown: Plan, station: Station?) -> Plan {
  var moved = shown
  if station is some(it) {
    moved.move(it.letter, it.at) catch _ { return shown }
  }

  moved
}

pub fn set_season(season: Season) { saves.revise(it => it.set_season(season)) }

pub fn set_range(range: Range) { saves.revise(it => it.set_range(range)) }

pub fn set_stays_on_parcel(is_on: Bool) { saves.revise(it => it.set_stays_on_parcel(is_on)) }

pub fn nudge(shown: Letter, east: Int, south: Int) {
  saves.settle_station(shown, (it, letter) => {
    choose(:station(letter))
    station = it.find(letter) else return
    it.move(letter, Point(station.at.x + east, station.at.y + south))
  }) catch refusal {
    if refusal == :pinned { refuse(refusal) }
  }
}

pub fn retype(shown: Letter, northing: Str, easting: Str) {
  saves.settle_station(shown, (it, letter) => typed.retype(edit it, letter, northing, easting))
}

// Without a point, this finds a vacant one.
pub fn add_station(at: Point? = none) -> Letter? {
  letter = saves.settle(it => it.add(at else it.vacant_spot())) catch refusal {
    refuse(refusal)
    return none
  }

  choose(:station(letter))
  keys.give_to_added(letter)
  letter
}

pub fn remove_station(shown: Letter) {
  saves.settle_station(shown, (it, letter) => it.remove(letter)) catch refusal {
    return refuse(refusal)
  }

  choose(:nothing)
}

pub fn set_pinned(shown: Letter, is_pinned: Bool) {
  saves.settle_station(shown, (it, letter) => it.set_pinned(letter, is_pinned)) catch refusal {
    refuse(refusal)
  }
}

pub fn reletter(shown: Letter) {
  saves.settle_station(shown, (it, first) => it.reletter(first)) catch refused {
    toasts.show(unpin_to_reletter(refused.pins))
  }
}

pub fn clear() {
  saves.settle(it => it.clear())
  choose(:nothing)
}

// A tab that missed another's save may still be offering a plan for the old terms.
pub fn borrow(suggestion: Plan) {
  if saves.settle(it => fitness.borrow(edit it, suggestion)) {
    choose(:nothing)
  } else {
    toasts.show("Another tab has changed the plan, so the search is starting over.")
  }
}

pub fn refuse(refusal: Refusal) { toasts.show(explain(refusal)) }
