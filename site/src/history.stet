// The plans that Undo and Redo can bring back.
import extra/undo
import ./rules/plan { Plan }

var plans = undo.History<Plan>.new()

pub live can_undo = @plans.can_undo()
pub live can_redo = @plans.can_redo()

// A change is a step to undo only if it changes the stations.
pub fn record(before: Plan, after: Plan) {
  if after.stations != before.stations { @plans.record(before) }
}

pub fn clear() { @plans.clear() }

pub type Direction = back | forward

// Takes a step from this plan, and returns the one that it leads to. That has other stations, but
// the settings as they are now.
pub fn step(direction: Direction, now: Plan) -> Plan {
  var restored = copy now
  match direction {
    :back => @plans.undo(edit restored)
    :forward => @plans.redo(edit restored)
  }

  restored.set_season(now.conditions.season)
  restored.set_range(now.conditions.range)
  restored.set_stays_on_parcel(now.stays_on_parcel)
  restored
}
