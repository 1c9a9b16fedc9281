// The plan that's being worked on. Every change to it goes through this file.
import ./rules/geometry { Point }
import ./rules/plan { Plan }
import ./rules/sight { Conditions, Range, Season }
import ./rules/survey { Survey }

pub var current = first_draft()

pub live conditions = @current.conditions
pub live findings = Survey(@current.stations, @conditions)

// The page opens on a plan that nearly works, so that there's something to mend.
fn first_draft() -> Plan {
  points = [Point(410, 320), Point(660, 235), Point(930, 395), Point(810, 670), Point(545, 655)]
  Plan.through(points, Conditions { season: :winter, range: 400 }) catch _ {
    panic("the first draft is on open ground")
  }
}

pub fn set_season(season: Season) { @current.set_season(season) }

pub fn set_range(range: Range) { @current.set_range(range) }
