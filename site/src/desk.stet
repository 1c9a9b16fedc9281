// The plan that's being worked on. Every change to it goes through this file.
import ./rules/geometry { Point }
import ./rules/plan { Plan }
import ./rules/sight { Conditions, Season }

pub var current = first_draft()

pub live conditions = @current.conditions

// The page opens on a plan that nearly works, so that there's something to mend.
fn first_draft() -> Plan {
  points = [Point(330, 440), Point(590, 250), Point(930, 395), Point(820, 690), Point(430, 660)]
  Plan.through(points, Conditions { season: :winter, range: 500 }) catch _ {
    panic("the first draft is on open ground")
  }
}

pub fn set_season(season: Season) { @current.set_season(season) }
