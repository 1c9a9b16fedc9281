// The annotations: what each says, and what it points at.
import ../rules/farm
import ../rules/geometry { Line, Point }
import ../rules/sight { Strike }
import ../rules/survey { Coverage, Leg, Survey }

pub type Tone = fault | warning | tip

pub data Note { key title: Text, body: Text, target: Point, tone: Tone }

// The most pressing come first. `delayed` is the same plan in summer.
pub fn notes_on(survey: Survey, delayed: Survey) -> List<Note> {
  survey.unseen().filter_map(unseen_corner)
    + survey.broken_legs().map(broken_leg)
    + delayed.corners_lost_since(survey).map(doomed_corner)
    + delayed.legs_lost_since(survey).filter_map(doomed_leg)
    + spare_station(survey)
}

fn unseen_corner(coverage: Coverage) -> Note? {
  shot = try coverage.shot
  nearest = shot.station.name()
  body = if shot.sight is :blocked(strike) {
    "The {culprit(strike)} hides it from station {nearest}."
  } else {
    "It’s out of range, {feet(shot.line)} from station {nearest}."
  }

  Note {
    title: "Corner {coverage.corner.number} is unseen",
    body,
    target: shot.line.to,
    tone: :fault,
  }
}

fn broken_leg(leg: Leg) -> Note {
  shot = leg.shot
  :blocked(strike) = shot.sight else {
    body = "At {feet(shot.line)}, it’s beyond the instrument’s range."
    return Note {
      title: "Leg {leg.name()} is too long",
      body,
      target: shot.line.middle(),
      tone: :fault,
    }
  }

  target = shot.line.at(strike.share)
  body = if strike.share.part == 0 {
    "Station {shot.station.name()} is under the leaves of the {culprit(strike)}."
  } else {
    distance = shot.line.feet_to(strike.share).with_commas()
    "It strikes the {culprit(strike)} {distance} ft out from {shot.station.name()}."
  }

  Note { title: "Leg {leg.name()} is blocked", body, target, tone: :fault }
}

fn doomed_corner(coverage: Coverage) -> Note {
  title = "Corner {coverage.corner.number} won’t last"
  Note {
    title,
    body: "It’s seen only through bare branches.",
    target: coverage.corner.at,
    tone: :warning,
  }
}

fn doomed_leg(leg: Leg) -> Note? {
  :blocked(strike) = leg.shot.sight else return none
  title = "Leg {leg.name()} won’t last"
  body = "In summer the {culprit(strike)} will cut it here."
  Note { title, body, target: leg.shot.line.at(strike.share), tone: :warning }
}

// Only one is named, since two that could each be spared may not both be.
fn spare_station(survey: Survey) -> List<Note> {
  spare = survey.spare_station() else return []
  body = "The plan works in {survey.conditions.season.name} without it."
  [Note { title: "Station {spare.name()} can go", body, target: spare.at, tone: :tip }]
}

pub fn culprit(strike: Strike) -> Text { farm.obstacles[strike.obstacle].name }

pub fn feet(line: Line) -> Text { "{line.feet().with_commas()} ft" }
