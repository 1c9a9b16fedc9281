// What the Northing and Easting fields show, and the reason under them.
import ../rules/plan { Letter, Station }
import ../words/entries { position_of }
import ../words/typed { Objection }

// All that the fields depend on: the chosen station, and everyone's letters.
pub data Situation { station: Station?, letters: List<Letter> }

pub data RefusedPosition { typed: (Text, Text), objection: Objection }

pub type PositionFields {
  pub northing: Text,
  pub easting: Text,
  refused: RefusedPosition? = none,
  situation: Situation,
}

// The station's own position, or nothing if none is chosen.
pub fn PositionFields.new(situation: Situation) -> PositionFields {
  position = situation.station.map(it => position_of(it.at))
  PositionFields {
    northing: position?.northing.with_commas() else "",
    easting: position?.easting.with_commas() else "",
    situation,
  }
}

pub fn PositionFields.reason(self) -> Text { @refused?.objection.sentence() else "" }

// What was typed stays. Move may have made this tab catch up with another, and since the refusal is
// newer than that change, `follow` mustn't see it as one.
pub fn PositionFields.refuse(edit self, objection: Objection, now: Situation) {
  @refused = RefusedPosition { typed: (@northing, @easting), objection }
  @situation = now
}

// What was typed stays, with any reason, except in the cases that are named here.
pub fn PositionFields.follow(edit self, now: Situation) {
  was = replace(edit @situation, now)
  is_elsewhere = (now.station?.letter, now.station?.at) != (was.station?.letter, was.station?.at)

  // A reason may name another station.
  is_reason_stale = @refused is not none and now.letters != was.letters

  // Text that she never tried to apply mustn't pass for a control point's position.
  is_untried_on_new_pin =
    now.is_pinned() and not was.is_pinned() and @refused?.typed != (@northing, @easting)

  if is_elsewhere or is_reason_stale or is_untried_on_new_pin {
    self = PositionFields(now)
  } else if @refused?.objection == :pinned and not now.is_pinned() {
    @refused = none
  }
}

fn Situation.is_pinned(self) -> Bool { @station?.is_pinned == true }
