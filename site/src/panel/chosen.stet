// The chosen station's position, to read or to type, its pin, and relettering from it.
import icons { Icon }
import ../desk
import ../map/markers { show_chosen }
import ../rules/geometry { Point }
import ../rules/plan { Letter, Station }
import ../words/entries { position_of }
import ../words/typed { Objection }

// A reason may name another station, so it depends on everyone's letters.
data Situation { letter: Letter?, at: Point?, letters: List<Letter> }

// What was typed, and why it was refused. That stands for as long as the situation does.
data RefusedPosition { typed: (Text, Text), reason: Objection, situation: Situation }

live situation = Situation {
  letter: desk.chosen_station?.letter,
  at: desk.chosen_station?.at,
  letters: desk.current.stations.map(it => it.letter),
}

pub view PositionForm(station: Station?) {
  var northing = ""
  var easting = ""
  var refusal: RefusedPosition? = none

  fn show_position() {
    position = desk.chosen_station.map(it => position_of(it.at))
    @northing = position?.northing.with_commas() else ""
    @easting = position?.easting.with_commas() else ""
    @refusal = none
  }

  // A refusal can be newer than the change, if Move is what made this tab catch up with another.
  task follow_station {
    restart on @situation.letter, @situation.at

    if @refusal?.situation != @situation { show_position() }
  }

  task follow_letters {
    restart on @situation.letters

    if @refusal is some(it) and it.situation != @situation { show_position() }
  }

  task follow_pin {
    restart on station?.is_pinned

    if station?.is_pinned == true {
      // Text that was never applied mustn't pass for the control point's position.
      if @refusal?.typed != (@northing, @easting) { show_position() }
    } else if @refusal?.reason == :pinned {
      @refusal = none
    }
  }

  fn move() {
    letter = station?.letter else return
    desk.retype(letter, @northing, @easting) catch refused {
      @refusal = RefusedPosition {
        typed: (@northing, @easting),
        reason: refused,
        situation: @situation,
      }

      return
    }

    show_position()
    show_chosen()
  }

  <form aria-label="The chosen station’s position" on.submit={move()}>
    <label>
      "Northing"
      <input inputmode="numeric" disabled={station is none} value={edit @northing}/>
    </label>
    <label>
      "Easting"
      <input inputmode="numeric" disabled={station is none} value={edit @easting}/>
    </label>
    <button disabled={station is none}>{button_label("Move", station)}</button>
    <p role="alert">{@refusal?.reason.sentence() else ""}</p>
  </form>
}

pub view PinButton(station: Station?) {
  <button
    disabled={station is none}
    on.click={if station is some(it) { desk.set_pinned(it.letter, not it.is_pinned) }}
  >
    if station?.is_pinned == true {
      <Icon name={icons.pin_off}/>
      {button_label("Unpin", station)}
    } else {
      <Icon name={icons.pin}/>
      "{button_label("Pin", station)} as a control point"
    }
  </button>
}

pub view ReletterButton(station: Station?) {
  <button disabled={station is none} on.click={if station is some(it) { desk.reletter(it.letter) }}>
    <Icon name={icons.arrow_down_a_z}/>
    if station is some(it) { "Reletter from {it.name()}" } else { "Reletter" }
  </button>
}

fn button_label(verb: Str, station: Station?) -> Text {
  if station is some(it) { "{verb} {it.name()}" } else { verb }
}
