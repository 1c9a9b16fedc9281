// The chosen station's position, to read or to type, its pin, and relettering from it.
import icons { Icon }
import ../desk
import ../map/markers { show_chosen }
import ../rules/plan { Station }
import ./position_fields { PositionFields, Situation }

live situation = Situation {
  station: desk.chosen_station,
  letters: desk.current.stations.map(it => it.letter),
}

pub view PositionForm(station: Station?) {
  var fields = PositionFields(@situation)

  task follow_plan {
    restart on @situation

    @fields.follow(@situation)
  }

  fn move() {
    letter = station?.letter else return
    desk.retype(letter, @fields.northing, @fields.easting) catch objection {
      return @fields.refuse(objection, @situation)
    }

    @fields = PositionFields(@situation)
    show_chosen()
  }

  <form aria-label="The chosen station’s position" on.submit={move()}>
    <label>
      "Northing"
      <input inputmode="numeric" disabled={station is none} value={edit @fields.northing}/>
    </label>
    <label>
      "Easting"
      <input inputmode="numeric" disabled={station is none} value={edit @fields.easting}/>
    </label>
    <button disabled={station is none}>{button_label("Move", station)}</button>
    <p role="alert">{@fields.reason()}</p>
  </form>
}

pub view PinButton(station: Station?) {
  <button
    disabled={station is none}
    on.click={if station is some(it) { desk.set_pinned(it.letter, not it.is_pinned) }}
  >
    if station?.is_pinned == true {
      <Icon name={icons.pin_off}/>
      {button_label("Unpin", station)}
    } else {
      <Icon name={icons.pin}/>
      "{button_label("Pin", station)} as a control point"
    }
  </button>
}

pub view ReletterButton(station: Station?) {
  <button disabled={station is none} on.click={if station is some(it) { desk.reletter(it.letter) }}>
    <Icon name={icons.arrow_down_a_z}/>
    if station is some(it) { "Reletter from {it.name()}" } else { "Reletter" }
  </button>
}

fn button_label(verb: Str, station: Station?) -> Text {
  if station is some(it) { "{verb} {it.name()}" } else { verb }
}
