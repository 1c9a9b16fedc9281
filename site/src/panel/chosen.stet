// The chosen station's position, to read or to type, its pin, and relettering from it.
import icons { Icon }
import ../desk
import ../map/markers { show_chosen }
import ../rules/plan { Station }
import ../words/entries { position_of }

pub view PositionForm(station: Station?) {
  var northing = ""
  var easting = ""
  var reason = ""
  live letters = desk.current.stations.map(it => it.letter)

  fn show_position() {
    position = desk.chosen_station.map(it => position_of(it.at))
    @northing = position?.northing.with_commas() else ""
    @easting = position?.easting.with_commas() else ""
    @reason = ""
  }

  task follow_station {
    restart on station

    show_position()
  }

  // The reason may name another station, by a letter that it no longer has.
  task follow_letters {
    restart on @letters

    if @reason != "" { show_position() }
  }

  fn move() {
    letter = station?.letter else return
    desk.retype(letter, @northing, @easting) catch refused {
      @reason = refused.reason
      return
    }

    show_position()
    show_chosen()
  }

  <form aria-label="The chosen station’s position" on.submit={move()}>
    <label>
      "Northing"
      <input inputmode="numeric" disabled={station is none} value={edit @northing}/>
    </label>
    <label>
      "Easting"
      <input inputmode="numeric" disabled={station is none} value={edit @easting}/>
    </label>
    <button disabled={station is none}>{button_label("Move", station)}</button>
    <p role="alert">{@reason}</p>
  </form>
}

pub view PinButton(station: Station?) {
  <button
    disabled={station is none}
    on.click={if station is some(it) { desk.set_pinned(it.letter, not it.is_pinned) }}
  >
    if station?.is_pinned == true {
      <Icon name={icons.pin_off}/>
      {button_label("Unpin", station)}
    } else {
      <Icon name={icons.pin}/>
      "{button_label("Pin", station)} as a control point"
    }
  </button>
}

pub view ReletterButton(station: Station?) {
  <button disabled={station is none} on.click={if station is some(it) { desk.reletter(it.letter) }}>
    <Icon name={icons.arrow_down_a_z}/>
    if station is some(it) { "Reletter from {it.name()}" } else { "Reletter" }
  </button>
}

fn button_label(verb: Str, station: Station?) -> Text {
  if station is some(it) { "{verb} {it.name()}" } else { verb }
}
