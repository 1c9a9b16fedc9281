// The controls beside the map.
import icons { Icon }
import ../desk
import ../hand
import ../history
import ../map/markers { show_station }
import ../rules/sight
import ../saves
import ./chosen { PinButton, PositionForm, ReletterButton }

pub view SeasonSwitch() {
  // Changing the season never moves a station, whether it's settled or being dragged.
  claim never uses Storage except [saves.revise]
  claim never uses hand.hold except [saves.follow_other_tab]

  <label class="season-switch">
    <input
      type="checkbox"
      role="switch"
      aria-label="Summer, leaves on"
      checked={desk.conditions.season == :summer}
      on.change={desk.set_season(if checked { :summer } else { :winter })}
    />
    <span class="off">
      <Icon name={icons.snowflake}/><b>"Winter"</b><small>"Leaves off"</small>
    </span>
    <span class="on"><Icon name={icons.leaf}/><b>"Summer"</b><small>"Leaves on"</small></span>
  </label>
}

pub view StationTools() {
  fn add() {
    letter = desk.add_station() else return
    show_station(letter)
  }

  <section>
    <h2>{desk.current.stations.size.with_noun("tripod setup", "tripod setups")}</h2>
    <p id="how-to">
      "Drag a station, or nudge it with the arrow keys. Click open ground to add one."
    </p>
    <div class="buttons">
      <button on.click={add()}><Icon name={icons.plus}/>"Add"</button>
      if desk.chosen_station is some(station) {
        <button class="remove" on.click={desk.remove_station(station.letter)}>
          "Remove {station.name()}"
        </button>
      } else {
        <button class="remove" disabled>"Remove"</button>
      }
      <button disabled={desk.current.stations.all(it => it.is_pinned)} on.click={desk.clear()}>
        "Clear all"
      </button>
    </div>
    <PositionForm station={desk.chosen_station}/>
    <PinButton station={desk.chosen_station}/>
    <ReletterButton station={desk.chosen_station}/>
    <div class="buttons">
      <button disabled={not history.can_undo} on.click={saves.step(:back)}>
        <Icon name={icons.undo_2}/>"Undo"
      </button>
      <button disabled={not history.can_redo} on.click={saves.step(:forward)}>
        <Icon name={icons.redo_2}/>"Redo"
      </button>
    </div>
  </section>
}

pub view RangeSlider() {
  claim never uses Storage except [saves.revise]
  claim never uses hand.hold except [saves.follow_other_tab]

  <div class="range">
    <label for="range">"Instrument range"</label>
    <output for="range">"{desk.conditions.range.with_commas()} ft"</output>
    <input
      id="range"
      type="range"
      min={sight.min_range}
      max={sight.max_range}
      step="10"
      value={desk.conditions.range}
      on.input={desk.set_range(value)}
    />
    <small>"The longest shot, to a corner or along the loop."</small>
  </div>
}
