// The markers for the boundary corners and the stations.
import ../desk
import ../rules/plan { Station }
import ../rules/survey { Coverage }
import ./pointer

pub view CornerMarker(coverage: Coverage) {
  live corner = coverage.corner
  live is_chosen = desk.chosen == :corner(@corner)

  fn toggle() {
    desk.choose(if @is_chosen { :nothing } else { :corner(@corner) })
  }

  <g
    class="corner"
    class.unseen={not coverage.is_covered()}
    transform="translate({@corner.at.x} {@corner.at.y})"
    class.chosen={@is_chosen}
    role="button"
    tabindex="0"
    aria-label="Corner {@corner.number}"
    aria-pressed={@is_chosen}
    on.pointerdown={event.stop_propagation()}
    on.click={toggle()}
    on.keydown.enter={toggle()}
    on.keydown.space.prevent={toggle()}
  >
    <g class="symbol">
      <circle class="ring" r="21"/>
      <rect x="-10" y="-10" width="20" height="20"/>
      <text>"{@corner.number}"</text>
    </g>
  </g>
}

pub view StationMarker(station: Station) {
  fn press(event: KeyEvent) {
    if event.ctrl or event.meta or event.alt { return }
    step = if event.shift { 1 } else { 10 }
    match event.key {
      "ArrowLeft" => desk.nudge(station.letter, -step, 0)
      "ArrowRight" => desk.nudge(station.letter, step, 0)
      "ArrowUp" => desk.nudge(station.letter, 0, -step)
      "ArrowDown" => desk.nudge(station.letter, 0, step)
      "Enter" | " " => desk.choose(:station(station.letter))
      "Delete" | "Backspace" => desk.remove_station(station.letter)
      else => return
    }

    event.prevent_default()
    event.stop_propagation()
  }

  <g
    id="station-{station.letter}"
    class="station"
    transform="translate({station.at.x} {station.at.y})"
    class.chosen={desk.chosen_station?.letter == station.letter}
    role="button"
    tabindex="0"
    aria-label="Station {station.name()}"
    aria-describedby="how-to"
    on.keydown={press(event)}
    on.pointerdown={pointer.press_station(station, event)}
    on.pointermove={}
  >
    <g class="symbol">
      <circle class="ring" r="23"/>
      <path class="tripod" d="M0 0V-20M0 0 17.3 10M0 0-17.3 10"/>
      <circle class="head" r="13"/>
      <text>{station.name()}</text>
    </g>
  </g>
}
