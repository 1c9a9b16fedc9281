// The markers for the boundary corners and the stations.
import ../choice
import ../desk
import ../keys
import ../rules/farm
import ../rules/geometry { Line, Point }
import ../rules/plan { Letter, Station }
import ../rules/survey { Coverage }
import ./drawing { outline, triangle }
import ./pointer
import ./viewport

const corner_radius = 21
const station_radius = 23

pub view CornerMarker(coverage: Coverage) {
  live corner = coverage.corner
  live id: HtmlName = "corner-{@corner.number}"
  live is_chosen = choice.chosen == :corner(@corner)

  fn toggle() {
    choice.choose(if @is_chosen { :nothing } else { :corner(@corner) })
  }

  <g
    id={@id}
    class="corner"
    class.unseen={not coverage.is_covered()}
    transform="translate({@corner.at.x} {@corner.at.y})"
    class.chosen={@is_chosen}
    role="button"
    tabindex="0"
    aria-label="Corner {@corner.number}"
    aria-pressed={@is_chosen}
    on.focus={keys.arrive(() => viewport.show(@id, @corner.at, corner_radius))}
    on.pointerdown={pointer.press_corner(event)}
    on.click={toggle()}
    on.keydown.enter={toggle()}
    on.keydown.space.prevent={toggle()}
  >
    <g class="symbol">
      <circle class="ring" r={corner_radius}/>
      <rect x="-10" y="-10" width="20" height="20"/>
      <text>"{@corner.number}"</text>
    </g>
  </g>
}

pub view StationMarker(station: Station) {
  fn nudge(east: Int, south: Int) {
    desk.nudge(station.letter, east, south)
    show_chosen()
  }

  fn press(event: KeyEvent) {
    if event.ctrl or event.meta or event.alt { return }
    step = if event.shift { 1 } else { 10 }
    match event.key {
      "ArrowLeft" => nudge(-step, 0)
      "ArrowRight" => nudge(step, 0)
      "ArrowUp" => nudge(0, -step)
      "ArrowDown" => nudge(0, step)
      "Enter" | " " => choice.choose(:station(station.letter))
      "Delete" | "Backspace" => desk.remove_station(station.letter)
      else => return
    }

    event.prevent_default()
    event.stop_propagation()
  }

  <g
    id={keys.marker_id(station.letter)}
    class="station"
    class.pinned={station.is_pinned}
    transform="translate({station.at.x} {station.at.y})"
    class.chosen={desk.chosen_station?.letter == station.letter}
    role="button"
    tabindex="0"
    aria-label="Station {station.name()}{if station.is_pinned { ", pinned" } else { "" }}"
    aria-describedby={if station.is_pinned { none } else { some("how-to") }}
    on.focus={keys.arrive(() => show_station(station.letter))}
    on.keydown={press(event)}
    on.pointerdown={pointer.press_station(station, event)}
    // With both handlers, the marker keeps hearing the pointer even beyond the map's edge. Its
    // moves bubble up to FarmMap, which handles them.
    on.pointermove={}
  >
    <Grip station={station}/>
    <g class="symbol">
      <circle class="ring" r={station_radius}/>
      if station.is_pinned {
        <polygon class="head" points={triangle}/>
      } else {
        <path class="tripod" d="M0 0V-20M0 0 17.3 10M0 0-17.3 10"/>
        <circle class="head" r="13"/>
      }
      <text>{station.name()}</text>
    </g>
  </g>
}

pub fn show_chosen() {
  if choice.chosen is :station(letter) { show_station(letter) }
}

pub fn show_station(letter: Letter) {
  station = desk.current.find(letter) else return
  viewport.show(keys.marker_id(letter), station.at, station_radius)
}

// An unseen disk that takes a press which just misses, unless another marker is nearer.
view Grip(station: Station) {
  markers = farm.corners.map(it => it.at) + desk.current.stations.map(it => it.at)
  room = room_round(station.at, markers.filter(at => at != station.at))

  <clipPath id="room-{station.letter}"><polygon points={outline(room)}/></clipPath>
  <g clip-path="url(#room-{station.letter})"><circle class="grip" r={station_radius}/></g>
}

// The ground within 60 ft that's nearer to the middle than to the others, measured from the middle.
// That's enough for the widest grip, which is a phone's.
fn room_round(middle: Point, others: [Point]) -> List<Point> {
  lines = others.map(at => Line(middle, at)).filter(line => line.feet() < 120)
  List.filled_by(24, i => {
    degrees = F64(i) * 15.0
    var reach = 60.0
    for line in lines {
      facing = (degrees - line.azimuth()).to_radians().cos()
      if facing > 0.0 { reach = min(reach, line.length() / 2.0 / facing) }
    }

    Point(0, 0).toward(degrees, reach)
  })
}
