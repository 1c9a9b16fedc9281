// The map, a layer at a time. One unit of the drawing is one foot.
import ../choice
import ../desk
import ../hand
import ../rules/farm
import ./annotations { Annotations, Leaders, MoreNotes }
import ./note_layout { lay_out }
import ./ground { Ground, PlaceNames }
import ./lines { SightLines }
import ./markers { CornerMarker, StationMarker }
import ./pointer
import ./spotlight { Spotlight }
import ./viewport { Viewport }

live placed_notes = lay_out(desk.map_notes, desk.findings)

pub view FarmMap() {
  <div
    class="frame"
    class.carrying={hand.carried is not none}
    style.--zoom={viewport.zoom.scale}
    on.pointermove={pointer.move(event)}
    on.pointerup={pointer.lift(event)}
    on.pointercancel={pointer.cancel(event)}
  >
    <Viewport><Layers/></Viewport>
  </div>
}

view Layers() {
  <svg
    id="map"
    viewBox="0 0 {farm.width} {farm.height}"
    role="group"
    aria-label="Corners and stations"
    on.pointerdown={pointer.press_ground(event)}
  >
    <Ground/>
    if desk.viewpoint is some(eye) { <Spotlight eye={eye} conditions={desk.conditions}/> }
    <SightLines survey={desk.findings}/>
    <Leaders placed={@placed_notes}/>
    <PlaceNames/>
    <Annotations placed={@placed_notes}/>
    for coverage in desk.findings.corners key coverage.corner.number {
      <CornerMarker coverage={coverage}/>
    }
    for station in desk.current.stations { <StationMarker station={station}/> }
  </svg>
}

pub view ViewCaption() {
  <MoreNotes count={desk.map_notes.size - @placed_notes.size}/>
  <p class="view-caption">
    if choice.chosen is :corner(corner) {
      "A station on the bright ground can see corner {corner.number}. "
    } else if desk.chosen_station is some(station) {
      "Station {station.name()} can see the bright ground. "
    } else {
      "Click a numbered corner to light up the ground that it can be seen from."
    }
    if desk.viewpoint is not none {
      <button class="link" on.click={choice.choose(:nothing)}>"Hide shading"</button>
    }
  </p>
}
