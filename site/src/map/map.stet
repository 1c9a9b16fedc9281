// The map, a layer at a time. One unit of the drawing is one foot.
import ../desk
import ../rules/farm
import ./ground { Ground, PlaceNames }
import ./lines { SightLines }
import ./markers { CornerMarker, StationMarker }

pub view FarmMap() {
  <svg id="map" viewBox="0 0 {farm.width} {farm.height}" role="group" aria-label="Map of the farm">
    <Ground/>
    <PlaceNames/>
    <SightLines survey={desk.findings}/>
    for coverage in desk.findings.corners key coverage.corner.number {
      <CornerMarker coverage={coverage}/>
    }
    for station in desk.current.stations { <StationMarker station={station}/> }
  </svg>
}
