// The map, a layer at a time. One unit of the drawing is one foot.
import ../rules/farm
import ./ground { Ground, PlaceNames }

pub view FarmMap() {
  <svg id="map" viewBox="0 0 {farm.width} {farm.height}" role="group" aria-label="Map of the farm">
    <Ground/>
    <PlaceNames/>
  </svg>
}
