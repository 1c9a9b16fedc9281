// The markers for the boundary corners and the stations.
import ../rules/plan { Station }
import ../rules/survey { Coverage }

pub view CornerMarker(coverage: Coverage) {
  live corner = coverage.corner

  <g
    class="corner"
    class.unseen={not coverage.is_covered()}
    transform="translate({@corner.at.x} {@corner.at.y})"
  >
    <g class="symbol">
      <circle class="ring" r="21"/>
      <rect x="-10" y="-10" width="20" height="20"/>
      <text>"{@corner.number}"</text>
    </g>
  </g>
}

pub view StationMarker(station: Station) {
  <g
    id="station-{station.letter}"
    class="station"
    transform="translate({station.at.x} {station.at.y})"
  >
    <g class="symbol">
      <circle class="ring" r="23"/>
      <path class="tripod" d="M0 0V-20M0 0 17.3 10M0 0-17.3 10"/>
      <circle class="head" r="13"/>
      <text>{station.name()}</text>
    </g>
  </g>
}
