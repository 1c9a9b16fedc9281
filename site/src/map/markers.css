.symbol { scale: var(--mark) }
.ring { fill: transparent; stroke-width: 1.5 }
text { font-size: 15px; font-weight: 700; fill: var(--paper); text-anchor: middle; dominant-baseline: central }

.corner rect { fill: var(--shot); stroke: var(--paper); stroke-width: 1.5 }
.unseen rect { fill: var(--paper); stroke: var(--fault); stroke-width: 2 }
.unseen text { fill: var(--fault) }
.unseen .ring { fill: var(--fault); fill-opacity: 0.12; stroke: var(--fault); stroke-width: 1 }

.tripod { stroke: var(--ink); stroke-width: 3; stroke-linecap: round }
.head { fill: var(--ink); stroke: var(--paper); stroke-width: 2 }

/* A station's ring and legs may lie over another marker, so its grip takes their presses. */
.grip { fill: transparent; scale: var(--mark) }
.station :is(.ring, .tripod) { pointer-events: none }

.station { cursor: var(--station-cursor, grab); outline: none }
.corner, .pinned { cursor: pointer; outline: none }

@media screen {
  :is(.station, .corner):hover .ring, .chosen .ring { fill: #fff; fill-opacity: 0.55; stroke: var(--ink); stroke-width: 1.5 }

  /* A station that has the keys is always marked, whatever the browser makes of how it got them. */
  :is(.station, .corner):focus-visible .ring, .station:focus:not(.chosen) .ring { stroke: var(--shot); stroke-width: 3 }
}
