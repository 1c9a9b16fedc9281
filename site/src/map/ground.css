.surroundings, .parcel, .field, .pond, .footprint { transition: fill 0.5s, stroke 0.5s }

.surroundings { fill: var(--surroundings) }
.parcel { fill: var(--parcel) }
.field { fill: var(--field) }
.plowed { fill: url(#furrows) }
.mown { fill: url(#stubble) }
.furrow { stroke: #6b5d3a; stroke-opacity: 0.12 }
.contours { fill: none; stroke: #8a6f45; stroke-opacity: 0.17 }
.pond { fill: var(--water); stroke: #9fb6bd; stroke-linejoin: round }
.brook { fill: none; stroke: #b0c6cc; stroke-width: 3 }
.boundary { fill: none; stroke: #6f695d; stroke-width: 1.4; stroke-dasharray: 16 4 2 4 2 4 }

.verge { fill: none; stroke: #c9c2b2; stroke-linecap: round; --edge: 2px }
.paving { fill: none; stroke: #f7f4ec; stroke-linecap: round; --edge: 0px }
.road { stroke-width: calc(var(--paving) + var(--edge)) }
.lane { stroke-width: calc(11px + var(--edge)) }

.footprint { stroke-linejoin: round }
.building { fill: var(--building); stroke: #635c53 }
.slope { fill: #000; opacity: 0.2 }
.hedge { fill: var(--hedge); stroke: var(--hedge); stroke-width: 3; stroke-linecap: round; stroke-dasharray: 2 5 }
.trees { fill: var(--stand); stroke: var(--stand-edge); stroke-dasharray: var(--stand-dashes) }

.branches { fill: none; stroke: #9a8c78; stroke-width: 0.55; stroke-linecap: round }
.crown { fill: #93a877; stroke: #6c8257; stroke-width: 0.4; scale: var(--leaves); transition: scale 0.4s ease-out }
.shade-1 { fill: #a0b382 }
.shade-2 { fill: #89a070 }

/* A halo breaks any line that passes under a name. */
.place-name {
  font: italic 15px var(--font-heading);
  fill: #5f594e;
  stroke: var(--parcel);
  stroke-width: 7;
  stroke-linejoin: round;
  paint-order: stroke;
  text-anchor: middle;
  dominant-baseline: central;
}

.scale path { fill: none; stroke: #5f594e; stroke-width: 1.3 }
.scale text { font-size: 14px; fill: #5f594e; text-anchor: middle }

@media (prefers-reduced-motion: reduce) {
  .crown { transition: none }
}
