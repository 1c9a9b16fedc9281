/* --mark keeps the markers and lines a handy size, however large the map is drawn. viewport.stet has the same sizes. */
#map { display: block; width: 100%; height: auto; user-select: none; touch-action: none; cursor: crosshair; --mark: calc(1 / var(--zoom)) }
.carrying { --station-cursor: grabbing }

/* The buttons go under the map, where they can't cover a corner or a station. */
.frame :global(.zoomable-buttons) { inset: calc(100% + 0.35rem) 0 auto auto }

/* The map follows a marker at once. If it glided, a held arrow key would outrun it. */
.frame:has(#map:focus-within) :global(.zoomable-picture) { transition: none }

@media screen and (max-width: 44rem) {
  #map { --mark: calc(2.4 / var(--zoom)) }
}

/* The crew needs the whole farm, however the screen is zoomed. */
@media print {
  #map { --mark: 1 }
  .frame :global(.zoomable-picture) { scale: none !important; translate: none !important; transition: none }
}

.view-caption { margin: 0.15rem 0 0; font: italic 0.9rem / 1.3 var(--font-heading) }
.view-caption button { font: inherit; text-decoration: underline }
