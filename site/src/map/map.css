/* --mark enlarges the markers and lines where the map is drawn small. */
#map { display: block; width: 100%; height: auto; user-select: none; --mark: 1 }

@media (max-width: 44rem) {
  #map { --mark: 2.2 }
}
