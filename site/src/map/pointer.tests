import test_tabs { css, wait }
import ../helpers { click_map, draft, open_page, stations_on }

with test_tabs

test "a thumb that rests on the map during a drag adds no station, and doesn't undo the drag" {
  (tab, map) = (open_page(), css("#map"))
  tab.finger_down(map, 330.0, 440.0)
  tab.finger_down(map, 660.0, 235.0, finger: 2)
  tab.finger_move(map, 600.0, 160.0, finger: 2)
  tab.finger_up()
  tab.finger_up(finger: 2)
  expect stations_on(tab) == [draft[0], "B 600 160"] + draft[2..]
}

test "two fingers at once never add a station, wherever they land, and one then still does" {
  set_time_limit(300s)
  (tab, map) = (open_page(), css("#map"))

  // Each finger lands on open ground, a corner or a station.
  first = each((330.0, 440.0), (130.0, 130.0), (410.0, 320.0))
  for second in [(800.0, 420.0), (1110.0, 400.0), (930.0, 395.0)] {
    for lifted in [[1, 2], [2, 1]] {
      tab.finger_down(map, first.0, first.1)
      tab.finger_down(map, second.0, second.1, finger: 2)
      for finger in lifted { tab.finger_up(finger: finger) }
      expect stations_on(tab) == draft

      // Any sooner, and the next touch would be a double tap, which zooms the map.
      wait(1s)
    }
  }

  tab.finger_down(map, 330.0, 440.0)
  tab.finger_up()
  expect stations_on(tab) == draft + ["F 330 440"]
}

test "the arrow keys nudge a station that a click has just added" {
  tab = open_page()
  click_map(tab, 330, 440)
  tab.press("left")
  expect stations_on(tab) == draft + ["F 320 440"]
}
