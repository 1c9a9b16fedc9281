import test_tabs { css }
import ../helpers { draft, open_page, stations_on }

with test_tabs

test "a thumb that rests on the map during a drag adds no station, and doesn't undo the drag" {
  (tab, map) = (open_page(), css("#map"))
  tab.finger_down(map, 330.0, 440.0)
  tab.finger_down(map, 660.0, 235.0, finger: 2)
  tab.finger_move(map, 600.0, 160.0, finger: 2)
  tab.finger_up()
  tab.finger_up(finger: 2)
  expect stations_on(tab) == [draft[0], "B 600 160"] + draft[2..]
}
