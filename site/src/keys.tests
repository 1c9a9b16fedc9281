// Which station Delete and the arrow keys act on.
import test_tabs { BrowserTab, css }
import ./helpers { draft, open_page, stations_on }

with test_tabs

fn finger_drag(tab: BrowserTab, from: (Int, Int), to: (Int, Int)) {
  tab.finger_down(css("#map"), F64(from.0), F64(from.1))
  tab.finger_move(css("#map"), F64(to.0), F64(to.1))
  tab.finger_up()
}

test "after a finger drags a station, the keys act on that one" {
  tab = open_page()
  tab.tap("Add")
  finger_drag(tab, (930, 395), (830, 395))
  tab.press("up")
  expect stations_on(tab) == draft[..2] + ["C 830 385"] + draft[3..] + ["F 400 450"]
  tab.press("delete")
  expect stations_on(tab) == draft[..2] + draft[3..] + ["F 400 450"]
}
