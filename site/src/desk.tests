import test_tabs { css, open_tab, wait }
import ./helpers {
  click_map, draft, drag, open_page, point, season_switch, start_drag, stations_on, text_of,
}

with test_tabs

test "the headline follows a drag, before the station is set down" {
  tab = open_page()
  start_drag(tab, (410, 320), (330, 440))
  expect text_of(tab, "h1") == "Every corner is seen in winter, from 5 setups"
  expect text_of(tab, ".deck")
    == "The loop is closed: each of its 5 stations can see both its neighbors."
  tab.pointer_up()
  point(tab, 200, 450)
  expect stations_on(tab) == ["A 330 440"] + draft[1..]

  drag(tab, (660, 235), (700, 235))
  expect text_of(tab, "h1") == "Every corner is seen in winter, but the loop is open"
}

test "a station that's picked up by its edge doesn't jump" {
  tab = open_page()
  drag(tab, (420, 325), (400, 425))
  expect stations_on(tab)[0] == "A 390 420"
}

test "a dragged station stays off the barn, off other stations and on the map" {
  tab = open_page()
  start_drag(tab, (410, 320), (560, 378))
  expect stations_on(tab)[0] == "A 560 368"
  point(tab, 660, 240)
  expect stations_on(tab)[0] == "A 560 368"
  point(tab, 1300, 300)
  tab.pointer_up()
  expect stations_on(tab)[0] == "A 1180 300"
}

test "Escape puts a dragged station back, and letting go then does nothing" {
  tab = open_page()
  start_drag(tab, (410, 320), (330, 440))
  tab.press("escape")
  point(tab, 300, 440)
  tab.pointer_up()
  expect stations_on(tab) == draft
}

test "a finger drags a station, a second can't interfere, and an interruption puts it back" {
  tab = open_page()
  map = css("#map")
  tab.finger_down(map, 410.0, 320.0)
  tab.finger_move(map, 410.0, 440.0)
  tab.finger_down(map, 660.0, 235.0, finger: 2)
  tab.finger_move(map, 600.0, 150.0, finger: 2)
  tab.finger_up(finger: 2)
  expect stations_on(tab) == ["A 410 440"] + draft[1..]
  tab.cancel_touch()
  expect stations_on(tab) == draft
}

test "a click adds a station to the nearest leg, and a second click there adds no other" {
  tab = open_page()
  for _ in 0..2 { click_map(tab, 330, 440) }
  expect stations_on(tab) == draft + ["F 330 440"]
  expect tab.is_visible("6 tripod setups")
  tab.click("Remove F")
  expect stations_on(tab) == draft and tab.is_disabled("Remove")
}

test "a click on the pond says why it adds nothing" {
  tab = open_page()
  click_map(tab, 870, 470)
  expect stations_on(tab) == draft
  expect tab.has_text(css(".toast"), "A tripod can’t stand on")
}

test "on a zoomed map, stations still follow the pointer, and panning adds none" {
  tab = open_page()
  tab.click("Zoom in")
  wait(1s)
  drag(tab, (410, 320), (400, 440))
  drag(tab, (760, 420), (700, 300))
  expect stations_on(tab) == ["A 400 440"] + draft[1..]
}

test "a station can be added, moved and removed with the keys alone" {
  tab = open_page()
  tab.press_in("Add", "enter")
  for key in ["left", "left", "up", "shift+right", "shift+down"] { tab.press(key) }
  expect stations_on(tab) == draft + ["F 381 441"]
  tab.press("delete")
  expect stations_on(tab) == draft
}

test "an empty map says what to do, and it takes three stations to close a loop" {
  tab = open_page()
  tab.click("Clear all")
  expect text_of(tab, "h1") == "All 8 corners remain unseen"
  expect text_of(tab, ".deck") == "There are no stations yet. Click the map to set up the first."
  click_map(tab, 520, 200)
  click_map(tab, 680, 200)
  expect text_of(tab, ".deck") == "There is no loop yet. It takes 3 stations, and this plan has 2."
  click_map(tab, 600, 300)
  expect tab.has_text(css(".deck"), "The loop is closed")
}

test "Add stops at Z, and says so" {
  tab = open_tab("/")
  for _ in 0..22 { tab.click("Add") }
  expect tab.is_visible("26 tripod setups")
  expect tab.count(css(".toast")) == 1 and tab.has_text(css(".toast"), "from A to Z")
}

test "a whole drag is one step to undo, and a press that moves nothing is none" {
  tab = open_page()
  click_map(tab, 410, 320)
  expect tab.is_disabled("Undo")
  start_drag(tab, (410, 320), (380, 400))
  point(tab, 330, 440)
  tab.pointer_up()
  tab.press("ctrl+z")
  expect stations_on(tab) == draft and tab.is_disabled("Undo")
  tab.press("ctrl+shift+z")
  expect stations_on(tab)[0] == "A 330 440" and tab.is_disabled("Redo")
}

test "deleting a station in the middle of its drag ends the drag" {
  tab = open_page()
  start_drag(tab, (410, 320), (380, 400))
  tab.press("delete")
  tab.pointer_up()
  drag(tab, (660, 235), (600, 200))
  expect stations_on(tab) == ["B 600 200"] + draft[2..]
  for _ in 0..2 { tab.click("Undo") }
  expect stations_on(tab) == draft
}

test "Undo brings back stations, and leaves the season and the range alone" {
  tab = open_tab("/")
  tab.click("Clear all")
  tab.click(season_switch)
  tab.type("Instrument range", "600")
  tab.click("Undo")
  expect stations_on(tab) == draft
  expect tab.is_checked(season_switch) and text_of(tab, "output") == "600 ft"
}

test "the plan outlasts a reload" {
  tab = open_tab("/")
  tab.press_in("Station A", "down")
  tab.click(season_switch)
  tab.type("Instrument range", "600")
  tab.reload()
  expect stations_on(tab) == ["A 410 330"] + draft[1..]
  expect tab.is_checked(season_switch) and text_of(tab, "output") == "600 ft"
}

test "the page still works when its storage is damaged and full" {
  tab = open_tab("/")
  tab.store(:local, "plan", "nonsense")
  tab.reload()
  tab.set_storage_full(true)
  tab.press_in("Station A", "down")
  tab.click(season_switch)
  expect stations_on(tab) == ["A 410 330"] + draft[1..] and tab.is_checked(season_switch)
}

test "changes that can't be saved build on each other, and can be undone" {
  tab = open_tab("/")
  tab.press_in("Station A", "down")
  tab.set_storage_full(true)
  for _ in 0..3 { tab.click("Add") }
  tab.click("Undo")
  expect stations_on(tab).size == 7
}

test "a double click adds one station, and a right click adds none" {
  tab = open_page()
  point(tab, 330, 440)
  tab.right_click(css("#map"))
  expect stations_on(tab) == draft
  point(tab, 330, 440)
  tab.double_click(css("#map"))
  expect stations_on(tab) == draft + ["F 330 440"]
}

test "a press that's let go off the map adds nothing, and doesn't spoil the next click" {
  tab = open_page()
  drag(tab, (330, 440), (330, -60))
  expect stations_on(tab) == draft
  click_map(tab, 330, 440)
  expect stations_on(tab) == draft + ["F 330 440"]
}

test "changing the season in the middle of a drag moves no station" {
  tab = open_page()
  start_drag(tab, (410, 320), (330, 440))
  tab.press_in(season_switch, "space")
  tab.pointer_up()
  expect tab.is_checked(season_switch) and stations_on(tab) == ["A 330 440"] + draft[1..]
}

test "the arrow keys stop a station at a wall, and a refused step isn't one to undo" {
  tab = open_tab("/")
  for _ in 0..12 { tab.press_in("Station E", "up") }
  expect stations_on(tab) == draft[..4] + ["E 545 555"]
  tab.click("Undo")
  expect stations_on(tab) == draft[..4] + ["E 545 565"]
  tab.click("Redo")
  expect stations_on(tab) == draft[..4] + ["E 545 555"]
}

test "removing a station joins its neighbors" {
  tab = open_tab("/")
  tab.press_in("Station B", each("delete", "backspace"))
  expect text_of(tab, ".legs td:first-child") == "A–C | C–D | D–E | E–A"
}

test "clearing the map leaves the season and the range alone" {
  tab = open_tab("/")
  tab.click(season_switch)
  tab.type("Instrument range", "1000")
  tab.click("Clear all")
  expect tab.is_checked(season_switch) and text_of(tab, "output") == "1,000 ft"
  expect tab.value("Instrument range") == "1000"
  expect tab.has_text(css(".method"), "No shot may be longer than 1,000 ft.")
}
