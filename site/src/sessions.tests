// Short sessions that each cross several parts of the page, starting from the first plan.
import test_tabs { css, open_tab }
import ./helpers {
  click_map, draft, open_page, pin, position_on, reason_on, reletter, station_rows, stations_on,
  text_of, type_position, unpin_first,
}

with test_tabs

test "legs that are sorted by their feet stay sorted through a relettering" {
  tab = open_tab("/")
  tab.click("Feet")
  reletter(tab, "E")
  expect text_of(tab, ".legs td:first-child") == "B–C | E–A | D–E | C–D | A–B"
  expect text_of(tab, ".legs td:nth-child(3)") == "265 | 266 | 301 | 314 | 362"
}

test "staying on the parcel outlasts adding, removing and a reload, and Undo doesn't" {
  (tab, stay) = (open_tab("/"), "Stay on the parcel")
  for control in [stay, "Add", "Remove F"] {
    tab.click(control)
    expect tab.is_checked(stay)
  }

  tab.reload()
  expect tab.is_checked(stay) and stations_on(tab) == draft and tab.is_disabled("Undo")
}

test "the fields treat a pin that Undo or Redo changes as they do the button's" {
  tab = open_tab("/")
  pin(tab, "A")
  tab.type("Northing", "4800")
  tab.type("Easting", "5300")
  tab.click("Move A")
  expect reason_on(tab) == unpin_first
  tab.click("Undo")
  expect tab.is_visible("Station A") and position_on(tab) == "4800; 5300" and reason_on(tab) == ""
  tab.click("Redo")
  expect tab.is_visible("Station A, pinned") and position_on(tab) == "4,810; 5,280"
}

test "a refused position outlasts a click on its station, and goes when that moves" {
  tab = open_page()
  type_position(tab, "A", "4,952", "5,322")
  expect reason_on(tab) == "That’s in the cedar hedge."
  click_map(tab, 410, 320)
  expect position_on(tab) == "4,952; 5,322" and reason_on(tab) == "That’s in the cedar hedge."
  tab.press("up")
  expect station_rows(tab)[0] == "A | 4,820 | 5,280 | "
  expect position_on(tab) == "4,820; 5,280" and reason_on(tab) == ""
}

test "the arrow keys stop 25 ft from another station, with no message and no step to undo" {
  tab = open_page()
  type_position(tab, "A", "4,895", "5,495")
  click_map(tab, 625, 235)
  for key in ["right", "right", "shift+right"] {
    tab.press(key)
    expect station_rows(tab)[0] == "A | 4,895 | 5,505 | "
    expect tab.count(css(".toast")) == 0 and reason_on(tab) == ""
  }

  tab.click("Undo")
  expect station_rows(tab)[0] == "A | 4,895 | 5,495 | "
}

test "Space chooses a station, Ctrl and Alt leave it alone, and Escape leaves it the keys" {
  tab = open_tab("/")
  tab.focus("Station B")
  for key in ["space", "ctrl+up", "alt+up", "ctrl+delete"] {
    tab.press(key)
    expect text_of(tab, ".chosen") == "B" and stations_on(tab) == draft
  }

  tab.press("escape")
  expect text_of(tab, ".chosen") == "" and position_on(tab) == "; " and tab.is_focused("Station B")
  tab.press("up")
  expect text_of(tab, ".chosen") == "B" and station_rows(tab)[1] == "B | 4,905 | 5,530 | "
}

test "a loop that crosses itself can be closed" {
  tab = open_page()
  tab.click("Clear all")
  for (x, y) in [(520, 200), (680, 200), (680, 300), (520, 300)] { click_map(tab, x, y) }
  expect station_rows(tab) == [
    "A | 4,930 | 5,390 | ",
    "B | 4,930 | 5,550 | ",
    "C | 4,830 | 5,550 | ",
    "D | 4,830 | 5,390 | ",
  ]
  type_position(tab, "C", "4,850", "5,350")
  expect station_rows(tab)[2] == "C | 4,850 | 5,350 | "
  expect text_of(tab, ".deck")
    == "The loop is closed: each of its 4 stations can see both its neighbors."
}

test "a station can stand just 20 ft inside the map's corner, and can't be nudged beyond" {
  tab = open_tab("/")
  type_position(tab, "A", "5,110", "4,890")
  expect station_rows(tab)[0] == "A | 5,110 | 4,890 | Off the parcel"
  expect text_of(tab, "h1") == "Every corner is seen in winter, but the loop is open"
  expect text_of(tab, ".deck")
    == "The loop of 5 stations is open, because legs A–B and E–A can’t be shot."
  tab.press_in("Station A", "shift+up")
  expect station_rows(tab)[0] == "A | 5,110 | 4,890 | Off the parcel"
}
