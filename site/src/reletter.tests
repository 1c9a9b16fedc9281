// Relettering the stations in walking order.
import test_tabs { BrowserTab, css, open_tab }
import ./helpers {
  click_map, draft, open_page, pin, point, reason_on, reletter, season_switch, start_drag,
  station_rows, stations_on, text_of, type_position,
}

with test_tabs

const from_e: List<Text> = ["A 545 655", "B 410 320", "C 660 235", "D 930 395", "E 810 670"]

fn letters_in_book(tab: BrowserTab) -> Text { tab.texts(css(".stations td:first-child")).join("") }

test "the book, the map and the notes start from the chosen station, with the new letters" {
  tab = open_tab("/")
  reletter(tab, "E")
  expect station_rows(tab) == [
    "A | 4,475 | 5,415 | ",
    "B | 4,810 | 5,280 | ",
    "C | 4,895 | 5,530 | ",
    "D | 4,735 | 5,800 | ",
    "E | 4,460 | 5,680 | ",
  ]
  expect text_of(tab, ".legs tbody tr:first-child td")
    == "A–B | N 22° W | 362 | Hits the farmhouse | Hits the farmhouse"
  expect text_of(tab, ".legs td:first-child") == "A–B | B–C | C–D | D–E | E–A"
  expect text_of(tab, ".corners tbody tr:nth-child(6) td")
    == "6 | Gatepost | From A, 72 ft | From A, 72 ft"
  expect text_of(tab, "h1") == "Corners 1 and 8 remain unseen in winter"
  expect text_of(tab, ".deck") == "The loop of 5 stations is open, because leg A–B can’t be shot."
  expect tab.texts(css("#map .note .title")).has("Leg A–B is blocked")
  expect tab.texts(css(".note-list b")).has("Leg A–B is blocked.")
  expect stations_on(tab) == from_e
  expect tab.attribute("Station A", "transform") == "translate(545 655)"
}

test "the station stays chosen, and relettering is one step to undo" {
  tab = open_tab("/")
  reletter(tab, "E")
  expect tab.is_focused("Reletter from A") and text_of(tab, ".station.chosen") == "A"
  expect tab.value("Northing") == "4,475" and tab.value("Easting") == "5,415"
  tab.click("Undo")
  expect stations_on(tab) == draft and letters_in_book(tab) == "ABCDE" and tab.is_disabled("Undo")
  tab.click("Redo")
  expect stations_on(tab) == from_e and tab.is_disabled("Redo")
}

test "the choice and the focus stay with their station through Undo and Redo" {
  tab = open_tab("/")
  reletter(tab, "E")
  tab.press_in("Station A", "ctrl+z")
  expect tab.is_visible("Reletter from E") and tab.value("Northing") == "4,475"
  expect tab.is_focused("Station E")
  tab.press("ctrl+shift+z")
  expect tab.is_visible("Reletter from A") and tab.is_focused("Station A")
  tab.click("Undo")
  expect tab.is_visible("Reletter from E") and not tab.is_focused("Station E")
}

test "an added station gets its place in the alphabet, which outlasts a reload" {
  tab = open_page()
  click_map(tab, 530, 280)
  expect letters_in_book(tab) == "AFBCDE"
  reletter(tab, "A")
  rows = station_rows(tab)
  expect letters_in_book(tab) == "ABCDEF"
  expect rows[1] == "B | 4,850 | 5,400 | " and rows[5] == "F | 4,475 | 5,415 | "
  tab.reload()
  expect station_rows(tab) == rows
}

test "relettering closes the gaps that removing leaves, and Add takes the next letter" {
  tab = open_tab("/")
  for name in ["B", "D"] { tab.press_in("Station {name}", "delete") }
  expect letters_in_book(tab) == "ACE"
  reletter(tab, "C")
  expect station_rows(tab)
    == ["A | 4,735 | 5,800 | ", "B | 4,475 | 5,415 | ", "C | 4,810 | 5,280 | "]
  tab.click("Add")
  expect text_of(tab, ".station.chosen") == "D"
}

test "it takes a chosen station, and isn't a step to undo if it changes nothing" {
  tab = open_tab("/")
  expect tab.is_disabled("Reletter")
  tab.press_in("Corner 1", "enter")
  expect tab.is_disabled("Reletter")
  reletter(tab, "A")
  expect stations_on(tab) == draft and tab.is_disabled("Undo") and tab.count(css(".toast")) == 0
}

test "a station that's alone becomes A" {
  tab = open_tab("/")
  for name in ["A", "B", "C", "E"] { tab.press_in("Station {name}", "delete") }
  reletter(tab, "D")
  expect station_rows(tab) == ["A | 4,460 | 5,680 | "]
}

test "26 stations read from A to Z, with A where Z was" {
  set_time_limit(120s)
  tab = open_tab("/")
  for _ in 0..21 { tab.click("Add") }
  before = station_rows(tab)
  z = before.find_where(row => row.starts_with("Z")) else panic("the last to be added is Z")
  reletter(tab, "Z")
  expect letters_in_book(tab) == "ABCDEFGHIJKLMNOPQRSTUVWXYZ"
  expect station_rows(tab).map(row => row.bytes[1..].utf8_lossy())
    == (before[z..] + before[..z]).map(row => row.bytes[1..].utf8_lossy())
}

test "a closed loop stays closed, and the settings stay as they were" {
  tab = open_page()
  start_drag(tab, (410, 320), (330, 440))
  tab.pointer_up()
  tab.type("Instrument range", "600")
  tab.click("Stay on the parcel")
  is_summer = each(false, true)
  if is_summer { tab.click(season_switch) }
  headline = text_of(tab, "h1")
  reletter(tab, "C")
  expect stations_on(tab)[0] == "A 930 395" and text_of(tab, "h1") == headline
  expect is_summer or tab.has_text(css(".deck"), "The loop is closed")
  expect tab.is_checked(season_switch) == is_summer and text_of(tab, "output") == "600 ft"
  expect tab.is_checked("Stay on the parcel")
}

test "relettering in the middle of a drag ends the drag, and moves nothing" {
  tab = open_page()
  start_drag(tab, (545, 655), (500, 690))
  tab.press_in("Reletter from E", "enter")
  point(tab, 480, 690)
  tab.pointer_up()
  expect stations_on(tab) == from_e
}

test "a refused position's reason never names a station by its old letter" {
  tab = open_tab("/")
  tab.press_in("Station B", "delete")
  type_position(tab, "A", "4,735", "5,790")
  expect reason_on(tab) == "That’s less than 25 ft from station C."
  tab.click("Reletter from A")
  expect reason_on(tab) == "" and tab.value("Northing") == "4,810"
}

test "relettering that would change a pin's letter is refused, and names the pins" {
  tab = open_tab("/")
  pin(tab, "D")
  reletter(tab, "C")
  expect tab.is_visible("Relettering would change the letter of pinned station D. Unpin it first.")
  pin(tab, "B")
  reletter(tab, "C")
  expect tab.is_visible(
    "Relettering would change the letters of pinned stations B and D. Unpin them first."
  )
  expect stations_on(tab) == draft and text_of(tab, ".station.chosen") == "C"
  for _ in 0..2 { tab.click("Undo") }
  expect tab.is_disabled("Undo")
}

test "relettering goes ahead if every pin keeps its letter" {
  tab = open_tab("/")
  tab.press_in("Station C", "delete")
  for name in ["B", "A"] { pin(tab, name) }
  tab.click("Reletter from A")
  expect station_rows(tab) == [
    "A | 4,810 | 5,280 | Control point",
    "B | 4,895 | 5,530 | Control point",
    "C | 4,460 | 5,680 | ",
    "D | 4,475 | 5,415 | ",
  ]
}
