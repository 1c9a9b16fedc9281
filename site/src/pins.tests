// Pinning a station, and everything that then has to leave it alone.
import test_tabs { css, open_tab }
import ./helpers {
  click_map, draft, drag, open_page, open_plan, pin, point, reason_on, start_drag, station_rows,
  stations_on, text_of, type_position, unpin_first, wait_for_search,
}
import ./rules/geometry { Point }

with test_tabs

test "a pinned station is a triangle and a control point, and is read out as pinned" {
  tab = open_tab("/")
  expect tab.is_disabled("Pin as a control point")
  pin(tab, "A")
  expect tab.is_visible("Station A, pinned") and tab.is_focused("Unpin A")
  expect tab.count(css("polygon.head")) == 1 and tab.count(css("#station-0 circle.head")) == 0
  expect station_rows(tab)[..2] == ["A | 4,810 | 5,280 | Control point", "B | 4,895 | 5,530 | "]

  tab.click("Unpin A")
  expect tab.is_visible("Station A") and tab.count(css("polygon.head")) == 0
  tab.click("Undo")
  expect tab.is_visible("Station A, pinned")
  tab.click("Undo")
  expect tab.is_visible("Station A") and tab.is_disabled("Undo")
}

test "a control point is a triangle on paper too, and may also be off the parcel" {
  tab = open_plan([Point(600, 750)], 720)
  pin(tab, "A")
  tab.set_printing(true)
  expect tab.bounding_box(css("#station-0 polygon.head")).width > 15.0
  expect station_rows(tab) == ["A | 4,380 | 5,470 | Control point · Off the parcel"]
}

test "a drag, a key or the Remove button leaves a pinned station, and says to unpin it" {
  tab = open_page()
  pin(tab, "A")
  match each("drag", "left", "delete", "remove") {
    "drag" => {
      start_drag(tab, (410, 320), (380, 400))
      point(tab, 330, 440)
      expect stations_on(tab) == draft
      tab.pointer_up()
    }
    "remove" => tab.click("Remove A")
    key => tab.press_in("Station A, pinned", key)
  }

  expect stations_on(tab) == draft
  expect tab.count(css(".toast")) == 1 and tab.has_text(css(".toast"), unpin_first)
  tab.click("Undo")
  expect tab.is_disabled("Undo")
}

test "a pinned station can't be retyped until it's unpinned" {
  tab = open_tab("/")
  pin(tab, "A")
  tab.type("Northing", each("4,800", "nonsense"))
  tab.click("Move A")
  expect stations_on(tab) == draft and reason_on(tab) == unpin_first
  tab.click("Unpin A")
  type_position(tab, "A", "4,800", "5,280")
  expect stations_on(tab)[0] == "A 410 330"
}

test "a click on a pinned station lights its ground, even if it slips a little" {
  tab = open_page()
  pin(tab, "A")
  click_map(tab, 660, 235)
  drag(tab, (410, 320), (413, 322))
  expect tab.count(css(".reach[cx='410'][cy='320']")) == 1 and tab.count(css(".toast")) == 0
  expect stations_on(tab) == draft
}

test "pinning a station in the middle of its drag ends the drag" {
  tab = open_page()
  start_drag(tab, (410, 320), (330, 440))
  tab.press_in("Pin A as a control point", "enter")
  point(tab, 300, 440)
  tab.pointer_up()
  expect stations_on(tab) == draft and tab.is_visible("Station A, pinned")
}

test "pins outlast a borrowed plan, Clear all and a reload" {
  tab = open_tab("/")
  for name in ["A", "D"] { pin(tab, name) }
  pins: List<Text> = ["A | 4,810 | 5,280 | Control point", "D | 4,460 | 5,680 | Control point"]
  wait_for_search(tab, shows: "5 in winter and 6 in summer")
  tab.click("Use summer plan")
  expect text_of(tab, "h1") == "Every corner is seen in summer, from 6 setups"
  expect station_rows(tab).filter(it => it.contains("Control")).sorted() == pins
  expect text_of(tab, ".station:not(.pinned)") == "B | C | E | F"

  tab.click("Clear all")
  expect station_rows(tab).sorted() == pins and tab.is_disabled("Clear all")
  tab.reload()
  expect station_rows(tab).sorted() == pins and tab.count(css(".pinned")) == 2
}

test "a sixth pin is refused, and isn't a step to undo" {
  tab = open_tab("/")
  for name in ["A", "B", "C", "D", "E"] { pin(tab, name) }
  wait_for_search(tab, shows: "6 in winter and 7 in summer")
  tab.click("Add")
  pin(tab, "F")
  expect tab.has_text(css(".toast"), "A plan can have 5 pinned stations.")
  expect text_of(tab, ".station:not(.pinned)") == "F"
  tab.click("Undo")
  expect stations_on(tab) == draft and tab.count(css(".pinned")) == 5
  tab.click("Undo")
  expect text_of(tab, ".station:not(.pinned)") == "E"
}

test "a note says that only an unpinned station can go, and pins leave the headline alone" {
  points = [Point(320, 440), Point(640, 200), Point(780, 320), Point(960, 440), Point(640, 680)]
  tab = open_plan(points, 1440)
  headline = text_of(tab, "h1, .deck")
  pin(tab, "C")
  expect text_of(tab, "li.tip b") == "Station D can go." and text_of(tab, "h1, .deck") == headline
  pin(tab, "D")
  expect text_of(tab, "li.tip b") == "" and text_of(tab, "h1, .deck") == headline
  tab.press_in("Station C, pinned", "enter")
  tab.click("Unpin C")
  expect text_of(tab, "li.tip b") == "Station C can go." and text_of(tab, "h1, .deck") == headline
}
