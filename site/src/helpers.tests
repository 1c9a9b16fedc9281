// Helpers that work the page and read it back. The figures that the page tests expect were worked
// out apart from this program, by crossing each line with each edge of each footprint.
import json
import test_tabs { BrowserTab, becomes_true, css, open_blank_tab, open_tab }
import ./rules/geometry { Point }
import ./rules/plan { Plan }
import ./rules/sight { Conditions }

pub const season_switch = "Summer, leaves on"
pub const unpin_first = "That station is pinned. Unpin it first."

pub fn text_of(tab: BrowserTab, selector: Str) -> Text { tab.texts(css(selector)).join(" | ") }

pub fn path_of(tab: BrowserTab, selector: Str) -> Text? {
  tab.attribute(css("#map {selector}"), "d")
}

// An arrow stops 22 feet short of a marker, and its end is then rounded to the foot.
pub fn points_at(tab: BrowserTab, title: Str, x: Int, y: Int) -> Bool {
  position = tab.texts(css(".note .title")).find(title) else return false
  path = path_of(tab, ".leader:nth-of-type({position + 1})") else return false
  [.., tip_x, tip_y] = path.split(' ').list().filter_map(it => it.to_int()) else return false
  (tip_x - x).pow(2) + (tip_y - y).pow(2) <= 23 * 23
}

// The selector of a station's marker.
pub fn marker_of(name: Str) -> Text { "#station-{name[0] - 'A'}" }

// Where something is on the map, such as "410 320".
pub fn place_of(tab: BrowserTab, selector: Str) -> Text {
  transform = tab.attribute(css("#map {selector}"), "transform") else panic("it has no place")
  transform.replace("translate(", "").replace(")", "")
}

// Each station's letter and place, in the order of the loop.
pub fn stations_on(tab: BrowserTab) -> List<Text> {
  tab.texts(css(".station")).map(name => "{name} {place_of(tab, marker_of(name))}")
}

// The places of the stations that match, such as "410 320".
pub fn places_of(tab: BrowserTab, selector: Str) -> List<Text> {
  tab.texts(css(".station{selector}")).map(name => place_of(tab, marker_of(name)))
}

pub const draft: List<Text> = ["A 410 320", "B 660 235", "C 930 395", "D 810 670", "E 545 655"]

// The window is large enough to show the whole map.
pub fn open_page() -> BrowserTab {
  tab = open_tab("/")
  tab.resize(1440, 1000)
  tab
}

pub fn point(tab: BrowserTab, x: Int, y: Int) { tab.point_at(css("#map"), F64(x), F64(y)) }

pub fn click_map(tab: BrowserTab, x: Int, y: Int) {
  point(tab, x, y)
  tab.pointer_down()
  tab.pointer_up()
}

pub fn tap_map(tab: BrowserTab, x: Int, y: Int) {
  tab.finger_down(css("#map"), F64(x), F64(y))
  tab.finger_up()
}

pub fn start_drag(tab: BrowserTab, from: (Int, Int), to: (Int, Int)) {
  point(tab, from.0, from.1)
  tab.pointer_down()
  point(tab, to.0, to.1)
}

pub fn drag(tab: BrowserTab, from: (Int, Int), to: (Int, Int)) {
  start_drag(tab, from, to)
  tab.pointer_up()
}

pub fn finger_drag(tab: BrowserTab, from: (Int, Int), to: (Int, Int)) {
  tab.finger_down(css("#map"), F64(from.0), F64(from.1))
  tab.finger_move(css("#map"), F64(to.0), F64(to.1))
  tab.finger_up()
}

pub fn type_position(tab: BrowserTab, name: Str, northing: Str, easting: Str) {
  tab.press_in("Station {name}", "enter")
  tab.type("Northing", northing)
  tab.type("Easting", easting)
  tab.click("Move {name}")
}

pub fn position_on(tab: BrowserTab) -> Text { "{tab.value("Northing")}; {tab.value("Easting")}" }

// Why the position in the fields was refused, or nothing.
pub fn reason_on(tab: BrowserTab) -> Text { text_of(tab, "form [role=alert]") }

pub fn pin(tab: BrowserTab, name: Str) {
  tab.press_in("Station {name}", "enter")
  tab.click("Pin {name} as a control point")
}

pub fn reletter(tab: BrowserTab, name: Str) {
  tab.press_in("Station {name}", "enter")
  tab.click("Reletter from {name}")
}

// The rows of one of the field book's tables, such as "legs".
pub fn rows_of(tab: BrowserTab, name: Str, width: Int) -> List<Text> {
  tab.texts(css(".{name} tbody td")).chunks(width).map(cells => cells.join(" | "))
}

// A row reads "A | 4,810 | 5,280 | Control point".
pub fn station_rows(tab: BrowserTab) -> List<Text> { rows_of(tab, "stations", 4) }

// Fails unless the search answers, with this on the page.
pub fn wait_for_search(tab: BrowserTab, shows: Str = "Use winter plan") {
  expect becomes_true(10s, () => tab.is_visible(shows))
}

pub fn open_plan(points: [Point], width: Int) -> BrowserTab {
  conditions = Conditions { season: :winter, range: 400 }
  tab = open_blank_tab()
  tab.store(:local, "plan", json.encode(Plan.through(points, conditions)))
  tab.visit("/")
  tab.resize(width, 1000)
  tab
}

pub fn saved_plan(tab: BrowserTab) -> Plan {
  json.try_decode<Plan>(tab.stored(:local, "plan") else "") else panic("the tab has saved")
}

// Saves a change as another tab would. This one hears of it or doesn't.
pub fn save_elsewhere<E>(tab: BrowserTab, is_heard: Bool, change: fn(edit Plan) fails E) fails E {
  var theirs = saved_plan(tab)
  change(edit theirs)
  tab.store(:local, "plan", json.encode(theirs), is_heard: is_heard)
}

pub fn hear<E>(tab: BrowserTab, change: fn(edit Plan) fails E) fails E {
  save_elsewhere(tab, true, change)
}

pub fn miss<E>(tab: BrowserTab, change: fn(edit Plan) fails E) fails E {
  save_elsewhere(tab, false, change)
}
