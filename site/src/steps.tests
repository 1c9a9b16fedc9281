// The things that the chief can do on the page, for tests that try each in turn.
import test_tabs { BrowserTab, css }
import ./helpers {
  click_map, drag, finger_drag, marker_of, place_of, point, season_switch, tap_map, wait_for_search,
}

// The columns say which tests try a step: those of what's done to one station, those of which
// station has the keys, and those of a plan that two tabs share.
pub table Step   | is_on_station: Bool | tries_keys: Bool | tries_tabs: Bool {
  click_station  | true                | true             | true
  tap_station    | true                | true             | false
  drag_by_mouse  | true                | true             | true
  drag_by_finger | true                | true             | false
  finish_drag    | true                | false            | false
  right_click    | false               | true             | false
  tab_back       | false               | true             | false
  escape         | false               | true             | false
  tap_add        | false               | true             | false
  tap_corner     | false               | true             | false
  nudge          | true                | true             | true
  delete         | true                | true             | true
  remove         | true                | false            | false
  retype         | true                | false            | true
  pin            | true                | false            | true
  reletter       | true                | false            | true
  click_ground   | false               | false            | true
  add            | false               | false            | true
  clear          | false               | false            | true
  borrow         | false               | false            | true
  undo           | false               | false            | true
  redo           | false               | false            | true
  flip_season    | false               | false            | true
  set_range      | false               | false            | true
  tick_parcel    | false               | false            | true
}

// A step that needs a station presses the one with this name, or a button that names it. The keys
// go to whatever has them. A nudge or a typed position is 10 ft north, and a drag goes north too.
pub fn take_step(tab: BrowserTab, step: Step, name: Str = "B", drag_feet: Int = 10) {
  match step {
    :click_station => at_station(tab, name, (x, y) => click_map(tab, x, y))
    :tap_station => at_station(tab, name, (x, y) => tap_map(tab, x, y))
    :drag_by_mouse => at_station(tab, name, (x, y) => drag(tab, (x, y), (x, y - drag_feet)))
    :drag_by_finger => at_station(tab, name, (x, y) => finger_drag(tab, (x, y), (x, y - drag_feet)))
    :finish_drag => tab.pointer_up()
    :right_click => {
      at_station(tab, name, (x, y) => point(tab, x, y))
      tab.right_click(css("#map"))
    }
    :tab_back => tab.press("shift+tab")
    :escape => tab.press("escape")
    :tap_add => tab.tap("Add")
    :tap_corner => tab.tap("Corner 1")
    :nudge => tab.press("up")
    :delete => tab.press("delete")
    :remove => tab.click("Remove {name}")
    :retype => {
      northing = tab.value("Northing").replace(",", "").to_int() else panic("a station is chosen")
      tab.type("Northing", (northing + 10).with_commas())
      tab.click("Move {name}")
    }
    :pin => tab.click("Pin {name} as a control point")
    :reletter => tab.click("Reletter from {name}")
    :click_ground => click_map(tab, 330, 440)
    :add => tab.click("Add")
    :clear => tab.click("Clear all")
    :borrow => {
      wait_for_search(tab)
      tab.click("Use winter plan")
    }
    :undo => tab.press("ctrl+z")
    :redo => tab.press("ctrl+shift+z")
    :flip_season => tab.click(season_switch)
    :set_range => tab.type("Instrument range", "600")
    :tick_parcel => tab.click("Stay on the parcel")
  }
}

// First gives the station the keys, or chooses it, if the step needs that. Neither makes a tab
// catch up with a save that it missed.
pub fn aim_and_take_step(tab: BrowserTab, step: Step, name: Str = "B") {
  match step {
    :nudge | :delete => tab.focus("Station {name}")
    :remove | :retype | :pin | :reletter => tab.press_in("Station {name}", "enter")
    else => {}
  }

  take_step(tab, step, name: name)
}

// Does something at the place on the map where the tab shows the station.
fn at_station(tab: BrowserTab, name: Str, deed: fn(Int, Int)) {
  numbers = place_of(tab, marker_of(name)).split(' ').list().filter_map(it => it.to_int())
  [x, y] = numbers else panic("a place is two numbers")
  deed(x, y)
}
