import test_tabs { BoundingBox, BrowserTab, css, wait }
import ../helpers { click_map, miss, open_page, stations_on, tap_map }

with test_tabs

fn zoom_in(tab: BrowserTab, times: Int) {
  for _ in 0..times { tab.click("Zoom in") }
  wait(1s)
}

fn tab_to(tab: BrowserTab, name: Str) {
  for _ in 0..20 {
    if tab.is_focused(name) { break }
    tab.press("shift+tab")
  }

  expect tab.is_focused(name)
}

// This is measured from the frame's top left corner, since the page may scroll.
fn box_of(tab: BrowserTab, selector: Str) -> BoundingBox {
  [frame, box] = tab.bounding_boxes(css(".frame, {selector}")) else panic("it isn't drawn once")
  BoundingBox { ..box, x: box.x - frame.x, y: box.y - frame.y }
}

fn ring_of(tab: BrowserTab, name: Str) -> BoundingBox { box_of(tab, "[aria-label='{name}'] .ring") }

// The pixels between a box and the nearest side of the frame.
fn room_round(tab: BrowserTab, box: BoundingBox) -> F64 {
  frame = tab.bounding_box(css(".frame"))
  min(min(box.x, frame.width - box.x - box.width), min(box.y, frame.height - box.y - box.height))
}

fn is_in_frame(tab: BrowserTab, name: Str) -> Bool { room_round(tab, ring_of(tab, name)) >= 0.0 }

fn zoom_of(tab: BrowserTab) -> Text {
  (tab.bounding_box(css("#map")).width / tab.bounding_box(css(".frame")).width).to_fixed(2)
}

test "zoomed all the way in, the map follows station A as it's nudged, and then corner 5" {
  set_time_limit(120s)
  tab = open_page()
  zoom_in(tab, 2)
  expect not is_in_frame(tab, "Station A")
  tab_to(tab, "Station A")
  expect is_in_frame(tab, "Station A") and zoom_of(tab) == "4.00"
  for _ in 0..20 {
    tab.press("left")
    expect is_in_frame(tab, "Station A")
  }

  tab_to(tab, "Corner 5")
  expect is_in_frame(tab, "Corner 5") and zoom_of(tab) == "4.00"
}

// After the step the marker is in view at the same zoom, and the map has moved only if it had to.
fn expect_shown(tab: BrowserTab, name: Str, step: fn()) {
  before = box_of(tab, "#map")
  step()
  (after, ring) = (box_of(tab, "#map"), ring_of(tab, name))
  expect room_round(tab, ring) >= 0.0 and (after.width - before.width).abs() < 0.01

  // A ring's box leaves out its stroke, which is under 2 pixels.
  (east, south) = (after.x - before.x, after.y - before.y)
  if room_round(tab, BoundingBox { ..ring, x: ring.x - east, y: ring.y - south }) > 2.0 {
    expect east.hypot(south) < 0.01
  }
}

test "the map pans just when a marker that's tabbed to, nudged or added is out of view" {
  set_time_limit(300s)
  tab = open_page()
  (width, zooms) = each((1440, 0), (1440, 2), (390, 1), (390, 2))
  tab.resize(width, 1000)
  zoom_in(tab, zooms)
  tab.focus(css(".zoomable-frame"))
  for number in 1..=8 { expect_shown(tab, "Corner {number}", () => tab.press("tab")) }
  for letter in "ABCDE".chars {
    expect_shown(tab, "Station {letter}", () => tab.press("tab"))
  }

  // The keys keep a station in view, or bring it back, whichever side it would have left by.
  for (name, key) in [
    ("Station C", "right"), ("Station D", "down"), ("Station A", "left"), ("Station B", "up"),
  ] {
    tab.focus(name)
    for _ in 0..2 { expect_shown(tab, name, () => tab.press(key)) }
    expect_shown(tab, name, () => tab.press("shift+{key}"))
  }

  expect_shown(tab, "Station F", () => tab.click("Add"))
  tab.press_in("Corner 3", "enter")
  expect_shown(tab, "Station G", () => tab.press_in("Add", "enter"))
}

test "a nudge brings back a station that zooming has hidden, even if a wall stops the nudge" {
  tab = open_page()
  click_map(tab, 280, 228)

  // Like the wheel, this zooms without taking the focus.
  for _ in 0..2 { tab.fire_event("Zoom in", "click") }
  wait(1s)
  expect not is_in_frame(tab, "Station F")
  (key, place) = each(("left", "F 280 228"), ("right", "F 290 228"))
  expect_shown(tab, "Station F", () => tab.press(key))
  expect stations_on(tab).has(place)
}

test "a mouse or a finger at the frame's edge doesn't shift the map, even after using the keys" {
  set_time_limit(120s)
  tab = open_page()
  for _ in 0..4 { tab.press_in("Station B", "up") }
  tab.press_in("Zoom in", "enter")
  wait(1s)
  expect zoom_of(tab) == "2.00"

  // The frame's top edge is now at 200, and cuts through station B.
  before = box_of(tab, "#map")
  x = each(660, 560)
  if each(false, true) { tap_map(tab, x, 202) } else { click_map(tab, x, 202) }
  wait(1s)
  expect tab.is_focused(if x == 660 { "Station B" } else { "Station F" })
  expect box_of(tab, "#map") == before
}

test "tabbing to a marker that's out of the frame doesn't scroll the page off the map" {
  set_time_limit(120s)
  tab = open_page()
  zoom_in(tab, 2)
  tab.scroll_by(css("html"), 0.0, each(0.0, 100.0))
  wait(1s)
  frame = tab.bounding_box(css(".frame"))
  for name in ["Station D", "Station B", "Corner 5", "Corner 1"] {
    tab_to(tab, name)
    expect tab.bounding_box(css(".frame")) == frame
  }
}

test "in a tab that missed a relettering, the map pans to the station that was moved" {
  set_time_limit(120s)
  tab = open_page()
  click_map(tab, 930, 395)
  for _ in 0..2 { tab.fire_event("Zoom in", "click") }
  wait(1s)
  miss(tab, it => it.reletter(4))
  if each(false, true) { tab.press("up") } else { tab.press_in("Northing", "enter") }
  wait(1s)
  expect is_in_frame(tab, "Station D")
}
