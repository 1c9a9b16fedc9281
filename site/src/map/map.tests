import test_tabs { BrowserTab, css, wait }
import ../helpers { open_page }

with test_tabs

fn zoom_in(tab: BrowserTab, times: Int) {
  for _ in 0..times { tab.click("Zoom in") }
  wait(1s)
}

fn tab_to(tab: BrowserTab, name: Str) {
  for _ in 0..20 {
    if tab.is_focused(name) { break }
    tab.press("shift+tab")
  }

  expect tab.is_focused(name)
}

fn is_in_frame(tab: BrowserTab, name: Str) -> Bool {
  (frame, ring) =
    (tab.bounding_box(css(".frame")), tab.bounding_box(css("[aria-label='{name}'] .ring")))
  ring.x >= frame.x
    and ring.x + ring.width <= frame.x + frame.width
    and ring.y >= frame.y
    and ring.y + ring.height <= frame.y + frame.height
}

fn zoom_of(tab: BrowserTab) -> Text {
  (tab.bounding_box(css("#map")).width / tab.bounding_box(css(".frame")).width).to_fixed(2)
}

test "zoomed all the way in, the map follows station A as it's nudged, and then corner 5" {
  set_time_limit(120s)
  tab = open_page()
  zoom_in(tab, 2)
  expect not is_in_frame(tab, "Station A")
  tab_to(tab, "Station A")
  expect is_in_frame(tab, "Station A") and zoom_of(tab) == "4.00"
  for _ in 0..20 {
    tab.press("left")
    expect is_in_frame(tab, "Station A")
  }

  tab_to(tab, "Corner 5")
  expect is_in_frame(tab, "Corner 5") and zoom_of(tab) == "4.00"
}
