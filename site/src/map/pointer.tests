import random
import test_tabs { BrowserTab, css, wait }
import ../helpers {
  click_map, draft, marker_of, open_page, pin, point, start_drag, station_rows, stations_on,
  tap_map, text_of,
}

with test_tabs

test "a thumb that rests on the map during a drag adds no station, and doesn't undo the drag" {
  (tab, map) = (open_page(), css("#map"))
  tab.finger_down(map, 330.0, 440.0)
  tab.finger_down(map, 660.0, 235.0, finger: 2)
  tab.finger_move(map, 600.0, 160.0, finger: 2)
  tab.finger_up()
  tab.finger_up(finger: 2)
  expect stations_on(tab) == [draft[0], "B 600 160"] + draft[2..]
}

test "two fingers at once never add a station, wherever they land, and one then still does" {
  set_time_limit(300s)
  (tab, map) = (open_page(), css("#map"))

  // Each finger lands on open ground, a corner or a station.
  first = each((330.0, 440.0), (130.0, 130.0), (410.0, 320.0))
  for second in [(800.0, 420.0), (1110.0, 400.0), (930.0, 395.0)] {
    for lifted in [[1, 2], [2, 1]] {
      tab.finger_down(map, first.0, first.1)
      tab.finger_down(map, second.0, second.1, finger: 2)
      for finger in lifted { tab.finger_up(finger: finger) }
      expect stations_on(tab) == draft

      // Any sooner, and the next touch would be a double tap, which zooms the map.
      wait(1s)
    }
  }

  tap_map(tab, 330, 440)
  expect stations_on(tab) == draft + ["F 330 440"]
}

test "the arrow keys nudge a station that a click has just added" {
  tab = open_page()
  click_map(tab, 330, 440)
  tab.press("left")
  expect stations_on(tab) == draft + ["F 320 440"]
}

// Presses a station, and goes to each of these offsets in pixels before letting go.
fn press_and_slip(tab: BrowserTab, name: Str, offsets: [(Int, Int)], by_finger: Bool) {
  frame = css(".frame")
  (origin, ring) = (tab.bounding_box(frame), tab.bounding_box(css("{marker_of(name)} .ring")))

  // The press is on a whole pixel of the window, so that the offsets are exact.
  x = (ring.x + ring.width / 2.0).round() - origin.x
  y = (ring.y + ring.height / 2.0).round() - origin.y
  if by_finger {
    tab.finger_down(frame, x, y)
    for (right, down) in offsets { tab.finger_move(frame, x + F64(right), y + F64(down)) }
    tab.finger_up()
  } else {
    tab.point_at(frame, x, y)
    tab.pointer_down()
    for (right, down) in offsets { tab.point_at(frame, x + F64(right), y + F64(down)) }
    tab.pointer_up()
  }
}

test "a click or a tap that slips chooses the station, and moves nothing" {
  tab = open_page()
  (width, offset, by_finger) = each((1440, (2, 1), false), (390, (4, 0), true))
  tab.resize(width, 1000)
  press_and_slip(tab, "A", [offset], by_finger)
  expect text_of(tab, ".chosen") == "A" and station_rows(tab)[0] == "A | 4,810 | 5,280 | "
  expect tab.is_disabled("Undo")
}

test "a drag that comes back near where it began is still a drag" {
  tab = open_page()
  start_drag(tab, (410, 320), (440, 320))
  point(tab, 413, 320)
  tab.pointer_up()
  expect station_rows(tab)[0] == "A | 4,810 | 5,283 | "
  tab.click("Undo")
  expect stations_on(tab) == draft and tab.is_disabled("Undo")
}

test "a press is a click, whatever path it takes, until it's more than 6 pixels from where it began" {
  set_time_limit(300s)
  tab = open_page()
  (width, is_zoomed) = each((390, false), (1440, false), (1440, true))
  (by_finger, is_pinned) = (each(false, true), each(false, true))
  tab.resize(width, 1000)
  if is_pinned { pin(tab, "A") }
  if is_zoomed { tab.click("Zoom in") }
  tab.press("escape")
  wait(1s)

  var chance = random.new(width + Int(is_zoomed) + 2 * Int(by_finger) + 4 * Int(is_pinned))
  var paths: List<List<(Int, Int)>> = [[(6, 0), (0, -6), (-5, 3)], [(6, 1)], [(-4, -5), (2, 2)]]
  for _ in 0..5 {
    paths.push(List.filled_by(3, _ => (chance.between(-6, 6), chance.between(-6, 6))))
  }

  for path in paths {
    // A drag that ended just where it began would look like a click.
    if path.last() == (0, 0) { continue }
    is_drag = path.any(((right, down)) => right * right + down * down > 36)
    press_and_slip(tab, "A", path, by_finger)
    expect text_of(tab, ".chosen") == "A"
    expect (stations_on(tab) != draft) == (is_drag and not is_pinned)
    expect tab.count(css(".toast")) == Int(is_drag and is_pinned)
    if is_drag and not is_pinned { tab.press("ctrl+z") }
    expect stations_on(tab) == draft and tab.is_disabled("Undo") == not is_pinned
    tab.press("escape")
    if is_drag and is_pinned { tab.click(css(".toast button")) }
    wait(1s)
  }
}
