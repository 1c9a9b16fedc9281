import test_tabs
import ../helpers { click_map, open_plan, text_of }
import ../rules/geometry { Point }

with test_tabs

test "on a phone, a press on a station or a corner isn't taken by a station 50 feet away" {
  tab = open_plan([Point(330, 440), Point(380, 440), Point(560, 140)], 390)
  click_map(tab, 330, 440)
  expect text_of(tab, ".chosen") == "A"
  click_map(tab, 560, 90)
  expect text_of(tab, ".chosen") == "2"
}

test "a press chooses the marker that shows under it, or a station that it only just misses" {
  set_time_limit(300s)
  (width, scale) = each((390, 2.4), (1440, 1.0))
  gap = each(25, 34, 50, 75)
  tab = open_plan([Point(560 + gap, 90), Point(560 + 2 * gap, 90)], width)

  // Each has a name, a middle and half a width, and is drawn over those before it.
  markers = [("2", 560, 10.75), ("A", 560 + gap, 14.0), ("B", 560 + 2 * gap, 14.0)]
  for x in 560..560 + 2 * gap by gap / 6 {
    margins = markers.map(((_, middle, half)) => half - F64((x - middle).abs()) / scale)
    shown = margins.find_last_where(it => it > 0.0) else continue

    // A press lands on a whole pixel, so one on a marker's very edge could go either way.
    if margins.any(it => it.abs() < 1.5) { continue }
    click_map(tab, x, 90)
    expect text_of(tab, ".chosen") == markers[shown].0
    tab.press("escape")
  }

  click_map(tab, 560 + 2 * gap + (20.0 * scale).to_int_clamped(0, 100), 90)
  expect text_of(tab, ".chosen") == "B"
}
