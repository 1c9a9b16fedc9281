// What's done to a station, in a tab that missed another's save.
import json
import test_tabs { BrowserTab, css }
import ./helpers { click_map, open_page, station_rows, stations_on, text_of }
import ./rules/geometry { Point }
import ./rules/plan { Plan }

with test_tabs

fn saved_plan(tab: BrowserTab) -> Plan {
  json.try_decode<Plan>(tab.stored(:local, "plan") else "") else panic("the tab has saved")
}

// Saves a change as another tab would, while this one isn't listening.
fn miss<E>(tab: BrowserTab, change: fn(edit Plan) fails E) fails E {
  var theirs = saved_plan(tab)
  change(edit theirs)
  tab.store(:local, "plan", json.encode(theirs), is_heard: false)
}

fn says_plan_changed(tab: BrowserTab) -> Bool {
  text_of(tab, ".toast").contains("Another tab has changed the plan")
}

test "removing a station that another tab has removed takes no other, though one has its letter" {
  tab = open_page()
  click_map(tab, 660, 235)
  miss(tab, it => {
    it.remove(1)
    it.reletter(0)
  })

  if each(false, true) { tab.click("Remove B") } else { tab.press("delete") }
  rows: List<Text> = [
    "A | 4,810 | 5,280 | ",
    "B | 4,735 | 5,800 | ",
    "C | 4,460 | 5,680 | ",
    "D | 4,475 | 5,415 | ",
  ]
  expect station_rows(tab) == rows and says_plan_changed(tab) and text_of(tab, ".chosen") == ""
  tab.press("delete")
  expect station_rows(tab) == rows
}

test "after a missed move and relettering, Remove takes only a station that's where it was shown" {
  tab = open_page()
  (name, x, y) = each(("B", 660, 235), ("C", 930, 395))
  click_map(tab, x, y)
  miss(tab, it => {
    it.move(1, Point(650, 235))
    it.reletter(4)
  })

  tab.click("Remove {name}")
  all: List<Text> = ["A 545 655", "B 410 320", "C 650 235", "D 930 395", "E 810 670"]
  expect stations_on(tab) == if name == "B" { all } else { all[..3] + all[4..] }
  expect says_plan_changed(tab) == (name == "B")
}
