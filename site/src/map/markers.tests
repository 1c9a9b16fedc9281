import json
import test_tabs { BrowserTab, open_blank_tab }
import ../helpers { click_map, text_of }
import ../rules/geometry { Point }
import ../rules/plan { Plan }
import ../rules/sight { Conditions }

with test_tabs

fn open_plan(points: [Point], width: Int) -> BrowserTab {
  conditions = Conditions { season: :winter, range: 400 }
  tab = open_blank_tab()
  tab.store(:local, "plan", json.encode(Plan.through(points, conditions)))
  tab.visit("/")
  tab.resize(width, 1000)
  tab
}

test "on a phone, a press on a station or a corner isn't taken by a station 50 feet away" {
  tab = open_plan([Point(330, 440), Point(380, 440), Point(560, 140)], 390)
  click_map(tab, 330, 440)
  expect text_of(tab, ".chosen") == "A"
  click_map(tab, 560, 90)
  expect text_of(tab, ".chosen") == "2"
}
