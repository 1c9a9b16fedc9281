// Each thing that can be done to a plan, while another tab has it open too.
import json
import test_tabs { BrowserTab, css, open_tab }
import ./helpers {
  draft, open_page, pin, reletter, season_switch, start_drag, station_rows, stations_on, text_of,
  wait_for_search,
}
import ./rules/geometry { Point }
import ./rules/plan { Plan }
import ./rules/sight { Conditions }
import ./steps { Step, aim_and_take_step }

with test_tabs

const tried_steps: List<Step> = Step.all.filter(it => it.tries_tabs)

// A pin or a relettering goes to the next station, so that it has to keep what became of this one.
fn carry_out(tab: BrowserTab, step: Step, name: Str = "B") {
  next_name = "{Char(name[0] + 1)}"
  aim_and_take_step(tab, step, name: if step is :pin | :reletter { next_name } else { name })
}

// This tab has one step to undo, and one to redo.
fn tab_in_use(browser: Str) -> BrowserTab {
  tab = open_tab("/", browser: browser)
  tab.resize(1440, 1000)
  for _ in 0..2 { tab.press_in("Station A", "down") }
  tab.press("ctrl+z")
  tab
}

test "a tab that missed another's save goes on to save just what it would have if it had heard" {
  set_time_limit(300s)
  step = each(tried_steps)
  points = [Point(400, 450), Point(660, 235), Point(930, 395), Point(810, 670)]
  theirs = json.encode(Plan.through(points, Conditions { season: :winter, range: 400 }))
  (awake, frozen) = (tab_in_use("awake"), tab_in_use("frozen"))
  awake.store(:local, "plan", theirs)
  frozen.store(:local, "plan", theirs, is_heard: false)
  for next in [step, :undo] {
    for tab in [awake, frozen] { carry_out(tab, next) }
    expect frozen.stored(:local, "plan") == awake.stored(:local, "plan")
    expect stations_on(frozen) == stations_on(awake)
  }
}

test "a cleared plan can still be brought back after another tab flips the season" {
  (tab, other) = (open_tab("/"), open_tab("/"))
  tab.click("Clear all")
  other.click(season_switch)
  tab.press("ctrl+z")
  expect stations_on(tab) == draft and tab.is_checked(season_switch)
}

test "another tab's season or range changes nothing about what Undo and Redo bring back" {
  set_time_limit(300s)
  step = each(tried_steps)
  (alone, shared) = (tab_in_use("alone"), tab_in_use("shared"))
  other = open_tab("/", browser: "shared")
  for i, next in [step, :undo, :undo, :redo] {
    for tab in [alone, shared] { carry_out(tab, next) }
    carry_out(other, if i == 1 { :set_range } else { :flip_season })
    expect stations_on(shared) == stations_on(alone)
  }
}

test "another tab's season or range doesn't move a station that's being dragged" {
  (tab, other) = (open_page(), open_page())
  if each(false, true) { carry_out(other, :nudge) }
  start_drag(tab, (410, 320), (330, 440))
  carry_out(other, each(Step.flip_season, Step.set_range))
  tab.pointer_up()
  expect stations_on(tab)[0] == "A 330 440" and stations_on(other) == stations_on(tab)
}

test "another tab takes away Undo exactly when it changes the stations" {
  set_time_limit(300s)
  other = tab_in_use("shared")
  tab = tab_in_use("shared")
  before = station_rows(tab)
  carry_out(other, each(tried_steps))
  expect tab.is_disabled("Undo") == (station_rows(tab) != before)
}

test "another tab's move calls off a drag, even in a tab that has saved nothing" {
  (tab, other) = (open_page(), open_page())
  start_drag(tab, (660, 235), (600, 200))
  carry_out(other, :nudge)
  tab.pointer_up()
  expect stations_on(tab)[1] == "B 660 225"
}

test "a tab that missed another's pin can't move, rename or remove that station" {
  set_time_limit(300s)
  tab = tab_in_use("frozen")
  var theirs = json.decode<Plan>(tab.stored(:local, "plan") else panic("the tab has saved"))
  theirs.set_pinned(1, true)
  tab.store(:local, "plan", json.encode(theirs), is_heard: false)
  for step in [each(tried_steps), :undo] {
    carry_out(tab, step)
    saved = json.decode<Plan>(tab.stored(:local, "plan") else panic("the tab has saved"))
    expect saved.find(1) == theirs.find(1)
  }
}

test "when another tab moves a pin, the old suggestions go and the new ones have it" {
  tab = open_tab("/")
  pin(tab, "A")
  wait_for_search(tab)
  stored = tab.stored(:local, "plan") else panic("the pin was saved")
  is_heard = each(false, true)
  tab.store(:local, "plan", stored.replace(`"y":320`, `"y":330`), is_heard: is_heard)
  if not is_heard {
    tab.click("Use winter plan")
    expect tab.has_text(css(".toast"), "Another tab has changed the plan")
  }

  expect stations_on(tab) == ["A 410 330"] + draft[1..] and not tab.is_visible("Use winter plan")
  carry_out(tab, :borrow)
  expect stations_on(tab).has("A 410 330") and tab.has_text(css("h1"), "Every corner is seen")
}

test "when another tab reletters, the same station stays chosen, and Undo is gone" {
  (tab, other) = (open_tab("/"), open_tab("/"))
  tab.press_in("Station B", "down")
  reletter(other, "E")
  expect stations_on(tab) == stations_on(other) and tab.is_disabled("Undo")
  expect text_of(tab, ".station.chosen") == "C" and tab.value("Northing") == "4,885"
}

test "a tab that missed another's relettering still acts on the station that it shows" {
  set_time_limit(300s)
  (awake, frozen) = (tab_in_use("awake"), tab_in_use("frozen"))
  var theirs = json.decode<Plan>(awake.stored(:local, "plan") else panic("the tab has saved"))
  theirs.reletter(4)
  for tab in [awake, frozen] { tab.press_in("Station B", "enter") }
  awake.store(:local, "plan", json.encode(theirs))
  frozen.store(:local, "plan", json.encode(theirs), is_heard: false)
  step = each(
    Step.drag_by_mouse, Step.nudge, Step.retype, Step.pin, Step.delete, Step.reletter,
    Step.flip_season,
  )
  carry_out(awake, step, name: "C")
  carry_out(frozen, step, name: "B")
  expect frozen.stored(:local, "plan") == awake.stored(:local, "plan")
  expect text_of(frozen, ".station.chosen") == text_of(awake, ".station.chosen")
}
