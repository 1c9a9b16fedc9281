// A plan that another tab has open too. That's a second page, or else `hear` or `miss` saves for
// it.
import random
import test_tabs { BrowserTab, css, open_tab }
import ./helpers {
  click_map, draft, hear, miss, open_page, pin, places_of, reletter, save_elsewhere, saved_plan,
  season_switch, start_drag, station_rows, stations_on, text_of, wait_for_search,
}
import ./rules/geometry { Point }
import ./rules/plan { Plan }
import ./rules/sight { Conditions }
import ./steps { Step, aim_and_take_step, take_step }

with test_tabs

const tried_steps: List<Step> = Step.all.filter(it => it.tries_tabs)

// A pin or a relettering goes to the next station, so that it has to keep what became of this one.
fn carry_out(tab: BrowserTab, step: Step, name: Str = "B") {
  next_name = "{Char(name[0] + 1)}"
  aim_and_take_step(tab, step, name: if step is :pin | :reletter { next_name } else { name })
}

// This tab has one step to undo, and one to redo.
fn tab_in_use(browser: Str) -> BrowserTab {
  tab = open_tab("/", browser: browser)
  tab.resize(1440, 1000)
  for _ in 0..2 { tab.press_in("Station A", "down") }
  tab.press("ctrl+z")
  tab
}

fn says_plan_changed(tab: BrowserTab) -> Bool {
  text_of(tab, ".toast").contains("Another tab has changed the plan")
}

// Saves that this tab hears.

test "another tab's work survives this tab's drag and its Undo" {
  (tab, other) = (open_page(), open_page())
  tab.press_in("Station E", "up")
  start_drag(tab, (410, 320), (330, 440))
  other.press_in("Station A", "delete")
  tab.pointer_up()
  expect stations_on(tab) == draft[1..4] + ["E 545 645"]
  expect stations_on(other) == stations_on(tab) and tab.is_disabled("Undo")
}

test "a cleared plan can still be brought back after another tab flips the season" {
  (tab, other) = (open_tab("/"), open_tab("/"))
  tab.click("Clear all")
  other.click(season_switch)
  tab.press("ctrl+z")
  expect stations_on(tab) == draft and tab.is_checked(season_switch)
}

test "another tab's season or range changes nothing about what Undo and Redo bring back" {
  set_time_limit(300s)
  step = each(tried_steps)
  (alone, shared) = (tab_in_use("alone"), tab_in_use("shared"))
  other = open_tab("/", browser: "shared")
  for i, next in [step, :undo, :undo, :redo] {
    for tab in [alone, shared] { carry_out(tab, next) }
    carry_out(other, if i == 1 { :set_range } else { :flip_season })
    expect stations_on(shared) == stations_on(alone)
  }
}

test "another tab's season or range doesn't move a station that's being dragged" {
  (tab, other) = (open_page(), open_page())
  if each(false, true) { carry_out(other, :nudge) }
  start_drag(tab, (410, 320), (330, 440))
  carry_out(other, each(Step.flip_season, Step.set_range))
  tab.pointer_up()
  expect stations_on(tab)[0] == "A 330 440" and stations_on(other) == stations_on(tab)
}

test "another tab takes away Undo exactly when it changes the stations" {
  set_time_limit(300s)
  other = tab_in_use("shared")
  tab = tab_in_use("shared")
  before = station_rows(tab)
  carry_out(other, each(tried_steps))
  expect tab.is_disabled("Undo") == (station_rows(tab) != before)
}

test "another tab's move calls off a drag, even in a tab that has saved nothing" {
  (tab, other) = (open_page(), open_page())
  start_drag(tab, (660, 235), (600, 200))
  carry_out(other, :nudge)
  tab.pointer_up()
  expect stations_on(tab)[1] == "B 660 225"
}

test "when another tab reletters, the same station stays chosen, and Undo is gone" {
  (tab, other) = (open_tab("/"), open_tab("/"))
  tab.press_in("Station B", "down")
  reletter(other, "E")
  expect stations_on(tab) == stations_on(other) and tab.is_disabled("Undo")
  expect text_of(tab, ".station.chosen") == "C" and tab.value("Northing") == "4,885"
}

// Saves that it misses.

test "a tab that missed another's save doesn't undo it by changing the season" {
  tab = open_tab("/")
  tab.press_in("Station A", "down")
  miss(tab, it => it.move(0, Point(410, 440)))
  tab.click(season_switch)
  tab.reload()
  expect tab.is_checked(season_switch) and stations_on(tab) == ["A 410 440"] + draft[1..]
}

test "a tab that missed another's save doesn't undo it by a click on a station" {
  tab = open_page()
  tab.press_in("Station A", "down")
  miss(tab, it => it.move(0, Point(410, 440)))
  click_map(tab, 660, 235)
  tab.reload()
  expect stations_on(tab) == ["A 410 440"] + draft[1..]
}

test "a tab that missed another's save goes on to save just what it would have if it had heard" {
  set_time_limit(300s)
  step = each(tried_steps)
  points = [Point(400, 450), Point(660, 235), Point(930, 395), Point(810, 670)]
  theirs = Plan.through(points, Conditions { season: :winter, range: 400 })
  (awake, frozen) = (tab_in_use("awake"), tab_in_use("frozen"))
  hear(awake, it => it = copy theirs)
  miss(frozen, it => it = copy theirs)
  for next in [step, :undo] {
    for tab in [awake, frozen] { carry_out(tab, next) }
    expect saved_plan(frozen) == saved_plan(awake)
    expect stations_on(frozen) == stations_on(awake)
  }
}

test "a tab that missed another's pin can't move, rename or remove that station" {
  set_time_limit(300s)
  tab = tab_in_use("frozen")
  miss(tab, it => it.set_pinned(1, true))
  pinned = saved_plan(tab).find(1)
  for step in [each(tried_steps), :undo] {
    carry_out(tab, step)
    expect saved_plan(tab).find(1) == pinned
  }
}

test "a tab that missed another's relettering still acts on the station that it shows" {
  set_time_limit(300s)
  (awake, frozen) = (tab_in_use("awake"), tab_in_use("frozen"))
  for tab in [awake, frozen] { tab.press_in("Station B", "enter") }
  hear(awake, it => it.reletter(4))
  miss(frozen, it => it.reletter(4))
  step = each(
    Step.drag_by_mouse, Step.nudge, Step.retype, Step.pin, Step.delete, Step.reletter,
    Step.flip_season,
  )
  carry_out(awake, step, name: "C")
  carry_out(frozen, step, name: "B")
  expect saved_plan(frozen) == saved_plan(awake)
  expect text_of(frozen, ".station.chosen") == text_of(awake, ".station.chosen")
}

test "removing a station that another tab has removed takes no other, though one has its letter" {
  tab = open_page()
  click_map(tab, 660, 235)
  miss(tab, it => {
    it.remove(1)
    it.reletter(0)
  })

  if each(false, true) { tab.click("Remove B") } else { tab.press("delete") }
  rows: List<Text> = [
    "A | 4,810 | 5,280 | ",
    "B | 4,735 | 5,800 | ",
    "C | 4,460 | 5,680 | ",
    "D | 4,475 | 5,415 | ",
  ]
  expect station_rows(tab) == rows and says_plan_changed(tab) and text_of(tab, ".chosen") == ""
  tab.press("delete")
  expect station_rows(tab) == rows
}

test "after a missed move and relettering, Remove takes only a station that's where it was shown" {
  tab = open_page()
  (name, x, y) = each(("B", 660, 235), ("C", 930, 395))
  click_map(tab, x, y)
  miss(tab, it => {
    it.move(1, Point(650, 235))
    it.reletter(4)
  })

  tab.click("Remove {name}")
  all: List<Text> = ["A 545 655", "B 410 320", "C 650 235", "D 930 395", "E 810 670"]
  expect stations_on(tab) == if name == "B" { all } else { all[..3] + all[4..] }
  expect says_plan_changed(tab) == (name == "B")
}

// What another tab has done to B, which stood at 660, 235.
type Fate = left_alone | moved | removed | replaced_by_new | replaced_by_c

// The other tab may also reletter, from any station.
fn befall(edit theirs: Plan, fate: Fate, edit chance: random.Rng, is_relettered: Bool) {
  match fate {
    :left_alone => theirs.remove(chance.choice([0, 2, 3, 4]) else panic("there are four"))
    :moved => theirs.move(1, Point(660 - chance.between(1, 30), 235))
    :removed => theirs.remove(1)
    :replaced_by_new => {
      theirs.remove(1)
      _ = theirs.add(Point(330, 440))
    }
    :replaced_by_c => {
      theirs.remove(1)
      theirs.move(2, Point(660, 235))
    }
  }

  first = chance.choice(theirs.stations) else panic("there are stations")
  if is_relettered { theirs.reletter(first.letter) }
}

test "anything done to a station applies to the one that now stands where it was shown, or to none" {
  set_time_limit(300s)
  deeds = Step.all.filter(it => it.is_on_station)
  seed = each(0..deeds.size)
  (tab, deed) = (open_page(), deeds[seed])
  var chance = random.new(seed)
  click_map(tab, 660, 235)
  first_plan = saved_plan(tab)
  for fate in Fate.all {
    for is_relettered in [false, true] {
      hear(tab, it => it = copy first_plan)
      if deed == :finish_drag {
        start_drag(tab, (660, 235), (660, 225))
      } else {
        tab.press_in("Station B", "enter")
      }

      miss(tab, it => befall(edit it, fate, edit chance, is_relettered))
      var expected = saved_plan(tab), marked = List<Text>()
      standing = expected.stations.first_where(it => it.at == Point(660, 235))?.letter
      if standing is some(letter) {
        marked = ["660 235"]
        match deed {
          :click_station | :tap_station => {}
          :drag_by_mouse | :drag_by_finger | :finish_drag | :nudge | :retype => {
            expected.move(letter, Point(660, 225))
            marked = ["660 225"]
          }
          :delete | :remove => {
            expected.remove(letter)
            marked = []
          }
          :pin => expected.set_pinned(letter, true)
          :reletter => expected.reletter(letter)
          else => panic("{deed.name} isn't done to a station")
        }
      }

      take_step(tab, deed)
      expect saved_plan(tab) == expected
      expect stations_on(tab) == expected.stations.map(it => "{it.name()} {it.at.x} {it.at.y}")
      expect places_of(tab, ".chosen") == marked
      expect places_of(tab, ":focus")
        == if deed is :retype | :pin | :reletter { [] } else { marked }
      expect says_plan_changed(tab) == (standing is none)
      if standing is none { tab.click(css(".toast button")) }
    }
  }
}

// Saves that it may hear or miss.

test "when another tab moves a pin, the old suggestions go and the new ones have it" {
  tab = open_tab("/")
  pin(tab, "A")
  wait_for_search(tab)
  is_heard = each(false, true)
  save_elsewhere(tab, is_heard, it => {
    it.set_pinned(0, false)
    it.move(0, Point(410, 330))
    it.set_pinned(0, true)
  })

  if not is_heard {
    tab.click("Use winter plan")
    expect says_plan_changed(tab)
  }

  expect stations_on(tab) == ["A 410 330"] + draft[1..] and not tab.is_visible("Use winter plan")
  carry_out(tab, :borrow)
  expect stations_on(tab).has("A 410 330") and tab.has_text(css("h1"), "Every corner is seen")
}

test "however a tab catches up, a relettering never hands the choice or the keys to another station" {
  set_time_limit(300s)
  (tab, fate) = (open_tab("/"), each(Fate.moved, Fate.removed, Fate.replaced_by_new))
  var chance = random.new(Int(fate))
  for _ in 0..2 { tab.click(season_switch) }
  first_plan = saved_plan(tab)
  for how in ["undo", "season", "heard", "heard in steps"] {
    hear(tab, it => it = copy first_plan)
    tab.press_in("Station B", "enter")
    var theirs = saved_plan(tab)
    befall(edit theirs, fate, edit chance, false)
    if how == "heard in steps" and fate == :removed { hear(tab, it => it = copy theirs) }
    theirs.reletter(chance.choice([2, 3, 4]) else panic("there are three"))
    save_elsewhere(tab, how.starts_with("heard"), it => it = copy theirs)
    if how == "undo" { tab.press("ctrl+z") }
    if how == "season" { tab.fire_event(season_switch, "change") }
    expect stations_on(tab) == theirs.stations.map(it => "{it.name()} {it.at.x} {it.at.y}")
    expect places_of(tab, ":is(.chosen, :focus)").is_empty()
  }
}
