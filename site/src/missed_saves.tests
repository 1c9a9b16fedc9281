// What's done to a station, in a tab that missed another's save.
import json
import random
import test_tabs { BrowserTab, css, open_tab }
import ./helpers {
  click_map, miss, open_page, places_of, saved_plan, season_switch, start_drag, station_rows,
  stations_on, text_of,
}
import ./rules/geometry { Point }
import ./rules/plan { Plan }
import ./steps { Step, take_step }

with test_tabs

fn says_plan_changed(tab: BrowserTab) -> Bool {
  text_of(tab, ".toast").contains("Another tab has changed the plan")
}

test "removing a station that another tab has removed takes no other, though one has its letter" {
  tab = open_page()
  click_map(tab, 660, 235)
  miss(tab, it => {
    it.remove(1)
    it.reletter(0)
  })

  if each(false, true) { tab.click("Remove B") } else { tab.press("delete") }
  rows: List<Text> = [
    "A | 4,810 | 5,280 | ",
    "B | 4,735 | 5,800 | ",
    "C | 4,460 | 5,680 | ",
    "D | 4,475 | 5,415 | ",
  ]
  expect station_rows(tab) == rows and says_plan_changed(tab) and text_of(tab, ".chosen") == ""
  tab.press("delete")
  expect station_rows(tab) == rows
}

test "after a missed move and relettering, Remove takes only a station that's where it was shown" {
  tab = open_page()
  (name, x, y) = each(("B", 660, 235), ("C", 930, 395))
  click_map(tab, x, y)
  miss(tab, it => {
    it.move(1, Point(650, 235))
    it.reletter(4)
  })

  tab.click("Remove {name}")
  all: List<Text> = ["A 545 655", "B 410 320", "C 650 235", "D 930 395", "E 810 670"]
  expect stations_on(tab) == if name == "B" { all } else { all[..3] + all[4..] }
  expect says_plan_changed(tab) == (name == "B")
}

// What another tab has done to B, which stood at 660, 235.
type Fate = left_alone | moved | removed | replaced_by_new | replaced_by_c

// The other tab may also reletter, from any station.
fn befall(edit theirs: Plan, fate: Fate, edit chance: random.Rng, is_relettered: Bool) {
  match fate {
    :left_alone => theirs.remove(chance.choice([0, 2, 3, 4]) else panic("there are four"))
    :moved => theirs.move(1, Point(660 - chance.between(1, 30), 235))
    :removed => theirs.remove(1)
    :replaced_by_new => {
      theirs.remove(1)
      _ = theirs.add(Point(330, 440))
    }
    :replaced_by_c => {
      theirs.remove(1)
      theirs.move(2, Point(660, 235))
    }
  }

  first = chance.choice(theirs.stations) else panic("there are stations")
  if is_relettered { theirs.reletter(first.letter) }
}

test "anything done to a station applies to the one that now stands where it was shown, or to none" {
  set_time_limit(300s)
  deeds = Step.all.filter(it => it.is_on_station)
  seed = each(0..deeds.size)
  (tab, deed) = (open_page(), deeds[seed])
  var chance = random.new(seed)
  click_map(tab, 660, 235)
  first_plan = json.encode(saved_plan(tab))
  for fate in Fate.all {
    for is_relettered in [false, true] {
      tab.store(:local, "plan", first_plan)
      if deed == :finish_drag {
        start_drag(tab, (660, 235), (660, 225))
      } else {
        tab.press_in("Station B", "enter")
      }

      miss(tab, it => befall(edit it, fate, edit chance, is_relettered))
      var expected = saved_plan(tab), marked = List<Text>()
      standing = expected.stations.first_where(it => it.at == Point(660, 235))?.letter
      if standing is some(letter) {
        marked = ["660 235"]
        match deed {
          :click_station | :tap_station => {}
          :drag_by_mouse | :drag_by_finger | :finish_drag | :nudge | :retype => {
            expected.move(letter, Point(660, 225))
            marked = ["660 225"]
          }
          :delete | :remove => {
            expected.remove(letter)
            marked = []
          }
          :pin => expected.set_pinned(letter, true)
          :reletter => expected.reletter(letter)
          else => panic("{deed.name} isn't done to a station")
        }
      }

      take_step(tab, deed)
      expect saved_plan(tab) == expected
      expect stations_on(tab) == expected.stations.map(it => "{it.name()} {it.at.x} {it.at.y}")
      expect places_of(tab, ".chosen") == marked
      expect places_of(tab, ":focus")
        == if deed is :retype | :pin | :reletter { [] } else { marked }
      expect says_plan_changed(tab) == (standing is none)
      if standing is none { tab.click(css(".toast button")) }
    }
  }
}

test "however a tab catches up, a relettering never hands the choice or the keys to another station" {
  set_time_limit(300s)
  (tab, fate) = (open_tab("/"), each(Fate.moved, Fate.removed, Fate.replaced_by_new))
  var chance = random.new(Int(fate))
  for _ in 0..2 { tab.click(season_switch) }
  first_plan = json.encode(saved_plan(tab))
  for how in ["undo", "season", "heard", "heard in steps"] {
    tab.store(:local, "plan", first_plan)
    tab.press_in("Station B", "enter")
    var theirs = saved_plan(tab)
    befall(edit theirs, fate, edit chance, false)
    if how == "heard in steps" and fate == :removed {
      tab.store(:local, "plan", json.encode(theirs))
    }

    theirs.reletter(chance.choice([2, 3, 4]) else panic("there are three"))
    tab.store(:local, "plan", json.encode(theirs), is_heard: how.starts_with("heard"))
    if how == "undo" { tab.press("ctrl+z") }
    if how == "season" { tab.fire_event(season_switch, "change") }
    expect stations_on(tab) == theirs.stations.map(it => "{it.name()} {it.at.x} {it.at.y}")
    expect places_of(tab, ":is(.chosen, :focus)").is_empty()
  }
}
