// Which station Delete and the arrow keys act on.
import random
import test_tabs { BrowserTab, css, open_tab, wait }
import ./helpers {
  click_map, draft, drag, finger_drag, open_page, places_of, reletter, stations_on, text_of,
}
import ./steps { Step, take_step }

with test_tabs

test "after a finger drags a station, the keys act on that one" {
  tab = open_page()
  tab.tap("Add")
  finger_drag(tab, (930, 395), (830, 395))
  tab.press("up")
  expect stations_on(tab) == draft[..2] + ["C 830 385"] + draft[3..] + ["F 400 450"]
  tab.press("delete")
  expect stations_on(tab) == draft[..2] + draft[3..] + ["F 400 450"]
}

test "Undo leaves the keys on a station that was reached by Tab and isn't chosen" {
  tab = open_page()
  reletter(tab, "E")
  click_map(tab, 660, 235)
  tab.press("tab")
  expect tab.is_focused("Station D")
  tab.press("ctrl+z")
  expect tab.is_focused("Station C") and places_of(tab, ":focus-visible") == ["930 395"]
  expect text_of(tab, ".chosen") == "B"
}

test "whatever came before, the keys are on the station that was pressed, or on one that's marked" {
  set_time_limit(300s)
  tab = open_page()
  tried = Step.all.filter(it => it.tries_keys)
  var chance = random.new(each(0..6)), shuffled = tried + tried
  chance.shuffle(edit shuffled)
  for step in shuffled {
    (before, marked) = (places_of(tab, ""), places_of(tab, ":is(.chosen, :focus-visible)"))

    // The browser would take a much shorter drag by a finger for a tap, and move the focus itself.
    take_step(tab, step, name: any_name(tab, edit chance), drag_feet: 30)
    match step {
      :click_station | :tap_station | :drag_by_mouse | :drag_by_finger => {
        expect tab.count(css(".station.chosen:focus")) == 1
      }
      :nudge | :delete => {
        after = places_of(tab, "")
        expect before.all(place => after.has(place) or marked.has(place))
      }
      else => {}
    }

    expect tab.count(css(".station:focus:not(.chosen, :focus-visible)")) == 0
  }
}

test "a finger on a station at the window's edge doesn't scroll the page" {
  (tab, whole) = (open_page(), css("html"))
  tab.resize(1440, 500)
  ring = tab.bounding_box(css("#station-3 .ring"))
  (x, y) = (ring.x + ring.width / 2.0, ring.y + ring.height / 2.0)
  tab.scroll_by(whole, 0.0, y - each(500.0, 503.0))
  wait(1s)
  before = tab.bounding_box(whole)

  // A step that named the map would itself scroll that into view.
  tab.finger_down(whole, x, y - 5.0)
  wait(1s)
  expect tab.is_focused("Station D") and tab.bounding_box(whole) == before
}

test "on a phone, Add scrolls the page up to the new station" {
  tab = open_page()
  tab.resize(390, 400)
  tab.scroll_by(css("html"), 0.0, 700.0)
  wait(1s)
  expect tab.bounding_box(css("#map")).y < -300.0
  tab.tap("Add")
  wait(1s)
  expect tab.is_focused("Station F")
  expect 0.0 <= tab.bounding_box(css("#station-5 .head")).y < 400.0
}

type Relettering = undo | redo | other_tab

test "the keys and the choice each stay with their own station, whatever changes its letter" {
  set_time_limit(300s)
  var chance = random.new(each(0..12))
  (tab, other) = (open_tab("/"), open_tab("/"))

  // With a gap in the letters, a relettering also takes one marker away and draws another.
  tab.press_in("Station {any_name(tab, edit chance)}", "delete")
  for _ in 0..2 { reletter(tab, any_name(tab, edit chance)) }
  for step in [Relettering.undo, :undo, :redo, :other_tab, :other_tab] {
    tab.press_in("Station {any_name(tab, edit chance)}", "enter")
    if chance.chance(0.3) { tab.press("escape") }
    tab.focus("Station {any_name(tab, edit chance)}")
    (chosen, focused) = (places_of(tab, ".chosen"), places_of(tab, ":focus"))
    match step {
      :undo => tab.press("ctrl+z")
      :redo => tab.press("ctrl+shift+z")
      :other_tab => reletter(other, any_name(other, edit chance))
    }

    // If a relettering changed nothing, Undo and Redo reach the removal.
    left = places_of(tab, "")
    expect places_of(tab, ".chosen") == chosen.filter(it => left.has(it))
    expect places_of(tab, ":focus") == focused.filter(it => left.has(it))
  }
}

fn any_name(tab: BrowserTab, edit chance: random.Rng) -> Text {
  chance.choice(tab.texts(css(".station"))) else panic("there are stations")
}
