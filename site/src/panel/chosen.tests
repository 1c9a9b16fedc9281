import random
import test_tabs { BrowserTab, css, open_tab }
import ../rules/geometry { Point }
import ../helpers {
  draft, miss, open_page, pin, position_on, reason_on, start_drag, station_rows, stations_on,
  type_position, unpin_first,
}

with test_tabs

test "a typed position moves the station, as one step to undo" {
  tab = open_tab("/")
  tab.press_in("Station A", "enter")
  expect position_on(tab) == "4,810; 5,280"
  tab.type("Northing", "4,800")
  tab.type("Easting", "5300")
  expect stations_on(tab) == draft
  if each(false, true) { tab.click("Move A") } else { tab.press("enter") }
  expect stations_on(tab) == ["A 430 330"] + draft[1..] and position_on(tab) == "4,800; 5,300"
  tab.click("Undo")
  expect stations_on(tab) == draft and position_on(tab) == "4,810; 5,280"
  expect tab.is_disabled("Undo")
}

test "a position that won't do is refused with the reason, and the station stays put" {
  tab = open_tab("/")
  off_the_map = "That’s off the map, or within 20 ft of its edge."
  for (northing, easting, reason) in [
    ("4,730", "5,430", "That’s in the dairy barn."),
    ("4,660", "5,775", "That’s in the pond."),
    ("5,200", "5,000", off_the_map),
    ("5,111", "5,000", off_the_map),
    ("-9223372036854775808", "9223372036854775807", off_the_map),
    ("4,895", "5,510", "That’s less than 25 ft from station B."),
    ("4800.5", "5,300", "The northing has to be a whole number of feet, such as 4,800."),
    ("", "5,300", "The northing has to be a whole number of feet, such as 4,800."),
    ("4,800", "east", "The easting has to be a whole number of feet, such as 4,800."),
  ] {
    type_position(tab, "A", northing, easting)
    expect reason_on(tab) == reason
    expect stations_on(tab) == draft and tab.is_disabled("Undo")
  }

  type_position(tab, "A", "4,895", "5,505")
  expect stations_on(tab) == ["A 635 235"] + draft[1..]
  expect not tab.has_text(css("form"), "has to be")
}

test "the position follows the choice and a drag, and drops what was typed for another station" {
  tab = open_page()
  expect position_on(tab) == "; " and tab.is_disabled("Northing") and tab.is_disabled("Move")
  type_position(tab, "A", "1", "2")
  tab.press_in("Station B", "enter")
  expect position_on(tab) == "4,895; 5,530" and not tab.has_text(css("form"), "off the map")
  start_drag(tab, (410, 320), (330, 440))
  expect position_on(tab) == "4,690; 5,200"
}

test "the keys in a field don't nudge or remove the station" {
  tab = open_tab("/")
  tab.press_in("Station A", "enter")
  for key in ["left", "up", "backspace", "delete"] { tab.press_in("Northing", key) }
  expect stations_on(tab) == draft
}

const not_whole = "The northing has to be a whole number of feet, such as 4,800."

test "Unpin keeps a typed position, and Pin keeps a refused one with its reason" {
  tab = open_tab("/")
  pin(tab, "A")
  tab.type("Northing", "4800")
  tab.type("Easting", "5300")
  tab.click("Move A")
  tab.click("Unpin A")
  expect position_on(tab) == "4800; 5300" and reason_on(tab) == ""
  tab.click("Move A")
  expect station_rows(tab)[0] == "A | 4,800 | 5,300 | "

  tab.type("Northing", "48,00")
  tab.click("Move A")
  tab.click("Pin A as a control point")
  expect position_on(tab) == "48,00; 5,300" and reason_on(tab) == not_whole
  expect station_rows(tab)[0] == "A | 4,800 | 5,300 | Control point"
}

type Step = type_good | type_bad | move | switch_pin

test "the fields and the reason agree with a plain model, through typing, moving and pinning" {
  set_time_limit(300s)
  var chance = random.new(each(0..8))
  tab = open_tab("/")
  tab.press_in("Station A", "enter")

  // `refused` is the text that the reason was given for.
  var northing = 4810, is_pinned = false, typed = "4,810", refused = "", reason = ""
  for _ in 0..30 {
    step = chance.choice([Step.type_good, :type_bad, :move, :move, :switch_pin, :switch_pin])
    match step else panic("there are six") {
      :type_good => typed = "{4800 + chance.below(20)}"
      :type_bad => typed = "48,{chance.below(20).zero_pad(2)}"
      :move => {
        tab.click("Move A")
        if typed.starts_with("48,") or is_pinned {
          (refused, reason) = (typed, if is_pinned { unpin_first } else { not_whole })
        } else {
          northing = typed.replace(",", "").to_int() else panic("it's a good position")
          (typed, reason) = (northing.with_commas(), "")
        }
      }
      :switch_pin => {
        tab.click(if is_pinned { "Unpin A" } else { "Pin A as a control point" })
        is_pinned = not is_pinned
        if not is_pinned and reason == unpin_first { reason = "" }
        if is_pinned and (reason == "" or typed != refused) {
          (typed, reason) = (northing.with_commas(), "")
        }
      }
    }

    if step == :type_good or step == :type_bad { tab.type("Northing", typed) }
    expect position_on(tab) == "{typed}; 5,280" and reason_on(tab) == reason
    expect station_rows(tab)[0].starts_with("A | {northing.with_commas()} | 5,280")
  }
}

test "a position that's refused keeps its reason, whatever save the tab had missed" {
  tab = open_tab("/")
  tab.press_in("Station A", "shift+up")
  tab.type("Northing", "48,00")
  change = each("reletter", "add", "remove", "pin")
  miss(tab, it => match change {
    "reletter" => it.reletter(4)
    "add" => _ = it.add(Point(330, 440))
    "remove" => it.remove(1)
    else => it.set_pinned(0, true)
  })

  tab.click("Move A")
  expect position_on(tab) == "48,00; 5,280"
  expect reason_on(tab) == if change == "pin" { unpin_first } else { not_whole }
}
