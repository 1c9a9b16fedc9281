import test_tabs { css, open_tab }
import ./helpers {
  click_map, draft, drag, open_page, path_of, place_of, points_at, season_switch, stations_on,
  text_of,
}

with test_tabs

test "the first screen names the unseen corners and the broken leg" {
  tab = open_tab("/")
  expect text_of(tab, "h1") == "Corners 1 and 8 remain unseen in winter"
  expect text_of(tab, ".deck") == "The loop of 5 stations is open, because leg E–A can’t be shot."
  expect tab.is_visible(css(".deck.open"))
  expect text_of(tab, ".corner.unseen") == "1 | 8"
}

test "each line is drawn to its target, or to where it strikes" {
  tab = open_tab("/")
  expect tab.count(css("#map .leg .clear")) == 4 and tab.count(css("#map .shot .clear")) == 6
  expect path_of(tab, "[data-from='0'] .clear") == "M410 320L660 235"
  expect path_of(tab, "[data-corner='3'] .clear") == "M930 395L1040 110"
  expect path_of(tab, ".leg .blocked") == "M545 655L506 559"
  expect path_of(tab, ".leg .beyond") == "M506 559L410 320"
  expect place_of(tab, ".leg .strike") == "506 559"
  expect place_of(tab, "[data-corner='1'] .strike") == "276 229"
  expect place_of(tab, "[data-corner='8'] .strike") == "259 357"
}

test "summer closes up the woodlot, and moves no station" {
  tab = open_tab("/")
  tab.click(season_switch)
  expect tab.count(css("main.summer .footprint")) == 12
  expect text_of(tab, "h1") == "Corners 1, 3 and 8 remain unseen in summer"
  expect place_of(tab, "[data-corner='3'] .strike") == "961 314"
  expect stations_on(tab) == draft

  tab.click(season_switch)
  expect tab.count(css("main.winter .footprint")) == 12
  expect text_of(tab, ".corner.unseen") == "1 | 8"
  expect stations_on(tab) == draft
}

test "a shorter range loses the longest shots first" {
  tab = open_tab("/")
  tab.type("Instrument range", "390")
  expect text_of(tab, ".corner.unseen") == "1 | 8"
  tab.type("Instrument range", "380")
  expect text_of(tab, "output") == "380 ft"
  expect text_of(tab, "h1") == "Corners 1, 7 and 8 remain unseen in winter"
  expect path_of(tab, ".too-far") == "M545 655L160 680"

  // Leg C–D is half an inch over 300 feet.
  tab.type("Instrument range", "300")
  expect text_of(tab, ".deck")
    == "The loop of 5 stations is open, because legs B–C, C–D and E–A can’t be shot."
  tab.type("Instrument range", "200")
  expect text_of(tab, ".deck") == "The loop of 5 stations is open, because 5 legs can’t be shot."
}

test "the notes say what's wrong, and what summer will spoil" {
  tab = open_tab("/")
  expect tab.texts(css(".note-list li")) == [
    "Corner 1 is unseen. The hay barn hides it from station A.",
    "Corner 8 is unseen. The yew hedge hides it from station A.",
    "Leg E–A is blocked. It strikes the farmhouse 104 ft out from E.",
    "Corner 3 won’t last. It’s seen only through bare branches.",
  ]
  expect tab.count(css("#map .note")) == 4
  expect text_of(tab, ".note.warning text")
    == "Corner 3 won’t last | It’s seen only through | bare branches."

  tab.type("Instrument range", "310")
  expect tab.is_visible("Corner 7 is unseen. It’s out of range, 386 ft from station E.")
  expect tab.is_visible("Leg B–C is too long. At 314 ft, it’s beyond the instrument’s range.")
}

test "a strike that's 103.007 feet out is rounded up, like any other distance" {
  tab = open_tab("/")
  for _ in 0..5 { tab.press_in("Station A", "shift+right") }
  expect tab.texts(css(".note-list li"))[2]
    == "Leg E–A is blocked. It strikes the farmhouse 104 ft out from E."
}

test "each note's arrow points at what it's about" {
  tab = open_tab("/")
  expect points_at(tab, "Corner 1 is unseen", 130, 130)
  expect points_at(tab, "Leg E–A is blocked", 506, 559)
  expect points_at(tab, "Corner 3 won’t last", 1040, 110)
  for _ in 0..3 { tab.press_in("Station B", "up") }
  expect points_at(tab, "Leg B–C won’t last", 760, 275)
  tab.type("Instrument range", "310")
  expect points_at(tab, "Leg B–C is too long", 795, 300)
}

test "a station in the woodlot works in winter, and stays there blind in summer" {
  tab = open_page()
  drag(tab, (660, 235), (780, 220))
  expect tab.is_visible("Leg A–B won’t last. In summer the woodlot will cut it here.")
  tab.click(season_switch)
  expect stations_on(tab)[1] == "B 780 220"
  expect tab.is_visible("Leg B–C is blocked. Station B is under the leaves of the woodlot.")
  expect tab.count(css(".warning")) == 0
}

test "a station that the notes call spare really can go" {
  tab = open_page()
  drag(tab, (410, 320), (330, 440))
  expect text_of(tab, "li.tip") == ""
  click_map(tab, 420, 570)
  expect text_of(tab, "li.tip") == "Station F can go. The plan works in winter without it."
  expect points_at(tab, "Station F can go", 420, 570)
  expect not tab.is_visible(css(".deck.open"))
  tab.click("Remove F")
  expect text_of(tab, "h1") == "Every corner is seen in winter, from 5 setups"
  tab.click(season_switch)
  expect text_of(tab, "h1") == "Corner 3 remains unseen in summer"
}

test "choosing a corner lights the ground that sees it, and adds no station" {
  tab = open_page()
  click_map(tab, 130, 130)
  expect tab.has_text(css(".view-caption"), "A station on the bright ground can see corner 1.")
  expect tab.count(css(".reach[cx='130'][cy='130'][r='400']")) == 1

  // Due east the cedar hedge ends the view, and due south the yew hedge does.
  lit = tab.attribute(css(".lit"), "points") else ""
  expect lit.starts_with("130,-270 ") and lit.contains(" 440,130 ") and lit.contains(" 130,334 ")

  click_map(tab, 130, 130)
  expect tab.count(css(".spotlight")) == 0 and stations_on(tab) == draft
}

test "a station's light follows it, until it's hidden or the station is undone" {
  tab = open_tab("/")
  tab.press_in("Station B", "left")
  expect tab.count(css(".reach[cx='650'][cy='235']")) == 1
  tab.click("Hide shading")
  expect tab.count(css(".spotlight")) == 0
  tab.click("Add")
  expect tab.has_text(css(".view-caption"), "Station F can see the bright ground.")
  tab.click("Undo")
  expect tab.count(css(".spotlight")) == 0 and tab.is_disabled("Remove")
}

test "the page fits the screen, and a longer headline doesn't shift the map" {
  tab = open_tab("/")
  tab.resize(each(390, 820, 1366), 900)
  top = tab.bounding_box(css("#map")).y - tab.bounding_box(css("h1")).y
  tab.type("Instrument range", "200")
  tab.click(season_switch)
  expect tab.bounding_box(css("#map")).y - tab.bounding_box(css("h1")).y == top
  expect not tab.overflows_horizontally(css("html"))
}

// This stays in the simulated browser, since Chromium calls a hidden SVG group's parts visible.
test "the map has six notes at most, and none on a phone" {
  tab = open_page()
  tab.type("Instrument range", "200")
  expect tab.texts(css("#map .note .title")).size == 6
  tab.resize(390, 900)
  expect not tab.is_visible(css("#map .note"))
}

test "a wide screen says how many notes the map leaves out, and a phone has no need to" {
  tab = open_page()
  expect tab.count(css(".more-notes")) == 0
  tab.type("Instrument range", "310")
  expect tab.count(css(".note-list li")) == 6 and tab.count(css(".more-notes")) == 0
  tab.type("Instrument range", "300")
  expect tab.count(css(".note-list li")) == 7
  expect tab.is_visible("The map has no room for 1 more note.")
  tab.type("Instrument range", "200")
  expect tab.is_visible("The map has no room for 4 more notes.")
  tab.resize(390, 900)
  expect not tab.is_visible(css(".more-notes"))
}

test "a phone lists every note under the map" {
  tab = open_tab("/")
  tab.resize(390, 900)
  tab.type("Instrument range", "200")
  expect tab.texts(css(".note-list li")).size == 10
  expect tab.bounding_box(css(".note-list")).height > 100.0
}

test "the slider offers every range that a plan can have, and no other" {
  tab = open_tab("/")
  expect tab.is_visible(css("#range[min='200'][max='1000'][step='10']"))
}

test "random use never breaks the page" {
  set_time_limit(120s)
  open_tab("/").run_random_steps(80)
}
