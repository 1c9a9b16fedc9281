import test_tabs { css, open_tab }
import ./helpers { draft, path_of, place_of, season_switch, stations_on, text_of }

with test_tabs

test "the first screen names the unseen corners and the broken leg" {
  tab = open_tab("/")
  expect text_of(tab, "h1") == "Corners 1 and 8 remain unseen in winter"
  expect text_of(tab, ".deck") == "The loop of 5 stations is open, because leg E–A can’t be shot."
  expect text_of(tab, ".corner.unseen") == "1 | 8"
}

test "each line is drawn to its target, or to where it strikes" {
  tab = open_tab("/")
  expect tab.count(css("#map .leg .clear")) == 4 and tab.count(css("#map .shot .clear")) == 6
  expect path_of(tab, "[data-from='0'] .clear") == "M410 320L660 235"
  expect path_of(tab, "[data-corner='3'] .clear") == "M930 395L1040 110"
  expect path_of(tab, ".leg .blocked") == "M545 655L506 559"
  expect path_of(tab, ".leg .beyond") == "M506 559L410 320"
  expect place_of(tab, ".leg .strike") == "506 559"
  expect place_of(tab, "[data-corner='1'] .strike") == "276 229"
  expect place_of(tab, "[data-corner='8'] .strike") == "259 357"
}

test "summer closes up the woodlot, and moves no station" {
  tab = open_tab("/")
  tab.click(season_switch)
  expect tab.count(css("main.summer .footprint")) == 12
  expect text_of(tab, "h1") == "Corners 1, 3 and 8 remain unseen in summer"
  expect place_of(tab, "[data-corner='3'] .strike") == "961 314"
  expect stations_on(tab) == draft

  tab.click(season_switch)
  expect tab.count(css("main.winter .footprint")) == 12
  expect text_of(tab, ".corner.unseen") == "1 | 8"
  expect stations_on(tab) == draft
}

test "a shorter range loses the longest shots first" {
  tab = open_tab("/")
  tab.type("Instrument range", "390")
  expect text_of(tab, ".corner.unseen") == "1 | 8"
  tab.type("Instrument range", "380")
  expect text_of(tab, "output") == "380 ft"
  expect text_of(tab, "h1") == "Corners 1, 7 and 8 remain unseen in winter"
  expect path_of(tab, ".too-far") == "M545 655L160 680"

  // Leg C–D is half an inch over 300 feet.
  tab.type("Instrument range", "300")
  expect text_of(tab, ".deck")
    == "The loop of 5 stations is open, because legs B–C, C–D and E–A can’t be shot."
  tab.type("Instrument range", "200")
  expect text_of(tab, ".deck") == "The loop of 5 stations is open, because 5 legs can’t be shot."
}
