import test_tabs { BrowserTab, css, open_tab }
import ../helpers { drag, open_page, path_of, season_switch }

with test_tabs

// Where the light ends, due north, east, south and west of the eye.
fn compass_ends(tab: BrowserTab) -> Text {
  lit = tab.attribute(css(".lit"), "points") else panic("nothing is lit")
  expect tab.is_visible(css(".lit")) and tab.is_visible(css(".shade"))
  expect path_of(tab, ".shade") == "M0 0H1200V800H0ZM{lit}Z"
  ends = lit.split(' ').list()
  [0, 1, 2, 3].map(quarter => ends[quarter * ends.size / 4]).join(" ")
}

// Station C has the woodlot to its north, the holly hedge south and the dairy barn west.
test "a station's lit ground follows the season and the range" {
  tab = open_tab("/")
  tab.press_in("Station C", "enter")
  expect compass_ends(tab) == "930,-5 1330,395 930,598 635,395"
  tab.click(season_switch)
  expect compass_ends(tab) == "930,329 1330,395 930,598 635,395"
  tab.type("Instrument range", "200")
  expect compass_ends(tab) == "930,329 1130,395 930,595 730,395"
  expect tab.is_visible(css(".reach[cx='930'][cy='395'][r='200']"))
  tab.click(season_switch)
  expect compass_ends(tab) == "930,195 1130,395 930,595 730,395"
}

test "a corner that's chosen in summer isn't lit through the willow" {
  tab = open_tab("/")
  tab.click(season_switch)
  tab.press_in("Corner 3", "enter")
  expect compass_ends(tab) == "1040,-290 1440,110 1040,455 640,110"
  tab.click(season_switch)
  expect compass_ends(tab) == "1040,-290 1440,110 1040,510 640,110"
}

test "a station under the leaves lights no ground" {
  tab = open_page()
  tab.click(season_switch)
  drag(tab, (660, 235), (780, 220))
  expect compass_ends(tab) == "780,220 780,220 780,220 780,220"
}
