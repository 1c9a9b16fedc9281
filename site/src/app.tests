import test_tabs { css, open_tab }

with test_tabs

test "the switch dresses the map for the season" {
  tab = open_tab("/")
  expect tab.count(css("main.winter .footprint")) == 12
  tab.click("Summer, leaves on")
  expect tab.count(css("main.summer .footprint")) == 12
}
