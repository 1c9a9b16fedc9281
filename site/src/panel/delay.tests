import test_tabs { css }
import ../helpers { drag, open_page, season_switch, text_of }

with test_tabs

test "the verdict follows the plan, whichever season the map shows" {
  tab = open_page()
  for _ in 0..2 {
    expect text_of(tab, ".verdict")
      == "It doesn’t work in winter yet, and summer also takes corner 3."
    expect text_of(tab, ".inset span") == "6 of 8 corners, loop open | 5 of 8 corners, loop open"
    expect tab.count(css(".inset.winter .missed")) == 2
      and tab.count(css(".inset.summer .missed")) == 3
    expect tab.count(css(".inset.winter .strike")) == 3
    expect tab.count(css(".inset.summer .strike")) == 4
    tab.click(season_switch)
  }

  drag(tab, (410, 320), (330, 440))
  expect text_of(tab, ".verdict") == "No. It works in winter, but summer takes corner 3."
  expect text_of(tab, ".inset span") == "8 of 8 corners, loop closed | 7 of 8 corners, loop closed"

  drag(tab, (930, 395), (1000, 370))
  expect text_of(tab, ".verdict") == "No. It works in winter, but summer takes leg B–C."

  drag(tab, (660, 235), (620, 290))
  expect text_of(tab, ".verdict") == "Yes. It works with the leaves on or off."
  expect tab.count(css(".failing")) == 0

  tab.click("Clear all")
  expect text_of(tab, ".verdict") == "It doesn’t work in either season yet."
}

test "each inset names its season, and is marked if the plan fails in it" {
  tab = open_page()
  expect text_of(tab, ".failing b").lower_ascii() == "winter | summer"
  drag(tab, (410, 320), (330, 440))
  expect text_of(tab, ".failing b").lower_ascii() == "summer"
}
