import test_tabs { becomes_true, open_tab }
import ../helpers { draft, season_switch, stations_on, text_of }

with test_tabs

test "each suggested plan does what it says, and can be undone" {
  tab = open_tab("/")
  expect becomes_true(10s, () => tab.is_visible("4 in winter and 5 in summer"))
  tab.click("Use summer plan")
  expect text_of(tab, "h1") == "Every corner is seen in summer, from 5 setups"
  tab.click(season_switch)
  expect text_of(tab, "h1") == "Every corner is seen in winter, from 5 setups"
  for _ in 0..2 { tab.click("Use winter plan") }
  expect text_of(tab, "h1") == "Every corner is seen in winter, from 4 setups"
  for _ in 0..2 { tab.click("Undo") }
  expect stations_on(tab) == draft
}

test "a new range withdraws the old suggestions at once" {
  tab = open_tab("/")
  expect becomes_true(10s, () => tab.is_visible("Use winter plan"))
  tab.type("Instrument range", "500")
  expect not tab.is_visible("Use winter plan")
  expect becomes_true(10s, () => tab.is_visible("3 in winter and 4 in summer"))
}
