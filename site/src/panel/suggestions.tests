import test_tabs { css, open_tab }
import ../helpers {
  draft, pin, season_switch, station_rows, stations_on, text_of, type_position, wait_for_search,
}

with test_tabs

test "each suggested plan does what it says, and can be undone" {
  tab = open_tab("/")
  wait_for_search(tab, shows: "4 in winter and 5 in summer")
  tab.click("Use summer plan")
  expect text_of(tab, "h1") == "Every corner is seen in summer, from 5 setups"
  tab.click(season_switch)
  expect text_of(tab, "h1") == "Every corner is seen in winter, from 5 setups"
  for _ in 0..2 { tab.click("Use winter plan") }
  expect text_of(tab, "h1") == "Every corner is seen in winter, from 4 setups"
  for _ in 0..2 { tab.click("Undo") }
  expect stations_on(tab) == draft
}

test "a new range withdraws the old suggestions at once" {
  tab = open_tab("/")
  wait_for_search(tab)
  tab.type("Instrument range", "500")
  expect not tab.is_visible("Use winter plan")
  wait_for_search(tab, shows: "3 in winter and 4 in summer")
}

test "pinning or unpinning starts the search over, and moving another station doesn't" {
  tab = open_tab("/")
  wait_for_search(tab)
  pin(tab, "A")
  expect not tab.is_visible("Use winter plan")
  wait_for_search(tab)
  tab.press_in("Station B", "left")
  tab.click("Use winter plan")
  expect tab.is_visible("Use winter plan")
  tab.press_in("Station A, pinned", "enter")
  tab.click("Unpin A")
  expect not tab.is_visible("Use winter plan")
}

test "a pin in the orchard has a winter plan, and the page says why there's none for summer" {
  tab = open_tab("/")
  type_position(tab, "A", "4,565", "5,145")
  pin(tab, "A")
  wait_for_search(tab)
  expect not tab.is_visible("Use summer plan") and text_of(tab, ".suggestions b") == "5 in winter"
  expect text_of(tab, ".no-plan") == "There’s no summer plan, because station A is in the orchard."
}

test "a pin beside the machine shed has no plan in either season" {
  tab = open_tab("/")
  type_position(tab, "A", "4,683", "5,553")
  pin(tab, "A")
  wait_for_search(tab, shows: css(".no-plan"))
  expect tab.texts(css(".suggestions p")) == [
    "There’s no winter plan, because station A is within 3 ft of the machine shed.",
    "There’s no summer plan, because station A is within 3 ft of the machine shed.",
  ]
  expect tab.count(css(".suggestions button")) == 0
}

const stay = "Stay on the parcel"

test "staying on the parcel moves no station, and binds only those that the search adds" {
  tab = open_tab("/")
  tab.type("Instrument range", "500")
  wait_for_search(tab)
  headline = text_of(tab, "h1, .deck")
  tab.click(stay)
  expect not tab.is_visible("Use winter plan")
  expect stations_on(tab) == draft and text_of(tab, "h1, .deck") == headline

  wait_for_search(tab, shows: "3 in winter and 4 in summer")
  for season in ["winter", "summer"] {
    tab.click("Use {season} plan")
    expect not station_rows(tab).any(it => it.contains("Off the parcel"))
  }

  type_position(tab, "A", "4,380", "5,470")
  pin(tab, "A")
  wait_for_search(tab, shows: "3 in winter and 5 in summer")
  for season in ["winter", "summer"] {
    tab.click("Use {season} plan")
    expect station_rows(tab).filter(it => it.contains("Off the parcel"))
      == ["A | 4,380 | 5,470 | Control point · Off the parcel"]
  }
}

test "the checkbox starts off and is saved, and Undo, Redo and Clear all leave it alone" {
  tab = open_tab("/")
  tab.press_in("Station A", "down")
  expect not tab.is_checked(stay)
  tab.click(stay)
  for button in ["Undo", "Redo", "Clear all", "Undo", "Undo"] {
    tab.click(button)
    expect tab.is_checked(stay)
  }

  expect stations_on(tab) == draft and tab.is_disabled("Undo")
  tab.reload()
  expect tab.is_checked(stay)
}
