import test_tabs { BrowserTab, css, open_tab }
import ./helpers { season_switch, text_of }

with test_tabs

fn rows_of(tab: BrowserTab, name: Str, width: Int) -> List<Text> {
  tab.texts(css(".{name} tbody td")).chunks(width).map(cells => cells.join(" | "))
}

test "the field book lists every shot in both seasons, whichever the map shows" {
  tab = open_tab("/")
  tab.type("Instrument range", "310")
  if each(false, true) { tab.click(season_switch) }
  expect rows_of(tab, "corners", 4) == [
    "1 | Iron pin | Behind the hay barn | Behind the hay barn",
    "2 | Stone bound | From B, 177 ft | From B, 177 ft",
    "3 | Iron pipe | From C, 306 ft | Behind the woodlot",
    "4 | Drill hole | From C, 181 ft | From C, 181 ft",
    "5 | Wagon axle | From D, 211 ft | From D, 211 ft",
    "6 | Gatepost | From E, 72 ft | From E, 72 ft",
    "7 | Rebar | Too far from E, 386 ft | Too far from E, 386 ft",
    "8 | Stone pile | Behind the yew hedge | Behind the yew hedge",
  ]
  expect rows_of(tab, "legs", 5) == [
    "A–B | N 71° E | 265 | Clear | Clear",
    "B–C | S 59° E | 314 | Too long | Too long",
    "C–D | S 24° W | 301 | Clear | Clear",
    "D–E | N 87° W | 266 | Clear | Clear",
    "E–A | N 22° W | 362 | Hits the farmhouse | Hits the farmhouse",
  ]
  expect text_of(tab, ".legs h3") == "Legs of the loop, 1,508 ft in all"
  expect tab.count(css("td .fault")) == 11
}

test "a leg through the woodlot is clear only in the winter column" {
  tab = open_tab("/")
  for _ in 0..3 { tab.press_in("Station B", "up") }
  expect rows_of(tab, "legs", 5)[1] == "B–C | S 55° E | 331 | Clear | Hits the woodlot"
}

test "the longest loop is listed whole, and an empty one is explained" {
  tab = open_tab("/")
  for _ in 0..21 { tab.click("Add") }
  expect rows_of(tab, "legs", 5).size == 26
  tab.click("Clear all")
  expect tab.is_visible("It takes two stations to make a leg.")
  expect rows_of(tab, "corners", 4)[0] == "1 | Iron pin | Unseen | Unseen"
}
