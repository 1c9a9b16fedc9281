import test_tabs { BoundingBox, BrowserTab, css, open_tab, wait }
import ./helpers {
  drag, open_page, open_plan, reletter, rows_of, season_switch, station_rows, stations_on, text_of,
  type_position, wait_for_search,
}
import ./rules/geometry { Point }

with test_tabs

test "the field book says where each station is, in either season, and follows a nudge" {
  tab = open_tab("/")
  if each(false, true) { tab.click(season_switch) }
  expect text_of(tab, ".stations th") == "Station | Northing | Easting | Note"
  expect station_rows(tab) == [
    "A | 4,810 | 5,280 | ",
    "B | 4,895 | 5,530 | ",
    "C | 4,735 | 5,800 | ",
    "D | 4,460 | 5,680 | ",
    "E | 4,475 | 5,415 | ",
  ]
  tab.press_in("Station A", "up")
  expect station_rows(tab)[0] == "A | 4,820 | 5,280 | "
}

test "the field book says where each corner is, in either season" {
  tab = open_tab("/")
  if each(false, true) { tab.click(season_switch) }
  expect text_of(tab, ".corner-positions th") == "Corner | Monument | Northing | Easting"
  expect rows_of(tab, "corner-positions", 4) == [
    "1 | Iron pin | 5,000 | 5,000",
    "2 | Stone bound | 5,040 | 5,430",
    "3 | Iron pipe | 5,020 | 5,910",
    "4 | Drill hole | 4,730 | 5,980",
    "5 | Wagon axle | 4,440 | 5,890",
    "6 | Gatepost | 4,420 | 5,460",
    "7 | Rebar | 4,450 | 5,030",
    "8 | Stone pile | 4,730 | 4,950",
  ]
}

test "a station on the boundary line is on the parcel, and a foot beyond it isn't" {
  tab = open_plan([Point(345, 110)], 1440)
  expect station_rows(tab) == ["A | 5,020 | 5,215 | "]
  tab.press_in("Station A", "shift+up")
  expect station_rows(tab) == ["A | 5,021 | 5,215 | Off the parcel"]
}

// Turns each of the book's stations back into a place on the map, where corner 1 is at 130, 130.
fn staked_out(tab: BrowserTab) -> List<Text> {
  tab.texts(css(".stations tbody td")).chunks(4).map(cells => {
    [northing, easting] =
      cells.filter_map(it => it.replace(",", "").to_int()) else panic("a row has two numbers")
    "{cells[0]} {easting - 4870} {5130 - northing}"
  })
}

test "the field book lists every shot in both seasons, whichever the map shows" {
  tab = open_tab("/")
  tab.type("Instrument range", "310")
  if each(false, true) { tab.click(season_switch) }
  expect rows_of(tab, "corners", 4) == [
    "1 | Iron pin | Behind the hay barn | Behind the hay barn",
    "2 | Stone bound | From B, 177 ft | From B, 177 ft",
    "3 | Iron pipe | From C, 306 ft | Behind the woodlot",
    "4 | Drill hole | From C, 181 ft | From C, 181 ft",
    "5 | Wagon axle | From D, 211 ft | From D, 211 ft",
    "6 | Gatepost | From E, 72 ft | From E, 72 ft",
    "7 | Rebar | Too far from E, 386 ft | Too far from E, 386 ft",
    "8 | Stone pile | Behind the yew hedge | Behind the yew hedge",
  ]
  expect rows_of(tab, "legs", 5) == [
    "A–B | N 71° E | 265 | Clear | Clear",
    "B–C | S 59° E | 314 | Too long | Too long",
    "C–D | S 24° W | 301 | Clear | Clear",
    "D–E | N 87° W | 266 | Clear | Clear",
    "E–A | N 22° W | 362 | Hits the farmhouse | Hits the farmhouse",
  ]
  expect text_of(tab, ".legs h3") == "Legs of the loop, 1,508 ft in all"
  expect tab.count(css("td .fault")) == 11
}

test "a leg through the woodlot is clear only in the winter column" {
  tab = open_tab("/")
  for _ in 0..3 { tab.press_in("Station B", "up") }
  expect rows_of(tab, "legs", 5)[1] == "B–C | S 55° E | 331 | Clear | Hits the woodlot"
}

test "a long leg's feet have a comma" {
  tab = open_plan([Point(24, 30), Point(1170, 30)], 1440)
  expect rows_of(tab, "legs", 5) == ["A–B | N 90° E | 1,146 | Too long | Too long"]
}

test "the longest loop is listed whole, and an empty one is explained" {
  set_time_limit(120s)
  tab = open_tab("/")
  for _ in 0..21 { tab.click("Add") }
  expect rows_of(tab, "legs", 5).size == 26
  expect staked_out(tab) == stations_on(tab) and stations_on(tab) != stations_on(tab).sorted()
  tab.click("Clear all")
  expect tab.is_visible("The plan has no stations.")
  expect tab.is_visible("It takes two stations to make a leg.")
  expect rows_of(tab, "corners", 4)[0] == "1 | Iron pin | Unseen | Unseen"
}

test "the printout has the map, every station and every shot, and none is cut off" {
  set_time_limit(120s)
  tab = open_tab("/")
  added = each(0, 21)
  for _ in 0..added { tab.click("Add") }
  (corners, legs) = (rows_of(tab, "corners", 4), rows_of(tab, "legs", 5))
  expect corners.size == 8 and legs.size == 5 + added
  summary = text_of(tab, "h1, .deck, .method")
  stations = stations_on(tab)

  // This is a letter-size sheet, less its margins.
  tab.resize(720, 960)
  tab.set_printing(true)
  expect not tab.is_visible("Print for the crew") and not tab.is_visible("Clear all")
  expect rows_of(tab, "corners", 4) == corners and rows_of(tab, "legs", 5) == legs
  expect text_of(tab, ".corners th") == "Corner | Monument | Winter | Summer"
  expect text_of(tab, ".legs th") == "Leg | Bearing | Feet | Winter | Summer"
  expect text_of(tab, "h1, .deck, .method") == summary and stations_on(tab) == stations
  expect staked_out(tab) == stations and rows_of(tab, "corner-positions", 4).size == 8

  // These are measured, since Chromium calls a hidden SVG group's parts visible.
  for part in [".footprint", ".corner", ".station", ".leg .clear", ".shot .clear", ".strike"] {
    expect tab.bounding_boxes(css("#map {part}")).all(box => box.width + box.height > 0.0)
  }

  expect not tab.overflows_horizontally(css("html"))
  for part in [".stations", ".corner-positions", ".corners", ".legs", ".field-book", "main"] {
    frame = tab.bounding_box(css(part))
    for cell in tab.bounding_boxes(css("{part} td")) {
      expect cell.height >= 12.0 and cell.x >= 0.0 and cell.x + cell.width <= 720.0
      expect cell.y >= frame.y and cell.y + cell.height <= frame.y + frame.height
    }
  }
}

fn right_of(box: BoundingBox) -> F64 { box.x + box.width }

test "a phone shows every column of the field book, with no scrolling sideways" {
  width = each(320, 390)
  tab = open_plan([Point(24, 30), Point(1170, 30), Point(600, 530)], width)
  expect tab.count(css(".stations td", text: "Off the parcel")) == 2
  book = tab.bounding_box(css(".field-book"))
  expect right_of(book) <= F64(width)
  for cell in tab.bounding_boxes(css(".field-book :is(th, td)")) {
    expect cell.x >= book.x and right_of(cell) <= right_of(book) + 0.5
  }
}

test "on a phone, a leg's feet stand apart from its finding" {
  tab = open_tab("/")
  tab.resize(each(320, 390), 900)
  feet = tab.bounding_box(css(".legs th:nth-child(3) span"))
  for finding in tab.bounding_boxes(css(".legs td:nth-child(4) span")) {
    expect finding.x - right_of(feet) >= 14.0
  }
}

test "on paper, the heading Feet is at the right of its column, as its numbers are" {
  tab = open_tab("/")
  tab.resize(720, 960)
  tab.set_printing(true)
  cell = tab.bounding_box(css(".legs th:nth-child(3)"))
  expect right_of(cell) - right_of(tab.bounding_box(css(".legs th:nth-child(3) span"))) < 13.0
}

test "on paper, every column of numbers ends where its heading does" {
  tab = open_tab("/")
  if each(false, true) { tab.click("Feet") }
  tab.resize(720, 960)
  tab.set_printing(true)
  headings = tab.bounding_boxes(css(".field-book th.numeric span")).map(right_of)
  numbers = tab.bounding_boxes(css(".field-book tr:first-child td.numeric"))
  cells = tab.texts(css(".field-book tr:first-child td"))
  expect numbers.size == cells.count(it => it.replace(",", "").to_int() is not none)

  // A printed cell has 6 pixels of padding.
  for i, number in numbers { expect (right_of(number) - 6.0 - headings[i]).abs() < 1.0 }
}

test "a map that's zoomed in still prints every station and corner" {
  tab = open_tab("/")
  for _ in 0..2 { tab.click("Zoom in") }
  wait(1s)
  tab.set_printing(true)
  frame = tab.bounding_box(css(".frame"))
  expect tab.bounding_boxes(css(".station, .corner")).count(it => it.overlaps(frame)) == 13
}

test "the printout has no shading, since it has no caption to explain it" {
  tab = open_tab("/")
  tab.press_in("Station A", "down")
  expect tab.is_visible(css(".spotlight"))
  tab.set_printing(true)
  expect not tab.is_visible(css(".spotlight"))
}

// Where each part of the map is on a letter-size sheet, and how large, to the pixel.
fn printed_map(tab: BrowserTab) -> List<List<F64>> {
  tab.resize(720, 960)
  tab.set_printing(true)
  frame = tab.bounding_box(css(".frame"))
  tab.bounding_boxes(css("#map, #map > g, #map :is(.footprint, .strike, .note)"))
    .map(it => [it.x - frame.x, it.y - frame.y, it.width, it.height].map(pixels => pixels.round()))
}

test "a plan prints the same, however the map has been zoomed, panned or lit" {
  set_time_limit(300s)
  (untouched, tab) = (open_page(), open_page())
  tab.press_in(each("Station C", "Corner 3"), "enter")
  for _ in 0..each(0..=2) { tab.click("Zoom in") }
  if each(false, true) {
    wait(1s)
    drag(tab, (700, 420), (600, 350))
  }

  expect printed_map(tab) == printed_map(untouched)
}

type FakePrinter {}

FakePrinter is Printer {
  fn print(self) {}
}

test "the button asks for one printout" with Printer = FakePrinter {} {
  tab = open_tab("/")
  expect Printer.print.calls.size == 0
  tab.click("Print for the crew")
  expect Printer.print.calls.size == 1
}

test "the README's worked example runs as shown" with Printer = FakePrinter {} {
  tab = open_page()
  expect text_of(tab, "h1") == "Corners 1 and 8 remain unseen in winter"
  type_position(tab, "A", "4,690", "5,200")
  expect text_of(tab, "h1") == "Every corner is seen in winter, from 5 setups"
  expect text_of(tab, ".deck").starts_with("The loop is closed")
  tab.click(season_switch)
  expect text_of(tab, "h1") == "Corner 3 remains unseen in summer"
  type_position(tab, "C", "4,760", "5,870")
  expect text_of(tab, ".verdict") == "No. It works in winter, but summer takes leg B–C."
  type_position(tab, "B", "4,840", "5,490")
  expect text_of(tab, ".verdict") == "Yes. It works with the leaves on or off."
  wait_for_search(tab, shows: "4 in winter and 5 in summer")
  expect tab.is_visible("Use summer plan")
  reletter(tab, "E")
  tab.click("Print for the crew")
  expect Printer.print.calls.size == 1

  tab.set_printing(true)
  expect station_rows(tab) == [
    "A | 4,475 | 5,415 | ",
    "B | 4,690 | 5,200 | ",
    "C | 4,840 | 5,490 | ",
    "D | 4,760 | 5,870 | ",
    "E | 4,460 | 5,680 | ",
  ]
}
