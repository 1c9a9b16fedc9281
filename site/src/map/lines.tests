// Reads back every line of a generated plan, from the map, the insets and the field book. What's
// expected comes from the proved `sight.look`, and from none of the code that surveys or draws.
import json
import random
import test_tabs { BrowserTab, css, open_blank_tab, open_tab }
import ../helpers { text_of }
import ../rules/farm { Corner }
import ../rules/geometry { Line }
import ../rules/plan { Station }
import ../rules/scatter { scattered_plan }
import ../rules/sight { Conditions, Season }

fn is_clear(line: Line, conditions: Conditions) -> Bool {
  sight.look(farm.obstacles, conditions, line) == :clear
}

fn best_station(stations: [Station], corner: Corner, conditions: Conditions) -> Station {
  nearest_first = stations.sorted_by(it => Line(it.at, corner.at).squared_length())
  nearest_first.first_where(it => is_clear(Line(it.at, corner.at), conditions))
    else nearest_first[0]
}

fn expect_line(tab: BrowserTab, group: Str, line: Line, conditions: Conditions) {
  (from, to) = ("{line.from.x} {line.from.y}", "{line.to.x} {line.to.y}")
  :blocked(strike) = sight.look(farm.obstacles, conditions, line) else {
    style = if is_clear(line, conditions) { "clear" } else { "too-far" }
    expect tab.is_visible(css("{group} .{style}[d='M{from}L{to}']"))
    expect tab.count(css("{group} > *")) == 1
    return
  }

  mark = tab.attribute(css("{group} .strike"), "transform") else panic("the mark has no place")
  at = mark.replace("translate(", "").replace(")", "")
  expect tab.is_visible(css("{group} .strike"))
  expect tab.count(css("{group} .blocked[d='M{from}L{at}']")) == 1
  expect tab.count(css("{group} .beyond[d='M{at}L{to}']")) == 1

  // The mark is within half a foot of the exact strike, each way.
  [x, y] = at.split(' ').list().filter_map(it => it.to_int()) else panic("that isn't a point")
  (part, whole) = (strike.share.part, strike.share.whole)
  expect 2 * ((x - line.from.x) * whole - (line.to.x - line.from.x) * part).abs() <= whole
  expect 2 * ((y - line.from.y) * whole - (line.to.y - line.from.y) * part).abs() <= whole
}

fn expect_picture(tab: BrowserTab, picture: Str, stations: [Station], conditions: Conditions) {
  for corner in farm.corners {
    line = Line(best_station(stations, corner, conditions).at, corner.at)
    expect_line(tab, "{picture} [data-corner='{corner.number}']", line, conditions)

    on_map = ".unseen[transform='translate({corner.at.x} {corner.at.y})']"
    on_inset = ".missed[cx='{corner.at.x}'][cy='{corner.at.y}']"
    expect tab.is_visible(css("{picture} :is({on_map}, {on_inset})")) != is_clear(line, conditions)
  }

  legs = legs_of(stations)
  expect tab.count(css("{picture} .leg")) == legs.size
  for (from, to) in legs {
    expect_line(tab, "{picture} [data-from='{from.letter}']", Line(from.at, to.at), conditions)
  }
}

fn legs_of(stations: [Station]) -> List<(Station, Station)> {
  var legs = List.filled_by(stations.size - 1, i => (stations[i], stations[i + 1]))
  if stations.size > 2 { legs.push((stations[stations.size - 1], stations[0])) }
  legs
}

// Reads the field book's column for one season.
fn expect_entries(tab: BrowserTab, stations: [Station], conditions: Conditions) {
  column = "td:nth-last-child({if conditions.season == :winter { 2 } else { 1 }})"
  expect tab.texts(css(".corners {column}")) == farm.corners.map(corner => {
    station = best_station(stations, corner, conditions)
    line = Line(station.at, corner.at)
    match sight.look(farm.obstacles, conditions, line) {
      :clear => "From {station.name()}, {line.feet().with_commas()} ft"
      :too_far => "Too far from {station.name()}, {line.feet().with_commas()} ft"
      :blocked(strike) => "Behind the {farm.obstacles[strike.obstacle].name}"
    }
  })

  (names, findings) = (tab.texts(css(".legs td:first-child")), tab.texts(css(".legs {column}")))
  for i, (from, to) in legs_of(stations) {
    expect names[i] == "{from.name()}–{to.name()}"
    expect findings[i] == match sight.look(farm.obstacles, conditions, Line(from.at, to.at)) {
      :clear => "Clear"
      :too_far => "Too long"
      :blocked(strike) => "Hits the {farm.obstacles[strike.obstacle].name}"
    }
  }
}

test "the page shows the true lines of any plan" (seed: u16, conditions: Conditions)
    with test_tabs {
  set_time_limit(600s)
  var chance = random.new(seed)
  size = 1 + chance.below(7)
  scattered = scattered_plan(conditions, size, edit chance)
  tab = open_blank_tab()
  tab.store(:local, "plan", json.encode(scattered))
  tab.visit("/")

  stations = scattered.stations
  expect_picture(tab, "#map", stations, conditions)
  for season in Season.all {
    expect_picture(tab, ".inset.{season.name}", stations, Conditions { ..conditions, season })
    expect_entries(tab, stations, Conditions { ..conditions, season })
  }

  unseen = farm.corners.filter(
    corner => not stations.any(it => is_clear(Line(it.at, corner.at), conditions))
  )
  (subject, _) = text_of(tab, "h1").cut_text(" in {conditions.season.name}")
  match unseen.size {
    0 => expect subject == "Every corner is seen"
    8 => expect subject == "All 8 corners remain unseen"
    else => expect farm.corners.filter(it => subject.contains("{it.number}")) == unseen
  }
}

test "each kind of line shows, and each strike has its cross" with test_tabs {
  tab = open_tab("/")
  tab.resize(each(390, 1440), 1000)
  tab.type("Instrument range", "310")
  for part in [".clear", ".too-far", ".blocked", ".beyond", ".strike path:not(.halo)"] {
    expect tab.is_visible(css("#map .leg {part}")) and tab.is_visible(css("#map .shot {part}"))
  }
}
