import test_tabs { BrowserTab, css, open_tab }
import ../helpers { open_page, open_plan, point, season_switch }
import ../rules/geometry { Point }
import ../rules/shape { Shape }

with test_tabs

// This reads the edges that block, and not `vertices` or `outline`, which the drawing uses.
fn is_drawn(tab: BrowserTab, selector: Str, shape: Shape) -> Bool {
  points = shape.edges.map(edge => "{edge.from.x},{edge.from.y}").join(" ")
  tab.is_visible(css("{selector}[points='{points}']"))
}

test "the map and both insets draw each obstacle just where it blocks, and no other" {
  tab = open_tab("/")
  if each(false, true) { tab.click(season_switch) }
  for picture in ["#map", ".inset.winter", ".inset.summer"] {
    for obstacle in farm.obstacles {
      expect is_drawn(tab, "{picture} polygon.{obstacle.kind.name}", obstacle.shape)
    }

    expect tab.count(css("{picture} :is(.building, .hedge, .trees)")) == farm.obstacles.size
    expect tab.attribute(css("{picture} .parcel"), "points")
      == "130,130 560,90 1040,110 1110,400 1020,690 590,710 160,680 80,400"
  }

  expect is_drawn(tab, "polygon.pond", farm.pond)
}

// The left, top, right and bottom of what the browser lays out, in feet on the map.
fn extents(tab: BrowserTab, selector: Str) -> List<List<F64>> {
  map = tab.bounding_box(css("#map"))
  tab.bounding_boxes(css("#map {selector}")).map(box => {
    (left, top) = (box.x - map.x, box.y - map.y)
    [left, top, left + box.width, top + box.height].map(pixels => pixels * 1200.0 / map.width)
  })
}

test "no style or transform shifts a footprint or a marker from its place" {
  tab = open_tab("/")
  tab.resize(each(390, 1440), 1000)
  footprints = extents(tab, ".footprint")
  for i, obstacle in farm.obstacles {
    xs = obstacle.shape.edges.map(it => it.from.x).sorted()
    ys = obstacle.shape.edges.map(it => it.from.y).sorted()
    for side, feet in [xs[0], ys[0], xs[xs.size - 1], ys[ys.size - 1]] {
      expect (footprints[i][side] - F64(feet)).abs() < 0.5
    }
  }

  middles = extents(tab, ":is(.corner, .station) .ring")
    .map(it => "{((it[0] + it[2]) / 2.0).to_fixed(0)},{((it[1] + it[3]) / 2.0).to_fixed(0)}")
  expect middles[..8] == farm.corners.map(it => "{it.at.x},{it.at.y}")
  expect middles[8..].join(" ") == "410,320 660,235 930,395 810,670 545,655"
}

test "the trees have crowns only in summer" {
  tab = open_page()
  tab.set_reduced_motion(true)
  expect extents(tab, ".crown").all(it => it[2] == it[0])
  tab.click(season_switch)
  expect extents(tab, ".crown").count(it => it[2] - it[0] > 15.0) == trees.size
}

test "the scale bar is as long as it says" {
  tab = open_page()
  bar = extents(tab, ".scale path")[0]
  expect tab.texts(css(".scale text"))[1] == "200 ft" and (bar[2] - bar[0]).round() == 200.0
}

test "the browser draws the road's paving just where the search finds it" {
  set_time_limit(120s)
  tab = open_page()
  for x in [20, 280, 520, 640, 900, 1180] {
    paved = List.filled_by(100, i => 690 + i).filter(y => road.is_paved(Point(x, y)))
    (north, south) = (paved[0], paved[paved.size - 1])

    // The pointer lands on a whole pixel, so it stays a foot or so from each edge.
    for y in [north - 2, north + 1, south - 1, south + 2] {
      point(tab, x, y)
      expect (tab.count(css(".paving .road:hover")) == 1) == paved.has(y)
    }
  }
}

test "a leg across the pond passes under its name, and no line is drawn over any name" {
  tab = open_plan([Point(780, 472), Point(1100, 472)], 1440)
  point(tab, 870, 472)
  expect tab.count(css("#map .leg:hover")) == 1
  point(tab, 930, 472)
  expect tab.texts(css(".place-name:hover")) == ["Pond"]
  for line in [".leg", ".shot", ".leader", ".boundary"] {
    expect tab.count(css("#map > g:has({line}) ~ g .place-name")) == place_names.all.size
  }
}
