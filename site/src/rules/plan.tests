import ./clearance { gap_between }

const winter = Conditions { season: :winter, range: 500 }

fn triangle() -> Plan {
  var plan = Plan(winter)
  for point in [Point(100, 50), Point(700, 50), Point(400, 450)] { _ = plan.add(point) }
  plan
}

fn order(plan: Plan) -> Text { plan.stations.map(it => it.name()).join("") }

test "a new station joins the nearest leg, with the first free letter" {
  var plan = triangle()
  expect order(plan) == "ABC"
  _ = plan.add(Point(400, 30))
  expect order(plan) == "ADBC"
  plan.remove(1)
  _ = plan.add(Point(200, 280))
  expect order(plan) == "ADCB"
}

test "a station is refused on a roof, or within 25 feet of another" {
  var plan = triangle()
  expect plan.add(Point(560, 400)) fails :no_footing
  expect plan.add(Point(124, 50)) fails :crowded
  expect plan.move(1, Point(560, 400)) fails :no_footing
  expect plan.move(1, Point(124, 50)) fails :crowded
  expect plan == triangle()
  plan.move(1, Point(125, 50))
  plan.move(1, Point(126, 50))
  expect plan.find(1)?.at == Point(126, 50)
}

test "the letters run out after Z" {
  var plan = Plan.through(List.filled_by(26, i => Point(100 + 30 * i, 50)), winter)
  expect order(plan) == "ABCDEFGHIJKLMNOPQRSTUVWXYZ"
  expect plan.add(Point(400, 450)) fails :no_letters_left
}

test "a saved plan reads back, unless it has been edited to break a rule" {
  saved = json.encode(triangle())
  expect json.try_decode<Plan>(saved) == triangle()
  for (from, to) in [
    (`"x":400,"y":450`, `"x":560,"y":400`),
    (`"letter":1`, `"letter":0`),
    ("500", "5"),
  ] {
    expect json.try_decode<Plan>(saved.replace(from, to)) is none
  }
}

test "the chief's own station may stand in the road" {
  var plan = triangle()
  letter = plan.add(Point(600, 760))
  expect plan.find(letter)?.at == Point(600, 760)
}

test "Add keeps all 26 stations 3 ft from every building and hedge" {
  var plan = Plan(winter)
  for _ in 0..26 { _ = plan.add(plan.vacant_spot()) }
  for station in plan.stations {
    for obstacle in farm.obstacles.filter(it => it.kind != :trees) {
      expect gap_between(obstacle.shape, Line(station.at, station.at)) >= 3.0
    }
  }
}

test "a pinned station can't be moved or removed until it's unpinned, and clearing keeps it" {
  var plan = triangle()
  plan.set_pinned(1, true)
  expect plan.move(1, Point(600, 50)) fails :pinned
  expect plan.remove(1) fails :pinned
  plan.clear()
  expect plan.stations == [Station { letter: 1, at: Point(700, 50), is_pinned: true }]
  plan.set_pinned(1, false)
  plan.remove(1)
  expect plan.stations.is_empty()
}

test "a sixth pin is refused, even in a saved plan" {
  var plan = Plan.through(List.filled_by(6, i => Point(100 + 30 * i, 50)), winter)
  for letter in [0, 1, 2, 3, 4, 4] { plan.set_pinned(letter, true) }
  expect plan.set_pinned(5, true) fails :no_pins_left
  saved = json.encode(plan)
  expect json.try_decode<Plan>(saved) == plan
  expect json.try_decode<Plan>(saved.replace("false", "true")) is none
}

test "a plan that was saved before there were pins opens as it was" {
  stations = `[{"letter":2,"at":{"x":100,"y":50}}]`
  saved = `{"stations":` + stations + `,"conditions":{"season":"winter","range":500}}`
  opened = json.decode<Plan>(saved)
  expect opened.stations == [Station { letter: 2, at: Point(100, 50), is_pinned: false }]
  expect opened.conditions == winter and not opened.stays_on_parcel
}

test "relettering starts the loop at the station, and closes the gaps in the letters" {
  var plan = triangle()
  _ = plan.add(Point(400, 30))
  plan.remove(1)
  expect order(plan) == "ADC"
  plan.reletter(3)
  expect order(plan) == "ABC"
  expect plan.stations.map(it => it.at) == [Point(400, 30), Point(400, 450), Point(100, 50)]
}

test "relettering from a station that isn't there changes nothing" {
  var plan = triangle()
  plan.remove(0)
  plan.reletter(0)
  expect order(plan) == "BC"
}

test "relettering is refused only for the pins whose letters would change" {
  var plan = triangle()
  _ = plan.add(Point(400, 30))
  for letter in [0, 1] { plan.set_pinned(letter, true) }
  before = copy plan
  expect plan.reletter(0) fails PinsInTheWay { pins: [Station { letter: 1, .. }] }
  expect plan == before and order(plan) == "ADBC"
  plan.set_pinned(1, false)
  plan.reletter(0)
  expect order(plan) == "ABCD" and plan.terms().pins == [before.stations[0]]
}
