// The crew chief's plan, and every way to change it.
import json { Json }
import ./clearance { has_clearance, leaves_room }
import ./farm
import ./geometry { Line, Point }
import ./sight { Conditions, Range, Season }

// Any closer, and one marker would hide another, and three on one spot would pass for a loop.
pub const min_spacing = 25

pub const max_stations = 26
pub const max_pins = 5

// A station keeps its letter, from A to Z, while others come and go.
pub type Letter = Int where 0 <= it < max_stations

// A pinned station is a control point, which the loop has to run through.
pub data Station { key letter: Letter, at: Point, is_pinned: Bool = false }
pub Station is Json

pub fn Station.name(self) -> Text { "{Char(u8(65 + @letter))}" }

pub type Refusal = no_footing | crowded | no_letters_left | pinned | no_pins_left

// The stations are in the order of the loop. `stays_on_parcel` binds only the search.
pub type Plan {
  pub readonly stations: List<Station>,
  pub readonly conditions: Conditions,
  pub readonly stays_on_parcel: Bool = false,
}
  claim every station in @stations { farm.is_open_ground(station.at) }
  // allow(slow-guard): There are only 26 letters, so a longer list soon fails.
  claim every i, a in @stations {
    every j, b in @stations { i == j or (a.letter != b.letter and are_apart(a.at, b.at)) }
  }
  claim @stations.count(it => it.is_pinned) <= max_pins

pub Plan is Json

// What a suggested plan has to fit.
pub data Terms { pins: List<Station>, range: Range, stays_on_parcel: Bool }

// The pins go by letter, so that the loop's order makes no difference to the search.
pub fn Plan.terms(self) -> Terms {
  claim result.range == @conditions.range and result.stays_on_parcel == @stays_on_parcel
  claim every station: Station {
    result.pins.has(station) == (@stations.has(station) and station.is_pinned)
  }

  pins = @stations.filter(it => it.is_pinned).sorted_by(it => it.letter)
  Terms { pins, range: @conditions.range, stays_on_parcel: @stays_on_parcel }
}

// Each station that was pinned is still there: in its place, with its letter and still pinned.
pub spec fn keeps_pins(before: [Station], after: [Station]) -> Bool {
  every station in before { not station.is_pinned or after.has(station) }
}

pub fn Plan.new(conditions: Conditions) -> Plan { Plan { stations: [], conditions } }

// A plan whose loop goes through the points in order.
pub fn Plan.through(points: [Point], conditions: Conditions) -> Plan {
  claim if succeeds {
    result.conditions == conditions and result.stations.size == points.size
  }

  claim if succeeds {
    every i, point in points { result.stations[i].at == point }
  }

  var plan = Plan(conditions)
  for point in points { _ = plan.insert(plan.stations.size, point) }
  plan
}

// A plan for the terms, whose loop goes through the points in order. A pin's point gets that pin,
// and any other gets the first letter that's free. It's none if that would break a plan's rules.
pub fn Plan.fitting(terms: Terms, season: Season, points: [Point]) -> Plan? {
  var plan = Plan(Conditions { season, range: terms.range })
  plan.stays_on_parcel = terms.stays_on_parcel
  for at in points {
    station = terms.pins.first_where(pin => pin.at == at)
      else Station { letter: try free_letter(plan.stations, reserved: terms.pins), at }
    check_room(plan.stations, station) catch _ { return none }
    if plan.find(station.letter) is not none { return none }
    if station.is_pinned and plan.pin_count() == max_pins { return none }
    plan.stations.push(station)
  }

  plan
}

fn Plan.pin_count(self) -> Int { @stations.count(it => it.is_pinned) }

pub fn Plan.set_season(edit self, season: Season) {
  claim @stations == old @stations
  claim @conditions == Conditions { season, range: old @conditions.range }

  @conditions.season = season
}

pub fn Plan.set_range(edit self, range: Range) {
  claim @stations == old @stations
  claim @conditions == Conditions { season: old @conditions.season, range }

  @conditions.range = range
}

pub fn Plan.set_stays_on_parcel(edit self, stays_on_parcel: Bool) {
  claim @stations == old @stations and @conditions == old @conditions
  claim @stays_on_parcel == stays_on_parcel

  @stays_on_parcel = stays_on_parcel
}

pub fn Plan.find(self, letter: Letter) -> Station? {
  claim if result is some(found) {
    @stations.has(found) and found.letter == letter
  } else {
    is_free(letter, @stations)
  }

  @stations.first_where(it => it.letter == letter)
}

// The letter of the station that stands exactly where this one stood in an earlier plan. This is
// the one to act on, since a guess could move or remove the wrong station.
pub fn Plan.letter_in_place_of(self, letter: Letter, earlier: Plan) -> Letter? {
  claim every found: Letter {
    (result == found) == any was in earlier.stations {
      was.letter == letter and any now in @stations { now.letter == found and now.at == was.at }
    }
  }

  was = try earlier.find(letter)
  @stations.first_where(it => it.at == was.at)?.letter
}

// Where the choice or the keys go, if they were on this station in an earlier plan. Unlike
// `letter_in_place_of`, this may guess, or else every nudge would drop them. A station that has
// left its place is known by its letter, unless a relettering may have given that to another.
pub fn Plan.letter_to_follow(self, letter: Letter, earlier: Plan) -> Letter? {
  if @letter_in_place_of(letter, earlier) is some(now) { return now }

  is_relettered =
    earlier.stations.any(was => @stations.any(now => now.at == was.at and now.letter != was.letter))
  if is_relettered { none } else { letter }
}

// Somewhere near the middle of the map to put a station, for someone who hasn't pointed at a place.
pub fn Plan.vacant_spot(self) -> Point {
  // It's at least 3 ft from every building and hedge, which are all that block in winter.
  claim has_clearance(farm.obstacles, :winter, Line(result, result))

  for step in 0..100 {
    spot = farm.open_ground_near(Point(400 + step % 10 * 70, 450 - step / 10 * 40))
    if not leaves_room(farm.obstacles, :winter, Line(spot, spot)) { continue }
    if @stations.all(it => Line(it.at, spot).feet() > min_spacing + 10) { return spot }
  }

  panic("26 stations can't crowd 100 spots")
}

// The new station joins the loop where it adds the least walking.
pub fn Plan.add(edit self, point: Point) -> Letter {
  spec before = old @stations
  claim succeeds
    == (farm.is_open_ground(point)
      and every other in before { are_apart(other.at, point) }
      and any letter in 0..max_stations { is_free(letter, before) })
  claim if fails { identical(self, old self) }
  claim @conditions == old @conditions
  claim keeps_pins(before, @stations)

  // The others stay where they were, and keep their order.
  claim if succeeds {
    any i in 0..=before.size {
      @stations == before[..i] + [Station { letter: result, at: point }] + before[i..]
        and adds_least_walking(before, point, i)
    }
  }

  @insert(shortest_detour(@stations, point), point)
}

fn Plan.insert(edit self, position: Size, point: Point) -> Letter {
  require position <= @stations.size

  spec before = old @stations
  claim if fails { identical(self, old self) }
  claim if succeeds {
    @stations == before[..position] + [Station { letter: result, at: point }] + before[position..]
  }

  letter = free_letter(@stations) else fail Refusal.no_letters_left
  check_room(@stations, Station { letter, at: point })
  @stations.insert(position, Station { letter, at: point })
  letter
}

pub fn Plan.move(edit self, letter: Letter, to: Point) {
  claim if fails { identical(self, old self) }
  claim keeps_pins(old @stations, @stations)
  claim if farm.is_open_ground(to)
      and not is_pinned_in(old @stations, letter)
      and every other in old @stations { other.letter == letter or are_apart(other.at, to) } {
    succeeds
  }

  claim @conditions == old @conditions and @stations.size == old @stations.size
  claim every i, station in old @stations {
    @stations[i]
      == if succeeds and station.letter == letter { Station { letter, at: to } } else { station }
  }

  position = @stations.find_where(it => it.letter == letter) else return
  if @stations[position].is_pinned { fail Refusal.pinned }
  check_room(@stations, Station { letter, at: to })
  @stations[position].at = to
}

pub fn Plan.remove(edit self, letter: Letter) {
  claim fails == is_pinned_in(old @stations, letter)
  claim if fails { identical(self, old self) }
  claim keeps_pins(old @stations, @stations)

  // The others stay where they were, and keep their order.
  claim if succeeds {
    @stations == (old @stations).filter(it => it.letter != letter)
  }

  claim @conditions == old @conditions
  claim if succeeds {
    every station: Station {
      @stations.has(station) == ((old @stations).has(station) and station.letter != letter)
    }
  }

  position = @stations.find_where(it => it.letter == letter) else return
  if @stations[position].is_pinned { fail Refusal.pinned }
  _ = @stations.remove(position)
}

pub fn Plan.clear(edit self) {
  claim @stations == (old @stations).filter(it => it.is_pinned)
  claim keeps_pins(old @stations, @stations)
  claim @conditions == old @conditions

  @stations.retain(it => it.is_pinned)
}

pub fn Plan.set_pinned(edit self, letter: Letter, is_pinned: Bool) {
  spec before = old @stations
  spec is_new_pin = is_pinned and any it in before { it.letter == letter and not it.is_pinned }
  claim fails == (is_new_pin and before.count(it => it.is_pinned) == 5)
  claim if fails { identical(self, old self) }
  claim @conditions == old @conditions and @stations.size == before.size
  claim every i, station in before {
    @stations[i]
      == if succeeds and station.letter == letter {
        Station { ..station, is_pinned }
      } else {
        station
      }
  }

  position = @stations.find_where(it => it.letter == letter) else return
  if @stations[position].is_pinned == is_pinned { return }
  if is_pinned and @pin_count() == max_pins { fail Refusal.no_pins_left }
  @stations[position].is_pinned = is_pinned
}

// The pinned stations whose letters a relettering would have changed.
pub data PinsInTheWay { pins: List<Station> }

// Starts the loop at this station, and letters it A, B, C from there.
pub fn Plan.reletter(edit self, first: Letter) {
  spec before = old @stations
  claim keeps_pins(before, @stations)
  claim if fails or is_free(first, before) { identical(self, old self) }
  claim @conditions == old @conditions and @stays_on_parcel == old @stays_on_parcel

  // It's refused exactly when a pinned station would get another letter.
  claim fails == any start, chosen in before {
    chosen.letter == first and any i, station in before {
      station.is_pinned and station.letter != steps_round(before.size, start, i)
    }
  }

  // A station's place in the list, and its letter, are how far round it is from the first.
  claim every start, chosen in before {
    if succeeds and chosen.letter == first {
      every i, station in before {
        steps = steps_round(before.size, start, i)
        @stations[steps].letter == steps
          and @stations[steps].at == station.at
          and @stations[steps].is_pinned == station.is_pinned
      }
    }
  }

  // No station is moved, added or removed, and each keeps its two neighbors.
  claim is_same_loop(before, @stations)

  start = @stations.find_where(it => it.letter == first) else return
  walk = @stations[start..] + @stations[..start]
  prove every i, station in before { walk[steps_round(before.size, start, i)] == station }

  var relettered = List<Station>(), pins = List<Station>()
  for i, station in walk {
    invariant pins.is_empty() == every j in 0..i { not walk[j].is_pinned or walk[j].letter == j }

    if station.is_pinned and station.letter != i { pins.push(station) }
    relettered.push(Station { ..station, letter: i })
  }

  if not pins.is_empty() { fail PinsInTheWay { pins } }
  @stations = relettered
}

// How many legs a crew walks from one position in the loop to another.
spec fn steps_round(size: Int, from: Int, to: Int) -> Int {
  if to >= from { to - from } else { to - from + size }
}

// Both loops have the same places, and each place is followed by the same one.
pub spec fn is_same_loop(a: [Station], b: [Station]) -> Bool {
  a.size == b.size and has_legs_of(a, b) and has_legs_of(b, a)
}

spec fn has_legs_of(a: [Station], b: [Station]) -> Bool {
  every i in 0..b.size {
    any j in 0..a.size {
      a[j].at == b[i].at and place_after(a, j) == place_after(b, i)
    }
  }
}

spec fn place_after(stations: [Station], position: Int) -> Point {
  stations[if position + 1 == stations.size { 0 } else { position + 1 }].at
}

spec fn is_pinned_in(stations: [Station], letter: Int) -> Bool {
  any station in stations { station.letter == letter and station.is_pinned }
}

fn free_letter(stations: [Station], reserved: [Station] = []) -> Letter? {
  var letter: Letter = 0
  while stations.any(it => it.letter == letter) or reserved.any(it => it.letter == letter) {
    letter = try Letter.of(letter + 1)
  }

  letter
}

spec fn is_free(letter: Int, stations: [Station]) -> Bool {
  every station in stations { station.letter != letter }
}

pub fn are_apart(a: Point, b: Point) -> Bool {
  claim result == ((a.x - b.x) * (a.x - b.x) + (a.y - b.y) * (a.y - b.y) >= 25 * 25)

  Line(a, b).squared_length() >= min_spacing * min_spacing
}

fn check_room(stations: [Station], station: Station) {
  if not farm.is_open_ground(station.at) { fail Refusal.no_footing }
  if stations.any(it => it.letter != station.letter and not are_apart(it.at, station.at)) {
    fail Refusal.crowded
  }
}

// The feet that the loop gains if the point joins it at this position.
spec fn detour_at(stations: [Station], point: Point, position: Int) -> Int {
  from = stations[if position == 0 { stations.size - 1 } else { position - 1 }].at
  to = stations[if position == stations.size { 0 } else { position }].at
  Line(from, point).feet() + Line(point, to).feet() - Line(from, to).feet()
}

spec fn adds_least_walking(stations: [Station], point: Point, position: Int) -> Bool {
  every other in 1..=stations.size {
    detour_at(stations, point, position) <= detour_at(stations, point, other)
  }
}

// A tie goes to the later position, so that the first three stations are in the order A, B, C.
fn shortest_detour(stations: [Station], point: Point) -> Size {
  claim result <= stations.size and adds_least_walking(stations, point, result)

  var best = 0, least = Int.max_value()
  for i, station in stations {
    invariant best <= i
    invariant least == if i == 0 { Int.max_value() } else { detour_at(stations, point, best) }
    invariant every other in 1..=i { least <= detour_at(stations, point, other) }

    next = stations[(i + 1) % stations.size]
    detour = Line(station.at, point).feet()
      + Line(point, next.at).feet()
      - Line(station.at, next.at).feet()
    if detour <= least { (best, least) = (i + 1, detour) }
  }

  best
}
