// What a plan achieves: which corners are covered, and whether the loop closes.
import ./farm { Corner }
import ./geometry { Line, Point }
import ./plan { Station, is_same_loop }
import ./sight { Conditions, Season, Sight, can_see, is_true_sight }

// What a station finds when it aims at something.
pub data Shot { station: Station, line: Line, sight: Sight }

// `shot` is the shortest clear one, or else the shortest of all. It's none if there's no station.
pub data Coverage { corner: Corner, shot: Shot? }

// One side of the loop, from the shot's station to the next.
pub data Leg { shot: Shot, to: Station }

// Whatever makes a Survey has to keep the brief's rules about corners and the loop.
pub type Survey {
  pub readonly stations: List<Station>,
  pub readonly conditions: Conditions,
  pub readonly corners: List<Coverage>,
  pub readonly legs: List<Leg>,
  pub readonly is_closed: Bool,
}
  claim @corners.size == farm.corners.size
  // A corner is covered exactly when some station has a clear line to it within the range.
  claim every i, coverage in @corners {
    coverage.corner == farm.corners[i]
      and coverage.is_covered() == is_seen(coverage.corner, @stations, @conditions)
  }
  // The loop is closed exactly when it has three stations or more, and each sees both neighbors.
  claim @is_closed == (@stations.size >= 3 and all_see_neighbors(@stations, @conditions))
  // Each corner's shot is aimed at that corner, from the best placed station of the plan.
  claim every coverage in @corners { has_best_shot(coverage, @stations, @conditions) }
  // A leg goes from each station to the next. Two stations share one, and one alone has none.
  claim @legs.size == if @stations.size >= 3 { @stations.size } else { max(@stations.size - 1, 0) }
  claim every i, leg in @legs {
    leg.to == @stations[if i + 1 == @stations.size { 0 } else { i + 1 }]
      and is_shot(leg.shot, @stations[i], leg.to.at, @conditions)
  }

// The shot runs from the station to the target, and tells the truth about what it meets.
spec fn is_shot(shot: Shot, station: Station, target: Point, conditions: Conditions) -> Bool {
  shot.station == station
    and shot.line == Line { from: station.at, to: target }
    and is_true_sight(farm.obstacles, conditions, shot.line, shot.sight)
}

spec fn has_best_shot(coverage: Coverage, stations: [Station], conditions: Conditions) -> Bool {
  shot = coverage.shot else return stations.is_empty()
  target = coverage.corner.at
  stations.has(shot.station)
    and is_shot(shot, shot.station, target, conditions)
    and every other in stations {
      line = Line(other.at, target)
      if can_see(farm.obstacles, conditions, line) or not shot.is_clear() {
        shot.line.squared_length() <= line.squared_length()
      }
    }
}

pub spec fn is_seen(corner: Corner, stations: [Station], conditions: Conditions) -> Bool {
  any station in stations {
    can_see(farm.obstacles, conditions, Line(station.at, corner.at))
  }
}

pub spec fn all_see_neighbors(stations: [Station], conditions: Conditions) -> Bool {
  every i, station in stations {
    next = stations[if i + 1 == stations.size { 0 } else { i + 1 }]
    can_see(farm.obstacles, conditions, Line(station.at, next.at))
      and can_see(farm.obstacles, conditions, Line(next.at, station.at))
  }
}

pub spec fn works(stations: [Station], conditions: Conditions) -> Bool {
  stations.size >= 3
    and all_see_neighbors(stations, conditions)
    and every corner in farm.corners { is_seen(corner, stations, conditions) }
}

pub fn Survey.new(stations: [Station], conditions: Conditions) -> Survey {
  claim result.stations == stations and result.conditions == conditions

  corners = farm.corners.map(corner => cover(corner, stations, conditions))

  // Two stations share one line, and don't make a loop.
  leg_count = if stations.size >= 3 { stations.size } else { stations.size / 2 }
  legs = List.filled_by(leg_count, i => {
    shoot_leg(stations[i], stations[(i + 1) % stations.size], conditions)
  })

  is_closed = stations.size >= 3 and legs.all(leg => leg.shot.is_clear())
  Survey { stations, conditions, corners, legs, is_closed }
}

pub fn Shot.is_clear(self) -> Bool { @sight == :clear }

pub fn Coverage.is_covered(self) -> Bool { @shot is some(shot) and shot.is_clear() }

pub fn Leg.name(self) -> Text { "{@shot.station.name()}–{@to.name()}" }

pub fn Survey.unseen(self) -> List<Coverage> {
  // The headline's list leaves out no hidden corner, and has no other.
  claim every coverage in @corners {
    result.has(coverage) == not is_seen(coverage.corner, @stations, @conditions)
  }

  claim every coverage in result { @corners.has(coverage) }
  claim result.is_empty()
    == every corner in farm.corners { is_seen(corner, @stations, @conditions) }

  @corners.filter(it => not it.is_covered())
}

pub fn Survey.broken_legs(self) -> List<Leg> {
  claim every leg: Leg {
    result.has(leg) == (@legs.has(leg) and not can_see(farm.obstacles, @conditions, leg.shot.line))
  }

  @legs.filter(leg => not leg.shot.is_clear())
}

pub fn Survey.is_complete(self) -> Bool {
  // A crew is never sent out on a plan that leaves a corner it can't shoot, or a gap in its loop.
  claim result == works(@stations, @conditions)

  @is_closed and @corners.all(it => it.is_covered())
}

pub fn Survey.in_season(self, season: Season) -> Survey {
  claim result.stations == @stations
  claim result.conditions == Conditions { season, range: @conditions.range }

  Survey(@stations, Conditions { ..@conditions, season })
}

pub fn Survey.corners_lost_since(self, earlier: Survey) -> List<Coverage> {
  claim every coverage in result { @corners.has(coverage) }
  claim every coverage in @corners {
    result.has(coverage)
      == (is_seen(coverage.corner, earlier.stations, earlier.conditions)
        and not is_seen(coverage.corner, @stations, @conditions))
  }

  @unseen().filter(lost => earlier.corners.any(it => it.corner == lost.corner and it.is_covered()))
}

pub fn Survey.legs_lost_since(self, earlier: Survey) -> List<Leg> {
  claim every leg in result { @legs.has(leg) }
  claim if earlier.stations == @stations {
    every leg in @legs {
      result.has(leg)
        == (can_see(farm.obstacles, earlier.conditions, leg.shot.line)
          and not can_see(farm.obstacles, @conditions, leg.shot.line))
    }
  }

  @broken_legs()
    .filter(lost => earlier.legs.any(it => it.shot.line == lost.shot.line and it.shot.is_clear()))
}

// An unpinned station without which the plan would be complete.
pub fn Survey.spare_station(self) -> Station? {
  // A crew that takes this advice loses no corner, and its loop still closes.
  claim if result is some(spare) {
    @stations.has(spare) and works(@stations.filter(it => it != spare), @conditions)
  }

  // It never names a pinned station, and it names an unpinned one whenever there's one to name.
  claim if result is some(spare) {
    not spare.is_pinned
  } else {
    every station in @stations {
      station.is_pinned or not works(@stations.filter(it => it != station), @conditions)
    }
  }

  @stations.first_where(
    spare => not spare.is_pinned
      and Survey(@stations.filter(it => it != spare), @conditions).is_complete()
  )
}

// A loop of three or more is called open exactly when one of the legs that are drawn is broken.
pub proof fn clear_legs_close(survey: Survey) {
  claim survey.is_closed
    == (survey.stations.size >= 3 and every leg in survey.legs { leg.shot.is_clear() })

  prove every leg in survey.legs {
    if leg.shot.is_clear() {
      can_see(farm.obstacles, survey.conditions, Line(leg.to.at, leg.shot.station.at))
    }
  } by {
    sight.lines_work_both_ways(farm.obstacles, survey.conditions, leg.shot.station.at, leg.to.at)
  }
}

// Only the stations' places count, so pinning one covers no other corner and closes no loop.
pub proof fn pins_change_no_finding(a: Survey, b: Survey) {
  require a.conditions == b.conditions and a.stations.size == b.stations.size
  require every i, station in a.stations { station.at == b.stations[i].at }

  claim a.is_closed == b.is_closed
  claim every i, coverage in a.corners { coverage.is_covered() == b.corners[i].is_covered() }
}

// Relettering keeps the loop and the conditions, so it covers the same corners and closes alike.
pub proof fn relettering_changes_no_finding(a: Survey, b: Survey) {
  require a.conditions == b.conditions and is_same_loop(a.stations, b.stations)

  claim a.is_closed == b.is_closed
  claim every i, coverage in a.corners { coverage.is_covered() == b.corners[i].is_covered() }
}

fn shoot_leg(from: Station, to: Station, conditions: Conditions) -> Leg {
  claim result.to == to and is_shot(result.shot, from, to.at, conditions)
  claim result.shot.is_clear() == can_see(farm.obstacles, conditions, Line(from.at, to.at))
  claim result.shot.is_clear() == can_see(farm.obstacles, conditions, Line(to.at, from.at))

  // One shot settles both directions, since each is clear if the other is.
  proof sight.lines_work_both_ways(farm.obstacles, conditions, from.at, to.at)
  proof sight.lines_work_both_ways(farm.obstacles, conditions, to.at, from.at)
  Leg { shot: shoot(from, to.at, conditions), to }
}

fn shoot(station: Station, target: Point, conditions: Conditions) -> Shot {
  line = Line(station.at, target)
  Shot { station, line, sight: sight.look(farm.obstacles, conditions, line) }
}

fn cover(corner: Corner, stations: [Station], conditions: Conditions) -> Coverage {
  claim result.corner == corner and result.is_covered() == is_seen(corner, stations, conditions)
  claim has_best_shot(result, stations, conditions)

  shots = stations.map(station => shoot(station, corner.at, conditions))
  Coverage { corner, shot: shots.min_by(shot => (not shot.is_clear(), shot.line.squared_length())) }
}
