// What it means for one point to see another.
import json { Json }
import ./geometry { Fraction, Line, Point, is_no_later }
import ./shape { Shape, touches }

pub const min_range = 200
pub const max_range = 1000

pub type Range = Int where min_range <= it <= max_range

pub type Season = winter | summer
pub Season is Json

pub data Conditions { season: Season, range: Range }
pub Conditions is Json

pub type Kind = building | hedge | trees
pub data Obstacle { name: Text, kind: Kind, shape: Shape }

// `obstacle` is a position in the list of obstacles.
pub data Strike { obstacle: Size, share: Fraction }

pub type Sight = clear | too_far | blocked(Strike)

// The hedges are evergreen.
pub table blocks(kind: Kind, season: Season) -> Bool {
  :trees | :winter => false
  _      | _       => true
}

pub spec fn is_in_the_way(obstacle: Obstacle, season: Season, line: Line, share: Fraction) -> Bool {
  (obstacle.kind != :trees or season == :summer) and touches(obstacle.shape, line, share)
}

// The line is no longer than the range, and nothing is in the way at any point along it.
pub spec fn can_see(obstacles: [Obstacle], conditions: Conditions, line: Line) -> Bool {
  (east, south) = (line.to.x - line.from.x, line.to.y - line.from.y)
  east * east + south * south <= conditions.range * conditions.range
    and every obstacle in obstacles {
      every share: Fraction { not is_in_the_way(obstacle, conditions.season, line, share) }
    }
}

// A blocked line names the first thing in its way. Any other has nothing in its way, and its length
// decides.
pub spec fn is_true_sight(
  obstacles: [Obstacle],
  conditions: Conditions,
  line: Line,
  sight: Sight,
) -> Bool {
  (sight == :clear) == can_see(obstacles, conditions, line)
    and (if sight is :blocked(strike) {
      strike.obstacle < obstacles.size
        and is_in_the_way(obstacles[strike.obstacle], conditions.season, line, strike.share)
    })
    and every obstacle in obstacles {
      every share: Fraction {
        if is_in_the_way(obstacle, conditions.season, line, share) {
          sight is :blocked(first) and is_no_later(first.share, share)
        }
      }
    }
}

// The first thing that the line runs into, however long it is.
pub fn first_strike(obstacles: [Obstacle], season: Season, line: Line) -> Strike? {
  claim if result is some(strike) {
    strike.obstacle < obstacles.size
      and is_in_the_way(obstacles[strike.obstacle], season, line, strike.share)
  }

  claim every obstacle in obstacles {
    every share: Fraction {
      if is_in_the_way(obstacle, season, line, share) {
        result is some(strike) and is_no_later(strike.share, share)
      }
    }
  }

  var first: Strike? = none
  for index, obstacle in obstacles {
    if not blocks(obstacle.kind, season) { continue }
    share = obstacle.shape.first_touch(line) else continue
    if first is some(known) and known.share.is_at_most(share) { continue }
    first = Strike { obstacle: index, share }
  }

  first
}

pub fn Conditions.reaches(self, line: Line) -> Bool { line.squared_length() <= @range * @range }

// A line that's both blocked and too long is called blocked, since more range wouldn't mend it.
pub fn look(obstacles: [Obstacle], conditions: Conditions, line: Line) -> Sight {
  claim (result == :clear) == can_see(obstacles, conditions, line)
  claim is_true_sight(obstacles, conditions, line, result)
  claim if first_strike(obstacles, conditions.season, line) is some(strike) {
    result == :blocked(strike)
  } else {
    result is not :blocked(_)
  }

  if first_strike(obstacles, conditions.season, line) is some(strike) { return :blocked(strike) }
  if conditions.reaches(line) { :clear } else { :too_far }
}

// A crew that planned for summer loses no line by going in winter, or with a longer range.
pub proof fn summer_lines_last(
  obstacles: [Obstacle],
  line: Line,
  planned: Conditions,
  actual: Conditions,
) {
  require planned.season == :summer and planned.range <= actual.range

  claim if can_see(obstacles, planned, line) { can_see(obstacles, actual, line) }
}

// A crew that shoots a foresight can always shoot the backsight from the other end.
pub proof fn lines_work_both_ways(
  obstacles: [Obstacle],
  conditions: Conditions,
  a: Point,
  b: Point,
) {
  claim if can_see(obstacles, conditions, Line(a, b)) { can_see(obstacles, conditions, Line(b, a)) }

  prove every obstacle in obstacles {
    every share: Fraction {
      mirrored = Fraction { part: share.whole - share.part, whole: share.whole }
      touches(obstacle.shape, Line(b, a), share) == touches(obstacle.shape, Line(a, b), mirrored)
    }
  }
}
