// Plans to try a rule on.
import random
import ./geometry { Point }
import ./plan { Plan }
import ./sight { Conditions }

// A plan with this many stations, at random places on open ground.
pub fn scattered_plan(
  conditions: Conditions,
  size: Int,
  edit chance: random.Rng,
  only_where: fn(Point) -> Bool = anywhere,
) -> Plan {
  var scattered = Plan(conditions)
  while scattered.stations.size < size {
    at = Point(chance.below(1200), chance.below(800))
    if only_where(at) {
      _ = scattered.add(at) catch _ { continue }
    }
  }

  scattered
}

pub fn anywhere(_: Point) -> Bool { true }
