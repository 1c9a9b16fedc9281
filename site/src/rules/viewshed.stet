// The ground that can be seen from a point. It's a guide for the eye, and decides nothing.
import ./farm
import ./geometry { Line, Point }
import ./sight { Conditions, Season, first_strike }

const ray_count = 720

// An outline through the ends of a fan of rays.
pub fn seen_from(eye: Point, conditions: Conditions) -> List<Point> {
  List.filled_by(ray_count, i => {
    ray = Line(eye, eye.toward(F64(i) * 360.0 / F64(ray_count), F64(conditions.range)))
    strike = first_strike(farm.obstacles, conditions.season, ray) else return ray.to
    ray.at(strike.share)
  })
}

test "the view reaches the range, or stops at the leaves" {
  for (season, north_end) in [(Season.winter, Point(910, 100)), (Season.summer, Point(910, 338))] {
    ends = seen_from(Point(910, 400), Conditions { season, range: 300 })
    expect ends[0] == north_end and ends[ray_count / 4] == Point(1210, 400)
  }
}
