import ./search { fewest_setups }
import ./sight { Conditions }

test "an angle is wide from 20° up to going straight on, whichever way it faces or turns" {
  station = Point(600, 400)
  for facing in 0..360 by 7 {
    for angle in [0.0, 10.0, 19.9, 20.1, 90.0, 160.1, 180.0] {
      back = station.toward(F64(facing), 1000.0)
      ahead = station.toward(F64(facing) + angle, 2000.0)
      expect is_wide_angle(back, station, ahead) == (angle >= 20.0)
      expect is_wide_angle(ahead, station, back) == (angle >= 20.0)
    }
  }
}

test "a plan can't be borrowed once the pins, the range or the checkbox have changed" {
  var mine =
    Plan.through([Point(410, 320), Point(660, 235)], Conditions { season: :winter, range: 400 })
  mine.set_pinned(0, true)
  offer = fewest_setups(mine.terms(), :summer) else panic("no plan was found")
  change = each(0..6)
  match change {
    1 => mine.set_pinned(0, false)
    2 => mine.set_pinned(1, true)
    3 => mine.set_range(410)
    4 => {
      mine.set_pinned(0, false)
      mine.move(0, Point(411, 320))
      mine.set_pinned(0, true)
    }
    5 => mine.set_stays_on_parcel(true)
    else => {}
  }

  before = copy mine
  expect borrow(edit mine, offer) == (change == 0)
  expect mine == if change == 0 { offer } else { before }
}
