// The made-up parcel. The map is drawn from the same footprints that block the lines.
import ./geometry { Point }
import ./shape { Shape, covers }
import ./sight { Kind, Obstacle }

pub const width = 1200
pub const height = 800

// A station stays this far inside the map, so that its whole marker shows.
pub const margin = 20

pub data Corner { key number: Int, monument: Text, at: Point }

pub const corners: List<Corner> = [
  Corner { number: 1, monument: "Iron pin", at: Point(130, 130) },
  Corner { number: 2, monument: "Stone bound", at: Point(560, 90) },
  Corner { number: 3, monument: "Iron pipe", at: Point(1040, 110) },
  Corner { number: 4, monument: "Drill hole", at: Point(1110, 400) },
  Corner { number: 5, monument: "Wagon axle", at: Point(1020, 690) },
  Corner { number: 6, monument: "Gatepost", at: Point(590, 710) },
  Corner { number: 7, monument: "Rebar", at: Point(160, 680) },
  Corner { number: 8, monument: "Stone pile", at: Point(80, 400) },
]

// The boundary line itself is on the parcel.
pub const parcel = Shape(corners.map(corner => corner.at))

pub const obstacles: List<Obstacle> = [
  obstacle("dairy barn", :building, block(Point(560, 400), 150, 62, turn: -8)),
  obstacle("silo", :building, oval(Point(662, 372), 20, 20)),
  obstacle("hay barn", :building, block(Point(250, 215), 96, 54, turn: -35)),
  obstacle("machine shed", :building, block(Point(668, 478), 80, 38, turn: 82)),
  obstacle("farmhouse", :building, block(Point(520, 535), 62, 44, turn: -8)),
  obstacle("cedar hedge", :hedge, block(Point(452, 178), 140, 16, turn: 85)),
  obstacle("holly hedge", :hedge, block(Point(950, 600), 190, 16, turn: -20)),
  obstacle("yew hedge", :hedge, block(Point(185, 350), 150, 16, turn: 8)),
  obstacle("woodlot", :trees, woodlot),
  obstacle("orchard", :trees, block(Point(275, 565), 190, 120, turn: 8)),
  obstacle("old oak", :trees, oval(Point(745, 625), 34, 34)),
  obstacle("willow", :trees, oval(Point(1010, 455), 30, 30)),
]

const woodlot = Shape([
  Point(770, 135), Point(880, 116), Point(975, 140), Point(1012, 215), Point(990, 300),
  Point(910, 338), Point(810, 318), Point(742, 260), Point(730, 190),
])

// A line crosses the pond freely, but no tripod can stand in it.
pub const pond = oval(Point(905, 470), 72, 40)

// A tripod can stand among trees, so this doesn't depend on the season.
pub fn is_open_ground(point: Point) -> Bool {
  spec is_on_map = 20 <= point.x <= 1180 and 20 <= point.y <= 780
  spec is_built_on = any it in obstacles {
    it.kind is :building | :hedge and covers(it.shape, point)
  }

  claim result == (is_on_map and not is_built_on and not covers(pond, point))

  margin <= point.x <= width - margin
    and margin <= point.y <= height - margin
    and not pond.has(point)
    and obstacles.all(it => it.kind == :trees or not it.shape.has(point))
}

// Open ground close to the point, so that a dragged station slides round a barn.
pub fn open_ground_near(point: Point) -> Point {
  claim is_open_ground(result)
  claim if is_open_ground(point) { result == point }

  on_map = Point(point.x.clamp(margin, width - margin), point.y.clamp(margin, height - margin))
  if is_open_ground(on_map) { return on_map }

  for feet in 2..width by 2 {
    for degrees in 0..360 by 10 {
      nearby = on_map.toward(F64(degrees), F64(feet))
      if is_open_ground(nearby) { return nearby }
    }
  }

  panic("the farm has no open ground")
}

fn obstacle(name: Str, kind: Kind, shape: Shape) -> Obstacle { Obstacle { name, kind, shape } }

// A rectangle that's turned clockwise by some degrees. Its first edge is a long one.
fn block(middle: Point, length: Int, depth: Int, turn: Int = 0) -> Shape {
  (along, across) = (F64(length) / 2.0, F64(depth) / 2.0)
  (west, east) = (middle.toward(F64(turn - 90), along), middle.toward(F64(turn + 90), along))
  Shape([
    west.toward(F64(turn), across), east.toward(F64(turn), across),
    east.toward(F64(turn), -across), west.toward(F64(turn), -across),
  ])
}

fn oval(middle: Point, half_width: Int, half_height: Int) -> Shape {
  Shape(List.filled_by(16, i => {
    angle = (F64(i) * 22.5).to_radians()
    Point.nearest(
      F64(middle.x) + F64(half_width) * angle.cos(),
      F64(middle.y) + F64(half_height) * angle.sin(),
    )
  }))
}
