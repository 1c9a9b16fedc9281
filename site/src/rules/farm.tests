test "every footprint is convex and clockwise, so it blocks just where it's drawn" {
  for shape in obstacles.map(it => it.shape) + [pond] {
    expect shape.vertices().all(vertex => shape.has(vertex))
  }
}

test "the parcel is convex and clockwise, so it's all the ground inside the boundary" {
  expect corners.all(corner => parcel.has(corner.at))
}

test "on each side, the boundary line is on the parcel, and the ground just outside isn't" {
  for i, corner in corners {
    side = geometry.Line(corner.at, corners[(i + 1) % corners.size].at)
    expect parcel.has(side.middle())
      and parcel.has(side.middle().toward(side.azimuth() + 90.0, 1.0))
    expect not parcel.has(side.middle().toward(side.azimuth() - 90.0, 1.0))
  }
}

test "every corner is on open ground" { expect corners.all(corner => is_open_ground(corner.at)) }

test "a tripod can stand among trees, but not on a roof, a hedge or the pond" {
  expect is_open_ground(Point(870, 220))
  for point in [
    Point(560, 400), Point(950, 600), Point(905, 470), Point(19, 400), Point(600, 781),
  ] {
    expect not is_open_ground(point)
  }
}

test "a point off the map comes back to its edge" {
  expect open_ground_near(Point(-300, 2000)) == Point(20, 780)
}

test "there's open ground within 45 feet of anywhere" {
  for x in 20..=1180 by 10 {
    for y in 20..=780 by 10 {
      found = open_ground_near(Point(x, y))
      expect (found.x - x).pow(2) + (found.y - y).pow(2) <= 45 * 45
    }
  }
}
