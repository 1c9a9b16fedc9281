test "every distance on the map is rounded up to the foot" {
  for east in 0..=1200 {
    for south in 0..=min(east, 800) {
      feet = Line(Point(0, 0), Point(east, south)).feet()
      squared = east * east + south * south
      expect if squared == 0 { feet == 0 } else { (feet - 1).pow(2) < squared <= feet.pow(2) }
    }
  }
}

test "walking a line's azimuth for its length reaches its end" (line: Line) {
  expect 0.0 <= line.azimuth() < 360.0
  expect line.from.toward(line.azimuth(), line.length()) == line.to
}
