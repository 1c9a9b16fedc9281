// Points and lines on the ground. Everything is in whole feet, so no verdict depends on rounding.
import json { Json }

// This is room for the map and the longest shot off its edge, and keeps products from overflowing.
pub type Coordinate = Int where -4000 <= it <= 4000

// As on the screen, x grows to the east and y grows to the south.
pub data Point { x: Coordinate, y: Coordinate }
pub Point is Json

pub data Line { from: Point, to: Point }

// How far one point is from another, each way.
pub type Span = Int where -8000 <= it <= 8000
pub data Offset { east: Span, south: Span }

// An exact share of the way along a line, from its start to its end.
pub data Fraction { part: Int, whole: Int } where 0 <= part <= whole and whole > 0

pub fn Point.new(x: Coordinate, y: Coordinate) -> Point { Point { x, y } }

pub fn Point.nearest(x: F64, y: F64) -> Point {
  Point(x.round().to_int_clamped(-4000, 4000), y.round().to_int_clamped(-4000, 4000))
}

// The angle is in degrees, clockwise from north.
pub fn Point.toward(self, degrees: F64, feet: F64) -> Point {
  angle = degrees.to_radians()
  Point.nearest(F64(@x) + feet * angle.sin(), F64(@y) - feet * angle.cos())
}

pub fn Line.new(from: Point, to: Point) -> Line { Line { from, to } }

pub fn Line.offset(self) -> Offset { Offset { east: @to.x - @from.x, south: @to.y - @from.y } }

pub fn Line.squared_length(self) -> Int {
  (east, south) = (@to.x - @from.x, @to.y - @from.y)
  east * east + south * south
}

pub fn Line.length(self) -> F64 { F64(@squared_length()).sqrt() }

// This rounds up, so that a line that's just out of range never reads as being within it.
pub fn Line.feet(self) -> Int { @length().ceil().to_int() else panic("a length is finite") }

// The feet from the line's start to a share of the way along it, rounded up.
pub fn Line.feet_to(self, share: Fraction) -> Int {
  (part, whole) = (i128(share.part), i128(share.whole))
  scaled_square = @squared_length() * part * part
  below = Int(scaled_square / (whole * whole)).isqrt()
  if below * below * whole * whole == scaled_square { below } else { below + 1 }
}

// The line's direction, in degrees clockwise from north, from 0 up to 360.
pub fn Line.azimuth(self) -> F64 {
  degrees = F64(@to.x - @from.x).atan2(F64(@from.y - @to.y)).to_degrees()
  if degrees < 0.0 { degrees + 360.0 } else { degrees }
}

pub fn Line.at(self, share: Fraction) -> Point {
  along = F64(share.part) / F64(share.whole)
  Point.nearest(
    F64(@from.x) + along * F64(@to.x - @from.x),
    F64(@from.y) + along * F64(@to.y - @from.y),
  )
}

pub fn Line.middle(self) -> Point { @at(Fraction { part: 1, whole: 2 }) }

// This is positive for a point on the right of someone who walks the line, and zero for one on it.
pub fn Line.side_of(self, point: Point) -> Int {
  (@to.x - @from.x) * (point.y - @from.y) - (@to.y - @from.y) * (point.x - @from.x)
}

pub fn Offset.turned_left(self) -> Offset { Offset { east: @south, south: -@east } }

pub fn Offset.dot(self, other: Offset) -> Int { @east * other.east + @south * other.south }

// How far the point is in this direction, multiplied by the offset's length.
pub fn Offset.progress(self, point: Point) -> Int { @east * point.x + @south * point.y }

pub fn Fraction.is_at_most(self, other: Fraction) -> Bool {
  claim result == is_no_later(self, other)

  @part * other.whole <= other.part * @whole
}

pub spec fn is_no_later(a: Fraction, b: Fraction) -> Bool { a.part * b.whole <= b.part * a.whole }

expect Line(Point(0, 0), Point(300, 400)).feet() == 500
expect Line(Point(0, 0), Point(500, 1)).feet() == 501
expect Line(Point(0, 0), Point(300, 400)).feet_to(Fraction { part: 7, whole: 100 }) == 35
expect Line(Point(10, 20), Point(50, 0)).at(Fraction { part: 1, whole: 4 }) == Point(20, 15)
expect Point(10, 10).toward(90.0, 5.0) == Point(15, 10)
expect Point(10, 10).toward(0.0, 5.0) == Point(10, 5)
