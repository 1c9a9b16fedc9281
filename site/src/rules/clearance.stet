// The room that a suggested line leaves, so that a tripod can be set a stride off its mark.
import ./geometry { Fraction, Line, Offset }
import ./shape { Shape }
import ./sight { Obstacle, Season, blocks }

pub const least_gap = 3

pub fn leaves_room(obstacles: [Obstacle], season: Season, line: Line) -> Bool {
  claim if result { has_clearance(obstacles, season, line) }

  obstacles.all(it => not blocks(it.kind, season) or passes_wide_of(it.shape, line))
}

// The shortest way from a convex shape to a line is square to the line, or square to an edge, or
// from a vertex to one of the line's ends. So those are the only directions to measure in.
fn passes_wide_of(shape: Shape, line: Line) -> Bool {
  claim if result {
    every edge in shape.edges { stays_away(line, edge) }
  }

  has_gap(shape, line, line.offset().turned_left())
    or has_gap(shape, line, Line(line.to, line.from).offset().turned_left())
    or shape.edges.any(
      edge => has_gap(shape, line, edge.offset().turned_left())
        or has_gap(shape, line, Line(edge.from, line.from).offset())
        or has_gap(shape, line, Line(edge.from, line.to).offset())
    )
}

// Whether the whole line is at least `least_gap` beyond the whole shape, in this direction.
fn has_gap(shape: Shape, line: Line, direction: Offset) -> Bool {
  claim if result {
    every edge in shape.edges { stays_away(line, edge) }
  }

  nearest = min(direction.progress(line.from), direction.progress(line.to))
  for edge in shape.edges {
    gap = nearest - max(direction.progress(edge.from), direction.progress(edge.to))
    if gap <= 0 or gap * gap < least_gap * least_gap * direction.dot(direction) { return false }
    prove every a: Fraction {
      every b: Fraction { are_a_stride_apart(line, a, edge, b) }
    } by {
      a_gap_parts_all_points(line, a, edge, b, direction, gap)
    }
  }

  true
}

// Every point of the line is at least 3 ft from every point of each outline that blocks.
pub spec fn has_clearance(obstacles: [Obstacle], season: Season, line: Line) -> Bool {
  every obstacle in obstacles {
    if obstacle.kind != :trees or season == :summer {
      every edge in obstacle.shape.edges { stays_away(line, edge) }
    }
  }
}

spec fn stays_away(line: Line, edge: Line) -> Bool {
  every a: Fraction {
    every b: Fraction { are_a_stride_apart(line, a, edge, b) }
  }
}

// This compares a point on each line. Distances are multiplied by `scale` to keep them whole.
spec fn are_a_stride_apart(line: Line, a: Fraction, edge: Line, b: Fraction) -> Bool {
  scale = a.whole * b.whole
  east = blend(line.from.x, line.to.x, a) * b.whole - blend(edge.from.x, edge.to.x, b) * a.whole
  south = blend(line.from.y, line.to.y, a) * b.whole - blend(edge.from.y, edge.to.y, b) * a.whole
  east * east + south * south >= 3 * 3 * scale * scale
}

// The number that's a share of the way from one to another, multiplied by `share.whole`.
spec fn blend(from: Int, to: Int, share: Fraction) -> Int {
  from * (share.whole - share.part) + to * share.part
}

// A gap between the ends of two lines, in any one direction, is a gap between all their points.
proof fn a_gap_parts_all_points(
  line: Line,
  a: Fraction,
  edge: Line,
  b: Fraction,
  direction: Offset,
  gap: Int,
) {
  require gap > 0 and gap * gap >= 9 * direction.dot(direction)
  require gap
    <= min(direction.progress(line.from), direction.progress(line.to))
      - max(direction.progress(edge.from), direction.progress(edge.to))

  claim are_a_stride_apart(line, a, edge, b)

  scale = a.whole * b.whole
  east = blend(line.from.x, line.to.x, a) * b.whole - blend(edge.from.x, edge.to.x, b) * a.whole
  south = blend(line.from.y, line.to.y, a) * b.whole - blend(edge.from.y, edge.to.y, b) * a.whole
  (p, q) = (direction.progress(line.from), direction.progress(line.to))
  (r, s) = (direction.progress(edge.from), direction.progress(edge.to))
  blends_keep_a_gap(p, q, a, r, s, b, gap)
  no_shorter_than_its_shadow(east, south, direction.east, direction.south, gap, scale)
}

proof fn blends_keep_a_gap(p: Int, q: Int, a: Fraction, r: Int, s: Int, b: Fraction, gap: Int) {
  require gap <= min(p, q) - max(r, s)

  claim blend(p, q, a) * b.whole - blend(r, s, b) * a.whole >= gap * (a.whole * b.whole)

  prove blend(p, q, a) >= min(p, q) * a.whole
  prove blend(r, s, b) <= max(r, s) * b.whole
}

// A way that gains 3 ft in the direction (x, y) is at least 3 ft long.
proof fn no_shorter_than_its_shadow(east: Int, south: Int, x: Int, y: Int, gap: Int, scale: Int) {
  require gap > 0 and scale > 0 and gap * gap >= 9 * (x * x + y * y)
  require x * east + y * south >= gap * scale

  claim east * east + south * south >= 9 * scale * scale

  (along, across, size) = (x * east + y * south, x * south - y * east, x * x + y * y)
  squares_keep_order(gap * scale, along)
  prove gap * gap * scale * scale >= size * (9 * scale * scale)

  // By Pythagoras, going across the direction can only add to the length.
  prove size * (east * east + south * south) == along * along + across * across
  prove across * across >= 0
}

proof fn squares_keep_order(low: Int, high: Int) {
  require 0 <= low <= high

  claim low * low <= high * high
}
