// The room that a suggested line leaves, so that a tripod can be set a stride off its mark.
import ./geometry { Fraction, Line }
import ./sight { Obstacle, Season }

// Every point of the line is at least 3 ft from every point of each outline that blocks.
pub spec fn has_clearance(obstacles: [Obstacle], season: Season, line: Line) -> Bool {
  every obstacle in obstacles {
    if obstacle.kind != :trees or season == :summer {
      every edge in obstacle.shape.edges { stays_away(line, edge) }
    }
  }
}

spec fn stays_away(line: Line, edge: Line) -> Bool {
  every a: Fraction {
    every b: Fraction { are_a_stride_apart(line, a, edge, b) }
  }
}

// This compares a point on each line. Distances are multiplied by `scale` to keep them whole.
spec fn are_a_stride_apart(line: Line, a: Fraction, edge: Line, b: Fraction) -> Bool {
  scale = a.whole * b.whole
  east = blend(line.from.x, line.to.x, a) * b.whole - blend(edge.from.x, edge.to.x, b) * a.whole
  south = blend(line.from.y, line.to.y, a) * b.whole - blend(edge.from.y, edge.to.y, b) * a.whole
  east * east + south * south >= 3 * 3 * scale * scale
}

// The number that's a share of the way from one to another, multiplied by `share.whole`.
spec fn blend(from: Int, to: Int, share: Fraction) -> Int {
  from * (share.whole - share.part) + to * share.part
}
