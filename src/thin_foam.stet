// Looks for foam that one cut leaves too thin, such as a strip between a fork's tines, a wedge, or
// the neck that holds an island. It measures straight out from the cut, and doesn't roll a disc as
// the code that draws the cut does.
import ./geometry { Point, Polygon, Segment }

// Whether there's a wall's thickness of foam straight out from every spot on the cut, which mustn't
// cross itself.
pub fn is_absent(cut: Polygon, wall: Int) -> Bool {
  edges = if cut.is_clockwise() {
    cut.edges()
  } else {
    Polygon { corners: cut.corners.reversed() }.edges()
  }

  for index, edge in edges {
    next = edges[(index + 1) % edges.size]
    if has_edge_in_front(edge, edges, wall) { return false }
    if cut.corners.any(corner => is_off_the_tip(corner, edge, next, wall)) { return false }
  }

  true
}

// Distances along an edge and out into the foam, which is on its left. Both are multiplied by its
// length.
data Offset { along: Int, out: Int }

fn offset_from(edge: Segment, point: Point) -> Offset {
  (run, to_point) = (edge.to.minus(edge.from), point.minus(edge.from))
  Offset { along: run.dot(to_point), out: to_point.cross(run) }
}

// Whether any edge enters the strip of foam that lies along this one, a wall deep.
fn has_edge_in_front(edge: Segment, edges: [Segment], wall: Int) -> Bool {
  length = offset_from(edge, edge.to).along
  depth = (F64(length).sqrt() * F64(wall)).ceil().to_int() else panic("a length is finite")
  edges.any(
    other => enters_strip(offset_from(edge, other.from), offset_from(edge, other.to), length, depth)
  )
}

fn enters_strip(from: Offset, to: Offset, length: Int, depth: Int) -> Bool {
  if max(from.out, to.out) <= 0 or min(from.out, to.out) >= depth { return false }
  if max(from.along, to.along) <= 0 or min(from.along, to.along) >= length { return false }

  // It may still pass by a corner of the strip, with all four on one side of it.
  sides = [(0, 0), (length, 0), (0, depth), (length, depth)].map(((along, out)) => {
    i128(to.along - from.along) * (out - from.out) - i128(to.out - from.out) * (along - from.along)
  })

  sides.any(side => side < 0) and sides.any(side => side > 0)
}

// Whether the point is in the fan of foam between the strips of two edges that meet.
fn is_off_the_tip(point: Point, before: Segment, after: Segment, wall: Int) -> Bool {
  apart = point.minus(before.to)
  if apart.dot(apart) >= wall * wall { return false }
  (past, ahead) = (offset_from(before, point), offset_from(after, point))
  past.along >= offset_from(before, before.to).along
    and ahead.along <= 0
    and max(past.out, ahead.out) > 0
}
