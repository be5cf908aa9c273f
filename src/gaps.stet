// Exact tests of the gaps between shapes. They use only whole numbers, and none of the rounded
// distances that pockets are drawn with, so they can judge those pockets.
part proofs/segments, proofs/shapes, proofs/inside

import ./geometry { Bounds, Point, Polygon, Segment }

pub type Gap = Int where it > 0

// The shapes are a gap apart everywhere, and neither has a corner inside the other.
pub spec fn keep_apart(a: Polygon, b: Polygon, gap: Int) -> Bool {
  opaque
  boundaries_keep_gap(a, b, gap)
    and (every corner in b.corners { not is_inside(a, corner) })
    and every corner in a.corners { not is_inside(b, corner) }
}

// Every corner of `inner` is inside `outer`, and their boundaries are a gap apart everywhere.
pub spec fn keeps_around(outer: Polygon, inner: Polygon, gap: Int) -> Bool {
  opaque
  boundaries_keep_gap(outer, inner, gap)
    and every corner in inner.corners { is_inside(outer, corner) }
}

// A ray to the right from a point that's inside crosses the boundary an odd number of times.
pub spec fn is_inside(shape: Polygon, point: Point) -> Bool {
  opaque
  shape.boundary().count(edge => ray_crosses(edge, point)) % 2 == 1
}

spec fn ray_crosses(edge: Segment, point: Point) -> Bool {
  (edge.from.y > point.y) != (edge.to.y > point.y)
    and if edge.to.y > point.y { turn(edge, point) > 0 } else { turn(edge, point) < 0 }
}

// Positive if the point is to the right as one goes along the line, negative to the left, and 0 on
// it.
spec fn turn(line: Segment, point: Point) -> Int {
  (line.to.x - line.from.x) * (point.y - line.from.y)
    - (line.to.y - line.from.y) * (point.x - line.from.x)
}

// Every spot on one shape's boundary is at least `gap` from every spot on the other's.
pub spec fn boundaries_keep_gap(a: Polygon, b: Polygon, gap: Int) -> Bool {
  opaque
  every edge in a.boundary() {
    every other in b.boundary() { segments_keep_gap(edge, other, gap) }
  }
}

// Every spot on the boundary is at least `gap` from the point.
pub spec fn boundary_avoids(shape: Polygon, point: Point, gap: Int) -> Bool {
  opaque
  every edge in shape.boundary() {
    segments_keep_gap(edge, Segment { from: point, to: point }, gap)
  }
}

// Every spot on each of the edges is at least `gap` from the point.
pub spec fn edges_avoid(edges: [Segment], point: Point, gap: Int) -> Bool {
  opaque
  every edge in edges {
    segments_keep_gap(edge, Segment { from: point, to: point }, gap)
  }
}

// A spot on each of two segments, as fractions of the way along them. These numbers have no limit.
pub spec data Spots { on_a: Int, on_b: Int, whole: Int }

// Every spot on one segment is at least `gap` from every spot on the other.
pub spec fn segments_keep_gap(a: Segment, b: Segment, gap: Int) -> Bool {
  opaque
  every spots: Spots {
    if 0 <= spots.on_a <= spots.whole and 0 <= spots.on_b <= spots.whole {
      spots_keep_gap(a, b, gap, spots.on_a, spots.on_b, spots.whole)
    }
  }
}

// Lengths are multiplied by `whole`, which keeps them whole numbers.
pub spec fn spots_keep_gap(
  a: Segment,
  b: Segment,
  gap: Int,
  on_a: Int,
  on_b: Int,
  whole: Int,
) -> Bool {
  opaque
  norm(
    between(a.from.x, a.to.x, on_a, whole) - between(b.from.x, b.to.x, on_b, whole),
    between(a.from.y, a.to.y, on_a, whole) - between(b.from.y, b.to.y, on_b, whole),
  ) >= gap * gap * whole * whole
}

spec fn between(from: Int, to: Int, part: Int, whole: Int) -> Int {
  from * whole + (to - from) * part
}

spec fn norm(x: Int, y: Int) -> Int { x * x + y * y }

// Whether neither shape is inside the other, and they're at least `gap` apart everywhere.
pub fn are_apart(a: Polygon, b: Polygon, gap: Gap) -> Bool {
  claim if result { keep_apart(a, b, gap) } by {
    gap_is_mutual(a, b, gap)

    // The boundaries never meet, so one corner of each shape speaks for all its others.
    corners_share_a_side(a, b, gap)
    corners_share_a_side(b, a, gap)
  }

  not encloses(a, b.corners[0])
    and not encloses(b, a.corners[0])
    and are_boundaries_apart(a, b, gap)
}

// Whether `inner` is inside `outer`, with at least `gap` to spare all round.
pub fn surrounds(outer: Polygon, inner: Polygon, gap: Gap) -> Bool {
  claim if result { keeps_around(outer, inner, gap) } by { corners_share_a_side(outer, inner, gap) }

  encloses(outer, inner.corners[0]) and are_boundaries_apart(outer, inner, gap)
}

// Returns an edge at which the boundary crosses or touches itself.
pub fn find_crossing(shape: Polygon) -> Segment? {
  edges = shape.edges()
  for i, edge in edges {
    end = if i == 0 { edges.size - 1 } else { edges.size }  // Neighbours always touch.
    for j in i + 2..end {
      if not are_segments_apart(edge, edges[j], 1) { return edge }
    }
  }

  none
}

// A quick test that settles most pairs. Shapes that fail it may still be apart.
pub fn are_bounds_apart(a: Bounds, b: Bounds, gap: Gap) -> Bool {
  b.left - a.right >= gap
    or a.left - b.right >= gap
    or b.top - a.bottom >= gap
    or a.top - b.bottom >= gap
}

// A point is inside if a ray from it crosses an odd number of edges. One that's on the boundary may
// count as either.
pub fn encloses(shape: Polygon, point: Point) -> Bool {
  claim result == is_inside(shape, point)

  crossings = shape.edges().count(edge => {
    (edge.from.y <= point.y < edge.to.y and side(edge, point) > 0)
      or (edge.to.y <= point.y < edge.from.y and side(edge, point) < 0)
  })

  crossings % 2 == 1
}

pub fn is_boundary_clear(shape: Polygon, point: Point, gap: Gap) -> Bool {
  claim if result { boundary_avoids(shape, point, gap) } by {
    clear_of_each_edge(shape, point, gap)
  }

  shape.edges().all(edge => is_clear(edge, point, gap))
}

// Whether the edges are at least `gap` from the point, with `spare` on top.
pub fn are_edges_clear(edges: [Segment], point: Point, gap: Gap, spare: Size) -> Bool {
  claim if result { edges_avoid(edges, point, gap) }

  wider = gap + spare
  if not edges.all(edge => is_clear(edge, point, wider)) { return false }
  proof clear_by_more(edges, point, wider, gap)
  true
}

fn are_boundaries_apart(a: Polygon, b: Polygon, gap: Gap) -> Bool {
  claim if result { boundaries_keep_gap(a, b, gap) }

  (others, bounds) = (b.edges(), b.bounds())
  a.edges().all(edge => {
    proof edge_apart_by_bounds(edge, b, edge.bounds(), bounds, gap)
    are_bounds_apart(edge.bounds(), bounds, gap)
      or others.all(other => are_segments_apart(edge, other, gap))
  })
}

// Two segments that don't cross are nearest at an end of one of them.
pub fn are_segments_apart(a: Segment, b: Segment, gap: Gap) -> Bool {
  claim if result { segments_keep_gap(a, b, gap) } by {
    if are_bounds_apart(a.bounds(), b.bounds(), gap) {
      bounds_keep_gap(a, b, a.bounds(), b.bounds(), gap)
    } else {
      ends_keep_gap(a, b, gap)
    }
  }

  if are_bounds_apart(a.bounds(), b.bounds(), gap) { return true }
  if straddles(a, b) and straddles(b, a) { return false }
  is_clear(a, b.from, gap)
    and is_clear(a, b.to, gap)
    and is_clear(b, a.from, gap)
    and is_clear(b, a.to, gap)
}

fn straddles(segment: Segment, line: Segment) -> Bool {
  side(line, segment.from) * side(line, segment.to) < 0
}

fn side(line: Segment, point: Point) -> Int {
  claim result == turn(line, point).sign()

  line.to.minus(line.from).cross(point.minus(line.from)).sign()
}

// Whether all of the segment is at least `gap` from the point.
pub fn is_clear(segment: Segment, point: Point, gap: Gap) -> Bool {
  run = segment.to.minus(segment.from)
  (from_start, from_end) = (point.minus(segment.from), point.minus(segment.to))
  if from_start.dot(run) <= 0 { return from_start.dot(from_start) >= gap * gap }
  if from_end.dot(run) >= 0 { return from_end.dot(from_end) >= gap * gap }

  across = i128(run.cross(from_start))
  across * across >= i128(gap * gap) * run.dot(run)
}
