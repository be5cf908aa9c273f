// Tells a twisted outline from one that only crosses itself within a sliver. That happens where two
// curves meet in a fine point and are straightened, or where a rounded path overruns its start.
import ./gaps
import ./geometry { Point, Polygon, Segment }

// In micrometres. It covers two straightened curves that each stray toward the other.
const max_width = 50.0

// Whether the shape is more than slivers, and wouldn't cross itself without them.
pub fn explain_crossings(shape: Polygon) -> Bool {
  perimeter = shape.edges().sum(edge => edge.from.distance_to(edge.to))
  F64(shape.area()) > perimeter * max_width
    and trimmed(shape) is some(body)
    and gaps.find_crossing(body) is none
}

// Goes around until a whole lap finds nothing to trim, stepping back after each trim.
fn trimmed(shape: Polygon) -> Polygon? {
  var ring = Deque<Point>(), settled = 0
  for corner in shape.corners { ring.push_back(corner) }
  while settled < ring.size {
    if ring.size < 3 { return none }
    first = ring.pop_front() else panic("there are three")
    if without_hairpin(first, ring[0], ring[1]) is some(edge) {
      ring[0] = edge.from
      ring[1] = edge.to
      last = ring.pop_back() else panic("there are two")
      ring.push_front(last)
      settled = 0
    } else {
      ring.push_back(first)
      settled += 1
    }
  }

  Polygon { corners: ring.map(corner => corner) }
}

// If one of the two edges lies along the other, returns the rest of that other. What's kept stays
// on the outline, so that many small trims can't add up to a wide one.
fn without_hairpin(before: Point, tip: Point, after: Point) -> Segment? {
  end = Segment { from: before, to: tip }.nearest_to(after)
  if end.distance_to(after) <= max_width { return Segment { from: before, to: end } }

  start = Segment { from: tip, to: after }.nearest_to(before)
  if start.distance_to(before) <= max_width { return Segment { from: start, to: after } }
  none
}
