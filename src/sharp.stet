// Keeps fingers clear of the edges that a job marks as sharp, with each item in the middle of its
// pocket. sliding.stet allows for an item that isn't.
import ./allowances { sharp_spare }
import ./gaps
import ./geometry { Point, Polygon, Segment, millimetre }
import ./outline

pub const finger_gap = 5 * millimetre
pub const max_stray = 2 * millimetre

// Returns the parts of the track where the middle of a fingertip is clear of the edges.
pub fn clear_for_finger(track: [Segment], edges: [Segment], finger: Int) -> List<Segment> {
  track.flat_map(path => clear_parts(path, edges, clear_distance(finger)))
}

// The notches and sharp edges of the pockets that are in a drawer so far.
pub type Neighbours { gap: gaps.Gap, notches: List<Point>, edges: List<Segment> }

pub fn Neighbours.is_empty(self) -> Bool { @notches.size == 0 and @edges.size == 0 }

pub fn Neighbours.new(finger: Int) -> Neighbours {
  Neighbours { gap: clear_distance(finger), notches: [], edges: [] }
}

pub fn Neighbours.add(edit self, notch: Point, edges: [Segment]) {
  @notches.push(notch)
  @edges.extend(edges)
}

// Whether a new pocket's notch is clear of their edges, and their notches of its edges, once
// it's moved by `offset`.
pub fn Neighbours.allow(self, notch: Point, edges: [Segment], offset: Point) -> Bool {
  claim if @is_empty() { result }

  @edges.all(edge => gaps.is_clear(edge, notch.plus(offset), @gap))
    and edges.all(edge => @notches.all(other => gaps.is_clear(edge, other.minus(offset), @gap)))
}

fn clear_distance(finger: Int) -> gaps.Gap { finger.ceil_div(2) + finger_gap + sharp_spare }

// Returns a spot on the edges that's too far from the shape's boundary, inside it or outside.
pub fn find_stray(edges: [Segment], shape: Polygon) -> Point? {
  // Both were straightened as they were read.
  (boundary, limit) = (shape.edges(), max_stray + 2 * outline.max_error)
  for edge in edges {
    if clear_parts(edge, boundary, limit).first() is some(part) { return part.from }
  }

  none
}

// Returns the parts of the path that are at least `gap` from all the edges, less a few micrometres
// at each end. One stretch may come in several parts.
pub fn clear_parts(path: Segment, edges: [Segment], gap: gaps.Gap) -> List<Segment> {
  near = edges.filter(edge => not gaps.are_segments_apart(path, edge, gap))
  if near.is_empty() { return [path] }

  // If both its ends are near one edge, then so is all that's between them.
  Segment { from, to } = path
  if from.distance_to(to) <= 2.0
      or near.any(edge => not gaps.is_clear(edge, from, gap) and not gaps.is_clear(edge, to, gap)) {
    return []
  }

  middle = from.toward(to, 0.5)
  clear_parts(Segment { from, to: middle }, near, gap)
    + clear_parts(Segment { from: middle, to }, near, gap)
}
