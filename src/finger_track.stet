// Finds where the middle of a fingertip can go, as the finger moves around the outside of an item.
// The usual grid can step over a gap that the finger only just enters, so a finer one adds those.
import ./allowances { cut_spare, fine_cell, least_room, sure_room }
import ./contour
import ./geometry { Point, Polygon, Segment }
import ./sharp

pub fn around(outline: Polygon, finger: Int) -> List<Segment> {
  distance = finger / 2 + cut_spare
  (usual, cell) = (contour.grow(outline, distance).edges(), contour.cell_for(distance))
  if not misses_a_gap(usual, cell, outline, finger) { return usual }
  usual + missed_parts(outline, distance, usual, cell)
}

// Whether the usual track has stepped over a gap that's worth adding. The quick tests come first.
fn misses_a_gap(usual: [Segment], cell: Int, outline: Polygon, finger: Int) -> Bool {
  // The fingertip's middle has this much play in the narrowest gap that has to be found, and a
  // finer grid than that can't step over it.
  if cell < sure_room - 2 * cut_spare { return false }

  // A track that stops short of a gap has a corner at the mouth, with the outline on both sides.
  reach = finger / 2 + cut_spare + 2 * cell
  if not usual.any(edge => is_in_gap(edge.from, outline, reach)) { return false }

  // That may be a gap which the track did enter, or one that's too tight. It counts only if a
  // slightly wider finger gets somewhere new.
  not missed_parts(outline, (finger + least_room) / 2, usual, cell).is_empty()
}

// Whether the outline is within reach on two sides of the point, which are over 135° apart.
fn is_in_gap(point: Point, outline: Polygon, reach: Int) -> Bool {
  near_side = outline.nearest_to(point)
  outline.edges().any(edge => {
    other = edge.nearest_to(point)
    alignment = F64(other.minus(point).dot(near_side.minus(point)))
    other.distance_to(point) <= F64(reach)
      and alignment < -0.7 * other.distance_to(point) * near_side.distance_to(point)
  })
}

// Traces around the outline finely, and returns what's more than a cell from the usual track.
fn missed_parts(outline: Polygon, distance: Int, usual: [Segment], cell: Int) -> List<Segment> {
  contour.grow_on_grid(outline, distance, fine_cell)
    .edges()
    .flat_map(edge => sharp.clear_parts(edge, usual, cell))
}
