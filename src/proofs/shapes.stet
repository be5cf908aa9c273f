// From gaps between edges to gaps between whole shapes.
part of gaps

// The quick test by bounds passes no shapes that are too close.
pub proof fn apart_by_bounds(a: Polygon, b: Polygon, around_a: Bounds, around_b: Bounds, gap: Gap) {
  require every corner in a.corners { around_a.holds(corner) }
  require every corner in b.corners { around_b.holds(corner) }
  require lie_apart(around_a, around_b, gap)
  claim boundaries_keep_gap(a, b, gap)

  prove every edge in a.boundary() {
    every other in b.boundary() { segments_keep_gap(edge, other, gap) }
  } by {
    bounds_keep_gap(edge, other, around_a, around_b, gap)
  }
}

proof fn edge_apart_by_bounds(
  edge: Segment,
  shape: Polygon,
  around_edge: Bounds,
  around_shape: Bounds,
  gap: Gap,
) {
  require around_edge.holds(edge.from), around_edge.holds(edge.to)
  require every corner in shape.corners { around_shape.holds(corner) }
  claim every other in shape.boundary() {
    if lie_apart(around_edge, around_shape, gap) { segments_keep_gap(edge, other, gap) }
  } by {
    bounds_keep_gap(edge, other, around_edge, around_shape, gap)
  }
}
