// From gaps between edges to gaps between whole shapes.
part of gaps

// The quick test by bounds passes no shapes that are too close.
pub proof fn apart_by_bounds(a: Polygon, b: Polygon, around_a: Bounds, around_b: Bounds, gap: Gap) {
  require every corner in a.corners { around_a.holds(corner) }
  require every corner in b.corners { around_b.holds(corner) }
  require lie_apart(around_a, around_b, gap)
  claim keep_apart(a, b, gap)

  prove every corner in b.corners { not is_inside(a, corner) } by {
    outside_bounds(a, around_a, corner)
  }

  prove every corner in a.corners { not is_inside(b, corner) } by {
    outside_bounds(b, around_b, corner)
  }

  prove every edge in a.boundary() {
    every other in b.boundary() { segments_keep_gap(edge, other, gap) }
  } by {
    bounds_keep_gap(edge, other, around_a, around_b, gap)
  }
}

proof fn edge_apart_by_bounds(
  edge: Segment,
  shape: Polygon,
  around_edge: Bounds,
  around_shape: Bounds,
  gap: Gap,
) {
  require around_edge.holds(edge.from), around_edge.holds(edge.to)
  require every corner in shape.corners { around_shape.holds(corner) }
  claim every other in shape.boundary() {
    if lie_apart(around_edge, around_shape, gap) { segments_keep_gap(edge, other, gap) }
  } by {
    bounds_keep_gap(edge, other, around_edge, around_shape, gap)
  }
}

proof fn gap_is_mutual(a: Polygon, b: Polygon, gap: Int) {
  require boundaries_keep_gap(a, b, gap)
  claim boundaries_keep_gap(b, a, gap)

  prove every edge in b.boundary() {
    every other in a.boundary() { segments_keep_gap(edge, other, gap) }
  } by {
    segment_gap_is_mutual(other, edge, gap)
  }
}

proof fn segment_gap_is_mutual(a: Segment, b: Segment, gap: Int) {
  require segments_keep_gap(a, b, gap)
  claim segments_keep_gap(b, a, gap)

  prove every spots: Spots {
    if 0 <= spots.on_a <= spots.whole and 0 <= spots.on_b <= spots.whole {
      spots_keep_gap(b, a, gap, spots.on_a, spots.on_b, spots.whole)
    }
  } by {
    at_spots(a, b, gap, Spots { on_a: spots.on_b, on_b: spots.on_a, whole: spots.whole })
  }
}

proof fn at_spots(a: Segment, b: Segment, gap: Int, spots: Spots) {
  require segments_keep_gap(a, b, gap),
    0 <= spots.on_a <= spots.whole,
    0 <= spots.on_b <= spots.whole
  claim spots_keep_gap(a, b, gap, spots.on_a, spots.on_b, spots.whole)
}

proof fn clear_of_each_edge(shape: Polygon, point: Point, gap: Gap) {
  require shape.edges().all(edge => is_clear(edge, point, gap))
  claim boundary_avoids(shape, point, gap)

  prove every edge in shape.boundary() {
    segments_keep_gap(edge, Segment { from: point, to: point }, gap)
  } by {
    point_keeps_gap(edge, point, gap)
  }
}

proof fn clear_by_more(edges: [Segment], point: Point, gap: Gap, smaller: Int) {
  require edges.all(edge => is_clear(edge, point, gap)), 0 <= smaller <= gap
  claim edges_avoid(edges, point, smaller)

  prove every edge in edges {
    segments_keep_gap(edge, Segment { from: point, to: point }, smaller)
  } by {
    point_keeps_gap(edge, point, gap)
    segments_keep_smaller_gap(edge, Segment { from: point, to: point }, gap, smaller)
  }
}

pub proof fn keeps_smaller_gap(outer: Polygon, inner: Polygon, gap: Int, smaller: Int) {
  require keeps_around(outer, inner, gap), 0 <= smaller <= gap
  claim keeps_around(outer, inner, smaller)

  prove every edge in outer.boundary() {
    every other in inner.boundary() { segments_keep_gap(edge, other, smaller) }
  } by {
    segments_keep_smaller_gap(edge, other, gap, smaller)
  }
}

proof fn segments_keep_smaller_gap(a: Segment, b: Segment, gap: Int, smaller: Int) {
  require segments_keep_gap(a, b, gap), 0 <= smaller <= gap
  claim segments_keep_gap(a, b, smaller)

  prove every spots: Spots {
    if 0 <= spots.on_a <= spots.whole and 0 <= spots.on_b <= spots.whole {
      spots_keep_gap(a, b, smaller, spots.on_a, spots.on_b, spots.whole)
    }
  } by {
    at_spots(a, b, gap, spots)
  }
}
