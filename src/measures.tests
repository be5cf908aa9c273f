// The tests' own measurements of a pocket. They're kept apart from the code that they check.
import ./allowances { cut_spare }
import ./contour
import ./gaps
import ./geometry { Point, Polygon, Segment }
import ./job { Drawer, Item }
import ./stencil { Stencil }

// Returns the least foam between a cut and its liner's edge, which is negative if it crosses that.
pub fn foam_to_edge(cut: Polygon, liner: Drawer) -> F64 {
  radius = liner.corner
  cut.corners
      .map(point => {
        centre = Point(
          point.x.clamp(radius, liner.width - radius),
          point.y.clamp(radius, liner.length - radius),
        )
        if centre.x != point.x and centre.y != point.y {
          return F64(radius) - point.distance_to(centre)
        }

        F64(min(min(point.x, liner.width - point.x), min(point.y, liner.length - point.y)))
      })
      .min()
    else panic("it has corners")
}

// Pushes the item all over its cut, a quarter of a millimetre at a time. Returns the least gap
// between a sharp edge and the fingertip, which is negative if the edge gets under that.
pub fn gap_after_sliding(shape: Stencil, finger: Int) -> F64 {
  var waiting: List<Point> = [Point(0, 0)], seen = Set.of(waiting), least = F64.infinity()
  while waiting.pop() is some(offset) {
    if not gaps.surrounds(shape.cut, shape.outline.map(corner => corner.plus(offset)), 1) {
      continue
    }

    for edge in shape.sharp {
      least = min(least, edge.distance_to(shape.notch.minus(offset)))
    }

    for i in 0..9 {
      next = offset.plus(Point(250 * (i % 3 - 1), 250 * (i / 3 - 1)))
      if seen.has(next) { continue }
      seen.add(next)
      waiting.push(next)
    }
  }

  least - F64(finger) / 2.0
}

pub fn gap_to(edges: [Segment], point: Point) -> F64 {
  edges.map(edge => edge.distance_to(point)).min() else F64.infinity()
}

// Where the middle of a fingertip could go, with `spare` more than 5 mm from every sharp edge.
pub fn clear_places(tool: Item, finger: Int, spare: F64) -> List<Point> {
  contour.grow(tool.outline, finger / 2 + cut_spare)
    .edges()
    .flat_map(edge => List.filled_by(50, i => edge.from.toward(edge.to, F64(i) / 50.0)))
    .filter(place => gap_to(tool.sharp, place) >= F64(finger) / 2.0 + 5000.0 + spare)
}
