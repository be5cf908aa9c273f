// Keeps an item's sharp edges from its own fingertip, wherever it slides in its cut. It's taken to
// reach each place where all its corners are in the cut, even if there's foam in the way.
import ./allowances { sharp_spare, sliding_resolution }
import ./gaps
import ./geometry { Bounds, Point, Polygon }
import ./job { Margins }
import ./stencil { Stencil }

// Sliding may bring an edge this near to the fingertip, less the clearance.
const least_gap = 4500

// An edge has to stay `limit` from the notch's middle.
data Search { shape: read Stencil, limit: Int, spare: Int }

// Whether every offset either keeps the gap or puts a corner in the foam, by at least `spare`.
pub fn is_safe(shape: Stencil, margins: Margins, spare: Int) -> Bool {
  limit = margins.finger.ceil_div(2) + least_gap - margins.clearance
  if shape.sharp.is_empty() or limit <= 0 { return true }

  (cut, item) = (shape.cut.bounds().grown(spare), shape.outline.bounds())
  offsets = Bounds {
    left: cut.left - item.left,
    top: cut.top - item.top,
    right: cut.right - item.right,
    bottom: cut.bottom - item.bottom,
  }

  Search { shape, limit: limit + sharp_spare, spare }.is_safe_at(offsets, shape.outline.corners)
}

// Halves the offsets until those in each part are all safe for the same reason as its middle.
// `corners` has the ones that may be in the foam at any of them.
fn Search.is_safe_at(self, offsets: Bounds, corners: [Point]) -> Bool {
  middle = offsets.middle()
  spread = middle.distance_to(Point(offsets.right, offsets.bottom))
  (notch, enough) = (@shape.notch.minus(middle), spread + F64(@spare))
  if @shape.sharp.all(edge => edge.distance_to(notch) - F64(@limit) >= enough) { return true }

  var near_foam = List<Point>()
  for corner in corners {
    depth = depth_in_foam(@shape.cut, corner.plus(middle))
    if depth >= enough { return true }
    if depth >= -spread { near_foam.push(corner) }
  }

  if near_foam.is_empty() or spread < F64(sliding_resolution) { return false }
  (first, second) = offsets.halves()
  @is_safe_at(first, near_foam) and @is_safe_at(second, near_foam)
}

// This is negative for a point that's in the cut.
fn depth_in_foam(cut: Polygon, point: Point) -> F64 {
  distance = cut.distance_to(point)
  if gaps.encloses(cut, point) { -distance } else { distance }
}
