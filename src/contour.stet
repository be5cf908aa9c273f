// Grows and shrinks shapes. It draws their edges with a wide, round pen, and follows the border of
// the ink over a fine grid. Unlike moving each edge outward, that leaves no loops to untangle.
import ./geometry { Point, Polygon, Segment }

// A traced contour is at most this far off its radius: `tolerance`, and the rest for the grid. The
// exception is the tip of a crevice that's narrower than a cell, which is bridged.
pub const max_error = 35
const tolerance = 20.0

// The least radius that can be traced.
pub const min_bend = 100

// Every point within `radius` of the segment.
pub data Stroke { segment: Segment, radius: Int }

pub fn strokes(shape: Polygon, radius: Int) -> List<Stroke> {
  shape.edges().map(segment => Stroke { segment, radius })
}

pub fn grow(shape: Polygon, distance: Int) -> Polygon {
  grow_on_grid(shape, distance, cell_for(distance))
}

pub fn grow_on_grid(shape: Polygon, distance: Int, cell: Int) -> Polygon {
  outer_border(strokes(shape, distance), cell)
}

// The grid's error is about cell² / radius, which this size of cell keeps the same for any radius.
pub fn cell_for(tightest_bend: Int) -> Int {
  require tightest_bend >= min_bend

  5 * tightest_bend.isqrt()
}

// Returns the border of strokes that overlap one another, after filling in each crevice that a disc
// of this radius can't roll into from outside.
pub fn roll_around(ink: [Stroke], radius: Int) -> Polygon {
  wider = ink.map(stroke => Stroke { ..stroke, radius: stroke.radius + radius })
  track = outer_border(wider, cell_for(tightest_radius(wider)))
  cell = cell_for(min(tightest_radius(ink), radius))
  var field = Field { ink: strokes(track, radius), region: :blank, cell }
  field.follow_border(leftmost_end(ink))
}

fn outer_border(ink: [Stroke], cell: Int) -> Polygon {
  var field = Field { ink, region: :inked, cell }
  field.follow_border(leftmost_end(ink))
}

fn tightest_radius(ink: [Stroke]) -> Int {
  ink.map(stroke => stroke.radius).min() else panic("there's a stroke")
}

// Going left from here leads to the outer border, and never to that of a hole.
fn leftmost_end(ink: [Stroke]) -> Point {
  leftmost = ink.min_by(stroke => stroke.segment.bounds().left - stroke.radius)
    else panic("there's a stroke")
  Segment { from, to } = leftmost.segment
  if from.x < to.x { from } else { to }
}

type Region = inked | blank

// Says how far a point is from the border of a region. Points are asked about in order along that
// border, so it only looks at `nearby`, the strokes that can matter close to `anchor`.
type Field {
  ink: List<Stroke>,
  region: Region,
  cell: Int,
  anchor: Point? = none,
  nearby: List<Stroke> = [],
}

// `beyond` is negative within the region.
data Sample { at: Point, beyond: F64 }

fn Stroke.distance_to(self, point: Point) -> F64 { @segment.distance_to(point) - F64(@radius) }

fn distance_to_ink(ink: [Stroke], point: Point) -> F64 {
  var least = F64.infinity()
  for stroke in ink { least = min(least, stroke.distance_to(point)) }
  least
}

fn Field.sample(edit self, at: Point) -> Sample {
  reach = F64(16 * @cell)
  if not (@anchor is some(anchor) and anchor.distance_to(at) < reach) {
    limit = distance_to_ink(@ink, at) + 2.0 * reach
    @nearby = @ink.filter(stroke => stroke.distance_to(at) <= limit)
    @anchor = at
  }

  distance = distance_to_ink(@nearby, at)
  Sample { at, beyond: if @region is :inked { distance } else { -distance } }
}

// Walks once around the region that `start` is in, with a foot on each side of its border.
fn Field.follow_border(edit self, start: Point) -> Polygon {
  var inner = @sample(start), outer = inner
  while outer.beyond <= 0.0 {
    inner = outer
    outer = @sample(inner.at.minus(Point(@cell, 0)))
  }

  first = (inner.at, outer.at)
  var border = List<Point>()
  loop {
    border.push(inner.at.toward(outer.at, inner.beyond / (inner.beyond - outer.beyond)))
    if border.size > 1 and (inner.at, outer.at) == first { return simplify(border) }

    forward = Point(inner.at.y - outer.at.y, outer.at.x - inner.at.x)
    past_inner = @sample(inner.at.plus(forward))
    past_outer = @sample(outer.at.plus(forward))
    if past_inner.beyond > 0.0 {
      outer = past_inner
    } else if past_outer.beyond <= 0.0 {
      inner = past_outer
    } else {
      inner = past_inner
      outer = past_outer
    }
  }
}

// The Douglas-Peucker method, for a ring of points that ends where it began.
fn simplify(ring: [Point]) -> Polygon {
  var corners = List<Point>(), from = 0, ends: List<Int> = [ring.size - 1]
  while ends.last() is some(to) {
    chord = Segment { from: ring[from], to: ring[to] }
    if ring[from..to].find_max_by(point => chord.distance_to(point)) is some(offset)
        and chord.distance_to(ring[from + offset]) > tolerance {
      ends.push(from + offset)
    } else {
      corners.push(ring[from])
      from = to
      _ = ends.pop()
    }
  }

  Polygon { corners }
}
