// Points and polygons, in whole micrometres so that a test of distance can be exact. As in SVG, x
// runs to the right and y runs down.

pub const millimetre = 1000

pub data Point { x: Int, y: Int }
pub data Segment { from: Point, to: Point }
pub data Bounds { left: Int, top: Int, right: Int, bottom: Int }

// The last corner is joined to the first.
pub data Polygon { corners: List<Point> } where corners.size >= 3

// Writes a length in millimetres, with nothing rounded away.
pub fn mm(length: Int) -> Text { Thousandths.units(length).text().without_trailing_zeros() }

type Thousandths = Decimal(3)

pub fn Point.new(x: Int, y: Int) -> Point { Point { x, y } }

pub fn Point.rounded(x: F64, y: F64) -> Point { Point(round(x), round(y)) }

fn round(length: F64) -> Int { length.round().to_int() else panic("a length is finite") }

pub fn Point.plus(self, offset: Point) -> Point { Point(@x + offset.x, @y + offset.y) }
pub fn Point.minus(self, origin: Point) -> Point { Point(@x - origin.x, @y - origin.y) }
pub fn Point.dot(self, other: Point) -> Int { @x * other.x + @y * other.y }
pub fn Point.cross(self, other: Point) -> Int { @x * other.y - @y * other.x }

pub fn Point.distance_to(self, other: Point) -> F64 {
  apart = @minus(other)
  F64(apart.dot(apart)).sqrt()
}

// Returns the point that's this fraction of the way to the target.
pub fn Point.toward(self, target: Point, fraction: F64) -> Point {
  @plus(Point.rounded(F64(target.x - @x) * fraction, F64(target.y - @y) * fraction))
}

pub fn Point.turned(self, degrees: Int) -> Point { @turned_finely(F64(degrees)) }

// Turns clockwise about the origin.
pub fn Point.turned_finely(self, degrees: F64) -> Point {
  angle = degrees.to_radians()
  (sin, cos) = (angle.sin(), angle.cos())
  Point.rounded(F64(@x) * cos - F64(@y) * sin, F64(@x) * sin + F64(@y) * cos)
}

pub fn Segment.nearest_to(self, point: Point) -> Point {
  run = @to.minus(@from)
  along = point.minus(@from).dot(run)
  if along <= 0 { return @from }
  if along >= run.dot(run) { return @to }
  @from.toward(@to, F64(along) / F64(run.dot(run)))
}

pub fn Segment.distance_to(self, point: Point) -> F64 { @nearest_to(point).distance_to(point) }

// Returns both ends, and points between them that are at most `spacing` apart.
pub fn Segment.points_along(self, spacing: Int) -> List<Point> {
  steps = round(@from.distance_to(@to)) / spacing + 1
  List.filled_by(steps + 1, step => @from.toward(@to, F64(step) / F64(steps)))
}

pub fn Segment.bounds(self) -> Bounds {
  Bounds {
    left: min(@from.x, @to.x),
    top: min(@from.y, @to.y),
    right: max(@from.x, @to.x),
    bottom: max(@from.y, @to.y),
  }
}

pub spec fn Bounds.holds(self, point: Point) -> Bool {
  @left <= point.x <= @right and @top <= point.y <= @bottom
}

pub fn Bounds.width(self) -> Int { @right - @left }
pub fn Bounds.height(self) -> Int { @bottom - @top }

pub fn Bounds.fits_in(self, width: Int, height: Int) -> Bool {
  @width() <= width and @height() <= height
}

pub fn Bounds.grown(self, margin: Int) -> Bounds {
  Bounds {
    left: @left - margin,
    top: @top - margin,
    right: @right + margin,
    bottom: @bottom + margin,
  }
}

pub fn Bounds.middle(self) -> Point { Point(@left + @width() / 2, @top + @height() / 2) }

// Cuts across the longer side, so that each of the points is in just one half.
pub fn Bounds.halves(self) -> (Bounds, Bounds) {
  Point { x, y } = @middle()
  if @width() > @height() {
    (Bounds { ..self, right: x }, Bounds { ..self, left: x + 1 })
  } else {
    (Bounds { ..self, bottom: y }, Bounds { ..self, top: y + 1 })
  }
}

pub fn Bounds.union(self, other: Bounds) -> Bounds {
  Bounds {
    left: min(@left, other.left),
    top: min(@top, other.top),
    right: max(@right, other.right),
    bottom: max(@bottom, other.bottom),
  }
}

pub fn Polygon.edge(self, index: Size) -> Segment {
  next = if index + 1 == @corners.size { 0 } else { index + 1 }
  Segment { from: @corners[index], to: @corners[next] }
}

pub fn Polygon.edges(self) -> List<Segment> {
  claim result == @boundary()

  List.filled_by(@corners.size, index => @edge(index))
}

// Each corner is joined to the next, and the last to the first.
pub spec fn Polygon.boundary(self) -> [Segment] {
  range_list(0, @corners.size).map(i => Segment {
    from: @corners[i],
    to: @corners[if i + 1 < @corners.size { i + 1 } else { 0 }],
  })
}

pub fn Polygon.map(self, move: fn(Point) -> Point) -> Polygon {
  Polygon { corners: @corners.map(move) }
}

pub fn Polygon.turned(self, degrees: Int) -> Polygon { @map(corner => corner.turned(degrees)) }

pub fn Polygon.bounds(self) -> Bounds {
  claim every corner in @corners { result.holds(corner) }
  claim @touches_every_side(result)

  var bounds = @edge(0).bounds()
  for corner in @corners {
    bounds.left = min(bounds.left, corner.x)
    bounds.top = min(bounds.top, corner.y)
    bounds.right = max(bounds.right, corner.x)
    bounds.bottom = max(bounds.bottom, corner.y)
  }

  bounds
}

pub spec fn Polygon.touches_every_side(self, bounds: Bounds) -> Bool {
  (any corner in @corners { corner.x == bounds.left })
    and (any corner in @corners { corner.y == bounds.top })
    and (any corner in @corners { corner.x == bounds.right })
    and (any corner in @corners { corner.y == bounds.bottom })
}

// Returns the nearest point of the boundary, from inside or outside.
pub fn Polygon.nearest_to(self, point: Point) -> Point {
  var nearest = @corners[0], least = Int.max_value()
  for index in 0..@corners.size {
    candidate = @edge(index).nearest_to(point)
    apart = candidate.minus(point)
    if apart.dot(apart) < least {
      nearest = candidate
      least = apart.dot(apart)
    }
  }

  nearest
}

pub fn Polygon.distance_to(self, point: Point) -> F64 { @nearest_to(point).distance_to(point) }

fn Polygon.twice_signed_area(self) -> Int { @edges().sum(edge => edge.from.cross(edge.to)) }

pub fn Polygon.is_clockwise(self) -> Bool { @twice_signed_area() > 0 }

pub fn Polygon.area(self) -> Int { @twice_signed_area().abs() / 2 }

// Returns where the shape would balance if it were cut from an even sheet.
pub fn Polygon.centroid(self) -> Point {
  require @area() > 0

  var x = 0.0, y = 0.0
  for edge in @edges() {
    weight = F64(edge.from.cross(edge.to))
    x += F64(edge.from.x + edge.to.x) * weight
    y += F64(edge.from.y + edge.to.y) * weight
  }

  total = 3.0 * F64(@twice_signed_area())
  Point.rounded(x / total, y / total)
}
