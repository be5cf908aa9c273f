// Why the tests of a point against an edge, and of two edges, miss no spot along them.
part of gaps

// `is_clear` misses no spot on the segment, such as the one that's part / whole of the way along.
pub proof fn is_clear_all_along(segment: Segment, point: Point, gap: Gap, part: Int, whole: Int) {
  require 0 <= part <= whole, is_clear(segment, point, gap)
  claim norm(
    (point.x - segment.from.x) * whole - (segment.to.x - segment.from.x) * part,
    (point.y - segment.from.y) * whole - (segment.to.y - segment.from.y) * part,
  ) >= gap * gap * whole * whole

  (x, y) = (point.x - segment.from.x, point.y - segment.from.y)
  (dx, dy) = (segment.to.x - segment.from.x, segment.to.y - segment.from.y)
  if x * dx + y * dy <= 0 {
    moving_away(x, y, dx, dy, gap, part, whole)
  } else if (x - dx) * dx + (y - dy) * dy >= 0 {
    moving_away(x - dx, y - dy, -dx, -dy, gap, whole - part, whole)
  } else {
    passing_by(x, y, dx, dy, gap, part, whole)
  }
}

proof fn moving_away(x: Int, y: Int, dx: Int, dy: Int, gap: Int, part: Int, whole: Int) {
  require part >= 0, whole >= 0, x * dx + y * dy <= 0, norm(x, y) >= gap * gap
  claim norm(x * whole - dx * part, y * whole - dy * part) >= gap * gap * whole * whole
}

proof fn passing_by(x: Int, y: Int, dx: Int, dy: Int, gap: Int, part: Int, whole: Int) {
  require norm(dx, dy) > 0, (dx * y - dy * x) * (dx * y - dy * x) >= gap * gap * norm(dx, dy)
  claim norm(x * whole - dx * part, y * whole - dy * part) >= gap * gap * whole * whole

  (u, v) = (x * whole - dx * part, y * whole - dy * part)
  (along, across) = (u * dx + v * dy, dx * y - dy * x)

  // Pythagoras, along the segment and across it. Only the first part depends on the spot.
  prove norm(u, v) * norm(dx, dy) == along * along + across * across * (whole * whole)
  prove across * across * (whole * whole) >= gap * gap * norm(dx, dy) * (whole * whole)
  prove along * along >= 0
}

proof fn point_keeps_gap(segment: Segment, point: Point, gap: Gap) {
  require is_clear(segment, point, gap)
  claim segments_keep_gap(segment, Segment { from: point, to: point }, gap)

  prove every spots: Spots {
    if 0 <= spots.on_a <= spots.whole {
      spots_keep_gap(
        segment,
        Segment { from: point, to: point },
        gap,
        spots.on_a,
        spots.on_b,
        spots.whole,
      )
    }
  } by {
    is_clear_all_along(segment, point, gap, spots.on_a, spots.whole)
  }
}

spec fn lie_apart(a: Bounds, b: Bounds, gap: Int) -> Bool {
  max(max(b.left - a.right, a.left - b.right), max(b.top - a.bottom, a.top - b.bottom)) >= gap
}

// Segments whose bounds are a gap apart in x or in y are at least that far apart.
proof fn bounds_keep_gap(a: Segment, b: Segment, around_a: Bounds, around_b: Bounds, gap: Gap) {
  require around_a.holds(a.from), around_a.holds(a.to), around_b.holds(b.from), around_b.holds(b.to)
  require lie_apart(around_a, around_b, gap)
  claim segments_keep_gap(a, b, gap)

  prove every spots: Spots {
    if 0 <= spots.on_a <= spots.whole and 0 <= spots.on_b <= spots.whole {
      spots_keep_gap(a, b, gap, spots.on_a, spots.on_b, spots.whole)
    }
  } by {
    Spots { on_a, on_b, whole } = spots
    long_on_one_axis(
      between(a.from.x, a.to.x, on_a, whole) - between(b.from.x, b.to.x, on_b, whole),
      between(a.from.y, a.to.y, on_a, whole) - between(b.from.y, b.to.y, on_b, whole),
      gap * whole,
    )
  }
}

proof fn long_on_one_axis(x: Int, y: Int, length: Int) {
  require length >= 0, x >= length or -x >= length or y >= length or -y >= length
  claim norm(x, y) >= length * length
}

spec fn has_ends_either_side(segment: Segment, line: Segment) -> Bool {
  turn(line, segment.from) < 0 < turn(line, segment.to)
    or turn(line, segment.to) < 0 < turn(line, segment.from)
}

// Segments that don't cross are nowhere nearer than at their ends.
proof fn ends_keep_gap(a: Segment, b: Segment, gap: Gap) {
  require not (has_ends_either_side(a, b) and has_ends_either_side(b, a))
  require is_clear(a, b.from, gap),
    is_clear(a, b.to, gap),
    is_clear(b, a.from, gap),
    is_clear(b, a.to, gap)
  claim segments_keep_gap(a, b, gap)

  prove every spots: Spots {
    if 0 <= spots.on_a <= spots.whole and 0 <= spots.on_b <= spots.whole {
      spots_keep_gap(a, b, gap, spots.on_a, spots.on_b, spots.whole)
    }
  } by {
    Spots { on_a, on_b, whole } = spots
    if 0 < on_a < whole and 0 < on_b < whole {
      slide = closing_slide(a, b, on_a, on_b, whole)
      stop = first_end(on_a, on_b, whole, slide.along_a, slide.along_b)
      stops_before_meeting(on_a, whole, slide.along_a, slide.shrink, stop)
      stops_before_meeting(on_b, whole, slide.along_b, slide.shrink, stop)
      at_an_end(
        a,
        b,
        gap,
        on_a * stop.whole + slide.along_a * stop.part,
        on_b * stop.whole + slide.along_b * stop.part,
        whole * stop.whole,
      )
      no_nearer_before_sliding(a, b, gap, on_a, on_b, whole, slide, stop)
    } else {
      at_an_end(a, b, gap, on_a, on_b, whole)
    }
  }
}

proof fn at_an_end(a: Segment, b: Segment, gap: Gap, on_a: Int, on_b: Int, whole: Int) {
  require is_clear(a, b.from, gap),
    is_clear(a, b.to, gap),
    is_clear(b, a.from, gap),
    is_clear(b, a.to, gap)
  require is_at_an_end(on_a, on_b, whole)
  claim spots_keep_gap(a, b, gap, on_a, on_b, whole)

  if on_a == 0 {
    is_clear_all_along(b, a.from, gap, on_b, whole)
  } else if on_a == whole {
    is_clear_all_along(b, a.to, gap, on_b, whole)
  } else if on_b == 0 {
    is_clear_all_along(a, b.from, gap, on_a, whole)
  } else {
    is_clear_all_along(a, b.to, gap, on_a, whole)
  }
}

spec fn is_at_an_end(on_a: Int, on_b: Int, whole: Int) -> Bool {
  0 <= on_a <= whole
    and 0 <= on_b <= whole
    and (on_a == 0 or on_a == whole or on_b == 0 or on_b == whole)
}

// Two spots move along their segments at these speeds. The line between them keeps its direction,
// and loses `shrink` times its first length in each unit of time.
spec data Slide { along_a: Int, along_b: Int, shrink: Int }
spec data Time { part: Int, whole: Int }

spec fn Slide.keeps_direction(
  self,
  a: Segment,
  b: Segment,
  on_a: Int,
  on_b: Int,
  whole: Int,
) -> Bool {
  (a.to.x - a.from.x) * @along_a - (b.to.x - b.from.x) * @along_b
      == @shrink * (between(b.from.x, b.to.x, on_b, whole) - between(a.from.x, a.to.x, on_a, whole))
    and (a.to.y - a.from.y) * @along_a - (b.to.y - b.from.y) * @along_b
      == @shrink * (between(b.from.y, b.to.y, on_b, whole) - between(a.from.y, a.to.y, on_a, whole))
}

// Whether a spot is still short of both ends when the line between the spots has shrunk to nothing.
spec fn meets_midway(part: Int, whole: Int, speed: Int, shrink: Int) -> Bool {
  0 < part * shrink + speed < whole * shrink
}

// The spots head for where the two lines meet, or side by side if those are parallel.
spec fn closing_slide(a: Segment, b: Segment, on_a: Int, on_b: Int, whole: Int) -> Slide {
  opaque

  require 0 < on_a < whole, 0 < on_b < whole
  require not (has_ends_either_side(a, b) and has_ends_either_side(b, a))
  claim result.shrink >= 0
  claim result.keeps_direction(a, b, on_a, on_b, whole)
  claim not (meets_midway(on_a, whole, result.along_a, result.shrink)
    and meets_midway(on_b, whole, result.along_b, result.shrink))
  claim result.along_a != 0 or result.along_b != 0

  (ax, ay, bx, by) = (a.to.x - a.from.x, a.to.y - a.from.y, b.to.x - b.from.x, b.to.y - b.from.y)
  cross = ax * by - ay * bx
  prove turn(b, a.from) - turn(b, a.to) == cross and turn(a, b.to) - turn(a, b.from) == cross
  (to_a, to_b) = (turn(b, a.from) * whole - on_a * cross, -turn(a, b.from) * whole - on_b * cross)
  if cross > 0 { return Slide { along_a: to_a, along_b: to_b, shrink: cross } }
  if cross < 0 {
    return Slide { along_a: -to_a, along_b: -to_b, shrink: -cross }
  }

  if ax != 0 { return Slide { along_a: bx, along_b: ax, shrink: 0 } }
  if ay != 0 { return Slide { along_a: by, along_b: ay, shrink: 0 } }
  Slide { along_a: 1, along_b: 0, shrink: 0 }
}

// When one of two moving spots first reaches an end of its segment.
spec fn first_end(on_a: Int, on_b: Int, whole: Int, along_a: Int, along_b: Int) -> Time {
  opaque

  require 0 < on_a < whole, 0 < on_b < whole, along_a != 0 or along_b != 0
  claim result.part > 0 and result.whole > 0
  claim is_at_an_end(
    on_a * result.whole + along_a * result.part,
    on_b * result.whole + along_b * result.part,
    whole * result.whole,
  )

  a = if along_a > 0 {
    Time { part: whole - on_a, whole: along_a }
  } else {
    Time { part: on_a, whole: -along_a }
  }

  b = if along_b > 0 {
    Time { part: whole - on_b, whole: along_b }
  } else {
    Time { part: on_b, whole: -along_b }
  }

  if a.part * b.whole <= b.part * a.whole { a } else { b }
}

proof fn stops_before_meeting(part: Int, whole: Int, speed: Int, shrink: Int, stop: Time) {
  require 0 < part < whole, stop.part > 0, stop.whole > 0, shrink >= 0
  require 0 <= part * stop.whole + speed * stop.part <= whole * stop.whole
  claim shrink * stop.part <= stop.whole or meets_midway(part, whole, speed, shrink)
}

proof fn no_nearer_before_sliding(
  a: Segment,
  b: Segment,
  gap: Int,
  on_a: Int,
  on_b: Int,
  whole: Int,
  slide: Slide,
  stop: Time,
) {
  require slide.keeps_direction(a, b, on_a, on_b, whole)
  require stop.whole > 0, 0 <= slide.shrink * stop.part <= stop.whole
  require spots_keep_gap(
    a,
    b,
    gap,
    on_a * stop.whole + slide.along_a * stop.part,
    on_b * stop.whole + slide.along_b * stop.part,
    whole * stop.whole,
  )
  claim spots_keep_gap(a, b, gap, on_a, on_b, whole)

  (end_a, end_b) =
    (on_a * stop.whole + slide.along_a * stop.part, on_b * stop.whole + slide.along_b * stop.part)
  x = between(a.from.x, a.to.x, on_a, whole) - between(b.from.x, b.to.x, on_b, whole)
  y = between(a.from.y, a.to.y, on_a, whole) - between(b.from.y, b.to.y, on_b, whole)
  left = stop.whole - slide.shrink * stop.part
  end_x = between(a.from.x, a.to.x, end_a, whole * stop.whole)
    - between(b.from.x, b.to.x, end_b, whole * stop.whole)
  end_y = between(a.from.y, a.to.y, end_a, whole * stop.whole)
    - between(b.from.y, b.to.y, end_b, whole * stop.whole)
  longer_than_its_part(x, y, end_x, end_y, left, stop.whole, gap * whole)
}

proof fn longer_than_its_part(
  x: Int,
  y: Int,
  short_x: Int,
  short_y: Int,
  part: Int,
  whole: Int,
  length: Int,
) {
  require 0 <= part <= whole, whole > 0, short_x == x * part, short_y == y * part
  require norm(short_x, short_y) >= length * length * whole * whole
  claim norm(x, y) >= length * length

  prove norm(short_x, short_y) == norm(x, y) * (part * part)
}
