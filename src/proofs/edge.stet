// Why measuring just a cut's corners leaves the wall standing at a liner's edge, all along the cut.
part of plan

// Lengths are multiplied by `whole`. This is (dx, dy) from the spot that's part / whole of the way
// along a line.
spec data Nearby { part: Int, whole: Int, dx: Int, dy: Int }

// Everything within a wall of the line is on the liner.
pub spec fn has_wall_of_liner(line: Segment, drawer: Drawer, wall: Int) -> Bool {
  opaque
  every near: Nearby {
    if near.is_within(wall) { near.is_on_liner(line, drawer) }
  }
}

spec fn Nearby.is_within(self, wall: Int) -> Bool {
  0 <= @part <= @whole and is_no_longer(@dx, @dy, wall * @whole)
}

spec fn Nearby.is_on_liner(self, line: Segment, drawer: Drawer) -> Bool {
  opaque
  is_no_longer(
    overhang(@mix(line.from.x, line.to.x) + @dx, drawer.width * @whole, drawer.corner * @whole),
    overhang(@mix(line.from.y, line.to.y) + @dy, drawer.length * @whole, drawer.corner * @whole),
    drawer.corner * @whole,
  )
}

spec fn Nearby.mix(self, from: Int, to: Int) -> Int { from * (@whole - @part) + to * @part }

// How far a place is into the border at either end of a side.
spec fn overhang(place: Int, side: Int, border: Int) -> Int {
  max(border - min(place, side - place), 0)
}

spec fn is_no_longer(x: Int, y: Int, length: Int) -> Bool {
  opaque
  length >= 0 and x * x + y * y <= length * length
}

pub proof fn no_cut_thins_the_edge(pocket: Pocket, job: Job) {
  require pocket.keeps_wall_from_edge(job)
  claim every line in pocket.shape.cut.boundary() {
    has_wall_of_liner(line, job.drawers[pocket.drawer], job.margins.wall)
  } by {
    wall_stands_all_along(line, job.drawers[pocket.drawer], job.margins.wall)
  }
}

proof fn wall_stands_all_along(line: Segment, drawer: Drawer, wall: Size) {
  require is_clear_of_edge(line.from, drawer, wall), is_clear_of_edge(line.to, drawer, wall)
  claim has_wall_of_liner(line, drawer, wall)

  prove every near: Nearby {
    if near.is_within(wall) { near.is_on_liner(line, drawer) }
  } by {
    stays_on_liner(line, drawer, wall, near)
  }
}

proof fn stays_on_liner(line: Segment, drawer: Drawer, wall: Size, near: Nearby) {
  require is_clear_of_edge(line.from, drawer, wall), is_clear_of_edge(line.to, drawer, wall)
  require near.is_within(wall)
  claim near.is_on_liner(line, drawer)

  // It's on a liner whose corners are at least as round as the wall is thick, and so on this one.
  Nearby { part, whole, dx, dy } = near
  radius = max(drawer.corner, wall)
  (reach, rest) = (radius - wall, whole - part)
  (x0, y0) =
    (overhang(line.from.x, drawer.width, radius), overhang(line.from.y, drawer.length, radius))
  (x1, y1) = (overhang(line.to.x, drawer.width, radius), overhang(line.to.y, drawer.length, radius))

  // Both ends are within reach of the curves' centres.
  end_is_in_reach(line.from, drawer, wall, radius)
  end_is_in_reach(line.to, drawer, wall, radius)

  // So is any mix of them, and a step from there adds at most a wall.
  scaled(x0, y0, reach, rest)
  scaled(x1, y1, reach, part)  // This is the far end's share.
  triangle(x0 * rest, y0 * rest, reach * rest, x1 * part, y1 * part, reach * part)
  triangle(near.mix(x0, x1), near.mix(y0, y1), reach * whole, dx.abs(), dy.abs(), wall * whole)
  overhang_is_convex(line.from.x, line.to.x, drawer.width, radius, near, dx)
  overhang_is_convex(line.from.y, line.to.y, drawer.length, radius, near, dy)
  across = overhang(near.mix(line.from.x, line.to.x) + dx, drawer.width * whole, radius * whole)
  down = overhang(near.mix(line.from.y, line.to.y) + dy, drawer.length * whole, radius * whole)

  // The spot overhangs by no more than that mix and that step.
  shorter(near.mix(x0, x1) + dx.abs(), near.mix(y0, y1) + dy.abs(), across, down, radius * whole)
  less_round(across, down, radius * whole, radius * whole - drawer.corner * whole)
}

proof fn end_is_in_reach(point: Point, drawer: Drawer, wall: Size, radius: Int) {
  require is_clear_of_edge(point, drawer, wall), radius == max(drawer.corner, wall)
  claim is_no_longer(
    overhang(point.x, drawer.width, radius),
    overhang(point.y, drawer.length, radius),
    radius - wall,
  )
}

proof fn overhang_is_convex(from: Int, to: Int, side: Int, border: Int, near: Nearby, step: Int) {
  require 0 <= near.part <= near.whole
  claim overhang(near.mix(from, to) + step, side * near.whole, border * near.whole)
    <= near.mix(overhang(from, side, border), overhang(to, side, border)) + step.abs()
}

proof fn scaled(x: Int, y: Int, length: Int, times: Int) {
  require is_no_longer(x, y, length), times >= 0
  claim is_no_longer(x * times, y * times, length * times)
}

proof fn triangle(x: Int, y: Int, a: Int, u: Int, v: Int, b: Int) {
  require is_no_longer(x, y, a), is_no_longer(u, v, b)
  claim is_no_longer(x + u, y + v, a + b)

  (dot, cross) = (x * u + y * v, x * v - y * u)

  // Lagrange's identity, which bounds the dot product.
  prove dot * dot + cross * cross == (x * x + y * y) * (u * u + v * v)
  product_grows(x * x + y * y, u * u + v * v, a * a, b * b)
  prove cross * cross >= 0
  root_grows(dot, a * b)
}

proof fn product_grows(a: Int, b: Int, c: Int, d: Int) {
  require 0 <= a <= c, 0 <= b <= d
  claim a * b <= c * d
}

proof fn root_grows(a: Int, b: Int) {
  require b >= 0, a * a <= b * b
  claim a <= b
}

proof fn shorter(x: Int, y: Int, u: Int, v: Int, length: Int) {
  require is_no_longer(x, y, length), 0 <= u <= x, 0 <= v <= y
  claim is_no_longer(u, v, length)

  product_grows(u, u, x, x)
  product_grows(v, v, y, y)
}

proof fn less_round(x: Int, y: Int, radius: Int, less: Int) {
  require is_no_longer(x, y, radius), x >= 0, y >= 0, 0 <= less <= radius
  claim is_no_longer(max(x - less, 0), max(y - less, 0), radius - less)

  if x > less and y > less and x + y - less <= radius {
    product_grows(x + y - 2 * less, x + y - 2 * less, radius - less, radius - less)
  }
}
