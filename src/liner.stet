// Tracks the foam that's still free in one drawer, and finds room in it. The foam is sliced into
// thin bands, and a shape takes up a few spans of each, so one shape can lie in another's hollow.
import ./contour
import ./geometry { Bounds, Point, Polygon, Segment }
import ./job { Drawer, Margins }
import ./room { Room }
import ./sharp { Neighbours }
import ./stencil { Stencil }

const band = 500

// Which edge a drawer is filled from.
pub type Sweep = from_back | from_left

// Bands always run along x, so a sweep from the left swaps x and y. This is its own inverse.
fn Sweep.view(self, point: Point) -> Point {
  match self {
    :from_back => point
    :from_left => Point(point.y, point.x)
  }
}

fn Sweep.view_room(self, room: Room) -> Room {
  size = @view(Point(room.width, room.length))
  Room { ..room, width: size.x, length: size.y }
}

data Span { from: Int, to: Int }

// `room` and `free` are in the sweep's view, and begin inside the wall at the liner's edge.
pub type Liner {
  pub readonly sweep: Sweep,
  wall: Int,
  room: Room,
  free: List<List<Span>>,
  neighbours: Neighbours,
}

// A cut as any liner with the same sweep sees it. The last three are as the stencil has them.
pub type Footprint {
  bounds: Bounds,
  bands: List<List<Span>>,
  pub readonly cut: Polygon,
  notch: Point,
  sharp: List<Segment>,
}
  claim every spans in @bands { stay_within(spans, 0, @bounds.right - @bounds.left) }

// Moving the cut by `offset` puts it in free foam. It then ends `reach` along the sweep, and begins
// `across` from the side.
pub data Spot { offset: Point, reach: Int, across: Int }

// What's within the liner's wall, as the drawer lies.
pub fn Liner.inside(self) -> Room { @sweep.view_room(@room) }

// Whether they differ at most in what has been cut from them.
pub spec fn Liner.is_same_foam(self, other: Liner) -> Bool {
  @sweep == other.sweep and @room == other.room
}

// Nothing has been taken out of the foam.
pub spec fn Liner.is_uncut(self) -> Bool {
  @neighbours.is_empty()
    and @free.size * band >= @room.length
    and (@room.corner > 0 or every gaps in @free { is_whole(gaps, @room.width) })
}

spec fn is_whole(gaps: [Span], width: Int) -> Bool {
  gaps.size == 1 and gaps[0].from == 0 and gaps[0].to == width
}

spec fn stay_within(spans: [Span], left: Int, right: Int) -> Bool {
  every span in spans { left <= span.from and span.to <= right }
}

pub fn Liner.new(drawer: Drawer, margins: Margins, sweep: Sweep) -> Liner {
  claim result.is_uncut() and result.sweep == sweep
  claim result.inside() == Room(drawer, margins.wall)

  wall = margins.wall
  room = sweep.view_room(Room(drawer, wall))
  free = List.filled_by(max(room.length, 0).ceil_div(band), index => uncut_band(room, index * band))
  Liner { sweep, wall, room, free, neighbours: Neighbours.new(margins.finger) }
}

// A band has just the foam that's in the room from its top to its bottom.
fn uncut_band(room: Room, top: Int) -> List<Span> {
  indent = max(room.indent_at(top), room.indent_at(min(top + band, room.length)))
  [Span { from: indent, to: room.width - indent }]
}

// Whether the cut would fit if the liner were empty.
pub fn Liner.could_hold(self, cut: Polygon) -> Bool {
  claim result == @inside().has_place_for(cut)

  @inside().find_offset(cut) is not none
}

pub spec fn Footprint.has_size_of(self, cut: Bounds, sweep: Sweep) -> Bool {
  sweep.view(Point(@bounds.left, @bounds.top)) == Point(cut.left, cut.top)
    and sweep.view(Point(@bounds.right, @bounds.bottom)) == Point(cut.right, cut.bottom)
}

pub fn Sweep.footprint(self, pocket: Stencil) -> Footprint {
  claim result.cut == pocket.cut and result.has_size_of(pocket.cut.bounds(), self)

  viewed = pocket.cut.map(corner => @view(corner))
  bounds = viewed.bounds()
  shape = viewed.map(corner => corner.minus(Point(bounds.left, bounds.top)))
  bands = slice(shape, 0, bounds.height().ceil_div(band))
  Footprint { bounds, bands, cut: pocket.cut, notch: pocket.notch, sharp: pocket.sharp }
}

// Returns the spot with the least reach, unless that's beyond `max_reach`. Free foam only shrinks,
// so the next search for this footprint can resume where this one leaves `next_band`.
pub fn Liner.find_spot(self, footprint: Footprint, edit next_band: Int, max_reach: Int) -> Spot? {
  proved require footprint.has_size_of(footprint.cut.bounds(), @sweep)
  claim if @is_uncut()
      and @inside().has_place_for(footprint.cut)
      and old next_band == 0
      and max_reach == Int.max_value() {
    result is some(spot) and spot.reach < max_reach
  }

  proof room.box_within_sides(@inside(), footprint.cut, footprint.cut.bounds())
  var probe = 0
  loop {
    invariant next_band == old next_band
      or @room.corner > 0
      or not (@is_uncut() and @inside().has_place_for(footprint.cut))

    top = next_band * band
    reach = top + footprint.bounds.height()
    if reach > max_reach { return none }
    if reach > @room.length { return @tight_spot(footprint) }
    if @shift_past_neighbours(footprint, next_band, edit probe) is some(across) {
      return Spot { offset: @offset(footprint, across, top), reach, across }
    }

    next_band += 1
  }
}

// Bands see a round corner as steps, so they can miss a tight fit. That mustn't leave a drawer
// empty.
fn Liner.tight_spot(self, footprint: Footprint) -> Spot? {
  if @room.corner == 0 or not @neighbours.is_empty() { return none }
  offset = try @inside().find_offset(footprint.cut)
  Point { x, y } = @sweep.view(offset)
  Spot {
    offset: offset.plus(Point(@wall, @wall)),
    reach: y + footprint.bounds.bottom,
    across: x + footprint.bounds.left,
  }
}

fn Liner.offset(self, footprint: Footprint, across: Int, top: Int) -> Point {
  @sweep.view(Point(@wall + across - footprint.bounds.left, @wall + top - footprint.bounds.top))
}

// A thin wall doesn't keep one pocket's notch far enough from another's sharp edge, so this shifts
// on past such places, a band's width at a time.
fn Liner.shift_past_neighbours(
  self,
  footprint: Footprint,
  first_band: Int,
  edit probe: Int,
) -> Int? {
  require 0 <= first_band <= @free.size
  claim if @neighbours.is_empty() and is_all_room(footprint.bands, @free[first_band..]) {
    result is some(0)
  }

  var from = 0
  loop {
    invariant if @neighbours.is_empty() and is_all_room(footprint.bands, @free[first_band..]) {
      from == 0
    }

    across = try shift_into_foam(footprint.bands, @free[first_band..], from, edit probe)
    from = across
    while not @neighbours.allow(
      footprint.notch,
      footprint.sharp,
      @offset(footprint, from, first_band * band),
    ) {
      from += band
    }

    if from == across { return across }
  }
}

// Returns the least shift, of at least `from`, that puts every span of the shape in free foam. It
// begins with the band at `probe`, and leaves that at the one that didn't fit, which is likely to
// fail again next time.
fn shift_into_foam(shape: [List<Span>], free: [List<Span>], from: Int, edit probe: Int) -> Int? {
  claim if from == 0 and is_all_room(shape, free) { result is some(0) }

  var shift = from, settled = 0
  while settled < shape.size {
    invariant if from == 0 and is_all_room(shape, free) { shift == 0 }

    before = shift
    gaps = free[probe]
    for span in shape[probe] {
      ahead = gaps[gaps.partition_point(gap => gap.to < shift + span.to)..]
      gap = try ahead.first_where(gap => gap.to - gap.from >= span.to - span.from)
      shift = max(shift, gap.from - span.from)
    }

    settled = if shift == before { settled + 1 } else { 0 }
    probe = if probe == 0 { shape.size - 1 } else { probe - 1 }
  }

  shift
}

spec fn is_all_room(shape: [List<Span>], free: [List<Span>]) -> Bool {
  every i in 0..min(shape.size, free.size) {
    free[i].size == 1 and free[i][0].from == 0 and stay_within(shape[i], 0, free[i][0].to)
  }
}

// Takes a pocket's cut, and the wall around it, out of the free foam.
pub fn Liner.reserve(edit self, pocket: Stencil) {
  @neighbours.add(pocket.notch, pocket.sharp)
  walled = contour.grow(pocket.cut, @wall + contour.max_error)
    .map(corner => @sweep.view(corner).minus(Point(@wall, @wall)))
  bounds = walled.bounds()
  first = max(bounds.top, 0) / band
  for index, spans in slice(walled, first, min(bounds.bottom.ceil_div(band), @free.size)) {
    for span in spans { @free[first + index] = without(@free[first + index], span) }
  }
}

fn without(gaps: [Span], taken: Span) -> List<Span> {
  var rest = List<Span>()
  for gap in gaps {
    if gap.from < taken.from {
      rest.push(Span { from: gap.from, to: min(gap.to, taken.from) })
    }

    if gap.to > taken.to {
      rest.push(Span { from: max(gap.from, taken.to), to: gap.to })
    }
  }

  rest
}

// Returns the spans that the shape covers in each of the bands first..end. Wherever it covers part
// of a band, either it covers the band's top line or its boundary passes through the band.
fn slice(shape: Polygon, first: Int, end: Int) -> List<List<Span>> {
  claim every spans in result {
    stay_within(spans, shape.bounds().left, shape.bounds().right)
  }

  spec limits = shape.bounds()
  var spans = List.filled(end - first, List<Span>())
  var crossings = List.filled(end - first, List<Int>())
  for edge in shape.edges() {
    invariant every row in spans { stay_within(row, limits.left, limits.right) }

    Bounds { left, top, right, bottom } = edge.bounds()
    for index in max(top.floor_div(band), first)..min(bottom.ceil_div(band), end) {
      y = index * band
      (enters, leaves) = if top == bottom {
        (left, right)
      } else {
        (x_at(edge, max(y, top)), x_at(edge, min(y + band, bottom)))
      }

      spans[index - first].push(Span { from: min(enters, leaves), to: max(enters, leaves) })
      if top <= y { crossings[index - first].push(enters) }
    }
  }

  for index, edit xs in crossings {
    invariant every row in spans { stay_within(row, limits.left, limits.right) }
    invariant every row in crossings {
      every x in row { limits.left <= x <= limits.right }
    }

    xs.sort()
    for pair in xs.chunks(2) { spans[index].push(Span { from: pair[0], to: pair[1] }) }
  }

  spans.map(merged)
}

fn x_at(edge: Segment, y: Int) -> Int {
  claim if min(edge.from.y, edge.to.y) <= y <= max(edge.from.y, edge.to.y) {
    min(edge.from.x, edge.to.x) <= result <= max(edge.from.x, edge.to.x)
  }

  edge.from.x + (edge.to.x - edge.from.x) * (y - edge.from.y) / (edge.to.y - edge.from.y)
}

fn merged(spans: [Span]) -> List<Span> {
  claim every span in result {
    (any given in spans { given.from == span.from }) and any given in spans { given.to == span.to }
  }

  var joined = List<Span>()
  for span in spans.sorted_by(span => span.from) {
    if edit joined.last() is some(last) and span.from <= last.to {
      last.to = max(last.to, span.to)
    } else {
      joined.push(span)
    }
  }

  joined
}
