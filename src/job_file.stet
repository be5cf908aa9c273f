// Reads a job from JSON, where lengths are in millimetres.
import json { Json }
import parallel
import ./geometry { Point, Polygon, Segment, mm }
import ./job { Drawer, Item, Job, Margins, Quantity, max_corner }
import ./notching
import ./outline
import ./sharp

pub data BadJob { reason: Text }

type Millimetres = Decimal(3)
type Extent = Millimetres where 0 < it <= 10_000
type Coordinate = Millimetres where -10_000 <= it <= 10_000
type Clearance = Millimetres where 0 <= it <= 1000
type Margin = Millimetres where 0.1 <= it <= 1000
type Corner = Millimetres where it >= 0  // Its drawer sets the upper limit.
type Name = Text where is_name(it), "must be one line of text"
type Layers = List<Extent> where it.size > 0, "needs at least one layer"
type Drawers = List<DrawerEntry> where it.size > 0, "needs at least one drawer"

data JobFile is Json {
  clearance: Clearance = 1,
  wall: Margin = 6,
  finger: Margin = 18,
  drawers: Drawers,
  items: List<ItemEntry>,
}

data DrawerEntry { name: Name, width: Extent, length: Extent, layers: Layers, corner: Corner = 0 }

data ItemEntry {
  name: Name,
  outline: Text,
  thickness: Extent,
  quantity: Quantity = 1,
  balance: (Coordinate, Coordinate)?,
  sharp: Text?,
}

// Names go into SVG files, and XML has no way to write U+FFFE or U+FFFF.
pub fn is_name(text: Str) -> Bool {
  not text.is_blank()
    and not text.chars.any(c => c < ' ' or c.is_unsafe_to_print() or Int(c) is 0xFFFE | 0xFFFF)
}

// An item's paths are read as those of its namesake in `recorded` were, if they're the same paths.
pub fn read(source: Str, recorded: [Item] = []) -> Job {
  claim if succeeds { result.has_distinct_names() }

  file = json.decode_strict<JobFile>(source) catch e { fail BadJob { reason: "{e}" } }
  margins = Margins {
    clearance: file.clearance.units,
    wall: file.wall.units,
    finger: file.finger.units,
  }

  job = Job {
    margins,
    drawers: file.drawers.map(entry => entry.drawer()),
    items: parallel.map(file.items, entry => entry.item(margins, recorded)),
  }

  if job.find_shared_name() is some(repeat) { fail BadJob { reason: repeat.complaint("the job") } }
  job
}

fn DrawerEntry.drawer(self) -> Drawer {
  if @corner.units > max_corner(@width.units, @length.units) {
    fail BadJob { reason: "{@name}: the corner's radius is over half the shorter side" }
  }

  Drawer {
    name: @name,
    width: @width.units,
    length: @length.units,
    layers: @layers.map(layer => layer.units),
    corner: @corner.units,
  }
}

fn ItemEntry.item(self, margins: Margins, recorded: [Item]) -> Item {
  before = recorded.first_where(other => other.name == @name)
  shape = outline.read(@outline, before?.outline.corners else []) catch e {
    fail BadJob { reason: "{@name}: the outline {e.reason}" }
  }

  (balance, edges) = (@balance_point(shape), @sharp_edges(shape, before?.sharp else []))
  item = Item {
    name: @name,
    outline: shape,
    balance,
    thickness: @thickness.units,
    quantity: @quantity,
    sharp: edges,
  }

  if not notching.has_safe_place(item, margins) {
    fail BadJob { reason: "{@name}: the sharp edge leaves no safe place for a notch" }
  }

  item
}

fn ItemEntry.sharp_edges(self, shape: Polygon, before: [Segment]) -> List<Segment> {
  path = @sharp else return []
  edges = outline.read_edges(path, before) catch e {
    fail BadJob { reason: "{@name}: the sharp edge {e.reason}" }
  }

  if sharp.find_stray(edges, shape) is some(spot) {
    strays = "strays more than {mm(sharp.max_stray)} mm from the outline"
    fail BadJob { reason: "{@name}: the sharp edge {strays} at {mm(spot.x)},{mm(spot.y)}" }
  }

  edges
}

fn ItemEntry.balance_point(self, shape: Polygon) -> Point {
  (x, y) = @balance else return shape.centroid()
  (point, bounds) = (Point(x.units, y.units), shape.bounds())
  across = max(bounds.left - point.x, point.x - bounds.right)
  down = max(bounds.top - point.y, point.y - bounds.bottom)
  if max(across, down) > outline.max_error {
    fail BadJob { reason: "{@name}: the balance point is beyond the outline" }
  }

  point
}
