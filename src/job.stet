// What the supervisor asks for. Lengths are in micrometres.
import ./geometry { Point, Polygon, Segment }

pub type Length = Int where 0 < it <= 10_000_000
pub type Quantity = Int where 0 <= it <= 1_000_000

pub data Job { margins: Margins, drawers: List<Drawer>, items: List<Item> }

pub data Margins {
  clearance: Size,  // between an item and its pocket's edge
  wall: Length,     // the least foam that's left standing
  finger: Length,   // the width of a notch
}

// Seen from above, `length` runs from the back to the front. `layers` has the thickness of each
// sheet of foam, from the top down. `corner` is the radius of all four corners.
pub data Drawer {
  name: Text,
  width: Length,
  length: Length,
  layers: List<Length>,
  corner: Size = 0,
}

pub data Item {
  name: Text,
  outline: Polygon,
  balance: Point,
  thickness: Length,
  quantity: Quantity,
  sharp: List<Segment> = [],  // its cutting edges
}

// A later run matches drawers and items by name.
pub spec fn Job.has_distinct_names(self) -> Bool {
  (every i, drawer in @drawers {
    every j in 0..i { @drawers[j].name != drawer.name }
  }) and have_distinct_names(@items)
}

pub spec fn have_distinct_names(items: [Item]) -> Bool {
  every i, item in items {
    every j in 0..i { items[j].name != item.name }
  }
}

// `bearers` is "drawers" or "items".
pub data SharedName { name: Text, bearers: Text }

pub fn Job.find_shared_name(self) -> SharedName? {
  claim (result is none) == @has_distinct_names()

  if find_repeat(@drawers.map(drawer => drawer.name)) is some(name) {
    return SharedName { name, bearers: "drawers" }
  }

  SharedName { name: try find_repeat(@items.map(item => item.name)), bearers: "items" }
}

pub fn SharedName.complaint(self, source: Str) -> Text {
  "{@name}: two {@bearers} in {source} share this name"
}

fn find_repeat(names: [Text]) -> Text? {
  claim (result is none) == every i, name in names {
    every j in 0..i { names[j] != name }
  }

  var seen = Set<Text>()
  for index, name in names {
    invariant every other: Text { seen.has(other) == names[..index].has(other) }

    if seen.has(name) { return name }
    seen.add(name)
  }

  none
}

pub fn max_corner(width: Length, length: Length) -> Int { min(width, length) / 2 }

// Returns the fewest layers that hold an item of this thickness, or none if all of them won't.
pub fn Drawer.layers_for(self, thickness: Length) -> Size? {
  claim if result is some(count) { @is_fewest(count, thickness) }
  claim (result is none) == (@layers.sum() < thickness)

  var depth = 0
  for index, layer in @layers {
    depth += layer
    if depth >= thickness { return index + 1 }
  }

  none
}

pub spec fn Drawer.is_fewest(self, count: Int, thickness: Int) -> Bool {
  1 <= count <= @layers.size and @layers[..count - 1].sum() < thickness <= @layers[..count].sum()
}

test "a pocket stops at the first layer that's deep enough" {
  drawer = Drawer { name: "", width: 1, length: 1, layers: [5000, 20_000, 10_000] }
  expect drawer.layers_for(1) == 1
  expect drawer.layers_for(5000) == 1
  expect drawer.layers_for(5001) == 2
  expect drawer.layers_for(35_000) == 3
  expect drawer.layers_for(35_001) is none
}
