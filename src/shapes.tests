// Shapes, jobs and plans for the tests, given in millimetres.
import ./gaps
import ./geometry { Point, Polygon, Segment, millimetre }
import ./job { Drawer, Item, Job, Margins }
import ./plan { LeftOver, Plan, Pocket }
import ./stencil { Stencil }

pub const usual = Margins { clearance: 1000, wall: 6000, finger: 18_000 }

pub fn at(x: Int, y: Int) -> Point { Point(x * millimetre, y * millimetre) }

pub fn line(from_x: Int, from_y: Int, to_x: Int, to_y: Int) -> Segment {
  Segment { from: at(from_x, from_y), to: at(to_x, to_y) }
}

pub fn polygon(corners: [(Int, Int)]) -> Polygon {
  Polygon { corners: corners.map(((x, y)) => at(x, y)) }
}

pub fn rectangle(left: Int, top: Int, right: Int, bottom: Int) -> Polygon {
  polygon([(left, top), (right, top), (right, bottom), (left, bottom)])
}

pub type Spoke = Int where 1 <= it <= 30

// A shape with any mix of spikes and crevices, which never crosses itself.
pub fn star(spokes: [Spoke]) -> Polygon {
  Polygon {
    corners: List.filled_by(spokes.size, i => at(spokes[i], 0).turned(360 * i / spokes.size)),
  }
}

// Two prongs that point up, with a slot between them that begins at x = 5 and ends at y = 50.
pub fn fork(slot: Int) -> Polygon {
  right = 5 + slot
  polygon([
    (0, 0),
    (5, 0),
    (5, 50),
    (right, 50),
    (right, 0),
    (right + 5, 0),
    (right + 5, 55),
    (0, 55),
  ])
}

// A square with a hollow 30 mm across, which opens at the top by a neck that begins at x = 20.
pub fn keyhole(neck: Int) -> Polygon {
  right = 20 + neck
  polygon([
    (0, 0),
    (20, 0),
    (20, 10),
    (10, 10),
    (10, 40),
    (40, 40),
    (40, 10),
    (right, 10),
    (right, 0),
    (50, 0),
    (50, 50),
    (0, 50),
  ])
}

pub fn item(outline: Polygon, quantity: Int = 1, thickness: Int = 10) -> Item {
  Item {
    name: "Tool",
    outline,
    balance: outline.centroid(),
    thickness: thickness * millimetre,
    quantity,
  }
}

pub fn drawer(width: Int, length: Int, layers: [Int] = [10]) -> Drawer {
  Drawer {
    name: "Top",
    width: width * millimetre,
    length: length * millimetre,
    layers: layers.map(layer => layer * millimetre),
  }
}

pub fn rounded(width: Int, length: Int, corner: Int) -> Drawer {
  Drawer { ..drawer(width, length), corner: corner * millimetre }
}

// Returns the least foam between a cut and its liner's edge, which is negative if it crosses that.
pub fn foam_to_edge(cut: Polygon, liner: Drawer) -> F64 {
  radius = liner.corner
  cut.corners
      .map(point => {
        centre = Point(
          point.x.clamp(radius, liner.width - radius),
          point.y.clamp(radius, liner.length - radius),
        )
        if centre.x != point.x and centre.y != point.y {
          return F64(radius) - point.distance_to(centre)
        }

        F64(min(min(point.x, liner.width - point.x), min(point.y, liner.length - point.y)))
      })
      .min()
    else panic("it has corners")
}

// Pushes the item all over its cut, a quarter of a millimetre at a time. Returns the least gap
// between a sharp edge and the fingertip, which is negative if the edge gets under that.
pub fn gap_after_sliding(shape: Stencil, finger: Int) -> F64 {
  var waiting: List<Point> = [Point(0, 0)], seen = Set.of(waiting), least = F64.infinity()
  while waiting.pop() is some(offset) {
    if not gaps.surrounds(shape.cut, shape.outline.map(corner => corner.plus(offset)), 1) {
      continue
    }

    for edge in shape.sharp {
      least = min(least, edge.distance_to(shape.notch.minus(offset)))
    }

    for i in 0..9 {
      next = offset.plus(Point(250 * (i % 3 - 1), 250 * (i / 3 - 1)))
      if seen.has(next) { continue }
      seen.add(next)
      waiting.push(next)
    }
  }

  least - F64(finger) / 2.0
}

// A cut of 50 by 40 mm, with an item in its top and a finger below that.
pub fn sound_shape() -> Stencil {
  Stencil {
    outline: rectangle(2, 2, 48, 20),
    balance: at(25, 11),
    notch: at(25, 30),
    cut: rectangle(0, 0, 50, 40),
  }
}

pub fn sample_job() -> Job {
  outline = sound_shape().outline
  Job {
    margins: usual,
    drawers: [
      Drawer { ..drawer(200, 100, [10, 20, 5]), name: "Knives & forks" },
      Drawer { ..drawer(70, 60, [40]), name: "Side" },
    ],
    items: [
      Item { ..item(outline, 2, 10), name: "Knife" },
      Item { ..item(outline, 5, 25), name: "Scoop <8>" },
    ],
  }
}

pub fn sample_plan() -> Plan {
  places = [(1, 0, 0, 1, 10), (2, 0, 0, 1, 70), (3, 1, 0, 2, 130), (4, 1, 1, 1, 10)]
  Plan {
    pockets: places.map(((number, kind, in_drawer, layers, x)) => {
      Pocket {
        number,
        item: kind,
        drawer: in_drawer,
        layers,
        status: :new,
        shape: sound_shape().map(p => p.plus(at(x, 10))),
      }
    }),
    left_over: [LeftOver { item: 1, count: 3, reason: :no_room }],
    last_number: 4,
  }
}
