// Items, drawers, jobs and plans for the tests, given in millimetres.
import ./geometry { Polygon, millimetre }
import ./job { Drawer, Item, Job, Margins }
import ./plan { LeftOver, Plan, Pocket }
import ./shapes { at, rectangle }
import ./stencil { Stencil }

pub const usual = Margins { clearance: 1000, wall: 6000, finger: 18_000 }

pub fn item(outline: Polygon, quantity: Int = 1, thickness: Int = 10) -> Item {
  Item {
    name: "Tool",
    outline,
    balance: outline.centroid(),
    thickness: thickness * millimetre,
    quantity,
  }
}

pub fn drawer(width: Int, length: Int, layers: [Int] = [10]) -> Drawer {
  Drawer {
    name: "Top",
    width: width * millimetre,
    length: length * millimetre,
    layers: layers.map(layer => layer * millimetre),
  }
}

pub fn rounded(width: Int, length: Int, corner: Int) -> Drawer {
  Drawer { ..drawer(width, length), corner: corner * millimetre }
}

// A cut of 50 by 40 mm, with an item in its top and a finger below that.
pub fn sound_shape() -> Stencil {
  Stencil {
    outline: rectangle(2, 2, 48, 20),
    balance: at(25, 11),
    notch: at(25, 30),
    cut: rectangle(0, 0, 50, 40),
  }
}

pub fn sample_job() -> Job {
  outline = sound_shape().outline
  Job {
    margins: usual,
    drawers: [
      Drawer { ..drawer(200, 100, [10, 20, 5]), name: "Knives & forks" },
      Drawer { ..drawer(70, 60, [40]), name: "Side" },
    ],
    items: [
      Item { ..item(outline, 2, 10), name: "Knife" },
      Item { ..item(outline, 5, 25), name: "Scoop <8>" },
    ],
  }
}

pub fn sample_plan() -> Plan {
  places = [(1, 0, 0, 1, 10), (2, 0, 0, 1, 70), (3, 1, 0, 2, 130), (4, 1, 1, 1, 10)]
  Plan {
    pockets: places.map(((number, kind, in_drawer, layers, x)) => {
      Pocket {
        number,
        item: kind,
        drawer: in_drawer,
        layers,
        status: :new,
        shape: sound_shape().map(p => p.plus(at(x, 10))),
      }
    }),
    left_over: [LeftOver { item: 1, count: 3, reason: :no_room }],
    last_number: 4,
  }
}
