// Where every item goes. Items and drawers are named by their positions in the job.
import ./gaps
import ./job { Job, Margins, Quantity }
import ./stencil { Stencil }

pub data Plan { pockets: List<Pocket>, left_over: List<LeftOver> }

// It goes through the top `layers` layers. `shape` is measured from the drawer's back left corner.
pub data Pocket { item: Size, drawer: Size, layers: Size, shape: Stencil }

pub data LeftOver { item: Size, count: Quantity, reason: Reason }

pub table Reason | explanation: Str {
  too_thick      | "thicker than every drawer's foam"
  too_large      | "too large for any drawer that's deep enough"
  no_room        | "no room left"
}

// Each copy of each item has one pocket or is left over, and none is both.
pub spec fn Plan.accounts_for_every_item(self, job: Job) -> Bool {
  every index, item in job.items {
    @pockets.count(pocket => pocket.item == index) + count_left_over(@left_over, index)
      == item.quantity
  }
}

pub spec fn count_left_over(left_over: [LeftOver], item: Int) -> Int {
  left_over.sum(left => if left.item == item { left.count } else { 0 })
}

// Pockets are listed by drawer, and then in the job's order of items.
pub spec fn Plan.is_in_order(self) -> Bool {
  every i, pocket in @pockets {
    every earlier in @pockets[..i] {
      earlier.drawer < pocket.drawer
        or (earlier.drawer == pocket.drawer and earlier.item <= pocket.item)
    }
  }
}

pub spec fn Pocket.has_fewest_layers(self, job: Job) -> Bool {
  @item < job.items.size
    and @drawer < job.drawers.size
    and job.drawers[@drawer].is_fewest(@layers, job.items[@item].thickness)
}

// Any two pockets in a drawer, with their notches, have a wall between them, and neither is within
// the other.
pub spec fn keep_walls(pockets: [Pocket], wall: Int) -> Bool {
  every i, pocket in pockets {
    every j in 0..i { pocket.keeps_wall_from(pockets[j], wall) }
  }
}

pub spec fn Pocket.keeps_wall_from(self, other: Pocket, wall: Int) -> Bool {
  @drawer != other.drawer or gaps.keep_apart(@shape.cut, other.shape.cut, wall)
}

// A cut runs straight from corner to corner, so it's nearest the liner's edge at one of those.
pub spec fn Pocket.keeps_wall_from_edge(self, job: Job) -> Bool {
  drawer = job.drawers.get(@drawer) else return false
  every corner in @shape.cut.corners {
    min(min(corner.x, drawer.width - corner.x), min(corner.y, drawer.length - corner.y))
      >= job.margins.wall
  }
}

pub spec fn Pocket.has_clearance(self, margins: Margins) -> Bool {
  gaps.keeps_around(@shape.cut, @shape.outline, margins.clearance)
}

// A fingertip at the notch is wholly inside the cut, and wholly outside the item.
pub spec fn Pocket.has_room_for_finger(self, margins: Margins) -> Bool {
  radius = margins.finger.ceil_div(2)
  gaps.is_inside(@shape.cut, @shape.notch)
    and not gaps.is_inside(@shape.outline, @shape.notch)
    and gaps.boundary_avoids(@shape.cut, @shape.notch, radius)
    and gaps.boundary_avoids(@shape.outline, @shape.notch, radius)
}
