// Where every item goes. Items and drawers are named by their positions in the job.
part proofs/edge

import ./gaps
import ./geometry { Point, Segment }
import ./job { Drawer, Item, Job, Length, Margins, Quantity }
import ./moved_notch
import ./room { Room }
import ./stencil { Stencil }

// `last_number` is the highest that any pocket has ever had.
pub data Plan { pockets: List<Pocket>, left_over: List<LeftOver>, last_number: Int }

// It goes through the top `layers` layers. `shape` is measured from the drawer's back left corner.
pub data Pocket {
  number: Int,
  item: Size,
  drawer: Size,
  layers: Size,
  shape: Stencil,
  status: Status,
}

// A plugged pocket is a kept one that no copy of its item needs.
pub type Status = kept | plugged | new

// What's already cut. There's nothing, unless a run keeps an earlier one's liners.
pub data Kept {
  is_from_record: Bool = false,
  pockets: List<Pocket> = [],
  last_number: Int = 0,
  drawers: List<Size> = [],  // those of the job's whose liners are cut, even with no pockets
  dropped: List<Text> = [],  // the names of the cut ones that the job no longer has
}

pub data LeftOver { item: Size, count: Quantity, reason: Reason }

pub table Reason | explanation: Str {
  too_thick      | "thicker than every drawer's foam"
  too_large      | "too large for any drawer that's deep enough"
  no_room        | "no room left"
}

pub fn Pocket.holds(self, item: Int) -> Bool { @item == item and @status is not :plugged }

pub spec fn Kept.is_sound_for(self, job: Job) -> Bool {
  are_numbered(@pockets, @last_number)
    and every pocket in @pockets { pocket.status is not :new and pocket.has_fewest_layers(job) }
}

// The kept pockets are just as they were, and the others take the numbers that follow.
pub spec fn Plan.adds_to(self, kept: Kept) -> Bool {
  count = kept.pockets.size
  @pockets.size >= count
    and @pockets[..count] == kept.pockets
    and @last_number == kept.last_number + @pockets.size - count
    and are_in_order(@pockets[count..])
    and every i, pocket in @pockets[count..] {
      pocket.status is :new and pocket.number == kept.last_number + i + 1
    }
}

// Each copy of each item has one pocket or is left over, and none is both.
pub spec fn Plan.accounts_for_every_item(self, job: Job) -> Bool {
  every index, item in job.items {
    @pockets.count(pocket => pocket.holds(index)) + count_left_over(@left_over, index)
      == item.quantity
  }
}

pub spec fn count_left_over(left_over: [LeftOver], item: Int) -> Int {
  left_over.sum(left => if left.item == item { left.count } else { 0 })
}

// Whether the drawer is deep enough for the item, and would hold it if it were empty, either with
// one of its usual stencils or with its notch moved.
pub spec fn suits(drawer: Drawer, item: Item, stencils: [Stencil], margins: Margins) -> Bool {
  drawer.layers.sum() >= item.thickness
    and moved_notch.can_fit(item, margins, stencils, Room(drawer, margins.wall))
}

// An item that's neither too thick nor short of room is too large.
pub spec fn Reason.is_true_of(self, item: Item, stencils: [Stencil], job: Job) -> Bool {
  (self is :too_thick) == (every drawer in job.drawers { drawer.layers.sum() < item.thickness })
    and (self is :no_room)
      == any drawer in job.drawers { suits(drawer, item, stencils, job.margins) }
}

// `stencils` has a list for each of the job's items.
pub spec fn gives_true_reasons(left_over: [LeftOver], job: Job, stencils: [List<Stencil>]) -> Bool {
  every left in left_over {
    left.count > 0
      and left.item < min(job.items.size, stencils.size)
      and left.reason.is_true_of(job.items[left.item], stencils[left.item], job)
  }
}

// A drawer is left empty only if each item that it suits has all its new pockets in earlier
// drawers.
pub spec fn Plan.passes_no_empty_drawer(self, job: Job, stencils: [List<Stencil>]) -> Bool {
  every item in 0..job.items.size {
    every drawer in 0..job.drawers.size {
      if is_free_for(item, drawer, job, stencils, @pockets) {
        count_left_over(@left_over, item) == 0 and every pocket in @pockets {
          pocket.item != item or pocket.status is not :new or pocket.drawer < drawer
        }
      }
    }
  }
}

// Whether the drawer suits the item, and has no pockets.
pub spec fn is_free_for(
  item: Int,
  drawer: Int,
  job: Job,
  stencils: [List<Stencil>],
  pockets: [Pocket],
) -> Bool {
  0 <= item < min(job.items.size, stencils.size)
    and 0 <= drawer < job.drawers.size
    and suits(job.drawers[drawer], job.items[item], stencils[item], job.margins)
    and every pocket in pockets { pocket.drawer != drawer }
}

// The numbers rise, so none repeats, and any number after `last` is unused.
pub spec fn are_numbered(pockets: [Pocket], last: Int) -> Bool {
  last >= 0 and every i, pocket in pockets {
    1 <= pocket.number <= last and every earlier in pockets[..i] { earlier.number < pocket.number }
  }
}

// They go by drawer, and then in the job's order of items.
pub spec fn are_in_order(pockets: [Pocket]) -> Bool {
  every i, pocket in pockets {
    every earlier in pockets[..i] {
      earlier.drawer < pocket.drawer
        or (earlier.drawer == pocket.drawer and earlier.item <= pocket.item)
    }
  }
}

pub spec fn Pocket.has_fewest_layers(self, job: Job) -> Bool {
  @item < job.items.size
    and @drawer < job.drawers.size
    and job.drawers[@drawer].is_fewest(@layers, job.items[@item].thickness)
}

// Any two pockets in a drawer, with their notches, have a wall between them, and neither is within
// the other.
pub spec fn keep_walls(pockets: [Pocket], wall: Int) -> Bool {
  every i, pocket in pockets {
    every j in 0..i { pocket.keeps_wall_from(pockets[j], wall) }
  }
}

pub spec fn Pocket.keeps_wall_from(self, other: Pocket, wall: Int) -> Bool {
  @drawer != other.drawer or gaps.keep_apart(@shape.cut, other.shape.cut, wall)
}

// A cut runs straight from corner to corner, so it's nearest the liner's edge at one of those.
pub spec fn Pocket.keeps_wall_from_edge(self, job: Job) -> Bool {
  drawer = job.drawers.get(@drawer) else return false
  every corner in @shape.cut.corners { is_clear_of_edge(corner, drawer, job.margins.wall) }
}

// A point that's beyond a curve's centre, toward both sides, is nearest the edge straight out from
// that centre.
pub spec fn is_clear_of_edge(point: Point, drawer: Drawer, wall: Int) -> Bool {
  opaque
  (x, y) = (min(point.x, drawer.width - point.x), min(point.y, drawer.length - point.y))
  (across, down, reach) = (drawer.corner - x, drawer.corner - y, drawer.corner - wall)
  min(x, y) >= wall and (across <= 0 or down <= 0 or across * across + down * down <= reach * reach)
}

// A drawer's room is just what keeps the wall, so no item is called too large for less than that.
pub proof fn room_is_all_within_wall(point: Point, drawer: Drawer, wall: Length) {
  claim Room(drawer, wall).includes(point.x - wall, point.y - wall)
    == is_clear_of_edge(point, drawer, wall)

  if is_clear_of_edge(point, drawer, wall) {
    end_is_in_reach(point, drawer, wall, max(drawer.corner, wall))
  }
}

pub spec fn Pocket.has_clearance(self, margins: Margins) -> Bool {
  gaps.keeps_around(@shape.cut, @shape.outline, margins.clearance)
}

// A fingertip at the notch is wholly inside the cut, and wholly outside the item.
pub spec fn Pocket.has_room_for_finger(self, margins: Margins) -> Bool {
  radius = margins.finger.ceil_div(2)
  gaps.is_inside(@shape.cut, @shape.notch)
    and not gaps.is_inside(@shape.outline, @shape.notch)
    and gaps.boundary_avoids(@shape.cut, @shape.notch, radius)
    and gaps.boundary_avoids(@shape.outline, @shape.notch, radius)
}

// No fingertip is within 5 mm of a sharp edge in its drawer, whichever item that belongs to.
pub spec fn keep_fingers_clear(pockets: [Pocket], finger: Int) -> Bool {
  every pocket in pockets {
    every other in pockets {
      pocket.drawer != other.drawer
        or gaps.edges_avoid(pocket.shape.sharp, other.shape.notch, finger.ceil_div(2) + 5000)
    }
  }
}

pub spec fn Pocket.has_every_sharp_edge(self, job: Job) -> Bool {
  @item < job.items.size and @shape.sharp.size == job.items[@item].sharp.size
}
