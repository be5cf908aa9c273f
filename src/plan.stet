// Where every item goes. Items and drawers are named by their positions in the job.
import ./job { Job, Quantity }
import ./stencil { Stencil }

pub data Plan { pockets: List<Pocket>, left_over: List<LeftOver> }

// It goes through the top `layers` layers. `shape` is measured from the drawer's back left corner.
pub data Pocket { item: Size, drawer: Size, layers: Size, shape: Stencil }

pub data LeftOver { item: Size, count: Quantity, reason: Reason }

pub table Reason | explanation: Str {
  too_thick      | "thicker than every drawer's foam"
  too_large      | "too large for any drawer that's deep enough"
  no_room        | "no room left"
}

// Each copy of each item has one pocket or is left over, and none is both.
pub spec fn Plan.accounts_for_every_item(self, job: Job) -> Bool {
  every index, item in job.items {
    @pockets.count(pocket => pocket.item == index) + count_left_over(@left_over, index)
      == item.quantity
  }
}

pub spec fn count_left_over(left_over: [LeftOver], item: Int) -> Int {
  left_over.sum(left => if left.item == item { left.count } else { 0 })
}

pub spec fn Pocket.has_fewest_layers(self, job: Job) -> Bool {
  @item < job.items.size
    and @drawer < job.drawers.size
    and job.drawers[@drawer].is_fewest(@layers, job.items[@item].thickness)
}
