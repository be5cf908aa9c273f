// The ways to go about a nesting. Each is greedy, and none is best for every job.
import ./job { Job }
import ./liner { Sweep }
import ./squaring { Lie }
import ./stencil { Stencil }

const square_step = 90
const fine_step = 15

// There's a round for each of `steps`, which turns items by multiples of that many degrees.
pub data Strategy { order: Order, sweep: Sweep, lie: Lie, steps: List<Int> } where steps.size > 0

// One item's part in a round: its copies that are still waiting, and how they may be turned.
pub data Batch { item: Int, lie: Lie, step: Int }

pub fn Batch.in_lie(self, stencils: [Stencil]) -> List<Stencil> {
  stencils.filter(shape => shape.lie == @lie)
}

// Going by thickness keeps thin items from filling the only drawer that a thick one could use.
pub type Order = largest_first | longest_first | thickest_first

// Those that keep items square to the drawer come first, since tidy rows are quicker to check.
pub fn by_preference() -> List<Strategy> {
  var strategies = List<Strategy>()
  for (lie, step) in [(Lie.tidy, square_step), (:tidy, fine_step), (:tightest, square_step)] {
    for order in Order.all {
      for sweep in Sweep.all {
        strategies.push(Strategy { order, sweep, lie, steps: [step] })
      }
    }
  }

  strategies
}

// Returns a strategy that makes the same pockets, and then tries what's left on a slant, unless
// this one has tried that already.
pub fn Strategy.topped_up(self) -> Strategy? {
  if @steps.has(fine_step) { return none }
  Strategy { ..self, steps: @steps + [fine_step] }
}

pub fn Strategy.batches(self, job: Job, stencils: [List<Stencil>]) -> List<Batch> {
  claim every item in 0..job.items.size {
    any batch in result { batch.item == item }
  }

  order = @order.arrange(job, stencils)
  @steps.flat_map(step => order.map(item => Batch { item, lie: @lie, step }))
}

// Returns the positions of the job's items, in the order to place them.
fn Order.arrange(self, job: Job, stencils: [List<Stencil>]) -> List<Int> {
  claim every item in 0..job.items.size { result.has(item) }

  ranks = List.filled_by(job.items.size, item => {
    // An item that's only listed for its plugged pockets may have no safe place, and so no stencil.
    shape = stencils[item].first() else return (0, 0)
    cut = shape.cut
    measure = match self {
      :largest_first => cut.area()
      :longest_first => max(cut.bounds().width(), cut.bounds().height())
      :thickest_first => job.items[item].thickness
    }

    (-measure, -cut.area())
  })

  List.filled_by(ranks.size, item => item).sorted_by(item => ranks[item])
}
