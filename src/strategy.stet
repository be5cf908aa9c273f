// The ways to go about a nesting. Each is greedy, and none is best for every job.
import ./job { Job }
import ./liner { Sweep }
import ./stencil { Stencil }

// Items are turned by multiples of `step` degrees.
pub data Strategy { order: Order, sweep: Sweep, step: Int }

// Going by thickness keeps thin items from filling the only drawer that a thick one could use.
pub type Order = largest_first | longest_first | thickest_first

// Those that keep items square to the drawer come first, since tidy rows are quicker to check.
pub fn by_preference() -> List<Strategy> {
  var strategies = List<Strategy>()
  for step in [90, 15] {
    for order in Order.all {
      for sweep in Sweep.all { strategies.push(Strategy { order, sweep, step }) }
    }
  }

  strategies
}

// Returns the positions of the job's items, in the order to place them.
pub fn Order.arrange(self, job: Job, stencils: [List<Stencil>]) -> List<Int> {
  claim every item in 0..job.items.size { result.has(item) }

  ranks = List.filled_by(job.items.size, item => {
    cut = stencils[item][0].cut
    measure = match self {
      :largest_first => cut.area()
      :longest_first => max(cut.bounds().width(), cut.bounds().height())
      :thickest_first => job.items[item].thickness
    }

    (-measure, -cut.area())
  })

  List.filled_by(ranks.size, item => item).sorted_by(item => ranks[item])
}
