// Turns and nests the items. Each goes in the first drawer that's deep enough and has room.
import parallel
import ./audit
import ./job { Item, Job, Quantity }
import ./liner { Footprint, Liner, Spot }
import ./plan { LeftOver, Plan, Pocket, Reason }
import ./stencil { Stencil }
import ./strategy { Strategy }

// Returns the plan of the first strategy that leaves the fewest items over.
pub fn nest(job: Job) -> Plan {
  claim result.accounts_for_every_item(job)
  claim every pocket in result.pockets { pocket.has_fewest_layers(job) }
  claim audit.is_safe_to_cut(job, result)

  stencils = parallel.map(job.items, item => stencil.for_item(item, job.margins))
  strategies = strategy.by_preference()
  var best = attempt(job, stencils, strategies[0])
  for next in strategies[1..] {
    if not best.left_over.any(left => left.reason is :no_room) { break }
    rival = attempt(job, stencils, next)
    if rival.pockets.size > best.pockets.size { best = rival }
  }

  if not audit.is_safe_to_cut(job, best) { panic("the nesting broke a wall or a clearance") }
  best
}

// `stencils` has the choice of notches for each of the job's items.
fn attempt(job: Job, stencils: [List<Stencil>], how: Strategy) -> Plan {
  claim result.accounts_for_every_item(job)
  claim every pocket in result.pockets { pocket.has_fewest_layers(job) }

  var liners = job.drawers.map(drawer => Liner.new(drawer, job.margins.wall, how.sweep))
  var pockets = List<Pocket>(), waiting = job.items.map(item => item.quantity)
  for item in how.order.arrange(job, stencils) {
    invariant adds_up(job, pockets, waiting)

    for drawer in 0..job.drawers.size {
      invariant adds_up(job, pockets, waiting)

      layers = job.drawers[drawer].layers_for(job.items[item].thickness) else continue
      for shape in fill(edit liners[drawer], stencils[item], how.step, waiting[item]) {
        invariant adds_up(job, pockets, waiting)

        pockets.push(Pocket { item, drawer, layers, shape })
        waiting[item] -= 1
      }
    }
  }

  pockets.sort_by(pocket => (pocket.drawer, pocket.item))
  Plan { pockets, left_over: list_left_over(job, stencils, waiting) }
}

spec fn adds_up(job: Job, pockets: [Pocket], waiting: [Quantity]) -> Bool {
  waiting.size == job.items.size and every index, item in job.items {
    pockets.count(pocket => pocket.item == index) + waiting[index] == item.quantity
  }
}

// One way to lay an item down.
data Pose { stencil: Stencil, footprint: Footprint }

// Places as many copies of one item as fit, up to `wanted`.
fn fill(edit liner: Liner, stencils: [Stencil], step: Int, wanted: Int) -> List<Stencil> {
  var placed = List<Stencil>()
  if wanted == 0 { return placed }

  var poses = turns_that_fit(liner, stencils, step)
    .map(turned => Pose { stencil: turned, footprint: liner.footprint(turned.cut) })
  while placed.size < wanted {
    shape = best_fit(liner, edit poses) else break
    liner.reserve(shape.cut)
    placed.push(shape)
  }

  placed
}

// Chooses the pose that reaches least far into the liner. A tie goes to the one nearest the side.
fn best_fit(liner: Liner, edit poses: [Pose]) -> Stencil? {
  var best: Stencil? = none, to_beat = (Int.max_value(), 0)
  for edit pose in poses {
    Spot { offset, reach, across } = liner.find_spot(edit pose.footprint, to_beat.0) else continue
    if (reach, across) < to_beat {
      to_beat = (reach, across)
      best = pose.stencil.map(point => point.plus(offset))
    }
  }

  best
}

// Turns by multiples of `step` degrees. If the item only fits on a slant, every degree is tried.
fn turns_that_fit(liner: Liner, stencils: [Stencil], step: Int) -> List<Stencil> {
  var fitting = List<Stencil>()
  for degrees in 0..360 by step {
    for upright in stencils {
      turned = upright.turned(degrees)
      if liner.could_hold(turned.cut) { fitting.push(turned) }
    }
  }

  if fitting.is_empty() and step > 1 { turns_that_fit(liner, stencils, 1) } else { fitting }
}

fn list_left_over(job: Job, stencils: [List<Stencil>], waiting: [Quantity]) -> List<LeftOver> {
  claim every item, count in waiting { plan.count_left_over(result, item) == count }

  var left_over = List<LeftOver>()
  for item, count in waiting {
    invariant every other in 0..waiting.size {
      plan.count_left_over(left_over, other) == if other < item { waiting[other] } else { 0 }
    }

    if count == 0 { continue }
    reason = why_left_over(job, job.items[item], stencils[item])
    left_over.push(LeftOver { item, count, reason })
  }

  left_over
}

fn why_left_over(job: Job, item: Item, stencils: [Stencil]) -> Reason {
  var reason = Reason.too_thick
  for drawer in job.drawers {
    if drawer.layers_for(item.thickness) is none { continue }
    empty = Liner.new(drawer, job.margins.wall, :from_back)
    if not turns_that_fit(empty, stencils, 90).is_empty() { return :no_room }
    reason = :too_large
  }

  reason
}
