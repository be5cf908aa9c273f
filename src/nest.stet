// Turns and nests the items. Each goes in the first drawer that's deep enough and has room.
import parallel
import ./audit
import ./geometry { Bounds }
import ./job { Item, Job, Quantity }
import ./liner { Footprint, Liner, Sweep }
import ./plan { LeftOver, Plan, Pocket, Reason }
import ./stencil { Stencil }
import ./strategy { Strategy }

// Returns the plan of the first strategy that leaves the fewest items over.
pub fn nest(job: Job) -> Plan {
  claim result.accounts_for_every_item(job)
  claim every pocket in result.pockets { pocket.has_fewest_layers(job) }
  claim result.is_in_order()
  claim plan.keep_walls(result.pockets, job.margins.wall)
  claim every pocket in result.pockets { pocket.keeps_wall_from_edge(job) }
  claim every pocket in result.pockets { pocket.has_clearance(job.margins) }
  claim every pocket in result.pockets { pocket.has_room_for_finger(job.margins) }
  claim audit.is_safe_to_cut(job, result)

  stencils = parallel.map(job.items, item => stencil.for_item(item, job.margins))
  strategies = strategy.by_preference()
  var best = attempt(job, stencils, strategies[0])
  if best.left_over.any(left => left.reason is :no_room) {
    for rival in parallel.map(strategies[1..], how => attempt(job, stencils, how)) {
      if rival.pockets.size > best.pockets.size { best = rival }
    }
  }

  if not audit.is_safe_to_cut(job, best) { panic("the nesting broke a wall or a clearance") }
  best
}

// `stencils` has the choice of notches for each of the job's items.
fn attempt(job: Job, stencils: [List<Stencil>], how: Strategy) -> Plan {
  claim result.accounts_for_every_item(job)
  claim every pocket in result.pockets { pocket.has_fewest_layers(job) }
  claim result.is_in_order()

  var liners = job.drawers.map(drawer => Liner.new(drawer, job.margins.wall, how.sweep))
  var pockets = List<Pocket>(), waiting = job.items.map(item => item.quantity)
  for item in how.order.arrange(job, stencils) {
    invariant is_sound_so_far(job, pockets, waiting)

    poses = turn(stencils[item], how.step, how.sweep, _ => true)
    for drawer in 0..job.drawers.size {
      layers = job.drawers[drawer].layers_for(job.items[item].thickness) else continue
      for shape in fill(edit liners[drawer], stencils[item], poses, waiting[item]) {
        pockets.push(Pocket { item, drawer, layers, shape })
        waiting[item] -= 1
      }
    }
  }

  pockets.sort_by(pocket => (pocket.drawer, pocket.item))
  Plan { pockets, left_over: list_left_over(job, stencils, waiting) }
}

spec fn is_sound_so_far(job: Job, pockets: [Pocket], waiting: [Quantity]) -> Bool {
  waiting.size == job.items.size
    and (every pocket in pockets { pocket.has_fewest_layers(job) })
    and every index, item in job.items {
      pockets.count(pocket => pocket.item == index) + waiting[index] == item.quantity
    }
}

// One way to lay an item down.
data Pose { stencil: Stencil, bounds: Bounds, footprint: Footprint }

// Returns the poses that fit, at each multiple of `step` degrees.
fn turn(stencils: [Stencil], step: Int, sweep: Sweep, fits: fn(Bounds) -> Bool) -> List<Pose> {
  var poses = List<Pose>()
  for degrees in 0..360 by step {
    for upright in stencils {
      turned = upright.turned(degrees)
      bounds = turned.cut.bounds()
      if not fits(bounds) { continue }
      poses.push(Pose { footprint: sweep.footprint(turned.cut), bounds, stencil: turned })
    }
  }

  poses
}

// Places as many copies of one item as fit, up to `wanted`. An item that's too long for the liner
// in all its usual poses may still fit on a slant.
fn fill(edit liner: Liner, stencils: [Stencil], usual: [Pose], wanted: Int) -> List<Stencil> {
  if wanted == 0 { return [] }
  if usual.any(pose => liner.could_hold(pose.bounds)) { return place(edit liner, usual, wanted) }
  slanted = turn(stencils, 1, liner.sweep, bounds => liner.could_hold(bounds))
  place(edit liner, slanted, wanted)
}

fn place(edit liner: Liner, poses: [Pose], wanted: Int) -> List<Stencil> {
  var placed = List<Stencil>(), next_bands = List.filled(poses.size, 0)
  while placed.size < wanted {
    shape = best_fit(liner, poses, edit next_bands) else break
    liner.reserve(shape.cut)
    placed.push(shape)
  }

  placed
}

// Chooses the pose that reaches least far into the liner. A tie goes to the one nearest the side.
fn best_fit(liner: Liner, poses: [Pose], edit next_bands: [Int]) -> Stencil? {
  var best: Stencil? = none, to_beat = (Int.max_value(), 0)
  for index, pose in poses {
    spot = liner.find_spot(pose.footprint, edit next_bands[index], to_beat.0) else continue
    if (spot.reach, spot.across) < to_beat {
      to_beat = (spot.reach, spot.across)
      best = pose.stencil.map(point => point.plus(spot.offset))
    }
  }

  best
}

fn list_left_over(job: Job, stencils: [List<Stencil>], waiting: [Quantity]) -> List<LeftOver> {
  claim every item, count in waiting { plan.count_left_over(result, item) == count }

  var left_over = List<LeftOver>()
  for item, count in waiting {
    invariant every other in 0..waiting.size {
      plan.count_left_over(left_over, other) == if other < item { waiting[other] } else { 0 }
    }

    if count == 0 { continue }
    reason = why_left_over(job, job.items[item], stencils[item])
    left_over.push(LeftOver { item, count, reason })
  }

  left_over
}

fn why_left_over(job: Job, item: Item, stencils: [Stencil]) -> Reason {
  var reason = Reason.too_thick
  for drawer in job.drawers {
    if drawer.layers_for(item.thickness) is none { continue }
    empty = Liner.new(drawer, job.margins.wall, :from_back)
    for degrees in 0..180 {
      if stencils.any(shape => empty.could_hold(shape.cut.turned(degrees).bounds())) {
        return :no_room
      }
    }

    reason = :too_large
  }

  reason
}
