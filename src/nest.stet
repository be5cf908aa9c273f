// Makes the plan for a job. It lays the items out by each strategy, and audits the best.
import parallel
import ./audit
import ./fitting { Fittings, stencils_for }
import ./job { Job, Quantity }
import ./layout { Placement }
import ./plan { Kept, LeftOver, Plan, Pocket, Reason }
import ./room { Room }
import ./stencil { Stencil }
import ./strategy { Strategy }

// Returns the plan of the first strategy that leaves the fewest items over, topped up with any of
// those that fit on a slant.
pub fn nest(job: Job, kept: Kept = Kept {}) -> Plan {
  proved require kept.is_sound_for(job)
  claim result.accounts_for_every_item(job)
  claim every pocket in result.pockets { pocket.has_fewest_layers(job) }
  claim result.adds_to(kept) and plan.are_numbered(result.pockets, result.last_number)
  claim plan.gives_true_reasons(result.left_over, job, stencils_for(job))
  claim result.passes_no_empty_drawer(job, stencils_for(job))
  claim plan.keep_walls(result.pockets, job.margins.wall)
  claim every pocket in result.pockets { pocket.keeps_wall_from_edge(job) }
  claim every pocket in result.pockets { pocket.has_clearance(job.margins) }
  claim every pocket in result.pockets { pocket.has_room_for_finger(job.margins) }
  claim plan.keep_fingers_clear(result.pockets, job.margins.finger)
  claim every pocket in result.pockets { pocket.has_every_sharp_edge(job) }
  claim audit.is_safe_to_cut(job, result.pockets)
  claim audit.are_safe_to_slide_in(result.pockets, job.margins)

  strategies = strategy.by_preference()
  first = attempt(Fittings(job), kept, strategies[0])
  var best = first.plan
  if best.left_over.any(left => left.reason is :no_room) {
    var winner = 0
    rivals = parallel.map(strategies[1..], how => attempt(first.fittings, kept, how).plan)
    for index, rival in rivals {
      if rival.pockets.size > best.pockets.size {
        best = rival
        winner = index + 1
      }
    }

    if strategies[winner].topped_up() is some(how) {
      best = attempt(first.fittings, kept, how).plan
    }
  }

  if not audit.is_safe_to_cut(job, best.pockets) { panic("the nesting broke a wall or a gap") }
  if not audit.are_safe_to_slide_in(best.pockets, job.margins) {
    panic("an item can slide too far")
  }

  best
}

spec fn is_finished(found: Plan, job: Job, kept: Kept, stencils: [List<Stencil>]) -> Bool {
  found.accounts_for_every_item(job)
    and (every pocket in found.pockets { pocket.has_fewest_layers(job) })
    and found.adds_to(kept)
    and plan.are_numbered(found.pockets, found.last_number)
    and plan.gives_true_reasons(found.left_over, job, stencils)
    and found.passes_no_empty_drawer(job, stencils)
}

// `fittings` has what was worked out on the way, for later attempts to start from.
data Attempt { plan: Plan, fittings: Fittings }

fn attempt(take fittings: Fittings, kept: Kept, how: Strategy) -> Attempt {
  proved require kept.is_sound_for(fittings.job)
  claim result.fittings.job == fittings.job and result.fittings.usual == fittings.usual
  claim is_finished(result.plan, fittings.job, kept, fittings.usual)

  laid = layout.lay_out(fittings, kept, how)
  var known = laid.fittings
  found = Plan {
    pockets: kept.pockets + numbered(laid.placed, kept.last_number),
    left_over: list_left_over(laid.waiting, edit known),
    last_number: kept.last_number + laid.placed.size,
  }

  Attempt { plan: found, fittings: known }
}

// The numbers go on from the last one, by drawer and then by item.
fn numbered(placed: [Placement], last_number: Int) -> List<Pocket> {
  claim result.size == placed.size and plan.are_in_order(result)
  claim every i, pocket in result {
    pocket.status is :new and pocket.number == last_number + i + 1
  }

  claim every item: Int {
    result.count(pocket => pocket.holds(item)) == placed.count(place => place.item == item)
  }

  claim every place in placed {
    any pocket in result { pocket.drawer == place.drawer }
  }

  claim every pocket in result {
    any place in placed {
      place.item == pocket.item and place.drawer == pocket.drawer and place.layers == pocket.layers
    }
  }

  in_order = placed.sorted_by(place => (place.drawer, place.item))
  var pockets = List<Pocket>()
  for done, place in in_order {
    invariant every item: Int {
      pockets.count(pocket => pocket.holds(item))
        == in_order[..done].count(other => other.item == item)
    }

    Placement { item, drawer, layers, shape } = place
    pockets.push(Pocket {
      number: last_number + done + 1,
      item,
      drawer,
      layers,
      shape,
      status: :new,
    })
  }

  pockets
}

fn list_left_over(waiting: [Quantity], edit fittings: Fittings) -> List<LeftOver> {
  claim every item, count in waiting { plan.count_left_over(result, item) == count }
  claim plan.gives_true_reasons(result, fittings.job, fittings.usual)

  var left_over = List<LeftOver>()
  for item, count in waiting {
    invariant every other in 0..waiting.size {
      plan.count_left_over(left_over, other) == if other < item { waiting[other] } else { 0 }
    }

    if count == 0 { continue }
    reason = why_left_over(item, edit fittings)
    left_over.push(LeftOver { item, count, reason })
  }

  left_over
}

fn why_left_over(item: Int, edit fittings: Fittings) -> Reason {
  require 0 <= item < fittings.job.items.size
  claim result.is_true_of(fittings.job.items[item], fittings.usual[item], fittings.job)

  job = fittings.job
  var reason = Reason.too_thick
  for drawer in job.drawers {
    invariant reason is not :no_room

    if drawer.layers_for(job.items[item].thickness) is none { continue }
    shapes = fittings.for_room(item, Room(drawer, job.margins.wall))
    if not shapes.is_empty() { return :no_room }
    reason = :too_large
  }

  reason
}
