// Turns and nests the items. Each copy that has no kept pocket goes in the first drawer that's deep
// enough and has room.
import parallel
import ./audit
import ./fitting { Fittings, stencils_for }
import ./job { Job, Quantity }
import ./liner { Liner, Sweep }
import ./placing
import ./plan { Kept, LeftOver, Plan, Pocket, Reason }
import ./room { Room }
import ./stencil { Stencil }
import ./strategy { Strategy }

// Returns the plan of the first strategy that leaves the fewest items over, topped up with any of
// those that fit on a slant.
pub fn nest(job: Job, kept: Kept = Kept {}) -> Plan {
  proved require kept.is_sound_for(job)
  claim result.accounts_for_every_item(job)
  claim every pocket in result.pockets { pocket.has_fewest_layers(job) }
  claim result.adds_to(kept) and plan.are_numbered(result.pockets, result.last_number)
  claim plan.gives_true_reasons(result.left_over, job, stencils_for(job))
  claim result.passes_no_empty_drawer(job, stencils_for(job))
  claim plan.keep_walls(result.pockets, job.margins.wall)
  claim every pocket in result.pockets { pocket.keeps_wall_from_edge(job) }
  claim every pocket in result.pockets { pocket.has_clearance(job.margins) }
  claim every pocket in result.pockets { pocket.has_room_for_finger(job.margins) }
  claim plan.keep_fingers_clear(result.pockets, job.margins.finger)
  claim every pocket in result.pockets { pocket.has_every_sharp_edge(job) }
  claim audit.is_safe_to_cut(job, result.pockets)
  claim audit.are_safe_to_slide_in(result.pockets, job.margins)

  strategies = strategy.by_preference()
  var fittings = Fittings(job)
  var best = attempt(kept, strategies[0], edit fittings)
  if best.left_over.any(left => left.reason is :no_room) {
    var winner = 0
    rivals = parallel.map(strategies[1..], how => rival_plan(kept, how, fittings))
    for index, rival in rivals {
      if rival.pockets.size > best.pockets.size {
        best = rival
        winner = index + 1
      }
    }

    if strategies[winner].topped_up() is some(how) { best = attempt(kept, how, edit fittings) }
  }

  if not audit.is_safe_to_cut(job, best.pockets) { panic("the nesting broke a wall or a gap") }
  if not audit.are_safe_to_slide_in(best.pockets, job.margins) {
    panic("an item can slide too far")
  }

  best
}

// Rivals are made side by side, so each adds to its own copy of the fittings.
fn rival_plan(kept: Kept, how: Strategy, take fittings: Fittings) -> Plan {
  proved require kept.is_sound_for(fittings.job)
  claim is_finished(result, fittings.job, kept, fittings.usual)

  attempt(kept, how, edit fittings)
}

spec fn is_finished(found: Plan, job: Job, kept: Kept, stencils: [List<Stencil>]) -> Bool {
  found.accounts_for_every_item(job)
    and (every pocket in found.pockets { pocket.has_fewest_layers(job) })
    and found.adds_to(kept)
    and plan.are_numbered(found.pockets, found.last_number)
    and plan.gives_true_reasons(found.left_over, job, stencils)
    and found.passes_no_empty_drawer(job, stencils)
}

fn attempt(kept: Kept, how: Strategy, edit fittings: Fittings) -> Plan {
  proved require kept.is_sound_for(fittings.job)
  claim is_finished(result, fittings.job, kept, fittings.usual)

  job = fittings.job
  stencils = fittings.usual
  var liners = liners_for(job, kept, how.sweep), waiting = without_pockets(job, kept)
  var added = List<Pocket>()
  batches = how.batches(job, stencils)
  for done, batch in batches {
    // Each copy is either in a pocket or still waiting.
    invariant is_sound_so_far(job, kept, added, waiting)

    // Each liner is its drawer's size, and is uncut until that drawer has a pocket.
    invariant are_liners_for(job, liners, kept.pockets + added, how.sweep)
    invariant none_is_past_a_free_drawer(job, stencils, kept.pockets + added)
    invariant every earlier in batches[..done] {
      has_used_free_drawers(
        earlier.item,
        job.drawers.size,
        job,
        stencils,
        kept.pockets + added,
        waiting,
      )
    }

    item = batch.item
    if waiting[item] == 0 { continue }
    poses = placing.every_pose(batch.in_lie(stencils[item]), batch.step, how.sweep)
    for drawer in 0..job.drawers.size {
      invariant is_sound_so_far(job, kept, added, waiting)
      invariant are_liners_for(job, liners, kept.pockets + added, how.sweep)
      invariant none_is_past_a_free_drawer(job, stencils, kept.pockets + added)
      invariant every earlier in batches[..done] {
        has_used_free_drawers(
          earlier.item,
          job.drawers.size,
          job,
          stencils,
          kept.pockets + added,
          waiting,
        )
      }

      invariant has_used_free_drawers(item, drawer, job, stencils, kept.pockets + added, waiting)

      layers = job.drawers[drawer].layers_for(job.items[item].thickness) else continue
      shapes = placing.fill(edit liners[drawer], edit fittings, batch, poses, waiting[item])
      added.append(shapes.map(shape => Pocket {
        number: 0,
        item,
        drawer,
        layers,
        shape,
        status: :new,
      }))

      waiting[item] -= shapes.size
    }
  }

  spec as_placed = kept.pockets + added
  added.sort_by(pocket => (pocket.drawer, pocket.item))
  for index, edit pocket in added { pocket.number = kept.last_number + index + 1 }

  // Sorting and numbering the pockets empties no drawer.
  prove every was in as_placed {
    any pocket in kept.pockets + added { pocket.drawer == was.drawer }
  }

  // So none of them has passed a free one.
  prove none_is_past_a_free_drawer(job, stencils, kept.pockets + added)
  Plan {
    pockets: kept.pockets + added,
    left_over: list_left_over(waiting, edit fittings),
    last_number: kept.last_number + added.size,
  }
}

// A plugged pocket takes up its foam, and keeps fingers and blades away, just as the others do.
fn liners_for(job: Job, kept: Kept, sweep: Sweep) -> List<Liner> {
  claim are_liners_for(job, result, kept.pockets, sweep)

  var liners = job.drawers.map(drawer => Liner.new(drawer, job.margins, sweep))
  for pocket in kept.pockets { liners[pocket.drawer].reserve(pocket.shape) }

  liners
}

// Returns how many copies of each item have no kept pocket.
fn without_pockets(job: Job, kept: Kept) -> List<Quantity> {
  claim is_sound_so_far(job, kept, [], result)

  List.filled_by(job.items.size, item => {
    Quantity(job.items[item].quantity - kept.pockets.count(pocket => pocket.holds(item)))
  })
}

spec fn is_sound_so_far(job: Job, kept: Kept, added: [Pocket], waiting: [Quantity]) -> Bool {
  waiting.size == job.items.size
    and (every pocket in added { pocket.status is :new and pocket.has_fewest_layers(job) })
    and every index, item in job.items {
      kept.pockets.count(pocket => pocket.holds(index))
          + added.count(pocket => pocket.holds(index))
          + waiting[index]
        == item.quantity
    }
}

spec fn are_liners_for(job: Job, liners: [Liner], pockets: [Pocket], sweep: Sweep) -> Bool {
  liners.size == job.drawers.size and every drawer, liner in liners {
    liner.sweep == sweep
      and liner.inside() == Room(job.drawers[drawer], job.margins.wall)
      and (liner.is_uncut() or any pocket in pockets { pocket.drawer == drawer })
  }
}

spec fn none_is_past_a_free_drawer(job: Job, stencils: [List<Stencil>], pockets: [Pocket]) -> Bool {
  every pocket in pockets {
    every drawer in 0..pocket.drawer {
      pocket.status is not :new or not plan.is_free_for(pocket.item, drawer, job, stencils, pockets)
    }
  }
}

// No copy of the item is waiting while one of the first `drawers` is free for it.
spec fn has_used_free_drawers(
  item: Int,
  drawers: Int,
  job: Job,
  stencils: [List<Stencil>],
  pockets: [Pocket],
  waiting: [Quantity],
) -> Bool {
  every drawer in 0..drawers {
    if plan.is_free_for(item, drawer, job, stencils, pockets) {
      item < waiting.size and waiting[item] == 0
    }
  }
}

fn list_left_over(waiting: [Quantity], edit fittings: Fittings) -> List<LeftOver> {
  claim every item, count in waiting { plan.count_left_over(result, item) == count }
  claim plan.gives_true_reasons(result, fittings.job, fittings.usual)

  var left_over = List<LeftOver>()
  for item, count in waiting {
    invariant every other in 0..waiting.size {
      plan.count_left_over(left_over, other) == if other < item { waiting[other] } else { 0 }
    }

    if count == 0 { continue }
    reason = why_left_over(item, edit fittings)
    left_over.push(LeftOver { item, count, reason })
  }

  left_over
}

fn why_left_over(item: Int, edit fittings: Fittings) -> Reason {
  claim result.is_true_of(fittings.job.items[item], fittings.usual[item], fittings.job)

  job = fittings.job
  var reason = Reason.too_thick
  for drawer in job.drawers {
    invariant reason is not :no_room

    if drawer.layers_for(job.items[item].thickness) is none { continue }
    shapes = fittings.for_room(item, Room(drawer, job.margins.wall))
    if not shapes.is_empty() { return :no_room }
    reason = :too_large
  }

  reason
}
