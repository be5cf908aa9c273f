// Measures a finished plan. The nesting works with approximate shapes, and this doesn't trust it.
import ./gaps
import ./job { Drawer, Job, Margins }
import ./plan { Plan, Pocket }
import ./stencil { Stencil }

pub fn is_safe_to_cut(job: Job, plan: Plan) -> Bool {
  wall = job.margins.wall
  plan.pockets.all(pocket => holds_item_and_finger(pocket.shape, job.margins))
    and plan.pockets.all(pocket => keeps_edge_wall(pocket.shape, job.drawers[pocket.drawer], wall))
    and keep_walls_between(plan.pockets, wall)
}

fn holds_item_and_finger(shape: Stencil, margins: Margins) -> Bool {
  gaps.find_crossing(shape.cut) is none
    and gaps.surrounds(shape.cut, shape.outline, margins.clearance + 1)
    and gaps.encloses(shape.cut, shape.notch)
    and not gaps.encloses(shape.outline, shape.notch)
    and gaps.is_boundary_clear(shape.cut, shape.notch, margins.finger / 2)
    and gaps.is_boundary_clear(shape.outline, shape.notch, margins.finger / 2)
}

fn keeps_edge_wall(shape: Stencil, drawer: Drawer, wall: Int) -> Bool {
  shape.cut.corners.all(corner => {
    wall <= corner.x <= drawer.width - wall and wall <= corner.y <= drawer.length - wall
  })
}

fn keep_walls_between(pockets: [Pocket], wall: gaps.Gap) -> Bool {
  bounds = pockets.map(pocket => pocket.shape.cut.bounds())
  for i, pocket in pockets {
    for j in 0..i {
      if gaps.are_bounds_apart(bounds[i], bounds[j], wall) { continue }
      other = pockets[j]
      if pocket.drawer != other.drawer { continue }
      if not gaps.are_apart(pocket.shape.cut, other.shape.cut, wall) { return false }
    }
  }

  true
}
