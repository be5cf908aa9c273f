// Measures a finished plan. The nesting works with approximate shapes, and this doesn't trust it.
import parallel
import ./allowances { audit_sharp_spare, audit_spare, max_drift }
import ./gaps
import ./geometry { Point, Polygon, Segment }
import ./job { Drawer, Item, Job, Length, Margins }
import ./plan { Pocket, keep_fingers_clear, keep_walls }
import ./room { Room }
import ./sharp
import ./sliding
import ./stencil { Stencil }
import ./thin_foam

pub fn is_safe_to_cut(job: Job, pockets: [Pocket]) -> Bool {
  claim if result { keep_walls(pockets, job.margins.wall) }
  claim if result {
    every pocket in pockets { pocket.keeps_wall_from_edge(job) }
  }

  claim if result {
    every pocket in pockets {
      pocket.has_clearance(job.margins) and pocket.has_room_for_finger(job.margins)
    }
  }

  claim if result { keep_fingers_clear(pockets, job.margins.finger) }
  claim if result {
    every pocket in pockets { pocket.has_every_sharp_edge(job) }
  }

  parallel.map(pockets, pocket => is_sound(pocket, job)).all(passed => passed)
    and keep_walls_between(pockets, job.margins.wall)
    and are_notches_clear(pockets, job.margins.finger)
}

// A pocket that's already cut stays as it is, even if its item can slide too far.
pub fn are_safe_to_slide_in(pockets: [Pocket], margins: Margins) -> Bool {
  parallel
    .map(pockets, pocket => {
      pocket.status is not :new or sliding.is_safe(pocket.shape, margins, audit_spare)
    })
    .all(passed => passed)
}

fn is_sound(pocket: Pocket, job: Job) -> Bool {
  claim if result {
    pocket.keeps_wall_from_edge(job) and pocket.has_every_sharp_edge(job)
  }

  claim if result {
    pocket.has_clearance(job.margins) and pocket.has_room_for_finger(job.margins)
  }

  is_made_for(pocket.shape, job.items[pocket.item])
    and holds_item_and_finger(pocket, job.margins)
    and keeps_edge_wall(pocket.shape, job.drawers[pocket.drawer], job.margins.wall)
    and thin_foam.is_absent(pocket.shape.cut, job.margins.wall)
}

// The sharp edges have to have turned and moved along with the outline.
fn is_made_for(shape: Stencil, item: Item) -> Bool {
  shape.sharp.size == item.sharp.size
    and is_turned_copy(corners(shape.outline, shape.sharp), corners(item.outline, item.sharp))
}

fn corners(shape: Polygon, edges: [Segment]) -> List<Point> {
  shape.corners + edges.map(edge => edge.from) + edges.map(edge => edge.to)
}

// Whether `placed` is `given`, turned and moved, but not stretched or mirrored. Each corner is
// measured along and across the line from the first corner to the one that's furthest from it.
fn is_turned_copy(placed: [Point], given: [Point]) -> Bool {
  if placed.size != given.size { return false }
  spokes = given.map(corner => corner.minus(given[0]))
  furthest = spokes.find_max_by(spoke => spoke.dot(spoke)) else panic("there's a corner")
  (axis, placed_axis) = (spokes[furthest], placed[furthest].minus(placed[0]))
  for index, spoke in spokes {
    placed_spoke = placed[index].minus(placed[0])
    along = i128(placed_axis.dot(placed_spoke) - axis.dot(spoke))
    across = i128(placed_axis.cross(placed_spoke) - axis.cross(spoke))
    if along * along + across * across > i128(axis.dot(axis)) * max_drift * max_drift {
      return false
    }
  }

  true
}

// The real item needs the clearance too, though the outline has drifted from it.
fn holds_item_and_finger(pocket: Pocket, margins: Margins) -> Bool {
  claim if result { pocket.has_clearance(margins) } by {
    gaps.keeps_smaller_gap(
      pocket.shape.cut,
      pocket.shape.outline,
      margins.clearance + audit_spare,
      margins.clearance,
    )
  }

  claim if result { pocket.has_room_for_finger(margins) }

  (shape, radius) = (pocket.shape, margins.finger.ceil_div(2))
  gaps.find_crossing(shape.cut) is none
    and gaps.surrounds(shape.cut, shape.outline, margins.clearance + audit_spare)
    and gaps.encloses(shape.cut, shape.notch)
    and not gaps.encloses(shape.outline, shape.notch)
    and gaps.is_boundary_clear(shape.cut, shape.notch, radius)
    and gaps.is_boundary_clear(shape.outline, shape.notch, radius)
}

fn keeps_edge_wall(shape: Stencil, drawer: Drawer, wall: Length) -> Bool {
  claim if result {
    every corner in shape.cut.corners { plan.is_clear_of_edge(corner, drawer, wall) }
  }

  inside = Room(drawer, wall)
  shape.cut.corners.all(corner => inside.holds(corner.minus(Point(wall, wall))))
}

// The real edges need the gap too. They have drifted as the outline has, and their curves have been
// straightened.
fn are_notches_clear(pockets: [Pocket], finger: Length) -> Bool {
  claim if result { keep_fingers_clear(pockets, finger) }

  gap = finger.ceil_div(2) + sharp.finger_gap
  pockets.all(pocket => {
    pocket.shape.sharp.is_empty() or pockets.all(other => {
      pocket.drawer != other.drawer
        or gaps.are_edges_clear(pocket.shape.sharp, other.shape.notch, gap, audit_sharp_spare)
    })
  })
}

fn keep_walls_between(pockets: [Pocket], wall: gaps.Gap) -> Bool {
  claim if result { keep_walls(pockets, wall) }

  bounds = pockets.map(pocket => pocket.shape.cut.bounds())
  for i, pocket in pockets {
    for j in 0..i {
      if gaps.are_bounds_apart(bounds[i], bounds[j], wall) {
        proof gaps.apart_by_bounds(
          pocket.shape.cut,
          pockets[j].shape.cut,
          bounds[i],
          bounds[j],
          wall,
        )
        continue
      }

      other = pockets[j]
      if pocket.drawer != other.drawer { continue }
      if not gaps.are_apart(pocket.shape.cut, other.shape.cut, wall) { return false }
    }
  }

  true
}
