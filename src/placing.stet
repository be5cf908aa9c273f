// Turns an item every way that its batch allows, and places its copies in one liner.
import ./fitting { Fittings }
import ./liner { Footprint, Liner, Sweep }
import ./room { Room }
import ./stencil { Stencil }
import ./strategy { Batch }

// One way to lay an item down.
pub data Pose { stencil: Stencil, footprint: Footprint }

fn Pose.new(take shape: Stencil, sweep: Sweep) -> Pose {
  Pose { footprint: sweep.footprint(shape), stencil: shape }
}

pub spec fn are_measured(poses: [Pose], sweep: Sweep) -> Bool {
  every pose in poses {
    pose.footprint.cut == pose.stencil.cut
      and pose.footprint.has_size_of(pose.stencil.cut.bounds(), sweep)
  }
}

// Returns the poses at each multiple of `step` degrees.
pub fn every_pose(stencils: [Stencil], step: Int, sweep: Sweep) -> List<Pose> {
  claim are_measured(result, sweep)

  var poses = List<Pose>()
  for degrees in 0..360 by step {
    for upright in stencils { poses.push(Pose(upright.turned(degrees), sweep)) }
  }

  poses
}

// Returns just those that fit the room. The others aren't measured, since that's slow.
fn poses_within(room: Room, stencils: [Stencil], step: Int, sweep: Sweep) -> List<Pose> {
  claim are_measured(result, sweep)
  claim every pose in result { room.has_place_for(pose.stencil.cut) }
  claim if step == 1 and result.is_empty() { not stencil.can_turn_to_fit(stencils, room) }

  var poses = List<Pose>()
  for degrees in 0..360 by step {
    invariant if step == 1 and poses.is_empty() {
      every tried in 0..degrees {
        every upright in stencils { not room.has_place_for(upright.turned(tried).cut) }
      }
    }

    for upright in stencils {
      turned = upright.turned(degrees)
      if room.find_offset(turned.cut) is not none { poses.push(Pose(turned, sweep)) }
    }
  }

  poses
}

// Places as many copies of one item as fit, up to `wanted`. An item that's too long for the liner
// in all its usual poses may still fit on a slant, or else with its notch moved.
pub fn fill(
  edit liner: Liner,
  edit fittings: Fittings,
  batch: Batch,
  usual: [Pose],
  wanted: Int,
) -> List<Stencil> {
  proved require are_measured(usual, liner.sweep)
  claim liner.is_same_foam(old liner)
  claim if result.is_empty() { identical(liner, old liner) }
  claim if wanted > 0 and (old liner).is_uncut() and fittings.can_fit(batch.item, liner.inside()) {
    result.size > 0
  }

  if wanted == 0 { return [] }
  if usual.any(pose => liner.could_hold(pose.stencil.cut)) {
    return place(edit liner, usual, wanted)
  }

  shapes = fittings.for_room(batch.item, liner.inside())
  stepped = poses_within(liner.inside(), batch.in_lie(shapes), batch.step, liner.sweep)
  prove stepped.is_empty() or liner.inside().has_place_for(stepped[0].stencil.cut)
  if not stepped.is_empty() { return place(edit liner, stepped, wanted) }
  slanted = poses_within(liner.inside(), shapes, 1, liner.sweep)
  prove slanted.is_empty() or liner.inside().has_place_for(slanted[0].stencil.cut)
  place(edit liner, slanted, wanted)
}

pub fn place(edit liner: Liner, poses: [Pose], wanted: Int) -> List<Stencil> {
  proved require are_measured(poses, liner.sweep)
  claim liner.is_same_foam(old liner)
  claim if result.is_empty() { identical(liner, old liner) }
  claim if wanted > 0
      and (old liner).is_uncut()
      and any pose in poses { (old liner).inside().has_place_for(pose.stencil.cut) } {
    result.size > 0
  }

  var placed = List<Stencil>(), next_bands = List.filled(poses.size, 0)
  while placed.size < wanted {
    invariant if placed.is_empty() {
      identical(liner, old liner) and every band in next_bands { band == 0 }
    }

    shape = best_fit(liner, poses, edit next_bands) else break
    liner.reserve(shape)
    placed.push(shape)
  }

  placed
}

// Chooses the pose that reaches least far into the liner. A tie goes to the one nearest the side.
fn best_fit(liner: Liner, poses: [Pose], edit next_bands: [Int]) -> Stencil? {
  proved require are_measured(poses, liner.sweep)
  claim if liner.is_uncut()
      and (every band in old next_bands { band == 0 })
      and any pose in poses { liner.inside().has_place_for(pose.stencil.cut) } {
    result is not none
  }

  var best: Stencil? = none, to_beat = (Int.max_value(), 0)
  for index, pose in poses {
    invariant best is not none or to_beat == (Int.max_value(), 0)

    spot = liner.find_spot(pose.footprint, edit next_bands[index], to_beat.0) else continue
    if (spot.reach, spot.across) < to_beat {
      to_beat = (spot.reach, spot.across)
      best = pose.stencil.map(point => point.plus(spot.offset))
    }
  }

  best
}
