// Finds places for the copies that have no kept pocket, by one strategy. Each goes in the first
// drawer that's deep enough and has room.
import ./fitting { Fittings }
import ./job { Job, Quantity }
import ./liner { Liner, Sweep }
import ./placing { Pose }
import ./plan { Kept }
import ./room { Room }
import ./stencil { Stencil }
import ./strategy { Batch, Strategy }

// A new pocket, which can't be numbered until all of them are known.
pub data Placement { item: Size, drawer: Size, layers: Size, shape: Stencil }

// `liners` has one for each drawer, and `waiting` a count of copies for each item.
pub type Layout {
  pub readonly fittings: Fittings,
  pub readonly kept: read Kept,
  pub readonly placed: List<Placement>,
  pub readonly waiting: List<Quantity>,
  sweep: Sweep,
  liners: List<Liner>,
}
  // Each copy is either in a pocket or still waiting.
  claim @waiting.size == @fittings.job.items.size and every index, item in @fittings.job.items {
    @kept.pockets.count(pocket => pocket.holds(index))
        + @placed.count(place => place.item == index)
        + @waiting[index]
      == item.quantity
  }

  claim every place in @placed { place.has_fewest_layers(@fittings.job) }

  // Each liner is its drawer's size, and is uncut until that drawer has a pocket.
  claim @liners.size == @fittings.job.drawers.size and every drawer, liner in @liners {
    liner.sweep == @sweep
      and liner.inside() == Room(@fittings.job.drawers[drawer], @fittings.job.margins.wall)
      and (liner.is_uncut() or not is_unused(drawer, @kept, @placed))
  }

  // No copy has gone past a drawer that's free for it.
  claim every place in @placed {
    every drawer in 0..place.drawer {
      not is_free_for(place.item, drawer, @fittings, @kept, @placed)
    }
  }

pub spec fn Placement.has_fewest_layers(self, job: Job) -> Bool {
  @item < job.items.size
    and @drawer < job.drawers.size
    and job.drawers[@drawer].is_fewest(@layers, job.items[@item].thickness)
}

spec fn is_unused(drawer: Int, kept: Kept, placed: [Placement]) -> Bool {
  (every pocket in kept.pockets { pocket.drawer != drawer })
    and every place in placed { place.drawer != drawer }
}

// Whether the drawer suits the item, and has no pockets yet.
spec fn is_free_for(
  item: Int,
  drawer: Int,
  fittings: Fittings,
  kept: Kept,
  placed: [Placement],
) -> Bool {
  plan.is_free_for(item, drawer, fittings.job, fittings.usual, kept.pockets)
    and every place in placed { place.drawer != drawer }
}

// No copy of the item is waiting while one of the first `drawers` is free for it.
pub spec fn Layout.has_used_free_drawers(self, item: Int, drawers: Int) -> Bool {
  every drawer in 0..drawers {
    if is_free_for(item, drawer, @fittings, @kept, @placed) { @waiting[item] == 0 }
  }
}

// It has only gained pockets since then.
spec fn Layout.goes_on_from(self, earlier: Layout) -> Bool {
  @fittings.job == earlier.fittings.job
    and @fittings.usual == earlier.fittings.usual
    and @kept == earlier.kept
    and @placed.size >= earlier.placed.size
    and @placed[..earlier.placed.size] == earlier.placed
    and @waiting.size == earlier.waiting.size
    and every item, count in @waiting { count <= earlier.waiting[item] }
}

pub fn lay_out(take fittings: Fittings, kept: Kept, how: Strategy) -> Layout {
  claim result.fittings.job == fittings.job and result.fittings.usual == fittings.usual
  claim result.kept == kept
  claim every item in 0..fittings.job.items.size {
    result.has_used_free_drawers(item, fittings.job.drawers.size)
  }

  batches = how.batches(fittings.job, fittings.usual)
  var layout = Layout(fittings, kept, how.sweep)
  for done, batch in batches {
    invariant every earlier in batches[..done] {
      layout.has_used_free_drawers(earlier.item, layout.liners.size)
    }

    layout.place(batch)
  }

  layout
}

// A plugged pocket takes up its foam, and keeps fingers and blades away, just as the others do.
fn Layout.new(take fittings: Fittings, kept: Kept, sweep: Sweep) -> Layout {
  job = fittings.job
  var liners = job.drawers.map(drawer => Liner.new(drawer, job.margins, sweep))
  for pocket in kept.pockets { liners[pocket.drawer].reserve(pocket.shape) }

  waiting = List.filled_by(job.items.size, item => {
    Quantity(job.items[item].quantity - kept.pockets.count(pocket => pocket.holds(item)))
  })

  Layout { fittings, kept, placed: [], waiting, sweep, liners }
}

fn Layout.place(edit self, batch: Batch) {
  claim @goes_on_from(old self)
  claim @has_used_free_drawers(batch.item, @liners.size)

  if @waiting[batch.item] == 0 { return }
  poses = placing.every_pose(batch.in_lie(@fittings.usual[batch.item]), batch.step, @sweep)
  for drawer in 0..@liners.size { @place_in(drawer, batch, poses) }
}

fn Layout.place_in(edit self, drawer: Size, batch: Batch, poses: [Pose]) {
  proved require placing.are_measured(poses, @sweep)
  proved require @has_used_free_drawers(batch.item, drawer)
  claim @goes_on_from(old self)
  claim @has_used_free_drawers(batch.item, drawer + 1)

  item = batch.item
  job = @fittings.job
  layers = job.drawers[drawer].layers_for(job.items[item].thickness) else return
  shapes = placing.fill(edit @liners[drawer], edit @fittings, batch, poses, @waiting[item])
  @placed.append(shapes.map(shape => Placement { item, drawer, layers, shape }))
  @waiting[item] -= shapes.size
}
