// Remembers how each item goes in each size of room. That's slow to work out for one that nearly
// fills the room, and every strategy asks again.
import ./job { Item, Job, Margins }
import ./moved_notch { can_fit }
import ./room { Room }
import ./stencil { Stencil, can_turn_to_fit }

// One item's answers so far. Those that are just its usual stencils are kept as none.
pub type Fitting {
  pub readonly item: read Item,
  pub readonly margins: Margins,
  pub readonly usual: [Stencil],
  answers: Map<Room, List<Stencil>?>,
}
  claim every room, answer in @answers {
    if answer is some(moved) {
      are_right(moved, @item, @margins, @usual, room)
    } else {
      are_right(@usual, @item, @margins, @usual, room)
    }
  }

spec fn are_right(
  shapes: [Stencil],
  item: Item,
  margins: Margins,
  usual: [Stencil],
  room: Room,
) -> Bool {
  (if can_turn_to_fit(usual, room) { shapes == usual })
    and shapes.is_empty() != can_fit(item, margins, usual, room)
    and (shapes.is_empty() or can_turn_to_fit(shapes, room))
}

// `stencils` has the usual ones for each of the job's items.
pub fn for_job(job: Job, stencils: [List<Stencil>]) -> List<Fitting> {
  claim are_for(result, job, stencils)

  List.filled_by(job.items.size, index => {
    Fitting { item: job.items[index], margins: job.margins, usual: stencils[index], answers: Map() }
  })
}

pub spec fn are_for(fittings: [Fitting], job: Job, stencils: [List<Stencil>]) -> Bool {
  fittings.size == job.items.size and every index, fitting in fittings {
    index < stencils.size
      and fitting.item == job.items[index]
      and fitting.margins == job.margins
      and fitting.usual == stencils[index]
  }
}

pub spec fn Fitting.is_for_same_item(self, other: Fitting) -> Bool {
  @item == other.item and @margins == other.margins and @usual == other.usual
}

// Returns what `moved_notch.stencils_for_room` does.
pub fn Fitting.for_room(edit self, room: Room) -> List<Stencil> {
  claim @is_for_same_item(old self)
  claim are_right(result, @item, @margins, @usual, room)

  if @answers.get(room) is some(answer) {
    return if answer is some(moved) { copy moved } else { copy @usual }
  }

  shapes = moved_notch.stencils_for_room(@item, @margins, @usual, room)
  @answers[room] = if shapes == @usual { none } else { shapes }
  shapes
}
