// Has the stencils for each of a job's items, and remembers how it goes in each size of room.
// That's slow to work out for one that nearly fills the room, and every strategy asks again.
import parallel
import ./job { Job }
import ./moved_notch
import ./notching
import ./room { Room }
import ./stencil { Stencil, can_turn_to_fit }

// A copy shares the `usual` stencils, and adds to its own `answers`. Those go by item and room, and
// one that's just the usual stencils is kept as none.
pub type Fittings {
  pub readonly job: read Job,
  pub readonly usual: Frozen<List<List<Stencil>>>,
  answers: Map<(Int, Room), List<Stencil>?>,
}
  claim @usual.size == @job.items.size
  claim every (item, room), answer in @answers {
    0 <= item < @usual.size
      and if answer is some(moved) {
        are_right(moved, @job, item, @usual[item], room)
      } else {
        are_right(@usual[item], @job, item, @usual[item], room)
      }
  }

spec fn are_right(shapes: [Stencil], job: Job, item: Int, usual: [Stencil], room: Room) -> Bool {
  0 <= item < job.items.size
    and (if can_turn_to_fit(usual, room) { shapes == usual })
    and shapes.is_empty() != moved_notch.can_fit(job.items[item], job.margins, usual, room)
    and (shapes.is_empty() or can_turn_to_fit(shapes, room))
}

pub fn Fittings.new(job: Job) -> Fittings {
  claim result.job == job and result.usual == stencils_for(job)

  Fittings { job, usual: Frozen.of(stencils_for(job)), answers: Map() }
}

// Returns the choice of notches and lies for each of the job's items.
pub fn stencils_for(job: Job) -> List<List<Stencil>> {
  parallel.map(job.items, item => notching.usual_stencils(item, job.margins))
}

pub spec fn Fittings.can_fit(self, item: Int, room: Room) -> Bool {
  0 <= item < min(@job.items.size, @usual.size)
    and moved_notch.can_fit(@job.items[item], @job.margins, @usual[item], room)
}

// Returns what `moved_notch.stencils_for_room` does.
pub fn Fittings.for_room(edit self, item: Int, room: Room) -> List<Stencil> {
  claim are_right(result, @job, item, @usual[item], room)

  if @answers.get((item, room)) is some(answer) {
    return if answer is some(moved) { copy moved } else { copy @usual[item] }
  }

  shapes = moved_notch.stencils_for_room(@job.items[item], @job.margins, @usual[item], room)
  @answers[(item, room)] = if shapes == @usual[item] { none } else { shapes }
  shapes
}
