// Numbers the pockets, and lists what goes where. Numbers run on from one drawer to the next.
import ./geometry { mm }
import ./job { Job }
import ./plan { Plan, Pocket }

// The pockets for one kind of item in one drawer, which are numbered up from `first_number`.
pub data Entry { first_number: Int, pockets: List<Pocket> } where pockets.size > 0

pub fn entries(plan: Plan, drawer: Size) -> List<Entry> {
  var found = List<Entry>(), first_number = 1
  for pockets in plan.pockets.chunks_by(pocket => (pocket.drawer, pocket.item)) {
    if pockets[0].drawer == drawer { found.push(Entry { first_number, pockets: copy pockets }) }
    first_number += pockets.size
  }

  found
}

pub fn Entry.numbers(self) -> Text {
  last = @first_number + @pockets.size - 1
  if last == @first_number { "{last}" } else { "{@first_number}-{last}" }
}

pub fn Entry.contents(self, job: Job) -> Text {
  "{@pockets.size} × {job.items[@pockets[0].item].name}"
}

pub fn Entry.depth(self, job: Job) -> Text {
  pocket = @pockets[0]
  depth = job.drawers[pocket.drawer].layers[..pocket.layers].sum()
  "{pocket.layers.with_noun("layer", "layers")}, {mm(depth)} mm"
}

pub fn title(job: Job, drawer: Size) -> Text { "Drawer {drawer + 1}: {job.drawers[drawer].name}" }

pub fn summary(job: Job, plan: Plan, drawer_index: Size) -> Text {
  drawer = job.drawers[drawer_index]
  count = plan.pockets.count(pocket => pocket.drawer == drawer_index)
  "{count.with_noun("item", "items")} in {mm(drawer.width)} × {mm(drawer.length)} mm"
}

pub fn left_over_lines(job: Job, plan: Plan) -> List<Text> {
  plan.left_over.map(
    left => "{left.count} × {job.items[left.item].name}: {left.reason.explanation}"
  )
}

pub fn report(job: Job, plan: Plan) -> Text {
  var text = ""
  for drawer in 0..job.drawers.size {
    text.add("{title(job, drawer)} ({summary(job, plan, drawer)})\n")
    for entry in entries(plan, drawer) {
      text.add("{entry.numbers().pad_start(7)}  {entry.contents(job)} ({entry.depth(job)})\n")
    }
  }

  text.add(if plan.left_over.is_empty() { "Nothing is left over.\n" } else { "Left over:\n" })
  for line in left_over_lines(job, plan) { text.add("  {line}\n") }
  text
}
