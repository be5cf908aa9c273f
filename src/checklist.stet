// Numbers the pockets, and lists what goes where. Numbers run on from one drawer to the next.
import ./geometry { mm }
import ./job { Job }
import ./plan { Plan, Pocket }

// The pockets for one kind of item in one drawer, which are numbered up from `first_number`.
pub data Entry { first_number: Int, pockets: List<Pocket> } where pockets.size > 0

// A pocket's number is its position in the plan, from 1, so no two pockets share one.
pub fn entries(plan: Plan, drawer: Size) -> List<Entry> {
  proved require plan.is_in_order()
  claim every entry in result { entry.lists_one_item(plan.pockets, drawer) }
  claim every i in 1..result.size { result[i].follows(result[i - 1]) }
  claim result.flat_map(entry => entry.pockets)
    == plan.pockets.filter(pocket => pocket.drawer == drawer)

  var found = List<Entry>()
  for index, pocket in plan.pockets {
    invariant every entry in found { entry.lists_one_item(plan.pockets[..index], drawer) }
    invariant every i in 1..found.size { found[i].follows(found[i - 1]) }
    invariant found.flat_map(entry => entry.pockets)
      == plan.pockets[..index].filter(pocket => pocket.drawer == drawer)

    if pocket.drawer != drawer { continue }
    if edit found.last() is some(entry) and entry.pockets[0].item == pocket.item {
      entry.pockets.push(pocket)
    } else {
      found.push(Entry { first_number: index + 1, pockets: [pocket] })
    }
  }

  found
}

// Its numbers are those of all the pockets for one item in this drawer, and of no others.
spec fn Entry.lists_one_item(self, all: [Pocket], drawer: Int) -> Bool {
  (start, end) = (@first_number - 1, @first_number - 1 + @pockets.size)
  0 <= start and end <= all.size and @pockets == all[start..end] and every index, pocket in all {
    (start <= index < end) == (pocket.drawer == drawer and pocket.item == @pockets[0].item)
  }
}

spec fn Entry.follows(self, before: Entry) -> Bool {
  @first_number == before.first_number + before.pockets.size
    and @pockets[0].item > before.pockets[0].item
}

pub fn Entry.numbers(self) -> Text {
  last = @first_number + @pockets.size - 1
  if last == @first_number { "{last}" } else { "{@first_number}-{last}" }
}

pub fn Entry.contents(self, job: Job) -> Text {
  "{@pockets.size} × {job.items[@pockets[0].item].name}"
}

pub fn Entry.depth(self, job: Job) -> Text {
  pocket = @pockets[0]
  depth = job.drawers[pocket.drawer].layers[..pocket.layers].sum()
  "{pocket.layers.with_noun("layer", "layers")}, {mm(depth)} mm"
}

pub fn title(job: Job, drawer: Size) -> Text { "Drawer {drawer + 1}: {job.drawers[drawer].name}" }

pub fn summary(job: Job, plan: Plan, drawer_index: Size) -> Text {
  drawer = job.drawers[drawer_index]
  count = plan.pockets.count(pocket => pocket.drawer == drawer_index)
  "{count.with_noun("item", "items")} in {mm(drawer.width)} × {mm(drawer.length)} mm"
}

pub fn left_over_lines(job: Job, plan: Plan) -> List<Text> {
  plan.left_over.map(
    left => "{left.count} × {job.items[left.item].name}: {left.reason.explanation}"
  )
}

pub fn report(job: Job, plan: Plan) -> Text {
  proved require plan.is_in_order()

  var text = ""
  for drawer in 0..job.drawers.size {
    text.add("{title(job, drawer)} ({summary(job, plan, drawer)})\n")
    for entry in entries(plan, drawer) {
      text.add("{entry.numbers().pad_start(7)}  {entry.contents(job)} ({entry.depth(job)})\n")
    }
  }

  text.add(if plan.left_over.is_empty() { "Nothing is left over.\n" } else { "Left over:\n" })
  for line in left_over_lines(job, plan) { text.add("  {line}\n") }
  text
}
