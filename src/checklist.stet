// Lists what goes where.
import ./geometry { mm }
import ./job { Job }
import ./plan { Kept, Plan, Pocket, Status, are_numbered }

// A run of consecutive numbers in one drawer, all for one kind of item and with one ending.
pub data Entry { pockets: List<Pocket>, ending: Ending } where pockets.size > 0

pub table Ending | text: Str {
  plain          | ""
  plugged        | ": plugged"
  new            | ": new"
}

table ending_for(status: Status, marks_new: Bool) -> Ending {
  :plugged | _    => :plugged
  :new     | true => :new
  _        | _    => :plain
}

pub fn entries(plan: Plan, drawer: Size, marks_new: Bool) -> List<Entry> {
  claim every entry in result { entry.is_one_run(marks_new) }
  claim every i in 1..result.size {
    not result[i - 1].goes_on_to(result[i].pockets[0], marks_new)
  }

  claim result.flat_map(entry => entry.pockets)
    == plan.pockets.filter(pocket => pocket.drawer == drawer)

  var found = List<Entry>()
  for index, pocket in plan.pockets {
    invariant every entry in found { entry.is_one_run(marks_new) }
    invariant every i in 1..found.size {
      not found[i - 1].goes_on_to(found[i].pockets[0], marks_new)
    }

    invariant found.flat_map(entry => entry.pockets)
      == plan.pockets[..index].filter(pocket => pocket.drawer == drawer)

    if pocket.drawer != drawer { continue }
    ending = ending_for(pocket.status, marks_new)
    if edit found.last() is some(entry)
        and entry.pockets[0].item == pocket.item
        and entry.ending == ending
        and entry.last_number() + 1 == pocket.number {
      entry.pockets.push(pocket)
    } else {
      found.push(Entry { pockets: [pocket], ending })
    }
  }

  found
}

spec fn Entry.is_one_run(self, marks_new: Bool) -> Bool {
  every i, pocket in @pockets {
    pocket.number == @pockets[0].number + i
      and pocket.item == @pockets[0].item
      and ending_for(pocket.status, marks_new) == @ending
  }
}

spec fn Entry.goes_on_to(self, next: Pocket, marks_new: Bool) -> Bool {
  next.number == @pockets[0].number + @pockets.size
    and next.item == @pockets[0].item
    and ending_for(next.status, marks_new) == @ending
}

fn Entry.last_number(self) -> Int { @pockets[@pockets.size - 1].number }

pub fn Entry.numbers(self) -> Text {
  first = @pockets[0].number
  if @pockets.size == 1 { "{first}" } else { "{first}-{@last_number()}" }
}

pub fn Entry.contents(self, job: Job) -> Text {
  "{@pockets.size} × {job.items[@pockets[0].item].name}"
}

pub fn Entry.depth(self, job: Job) -> Text {
  pocket = @pockets[0]
  depth = job.drawers[pocket.drawer].layers[..pocket.layers].sum()
  "{pocket.layers.with_noun("layer", "layers")}, {mm(depth)} mm"
}

pub fn title(job: Job, drawer: Size) -> Text { "Drawer {drawer + 1}: {job.drawers[drawer].name}" }

pub fn summary(job: Job, plan: Plan, drawer_index: Size) -> Text {
  drawer = job.drawers[drawer_index]
  count =
    plan.pockets.count(pocket => pocket.drawer == drawer_index and pocket.status is not :plugged)
  corners = if drawer.corner == 0 { "" } else { ", {mm(drawer.corner)} mm corners" }
  "{count.with_noun("item", "items")} in {mm(drawer.width)} × {mm(drawer.length)} mm{corners}"
}

pub fn left_over_lines(job: Job, plan: Plan) -> List<Text> {
  plan.left_over.map(
    left => "{left.count} × {job.items[left.item].name}: {left.reason.explanation}"
  )
}

pub fn report(job: Job, kept: Kept, plan: Plan) -> Text {
  proved require are_numbered(plan.pockets, plan.last_number)

  var text = ""
  for drawer in 0..job.drawers.size {
    text.add("{title(job, drawer)} ({summary(job, plan, drawer)})\n")
    for entry in entries(plan, drawer, marks_new: kept.is_from_record) {
      text.add("{entry.numbers().pad_start(7)}  {entry.contents(job)} ({entry.depth(job)})")
      text.add("{entry.ending.text}\n")
    }
  }

  for name in kept.dropped { text.add("Dropped: {name}\n") }
  text.add(if plan.left_over.is_empty() { "Nothing is left over.\n" } else { "Left over:\n" })
  for line in left_over_lines(job, plan) { text.add("  {line}\n") }
  text
}
