// Matches a job, by name, with the record of liners that are already cut.
import ./geometry { mm }
import ./job { Drawer, Item, Job, Margins, have_distinct_names }
import ./plan { Kept, Pocket, are_numbered }
import ./record { Record }

// An item that the job no longer names still has its plugged pockets. So `job` lists it after the
// others, with a quantity of 0.
pub data Kit { job: Job, kept: Kept }

pub data Mismatch { reason: Text }

pub fn carry_over(job: Job, earlier: Record) -> Kit {
  proved require job.has_distinct_names() and earlier.job.has_distinct_names()
  proved require are_numbered(earlier.pockets, earlier.last_number)
  proved require every pocket in earlier.pockets { pocket.has_fewest_layers(earlier.job) }
  claim if succeeds { result.is_for(job) and result.kept.is_sound_for(result.job) }
  claim if succeeds { result.job.has_distinct_names() }
  claim if succeeds { result.keeps_every_pocket_of(earlier) }
  claim if succeeds { plugs_just_the_spares(result.kept.pockets, result.job) }
  claim if succeeds { wastes_no_pocket(result.kept.pockets, result.job) }
  claim if succeeds { job.margins == earlier.job.margins }
  claim if succeeds {
    every index, drawer in job.drawers {
      result.kept.drawers.has(index) == any was in earlier.job.drawers { was.name == drawer.name }
    }
  }

  check_margins(job.margins, earlier.job.margins)
  check_drawers(job, earlier.job)

  staying = earlier.pockets.filter(pocket => {
    find_drawer(job, earlier.job.drawers[pocket.drawer].name) is not none
  })

  whole = Job { ..job, items: job.items + retired_items(job, earlier.job, staying) }
  Kit {
    job: whole,
    kept: Kept {
      is_from_record: true,
      pockets: hand_out(staying, earlier.job, whole),
      last_number: earlier.last_number,
      drawers: earlier.job.drawers.filter_map(was => find_drawer(job, was.name)),
      dropped: earlier.job.drawers
        .map(was => was.name)
        .filter(name => find_drawer(job, name) is none),
    },
  }
}

pub spec fn Kit.is_for(self, given: Job) -> Bool {
  @job.margins == given.margins
    and @job.drawers == given.drawers
    and @job.items.size >= given.items.size
    and @job.items[..given.items.size] == given.items
    and every item in @job.items[given.items.size..] { item.quantity == 0 }
}

// It has just the pockets of the drawers that are still named, and their numbers go on from the
// record's.
pub spec fn Kit.keeps_every_pocket_of(self, earlier: Record) -> Bool {
  @kept.last_number == earlier.last_number
    and are_same_pockets(
      @kept.pockets,
      @job,
      earlier.pockets.filter(pocket => {
        earlier.job.drawers.get(pocket.drawer) is some(was)
          and any drawer in @job.drawers { drawer.name == was.name }
      }),
      earlier.job,
    )
}

spec fn are_same_pockets(now: [Pocket], job: Job, before: [Pocket], old_job: Job) -> Bool {
  now.size == before.size
    and every i in 0..now.size { is_same_pocket(now[i], job, before[i], old_job) }
}

spec fn is_same_pocket(now: Pocket, job: Job, was: Pocket, old_job: Job) -> Bool {
  now.number == was.number
    and now.shape == was.shape
    and now.layers == was.layers
    and now.drawer < job.drawers.size
    and was.drawer < old_job.drawers.size
    and job.drawers[now.drawer] == old_job.drawers[was.drawer]
    and now.item < job.items.size
    and was.item < old_job.items.size
    and is_same_item(job.items[now.item], old_job.items[was.item])
}

spec fn is_same_item(now: Item, was: Item) -> Bool { now == Item { ..was, quantity: now.quantity } }

// An item's copies take its first pockets, and the rest are plugged.
pub spec fn plugs_just_the_spares(pockets: [Pocket], job: Job) -> Bool {
  every i, pocket in pockets {
    pocket.item < job.items.size
      and (pocket.status is :plugged)
        == (pockets[..i].count(other => other.item == pocket.item)
          >= job.items[pocket.item].quantity)
  }
}

// No copy of an item is without a pocket while one of its own is plugged, and no pocket is left
// open that would look like a missing item.
pub spec fn wastes_no_pocket(pockets: [Pocket], job: Job) -> Bool {
  every index, item in job.items {
    pockets.count(pocket => pocket.holds(index))
      == min(item.quantity, pockets.count(pocket => pocket.item == index))
  }
}

fn find_drawer(job: Job, name: Str) -> Size? {
  job.drawers.find_where(drawer => drawer.name == name)
}

fn find_item(job: Job, name: Str) -> Size? { job.items.find_where(item => item.name == name) }

fn retired_items(job: Job, old_job: Job, staying: [Pocket]) -> List<Item> {
  proved require have_distinct_names(old_job.items)
  claim every item in result { item.quantity == 0 }
  claim have_distinct_names(result)
  claim every item in result {
    every named in job.items { named.name != item.name }
  }

  var retired = List<Item>()
  for index, was in old_job.items {
    invariant every item in retired {
      any done in old_job.items[..index] { done.name == item.name }
    }

    if find_item(job, was.name) is none and staying.any(pocket => pocket.item == index) {
      retired.push(Item { ..was, quantity: 0 })
    }
  }

  retired
}

// Gives each pocket to a copy of its item, or else plugs it.
fn hand_out(staying: [Pocket], old_job: Job, job: Job) -> List<Pocket> {
  proved require have_same_drawers(job, old_job)
  claim if succeeds { are_same_pockets(result, job, staying, old_job) }
  claim if succeeds {
    plugs_just_the_spares(result, job) and wastes_no_pocket(result, job)
  }

  claim if succeeds {
    every pocket in result { pocket.status is not :new }
  }

  var pockets = List<Pocket>()
  for done, pocket in staying {
    invariant are_same_pockets(pockets, job, staying[..done], old_job)
    invariant plugs_just_the_spares(pockets, job) and wastes_no_pocket(pockets, job)

    (old_drawer, old_item) = (old_job.drawers[pocket.drawer], old_job.items[pocket.item])
    drawer = find_drawer(job, old_drawer.name) else panic("its drawer is staying")
    item = find_item(job, old_item.name) else panic("its item is named or retired")
    check_item(job.items[item], old_item)
    is_needed = pockets.count(other => other.item == item) < job.items[item].quantity
    pockets.push(Pocket {
      ..pocket,
      item,
      drawer,
      status: if is_needed { :kept } else { :plugged },
    })
  }

  pockets
}

fn check_margins(now: Margins, was: Margins) {
  claim succeeds == (now == was)

  if now == was { return }
  (field, length) = if now.clearance != was.clearance {
    ("clearance", was.clearance)
  } else if now.wall != was.wall {
    ("wall", was.wall)
  } else {
    ("finger", was.finger)
  }

  fail Mismatch { reason: "the {field} has changed from the {mm(length)} mm that was cut" }
}

fn check_drawers(job: Job, old_job: Job) {
  claim if succeeds { have_same_drawers(job, old_job) }

  for was in old_job.drawers {
    for now in job.drawers {
      if now.name == was.name { check_drawer(now, was) }
    }
  }
}

spec fn have_same_drawers(job: Job, old_job: Job) -> Bool {
  every was in old_job.drawers {
    every now in job.drawers { now.name != was.name or now == was }
  }
}

fn check_drawer(now: Drawer, was: Drawer) {
  claim if now.name == was.name { succeeds == (now == was) }

  if (now.width, now.length, now.corner) != (was.width, was.length, was.corner) {
    fail Mismatch { reason: "{now.name}: the size has changed since its liner was cut" }
  }

  if now.layers != was.layers {
    fail Mismatch { reason: "{now.name}: the layers have changed since its liner was cut" }
  }
}

fn check_item(now: Item, was: Item) {
  claim if now.name == was.name { succeeds == is_same_item(now, was) }

  if now.outline != was.outline { fail item_changed(now, "outline") }
  if now.thickness != was.thickness { fail item_changed(now, "thickness") }
  if now.balance != was.balance { fail item_changed(now, "balance point") }
  if now.sharp != was.sharp { fail item_changed(now, "sharp edge") }
}

fn item_changed(item: Item, what: Str) -> Mismatch {
  advice = "so it needs a new name"
  Mismatch { reason: "{item.name}: the {what} has changed since its pocket was cut, {advice}" }
}
