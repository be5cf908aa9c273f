import ./plan { Status }
import ./samples { drawer, sample_job, sample_plan }
import ./shapes { at, line, rectangle }

// Knives have pockets 1 and 2 in the first drawer. Scoops have 3 there, and 4 in the second.
fn earlier() -> Record {
  Record { job: sample_job(), pockets: sample_plan().pockets, last_number: 6 }
}

fn after(change: fn(edit Job)) -> Kit {
  var job = sample_job()
  change(edit job)
  carry_over(job, earlier())
}

fn Kit.places(self) -> List<(Int, Int, Int, Status)> {
  @kept.pockets.map(pocket => (pocket.number, Int(pocket.drawer), Int(pocket.item), pocket.status))
}

fn refusal(change: fn(edit Job)) -> Text {
  _ = after(change) catch e { return e.reason }
  "accepted"
}

test "drawers and items are matched in any order, and the lowest numbers are taken first" {
  found = after(job => {
    job.items[1].quantity = 1
    job.drawers.reverse()
    job.items.reverse()
  })

  expect found.places()
    == [(1, 1, 1, :kept), (2, 1, 1, :kept), (3, 1, 0, :kept), (4, 0, 0, :plugged)]
  expect found.kept.pockets.map(p => p.shape) == earlier().pockets.map(p => p.shape)
  expect found.kept.dropped == [] and found.kept.last_number == 6
}

test "an item that's no longer named is remembered while it has a pocket" {
  found = after(job => job.items = [job.items[1]])
  expect found.job.items == [sample_job().items[1], Item { ..sample_job().items[0], quantity: 0 }]
  expect found.places()[..2] == [(1, 0, 1, :plugged), (2, 0, 1, :plugged)]

  without_drawer = after(job => job = Job { ..job, drawers: [job.drawers[1]], items: [] })
  expect without_drawer.job.items.map(item => item.name) == ["Scoop <8>"]
}

test "a dropped drawer's pockets go with it, and an item that had just those may change" {
  found = after(job => {
    job.drawers[0] = drawer(50, 50)
    job.items[0].thickness = 1
  })

  expect found.places() == [(4, 1, 1, :kept)]
  expect found.kept.drawers == [1] and found.kept.dropped == ["Knives & forks"]
}

test "a change to the margins or to a kept drawer is refused" {
  expect refusal(job => job.margins.clearance += 1)
    == "the clearance has changed from the 1 mm that was cut"
  expect refusal(job => job.margins.wall -= 1) == "the wall has changed from the 6 mm that was cut"
  expect refusal(job => job.margins.finger -= 1).starts_with("the finger has changed")
  expect refusal(job => job.drawers[1].width += 1).starts_with("Side: the size has changed")
  expect refusal(job => job.drawers[1].length += 1).starts_with("Side: the size has changed")
  expect refusal(job => job.drawers[1].corner = 1).starts_with("Side: the size has changed")
  expect refusal(job => job.drawers[1].layers.push(1))
    == "Side: the layers have changed since its liner was cut"
}

test "a change to an item is refused, even if all its pockets are plugged" {
  knife = Item { ..sample_job().items[0], quantity: each(0, 2) }
  (changed, what) = each(
    (Item { ..knife, outline: rectangle(2, 2, 48, 19) }, "outline"),
    (Item { ..knife, thickness: 9999 }, "thickness"),
    (Item { ..knife, balance: at(20, 11) }, "balance point"),
    (Item { ..knife, sharp: [line(2, 2, 48, 2)] }, "sharp edge"),
  )
  expect refusal(job => job.items[0] = changed)
    == "Knife: the {what} has changed since its pocket was cut, so it needs a new name"
  expect refusal(job => job.items[0] = Item { ..changed, name: "knife" }) == "accepted"
}
