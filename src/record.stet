// What a run's sheets cut, saved with them so that a later run can keep those liners. Lengths are
// in micrometres.
import json { Json }
import ./audit
import ./geometry { Point, Polygon, Segment, millimetre }
import ./job { Item, Job, max_corner }
import ./job_file
import ./notching
import ./plan { Plan, Pocket, are_numbered, keep_fingers_clear, keep_walls }

pub data Record { job: Job, pockets: List<Pocket>, last_number: Int }
pub Record is Json { is_saved = true }

pub data BadRecord { reason: Text }

// Two of its drawers or items share a name. It's sound otherwise, so its `items` still say how a
// job's paths were read.
pub data Ambiguous { reason: Text, items: List<Item> }

// No run writes anything near these. They keep a damaged record from overflowing an Int.
const max_reach = 100_000 * millimetre
const max_number = 1 << 56

pub fn write(job: Job, plan: Plan) -> Text {
  proved require job.has_distinct_names()
  claim json.spells(result, Record { job, pockets: plan.pockets, last_number: plan.last_number })

  json.encode(Record { job, pockets: plan.pockets, last_number: plan.last_number })
}

// Anyone can edit the file, so its pockets are measured as a new plan's are.
pub fn read(source: [u8]) -> Record {
  claim every written: Record {
    if succeeds and json.spells(source, written) { result == written }
  }

  claim if succeeds { result.job.has_distinct_names() }
  claim if succeeds { are_numbered(result.pockets, result.last_number) }
  claim if succeeds {
    every pocket in result.pockets { pocket.has_fewest_layers(result.job) }
  }

  claim if succeeds {
    keep_walls(result.pockets, result.job.margins.wall)
      and keep_fingers_clear(result.pockets, result.job.margins.finger)
  }

  saved = json.decode_saved<Record>(source) catch e { fail BadRecord { reason: "{e}" } }
  saved.check_job()
  saved.check_pockets()
  saved.check_numbers()
  saved.check_cuts()
  saved.check_items_can_be_notched()
  saved.check_names_are_distinct()
  saved
}

fn Record.check_job(self) {
  names = @job.drawers.map(drawer => drawer.name) + @job.items.map(item => item.name)
  if not names.all(name => job_file.is_name(name)) {
    fail BadRecord { reason: "a name isn't one line of text" }
  }

  if @job.margins.clearance > max_reach { fail BadRecord { reason: "the clearance is too large" } }
  for drawer in @job.drawers {
    if drawer.corner > max_corner(drawer.width, drawer.length) {
      fail BadRecord { reason: "{drawer.name} has corners that are too large" }
    }
  }

  for item in @job.items {
    if not is_in_reach(item.outline, item.sharp, [item.balance]) {
      fail BadRecord { reason: "{item.name} reaches too far" }
    }
  }
}

fn Record.check_pockets(self) {
  claim if succeeds {
    every pocket in @pockets { pocket.has_fewest_layers(@job) }
  }

  for pocket in @pockets {
    if pocket.drawer >= @job.drawers.size or pocket.item >= @job.items.size {
      fail BadRecord { reason: "pocket {pocket.number} has an unknown drawer or item" }
    }

    if @job.drawers[pocket.drawer].layers_for(@job.items[pocket.item].thickness) != pocket.layers {
      fail @fault(pocket, "goes through the wrong layers")
    }

    shape = pocket.shape
    if not is_in_reach(
      shape.outline,
      shape.sharp,
      shape.cut.corners + [shape.balance, shape.notch],
    ) {
      fail @fault(pocket, "reaches too far")
    }
  }
}

fn is_in_reach(outline: Polygon, edges: [Segment], others: [Point]) -> Bool {
  points = outline.corners + edges.map(edge => edge.from) + edges.map(edge => edge.to) + others
  points.all(point => -max_reach <= min(point.x, point.y) and max(point.x, point.y) <= max_reach)
}

fn Record.check_numbers(self) {
  claim if succeeds { are_numbered(@pockets, @last_number) }

  if not (0 <= @last_number <= max_number) {
    fail BadRecord { reason: "the last number is out of range" }
  }

  var previous = 0
  for pocket in @pockets {
    if not (previous < pocket.number <= @last_number) {
      fail @fault(pocket, "has a number that's repeated or out of order")
    }

    previous = pocket.number
  }
}

fn Record.check_cuts(self) {
  claim if succeeds {
    keep_walls(@pockets, @job.margins.wall) and keep_fingers_clear(@pockets, @job.margins.finger)
  }

  if not audit.is_safe_to_cut(@job, @pockets) {
    first_bad = List
      .filled_by(@pockets.size, index => index)
      .partition_point(index => audit.is_safe_to_cut(@job, @pockets[..index + 1]))
    fail @fault(@pockets[first_bad], "breaks the rules for its cut, its notch or the wall")
  }
}

// Sliding isn't held against a record, whose pockets may be from before that was allowed for.
fn Record.check_items_can_be_notched(self) {
  for index, item in @job.items {
    pocket = @pockets.first_where(pocket => pocket.item == index) else continue
    if not notching.has_clear_place(item, @job.margins.finger) {
      fail @fault(pocket, "has no safe place for its notch")
    }
  }
}

fn Record.check_names_are_distinct(self) {
  claim succeeds == @job.has_distinct_names()

  if @job.find_shared_name() is some(repeat) {
    fail Ambiguous { reason: repeat.complaint("the record"), items: @job.items }
  }
}

fn Record.fault(self, pocket: Pocket, what: Str) -> BadRecord {
  (item, drawer) = (@job.items[pocket.item].name, @job.drawers[pocket.drawer].name)
  BadRecord { reason: "pocket {pocket.number}, for {item} in {drawer}, {what}" }
}
