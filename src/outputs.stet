// Assembles the files that a run saves.
import ./folder { Output }
import ./job { Job }
import ./picture
import ./plan { Kept, Plan, are_numbered, keep_walls }
import ./record
import ./sheet

// The record comes last, so that there's none for a set of drawings that was never finished.
pub fn for_plan(job: Job, kept: Kept, plan: Plan) -> List<Output> {
  proved require job.has_distinct_names()
  proved require are_numbered(plan.pockets, plan.last_number)
  proved require keep_walls(plan.pockets, job.margins.wall)
  proved require every pocket in plan.pockets { pocket.has_fewest_layers(job) }
  claim every output in drawings(job, plan) { result.has(output) }
  claim every output in new_sheets(job, kept, plan) { result.has(output) }
  claim result.size == drawings(job, plan).size + new_sheets(job, kept, plan).size + 1
  claim result.last() is some(last)
    and last.name == folder.record_name
    and last.text == record.write(job, plan)

  drawings(job, plan)
    + new_sheets(job, kept, plan)
    + [Output { name: folder.record_name, text: record.write(job, plan) }]
}

fn drawings(job: Job, plan: Plan) -> List<Output> {
  proved require are_numbered(plan.pockets, plan.last_number)
  proved require keep_walls(plan.pockets, job.margins.wall)
  proved require every pocket in plan.pockets { pocket.has_fewest_layers(job) }
  claim result.size == job.drawers.sum(drawer => drawer.layers.size + 1)
  claim every index, drawer in job.drawers {
    every layer in 0..drawer.layers.size {
      includes(result, folder.sheet_name(index, layer), sheet.draw(job, plan, index, layer))
    }
  }

  claim every index in 0..job.drawers.size {
    includes(result, folder.picture_name(index), picture.draw(job, plan, index))
  }

  var all = List<Output>()
  for index, drawer in job.drawers {
    invariant every i in 0..index {
      includes(all, folder.picture_name(i), picture.draw(job, plan, i))
    }

    invariant every i, earlier in job.drawers[..index] {
      every j in 0..earlier.layers.size {
        includes(all, folder.sheet_name(i, j), sheet.draw(job, plan, i, j))
      }
    }

    spec before = all
    for layer in 0..drawer.layers.size {
      invariant all.size >= before.size and all[..before.size] == before

      svg = sheet.draw(job, plan, index, layer)
      all.push(Output { name: folder.sheet_name(index, layer), text: svg })
    }

    all.push(Output { name: folder.picture_name(index), text: picture.draw(job, plan, index) })
  }

  all
}

fn new_sheets(job: Job, kept: Kept, plan: Plan) -> List<Output> {
  proved require keep_walls(plan.pockets, job.margins.wall)
  proved require every pocket in plan.pockets { pocket.has_fewest_layers(job) }
  claim every index in kept.drawers {
    every layer in 0..job.drawers[index].layers.size {
      if sheet.draw_new(job, plan, index, layer) is some(text) {
        includes(result, folder.new_sheet_name(index, layer), text)
      }
    }
  }

  var all = List<Output>()
  for done, index in kept.drawers {
    invariant every i in kept.drawers[..done] {
      i < job.drawers.size and every j in 0..job.drawers[i].layers.size {
        if sheet.draw_new(job, plan, i, j) is some(text) {
          includes(all, folder.new_sheet_name(i, j), text)
        }
      }
    }

    for layer in 0..job.drawers[index].layers.size {
      text = sheet.draw_new(job, plan, index, layer) else continue
      all.push(Output { name: folder.new_sheet_name(index, layer), text })
    }
  }

  all
}

spec fn includes(all: [Output], name: Str, svg: Str) -> Bool {
  any drawing in all { drawing.name == name and drawing.text == svg }
}
