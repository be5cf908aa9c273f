// foam JOB FOLDER [--keep OLD]
import cli
import io
import system
import ./checklist
import ./folder { Output }
import ./job { Job }
import ./job_file
import ./kit { Kit }
import ./nest
import ./picture
import ./plan { Kept, Plan, are_numbered, keep_walls }
import ./record
import ./sheet

// Nests utensils into foam drawer liners, and saves cutting sheets and checking pictures.
data Options {
  job: cli.File,    // a JSON file of drawers and items
  out: cli.File,    // where to save the SVG files and the record, in place of an earlier run's
  keep: cli.File?,  // an earlier run's folder, whose liners are already cut
}

Options is cli.Cli { job as "JOB", out as "FOLDER", keep as "--keep OLD" }

data SameFolder {}

const exit_left_over = 1
const exit_bad_job = 2
const exit_not_saved = 3

// What's saved and what's listed are the plan that `nest` made and checked, for the job that was
// read and the liners that it keeps.
claim before nest.nest(job, kept) {
  any io.read_text(_, _) returned source {
    any kit_for(asked, _, _) returned found {
      asked == source and found.job == job and found.kept == kept
    }
  }
}

claim before checklist.report(job, kept, plan) {
  any nest.nest(nested, around) returned made { nested == job and around == kept and made == plan }
}

claim before folder.replace_outputs(_, saved, _) {
  any nest.nest(job, kept) returned plan { saved == outputs(job, kept, plan) }
}

claim before folder.replace_outputs(out, _, _) { kit_for(_, _, out) returned _ }
claim before folder.replace_outputs(_, _, spared) { io.read_text(spared, _) returned _ }
claim never uses files except [files.read, folder.replace_outputs]

fn main() -> u8 {
  // These two codes say that the outputs are saved, and whether anything is left over.
  claim if result == 0 or result == exit_left_over {
    folder.replace_outputs returned _
      and any nest.nest(_, _) returned plan { plan.left_over.is_empty() == (result == 0) }
  }

  options = cli.read<Options>("foam") catch e { return cli.report(e) }
  source = io.read_text(options.job.path()) catch e { return complain(exit_bad_job, "{e}") }
  Kit { job, kept } = kit_for(source, options.keep?.path(), options.out.path()) catch e {
    return match e {
      job_file.BadJob(bad) => complain(exit_bad_job, bad.reason)
      SameFolder(_) => complain(exit_bad_job, "the folder to keep is also the one to save in")
      record.BadRecord(bad) => complain(exit_bad_job, "the record can't be used: {bad.reason}")
      kit.Mismatch(mismatch) => complain(exit_bad_job, mismatch.reason)
      io.Error(error) => complain(exit_not_saved, "nothing was saved: {error}")
    }
  }

  plan = nest.nest(job, kept)
  {
    folder.replace_outputs(options.out.path(), outputs(job, kept, plan), options.job.path())
    io.with_stdout(add => add(checklist.report(job, kept, plan)))
  } catch e {
    return complain(exit_not_saved, match e {
      folder.JobInTheWay(file) =>
        "nothing was saved, since {file.name} in that folder is the job itself"
      io.Error(error) => "the output is incomplete: {error}"
    })
  }

  if plan.left_over.is_empty() { 0 } else { exit_left_over }
}

fn kit_for(source: Str, keep: Path?, out: Path) -> Kit {
  claim if succeeds {
    result.job.has_distinct_names() and result.kept.is_sound_for(result.job)
  }

  claim if succeeds and keep is none {
    any job_file.read(text, _) returned job {
      text == source and result == Kit { job, kept: Kept {} }
    }
  }

  claim if succeeds and keep is some(old_folder) {
    io.is_same_file(old_folder, out) returned false and any record.read(_) returned earlier {
      any job_file.read(text, _) returned job {
        text == source and result.is_for(job) and kit.carry_over(job, earlier) returned result
      }
    }
  }

  old_folder = keep else return Kit { job: job_file.read(source), kept: Kept {} }
  earlier = read_record(old_folder, out) catch e {
    _ = job_file.read(source)  // A mistake in the job is the one to report.
    fail e
  }

  kit.carry_over(job_file.read(source, earlier.job.items), earlier)
}

fn read_record(old_folder: Path, out: Path) -> record.Record {
  source = io.read("{old_folder}/{folder.record_name}") catch e {
    fail record.BadRecord { reason: "{e}" }
  }

  if io.is_same_file(old_folder, out) { fail SameFolder {} }
  record.read(source)
}

// The record comes last, so that there's none for a set of drawings that was never finished.
fn outputs(job: Job, kept: Kept, plan: Plan) -> List<Output> {
  proved require job.has_distinct_names()
  proved require are_numbered(plan.pockets, plan.last_number)
  proved require keep_walls(plan.pockets, job.margins.wall)
  proved require every pocket in plan.pockets { pocket.has_fewest_layers(job) }
  claim every output in drawings(job, plan) { result.has(output) }
  claim every output in new_sheets(job, kept, plan) { result.has(output) }
  claim result.size == drawings(job, plan).size + new_sheets(job, kept, plan).size + 1
  claim result.last() is some(last)
    and last.name == folder.record_name
    and last.text == record.write(job, plan)

  drawings(job, plan)
    + new_sheets(job, kept, plan)
    + [Output { name: folder.record_name, text: record.write(job, plan) }]
}

fn drawings(job: Job, plan: Plan) -> List<Output> {
  proved require are_numbered(plan.pockets, plan.last_number)
  proved require keep_walls(plan.pockets, job.margins.wall)
  proved require every pocket in plan.pockets { pocket.has_fewest_layers(job) }
  claim result.size == job.drawers.sum(drawer => drawer.layers.size + 1)
  claim every index, drawer in job.drawers {
    every layer in 0..drawer.layers.size {
      includes(result, folder.sheet_name(index, layer), sheet.draw(job, plan, index, layer))
    }
  }

  claim every index in 0..job.drawers.size {
    includes(result, folder.picture_name(index), picture.draw(job, plan, index))
  }

  var all = List<Output>()
  for index, drawer in job.drawers {
    invariant every i in 0..index {
      includes(all, folder.picture_name(i), picture.draw(job, plan, i))
    }

    invariant every i, earlier in job.drawers[..index] {
      every j in 0..earlier.layers.size {
        includes(all, folder.sheet_name(i, j), sheet.draw(job, plan, i, j))
      }
    }

    spec before = all
    for layer in 0..drawer.layers.size {
      invariant all.size >= before.size and all[..before.size] == before

      svg = sheet.draw(job, plan, index, layer)
      all.push(Output { name: folder.sheet_name(index, layer), text: svg })
    }

    all.push(Output { name: folder.picture_name(index), text: picture.draw(job, plan, index) })
  }

  all
}

fn new_sheets(job: Job, kept: Kept, plan: Plan) -> List<Output> {
  proved require keep_walls(plan.pockets, job.margins.wall)
  proved require every pocket in plan.pockets { pocket.has_fewest_layers(job) }
  claim every index in kept.drawers {
    every layer in 0..job.drawers[index].layers.size {
      if sheet.draw_new(job, plan, index, layer) is some(text) {
        includes(result, folder.new_sheet_name(index, layer), text)
      }
    }
  }

  var all = List<Output>()
  for done, index in kept.drawers {
    invariant every i in kept.drawers[..done] {
      i < job.drawers.size and every j in 0..job.drawers[i].layers.size {
        if sheet.draw_new(job, plan, i, j) is some(text) {
          includes(all, folder.new_sheet_name(i, j), text)
        }
      }
    }

    for layer in 0..job.drawers[index].layers.size {
      text = sheet.draw_new(job, plan, index, layer) else continue
      all.push(Output { name: folder.new_sheet_name(index, layer), text })
    }
  }

  all
}

spec fn includes(all: [Output], name: Str, svg: Str) -> Bool {
  any drawing in all { drawing.name == name and drawing.text == svg }
}

fn complain(exit_code: u8, message: Str) -> u8 {
  io.report(exit_code, "foam: {system.unquoted_line(message)}")
}
