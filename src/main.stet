// foam JOB FOLDER [--keep OLD]
import cli
import io
import system
import ./checklist
import ./folder
import ./job_file
import ./kit { Kit }
import ./nest
import ./old_folder
import ./outputs
import ./plan { Kept }
import ./record

// Nests utensils into foam drawer liners, and saves cutting sheets and checking pictures.
data Options {
  job: cli.File,    // a JSON file of drawers and items
  out: cli.File,    // where to save the SVG files and the record, in place of an earlier run's
  keep: cli.File?,  // an earlier run's folder, whose liners are already cut
}

Options is cli.Cli { job as "JOB", out as "FOLDER", keep as "--keep OLD" }

const exit_left_over = 1
const exit_bad_job = 2
const exit_not_saved = 3

// What's saved and what's listed are the plan that `nest` made and checked, for the job that was
// read and the liners that it keeps.
claim before nest.nest(job, kept) {
  any io.read_text(_, _) returned source {
    any kit_for(asked, _, _) returned found {
      asked == source and found.job == job and found.kept == kept
    }
  }
}

claim before checklist.report(job, kept, plan) {
  any nest.nest(nested, around) returned made { nested == job and around == kept and made == plan }
}

claim before folder.replace_outputs(_, saved, _) {
  any nest.nest(job, kept) returned plan { saved == outputs.for_plan(job, kept, plan) }
}

claim before folder.replace_outputs(out, _, _) { kit_for(_, _, out) returned _ }
claim before folder.replace_outputs(_, _, spared) { io.read_text(spared, _) returned _ }
claim never uses files except [files.read, folder.replace_outputs]

fn main() -> u8 {
  // These two codes say that the outputs are saved, and whether anything is left over.
  claim if result == 0 or result == exit_left_over {
    folder.replace_outputs returned _
      and any nest.nest(_, _) returned plan { plan.left_over.is_empty() == (result == 0) }
  }

  options = cli.read<Options>("foam") catch e { return cli.report(e) }
  source = io.read_text(options.job.path()) catch e { return complain(exit_bad_job, "{e}") }
  Kit { job, kept } = kit_for(source, options.keep?.path(), options.out.path()) catch e {
    return match e {
      job_file.BadJob(bad) => complain(exit_bad_job, bad.reason)
      old_folder.Fault(fault) => complain_of(fault)
      kit.Mismatch(mismatch) => complain(exit_bad_job, mismatch.reason)
    }
  }

  plan = nest.nest(job, kept)
  {
    folder.replace_outputs(
      options.out.path(),
      outputs.for_plan(job, kept, plan),
      options.job.path(),
    )
    io.with_stdout(add => add(checklist.report(job, kept, plan)))
  } catch e {
    return complain(exit_not_saved, match e {
      folder.JobInTheWay(file) =>
        "nothing was saved, since {file.name} in that folder is the job itself"
      io.Error(error) => "the output is incomplete: {error}"
    })
  }

  if plan.left_over.is_empty() { 0 } else { exit_left_over }
}

fn kit_for(source: Str, keep: Path?, out: Path) -> Kit {
  claim if succeeds {
    result.job.has_distinct_names() and result.kept.is_sound_for(result.job)
  }

  claim if succeeds and keep is none {
    any job_file.read(text, _) returned job {
      text == source and result == Kit { job, kept: Kept {} }
    }
  }

  claim if succeeds and keep is some(path) {
    io.is_same_file(path, out) returned false and any record.read(_) returned earlier {
      any job_file.read(text, _) returned job {
        text == source and result.is_for(job) and kit.carry_over(job, earlier) returned result
      }
    }
  }

  // The job's paths are read as the record has them, so that comes first. But a mistake in the job
  // is the one to report.
  found = old_folder.read(keep, out)
  asked = job_file.read(source, found.items())
  match found {
    :not_asked => Kit { job: asked, kept: Kept {} }
    :sound(earlier) => kit.carry_over(asked, earlier)
    :faulty(fault) => fail fault
  }
}

fn complain_of(fault: old_folder.Fault) -> u8 {
  match fault {
    :bad_record(bad) => complain(exit_bad_job, "the record can't be used: {bad.reason}")
    :ambiguous(twins) => complain(exit_bad_job, twins.reason)
    :same_as_out => complain(exit_bad_job, "the folder to keep is also the one to save in")
    :cannot_compare_with_out(error) => complain(exit_not_saved, "nothing was saved: {error}")
  }
}

fn complain(exit_code: u8, message: Str) -> u8 {
  io.report(exit_code, "foam: {system.unquoted_line(message)}")
}
