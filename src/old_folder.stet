// Reads the record in the folder that --keep names.
import io
import ./folder
import ./job { Item }
import ./record { Ambiguous, BadRecord, Record }

// A fault is returned, so that its caller can choose when to report it.
pub type Found = not_asked | sound(Record) | faulty(Fault)

pub type Fault =
  | bad_record(BadRecord)
  | ambiguous(Ambiguous)
  | same_as_out
  | cannot_compare_with_out(io.Error)

// `out` is the folder that the run will save in.
pub fn read(keep: Path?, out: Path) -> Found {
  path = keep else return :not_asked
  source = io.read("{path}/{folder.record_name}") catch e {
    return :faulty(:bad_record(BadRecord { reason: "{e}" }))
  }

  is_out = io.is_same_file(path, out) catch e { return :faulty(:cannot_compare_with_out(e)) }
  if is_out { return :faulty(:same_as_out) }

  earlier = record.read(source) catch e {
    return :faulty(match e {
      BadRecord(bad) => :bad_record(bad)
      Ambiguous(twins) => :ambiguous(twins)
    })
  }

  :sound(earlier)
}

// Returns the items as they were recorded, if those can be trusted.
pub fn Found.items(self) -> [Item] {
  match self {
    :sound(earlier) => earlier.job.items
    :faulty(:ambiguous(twins)) => twins.items
    :not_asked | :faulty(_) => []
  }
}
