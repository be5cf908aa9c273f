// Saves a run's drawings and its record. A sheet from an earlier run wouldn't line up with the new
// ones, so those are all removed before any is saved.
import file_details
import io

pub data Output { name: Text, text: Text }

// The job is kept in the folder under this name, which is an output's.
pub data JobInTheWay { name: Text }

pub const record_name = "cut-record.json"

pub fn sheet_name(drawer: Size, layer: Size) -> Text { "drawer-{drawer + 1}-layer-{layer + 1}.svg" }

pub fn new_sheet_name(drawer: Size, layer: Size) -> Text {
  "drawer-{drawer + 1}-layer-{layer + 1}-new.svg"
}

pub fn picture_name(drawer: Size) -> Text { "drawer-{drawer + 1}-check.svg" }

pub fn replace_outputs(path: Path, outputs: [Output], job_file: Path) {
  claim before io.remove(removed, _) { is_name_of(removed, job_file) returned false }
  claim before io.remove(_, _) { io.lock returned _ and io.save never called }

  // Only outputs are removed, and all of them are gone before a new one is saved.
  claim before io.remove(removed, _) {
    any io.list_names(_) returned names {
      any name in names { is_output_name(name) and removed == path_in(path, name) }
    }
  }

  claim before io.save(_, _, _) {
    any io.list_names(listed) returned names {
      listed == path and every name in names {
        if is_output_name(name) { io.remove(path_in(path, name), _) returned _ }
      }
    }
  }

  claim before io.list_names(_) { io.lock returned _ }
  claim before io.save(_, _, _) { io.lock returned _ and io.remove never failed }
  claim if succeeds { io.save.calls.size == outputs.size and io.save never failed }
  claim if succeeds {
    every output in outputs {
      io.save(path_in(path, output.name), output.text.bytes, _) returned _
    }
  }

  io.make_folders(path)
  _lock = io.lock("{path}/")
  earlier = io.list_names(path).filter(name => is_output_name(name))
  for checked, name in earlier {
    invariant every other in earlier[..checked] {
      is_name_of(path_in(path, other), job_file) returned false
    }

    if is_name_of(path_in(path, name), job_file) { fail JobInTheWay { name } }
  }

  for done, name in earlier {
    invariant every gone in earlier[..done] { io.remove(path_in(path, gone), _) returned _ }

    io.remove(path_in(path, name))
  }

  for output in outputs { io.save(path_in(path, output.name), output.text) }
}

fn path_in(folder: Path, name: Str) -> Path { "{folder}/{name}" }

// A link doesn't count, since removing one leaves its target alone.
fn is_name_of(entry: Path, file: Path) -> Bool {
  file_details.metadata(entry, false) is some(details)
    and details.kind is :file
    and io.is_same_file(entry, file)
}

fn is_output_name(name: Str) -> Bool {
  if name == record_name { return true }
  stem = name.strip_suffix(".svg") else return false
  match stem.split('-').list() {
    ["drawer", drawer, "check"] => is_number(drawer)
    ["drawer", drawer, "layer", layer] | ["drawer", drawer, "layer", layer, "new"] =>
      is_number(drawer) and is_number(layer)
    else => false
  }
}

fn is_number(text: Str) -> Bool { text.to_u64() is not none and not text.starts_with("0") }

expect is_output_name(sheet_name(0, 11)) and is_output_name(picture_name(9))
expect is_output_name(new_sheet_name(0, 11))

test "a name that a run wouldn't write isn't an output's" {
  name = each(
    "drawer-1-layer-1-old.svg",
    "drawer-1-check-new.svg",
    "drawer-a-check.svg",
    "drawer-01-check.svg",
    "drawer-1-check",
  )
  expect not is_output_name(name)
}
