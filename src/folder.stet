// Saves a run's drawings. A sheet from an earlier run wouldn't line up with the new ones, so those
// are all removed before any is saved.
import file_details
import io

pub data Drawing { name: Text, svg: Text }

// The job is kept in the folder under this name, which is a drawing's.
pub data JobInTheWay { name: Text }

pub fn sheet_name(drawer: Size, layer: Size) -> Text { "drawer-{drawer + 1}-layer-{layer + 1}.svg" }
pub fn picture_name(drawer: Size) -> Text { "drawer-{drawer + 1}-check.svg" }

pub fn replace_drawings(path: Path, drawings: [Drawing], job_file: Path) {
  claim before io.remove(removed, _) { is_name_of(removed, job_file) returned false }
  claim before io.remove(_, _) { io.lock returned _ and io.save never called }

  // Only drawings are removed, and all of them are gone before a new one is saved.
  claim before io.remove(removed, _) {
    any io.list_names(_) returned names {
      any name in names { is_drawing_name(name) and removed == path_in(path, name) }
    }
  }

  claim before io.save(_, _, _) {
    any io.list_names(listed) returned names {
      listed == path and every name in names {
        if is_drawing_name(name) { io.remove(path_in(path, name), _) returned _ }
      }
    }
  }

  claim before io.list_names(_) { io.lock returned _ }
  claim before io.save(_, _, _) { io.lock returned _ and io.remove never failed }
  claim if succeeds { io.save.calls.size == drawings.size and io.save never failed }
  claim if succeeds {
    every drawing in drawings {
      io.save(path_in(path, drawing.name), drawing.svg.bytes, _) returned _
    }
  }

  io.make_folders(path)
  _lock = io.lock("{path}/")
  earlier = io.list_names(path).filter(name => is_drawing_name(name))
  for checked, name in earlier {
    invariant every other in earlier[..checked] {
      is_name_of(path_in(path, other), job_file) returned false
    }

    if is_name_of(path_in(path, name), job_file) { fail JobInTheWay { name } }
  }

  for done, name in earlier {
    invariant every gone in earlier[..done] { io.remove(path_in(path, gone), _) returned _ }

    io.remove(path_in(path, name))
  }

  for drawing in drawings { io.save(path_in(path, drawing.name), drawing.svg) }
}

fn path_in(folder: Path, name: Str) -> Path { "{folder}/{name}" }

// A link doesn't count, since removing one leaves its target alone.
fn is_name_of(entry: Path, file: Path) -> Bool {
  file_details.metadata(entry, false) is some(details)
    and details.kind is :file
    and io.is_same_file(entry, file)
}

fn is_drawing_name(name: Str) -> Bool {
  stem = name.strip_suffix(".svg") else return false
  match stem.split('-').list() {
    ["drawer", drawer, "check"] => is_number(drawer)
    ["drawer", drawer, "layer", layer] => is_number(drawer) and is_number(layer)
    else => false
  }
}

fn is_number(text: Str) -> Bool { text.to_u64() is not none and not text.starts_with("0") }

expect is_drawing_name(sheet_name(0, 11)) and is_drawing_name(picture_name(9))

test "a name that a run wouldn't write isn't a drawing's" {
  name =
    each("drawer-1-layer-1-old.svg", "drawer-a-check.svg", "drawer-01-check.svg", "drawer-1-check")
  expect not is_drawing_name(name)
}
