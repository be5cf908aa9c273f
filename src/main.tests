// These tests run the real main on a simulated machine.
import server/scenarios { CommandResult, check_concurrent, read_file, run_command, write_file }

const two_drawers = """
  \{"drawers": [
    \{"name": "Top", "width": 130, "length": 100, "layers": [5, 5]},
    \{"name": "Deep", "width": 130, "length": 60, "layers": [5, 20, 5]}],
   "items": [
    \{"name": "Scoop", "outline": "M0 0H100V20H0", "thickness": 12, "quantity": 3},
    \{"name": "Knife", "outline": "M0 0H100V10H0", "thickness": 5, "quantity": 2},
    \{"name": "Ladle", "outline": "M0 0H100V10H0", "thickness": 60}]}
  """

const one_drawer = """
  \{"drawers": [\{"name": "Only", "width": 90, "length": 60, "layers": [10]}],
   "items": [\{"name": "Key", "outline": "M0 0H50V10H0", "thickness": 3}]}
  """

fn with_tool(scene: fn()) {
  scenarios.run(main, autostart: false, files: [("two", two_drawers), ("one", one_drawer)], scene)
}

fn saved(name: Str) -> Text { read_file("out/{name}") else panic("it was saved") }

test "a job that fits exits with 0" with scenarios {
  with_tool(() => {
    stdout = """
      Drawer 1: Only (1 item in 90 × 60 mm)
            1  1 × Key (1 layer, 10 mm)
      Nothing is left over.

      """
    expect run_command("one out") == CommandResult { stdout }
  })
}

test "what's left over is listed, and the rest is still drawn" with scenarios {
  with_tool(() => {
    stdout = """
      Drawer 1: Top (2 items in 130 × 100 mm)
          1-2  2 × Knife (1 layer, 5 mm)
      Drawer 2: Deep (1 item in 130 × 60 mm)
            3  1 × Scoop (2 layers, 25 mm)
      Left over:
        2 × Scoop: no room left
        1 × Ladle: thicker than every drawer's foam

      """
    expect run_command("two out") == CommandResult { exit_code: 1, stdout }
    for (drawer, layer, pockets) in [(1, 1, 2), (1, 2, 0), (2, 1, 1), (2, 2, 1), (2, 3, 0)] {
      expect saved("drawer-{drawer}-layer-{layer}.svg").count("<polygon") == pockets
    }

    expect saved("drawer-2-check.svg").contains(">1 × Scoop<")
  })
}

test "a run removes the last run's drawings, and nothing else" with scenarios {
  with_tool(() => {
    _ = run_command("two out")
    write_file("out/drawer-notes.svg", "mine")
    _ = run_command("one out")
    expect read_file("out/drawer-1-layer-2.svg") is none
    expect read_file("out/drawer-2-layer-1.svg") is none
    expect read_file("out/drawer-2-check.svg") is none
    expect saved("drawer-notes.svg") == "mine"
  })
}

test "whatever fails, a folder never mixes two runs' sheets" with scenarios {
  with_tool(() => {
    _ = run_command("two out")
    simulate(() => { _ = run_command("one out") })
    sheets = ["1-layer-1", "1-layer-2", "2-layer-1", "2-layer-2", "2-layer-3"].filter_map(
      name => read_file("out/drawer-{name}.svg")
    )
    expect sheets.size == 1 or not sheets.any(svg => svg.contains("Only"))
    expect sheets.all(svg => svg.ends_with("</svg>\n"))
  })
}

test "two runs at once act as if one ran after the other" with scenarios {
  with_tool(() => check_concurrent("one out", "two out"))
}

test "a job that can't be read exits with 2, and leaves the folder alone" with scenarios {
  with_tool(() => {
    _ = run_command("one out")
    write_file("bad", one_drawer.replace("M0 0", ""))
    expect run_command("bad out")
      == CommandResult { exit_code: 2, stderr: "foam: Key: the outline must begin with M\n" }
    expect run_command("x out")
      == CommandResult { exit_code: 2, stderr: "foam: \"x\": no such file or folder\n" }
    expect saved("drawer-1-layer-1.svg").contains("Only")
  })
}

test "a folder that can't be made exits with 3" with scenarios {
  with_tool(() => {
    expect run_command("one one").exit_code == 3
    expect read_file("one") == one_drawer
  })
}

test "every layer of a deep drawer is saved under its own number" with scenarios {
  with_tool(() => {
    write_file("deep", one_drawer.replace("[10]", "[{List.filled(12, "0.3").join(", ")}]"))
    expect run_command("deep out").exit_code == 0
    for layer in 1..=12 {
      svg = saved("drawer-1-layer-{layer}.svg")
      expect svg.contains("layer {layer} of 12") and svg.contains("<polygon") == (layer <= 10)
    }
  })
}

test "a job that has a drawing's name isn't replaced by that drawing" with scenarios {
  with_tool(() => {
    _ = run_command("two out")
    write_file("out/drawer-2-check.svg", one_drawer)
    stderr = "foam: nothing was saved, since drawer-2-check.svg in that folder is the job itself\n"
    expect run_command("out/drawer-2-check.svg out") == CommandResult { exit_code: 3, stderr }
    expect saved("drawer-2-check.svg") == one_drawer
    expect saved("drawer-1-layer-1.svg").contains("Top")
  })
}
