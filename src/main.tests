// These tests run the real main on a simulated machine.
import random
import server/scenarios { CommandResult, check_concurrent, read_file, run_command, write_file }
import ./entries {
  box, curved_knife, deep, double_edged, imperial, knife_along, knives, mould, narrow, peeler,
  short, spare, steel, tin, top, whisk, with_corner,
}
import ./old_records
import ./spellings { Knife }

const two_drawers = """
  \{"drawers": [
    \{"name": "Shallow", "width": 130, "length": 100, "layers": [5, 5]},
    \{"name": "Deep", "width": 130, "length": 60, "layers": [5, 20, 5]}],
   "items": [
    \{"name": "Scoop", "outline": "M0 0H100V20H0", "thickness": 12, "quantity": 3},
    \{"name": "Knife", "outline": "M0 0H100V10H0", "thickness": 5, "quantity": 2},
    \{"name": "Ladle", "outline": "M0 0H100V10H0", "thickness": 60}]}
  """

const one_drawer = """
  \{"drawers": [\{"name": "Only", "width": 90, "length": 60, "layers": [10]}],
   "items": [\{"name": "Key", "outline": "M0 0H50V10H0", "thickness": 3}]}
  """

fn with_tool(scene: fn()) {
  scenarios.run(main, autostart: false, files: [("two", two_drawers), ("one", one_drawer)], scene)
}

fn run_job(drawers: [Str], items: [Str], arguments: Str = "out") -> CommandResult {
  write_file(
    "job",
    """
      \{"drawers": [{drawers.join(", ")}], "items": [{items.join(", ")}]}
      """,
  )
  run_command("job {arguments}")
}

fn saved(name: Str) -> Text { read_file("out/{name}") else panic("it was saved") }

fn expect_refusal(result: CommandResult, cause: Str) {
  expect result == CommandResult { exit_code: 2, stderr: "foam: {cause}\n" }
  expect read_file("out/cut-record.json") is none and read_file("out/drawer-1-layer-1.svg") is none
}

fn cut_first_kit() -> CommandResult { run_job([top, deep], [knives(3), tin], "first") }

fn only_in_top(name: Str) -> CommandResult {
  stdout = """
    Drawer 1: Top (1 item in 400 × 300 mm)
          1  1 × {name} (1 layer, 10 mm)
    Nothing is left over.

    """
  CommandResult { stdout }
}

// ## The list, and what's drawn

test "a job that fits exits with 0" with scenarios {
  with_tool(() => {
    stdout = """
      Drawer 1: Only (1 item in 90 × 60 mm)
            1  1 × Key (1 layer, 10 mm)
      Nothing is left over.

      """
    expect run_command("one out") == CommandResult { stdout }
  })
}

test "what's left over is listed, and the rest is still drawn" with scenarios {
  with_tool(() => {
    stdout = """
      Drawer 1: Shallow (2 items in 130 × 100 mm)
          1-2  2 × Knife (1 layer, 5 mm)
      Drawer 2: Deep (1 item in 130 × 60 mm)
            3  1 × Scoop (2 layers, 25 mm)
      Left over:
        2 × Scoop: no room left
        1 × Ladle: thicker than every drawer's foam

      """
    expect run_command("two out") == CommandResult { exit_code: 1, stdout }
    for (drawer, layer, pockets) in [(1, 1, 2), (1, 2, 0), (2, 1, 1), (2, 2, 1), (2, 3, 0)] {
      expect saved("drawer-{drawer}-layer-{layer}.svg").count("<polygon") == pockets
    }

    expect saved("drawer-2-check.svg").contains(">1 × Scoop<")
  })
}

test "every layer of a deep drawer is saved under its own number" with scenarios {
  with_tool(() => {
    write_file("deep", one_drawer.replace("[10]", "[{List.filled(12, "0.3").join(", ")}]"))
    expect run_command("deep out").exit_code == 0
    for layer in 1..=12 {
      svg = saved("drawer-1-layer-{layer}.svg")
      expect svg.contains("layer {layer} of 12") and svg.contains("<polygon") == (layer <= 10)
    }
  })
}

test "knives with marked edges get their pockets" with scenarios {
  with_tool(() => {
    bread = """
      \{"name": "Bread knife", "thickness": 20, "sharp": "M 350,30 H 124",
       "outline": "M 8,0 H 310 Q 342,4 350,30 H 124 V 21 Q 70,26 26,22 L 16,28 Q 0,28 0,14 Q 0,0 8,0 Z"}
      """
    paring = """
      \{"name": "Paring knife", "quantity": 2, "thickness": 14, "sharp": "M 190,8 Q 160,21 100,20",
       "outline": "M 7,0 H 150 Q 175,1 190,8 Q 160,21 100,20 V 15 Q 50,20 7,17 A 8.6,8.6 0 0 1 7,0 Z"}
      """
    stdout = """
      Drawer 1: Short (3 items in 400 × 200 mm)
            1  1 × Bread knife (2 layers, 20 mm)
          2-3  2 × Paring knife (2 layers, 20 mm)
      Nothing is left over.

      """
    expect run_job([short], [bread, paring]) == CommandResult { stdout }
  })
}

test "a slicer with a nearly straight spine gets a pocket" with scenarios {
  with_tool(() => {
    slicer = """
      \{"name": "Slicer", "thickness": 15, "outline": "M 0,0 A 12000,12000 0 0 1 300,0 V 25 H 0 Z"}
      """
    stdout = """
      Drawer 1: Short (1 item in 400 × 200 mm)
            1  1 × Slicer (2 layers, 20 mm)
      Nothing is left over.

      """
    expect run_job([short], [slicer]) == CommandResult { stdout }
  })
}

// ## Mistakes in a job

test "a job that can't be read exits with 2, and leaves the folder alone" with scenarios {
  with_tool(() => {
    _ = run_command("one out")
    write_file("bad", one_drawer.replace("M0 0", ""))
    expect run_command("bad out")
      == CommandResult { exit_code: 2, stderr: "foam: Key: the outline must begin with M\n" }
    expect run_command("x out")
      == CommandResult { exit_code: 2, stderr: "foam: \"x\": no such file or folder\n" }
    expect saved("drawer-1-layer-1.svg").contains("Only")
  })
}

test "a mistake in a path exits with 2, names its item and cause, and saves nothing"
    with scenarios {
  with_tool(() => {
    cutter = """
      \{"name": "Cutter", "thickness": 15, "outline": "M 0,0 A 30,30 0 0 1 60,0 A 30,30 0 0 1 0,0 Z",
       "sharp": "M 0,0 A 30,30 0 0 1 60,0 A 30,30 0 0 1 0,0 Z"}
      """
    slicer = """
      \{"name": "Slicer", "thickness": 15, "outline": "M 0,0 H 300 V 25 H 0 Z",
       "sharp": "M 100,25 L 300,0"}
      """
    hoop = """
      \{"name": "Hoop", "thickness": 15, "outline": "M 0,0 A 12000,12000 0 1 1 300,0 V 25 H 0 Z"}
      """
    for (item, cause) in [
      (cutter, "Cutter: the sharp edge leaves no safe place for a notch"),
      (slicer, "Slicer: the sharp edge strays more than 2 mm from the outline at 116.318,22.958"),
      (hoop, "Hoop: the outline reaches beyond 10000 mm"),
    ] {
      expect run_job([short], [item]) == CommandResult { exit_code: 2, stderr: "foam: {cause}\n" }
      expect read_file("out/drawer-1-layer-1.svg") is none
    }
  })
}

test "an item with no safe place is refused, even with a quantity of 0" with scenarios {
  bit = """
    \{"name": "Bit", "quantity": 0, "thickness": 2, "outline": "M 0,0 H 12 V 12 H 0 Z",
     "sharp": "M 0,12 H 12"}
    """
  with_tool(() => {
    expect_refusal(
      run_job([imperial], [whisk, bit]),
      "Bit: the sharp edge leaves no safe place for a notch",
    )
  })
}

test "a job that repeats a name is refused at once, with or without --keep" with scenarios {
  arguments = each("out", "out --keep first")
  with_tool(() => {
    _ = cut_first_kit()
    expect run_job([top], [knives(3), peeler, knives(0)], arguments) == CommandResult {
      exit_code: 2,
      stderr: "foam: Knife: two items in the job share this name\n",
    }

    expect run_job([top, deep, top], [peeler], arguments) == CommandResult {
      exit_code: 2,
      stderr: "foam: Top: two drawers in the job share this name\n",
    }

    expect read_file("out/cut-record.json") is none
      and read_file("out/drawer-1-layer-1.svg") is none
    expect run_job([top], [peeler.replace("Peeler", "Top")], arguments).exit_code == 0
  })
}

// ## Saving in the folder

test "a run replaces the last run's drawings and record, and nothing else" with scenarios {
  with_tool(() => {
    _ = run_command("two out")
    write_file("out/drawer-notes.svg", "mine")
    _ = run_command("one out")
    expect read_file("out/drawer-1-layer-2.svg") is none
    expect read_file("out/drawer-2-layer-1.svg") is none
    expect read_file("out/drawer-2-check.svg") is none
    expect saved("drawer-notes.svg") == "mine"
    expect saved("cut-record.json").contains("Only")
      and not saved("cut-record.json").contains("Shallow")
  })
}

test "whatever fails, a folder never mixes two runs' sheets" with scenarios {
  with_tool(() => {
    _ = run_command("two out")
    simulate(() => { _ = run_command("one out") })
    sheets = ["1-layer-1", "1-layer-2", "2-layer-1", "2-layer-2", "2-layer-3"].filter_map(
      name => read_file("out/drawer-{name}.svg")
    )
    expect sheets.size == 1 or not sheets.any(svg => svg.contains("Only"))
    expect sheets.all(svg => svg.ends_with("</svg>\n"))

    // A record has all its sheets beside it.
    if read_file("out/cut-record.json") is some(text) {
      expect sheets.size == if text.contains("Only") { 1 } else { 5 }
      expect sheets.any(svg => svg.contains("Only")) == text.contains("Only")
    }
  })
}

test "two runs at once act as if one ran after the other" with scenarios {
  set_time_limit(120s)
  with_tool(() => check_concurrent("one out", "two out"))
}

test "two runs at once that keep the same folder act as if they took turns" with scenarios {
  set_time_limit(120s)
  with_tool(() => {
    write_file("none", one_drawer.replace("3}", `3, "quantity": 0}`))
    _ = run_command("none old")
    check_concurrent("one out --keep old", "none out --keep old")
  })
}

test "a folder that can't be made exits with 3" with scenarios {
  with_tool(() => {
    expect run_command("one one").exit_code == 3
    expect read_file("one") == one_drawer
  })
}

test "a job that has an output's name isn't replaced by that output" with scenarios {
  name = each("drawer-2-check.svg", "cut-record.json")
  with_tool(() => {
    _ = run_command("two out")
    write_file("out/{name}", one_drawer)
    stderr = "foam: nothing was saved, since {name} in that folder is the job itself\n"
    expect run_command("out/{name} out") == CommandResult { exit_code: 3, stderr }
    expect saved(name) == one_drawer
    expect saved("drawer-1-layer-1.svg").contains("Shallow")
  })
}

// ## Where notches go

test "a box fits a narrow drawer with its notch on an end" with scenarios {
  with_tool(() => {
    stdout = """
      Drawer 1: Narrow (1 item in 400 × 120 mm)
            1  1 × Box (2 layers, 40 mm)
      Nothing is left over.

      """
    expect run_job([narrow(400)], [box("Box", 110)]) == CommandResult { stdout }
  })
}

test "a notch moves to fit the first drawer, but by no more than a finger" with scenarios {
  with_tool(() => {
    wide = `{"name": "Wide", "width": 400, "length": 300, "layers": [30]}`
    stdout = """
      Drawer 1: Narrow (1 item in 400 × 120 mm)
            1  1 × Box (2 layers, 40 mm)
      Drawer 2: Wide (1 item in 400 × 300 mm)
            2  1 × Long box (1 layer, 30 mm)
      Nothing is left over.

      """
    expect run_job([narrow(400), wide], [box("Box", 130), box("Long box", 140)])
      == CommandResult { stdout }
  })
}

test "a notch moves only to a safe place, and a left-over's reason allows for that" with scenarios {
  with_tool(() => {
    scrapers = [
      box("Scraper", 110, `, "quantity": 2, "sharp": "M 0,0 V 100"`),
      box("Double scraper", 110, `, "sharp": "M 0,0 V 100 M 110,0 V 100"`),
    ]
    stdout = """
      Drawer 1: Narrow (1 item in 200 × 120 mm)
            1  1 × Scraper (2 layers, 40 mm)
      Left over:
        1 × Scraper: no room left
        1 × Double scraper: too large for any drawer that's deep enough

      """
    expect run_job([narrow(200)], scrapers) == CommandResult { exit_code: 1, stdout }
  })
}

test "a rake is notched in its middle gap, which is just wider than a finger" with scenarios {
  rake = """
    \{"name": "Rake", "thickness": 5, "outline":
     "M 0,0 V 30 H 4 V 10 H 22.6 V 30 H 26.6 V 10 H 45.2 V 30 H 49.2 V 10 H 67.8 V 30 H 71.8 V 0 Z"}
    """
  with_tool(() => {
    expect run_job([top], [rake]) == only_in_top("Rake")
    cut = record.read(saved("cut-record.json"))
    expect 9400.0 < cut.pockets[0].shape.notch.distance_to(cut.pockets[0].shape.balance) < 9600.0
  })
}

const no_safe_place = "foam: Blade: the sharp edge leaves no safe place for a notch\n"

test "a blade that could slide into its only notch is refused" with scenarios {
  with_tool(() => {
    expect run_job([top], [double_edged(5)])
      == CommandResult { exit_code: 2, stderr: no_safe_place }
    expect read_file("out/cut-record.json") is none
    expect run_job([top], [double_edged(40)]) == only_in_top("Blade")
  })
}

// ## Round corners

test "a radius is written as other lengths are, on the picture too" with scenarios {
  with_tool(() => {
    stdout = """
      Drawer 1: Top (1 item in 400 × 300 mm, 4.75 mm corners)
            1  1 × Peeler (1 layer, 10 mm)
      Nothing is left over.

      """
    expect run_job([with_corner(top, "4.75")], [peeler]) == CommandResult { stdout }
    expect saved("drawer-1-check.svg").contains(">1 item in 400 × 300 mm, 4.75 mm corners<")
  })
}

test "a radius that's negative or over half the shorter side exits with 2" with scenarios {
  with_tool(() => {
    for (radius, item, cause) in [
      ("150.001", tin, "Top: the corner's radius is over half the shorter side"),
      ("-1", peeler, `"drawers[0].corner": must be at least 0`),
    ] {
      expect run_job([with_corner(top, radius)], [item])
        == CommandResult { exit_code: 2, stderr: "foam: {cause}\n" }
      expect read_file("out/drawer-1-layer-1.svg") is none
    }

    stdout = """
      Drawer 1: Top (0 items in 400 × 300 mm, 150 mm corners)
      Left over:
        1 × Tin: thicker than every drawer's foam

      """
    expect run_job([with_corner(top, "150")], [tin]) == CommandResult { exit_code: 1, stdout }
  })
}

test "a round drawer is listed with its radius, and is kept only with that radius" with scenarios {
  with_tool(() => {
    round_top = with_corner(top, "6")
    expect run_job([round_top, deep], [knives(3), tin], "first") == CommandResult {
      stdout: """
        Drawer 1: Top (3 items in 400 × 300 mm, 6 mm corners)
            1-3  3 × Knife (2 layers, 20 mm)
        Drawer 2: Deep (1 item in 150 × 130 mm)
              4  1 × Tin (2 layers, 40 mm)
        Nothing is left over.

        """,
    }

    items: List<Text> = [knives(3), tin, peeler]
    expect run_job([round_top, with_corner(deep, "0")], items, "second --keep first")
      == CommandResult {
        stdout: """
          Drawer 1: Top (4 items in 400 × 300 mm, 6 mm corners)
              1-3  3 × Knife (2 layers, 20 mm)
                5  1 × Peeler (1 layer, 10 mm): new
          Drawer 2: Deep (1 item in 150 × 130 mm)
                4  1 × Tin (2 layers, 40 mm)
          Nothing is left over.

          """,
      }

    changed = "the size has changed since its liner was cut"
    expect run_job([top, deep], items, "out --keep second")
      == CommandResult { exit_code: 2, stderr: "foam: Top: {changed}\n" }
    expect run_job([round_top, with_corner(deep, "5")], items, "out --keep second")
      == CommandResult { exit_code: 2, stderr: "foam: Deep: {changed}\n" }
    expect read_file("out/drawer-1-layer-1.svg") is none
  })
}

// ## Keeping liners

test "a kit is changed four times, and each change keeps the one before" with scenarios {
  with_tool(() => {
    expect cut_first_kit() == CommandResult {
      stdout: """
        Drawer 1: Top (3 items in 400 × 300 mm)
            1-3  3 × Knife (2 layers, 20 mm)
        Drawer 2: Deep (1 item in 150 × 130 mm)
              4  1 × Tin (2 layers, 40 mm)
        Nothing is left over.

        """,
    }

    expect run_job([top, deep], [steel, knives(4), tin], "second --keep first") == CommandResult {
      stdout: """
        Drawer 1: Top (5 items in 400 × 300 mm)
            1-3  3 × Knife (2 layers, 20 mm)
              5  1 × Steel (2 layers, 20 mm): new
              6  1 × Knife (2 layers, 20 mm): new
        Drawer 2: Deep (1 item in 150 × 130 mm)
              4  1 × Tin (2 layers, 40 mm)
        Nothing is left over.

        """,
    }

    expect run_job([top, deep], [knives(2), peeler, mould], "third --keep second")
      == CommandResult {
        exit_code: 1,
        stdout: """
          Drawer 1: Top (3 items in 400 × 300 mm)
              1-2  2 × Knife (2 layers, 20 mm)
                3  1 × Knife (2 layers, 20 mm): plugged
                5  1 × Steel (2 layers, 20 mm): plugged
                6  1 × Knife (2 layers, 20 mm): plugged
                7  1 × Peeler (1 layer, 10 mm): new
          Drawer 2: Deep (0 items in 150 × 130 mm)
                4  1 × Tin (2 layers, 40 mm): plugged
          Left over:
            1 × Mould: no room left

          """,
      }

    expect run_job([spare, top], [tin, peeler, knives(3)], "fourth --keep third") == CommandResult {
      stdout: """
        Drawer 1: Spare (1 item in 300 × 200 mm)
              8  1 × Tin (1 layer, 40 mm): new
        Drawer 2: Top (4 items in 400 × 300 mm)
            1-3  3 × Knife (2 layers, 20 mm)
              5  1 × Steel (2 layers, 20 mm): plugged
              6  1 × Knife (2 layers, 20 mm): plugged
              7  1 × Peeler (1 layer, 10 mm)
        Dropped: Deep
        Nothing is left over.

        """,
    }

    expect run_job([top], [steel, knives(5), peeler], "fifth --keep fourth") == CommandResult {
      stdout: """
        Drawer 1: Top (7 items in 400 × 300 mm)
            1-3  3 × Knife (2 layers, 20 mm)
              5  1 × Steel (2 layers, 20 mm)
              6  1 × Knife (2 layers, 20 mm)
              7  1 × Peeler (1 layer, 10 mm)
              9  1 × Knife (2 layers, 20 mm): new
        Dropped: Spare
        Nothing is left over.

        """,
    }
  })
}

fn job_with_own_margins(items: [Str]) -> Text {
  """
    \{"clearance": 0.5, "wall": 4, "finger": 20, "drawers": [{imperial}],
     "items": [{items.join(", ")}]}
    """
}

test "a kit with its own margins is kept only with those, and a left-over may change"
    with scenarios {
  // An item may have a drawer's name.
  lids =
    `{"name": "Imperial", "quantity": 2, "thickness": 12.7, "outline": "M 0,0 H 60 V 40 H 0 Z"}`
  urn = `{"name": "Urn", "thickness": 22.701, "outline": "M 0,0 H 60 V 60 H 0 Z"}`
  unused = `{"name": "Spare", "quantity": 0, "thickness": 5, "outline": "M 0,0 H 50 V 20 H 0 Z"}`
  paddle = `{"name": "Paddle", "thickness": 5, "outline": "M 0,0 H 400 V 20 H 0 Z"}`
  first = job_with_own_margins([lids, whisk, urn, unused, paddle])
  with_tool(() => {
    write_file("job", first)
    expect run_command("job first") == CommandResult {
      exit_code: 1,
      stdout: """
        Drawer 1: Imperial (3 items in 300 × 200 mm)
            1-2  2 × Imperial (2 layers, 12.7 mm)
              3  1 × Whisk (3 layers, 22.7 mm)
        Left over:
          1 × Urn: thicker than every drawer's foam
          1 × Paddle: too large for any drawer that's deep enough

        """,
    }

    write_file("job", first.replace(`"wall": 4`, `"wall": 5`))
    expect_refusal(
      run_command("job out --keep first"),
      "the wall has changed from the 4 mm that was cut",
    )

    (thinner, one_lid) = (urn.replace("22.701", "22.7"), lids.replace(`: 2,`, `: 1,`))
    write_file("job", job_with_own_margins([thinner, one_lid, whisk, unused]))
    expect run_command("job out --keep first") == CommandResult {
      stdout: """
        Drawer 1: Imperial (3 items in 300 × 200 mm)
              1  1 × Imperial (2 layers, 12.7 mm)
              2  1 × Imperial (2 layers, 12.7 mm): plugged
              3  1 × Whisk (3 layers, 22.7 mm)
              4  1 × Urn (3 layers, 22.7 mm): new
        Nothing is left over.

        """,
    }
  })
}

fn cuts_in(path: Str) -> List<Text> {
  svg = read_file(path) else return []
  svg.lines().filter(line => line.starts_with("<polygon")).map(line => Text(line))
}

test "only a kept layer that gains a cut gets a sheet of new ones, until a later run"
    with scenarios {
  with_tool(() => {
    _ = cut_first_kit()
    _ = run_job([deep, spare, top], [knives(2), tin, mould], "second --keep first")
    _ = run_job([top, deep], [knives(2), tin, peeler], "out --keep second")
    for name in ["1-layer-1", "1-layer-2", "2-layer-1", "2-layer-2", "3-layer-1", "3-layer-2"] {
      expect read_file("second/drawer-{name}-new.svg") is none
      expect (read_file("out/drawer-{name}-new.svg") is not none) == (name == "1-layer-1")
    }

    (before, added) =
      (cuts_in("first/drawer-1-layer-1.svg"), cuts_in("out/drawer-1-layer-1-new.svg"))
    expect (before.size, added.size) == (3, 1)
    expect cuts_in("out/drawer-1-layer-1.svg") == before + added

    _ = run_command("job out")
    expect read_file("out/drawer-1-layer-1-new.svg") is none
  })
}

test "a mistake with --keep exits with 2, names its cause, and saves nothing" with scenarios {
  with_tool(() => {
    _ = cut_first_kit()
    before = read_file("first/cut-record.json") else panic("it was saved")
    write_file("edited/cut-record.json", before.replace(`"number":2`, `"number":1`))
    write_file("short/cut-record.json", before[..100])
    (thicker, deeper) = (knives(3).replace("14", "15"), deep.replace("20]", "20, 10]"))
    for (drawer, knife, arguments, cause) in [
      (Text(deep), thicker, "out --keep first", "Knife: the thickness has changed"),
      (deeper, knives(3), "out --keep first", "Deep: the layers have changed"),
      (
        Text(deep),
        knives(4),
        "./first --keep first",
        "the folder to keep is also the one to save in",
      ),
      (
        Text(deep),
        knives(3),
        "out --keep nowhere",
        `the record can't be used: "nowhere/cut-record.json": no such file`,
      ),
      (Text(deep), knives(3), "out --keep short", "the record can't be used"),
      (
        Text(deep),
        knives(3),
        "out --keep edited",
        "the record can't be used: pocket 1, for Knife in Top",
      ),
    ] {
      result = run_job([top, drawer], [knife, tin], arguments)
      expect (result.exit_code, result.stdout) == (2, "")
      expect result.stderr.starts_with("foam: {cause}")
      expect read_file("out/drawer-1-layer-1.svg") is none
        and read_file("out/cut-record.json") is none
      expect read_file("first/cut-record.json") == before
    }
  })
}

test "a record in which two drawers share a name is refused, after its other faults"
    with scenarios {
  with_tool(() => {
    write_file("old/cut-record.json", old_records.with_twin_drawers)
    expect_refusal(
      run_job([top], [whisk], "out --keep old"),
      "Top: two drawers in the record share this name",
    )

    write_file(
      "old/cut-record.json",
      old_records.with_twin_drawers.replace(`number": 0`, `number": -1`),
    )
    expect_refusal(
      run_job([top], [whisk], "out --keep old"),
      "the record can't be used: the last number is out of range",
    )
  })
}

test "a mistake in the job is reported ahead of any fault with the folder to keep" with scenarios {
  arguments =
    each("out --keep nowhere", "out --keep short", "out --keep twins", "twins --keep twins")
  twisted = whisk.replace("H 150 V 30 H 0", "L 90,60 L 90,0 L 0,40")
  with_tool(() => {
    write_file("twins/cut-record.json", old_records.with_twin_drawers)
    write_file("short/cut-record.json", old_records.with_twin_drawers[..100])
    expect_refusal(
      run_job([imperial], [twisted], arguments),
      "Whisk: the outline crosses itself after 0,0",
    )
  })
}

type Letter = Int where 0 <= it <= 3

test "whatever a job's names and quantities, a record that it saves can be kept" (
  drawer_names: [Letter; 2],
  entries: [(Letter, Letter); 3],
) with scenarios {
  set_time_limit(120s)
  names = ["A", "a", "A ", "B"]
  drawers = drawer_names.map(name => deep.replace("Deep", names[name]))
  items = entries.map(((name, quantity)) => box(names[name], 20, ", \"quantity\": {quantity}"))
  with_tool(() => {
    first = run_job(drawers, items, "first")
    expect (first.exit_code == 2) == (read_file("first/cut-record.json") is none)
    if first.exit_code != 2 { expect run_job(drawers, items, "out --keep first") == first }
  })
}

// ## Keeping a path that's written another way

const outline_changed =
  "foam: Knife: the outline has changed since its pocket was cut, so it needs a new name\n"

test "a curve that's rewritten in relative coordinates keeps its pocket" with scenarios {
  with_tool(() => {
    expect run_job([top], [curved_knife("Q 136.9,22.1 100,20")], "old") == only_in_top("Knife")
    expect run_job([top], [curved_knife("q -58.7,22.1 -95.6,20")], "out --keep old")
      == only_in_top("Knife")
    expect run_job([top], [curved_knife("q -58.7,22.1 -95.6,20.01")], "out --keep old")
      == CommandResult { exit_code: 2, stderr: outline_changed }
  })
}

test "a path is read as it was recorded, even if the record is then refused for a shared name"
    with scenarios {
  // The balance point is near enough only if the end, which is on a tie, is rounded up.
  bar = """
    \{"name": "Bar", "thickness": 5, "balance": [50.022, 10],
     "outline": "M 0,0 H 50.000501 V 20 H 0"}
    """
  rounded_down = bar.replace("50.000501", "50.000499")
  with_tool(() => {
    expect_refusal(run_job([top], [rounded_down]), "Bar: the balance point is beyond the outline")
    _ = run_job([top, deep], [bar], "old")
    cut = read_file("old/cut-record.json") else panic("it was saved")
    write_file("old/cut-record.json", cut.replace("Deep", "Top"))
    expect_refusal(
      run_job([top], [rounded_down], "out --keep old"),
      "Top: two drawers in the record share this name",
    )
  })
}

test "any knife is kept however its paths are written, unless it has really changed" (seed: u64)
    with scenarios {
  set_time_limit(120s)
  var rng = random.new(seed)
  knife = Knife(edit rng)
  [first, second, third, changed] = [knife, knife, knife, knife.changed()].map(drawn => {
    knife_along(drawn.outline(edit rng), drawn.sharp(edit rng))
  }) else panic("there are four")

  with_tool(() => {
    expect run_job([top], [first], "first") == only_in_top("Knife")
    expect run_job([top], [second], "second --keep first") == only_in_top("Knife")
    expect run_job([top], [third], "out --keep second") == only_in_top("Knife")
    expect read_file("first/drawer-1-check.svg") == saved("drawer-1-check.svg")
    expect run_job([top], [changed], "out --keep second")
      == CommandResult { exit_code: 2, stderr: outline_changed }
  })
}

// ## Keeping old records

test "the drawers of a record that has no corners are square" with scenarios {
  with_tool(() => {
    write_file("old/cut-record.json", old_records.without_corners)
    job = one_drawer.replace(`"items"`, `"clearance": 0, "wall": 0.1, "finger": 0.1, "items"`)
    write_file("square", job)
    stdout = """
      Drawer 1: Only (1 item in 90 × 60 mm)
            1  1 × Key (1 layer, 10 mm)
      Nothing is left over.

      """
    expect run_command("square out --keep old") == CommandResult { stdout }

    // A fresh run still cuts just what that one did.
    expect run_command("square fresh") == CommandResult { stdout }
    expect read_file("fresh/drawer-1-layer-1.svg") == saved("drawer-1-layer-1.svg")

    write_file("round", with_corner(job, "0.001"))
    stderr = "foam: Only: the size has changed since its liner was cut\n"
    expect run_command("round out --keep old") == CommandResult { exit_code: 2, stderr }
  })
}

test "an old pocket that lets its blade slide too far is plugged, once the job leaves that out"
    with scenarios {
  as_cut = top.replace("[10, 10]", "[10]")
  with_tool(() => {
    write_file("old/cut-record.json", old_records.with_sliding_blade)
    expect run_job([as_cut], [double_edged(5)], "out --keep old")
      == CommandResult { exit_code: 2, stderr: no_safe_place }

    stdout = """
      Drawer 1: Top (1 item in 400 × 300 mm)
            1  1 × Blade (1 layer, 10 mm): plugged
            2  1 × Peeler (1 layer, 10 mm): new
      Nothing is left over.

      """
    expect run_job([as_cut], [peeler], "next --keep old") == CommandResult { stdout }
    expect run_job([as_cut], [peeler], "out --keep next")
      == CommandResult { stdout: stdout.replace(": new", "") }
    expect record.read(saved("cut-record.json")).pockets[0].shape
      == record.read(old_records.with_sliding_blade).pockets[0].shape
  })
}
