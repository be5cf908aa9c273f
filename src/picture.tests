import ./job { Margins }
import ./nest
import ./samples { drawer, item, sample_job, sample_plan }
import ./shapes { line, rectangle }
import ./sheet

fn texts(drawing: Str) -> Text {
  drawing.split('<')
    .filter(tag => tag.starts_with("text "))
    .filter_map(tag => tag.cut('>').1)
    .join("|")
}

test "a picture numbers each pocket, and lists its item and what's left over" {
  expect texts(draw(sample_job(), sample_plan(), 0))
    == "Drawer 1: Knives &amp; forks|3 items in 200 × 100 mm|1|2|3"
      + "|1-2|2 × Knife|1 layer, 10 mm|3|1 × Scoop &lt;8&gt;|2 layers, 30 mm"
      + "|Left over, with no pocket in any drawer|3 × Scoop &lt;8&gt;: no room left"
}

test "numbers run on into the next drawer" {
  expect texts(draw(sample_job(), Plan { ..sample_plan(), left_over: [] }, 1))
    == "Drawer 2: Side|1 item in 70 × 60 mm|4|4|1 × Scoop &lt;8&gt;|1 layer, 40 mm"
}

test "an empty drawer has a picture too" {
  expect texts(draw(sample_job(), Plan { pockets: [], left_over: [], last_number: 0 }, 1))
    == "Drawer 2: Side|0 items in 70 × 60 mm"
}

test "a sharp edge is red on its drawer's picture, over the pockets, and isn't on the sheets" {
  var marked = sample_plan()
  marked.pockets[0].shape.sharp = [line(12, 12, 58, 13)]
  (before, some(after)) = draw(sample_job(), marked, 0)
      .cut_text(`<line x1="12" y1="12" x2="58" y2="13" stroke="red"`)
    else panic("it's drawn")
  expect not before.contains("<line") and not after.contains("<line")
  expect not after.contains("<polygon")
  expect draw(sample_job(), marked, 1) == draw(sample_job(), sample_plan(), 1)
  expect sheet.draw(sample_job(), marked, 0, 0) == sheet.draw(sample_job(), sample_plan(), 0, 0)
}

test "a plugged pocket is crossed out, with its number but no item, sharp edge or tick box" {
  var changed = Plan { ..sample_plan(), left_over: [] }
  changed.pockets[1].status = :plugged
  changed.pockets[1].shape.sharp = [line(72, 12, 118, 12)]
  drawing = draw(sample_job(), changed, 0)
  expect texts(drawing)
    == "Drawer 1: Knives &amp; forks|2 items in 200 × 100 mm|1|2|3"
      + "|1|1 × Knife|1 layer, 10 mm|3|1 × Scoop &lt;8&gt;|2 layers, 30 mm"
  expect drawing.contains(svg.points(changed.pockets[1].shape.cut))
  expect not drawing.contains(svg.points(changed.pockets[1].shape.outline))
  expect drawing.count("<path") == 1 and drawing.contains(`d="M 72,12 L 118,30 M 118,12 L 72,30"`)
  expect not drawing.contains("<line")
  expect drawing.count(`fill="none" stroke="#1d232a"`) == 2
}

test "a picture doesn't tell new pockets from kept ones" {
  var changed = sample_plan()
  changed.pockets[0].status = :kept
  expect draw(sample_job(), changed, 0) == draw(sample_job(), sample_plan(), 0)
}

test "a picture shows its own liner's corners" {
  var job = sample_job()
  job.drawers[0].corner = 4750
  expect draw(job, sample_plan(), 0)
    .contains(`<rect width="200" height="100" rx="4.75" ry="4.75" fill="#2a3139"/>`)
  expect draw(job, sample_plan(), 1).contains(`<rect width="70" height="60" fill="#2a3139"/>`)
}

fn length_in(tag: Str, attribute: Str) -> F64 {
  rest = tag.cut_text(" {attribute}=\"").1 else panic("it has that attribute")
  (1000.0 * (rest.cut('"').0.to_float() else panic("it's a number"))).round()
}

// What's drawn later covers what's drawn earlier.
fn expect_every_number_shows(job: Job) {
  found = nest.nest(job)
  var badges = List<(Point, F64)>()
  for tag in draw(job, found, 0).split('<') {
    if not (tag.starts_with("circle") and tag.contains("#ffc21a")) { continue }
    (centre, radius) =
      (Point.rounded(length_in(tag, "cx"), length_in(tag, "cy")), length_in(tag, "r"))
    for (other, other_radius) in badges {
      expect centre.distance_to(other) >= radius + other_radius
    }

    expect radius + 1.0 >= F64(job.margins.finger) / 2.0
    badges.push((centre, radius))
  }

  expect badges.size == found.pockets.size
  after_a_number = draw(job, found, 0).cut_text("text-anchor").1 else panic("there's a pocket")
  expect not after_a_number.contains("<polygon")
}

test "small notches that are close together don't hide each other's numbers" {
  expect_every_number_shows(Job {
    margins: Margins { clearance: 200, wall: 1000, finger: 1000 },
    drawers: [drawer(36, 30)],
    items: [item(rectangle(0, 0, 30, 2), 5)],
  })
}

type Margin = Int where 100 <= it <= 12_000
type Side = Int where 1 <= it <= 25

test "every number shows, whatever the margins" (wall: Margin, finger: Margin, size: (Side, Side)) {
  expect_every_number_shows(Job {
    margins: Margins { clearance: 0, wall, finger },
    drawers: [drawer(70, 400)],
    items: [item(rectangle(0, 0, size.0, size.1), 6)],
  })
}
