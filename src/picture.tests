import ./shapes { sample_job, sample_plan }

fn texts(drawing: Str) -> Text {
  drawing.split('<')
    .filter(tag => tag.starts_with("text "))
    .filter_map(tag => tag.cut('>').1)
    .join("|")
}

test "a picture numbers each pocket, and lists its item and what's left over" {
  expect texts(draw(sample_job(), sample_plan(), 0))
    == "Drawer 1: Knives &amp; forks|3 items in 200 × 100 mm|1|2|3"
      + "|1-2|2 × Knife|1 layer, 10 mm|3|1 × Scoop &lt;8&gt;|2 layers, 30 mm"
      + "|Left over, with no pocket in any drawer|3 × Scoop &lt;8&gt;: no room left"
}

test "numbers run on into the next drawer" {
  expect texts(draw(sample_job(), Plan { ..sample_plan(), left_over: [] }, 1))
    == "Drawer 2: Side|1 item in 70 × 60 mm|4|4|1 × Scoop &lt;8&gt;|1 layer, 40 mm"
}

test "an empty drawer has a picture too" {
  expect texts(draw(sample_job(), Plan { pockets: [], left_over: [] }, 1))
    == "Drawer 2: Side|0 items in 70 × 60 mm"
}
