import ./samples { sample_job, sample_plan }

test "a sheet is full size, with its pockets and then its edge" {
  expect draw(sample_job(), sample_plan(), 0, 1) == """
    <svg xmlns="http://www.w3.org/2000/svg" width="200mm" height="100mm" viewBox="0 0 200 100">
    <title>Knives &amp; forks, layer 2 of 3: 20 mm foam</title>
    <polygon fill="none" stroke="red" stroke-width="0.1" points="130,10 180,10 180,50 130,50"/>
    <rect fill="none" stroke="red" stroke-width="0.1" width="200" height="100"/>
    </svg>

    """
}

test "each layer has just the pockets that reach it" {
  (drawer, layer, count) = each((0, 0, 3), (0, 1, 1), (0, 2, 0), (1, 0, 1))
  expect draw(sample_job(), sample_plan(), drawer, layer).count("<polygon") == count
}

test "a sheet of new cuts has the same page, with no old cut and no edge" {
  var plan = sample_plan()
  plan.pockets[0].status = :kept
  plan.pockets[2].status = :plugged
  expect draw_new(sample_job(), plan, 0, 0) == """
    <svg xmlns="http://www.w3.org/2000/svg" width="200mm" height="100mm" viewBox="0 0 200 100">
    <title>Knives &amp; forks, layer 1 of 3: 10 mm foam, new cuts only</title>
    <polygon fill="none" stroke="red" stroke-width="0.1" points="70,10 120,10 120,50 70,50"/>
    </svg>

    """
  expect draw_new(sample_job(), plan, 0, 1) is none
  expect draw(sample_job(), plan, 0, 0) == draw(sample_job(), sample_plan(), 0, 0)
}

test "round corners change just the edge, on every layer" {
  var job = sample_job()
  job.drawers[0].corner = 4750
  layer = each(0..3)
  expect draw(job, sample_plan(), 0, layer) == draw(sample_job(), sample_plan(), 0, layer)
    .replace(`height="100"/>`, `height="100" rx="4.75" ry="4.75"/>`)
  expect draw_new(job, sample_plan(), 0, layer) == draw_new(sample_job(), sample_plan(), 0, layer)
  expect draw(job, sample_plan(), 1, 0) == draw(sample_job(), sample_plan(), 1, 0)
}
