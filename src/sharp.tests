import ./shapes { Spoke, at, fork, line, rectangle, star }

test "an edge strays if any of it does, even between ends that are on the outline" {
  bar = rectangle(0, 0, 300, 25)
  expect find_stray([line(0, 25, 300, 25), line(300, 25, 300, 0)], bar) is none
  expect find_stray([line(0, 25, 300, 25), line(100, 25, 300, 0)], bar) is not none

  // This runs across the tips of both prongs.
  slot = each(4, 5)
  expect (find_stray([line(0, 0, 10 + slot, 0)], fork(slot)) is none) == (slot == 4)
}

type Small = Int where -35 <= it <= 35
type Reach = Int where 1 <= it <= 20_000

test "the clear parts of a path are just those that keep the gap" (
  spokes: [Spoke; 7],
  ends: [Small; 4],
  gap: Reach,
) {
  (shape, path) = (star(spokes), line(ends[0], ends[1], ends[2], ends[3]))
  parts = clear_parts(path, shape.edges(), gap)
  for part in parts {
    expect path.distance_to(part.from) < 8.0 and path.distance_to(part.to) < 8.0
    expect shape.edges().all(edge => gaps.are_segments_apart(part, edge, gap))
  }

  for step in 0..=200 {
    spot = path.from.toward(path.to, F64(step) / 200.0)
    if shape.distance_to(spot) > F64(gap + 10) {
      expect parts.any(part => part.distance_to(spot) < 8.0)
    }
  }
}
