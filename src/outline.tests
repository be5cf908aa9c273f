import random
import ./shapes { Spoke, at, line, rectangle, star }
import ./spellings { Knife }
import ./svg

fn refusal(path: Str) -> Text {
  _ = read(path) catch e { return e.reason }
  "accepted"
}

test "every spelling of a rectangle reads the same" {
  path = each(
    "M 5,5 L 95,5 L 95,25 L 5,25 Z",
    "M5 5 95 5 95 25 5 25",
    "m5,5 90,0 0,20-90,0 0-20.001z ",
    "M5 5H95V25H5z",
    "M+5.0.5e1h9E1v20h-90",
  )
  expect read(path) == rectangle(5, 5, 95, 25)
}

test "a circle's edges stay on the circle, even if its radius is given too short" {
  radius = each(30, 1)
  for edge in read("M 0,30 A {radius},{radius} 0 0 1 60,30 a{radius} {radius} 0 01-60 0").edges() {
    expect 29_980.0 < edge.distance_to(at(30, 30)) < 30_001.0
  }
}

test "an arc's flags choose its side and its size" {
  (flags, top, bottom) = each(("0 1", -2, 0), ("0 0", 0, 2), ("1 1", -8, 0), ("1 0", 0, 8))
  bounds = read("M 0,0 A 5,5 0 {flags} 8,0").bounds()
  expect (bounds.top - top * 1000).abs() <= 16 and (bounds.bottom - bottom * 1000).abs() <= 16
}

test "an ellipse can be tilted" {
  expect read("M 0,0 A 25,10 53.130102 0 1 30,40").distance_to(at(23, 14)) < 17.0
}

test "curves pass through their midpoints" {
  expect read("M 0,0 Q 20,40 40,0").distance_to(at(20, 20)) < 17.0
  expect read("M 0,0 c 0,40 40,40 40,0").distance_to(at(20, 30)) < 17.0
}

test "S and T carry on smoothly" {
  expect read("M0 0C0 9 9 9 9 0S20-9 20 0V30H0") == read("M0 0C0 9 9 9 9 0C9-9 20-9 20 0V30H0")
  expect read("M0 0Q5 9 10 0T20 0V30H0") == read("M0 0Q5 9 10 0Q15-9 20 0V30H0")
}

test "a bad outline is refused with its reason" {
  expect refusal("") == "must begin with M"
  expect refusal("M 0,0 9,9") == "has fewer than three corners"
  expect refusal("M 0,0 5,5 9,9") == "has no area"
  expect refusal("M 0,0 9,9 9,0 0,9") == "crosses itself after 0,0"
  expect refusal("M 0,0 H 9 V 9 Z M 1,1") == "must be one loop, without holes or other parts"
  expect refusal("M 0,0 X 9") == "has an unknown command, X"
  expect refusal("M 0,0 L 9") == "needs a number at character 10"
  expect refusal("M 0,0 A 5,5 0 2 0 8,0") == "needs a 0 or a 1 at character 15"
  expect refusal("M 0,0 h 9000 9000 v 9") == "reaches beyond 10000 mm"
  expect refusal("M 0,0 Q 1e300,0 9,9") == "reaches beyond 10000 mm"
}

test "a damaged path is refused, or has an area" (position: u8, new_byte: Ascii) {
  var path = copy "M1 2h30.5c5 0 9 4 9 9s-4 9-9 9q-5 3-9 0t-9 0A9 6e1 10 0 1 1 12V5z".bytes
  path[Int(position) % path.size] = new_byte
  shape = read(path.utf8_lossy()) catch _ { return }
  expect shape.area() > 0
}

test "a crescent's horn and a needle's point don't cross themselves" {
  expect refusal("M0 0A52 52 0 0 1 104 0H100A50 50 0 0 0 0 0") == "accepted"
  expect refusal("M0 0C50 0 80 0 100-10V10C80 0 50 0 0 0Z") == "accepted"
}

test "a path that was rounded to two places may end just past its start" {
  expect refusal("m0 0h100v20h-100v-20.01z") == "accepted"
}

type Extent = Int where 1 <= it <= 150
type Swell = Int where 1 <= it <= 6
type Miss = Int where -30 <= it <= 30

test "two curves may meet in a point, however fine" (radius: Extent, swell: Swell, bend: Extent) {
  outer = radius + swell
  for path in [
    "M0 0A{outer} {outer} 0 0 1 {2 * outer} 0H{2 * radius}A{radius} {radius} 0 0 0 0 0",
    "M{2 * outer} 0A{outer} {outer} 0 0 0 0 0A{radius} {radius} 0 0 1 {2 * radius} 0",
    "M0 0C{radius} 0 150 0 200 {bend}v{swell}C150 0 {radius} 0 0 0",
  ] {
    expect refusal(path) == "accepted"
  }
}

test "a path may miss its start by a few hundredths, on any side" (
  spokes: [Spoke; 7],
  miss: (Miss, Miss),
) {
  corners = star(spokes).corners
  drawn = Polygon { corners: corners + [corners[0].plus(Point(miss.0, miss.1))] }
  expect read("M{svg.points(drawn)}").corners[..7] == corners
}

test "a twist that's wide enough to see is refused, however closely it's traced" (
  tail: Extent,
  fifths: Swell,
  steps: Extent,
) {
  (tip, heel) = (Point((100 + tail) * millimetre, -200 * fifths), at(100, 1))
  back = List.filled_by(steps + 1, step => tip.toward(heel, F64(step) / F64(steps)))
  corners = back + [at(0, 30), at(0, 0), at(100 + tail, 0)]
  for way in [corners, corners.reversed()] {
    expect refusal("M{svg.points(Polygon { corners: way })}").starts_with("crosses itself")
  }
}

test "a slicer's spine may be an arc whose radius is over 10,000 mm" {
  expect refusal("M 0,0 A 12000,12000 0 0 1 300,0 V 25 H 0 Z") == "accepted"
  expect refusal("M 0,0 A 12000,12000 0 1 1 300,0 V 25 H 0 Z") == "reaches beyond 10000 mm"
}

type Digit = Int where 1 <= it <= 9
type Exponent = Int where 3 <= it <= 150

// The path is accepted just if it's within reach, and then it rises to `height` above y = 0.
fn expect_rises_to(path: Str, height: F64) {
  if height > 10_000.0 {
    expect refusal(path) == "reaches beyond 10000 mm"
  } else {
    expect refusal(path) == "accepted"
    expect (F64(read(path).bounds().top) + height * 1000.0).abs() <= F64(max_error)
  }
}

test "an arc of any radius is judged by where it goes" (digit: Digit, exponent: Exponent) {
  for power in [3, 4, 5, exponent, 2 * exponent] {
    radius = F64(digit) * 10.0.powi(power)
    rise = 22_500.0 / (radius * (1.0 + (1.0 - (150.0 / radius).powi(2)).sqrt()))
    arc = "M 0,0 A {digit}e{power},{digit}e{power} 0"
    expect_rises_to("{arc} 0 1 300,0 V 25 H 0", rise)
    expect_rises_to("{arc} 1 1 300,0 V 25 H 0", 2.0 * radius - rise)
  }
}

test "the tip of an ellipse keeps its shape, however long that is" (
  digit: Digit,
  exponent: Exponent,
) {
  // It's as good as a parabola.
  (across, along) = ("1e{exponent + 3}", "{digit}e{2 * exponent + 3}")
  expect_rises_to("M 0,0 A {across},{along} 0 0 1 200,0 V 25 H 0", 5.0 * F64(digit))
}

type Far = Int where 1 <= it <= 30_000

test "a step, a control point or a tilt may be any number that keeps the path in reach" (far: Far) {
  for size in [far, 10_000 + far] {
    expect_rises_to("M 0,10000 v -{10_000 + size} h 9 V 10000", F64(size))
    expect_rises_to("M 0,0 Q 50,-{size} 100,0", F64(size) / 2.0)
    expect_rises_to("M 0,0 C 0,-{size} 100,-{size} 100,0", F64(size) * 0.75)
    expect_rises_to("M 0,0 A 50,20 {180 * size} 0 1 100,0", 20.0)
  }
}

test "a curve may swing from corner to corner of the limits" {
  swing = "M -10000,-10000 C 49999,49999 -49999,-49999 10000,10000"
  expect read_edges(swing).size > 1000
}

test "numbers that are too large to work with are refused" {
  path = each(
    "M 0,0 C 1e308,0 -1e308,0 9,9",
    "M 0,0 A 5,5 0 0 1 1e308,1e308",
    "M 0,0 A 1e308,1e308 0 1 1 9,0",
    "M 0,0 A 1e308,5 0 0 1 0,9",
  )
  expect refusal(path) == "reaches beyond 10000 mm"
}

test "edges needn't close, and each M starts another" {
  path = each("M 5,5 H 9 M 20,0 L 20,7 30,7", "m5 5h4m11-5 0 7 10 0", "M1 1M5 5 9 5M20 0V7H30M0 0")
  expect read_edges(path) == [line(5, 5, 9, 5), line(20, 0, 20, 7), line(20, 7, 30, 7)]
}

test "Z draws the line back to the last M, and the path carries on from there" {
  closed: List<Segment> = [line(0, 0, 1, 0), line(5, 5, 9, 5), line(9, 5, 9, 8), line(9, 8, 5, 5)]
  expect read_edges("M0 0H1M5 5H9V8Z") == closed
  expect read_edges("M0 0H1M5 5H9V8zv2") == closed + [line(5, 5, 5, 7)]
  expect read_edges("M0 0H1M5 5H9V8zm1 1h2") == closed + [line(6, 6, 8, 6)]
}

test "edges take the same curves and arcs as an outline" {
  path = "M1 2h30.5c5 0 9 4 9 9s-4 9-9 9q-5 3-9 0t-9 0A9 6e1 10 0 1 1 12V5z"
  expect read_edges(path) == read(path).edges()
}

test "a line of no length marks a point, if there's another line" {
  expect read_edges("M0 0H1M5 5Z") == [line(0, 0, 1, 0), line(5, 5, 5, 5)]
}

fn edges_refusal(path: Str) -> Text {
  _ = read_edges(path) catch e { return e.reason }
  "accepted"
}

test "bad edges are refused with their reason" {
  expect edges_refusal("") == "must begin with M"
  expect edges_refusal(each("M 5,5", "M 5,5 Z M 9,9 L 9,9 M 1,1")) == "draws no line"
  expect edges_refusal("M 0,0 H 9 Z 5,5") == "needs a command at character 13"
  expect edges_refusal("M 0,0 H 9 M 5") == "needs a number at character 14"
  expect edges_refusal("M 0,0 H 10001") == "reaches beyond 10000 mm"
}

test "a path is read as it was before, however it's written, unless it has changed" (seed: u64) {
  var rng = random.new(seed)
  for _ in 0..10 {
    knife = Knife(edit rng)
    (shape, edges) = (read(knife.outline(edit rng)), read_edges(knife.sharp(edit rng)))
    expect read(knife.outline(edit rng), shape.corners) == shape
    expect read_edges(knife.sharp(edit rng), edges) == edges
    expect read(knife.changed().outline(edit rng), shape.corners) != shape
    expect read_edges(knife.changed().sharp(edit rng), edges) != edges
  }
}

test "a curve or an arc may be written with another command or other numbers" {
  (first, second) = each(
    ("Q 45.1,-11.9 90.1,0.1", "C 30.1,-7.9 60.1,-7.9 90.1,0.1"),
    ("Q 20.3,9 30.7,0.2 T 60.5,0", "q 20.2,8.9 30.6,0.1 q 10.4,-8.8 29.8,-0.2"),
    ("A 45.0005,45.0005 0 0 1 90.101,0.1", "a 1,1 37 1 1 90.001,0"),
  )
  shape = read("M 0.1,0.1 {first} V 30 H 0")
  expect read("M 0.1,0.1 {second} V 30 H 0", shape.corners) == shape
}

test "a path that gains, loses or moves a point isn't read as it was before" {
  before = "M 0,0 H 50 Q 70,10 50,20 H 20 L 0,10"
  path = each(
    "M 0.001,0 H 50 Q 70,10 50,20 H 20 L 0,10",
    "M 0,0 H 50 Q 70.001,10 50,20 H 20 L 0,10",
    "M 0,0 H 25 50 Q 70,10 50,20 H 20 L 0,10",
    "M 0,0 H 50 Q 70,10 50,20 H 20",
    "M 0,0 H 50 Q 70,10 50,20 H 20 L 0,10 V 0.006",
  )
  expect read(path, read(before).corners) == read(path) and read(path) != read(before)
  expect read_edges(path, read_edges(before)) == read_edges(path)
}

test "relative steps may add up to just the limit" {
  expect read("M 9999.7,0 h 0.1 0.1 0.1 v 9 H 0").bounds().right == 10_000_000
}
