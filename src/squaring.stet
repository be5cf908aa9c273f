// Squares up an outline, which may have been traced at any angle.
import ./geometry { Bounds, Point, Polygon }

// How an outline is squared up before it's nested. Either may fit a drawer that the other doesn't.
pub type Lie =
  // As it was drawn, so that a knife's spine stays level, unless some whole degree is far better.
  | tidy
  // In its smallest box, however it was traced.
  | tightest

pub fn Lie.degrees_for(self, outline: Polygon) -> F64 {
  whole = turn_to_smallest_box(outline, List.filled_by(90, degrees => F64(degrees)))
  match self {
    :tidy => if box_area(outline, whole) * 10 < box_area(outline, 0.0) * 9 { whole } else { 0.0 }
    :tightest => refined_turn(outline, whole)
  }
}

// Returns the corners of the box around the outline, in order, at whatever slant that lies.
pub fn box_corners(outline: Polygon) -> List<Point> {
  degrees = Lie.tidy.degrees_for(outline)
  Bounds { left, top, right, bottom } =
    outline.map(corner => corner.turned_finely(degrees)).bounds()
  [Point(left, top), Point(right, top), Point(right, bottom), Point(left, bottom)].map(
    corner => corner.turned_finely(-degrees)
  )
}

// Halves its step each time, down to a ten-thousandth of a degree.
fn refined_turn(outline: Polygon, whole_degrees: F64) -> F64 {
  var best = whole_degrees, step = 0.5
  while step > 0.0001 {
    best = turn_to_smallest_box(outline, [best, best - step, best + step])
    step /= 2.0
  }

  best
}

fn turn_to_smallest_box(outline: Polygon, turns: [F64]) -> F64 {
  turns.min_by(degrees => box_area(outline, degrees)) else panic("there's a turn to try")
}

fn box_area(outline: Polygon, degrees: F64) -> Int {
  bounds = outline.map(corner => corner.turned_finely(degrees)).bounds()
  bounds.width() * bounds.height()
}
