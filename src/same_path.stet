// Recognizes a path that was read before, when it may have been written another way. Relative
// coordinates don't add up exactly. The error is far below a micrometre, but it can tip a tie in
// rounding a point or in counting a curve's steps, so either side of each tie is accepted.
part of outline

// In millimetres, the error in a long sum of coordinates, and in a point that's worked out from it.
const sum_error = 1e-10
const usual_doubt = 1e-5

// The error in a curve's count of steps.
const step_doubt = 0.001

// If the chord spans the whole ellipse, the centre moves by the square root of any error in it.
fn arc_doubt(radii: Position, span: F64) -> F64 {
  if span < 0.999_999 { return usual_doubt }
  usual_doubt + max(radii.x, radii.y) * (2.0 * sum_error / min(radii.x, radii.y)).sqrt()
}

// Of the points that the mark might round to, returns the nearest to the target.
fn Mark.rounded_toward(self, target: Point) -> Point {
  (low, high) = (@rounded(-@doubt), @rounded(@doubt))
  Point(target.x.clamp(low.x, high.x), target.y.clamp(low.y, high.y))
}

fn Mark.could_be(self, point: Point) -> Bool { @rounded_toward(point) == point }
fn Mark.could_merge_with(self, point: Point) -> Bool { is_same_spot(@rounded_toward(point), point) }

// Passes each piece of the path to `advance`, which returns none if it doesn't match.
fn follow_pieces<T: Plain>(path: Str, form: Form, start: T, advance: fn(T, [Mark]) -> T?) -> T? {
  (finer, coarser) = (draw(path, form, step_doubt), draw(path, form, -step_doubt))
  var reached = start
  for index, piece in finer {
    reached = try (advance(reached, piece) else advance(reached, coarser[index]))
  }

  reached
}

fn could_give_edges(path: Str, edges: [Segment]) -> Bool {
  if edges.is_empty() { return false }
  follow_pieces(path, :any_lines, 0, (done, piece) => match_edges(piece, edges, done)) == edges.size
}

// Returns how many of the edges are done after this piece.
fn match_edges(piece: [Mark], edges: [Segment], done: Int) -> Int? {
  for i in 0..piece.size - 1 {
    edge = try edges.get(done + i)
    if not (piece[i].could_be(edge.from) and piece[i + 1].could_be(edge.to)) { return none }
  }

  done + piece.size - 1
}

// `done` counts corners. An outline leaves out a point that's at the same spot as the `last`.
data Progress { done: Int, last: Point? }

fn could_give_corners(path: Str, corners: [Point]) -> Bool {
  if corners.is_empty() { return false }
  start = Progress { done: 0, last: none }
  end = follow_pieces(
    path,
    :one_loop,
    start,
    (so_far, piece) => match_corners(piece, corners, so_far),
  )
  end?.done == corners.size
}

fn match_corners(piece: [Mark], corners: [Point], so_far: Progress) -> Progress? {
  var progress = so_far
  for mark in piece {
    if corners.get(progress.done) is some(next) and mark.could_be(next) {
      progress = Progress { done: progress.done + 1, last: next }
    } else if not (progress.last is some(last) and mark.could_merge_with(last)) {
      // It also leaves out those that end the path beside its start.
      if progress.done < corners.size or not mark.could_merge_with(corners[0]) { return none }
      progress.last = mark.rounded_toward(corners[0])
    }
  }

  progress
}
