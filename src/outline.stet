// Reads an item's outline, and the edges that are marked on it, from SVG path data in millimetres,
// such as "M 0,0 H 90 V 20 H 0 Z".
part same_path

import math { tau }
import scan
import vectors { Vec2, vec2 }
import ./gaps
import ./geometry { Point, Polygon, Segment, millimetre, mm }
import ./slivers

// Within this reach, the product of two lengths in micrometres fits in an Int.
pub const max_millimetres = 10_000

// Curves become straight edges that stray from them by at most this many millimetres.
const flatness = 0.015

// No curve that stays in reach bends this hard. The hardest is a cubic that swings from corner to
// corner three times, at 136 times the reach.
const max_second_derivative = 200.0 * F64(max_millimetres)

// With rounding, the outline that's read is within this many micrometres of the one that was given.
pub const max_error = 21

pub data OutlineError { reason: Text }

type Position = Vec2<F64>

// S and T mirror the last control point of the curve before them, if it's of their own kind.
type Control = no_curve | quadratic(Position) | cubic(Position)

type Form = one_loop | any_lines

// A point on a path. If that were written another way, it might come out as much as `doubt` away.
data Mark { at: Position, doubt: F64 = usual_doubt }

// Each command draws one piece, from where the pen was, except that an M's is just its own point.
// That becomes `start`, which is where a Z returns to.
type Pen {
  extra_steps: F64,  // added to each curve's count, before that's rounded up
  start: Position = Vec2.zero(),
  at: Position = Vec2.zero(),
  control: Control = :no_curve,
  pieces: List<List<Mark>> = [],
}

// The numbers that follow one command. Its positions count from `origin`.
type Operands { scanner: scan.Scanner, origin: Position }

const separators = ascii_set(" ,\t\r\n")
const digits = ascii_set("0123456789")

// If some way of writing the path would give the corners that were read `before`, so does this.
pub fn read(path: Str, before: [Point] = []) -> Polygon {
  points = if could_give_corners(path, before) {
    copy before
  } else {
    draw(path, :one_loop).flat_map(piece => piece.map(mark => mark.rounded()))
  }

  var corners = List<Point>()
  for corner in points {
    if not (corners.last() is some(last) and is_same_spot(last, corner)) { corners.push(corner) }
  }

  while corners.size > 1 and is_same_spot(corners[0], corners[corners.size - 1]) {
    _ = corners.pop()
  }

  if corners.size < 3 { fail OutlineError { reason: "has fewer than three corners" } }
  shape = Polygon { corners }
  if gaps.find_crossing(shape) is some(edge) and not slivers.explain_crossings(shape) {
    fail OutlineError { reason: "crosses itself after {mm(edge.from.x)},{mm(edge.from.y)}" }
  }

  if shape.area() == 0 { fail OutlineError { reason: "has no area" } }
  shape
}

// These needn't close, and may be in several parts. `before` is used as it is for an outline.
pub fn read_edges(path: Str, before: [Segment] = []) -> List<Segment> {
  edges = if could_give_edges(path, before) {
    copy before
  } else {
    draw(path, :any_lines).flat_map(piece => {
      points = piece.map(mark => mark.rounded())
      List.filled_by(points.size - 1, i => Segment { from: points[i], to: points[i + 1] })
    })
  }

  if edges.all(edge => edge.from == edge.to) { fail OutlineError { reason: "draws no line" } }
  edges
}

// Drawing programs round their numbers, so a path may end just beside its start.
fn is_same_spot(a: Point, b: Point) -> Bool { a.distance_to(b) <= 5.0 }

fn Mark.rounded(self, shift: F64 = 0.0) -> Point {
  Point.rounded((@at.x + shift) * F64(millimetre), (@at.y + shift) * F64(millimetre))
}

// Returns the points along each piece of the path.
fn draw(path: Str, form: Form, extra_steps: F64 = 0.0) -> List<List<Mark>> {
  var operands = Operands { scanner: scan.new(path), origin: Vec2.zero() }
  var command = operands.next_command() else ' '
  if command.lower_ascii() != 'm' { fail OutlineError { reason: "must begin with M" } }

  var pen = Pen { extra_steps }
  pen.move_to(operands.position())
  while not operands.is_at_end() {
    command = operands.next_command() else operands.implied_after(command)
    if form is :one_loop and command.lower_ascii() is 'm' | 'z' {
      if command is 'Z' | 'z' and operands.is_at_end() { break }
      fail OutlineError { reason: "must be one loop, without holes or other parts" }
    }

    operands.origin = if command is 'a'..='z' { pen.at } else { Vec2.zero() }
    pen.follow(command, edit operands)
  }

  pen.pieces
}

fn Pen.follow(edit self, command: u8, edit operands: Operands) {
  before = replace(edit @control, :no_curve)
  if command.lower_ascii() != 'm' { @pieces.push([Mark { at: @at }]) }
  match command.lower_ascii() {
    'l' => @line_to(operands.position())
    'h' => @line_to(vec2(operands.origin.x + operands.number(), @at.y))
    'v' => @line_to(vec2(@at.x, operands.origin.y + operands.number()))
    'c' => @cubic_to(operands.position(), operands.position(), operands.position())
    's' => {
      first = if before is :cubic(control) { @mirror(control) } else { @at }
      @cubic_to(first, operands.position(), operands.position())
    }
    'q' => @quadratic_to(operands.position(), operands.position())
    't' => {
      middle = if before is :quadratic(control) { @mirror(control) } else { @at }
      @quadratic_to(middle, operands.position())
    }
    'a' => @arc_to(operands.arc(), operands.position())
    'm' => @move_to(operands.position())
    'z' => @line_to(@start)
    else => fail OutlineError { reason: "has an unknown command, {Char(command)}" }
  }
}

fn Pen.mirror(self, control: Position) -> Position { @at + @at - control }

fn Pen.move_to(edit self, start: Position) {
  @start = start
  @pieces.push([])
  @line_to(start)
}

fn Pen.line_to(edit self, end: Position, doubt: F64 = usual_doubt) {
  if not (is_in_reach(end.x) and is_in_reach(end.y)) { fail out_of_reach() }
  @at = end
  @pieces[@pieces.size - 1].push(Mark { at: end, doubt })
}

fn Pen.cubic_to(edit self, first: Position, second: Position, end: Position) {
  start = @at
  bend = max((start - first - first + second).length(), (first - second - second + end).length())
  steps = @step_count(6.0 * bend)
  for step in 1..steps {
    t = F64(step) / F64(steps)
    middle = first.mix(second, t)
    @line_to(start.mix(first, t).mix(middle, t).mix(middle.mix(second.mix(end, t), t), t))
  }

  @line_to(end)
  @control = :cubic(second)
}

fn Pen.quadratic_to(edit self, control: Position, end: Position) {
  @cubic_to(@at.mix(control, 2.0 / 3.0), end.mix(control, 2.0 / 3.0), end)
  @control = :quadratic(control)
}

data Arc { radii: Position, tilt: F64, is_large: Bool, is_clockwise: Bool }

// Works in a frame where the ellipse is a unit circle, and the chord's middle is the origin.
fn Pen.arc_to(edit self, arc: Arc, end: Position) {
  if min(min(arc.radii.x, arc.radii.y), (end - @at).length()) < 0.000001 { return @line_to(end) }

  middle = @at.mix(end, 0.5)
  half_chord = rotated(@at - middle, -arc.tilt)
  radii = arc.radii.scale(max(half_chord.over(arc.radii).length(), 1.0))  // Short radii stretch.
  start = half_chord.over(radii)
  rise = max(1.0 / start.length_squared() - 1.0, 0.0).sqrt()
  centre =
    vec2(start.y, -start.x).scale(if arc.is_large == arc.is_clockwise { -rise } else { rise })

  short_way = 2.0 * min(start.length(), 1.0).asin()
  angle = if arc.is_large { tau - short_way } else { short_way }
  sweep = if arc.is_clockwise { angle } else { -angle }
  steps = @step_count(max(radii.x, radii.y) * sweep * sweep)
  doubt = arc_doubt(radii, start.length())
  for step in 1..steps {
    turn = sweep * F64(step) / F64(steps)

    // Going by way of a centre that's very far off would round the arc away.
    on_circle = if is_in_reach(max(radii.x, radii.y)) {
      centre + rotated(start - centre, turn)
    } else {
      start + chord(start - centre, turn)
    }

    @line_to(middle + rotated(on_circle.times(radii), arc.tilt), doubt)
  }

  @line_to(end)
}

// How far the tip of a spoke moves as it turns.
fn chord(spoke: Position, radians: F64) -> Position {
  rotated(vec2(-spoke.y, spoke.x), radians / 2.0).scale(2.0 * (radians / 2.0).sin())
}

// A chord strays from a curve by at most an eighth of its second derivative, over steps squared.
fn Pen.step_count(self, second_derivative: F64) -> Int {
  if not (second_derivative <= max_second_derivative) { fail out_of_reach() }
  steps = (second_derivative / (8.0 * flatness)).sqrt() + @extra_steps
  steps.ceil().to_int() else panic("it's bounded")
}

fn rotated(v: Position, radians: F64) -> Position {
  (sin, cos) = (radians.sin(), radians.cos())
  vec2(v.x * cos - v.y * sin, v.x * sin + v.y * cos)
}

fn is_in_reach(number: F64) -> Bool { number.abs() <= F64(max_millimetres) + usual_doubt }

fn out_of_reach() -> OutlineError {
  OutlineError { reason: "reaches beyond {max_millimetres} mm" }
}

fn Operands.is_at_end(edit self) -> Bool {
  @scanner.skip_while(separators)
  @scanner.is_at_end()
}

fn Operands.next_command(edit self) -> u8? {
  @scanner.skip_while(separators)
  letter = try @scanner.peek_byte()
  if not letter.is_letter() { return none }
  _ = @scanner.next()
  letter
}

// Returns the command for numbers that have no letter of their own.
fn Operands.implied_after(self, command: u8) -> u8 {
  match command {
    'M' => 'L'
    'm' => 'l'
    'Z' | 'z' => fail OutlineError {
      reason: "needs a command at character {@scanner.offset() + 1}",
    }
    else => command
  }
}

// Numbers needn't be separated, so "1.5.5-2" is three of them.
fn Operands.number(edit self) -> F64 {
  @scanner.skip_while(separators)
  start = @scanner.offset()
  @skip_integer()
  if @scanner.eat(".") { @scanner.skip_while(digits) }
  if @scanner.eat("e") or @scanner.eat("E") { @skip_integer() }
  @scanner.text_since(start).to_float()
    else fail OutlineError { reason: "needs a number at character {start + 1}" }
}

fn Operands.skip_integer(edit self) {
  _ = @scanner.eat("-") or @scanner.eat("+")
  @scanner.skip_while(digits)
}

fn Operands.position(edit self) -> Position { @origin + vec2(@number(), @number()) }

fn Operands.flag(edit self) -> Bool {
  @scanner.skip_while(separators)
  if @scanner.eat("1") { return true }
  if @scanner.eat("0") { return false }
  fail OutlineError { reason: "needs a 0 or a 1 at character {@scanner.offset() + 1}" }
}

fn Operands.arc(edit self) -> Arc {
  Arc {
    radii: vec2(@number(), @number()).abs(),
    tilt: @number().to_radians(),
    is_large: @flag(),
    is_clockwise: @flag(),
  }
}
