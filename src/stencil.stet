// Shapes the pocket for an item: its outline with clearance all round, and a finger notch.
import ./allowances { cut_spare, sliding_spare }
import ./contour { Stroke }
import ./finger_track
import ./geometry { Bounds, Point, Polygon, Segment }
import ./job { Item, Margins }
import ./room { Room }
import ./sharp
import ./sliding
import ./squaring { Lie }

// A notch runs on from the fingertip's middle, by this fraction of the way to the item.
const notch_run_on = 0.6

// A notch that has to move is tried at places that are at most this far apart.
const place_spacing = 500

pub data Stencil {
  outline: Polygon,
  balance: Point,
  notch: Point,  // where the middle of the fingertip goes
  cut: Polygon,  // one line around both the pocket and its notch
  sharp: List<Segment> = [],
  lie: Lie = :tidy,
}

// Returns the stencil whose notch is at the nearest safe place to the balance point. If the item's
// other side is nearly as good, a second has its notch there, since it may nest where the first
// doesn't. Each comes in every lie. There are none if no place is safe.
pub fn for_item(item: Item, margins: Margins) -> List<Stencil> {
  in_every_lie(item, with_usual_notches(item, margins))
}

// Returns the stencils to use in the room, which are the item's usual ones unless its
// notch has to move. There are none if it's too large even then.
pub fn for_room(item: Item, margins: Margins, usual: [Stencil], room: Room) -> List<Stencil> {
  claim if can_turn_to_fit(usual, room) { result == usual }
  claim result.is_empty() != can_fit(item, margins, usual, room)
  claim result.is_empty() or can_turn_to_fit(result, room)

  if turns_to_fit(usual, room) { return usual }
  with_moved_notch(item, margins, room)
}

fn in_every_lie(item: Item, drawn: [Stencil]) -> List<Stencil> {
  Lie.all.flat_map(lie => {
    degrees = lie.degrees_for(item.outline)
    drawn.map(shape => Stencil { ..shape.map(point => point.turned_finely(degrees)), lie })
  })
}

pub fn Stencil.map(self, move: fn(Point) -> Point) -> Stencil {
  Stencil {
    outline: @outline.map(move),
    balance: move(@balance),
    notch: move(@notch),
    cut: @cut.map(move),
    sharp: @sharp.map(edge => Segment { from: move(edge.from), to: move(edge.to) }),
    lie: @lie,
  }
}

pub fn Stencil.turned(self, degrees: Int) -> Stencil { @map(point => point.turned(degrees)) }

// Whether one of the stencils has a cut that goes in the room, at some whole degree.
pub spec fn can_turn_to_fit(stencils: [Stencil], room: Room) -> Bool {
  opaque
  any degrees in 0..180 {
    any upright in stencils {
      upright.turned(degrees) returns _ and room.has_place_for(upright.turned(degrees).cut)
    }
  }
}

// Whether the item goes in the room, with a usual notch or a moved one.
pub spec fn can_fit(item: Item, margins: Margins, usual: [Stencil], room: Room) -> Bool {
  opaque
  can_turn_to_fit(usual, room)
    or (with_moved_notch(item, margins, room) returns _
      and can_turn_to_fit(with_moved_notch(item, margins, room), room))
}

fn turns_to_fit(stencils: [Stencil], room: Room) -> Bool {
  claim result == can_turn_to_fit(stencils, room)

  for degrees in 0..180 {
    for shape in stencils {
      if room.find_offset(shape.turned(degrees).cut) is none { continue }
      return true
    }
  }

  false
}

// A pocket that has no notch yet, once it's turned. It reaches `margin` beyond the outline.
data Turn { degrees: F64, outline: Polygon, margin: Size }

// A notch at one of the places that it may move to, which are numbered from the nearest.
// `far_corner` is the position of the outline's corner that's furthest from it.
data Notch { place: Size, stroke: Stroke, far_corner: Size }

// Returns the stencils with a notch at the nearest place that lets the cut go in the room,
// if there is one.
fn with_moved_notch(item: Item, margins: Margins, room: Room) -> List<Stencil> {
  claim result.is_empty() or can_turn_to_fit(result, room)

  turns =
    every_turn(item.outline, margins).filter(turn => turn.bounds().fits_in(room.width, room.length))
  if turns.is_empty() { return [] }
  places = places_to_move_to(item, margins)
  var notches = List.filled_by(places.size, place => {
    Notch {
      place,
      stroke: notch_stroke(item.outline, places[place], margins.finger),
      far_corner: item.outline.corners.find_max_by(corner => corner.distance_to(places[place]))
        else panic("there's a corner"),
    }
  })

  // Tracing a cut is slow, so a place is chosen by its strokes. If the traced cut comes out a hair
  // too large, the next choice leaves room for that.
  for spare in [0, cut_spare / 2] {
    shape = first_safe_to_fit(item, margins, edit notches, turns, room.shrunk(spare)) else break
    stencils = in_every_lie(item, [shape])
    if turns_to_fit(stencils, room) { return stencils }
  }

  []
}

// Each whole degree of each lie. Half a circle is enough, since the other half has the same boxes.
fn every_turn(outline: Polygon, margins: Margins) -> List<Turn> {
  Lie.all.flat_map(lie => {
    square = lie.degrees_for(outline)
    List.filled_by(180, whole => {
      degrees = square + F64(whole)
      turned = outline.map(corner => corner.turned_finely(degrees))
      Turn { degrees, outline: turned, margin: margins.clearance + cut_spare }
    })
  })
}

// Returns the stencil for the first of the notches that fits and is safe. Those before it are
// dropped.
fn first_safe_to_fit(
  item: Item,
  margins: Margins,
  edit notches: List<Notch>,
  turns: [Turn],
  room: Room,
) -> Stencil? {
  loop {
    place = try first_to_fit(notches, turns, room)
    notches.retain(notch => notch.place >= place)
    spot = notches[0].middle()
    if with_safe_notch(item, spot, margins) is some(shape) { return shape }
    notches.retain(notch => not is_same_place(notch.middle(), spot, margins.finger))
  }
}

// Returns the place of the first of the notches that fits the room at some turn.
fn first_to_fit(notches: [Notch], turns: [Turn], room: Room) -> Size? {
  var first: Size? = none
  for turn in turns {
    box = turn.bounds()
    var hopeful = List<Notch>()
    for upright in notches {
      if upright.place == first { break }
      notch = turn.apply_to(upright)
      if box.union(notch.bounds()).fits_in(room.width, room.length)
          and turn.could_span(notch, room) {
        hopeful.push(notch)
      }
    }

    first = turn.find_place(hopeful, room, room.offsets_for(box)) else first
  }

  first
}

// Returns the place of the first notch that's in the room, with its pocket, at one of the offsets.
// A round item has thousands of places, so they share one search.
fn Turn.find_place(self, notches: [Notch], room: Room, offsets: Bounds) -> Size? {
  if notches.is_empty() or not @could_fit(room, offsets) { return none }
  hopeful = notches.filter(notch => notch.could_fit(room, offsets))
  best = try hopeful.first()
  Point { x, y } = offsets.middle()
  middle = Bounds { left: x, top: y, right: x, bottom: y }
  if best.could_fit(room, middle) and @could_fit(room, middle) { return best.place }

  (first, second) = offsets.halves()
  found = @find_place(hopeful, room, first) else return @find_place(hopeful, room, second)
  @find_place(hopeful.filter(notch => notch.place < found), room, second) else found
}

fn Turn.bounds(self) -> Bounds { @outline.bounds().grown(@margin) }

fn Turn.apply_to(self, notch: Notch) -> Notch {
  Segment { from, to } = notch.stroke.segment
  turned = Segment { from: from.turned_finely(@degrees), to: to.turned_finely(@degrees) }
  Notch { ..notch, stroke: Stroke { ..notch.stroke, segment: turned } }
}

// A plate that just misses a round room does so at every place, which the search is slow to find.
fn Turn.could_span(self, notch: Notch, room: Room) -> Bool {
  apart = notch.middle().minus(@outline.corners[notch.far_corner])
  room.could_hold_pair(apart, notch.stroke.radius, @margin)
}

fn Turn.could_fit(self, room: Room, offsets: Bounds) -> Bool {
  room.could_hold_discs(@outline.corners, @margin, offsets)
}

fn Notch.middle(self) -> Point { @stroke.segment.from }
fn Notch.bounds(self) -> Bounds { @stroke.segment.bounds().grown(@stroke.radius) }

fn Notch.could_fit(self, room: Room, offsets: Bounds) -> Bool {
  room.could_hold_discs([@stroke.segment.from, @stroke.segment.to], @stroke.radius, offsets)
}

// Returns places that are at most a finger further from the balance point than the nearest safe
// one, with the nearest first. One that's right on that limit isn't lost to the track's error.
fn places_to_move_to(item: Item, margins: Margins) -> List<Point> {
  places = places_along(clear_track(item, margins.finger), item.balance)
  nearest = first_safe(item, places, margins) else return []
  limit = nearest.reach() + F64(margins.finger + contour.max_error)
  places.filter(place => nearest.reach() <= place.distance_to(item.balance) <= limit)
}

// An item needs one of these to have a stencil.
pub fn has_safe_place(item: Item, margins: Margins) -> Bool {
  item.sharp.is_empty()
    or nearest_safe(item, clear_track(item, margins.finger), margins) is not none
}

// Whether some place would be safe if the item couldn't slide.
pub fn has_clear_place(item: Item, finger: Int) -> Bool {
  item.sharp.is_empty() or not clear_track(item, finger).is_empty()
}

// Returns where the middle of a fingertip is clear of the sharp edges, as the finger goes around
// the item.
fn clear_track(item: Item, finger: Int) -> List<Segment> {
  sharp.safe_parts(finger_track.around(item.outline, finger), item.sharp, finger)
}

// Returns each part's nearest spot, with the nearest first.
fn nearest_spots(track: [Segment], balance: Point) -> List<Point> {
  track.map(part => part.nearest_to(balance)).sorted_by(spot => spot.distance_to(balance))
}

// Returns places all along the track, with the nearest first.
fn places_along(track: [Segment], balance: Point) -> List<Point> {
  track
    .flat_map(part => part.points_along(place_spacing) + [part.nearest_to(balance)])
    .sorted_by(place => place.distance_to(balance))
}

fn with_usual_notches(item: Item, margins: Margins) -> List<Stencil> {
  track = clear_track(item, margins.finger)
  nearest = nearest_safe(item, track, margins) else return []
  near_side = nearest.notch.minus(item.balance)
  far_spots = nearest_spots(track, item.balance).filter(spot => {
    spot.minus(item.balance).dot(near_side) < 0
      and spot.distance_to(item.balance) <= nearest.reach() + F64(margins.finger / 2)
  })

  opposite = first_safe(item, far_spots, margins) else return [nearest]
  [nearest, opposite]
}

fn nearest_safe(item: Item, track: [Segment], margins: Margins) -> Stencil? {
  spots = nearest_spots(track, item.balance)
  with_safe_notch(item, try spots.first(), margins)
    else first_safe(item, places_along(track, item.balance), margins)
}

fn first_safe(item: Item, places: [Point], margins: Margins) -> Stencil? {
  var refused = List<Point>()
  for place in places {
    if refused.any(other => is_same_place(place, other, margins.finger)) { continue }
    if with_safe_notch(item, place, margins) is some(shape) { return shape }
    refused.push(place)
  }

  none
}

// Each place that's tried needs a cut traced, and a wide finger would have thousands of them.
fn is_same_place(a: Point, b: Point, finger: Int) -> Bool { a.distance_to(b) <= F64(finger / 100) }

// Returns the stencil as the item was drawn, unless it could slide too far with a notch there.
fn with_safe_notch(item: Item, notch: Point, margins: Margins) -> Stencil? {
  cut = cut_line(item.outline, notch, margins)
  shape = Stencil {
    outline: copy item.outline,
    balance: item.balance,
    notch,
    cut,
    sharp: item.sharp,
  }

  if sliding.is_safe(shape, margins, sliding_spare) { shape } else { none }
}

fn Stencil.reach(self) -> F64 { @notch.distance_to(@balance) }

fn cut_line(outline: Polygon, notch: Point, margins: Margins) -> Polygon {
  var ink = contour.strokes(outline, margins.clearance + cut_spare)
  ink.push(notch_stroke(outline, notch, margins.finger))

  // Foam that's thinner than a wall would tear off, so it's cut out with the pocket.
  contour.roll_around(ink, margins.wall / 2 + cut_spare)
}

// A circle would meet the pocket at a narrow neck, so the notch runs on toward the item.
fn notch_stroke(outline: Polygon, notch: Point, finger: Int) -> Stroke {
  mouth = notch.toward(outline.nearest_to(notch), notch_run_on)
  Stroke { segment: Segment { from: notch, to: mouth }, radius: finger / 2 + cut_spare }
}
