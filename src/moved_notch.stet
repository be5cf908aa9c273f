// Moves an item's notch, for a room that the item is too large for with its usual ones.
import ./allowances { cut_spare, refit_spare }
import ./contour { Stroke }
import ./geometry { Bounds, Point, Polygon, Segment }
import ./job { Item, Margins }
import ./notching
import ./room { Room }
import ./squaring { Lie }
import ./stencil { Stencil, can_turn_to_fit, turns_to_fit }

// A pocket that has no notch yet, once it's turned. It reaches `margin` beyond the outline.
data Turn { degrees: F64, outline: Polygon, margin: Size }

// A notch at one of the places that it may move to, which are numbered from the nearest.
// `far_corner` is the position of the outline's corner that's furthest from it.
data Notch { place: Size, stroke: Stroke, far_corner: Size }

// Returns the stencils to use in the room, which are the item's usual ones unless its
// notch has to move. There are none if it's too large even then.
pub fn stencils_for_room(
  item: Item,
  margins: Margins,
  usual: [Stencil],
  room: Room,
) -> List<Stencil> {
  claim if can_turn_to_fit(usual, room) { result == usual }
  claim result.is_empty() != can_fit(item, margins, usual, room)
  claim result.is_empty() or can_turn_to_fit(result, room)

  if turns_to_fit(usual, room) { return usual }
  with_moved_notch(item, margins, room)
}

// Whether the item goes in the room, with a usual notch or a moved one.
pub spec fn can_fit(item: Item, margins: Margins, usual: [Stencil], room: Room) -> Bool {
  opaque
  can_turn_to_fit(usual, room)
    or (with_moved_notch(item, margins, room) returns _
      and can_turn_to_fit(with_moved_notch(item, margins, room), room))
}

// Returns the stencils with a notch at the nearest place that lets the cut go in the room,
// if there is one.
fn with_moved_notch(item: Item, margins: Margins, room: Room) -> List<Stencil> {
  claim result.is_empty() or can_turn_to_fit(result, room)

  turns =
    every_turn(item.outline, margins).filter(turn => turn.bounds().fits_in(room.width, room.length))
  if turns.is_empty() { return [] }
  places = notching.places_to_move_to(item, margins)
  var notches = List.filled_by(places.size, place => {
    Notch {
      place,
      stroke: stencil.notch_stroke(item.outline, places[place], margins.finger),
      far_corner: item.outline.corners.find_max_by(corner => corner.distance_to(places[place]))
        else panic("there's a corner"),
    }
  })

  // Tracing a cut is slow, so a place is chosen by its strokes. If the traced cut comes out a hair
  // too large, the next choice leaves room for that.
  for spare in [0, refit_spare] {
    shape = first_safe_to_fit(item, margins, edit notches, turns, room.shrunk(spare)) else break
    stencils = stencil.in_every_lie(item, [shape])
    if turns_to_fit(stencils, room) { return stencils }
  }

  []
}

// Each whole degree of each lie. Half a circle is enough, since the other half has the same boxes.
fn every_turn(outline: Polygon, margins: Margins) -> List<Turn> {
  Lie.all.flat_map(lie => {
    square = lie.degrees_for(outline)
    List.filled_by(180, whole => {
      degrees = square + F64(whole)
      turned = outline.map(corner => corner.turned_finely(degrees))
      Turn { degrees, outline: turned, margin: margins.clearance + cut_spare }
    })
  })
}

// Returns the stencil for the first of the notches that fits and is safe. Those before it are
// dropped.
fn first_safe_to_fit(
  item: Item,
  margins: Margins,
  edit notches: List<Notch>,
  turns: [Turn],
  room: Room,
) -> Stencil? {
  loop {
    place = try first_to_fit(notches, turns, room)
    notches.retain(notch => notch.place >= place)
    spot = notches[0].middle()
    if notching.with_safe_notch(item, spot, margins) is some(shape) { return shape }
    notches.retain(notch => not notching.is_same_place(notch.middle(), spot, margins.finger))
  }
}

// Returns the place of the first of the notches that fits the room at some turn.
fn first_to_fit(notches: [Notch], turns: [Turn], room: Room) -> Size? {
  var first: Size? = none
  for turn in turns {
    box = turn.bounds()
    var hopeful = List<Notch>()
    for upright in notches {
      if upright.place == first { break }
      notch = turn.apply_to(upright)
      if box.union(notch.bounds()).fits_in(room.width, room.length)
          and turn.could_span(notch, room) {
        hopeful.push(notch)
      }
    }

    first = turn.find_place(hopeful, room, room.offsets_for(box)) else first
  }

  first
}

// Returns the place of the first notch that's in the room, with its pocket, at one of the offsets.
// A round item has thousands of places, so they share one search.
fn Turn.find_place(self, notches: [Notch], room: Room, offsets: Bounds) -> Size? {
  if notches.is_empty() or not @could_fit(room, offsets) { return none }
  hopeful = notches.filter(notch => notch.could_fit(room, offsets))
  best = try hopeful.first()
  Point { x, y } = offsets.middle()
  middle = Bounds { left: x, top: y, right: x, bottom: y }
  if best.could_fit(room, middle) and @could_fit(room, middle) { return best.place }

  (first, second) = offsets.halves()
  found = @find_place(hopeful, room, first) else return @find_place(hopeful, room, second)
  @find_place(hopeful.filter(notch => notch.place < found), room, second) else found
}

fn Turn.bounds(self) -> Bounds { @outline.bounds().grown(@margin) }

fn Turn.apply_to(self, notch: Notch) -> Notch {
  Segment { from, to } = notch.stroke.segment
  turned = Segment { from: from.turned_finely(@degrees), to: to.turned_finely(@degrees) }
  Notch { ..notch, stroke: Stroke { ..notch.stroke, segment: turned } }
}

// A plate that just misses a round room does so at every place, which the search is slow to find.
fn Turn.could_span(self, notch: Notch, room: Room) -> Bool {
  apart = notch.middle().minus(@outline.corners[notch.far_corner])
  room.could_hold_pair(apart, notch.stroke.radius, @margin)
}

fn Turn.could_fit(self, room: Room, offsets: Bounds) -> Bool {
  room.could_hold_discs(@outline.corners, @margin, offsets)
}

fn Notch.middle(self) -> Point { @stroke.segment.from }
fn Notch.bounds(self) -> Bounds { @stroke.segment.bounds().grown(@stroke.radius) }

fn Notch.could_fit(self, room: Room, offsets: Bounds) -> Bool {
  room.could_hold_discs([@stroke.segment.from, @stroke.segment.to], @stroke.radius, offsets)
}
