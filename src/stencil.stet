// Shapes the pocket for an item: its outline with clearance all round, and a finger notch.
import ./allowances { cut_spare, sliding_spare }
import ./contour { Stroke }
import ./finger_track
import ./geometry { Point, Polygon, Segment }
import ./job { Item, Margins }
import ./room { Room }
import ./sharp
import ./sliding
import ./squaring { Lie }

// A notch runs on from the fingertip's middle, by this fraction of the way to the item.
const notch_run_on = 0.6

// A notch that has to move is tried at places that are at most this far apart.
const place_spacing = 500

pub data Stencil {
  outline: Polygon,
  balance: Point,
  notch: Point,  // where the middle of the fingertip goes
  cut: Polygon,  // one line around both the pocket and its notch
  sharp: List<Segment> = [],
  lie: Lie = :tidy,
}

// Returns the stencil whose notch is at the nearest safe place to the balance point. If the item's
// other side is nearly as good, a second has its notch there, since it may nest where the first
// doesn't. Each comes in every lie. There are none if no place is safe.
pub fn for_item(item: Item, margins: Margins) -> List<Stencil> {
  in_every_lie(item, with_usual_notches(item, margins))
}

pub fn in_every_lie(item: Item, drawn: [Stencil]) -> List<Stencil> {
  Lie.all.flat_map(lie => {
    degrees = lie.degrees_for(item.outline)
    drawn.map(shape => Stencil { ..shape.map(point => point.turned_finely(degrees)), lie })
  })
}

pub fn Stencil.map(self, move: fn(Point) -> Point) -> Stencil {
  Stencil {
    outline: @outline.map(move),
    balance: move(@balance),
    notch: move(@notch),
    cut: @cut.map(move),
    sharp: @sharp.map(edge => Segment { from: move(edge.from), to: move(edge.to) }),
    lie: @lie,
  }
}

pub fn Stencil.turned(self, degrees: Int) -> Stencil { @map(point => point.turned(degrees)) }

// Whether one of the stencils has a cut that goes in the room, at some whole degree.
pub spec fn can_turn_to_fit(stencils: [Stencil], room: Room) -> Bool {
  opaque
  any degrees in 0..180 {
    any upright in stencils {
      upright.turned(degrees) returns _ and room.has_place_for(upright.turned(degrees).cut)
    }
  }
}

pub fn turns_to_fit(stencils: [Stencil], room: Room) -> Bool {
  claim result == can_turn_to_fit(stencils, room)

  for degrees in 0..180 {
    for shape in stencils {
      if room.find_offset(shape.turned(degrees).cut) is none { continue }
      return true
    }
  }

  false
}

// Returns places that are at most a finger further from the balance point than the nearest safe
// one, with the nearest first. One that's right on that limit isn't lost to the track's error.
pub fn places_to_move_to(item: Item, margins: Margins) -> List<Point> {
  places = places_along(clear_track(item, margins.finger), item.balance)
  nearest = first_safe(item, places, margins) else return []
  limit = nearest.reach() + F64(margins.finger + contour.max_error)
  places.filter(place => nearest.reach() <= place.distance_to(item.balance) <= limit)
}

// An item needs one of these to have a stencil.
pub fn has_safe_place(item: Item, margins: Margins) -> Bool {
  item.sharp.is_empty()
    or nearest_safe(item, clear_track(item, margins.finger), margins) is not none
}

// Whether some place would be safe if the item couldn't slide.
pub fn has_clear_place(item: Item, finger: Int) -> Bool {
  item.sharp.is_empty() or not clear_track(item, finger).is_empty()
}

// Returns where the middle of a fingertip is clear of the sharp edges, as the finger goes around
// the item.
fn clear_track(item: Item, finger: Int) -> List<Segment> {
  sharp.safe_parts(finger_track.around(item.outline, finger), item.sharp, finger)
}

// Returns each part's nearest spot, with the nearest first.
fn nearest_spots(track: [Segment], balance: Point) -> List<Point> {
  track.map(part => part.nearest_to(balance)).sorted_by(spot => spot.distance_to(balance))
}

// Returns places all along the track, with the nearest first.
fn places_along(track: [Segment], balance: Point) -> List<Point> {
  track
    .flat_map(part => part.points_along(place_spacing) + [part.nearest_to(balance)])
    .sorted_by(place => place.distance_to(balance))
}

fn with_usual_notches(item: Item, margins: Margins) -> List<Stencil> {
  track = clear_track(item, margins.finger)
  nearest = nearest_safe(item, track, margins) else return []
  near_side = nearest.notch.minus(item.balance)
  far_spots = nearest_spots(track, item.balance).filter(spot => {
    spot.minus(item.balance).dot(near_side) < 0
      and spot.distance_to(item.balance) <= nearest.reach() + F64(margins.finger / 2)
  })

  opposite = first_safe(item, far_spots, margins) else return [nearest]
  [nearest, opposite]
}

fn nearest_safe(item: Item, track: [Segment], margins: Margins) -> Stencil? {
  spots = nearest_spots(track, item.balance)
  with_safe_notch(item, try spots.first(), margins)
    else first_safe(item, places_along(track, item.balance), margins)
}

fn first_safe(item: Item, places: [Point], margins: Margins) -> Stencil? {
  var refused = List<Point>()
  for place in places {
    if refused.any(other => is_same_place(place, other, margins.finger)) { continue }
    if with_safe_notch(item, place, margins) is some(shape) { return shape }
    refused.push(place)
  }

  none
}

// Each place that's tried needs a cut traced, and a wide finger would have thousands of them.
pub fn is_same_place(a: Point, b: Point, finger: Int) -> Bool {
  a.distance_to(b) <= F64(finger / 100)
}

// Returns the stencil as the item was drawn, unless it could slide too far with a notch there.
pub fn with_safe_notch(item: Item, notch: Point, margins: Margins) -> Stencil? {
  cut = cut_line(item.outline, notch, margins)
  shape = Stencil {
    outline: copy item.outline,
    balance: item.balance,
    notch,
    cut,
    sharp: item.sharp,
  }

  if sliding.is_safe(shape, margins, sliding_spare) { shape } else { none }
}

fn Stencil.reach(self) -> F64 { @notch.distance_to(@balance) }

fn cut_line(outline: Polygon, notch: Point, margins: Margins) -> Polygon {
  var ink = contour.strokes(outline, margins.clearance + cut_spare)
  ink.push(notch_stroke(outline, notch, margins.finger))

  // Foam that's thinner than a wall would tear off, so it's cut out with the pocket.
  contour.roll_around(ink, margins.wall / 2 + cut_spare)
}

// A circle would meet the pocket at a narrow neck, so the notch runs on toward the item.
pub fn notch_stroke(outline: Polygon, notch: Point, finger: Int) -> Stroke {
  mouth = notch.toward(outline.nearest_to(notch), notch_run_on)
  Stroke { segment: Segment { from: notch, to: mouth }, radius: finger / 2 + cut_spare }
}
