// Chooses where an item's notch goes. A place is *clear* if a fingertip there is 5 mm from the
// item's sharp edges (sharp.stet). It's *safe* if it's clear, and the item can't slide too far in
// the cut that a notch there would give it (sliding.stet).
import ./allowances { sliding_spare }
import ./contour
import ./finger_track
import ./geometry { Point, Segment }
import ./job { Item, Margins }
import ./sharp
import ./sliding
import ./stencil { Stencil }

// Places along the finger's track are tried at most this far apart.
const place_spacing = 500

// Returns the stencil whose notch is at the nearest safe place to the balance point. If the item's
// other side is nearly as good, a second has its notch there, since it may nest where the first
// doesn't. Each comes in every lie. There are none if no place is safe.
pub fn usual_stencils(item: Item, margins: Margins) -> List<Stencil> {
  stencil.in_every_lie(item, with_usual_notches(item, margins))
}

// Returns places that are at most a finger further from the balance point than the nearest safe
// one, with the nearest first. One that's right on that limit isn't lost to the track's error.
pub fn places_to_move_to(item: Item, margins: Margins) -> List<Point> {
  places = places_along(clear_track(item, margins.finger), item.balance)
  nearest = first_safe(item, places, margins) else return []
  limit = nearest.reach() + F64(margins.finger + contour.max_error)
  places.filter(place => nearest.reach() <= place.distance_to(item.balance) <= limit)
}

// An item needs one to have a stencil.
pub fn has_safe_place(item: Item, margins: Margins) -> Bool {
  item.sharp.is_empty()
    or nearest_safe(item, clear_track(item, margins.finger), margins) is not none
}

pub fn has_clear_place(item: Item, finger: Int) -> Bool {
  item.sharp.is_empty() or not clear_track(item, finger).is_empty()
}

fn with_usual_notches(item: Item, margins: Margins) -> List<Stencil> {
  track = clear_track(item, margins.finger)
  nearest = nearest_safe(item, track, margins) else return []
  near_side = nearest.notch.minus(item.balance)
  far_spots = nearest_spots(track, item.balance).filter(spot => {
    spot.minus(item.balance).dot(near_side) < 0
      and spot.distance_to(item.balance) <= nearest.reach() + F64(margins.finger / 2)
  })

  opposite = first_safe(item, far_spots, margins) else return [nearest]
  [nearest, opposite]
}

// The very nearest spot is usually safe, and always is if nothing's sharp. Trying it first saves
// listing and sorting every place along the track, and keeps rounding from preferring one beside
// it.
fn nearest_safe(item: Item, track: [Segment], margins: Margins) -> Stencil? {
  spots = nearest_spots(track, item.balance)
  with_safe_notch(item, try spots.first(), margins)
    else first_safe(item, places_along(track, item.balance), margins)
}

fn first_safe(item: Item, places: [Point], margins: Margins) -> Stencil? {
  var refused = List<Point>()
  for place in places {
    if refused.any(other => is_same_place(place, other, margins.finger)) { continue }
    if with_safe_notch(item, place, margins) is some(shape) { return shape }
    refused.push(place)
  }

  none
}

// Each place that's tried needs a cut traced, and a wide finger would have thousands of them.
pub fn is_same_place(a: Point, b: Point, finger: Int) -> Bool {
  a.distance_to(b) <= F64(finger / 100)
}

// Returns the stencil with its notch at this clear place, unless the item could then slide too far.
pub fn with_safe_notch(item: Item, notch: Point, margins: Margins) -> Stencil? {
  shape = Stencil(item, notch, margins)
  if sliding.is_safe(shape, margins, sliding_spare) { shape } else { none }
}

// Returns where the middle of a fingertip is clear of the sharp edges, as the finger goes around
// the item.
fn clear_track(item: Item, finger: Int) -> List<Segment> {
  sharp.clear_for_finger(finger_track.around(item.outline, finger), item.sharp, finger)
}

// Returns each part's nearest spot, with the nearest first.
fn nearest_spots(track: [Segment], balance: Point) -> List<Point> {
  track.map(part => part.nearest_to(balance)).sorted_by(spot => spot.distance_to(balance))
}

// Returns places all along the track, with the nearest first.
fn places_along(track: [Segment], balance: Point) -> List<Point> {
  track
    .flat_map(part => part.points_along(place_spacing) + [part.nearest_to(balance)])
    .sorted_by(place => place.distance_to(balance))
}
