// The shape of an item's pocket: its outline with clearance all round, and a finger notch.
import ./allowances { cut_spare }
import ./contour { Stroke }
import ./geometry { Point, Polygon, Segment }
import ./job { Item, Margins }
import ./room { Room }
import ./squaring { Lie }

// A notch runs on from the fingertip's middle, by this fraction of the way to the item.
const notch_run_on = 0.6

pub data Stencil {
  outline: Polygon,
  balance: Point,
  notch: Point,  // where the middle of the fingertip goes
  cut: Polygon,  // one line around both the pocket and its notch
  sharp: List<Segment> = [],
  lie: Lie = :tidy,
}

// It lies as the item was drawn.
pub fn Stencil.new(item: Item, notch: Point, margins: Margins) -> Stencil {
  cut = cut_line(item.outline, notch, margins)
  Stencil { outline: item.outline, balance: item.balance, notch, cut, sharp: item.sharp }
}

fn cut_line(outline: Polygon, notch: Point, margins: Margins) -> Polygon {
  var ink = contour.strokes(outline, margins.clearance + cut_spare)
  ink.push(notch_stroke(outline, notch, margins.finger))

  // Foam that's thinner than a wall would tear off, so it's cut out with the pocket.
  contour.roll_around(ink, margins.wall / 2 + cut_spare)
}

// A circle would meet the pocket at a narrow neck, so the notch runs on toward the item.
pub fn notch_stroke(outline: Polygon, notch: Point, finger: Int) -> Stroke {
  mouth = notch.toward(outline.nearest_to(notch), notch_run_on)
  Stroke { segment: Segment { from: notch, to: mouth }, radius: finger / 2 + cut_spare }
}

// How far the notch is from the balance point.
pub fn Stencil.reach(self) -> F64 { @notch.distance_to(@balance) }

pub fn Stencil.map(self, move: fn(Point) -> Point) -> Stencil {
  Stencil {
    outline: @outline.map(move),
    balance: move(@balance),
    notch: move(@notch),
    cut: @cut.map(move),
    sharp: @sharp.map(edge => Segment { from: move(edge.from), to: move(edge.to) }),
    lie: @lie,
  }
}

pub fn Stencil.turned(self, degrees: Int) -> Stencil { @map(point => point.turned(degrees)) }

// Squares up stencils that lie as the item was drawn.
pub fn in_every_lie(item: Item, drawn: [Stencil]) -> List<Stencil> {
  Lie.all.flat_map(lie => {
    degrees = lie.degrees_for(item.outline)
    drawn.map(shape => Stencil { ..shape.map(point => point.turned_finely(degrees)), lie })
  })
}

// Whether one of the stencils has a cut that goes in the room, at some whole degree.
pub spec fn can_turn_to_fit(stencils: [Stencil], room: Room) -> Bool {
  opaque
  any degrees in 0..180 {
    any upright in stencils {
      upright.turned(degrees) returns _ and room.has_place_for(upright.turned(degrees).cut)
    }
  }
}

pub fn turns_to_fit(stencils: [Stencil], room: Room) -> Bool {
  claim result == can_turn_to_fit(stencils, room)

  for degrees in 0..180 {
    for shape in stencils {
      if room.find_offset(shape.turned(degrees).cut) is none { continue }
      return true
    }
  }

  false
}
