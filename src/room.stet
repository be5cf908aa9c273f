// The part of a liner that's inside the wall at its edge, where pockets may be cut.
import ./geometry { Point }
import ./job { Drawer }

// A rectangle from the origin, whose corners have a radius of `corner`.
pub data Room { width: Int, length: Int, corner: Size }

pub fn Room.new(drawer: Drawer, wall: Size) -> Room {
  Room { width: drawer.width, length: drawer.length, corner: drawer.corner }.shrunk(wall)
}

// Returns what's at least `margin` from the edge. Each curve keeps its centre, and one that's
// tighter than the margin leaves a square corner.
pub fn Room.shrunk(self, margin: Size) -> Room {
  Room {
    width: @width - 2 * margin,
    length: @length - 2 * margin,
    corner: max(@corner - margin, 0),
  }
}

pub fn Room.holds(self, point: Point) -> Bool {
  (across, down) = (@past_centres(point.x, @width), @past_centres(point.y, @length))
  across * across + down * down <= @corner * @corner
}

// Returns how far the corners reach in from each side at this height, rounded up.
pub fn Room.indent_at(self, y: Int) -> Int {
  down = @past_centres(y, @length)
  @corner - (@corner * @corner - down * down).isqrt()
}

// Returns how far a place along a side is beyond the centres of that side's two curves.
fn Room.past_centres(self, place: Int, side: Int) -> Int {
  max(max(@corner - place, place - (side - @corner)), 0)
}
