// Why the search for an offset may start from a shape's box.
part of room

proof fn within_sides(room: Room, x: Int, y: Int, offset: Point) {
  require room.includes(x + offset.x, y + offset.y)
  claim 0 <= x + offset.x <= room.width and 0 <= y + offset.y <= room.length
}

pub proof fn box_within_sides(room: Room, shape: Polygon, box: Bounds) {
  require shape.touches_every_side(box)
  claim every offset: Point {
    if room.holds_at(shape, offset) {
      -box.left <= offset.x <= room.width - box.right
        and -box.top <= offset.y <= room.length - box.bottom
    }
  } by {
    prove every point in shape.corners {
      0 <= point.x + offset.x <= room.width and 0 <= point.y + offset.y <= room.length
    } by {
      within_sides(room, point.x, point.y, offset)
    }
  }

  claim if room.has_place_for(shape) {
    box.right - box.left <= room.width and box.bottom - box.top <= room.length
  }
}
