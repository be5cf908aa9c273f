import ./gaps
import ./notching { usual_stencils }
import ./samples { item, usual }
import ./shapes { Spoke, at, fork, keyhole, rectangle, star }
import ./thin_foam

test "foam is left between two prongs only if it's as thick as a wall" {
  expect gaps.encloses(usual_stencils(item(fork(7)), usual)[0].cut, at(9, 10))
  expect not gaps.encloses(usual_stencils(item(fork(9)), usual)[0].cut, at(9, 10))
}

test "an island of foam is left only if its neck is as thick as a wall" {
  expect gaps.encloses(usual_stencils(item(keyhole(7)), usual)[0].cut, at(25, 25))
  expect not gaps.encloses(usual_stencils(item(keyhole(9)), usual)[0].cut, at(25, 25))
}

test "a slot or a neck that's nearly as wide as the wall leaves no thin foam" {
  outline = each(fork(8), keyhole(8))
  margins = Margins { ..usual, wall: 5600 + 25 * each(0..20) }
  for stencil in usual_stencils(item(outline), margins) {
    expect thin_foam.is_absent(stencil.cut, margins.wall)
  }
}

test "away from its notch, a pocket is snug" {
  for stencil in usual_stencils(item(rectangle(0, 0, 200, 20)), usual) {
    for corner in stencil.cut.corners {
      expect corner.distance_to(stencil.notch) < 16_000.0
        or stencil.outline.distance_to(corner) < 1200.0
    }
  }
}

test "an outline that was traced askew is squared up" {
  bounds = usual_stencils(item(rectangle(0, 0, 200, 20).turned(-37)), usual)[0].outline.bounds()
  expect (bounds.height() - 20_000).abs() <= 2
}

type Clearance = Int where 0 <= it <= 4000
type Margin = Int where 100 <= it <= 25_000

test "the item and a finger fit side by side in the cut" (
  spokes: [Spoke; 9],
  clearance: Clearance,
  wall: Margin,
  finger: Margin,
) {
  for stencil in usual_stencils(item(star(spokes)), Margins { clearance, wall, finger }) {
    expect gaps.find_crossing(stencil.cut) is none
    expect thin_foam.is_absent(stencil.cut, wall)
    expect gaps.surrounds(stencil.cut, stencil.outline, clearance + 20)
    expect gaps.encloses(stencil.cut, stencil.notch)
    expect not gaps.encloses(stencil.outline, stencil.notch)
    expect stencil.cut.distance_to(stencil.notch) >= F64(finger) / 2.0
    expect 0.0 <= stencil.outline.distance_to(stencil.notch) - F64(finger) / 2.0 < 500.0
  }
}
