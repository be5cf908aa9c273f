// What's added to each distance that has to be kept, so that rounding never makes it too short.
// All are in micrometres. The claims say what each has to cover.
//
// A shape picks up three errors. Its curves are straightened as it's read (`outline.max_error`),
// each line around it is traced on a grid (`contour.max_error`), and it drifts as it's turned. The
// audit comes last, so a pocket has to be shaped with all that the audit asks for, and the drift.
// None of the shaping's values is worked out from the audit's, so one slip can't change both.
import ./contour
import ./outline

// An outline is rounded to whole micrometres each time that it's turned. Two turns shift a corner
// by less than this, measured from two other corners that have shifted too.
pub const max_drift = 8

// The audit asks for this on top of the clearance, and of the gap after sliding. The real item may
// differ from a placed outline by the drift at a corner, and by half as much again in its length.
pub const audit_spare = 2 * max_drift

// It asks for this on top of the 5 mm, since the edges that it sees have been straightened too.
pub const audit_sharp_spare = outline.max_error + audit_spare

// Added to the clearance, to a finger's radius and to half the wall, as a cut is drawn.
pub const cut_spare = 100

// A cut is traced twice. What's then left has to hold the real curves, and to pass the audit.
claim cut_spare - 2 * contour.max_error >= outline.max_error + max_drift
claim cut_spare - 2 * contour.max_error >= audit_spare + max_drift

// With no clearance, it's all the radius that the cut has at the outline's corners.
claim cut_spare >= contour.min_bend

// A moved notch is chosen before its cut is traced. If that comes out a hair too large for the
// drawer, the next choice leaves this much more all round.
pub const refit_spare = cut_spare / 2

// Added to a fingertip's gap from a sharp edge as a notch is placed, and wherever an item slides.
pub const sharp_spare = 45

// The notch and the edge are turned after that, and still have to pass the audit.
claim sharp_spare >= audit_sharp_spare + max_drift

// When a notch is chosen, foam has to stop a sliding item by this much.
pub const sliding_spare = 40

// Slides that are this close together, and still in doubt, are taken to be unsafe.
pub const sliding_resolution = 5

// The audit slides the item again once it's turned, and mustn't be left in doubt.
claim sliding_spare > audit_spare + max_drift + sliding_resolution

// A finger finds its way into any gap that's this much wider than it is.
pub const sure_room = 500

// A gap that's not even this much wider isn't worth a second tracing.
pub const least_room = 400

// The grid for that tracing. A grid can't step over a crevice that's wider than its cell.
pub const fine_cell = 90

// A finger that's `least_room` wider than the real one still finds each gap that has `sure_room`.
claim fine_cell < sure_room - least_room

// Wherever that one gets in, so does the real one, which keeps `cut_spare` from each side.
claim fine_cell < least_room - 2 * cut_spare
