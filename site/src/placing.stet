// Turns a press or a drag on the picture into a marking.
import ./anatomy { Part }
import ./brush { overhang }
import ./coat { Length }
import ./facing { Facing }
import ./geometry { Point }
import ./marking { Marking, Nib, Pin }
import ./patches { Patch }
import ./pose { Pose }

// A drag across the picture. A spot's ends are the same.
pub data Gesture { from: Point, to: Point }

pub fn Gesture.marking(
  self,
  pose: Pose,
  length: Length,
  patch: Patch,
  nib: Nib,
  facing: Facing = :left,
) -> Marking? {
  // Nothing is painted off the cat, and a marking is on the part where it began.
  claim result?.part == pose.spot_at(@from, length: length, facing: facing)?.part

  part = (try pose.spot_at(@from, length: length, facing: facing)).part
  drawn_on = facing.part(part)
  from = skin_under(facing.point(@from), drawn_on, pose, length, first_setback)
  to = cut_at_edge(from, skin_under(facing.point(@to), drawn_on, pose, length, last_setback))
  Marking { part, patch, nib, drawn_in: pose, drawn_facing: facing, from: pin(from), to: pin(to) }
}

// Long fur grows from skin that's some way from where it's seen. So a marking begins that far back,
// but ends close enough for even a Small spot to take in the skin under the pointer.
const first_setback = 30.0
const last_setback = 12.0

fn skin_under(point: Point, part: Part, pose: Pose, length: Length, setback: F64) -> Point {
  spot = pose.spot_at(point, length: length) else return point
  if spot.part != part or length == :shorthair { return point }
  shape = pose.shape(part)
  (root, drift) = (shape.at(spot.along, spot.across), overhang(spot, shape))

  // In a ruff or a plume, `spot_at` has already gone back to the roots.
  if root.distance(point) > 1.0 { return root }
  root.minus(drift.unit().times(min(drift.length(), setback)))
}

// A drag that leaves the picture ends at its edge, and keeps its heading.
fn cut_at_edge(from: Point, to: Point) -> Point {
  from.toward(to, min(share_inside(from.x, to.x), share_inside(from.y, to.y)))
}

fn share_inside(from: F64, to: F64) -> F64 {
  if 0.0 <= to <= 999.0 { 1 } else { (to.clamp(0, 999) - from) / (to - from) }
}

fn pin(point: Point) -> Pin {
  Pin { x: point.x.round().to_int_clamped(0, 999), y: point.y.round().to_int_clamped(0, 999) }
}
