// Turns a press or a drag on the picture into a marking.
import ./anatomy { Part }
import ./coat { Length }
import ./facing { Facing }
import ./geometry { Point }
import ./marking { Marking, Nib, Pin }
import ./patches { Patch }
import ./pose { Pose }

// A drag across the picture. A spot's ends are the same.
pub data Gesture { from: Point, to: Point }

pub fn Gesture.marking(
  self,
  pose: Pose,
  length: Length,
  patch: Patch,
  nib: Nib,
  facing: Facing,
) -> Marking? {
  // Nothing is painted off the cat, and a marking is on the part where it began.
  claim result?.part == pose.spot_at(@from, length, facing)?.part

  part = (try pose.spot_at(@from, length, facing)).part
  drawn_on = facing.part(part)
  from = skin_under(facing.point(@from), drawn_on, pose, length)
  to = cut_at_edge(from, skin_under(facing.point(@to), drawn_on, pose, length))
  Marking { part, patch, nib, drawn_in: pose, drawn_facing: facing, from: pin(from), to: pin(to) }
}

// Fur may grow from skin that's some way from where it's seen. The point and the part are already
// those of an unturned picture, which is where a marking's pins go.
fn skin_under(point: Point, part: Part, pose: Pose, length: Length) -> Point {
  spot = pose.spot_at(point, length, :left) else return point
  if spot.part == part { pose.shape(part).at(spot.along, spot.across) } else { point }
}

// A drag that leaves the picture ends at its edge, and keeps its heading.
fn cut_at_edge(from: Point, to: Point) -> Point {
  from.toward(to, min(share_inside(from.x, to.x), share_inside(from.y, to.y)))
}

fn share_inside(from: F64, to: F64) -> F64 {
  if 0.0 <= to <= 999.0 { 1 } else { (to.clamp(0, 999) - from) / (to - from) }
}

fn pin(point: Point) -> Pin {
  Pin { x: point.x.round().to_int_clamped(0, 999), y: point.y.round().to_int_clamped(0, 999) }
}
