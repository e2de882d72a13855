// The cat's skin, which is the same in every pose.
import ./geometry { Joint, Point, Tube, ramp }

// Each part's skin is a rectangle on one flat chart, beside the parts that it joins, so that a
// patch can run from one to the next. Every pose shows the cat's front and one side.
pub table Part | label: Str      | left: F64 | top: F64 | width: F64 | length: F64 {
  head         | "Face"          | -166      | -260     | 332        | 260
  left_ear     | "Left ear"      | 50        | -370     | 124        | 150
  right_ear    | "Right ear"     | -174      | -370     | 124        | 150
  chest        | "Chest"         | -145      | 0        | 290        | 420
  left_leg     | "Left foreleg"  | 0         | 220      | 116        | 370
  right_leg    | "Right foreleg" | -116      | 220      | 116        | 370
  flank        | "Back and side" | 0         | 0        | 400        | 680
  haunch       | "Haunch"        | 180       | 440      | 260        | 290
  hind_paw     | "Hind paw"      | 270       | 730      | 76         | 190
  tail         | "Tail"          | 440       | 680      | 90         | 560
}

pub fn Part.is_ear(self) -> Bool { self is :left_ear | :right_ear }

// A place on the skin. It goes along from a part's root to its tip, and across from the belly's
// side to the back's, each from 0 to 1.
pub data Spot { part: Part, along: F64, across: F64 }

// The head, from crown to chin, measured from the point between the eyes.
pub const skull_joints: List<Joint> = [
  (0, -134, 30), (0, -124, 78), (0, -92, 124), (0, -40, 150), (0, 20, 164), (0, 66, 146),
  (0, 100, 100), (0, 119, 52), (0, 126, 20),
]

const skull = Tube(skull_joints)

pub const nose = Point(0, 46)

pub fn Spot.on_face(self) -> Point { skull.at(@along, @across) }

pub fn Spot.on_chart(self) -> Point {
  if @part == :head { return @on_face().plus(Point(0, @part.top / 2.0)) }

  // Ears grow upward, and everything else downward.
  down = if @part.is_ear() { 1.0 - @along } else { @along }
  Point(@part.left + @part.width * @across, @part.top + @part.length * down)
}

// This is 0 on a part's center line, and 1 at either edge.
pub fn Spot.off_center(self) -> F64 { (2.0 * @across - 1.0).abs() }

// A part fades in from its root, so that it grows out of the one beneath it without a seam.
pub fn Spot.opacity(self) -> F64 {
  match @part {
    :left_leg | :right_leg | :haunch | :hind_paw => ramp(@along, 0, 0.25)
    :chest => ramp(@along, 1.05, 0.7)
    else => 1
  }
}
