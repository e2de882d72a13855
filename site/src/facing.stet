// Which way a cat faces. A turned cat has the outline of an unturned one in a mirror, but it keeps
// its own left and right, so no patch changes sides.
import ./anatomy { Part, Spot }
import ./geometry { Point }
import ./pose { scene_size }

// The side of the picture that the head is on. The poses' shapes all face left.
pub type Facing = left | right

pub fn Facing.turned(self) -> Facing {
  claim result != self

  if self == :left { :right } else { :left }
}

// Takes a point of a pose's shapes to where it's seen in the picture, or back again.
pub fn Facing.point(self, point: Point) -> Point {
  if self == :left { point } else { Point(scene_size - point.x, point.y) }
}

// Takes a part to the one whose shape it's drawn on, or back again. A mirror puts the left ear's
// shape where the right ear belongs.
pub fn Facing.part(self, part: Part) -> Part {
  if self == :left { return part }
  match part {
    :left_ear => :right_ear
    :right_ear => :left_ear
    :left_leg => :right_leg
    :right_leg => :left_leg
    else => part
  }
}

// Takes a spot on the skin to the place on a shape where it's drawn, or back again.
pub fn Facing.spot(self, spot: Spot) -> Spot {
  claim result.part == @part(spot.part)
  claim if self == :left { identical(result, spot) }

  if self == :left { return spot }
  match spot.part {
    // These are seen from the side, and go across from the belly to the back whichever side it is.
    :flank | :haunch | :hind_paw | :tail => spot
    else => Spot { part: @part(spot.part), along: spot.along, across: 1.0 - spot.across }
  }
}

// Turning loses no body part, and shows none twice.
pub proof fn each_part_has_one_shape(facing: Facing, part: Part) {
  claim facing.part(facing.part(part)) == part
}
