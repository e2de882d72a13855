// The poses. A pose only bends each body part into a shape, and has no say in what grows on it.
import ./anatomy { Part, Spot, skull_joints }
import ./cat { Cat }
import ./coat { Length }
import ./facing { Facing }
import ./geometry { Joint, Point, Tube }
import ./pelt { Hair, grow }
import ./pointing { root_of_fur }
import ./skin { skin_of }

// A portrait is this many units wide and high, whatever its size in pixels.
pub const scene_size = 1000.0

// `ground` is how far down the picture the cat rests.
pub table Pose | label: Str | head: Point     | head_tilt: F64 | ground: F64 {
  sitting      | "Sitting"  | Point(412, 312) | -0.08          | 880
  sleeping     | "Sleeping" | Point(288, 554) | -0.2           | 745
}

// One body part's shape, with the hairs that are drawn on it. A turned cat's are mirrored
// afterward.
pub data Layer { part: Part, shape: Tube, hairs: List<Hair> }

pub fn Pose.dress(self, cat: Cat, spacing: F64, facing: Facing) -> List<Layer> {
  // No part is bald, and each wears this cat's patches.
  claim every part: Part {
    any layer in result {
      facing.part(layer.part) == part and not layer.hairs.is_empty()
    }
  }

  claim every layer in result {
    every hair in layer.hairs { hair.patch == skin_of(cat).patch(facing.spot(hair.spot)) }
  }

  back_to_front(self)
    .map(part => Layer { part, shape: @shape(part), hairs: grow(cat, part, spacing, facing) })
}

pub proof fn a_pose_moves_no_patch(
  cat: Cat,
  spacing: F64,
  facing: Facing,
  before: Pose,
  after: Pose,
) {
  // Each part is there in the other pose too, with the very same hairs.
  claim every layer in before.dress(cat, spacing, facing) {
    any other in after.dress(cat, spacing, facing) {
      other.part == layer.part and identical(other.hairs, layer.hairs)
    }
  }

  // No hair is laid on the shape of another part.
  claim every layer in after.dress(cat, spacing, facing) {
    every hair in layer.hairs { identical(layer.shape, after.shape(hair.spot.part)) }
  }
}

// The skin whose fur is seen at a point of the picture.
pub fn Pose.spot_at(self, point: Point, length: Length, facing: Facing) -> Spot? {
  front_to_back = back_to_front(self).reversed().map(part => (part, @shape(part)))
  facing.spot(try root_of_fur(facing.point(point), front_to_back, length))
}

fn back_to_front(pose: Pose) -> List<Part> {
  claim result.size == Part.all.size and every part: Part { result.has(part) }

  match pose {
    :sitting => [
      :tail, :flank, :haunch, :hind_paw, :right_leg, :left_leg, :chest, :right_ear, :left_ear,
      :head,
    ]
    :sleeping => [
      :flank, :chest, :hind_paw, :haunch, :right_leg, :left_leg, :tail, :right_ear, :left_ear,
      :head,
    ]
  }
}

pub fn Pose.shape(self, part: Part) -> Tube {
  Tube(match part {
    :head => @on_head(skull_joints)
    :left_ear => @on_head(ear_joints)
    :right_ear => @on_head(ear_joints.map(((x, y, radius)) => (-x, y, radius)))
    else => if self == :sitting { sitting_joints(part) } else { sleeping_joints(part) }
  })
}

const ear_joints: List<Joint> = [(84, -66, 64), (108, -126, 55), (130, -178, 30), (144, -212, 4)]

fn Pose.on_head(self, joints: [Joint]) -> List<Joint> {
  joints.map(((x, y, radius)) => {
    center = @head.plus(Point(x, y).rotated(@head_tilt))
    (center.x, center.y, radius)
  })
}

fn sitting_joints(part: Part) -> List<Joint> {
  match part {
    :chest => [
      (416, 350, 118), (418, 440, 136), (420, 530, 142), (422, 610, 122), (422, 680, 66),
      (422, 730, 8),
    ]
    :left_leg => [
      (496, 540, 66), (492, 650, 64), (478, 760, 49), (472, 838, 43), (474, 878, 52),
      (474, 902, 46), (474, 912, 24),
    ]
    :right_leg => [
      (346, 540, 64), (352, 650, 60), (364, 760, 47), (370, 834, 42), (364, 874, 51),
      (364, 898, 45), (364, 908, 24),
    ]
    :flank => [
      (440, 380, 96), (490, 490, 134), (540, 610, 172), (566, 730, 194), (572, 830, 186),
      (572, 876, 130),
    ]
    :haunch => [
      (662, 636, 30), (662, 660, 78), (664, 720, 118), (668, 790, 124), (672, 850, 98),
      (674, 882, 44),
    ]
    :hind_paw => [(740, 852, 28), (676, 868, 30), (606, 876, 33), (578, 880, 28), (566, 882, 12)]
    :tail => [
      (720, 846, 36), (812, 836, 38), (872, 766, 40), (872, 676, 40), (836, 594, 39),
      (838, 520, 36), (864, 480, 28), (878, 468, 10),
    ]
    else => panic("the head and the ears have shapes of their own")
  }
}

fn sleeping_joints(part: Part) -> List<Joint> {
  match part {
    :chest => [(306, 520, 110), (330, 590, 140), (362, 650, 136), (392, 696, 80), (406, 716, 20)]
    :left_leg => [
      (476, 610, 52), (464, 676, 52), (410, 716, 44), (346, 724, 40), (304, 726, 43),
      (280, 727, 36), (270, 728, 18),
    ]
    :right_leg => [
      (396, 660, 50), (306, 678, 48), (232, 692, 42), (182, 700, 43), (156, 704, 36),
      (146, 706, 18),
    ]
    :flank => [
      (266, 580, 70), (336, 558, 140), (456, 534, 186), (596, 526, 204), (726, 546, 186),
      (826, 580, 132), (868, 598, 50),
    ]
    :haunch => [
      (786, 460, 36), (768, 482, 90), (724, 540, 136), (678, 606, 138), (640, 666, 104),
      (622, 694, 44),
    ]
    :hind_paw => [(686, 686, 28), (616, 684, 31), (548, 676, 34), (520, 673, 28), (508, 672, 12)]
    :tail => [
      (842, 570, 34), (872, 640, 42), (834, 712, 44), (738, 748, 44), (626, 758, 43),
      (526, 756, 39), (470, 746, 29), (452, 741, 10),
    ]
    else => panic("the head and the ears have shapes of their own")
  }
}
