// The poses. A pose only bends each body part into a shape, and has no say in what grows on it.
import ./anatomy { Part, skull_joints }
import ./cat { Cat }
import ./geometry { Joint, Point, Tube }
import ./pelt { Hair, grow }

// A portrait is this many units wide and high, whatever its size in pixels.
pub const scene_size = 1000.0

pub table Pose | label: Str | head: Point     | head_tilt: F64 {
  sitting      | "Sitting"  | Point(412, 312) | -0.08
  sleeping     | "Sleeping" | Point(292, 664) | -0.2
}

// One body part as it's drawn, with its hairs on it.
pub data Layer { part: Part, shape: Tube, hairs: List<Hair> }

pub fn Pose.dress(self, cat: Cat, spacing: F64) -> List<Layer> {
  back_to_front(self)
    .map(part => Layer { part, shape: @shape(part), hairs: grow(cat, part, spacing) })
}

pub proof fn a_pose_moves_no_patch(cat: Cat, spacing: F64, before: Pose, after: Pose) {
  // Each part is there in the other pose too, with the very same hairs.
  claim every layer in before.dress(cat, spacing) {
    any other in after.dress(cat, spacing) {
      other.part == layer.part and identical(other.hairs, layer.hairs)
    }
  }

  // No hair is laid on the shape of another part.
  claim every layer in after.dress(cat, spacing) {
    every hair in layer.hairs { identical(layer.shape, after.shape(hair.spot.part)) }
  }
}

fn back_to_front(pose: Pose) -> List<Part> {
  claim result.size == Part.all.size and every part: Part { result.has(part) }

  match pose {
    :sitting => [
      :tail, :flank, :hind_paw, :haunch, :right_leg, :left_leg, :chest, :right_ear, :left_ear,
      :head,
    ]
    :sleeping => [
      :flank, :chest, :hind_paw, :haunch, :right_leg, :left_leg, :tail, :right_ear, :left_ear,
      :head,
    ]
  }
}

pub fn Pose.shape(self, part: Part) -> Tube {
  Tube(match part {
    :head => @on_head(skull_joints)
    :left_ear => @on_head(ear_joints)
    :right_ear => @on_head(ear_joints.map(((x, y, radius)) => (-x, y, radius)))
    else => if self == :sitting { sitting_joints(part) } else { sleeping_joints(part) }
  })
}

const ear_joints: List<Joint> = [(84, -66, 64), (108, -126, 55), (130, -178, 30), (144, -212, 4)]

fn Pose.on_head(self, joints: [Joint]) -> List<Joint> {
  joints.map(((x, y, radius)) => {
    center = @head.plus(Point(x, y).rotated(@head_tilt))
    (center.x, center.y, radius)
  })
}

fn sitting_joints(part: Part) -> List<Joint> {
  match part {
    :chest => [
      (416, 350, 118), (418, 440, 136), (420, 530, 142), (422, 610, 122), (422, 680, 66),
      (422, 730, 8),
    ]
    :left_leg => [
      (496, 540, 66), (492, 650, 64), (478, 760, 49), (472, 838, 43), (474, 878, 52),
      (474, 902, 46), (474, 912, 24),
    ]
    :right_leg => [
      (346, 540, 64), (352, 650, 60), (364, 760, 47), (370, 834, 42), (364, 874, 51),
      (364, 898, 45), (364, 908, 24),
    ]
    :flank => [
      (440, 380, 96), (490, 490, 134), (540, 610, 172), (566, 730, 194), (572, 830, 186),
      (572, 876, 130),
    ]
    :haunch => [
      (662, 636, 30), (662, 660, 78), (664, 720, 118), (668, 790, 124), (672, 850, 98),
      (674, 882, 44),
    ]
    :hind_paw => [(716, 860, 26), (650, 868, 30), (584, 872, 33), (556, 875, 28), (544, 877, 12)]
    :tail => [
      (720, 846, 36), (812, 836, 38), (872, 766, 40), (872, 676, 40), (836, 594, 39),
      (838, 520, 36), (864, 480, 28), (878, 468, 10),
    ]
    else => panic("the head and the ears have shapes of their own")
  }
}

fn sleeping_joints(part: Part) -> List<Joint> {
  match part {
    :chest => [(310, 630, 110), (334, 700, 140), (366, 760, 136), (396, 806, 80), (410, 826, 20)]
    :left_leg => [
      (480, 720, 52), (468, 786, 52), (414, 826, 44), (350, 834, 40), (308, 836, 43),
      (284, 837, 36), (274, 838, 18),
    ]
    :right_leg => [
      (400, 770, 50), (310, 788, 48), (236, 802, 42), (186, 810, 43), (160, 814, 36),
      (150, 816, 18),
    ]
    :flank => [
      (270, 690, 70), (340, 668, 140), (460, 644, 186), (600, 636, 204), (730, 656, 186),
      (830, 690, 132), (872, 708, 50),
    ]
    :haunch => [
      (790, 570, 36), (772, 592, 90), (728, 650, 136), (682, 716, 138), (644, 776, 104),
      (626, 804, 44),
    ]
    :hind_paw => [(690, 796, 28), (620, 794, 31), (552, 786, 34), (524, 783, 28), (512, 782, 12)]
    :tail => [
      (846, 680, 34), (876, 750, 42), (838, 822, 44), (742, 858, 44), (630, 868, 43),
      (530, 866, 39), (474, 856, 29), (456, 851, 10),
    ]
    else => panic("the head and the ears have shapes of their own")
  }
}
