import ./cat { Cat }
import ./helpers { dab, fill, first_calico, marked }
import ./placing { Gesture }
import ./pose { Pose }

test "a turned cat has its tail on the left, and still has its left ear and paw on the viewer's right" {
  for (part, sitting, sleeping) in [
    ("Face", Point(590, 300), Point(710, 550)),
    ("Left ear", Point(720, 165), Point(865, 420)),
    ("Right ear", Point(480, 150), Point(625, 380)),
    ("Chest", Point(580, 550), Point(545, 585)),
    ("Left foreleg", Point(635, 870), Point(820, 705)),
    ("Right foreleg", Point(525, 870), Point(680, 735)),
    ("Back and side", Point(400, 560), Point(440, 400)),
    ("Haunch", Point(310, 760), Point(280, 560)),
    ("Hind paw", Point(400, 880), Point(475, 675)),
    ("Tail", Point(140, 650), Point(350, 770)),
  ] {
    expect Pose.sitting.spot_at(sitting, :shorthair, :right)?.part.label == part
    expect Pose.sleeping.spot_at(sleeping, :shorthair, :right)?.part.label == part
  }
}

// Where each white hair of a cat is seen in the picture.
fn white_places(cat: Cat, pose: Pose, facing: Facing) -> List<Point> {
  pose.dress(cat, 8, facing).flat_map(layer => {
    layer.hairs
      .filter(hair => hair.patch == :white)
      .map(hair => facing.point(layer.shape.at(hair.spot.along, hair.spot.across)))
  })
}

fn middle(points: [Point]) -> Point {
  Point(points.sum(point => point.x), points.sum(point => point.y)).times(1.0 / F64(points.size))
}

test "a spot on the left of the face, the chest, an ear or a paw stays on the viewer's right of it" {
  (part, x, y) = each(
    (Part.head, 490, 250),
    (Part.chest, 500, 520),
    (Part.left_ear, 550, 190),
    (Part.right_ear, 330, 190),
    (Part.left_leg, 505, 820),
    (Part.right_leg, 395, 820),
  )

  dark = Part.all.map(other => fill(other, :dark))
  for facing in Facing.all {
    spot = white_places(marked("Ss", dark + [dab(part, :white, :small, x, y)]), :sitting, facing)
    whole = white_places(marked("Ss", dark + [fill(part, :white)]), :sitting, facing)
    expect middle(spot).x > middle(whole).x + 10.0
  }
}

test "a streak on a turned cat is where it's dragged, and is on the same paw once the cat turns back" {
  (from, to) = (Point(830, 700), Point(790, 715))
  streak = Gesture { from, to }.marking(:sleeping, :shorthair, :white, :small, :right)
  cat = marked("Ss", Part.all.map(part => fill(part, :dark)) + [streak else panic("it missed")])
  seen = white_places(cat, :sleeping, :right)
  expect seen.all(place => place.distance_to_line(from, to) < 23.0)
  expect [from, to].all(end => seen.any(place => place.distance(end) < 8.0))
  for pose in Pose.all {
    expect pose.spot_at(middle(white_places(cat, pose, :left)), :shorthair, :left)?.part
      == :left_leg
  }
}

test "the side, the haunch, the hind paw and the tail have the same hairs from either side" (
  cat: Cat,
  pose: Pose,
) {
  turned = pose.dress(cat, 40, :right)
  for i, layer in pose.dress(cat, 40, :left) {
    if layer.part is :flank | :haunch | :hind_paw | :tail { expect turned[i] == layer }
  }
}

// The census is only taken of unturned cats, and relies on this.
test "every hair lies in the same place and the same order, whichever way the cat faces" {
  (cat, pose) = (marked(first_calico, []), each(Pose.all))
  turned = pose.dress(cat, 12, :right)
  for i, layer in pose.dress(cat, 12, :left) {
    expect turned[i].shape == layer.shape
    expect turned[i].hairs.map(hair => (hair.spot, hair.quirk))
      == layer.hairs.map(hair => (hair.spot, hair.quirk))
  }
}
