test "every part fits in the picture" {
  shape = each(Pose.all).shape(each(Part.all))
  for rib in shape.ribs {
    for edge in [rib.at(0), rib.at(1)] { expect 50.0 < edge.x < 950.0 and 50.0 < edge.y < 950.0 }
  }
}

test "the spine is above the belly, and the left ear is on the viewer's right" {
  pose = each(Pose.all)
  expect pose.shape(:flank).at(0.3, 1).y < pose.shape(:flank).at(0.3, 0).y
  expect pose.shape(:left_ear).at(1, 0.5).x > pose.shape(:right_ear).at(1, 0.5).x
}

// The proofs and the canvas's tests take a pose's word for which shape is which part, and for which
// end is its root. These two don't.
test "each part is where it's seen in the picture" {
  for (part, sitting, sleeping) in [
    ("Face", Point(410, 300), Point(290, 550)),
    ("Left ear", Point(520, 150), Point(375, 380)),
    ("Right ear", Point(280, 165), Point(135, 420)),
    ("Chest", Point(420, 550), Point(455, 585)),
    ("Left foreleg", Point(475, 870), Point(320, 735)),
    ("Right foreleg", Point(365, 870), Point(180, 705)),
    ("Back and side", Point(600, 560), Point(560, 400)),
    ("Haunch", Point(690, 760), Point(720, 560)),
    ("Hind paw", Point(600, 880), Point(525, 675)),
    ("Tail", Point(860, 650), Point(650, 770)),
  ] {
    expect Pose.sitting.spot_at(sitting, :shorthair, :left)?.part.label == part
    expect Pose.sleeping.spot_at(sleeping, :shorthair, :left)?.part.label == part
  }
}

test "each part is joined to the body by its root" {
  pose = each(Pose.all)
  for (part, joined_to, along) in [
    (Part.left_ear, Part.head, 0.5),
    (Part.right_ear, Part.head, 0.5),
    (Part.chest, Part.head, 0.5),
    (Part.flank, Part.head, 0.5),
    (Part.left_leg, Part.flank, 0.3),
    (Part.right_leg, Part.flank, 0.3),
    (Part.haunch, Part.flank, 0.75),
    (Part.hind_paw, Part.tail, 0.0),
    (Part.tail, Part.flank, 1.0),
  ] {
    (shape, joint) = (pose.shape(part), pose.shape(joined_to).at(along, 0.75))
    expect shape.at(0, 0.5).distance(joint) < shape.at(1, 0.5).distance(joint)
  }
}
