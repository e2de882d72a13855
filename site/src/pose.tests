test "every part fits in the picture" {
  shape = each(Pose.all).shape(each(Part.all))
  for rib in shape.ribs {
    for edge in [rib.at(0), rib.at(1)] { expect 50.0 < edge.x < 950.0 and 50.0 < edge.y < 950.0 }
  }
}

test "the spine is above the belly, and the left ear is on the viewer's right" {
  pose = each(Pose.all)
  expect pose.shape(:flank).at(0.3, 1).y < pose.shape(:flank).at(0.3, 0).y
  expect pose.shape(:left_ear).at(1, 0.5).x > pose.shape(:right_ear).at(1, 0.5).x
}
