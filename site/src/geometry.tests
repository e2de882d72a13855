test "a tube is measured by distance, however its joints are spaced" {
  tube = Tube([(0, 0, 10), (0, 30, 10), (0, 100, 10)])
  expect tube.length.is_near(100, 0.01)
  expect tube.at(0.0, 0.0).distance(Point(-10, 0)) < 0.01
  expect tube.at(0.5, 0.5).distance(Point(0, 50)) < 0.01
  expect tube.at(1.0, 1.0).distance(Point(10, 100)) < 0.01
}

test "a tube that's laid on its side keeps its far edge on top" {
  expect Tube([(0, 0, 10), (100, 0, 30)]).at(0.5, 1.0).distance(Point(50, -20)) < 0.01
}

test "a ramp can rise or fall" {
  expect [ramp(-1, 0, 2), ramp(1, 0, 2), ramp(3, 0, 2), ramp(3, 2, 0)] == [0.0, 0.5, 1.0, 0.0]
}
