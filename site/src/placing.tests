import ./helpers { dab, marked }
import ./skin { skin_of }

fn dragged(from: Point, to: Point) -> Marking? {
  Gesture { from, to }.marking(:sitting, :shorthair, :white, :small)
}

test "a marking begins on the cat, and belongs to the part that's under the pointer there" {
  (backdrop, chin, chest) = (Point(100, 100), Point(418, 400), Point(420, 550))
  expect dragged(backdrop, backdrop) is none and dragged(backdrop, chest) is none
  expect dragged(chest, chest) == dab(:chest, :white, :small, 420, 550)
  expect dragged(chin, chest)
    == Marking { ..dab(:head, :white, :small, 418, 400), to: Pin { x: 420, y: 550 } }
}

test "a drag that leaves the picture keeps its heading" {
  ends = [Point(-1260, 1390), Point(420, -5000), Point(1578, 750)]
  expect ends.map(to => dragged(Point(420, 550), to)?.to)
    == [Pin { x: 0, y: 760 }, Pin { x: 420, y: 0 }, Pin { x: 999, y: 650 }]
}

test "wherever a spot is put, the fur that's pointed at there wears it" {
  set_time_limit(120s)
  (pose, length, facing) = (each(Pose.all), each(Length.all), each(Facing.all))
  for i in 0..900 {
    point = Point(16.0 + 33.0 * F64(i % 30), 16.0 + 33.0 * F64(i / 30))
    spot = pose.spot_at(point, length: length, facing: facing) else continue
    marking =
      Gesture { from: point, to: point }.marking(pose, length, :white, :small, facing: facing)
    expect marking is some(made)
      and not made.is_streak()
      and skin_of(marked("Ss", [made])).painted(spot) == :white
  }
}
