import random { Rng }
import test_tabs { TestColor, open_tab }
import ./helpers { address_of, chest, colors_round, dab, fill, let_fur_grow, marked }
import ./skin { skin_of }

fn dragged(from: Point, to: Point) -> Marking? {
  Gesture { from, to }.marking(:sitting, :shorthair, :white, :small, :left)
}

test "a marking begins on the cat, and belongs to the part that's under the pointer there" {
  (backdrop, chin) = (Point(100, 100), Point(418, 400))
  expect dragged(backdrop, backdrop) is none and dragged(backdrop, chest) is none
  expect dragged(chest, chest) == dab(:chest, :white, :small, 420, 550)
  expect dragged(chin, chest)
    == Marking { ..dab(:head, :white, :small, 418, 400), to: Pin { x: 420, y: 550 } }
}

test "a drag that leaves the picture keeps its heading" {
  ends = [Point(-1260, 1390), Point(420, -5000), Point(1578, 750)]
  expect ends.map(to => dragged(chest, to)?.to)
    == [Pin { x: 0, y: 760 }, Pin { x: 420, y: 0 }, Pin { x: 999, y: 650 }]
}

test "wherever a spot is put, the fur that's pointed at there wears it" {
  set_time_limit(120s)
  (pose, length, facing) = (each(Pose.all), each(Length.all), each(Facing.all))
  for i in 0..900 {
    point = Point(16.0 + 33.0 * F64(i % 30), 16.0 + 33.0 * F64(i / 30))
    spot = pose.spot_at(point, length, facing) else continue
    marking = Gesture { from: point, to: point }.marking(pose, length, :white, :small, facing)
    expect marking is some(made)
      and not made.is_streak()
      and skin_of(marked("Ss", [made])).painted(spot) == :white
  }
}

// Points near where one part's shape ends over another's, which is where fur can hang over skin.
fn seams(edit rng: Rng, pose: Pose, facing: Facing, gap: F64) -> List<Point> {
  shapes = Part.all.filter(part => not part.is_ear()).map(part => pose.shape(part))
  var points = List<Point>()
  for _ in 0..400 {
    edge = shapes[rng.below(shapes.size)].at(rng.float(), F64(rng.below(2)))
    point = edge.plus(Point(rng.float() - 0.5, rng.float() - 0.5).times(60))
    is_inland = shapes.count(shape => shape.locate(point) is not none) >= 2
    if is_inland and points.all(other => other.distance(point) > gap) { points.push(point) }
  }

  points.map(point => facing.point(point))
}

fn is_pale(color: TestColor) -> Bool { min(color.r, color.b) > 110 }

test "wherever parts meet, the canvas shows a Small spot under the pointer" with test_tabs {
  set_time_limit(300s)
  (pose, hair, facing) = (each(Pose.all), each("LL", "ll"), each(Facing.all))
  black = marked("oY Ss {hair}", Part.all.map(part => fill(part, :dark)))
  var rng = random.new(Int(facing))
  for _ in 0..3 {
    points = seams(edit rng, pose, facing, 80)
    spots = points.filter_map(point => {
      Gesture { from: point, to: point }.marking(pose, black.coat().length, :white, :small, facing)
    })

    cat = marked("oY Ss {hair}", black.markings + spots)
    tab = open_tab(address_of(cat, pose: pose, facing: facing))
    let_fur_grow(tab)
    expect points.size > 10 and spots.size == points.size
    expect points.filter(point => colors_round(tab, point, 3, 6).count(is_pale) < 2) == []
    tab.close()
  }
}

test "wherever parts meet, the fur that's pointed at has the color that the canvas shows"
    with test_tabs {
  set_time_limit(300s)
  (pose, hair) = (each(Pose.all), each("LL", "ll"))
  white: List<Part> = [:chest, :right_leg, :haunch]
  cat = marked(
    "oY Ss {hair}",
    Part.all.map(part => fill(part, if white.has(part) { :white } else { :dark })),
  )

  tab = open_tab(address_of(cat, pose: pose))
  let_fur_grow(tab)
  var rng = random.new(1), plain = 0
  for point in seams(edit rng, pose, :left, 25) {
    // Where the colors mingle, either will do.
    paleness = colors_round(tab, point, 3, 6).count(is_pale)
    if 1 < paleness < 8 { continue }
    spot = pose.spot_at(point, cat.coat().length, :left) else panic("this point is on the cat")
    expect (point, white.has(spot.part)) == (point, paleness >= 8)
    plain += 1
  }

  expect plain > 30
}
