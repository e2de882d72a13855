import test_tabs { TestColor, css, open_tab }
import ./geometry { Point }
import ./anatomy { Part }
import ./helpers { address_of, choose, color_at, dab, fill, let_fur_grow, marked }

with test_tabs

// Of some everyday colors, the one that a pixel is closest to.
fn closest(color: TestColor, samples: [(Text, Int, Int, Int)]) -> Text? {
  samples
    .min_by(((_, r, g, b)) => (color.r - r).pow(2) + (color.g - g).pow(2) + (color.b - b).pow(2))
    .map(sample => sample.0)
}

const irises: List<(Text, Int, Int, Int)> = [
  ("Green", 140, 190, 100), ("Gold", 230, 190, 70), ("Copper", 200, 120, 50),
  ("Blue", 130, 180, 230),
]

const walls: List<(Text, Int, Int, Int)> = [
  ("Teal", 70, 130, 130), ("Rose", 210, 140, 150), ("Ochre", 200, 160, 80),
  ("Midnight", 50, 60, 120),
]

const moldings: List<(Text, Int, Int, Int)> = [
  ("Gilt", 230, 190, 100), ("Walnut", 130, 85, 50), ("Silver", 215, 215, 220),
  ("Ebony", 50, 50, 50),
]

fn iris(pose: Pose) -> Point { pose.head.plus(Point(87, -8).rotated(pose.head_tilt)) }

test "the eyes, the backdrop and the frame have the colors that their labels name" {
  set_time_limit(120s)
  tab = open_tab("/?genes=OY-ll&seed=42")
  tab.click("Frame it")
  for i in reverse 0..4 {
    choose(tab, "Eyes", irises[i].0)
    choose(tab, "Backdrop", walls[i].0)
    choose(tab, "Frame", moldings[i].0)
    let_fur_grow(tab)
    expect closest(color_at(tab, iris(:sitting)), irises) == irises[i].0
    expect closest(color_at(tab, Point(800, 200)), walls) == walls[i].0
    expect closest(color_at(tab, Point(500, 7), canvas: "#frame"), moldings) == moldings[i].0
  }

  expect tab.address().starts_with("/?genes=OY-BB-DD-aa-McMc-spsp-ss-ww-ll&seed=42&")
}

test "a sleeping cat shuts its eyes and keeps its nose, in a thumbnail too" {
  set_time_limit(120s)
  tab = open_tab("/?genes=OY&eyes=blue")
  tab.click("Describe a cat")
  choose(tab, "Color", "Orange")
  for pose in Pose.all {
    tab.click(pose.label)
    let_fur_grow(tab)
    for canvas in ["#portrait", ".worn canvas"] {
      eye = color_at(tab, iris(pose), canvas: canvas)
      expect (eye.b > eye.r) == (pose == :sitting)
      nose = color_at(tab, pose.head.plus(Point(2, 48).rotated(pose.head_tilt)), canvas: canvas)
      expect nose == TestColor { r: 223, g: 138, b: 124, a: 255 }
    }
  }
}

test "the nose follows a marking on the face, unless that's set aside" {
  set_time_limit(120s)
  others = Part.all.filter(part => part != :head).map(part => fill(part, :dark))
  (earlier, is_pink) = each((others[..0], false), (others[..], true))
  tab = open_tab(address_of(marked("oY Ss", earlier + [fill(:head, :dark)])))
  let_fur_grow(tab)
  nose = Pose.sitting.head.plus(Point(2, 48).rotated(Pose.sitting.head_tilt))
  expect (color_at(tab, nose).r > 200) == is_pink
}

test "the nose loses a marking's color while turning has that marking set aside" {
  set_time_limit(120s)
  snout = dab(:head, :dark, :large, 416, 358)
  tab = open_tab(address_of(marked("oY SS", [fill(:right_leg, :dark), fill(:tail, :dark), snout])))
  let_fur_grow(tab)
  expect color_at(tab, Point(418, 360)) == TestColor { r: 27, g: 22, b: 24, a: 255 }
  tab.click("Turn around")
  let_fur_grow(tab)
  expect color_at(tab, Point(582, 360)) == TestColor { r: 235, g: 163, b: 163, a: 255 }
}
