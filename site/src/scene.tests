import test_tabs { BrowserTab, TestColor, open_tab }
import ./anatomy { Spot }
import ./coat { Pattern }
import ./geometry { Point }
import ./helpers {
  color_at, color_word, let_fur_grow, open_black_cat, shown_title, tail_side, tail_tip,
}
import ./pose { Pose }
import ./stripes { stripe_at }

with test_tabs

test "the fur on the canvas has the color that its title gives" {
  set_time_limit(120s)
  tab = open_tab("/?genes=oY-dd")
  for (position, word) in [
    ("DD full color", "black"),
    ("bb chocolate", "chocolate"),
    ("dd dilute", "lilac"),
    ("BB black", "blue"),
    ("OY orange", "cream"),
    ("DD full color", "orange"),
    ("WW white", "white"),
  ] {
    tab.click(position)
    let_fur_grow(tab)

    // Even a tabby has its full color at the tip of its tail.
    expect color_word(color_at(tab, tail_tip)) == word
    expect shown_title(tab).lower_ascii().contains(word)
  }
}

// How many of 30 points just beyond a white cat's cheek are white. A whisker can cross a few.
fn ruff_count(tab: BrowserTab, pose: Pose) -> Int {
  let_fur_grow(tab)
  points = List.filled_by(30, i => pose.shape(:head).at(0.5 + 0.01 * F64(i), -0.04))
  points.count(point => color_at(tab, point).r > 180)
}

test "a longhair has a ruff, and a shorthair doesn't" {
  set_time_limit(120s)
  pose = each(Pose.all)
  tab = open_tab("/?genes=WW-Ll&backdrop=midnight&pose={pose.name}")
  expect ruff_count(tab, pose) < 5
  tab.click("ll long")
  expect ruff_count(tab, pose) > 15
}

// Whether a spot is well inside a stripe, or none if it's near the edge of one.
fn is_striped(pattern: Pattern, spot: Spot) -> Bool? {
  around = [(0.0, 0.0), (0.02, 0.0), (-0.02, 0.0), (0.0, 0.02), (0.0, -0.02)].map(((on, over)) => {
    stripe_at(pattern, 21, Spot { ..spot, along: spot.along + on, across: spot.across + over })
  })

  if around.all(depth => depth > 0.9) { return true }
  if around.all(depth => depth < 0.1) { false } else { none }
}

// This takes a mean, since the tip of a neighboring hair can cross any one pixel. Hairs lie flat,
// so it looks a little way past each one's root.
fn mean_red(tab: BrowserTab, pose: Pose, spots: [Spot]) -> Int {
  points = spots.map(spot => pose.shape(spot.part).at(spot.along + 0.02, spot.across))
  points.sum(point => color_at(tab, point).r) / points.size
}

test "a tabby's marks are on the same skin in both poses" {
  set_time_limit(120s)
  (genes, pattern) =
    each(("AA", Pattern.mackerel), ("AA-mcmc", Pattern.classic), ("AA-SpSp", Pattern.spotted))
  grid = List.filled_by(144, i => Spot {
    part: :haunch,
    along: 0.3 + 0.033 * F64(i / 12),
    across: 0.25 + 0.041 * F64(i % 12),
  })

  marks = grid.filter(spot => is_striped(pattern, spot) == true)
  ground = grid.filter(spot => is_striped(pattern, spot) == false)
  expect marks.size >= 3 and ground.size >= 3

  tab = open_tab("/?genes={genes}&seed=21")
  for pose in Pose.all {
    tab.click(pose.label)
    let_fur_grow(tab)
    expect mean_red(tab, pose, marks) < 65 and mean_red(tab, pose, ground) > 135
  }
}

test "a turned cat has her head on the right and her tail on the left, in both poses" {
  set_time_limit(120s)
  tab = open_black_cat()
  tab.click("Turn around")
  let_fur_grow(tab)
  expect tail_side(tab) == "left" and color_word(color_at(tab, Point(680, 240))) == "black"
  iris = color_at(tab, Point(501, 296))
  expect iris.g > iris.b + 40
  tab.click("Sleeping")
  let_fur_grow(tab)

  // These are her nose, the pink of an ear, and her rump, where that ear was before she turned.
  expect color_at(tab, Point(700, 601)) == TestColor { r: 27, g: 22, b: 24, a: 255 }
  (ear, rump) = (color_at(tab, Point(860, 425)), color_at(tab, Point(140, 425)))
  expect ear.r > ear.g + 20 and color_word(rump) == "black"
  expect shown_title(tab) == "Solid black shorthair"
}

// The pale points of a square that stands on `foot`, against the midnight backdrop.
fn ink(tab: BrowserTab, foot: Point, side: F64) -> List<Point> {
  List
    .filled_by(400, i => foot.plus(Point(F64(i % 20), -F64(i / 20)).times(side / 20.0)))
    .filter(point => color_at(tab, point).r > 150)
}

// A z's diagonal rises to the right, so the upper half of its ink is further right than the lower.
fn is_forward(letter: [Point]) -> Bool {
  middle = letter.sum(point => point.y) / F64(letter.size)
  (upper, lower) =
    (letter.filter(point => point.y < middle), letter.filter(point => point.y >= middle))
  mean_x(upper) > mean_x(lower)
}

fn mean_x(points: [Point]) -> F64 { points.sum(point => point.x) / F64(points.size) }

test "a turned sleeper's z's rise from her head, and none is backward" {
  set_time_limit(300s)
  tab = open_tab("/?direction=right&genes=oo&pose=sleeping&backdrop=midnight")
  let_fur_grow(tab)
  for (foot, side) in [(Point(750, 361), 26.0), (Point(704, 301), 34.0), (Point(636, 231), 44.0)] {
    letter = ink(tab, foot, side)
    expect letter.size > 30 and is_forward(letter)
  }

  expect ink(tab, Point(320, 231), 44) == []
}

test "a turned calico's face has its black and its orange on the same sides as before" {
  set_time_limit(120s)
  tab = open_tab("/")
  for forehead in [Point(406, 240), Point(594, 240)] {
    let_fur_grow(tab)
    (left, right) =
      (color_at(tab, forehead.minus(Point(30, 0))), color_at(tab, forehead.plus(Point(30, 0))))
    expect left.r > left.b + 100 and color_word(right) == "black"
    tab.click("Turn around")
  }
}
