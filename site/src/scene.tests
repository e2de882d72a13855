import test_tabs { BrowserTab, open_tab }
import ./anatomy { Spot }
import ./coat { Pattern }
import ./geometry { Point }
import ./helpers { color_at, color_word, let_fur_grow, shown_title }
import ./pose { Pose }
import ./stripes { stripe_at }

with test_tabs

test "the fur on the canvas has the color that its title gives" {
  set_time_limit(120s)
  tab = open_tab("/?genes=oY-dd")
  for (position, word) in [
    ("DD full color", "black"),
    ("bb chocolate", "chocolate"),
    ("dd dilute", "lilac"),
    ("BB black", "blue"),
    ("OY orange", "cream"),
    ("DD full color", "orange"),
    ("WW white", "white"),
  ] {
    tab.click(position)
    let_fur_grow(tab)

    // Even a tabby has its full color at the tip of its tail.
    expect color_word(color_at(tab, Point(840, 510))) == word
    expect shown_title(tab).lower_ascii().contains(word)
  }
}

// How many of 30 points just beyond a white cat's cheek are white. A whisker can cross a few.
fn ruff_count(tab: BrowserTab, pose: Pose) -> Int {
  let_fur_grow(tab)
  points = List.filled_by(30, i => pose.shape(:head).at(0.5 + 0.01 * F64(i), -0.04))
  points.count(point => color_at(tab, point).r > 180)
}

test "a longhair has a ruff, and a shorthair doesn't" {
  set_time_limit(120s)
  pose = each(Pose.all)
  tab = open_tab("/?genes=WW-Ll&backdrop=midnight&pose={pose.name}")
  expect ruff_count(tab, pose) < 5
  tab.click("ll long")
  expect ruff_count(tab, pose) > 15
}

// Whether a spot is well inside a stripe, or none if it's near the edge of one.
fn is_striped(pattern: Pattern, spot: Spot) -> Bool? {
  around = [(0.0, 0.0), (0.02, 0.0), (-0.02, 0.0), (0.0, 0.02), (0.0, -0.02)].map(((on, over)) => {
    stripe_at(pattern, 21, Spot { ..spot, along: spot.along + on, across: spot.across + over })
  })

  if around.all(depth => depth > 0.9) { return true }
  if around.all(depth => depth < 0.1) { false } else { none }
}

// This takes a mean, since the tip of a neighboring hair can cross any one pixel. Hairs lie flat,
// so it looks a little way past each one's root.
fn mean_red(tab: BrowserTab, pose: Pose, spots: [Spot]) -> Int {
  points = spots.map(spot => pose.shape(spot.part).at(spot.along + 0.02, spot.across))
  points.sum(point => color_at(tab, point).r) / points.size
}

test "a tabby's marks are on the same skin in both poses" {
  set_time_limit(120s)
  (genes, pattern) =
    each(("AA", Pattern.mackerel), ("AA-mcmc", Pattern.classic), ("AA-SpSp", Pattern.spotted))
  grid = List.filled_by(144, i => Spot {
    part: :haunch,
    along: 0.3 + 0.033 * F64(i / 12),
    across: 0.25 + 0.041 * F64(i % 12),
  })

  marks = grid.filter(spot => is_striped(pattern, spot) == true)
  ground = grid.filter(spot => is_striped(pattern, spot) == false)
  expect marks.size >= 3 and ground.size >= 3

  tab = open_tab("/?genes={genes}&seed=21")
  for pose in Pose.all {
    tab.click(pose.label)
    let_fur_grow(tab)
    expect mean_red(tab, pose, marks) < 65 and mean_red(tab, pose, ground) > 135
  }
}
