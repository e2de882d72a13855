import test_tabs { BrowserTab, TestColor, css, open_tab, wait }
import ./anatomy { Part, Spot }
import ./cat { Cat }
import ./coat { Length }
import ./geometry { Point }
import ./helpers { chest, color_at, genes_like, let_fur_grow, tail_tip }
import ./patches { Patch, patch_at }
import ./pose { Pose }

with test_tabs

// This tells apart the colors of a cat that isn't dilute or chocolate.
fn patch_seen(tab: BrowserTab, point: Point, canvas: Str = "#portrait") -> Patch? {
  TestColor { r, g, b, .. } = color_at(tab, point, canvas: canvas)
  if r > b + 80 and g > b + 20 { return :ginger }
  if min(r, b) > 160 { return :white }
  if max(r, g) < 75 { :dark } else { none }
}

// The spots that are in plain view in both poses, and well inside a patch.
fn landmarks(cat: Cat, part: Part) -> List<Spot> {
  grid = List.filled_by(25, i => Spot {
    part,
    along: 0.4 + 0.11 * F64(i / 5),
    across: 0.15 + 0.18 * F64(i % 5),
  })

  grid.filter(spot => Pose.all.all(pose => is_clear(cat, spot, pose)))
}

fn is_clear(cat: Cat, spot: Spot, pose: Pose) -> Bool {
  center = pose.shape(spot.part).at(spot.along, spot.across)
  patch = patch_at(cat.coat(), cat.seed, spot)
  [Point(16, 0), Point(-16, 0), Point(0, 16), Point(0, -16)].all(step => {
    near = pose.spot_at(center.plus(step), :shorthair, :left) else return false
    near.part == spot.part and patch_at(cat.coat(), cat.seed, near) == patch
  })
}

test "the canvas shows each patch on the same part of the body in both poses" {
  set_time_limit(120s)
  cat = Cat { genes: genes_like("Oo SS"), seed: 21 }
  forehead = [0.3, 0.7].map(across => Spot { part: :head, along: 0.14, across })
  body = [Part.flank, Part.haunch, Part.tail, Part.left_leg, Part.right_leg, Part.hind_paw]
  spots = body.flat_map(part => landmarks(cat, part)) + forehead
  patches = spots.map(spot => some(patch_at(cat.coat(), cat.seed, spot)))
  expect spots.size > 30 and Set.of(patches).size == 3

  tab = open_tab("/?genes=Oo-SS&seed=21")
  for pose in Pose.all {
    tab.click(pose.label)
    let_fur_grow(tab)
    expect spots.map(spot => patch_seen(tab, pose.shape(spot.part).at(spot.along, spot.across)))
      == patches
  }
}

test "a thumbnail has the seed's patches, in the chosen pose" {
  set_time_limit(120s)
  twin = Cat { genes: genes_like("Oo SS"), seed: 2 }
  spots = [Part.flank, Part.haunch].flat_map(part => landmarks(twin, part))
  patches = spots.map(spot => some(patch_at(twin.coat(), twin.seed, spot)))
  expect spots.size > 10 and Set.of(patches).size == 3

  tab = open_tab("/?genes=oo-SS&seed=2")
  tab.click("Siblings")
  expect tab.texts(css(".twins b"))[0] == "Twin with Oo"
  for pose in Pose.all {
    tab.click(pose.label)
    let_fur_grow(tab)
    points = spots.map(spot => pose.shape(spot.part).at(spot.along, spot.across))
    expect points.map(point => patch_seen(tab, point, canvas: ".twins :first-child > canvas"))
      == patches
  }
}

// The colors of the canvas at each point of a grid that's on the cat.
fn fur_seen(tab: BrowserTab, pose: Pose, length: Length) -> List<Patch?> {
  let_fur_grow(tab)
  List
    .filled_by(900, i => Point(16.0 + 33.0 * F64(i % 30), 16.0 + 33.0 * F64(i / 30)))
    .filter(point => pose.spot_at(point, length, :left) is not none)
    .map(point => patch_seen(tab, point))
}

test "a mostly white calico is painted more than half white, with some black and orange" {
  set_time_limit(300s)
  (hair, seed, pose) = each(
    ("LL", 8783, Pose.sitting),
    ("LL", 8783, Pose.sleeping),
    ("LL", 152, Pose.sitting),
    ("LL", 152, Pose.sleeping),
    // Of all the seeds, these show the least white at their lengths.
    ("LL", 473, Pose.sleeping),
    ("ll", 1434, Pose.sleeping),
  )

  tab = open_tab("/?genes=Oo-SS-{hair}&seed={seed}&pose={pose.name}")
  seen = fur_seen(tab, pose, if hair == "ll" { :longhair } else { :shorthair })
  expect seen.count(patch => patch == :white) > seen.size / 2
  expect seen.count(patch => patch == :dark) > 5 and seen.count(patch => patch == :ginger) > 5
}

test "switches that are flipped while the fur grows end in the last coat" {
  set_time_limit(120s)
  tab = open_tab("/")
  let_fur_grow(tab)
  expect patch_seen(tab, chest) == :white and patch_seen(tab, tail_tip) == :dark
  tab.click("Ww white")
  wait(500ms)
  for position in ["ww colored", "OO orange", "ss none"] {
    tab.click(position)
    wait(22ms)
  }

  let_fur_grow(tab)
  expect patch_seen(tab, chest) == :ginger and patch_seen(tab, tail_tip) == :ginger
}

test "the eyes have the chosen color, and open again after a blink" {
  set_time_limit(120s)
  tab = open_tab("/?genes=OY&eyes=blue")
  let_fur_grow(tab)
  wait(8s)
  iris = color_at(tab, Point(499, 296))
  expect iris.b > iris.r + 40
}

test "each thumbnail shows its own cat" {
  set_time_limit(120s)
  tab = open_tab("/?genes=oY")
  tab.click("Siblings")
  let_fur_grow(tab)
  expect tab.texts(css(".twins b"))
    == ["OY", "bb", "dd", "Aa", "Ss", "SS", "Ww", "ll"].map(letters => "Twin with {letters}")
  tails =
    [1, 5, 7].map(place => patch_seen(tab, tail_tip, canvas: ".twins :nth-child({place}) > canvas"))
  expect tails == [:ginger, :dark, :white]
}

test "each match's thumbnail shows its coat, on the chosen backdrop" {
  set_time_limit(120s)
  tab = open_tab("/?backdrop=midnight")
  tab.click("Describe a cat")
  tab.click("Orange")
  let_fur_grow(tab)
  expect tab.texts(css(".recipes h3"))[3] == "Orange mackerel tabby and white shorthair"
  chests =
    [1, 4].map(place => patch_seen(tab, chest, canvas: ".recipes li:nth-child({place}) canvas"))
  expect chests == [:ginger, :white]
  for canvas in ["#portrait", ".recipes li:first-child canvas"] {
    wall = color_at(tab, Point(800, 200), canvas: canvas)
    expect wall.b > wall.g + 20
  }
}

test "every tab fits a phone" {
  set_time_limit(120s)
  tab = open_tab("/")
  tab.resize(360, 740)
  for item in Tab.all {
    tab.click(item.label)
    expect not tab.overflows_horizontally(css("html"))
  }
}

test "random use breaks nothing" {
  set_time_limit(300s)
  tab = open_tab("/")
  tab.set_frame_rate(5)
  tab.run_random_steps(40)
}
