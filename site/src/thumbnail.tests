import test_tabs { BrowserTab, TestColor, css, open_tab }
import ./anatomy { Part }
import ./geometry { Point }
import ./helpers {
  address_of, choose, color_at, color_word, dab, fill, first_calico, is_turned, let_fur_grow,
  marked, open_black_cat, tail_side,
}
import ./pose { Pose }

with test_tabs

// A grid of a thumbnail's pixels, with one from the wall and one from a sitting cat's eye.
fn glance(tab: BrowserTab, canvas: Str) -> List<TestColor> {
  let_fur_grow(tab)
  grid = List.filled_by(16, i => Point(360.0 + 110.0 * F64(i % 4), 400.0 + 110.0 * F64(i / 4)))
  (grid + [Point(800, 200), Point(499, 296)]).map(point => color_at(tab, point, canvas: canvas))
}

// Each press has to change the thumbnail, into just what it is when its panel is opened afresh.
fn expect_repainted(tab: BrowserTab, panel: Str, canvas: Str, buttons: [Str]) {
  tab.click(panel)
  var before = glance(tab, canvas)
  for button in buttons {
    tab.click(button)
    after = glance(tab, canvas)
    expect after != before
    tab.click("Genes")
    tab.click(panel)
    expect glance(tab, canvas) == after
    before = after
  }
}

test "a match's thumbnail follows the eyes, the backdrop, the seed, the pose and the direction" {
  set_time_limit(300s)
  tab = open_tab("/")
  tab.click("Describe a cat")
  choose(tab, "Color", "Black and orange")

  // Only Undo and Redo can change these two while a thumbnail is on show.
  tab.click("Frame it")
  choose(tab, "Backdrop", "Rose")
  choose(tab, "Eyes", "Blue")
  expect_repainted(tab, "Describe a cat", ".recipes li:first-child canvas", [
    "Undo", "Undo", "Shuffle", "Sleeping", "Turn around",
  ])
}

test "a father's thumbnail follows his coat, though his seed stays the same" {
  set_time_limit(300s)
  tab = open_tab("/?genes=OO")
  tab.click("oo no orange")
  expect_repainted(tab, "Siblings", ".parents .relative:last-child canvas", ["Undo"])
}

test "matches and twins wear the cat's markings, under their own genes" {
  set_time_limit(300s)
  tab = open_tab(address_of(marked(first_calico, [dab(:tail, :white, :large, 850, 500)])))
  tab.resize(1280, 1400)
  tab.click("Siblings")
  let_fur_grow(tab)
  twins = tab.texts(css(".twins b"))
  expect twins[3] == "Twin with dd" and twins[7] == "Twin with ss"
  expect [4, 8].map(place => tail_color(tab, ".twins :nth-child({place}) > canvas"))
    == ["white", "orange"]
  tab.click("Describe a cat")
  choose(tab, "Color", "Black or brown")
  choose(tab, "White patches", "Less than half")
  let_fur_grow(tab)
  expect tail_color(tab, ".recipes li:first-child canvas") == "white"
}

test "a match's thumbnail follows the markings, which Undo and Redo can change while it's on show" {
  set_time_limit(300s)
  tab = open_tab(address_of(marked(first_calico, [fill(:chest, :ginger)])))
  tab.click("Describe a cat")
  choose(tab, "Color", "Black and orange")
  tab.click("Markings")
  tab.click("Clear all")
  expect_repainted(tab, "Describe a cat", ".recipes li:first-child canvas", ["Undo", "Redo"])
}

// This is a little below the tip, where the first calico's twin with ss has orange fur of her own.
fn tail_color(tab: BrowserTab, canvas: Str) -> Text {
  color_word(color_at(tab, Point(840, 510), canvas: canvas))
}

// Twenty points in a row, 30 units off one edge of a part. That's four pixels in a thumbnail.
fn beside(pose: Pose, part: Part, from: F64, to: F64, edge: F64) -> List<Point> {
  List.filled_by(20, i => {
    rib = pose.shape(part).rib(from + (to - from) * F64(i) / 19.0)
    rib.at(edge).plus(rib.at(edge).minus(rib.center).unit().times(30))
  })
}

test "among a black shorthair's twins, only the longhair has a ruff and a plume in its outline" {
  set_time_limit(300s)
  pose = each(Pose.all)
  tab = open_tab("/?genes=oY&backdrop=ochre&pose={pose.name}")
  tab.resize(1280, 1400)
  tab.click("Siblings")
  let_fur_grow(tab)
  expect tab.texts(css(".twins b"))[6..] == ["Twin with Ww", "Twin with ll"]
  for points in [beside(pose, :head, 0.45, 0.7, 0), beside(pose, :tail, 0.45, 0.85, 1)] {
    seen = List.filled_by(8, i => {
      points.map(point => color_at(tab, point, canvas: ".twins :nth-child({i + 1}) > canvas"))
    })

    // Whatever their colors, the shorthairs leave the same background in view.
    expect seen[..7].all(colors => colors == seen[0])
    expect seen[0].count(is_black) == 0 and seen[7].count(is_black) >= 14
  }
}

fn is_black(color: TestColor) -> Bool { color_word(color) == "black" }

fn is_painted(tab: BrowserTab, place: Int) -> Bool {
  color_at(tab, Point(500, 500), canvas: ".recipes li:nth-child({place}) canvas").a > 0
}

fn open_long_list() -> BrowserTab {
  tab = open_tab("/")
  tab.click("Describe a cat")
  for _ in 0..4 { tab.click("Show more coats") }
  tab
}

test "a new pose doesn't wait for a match that's far out of sight" {
  set_time_limit(300s)
  tab = open_long_list()
  tab.click("Sleeping")
  let_fur_grow(tab)
  expect not is_painted(tab, 14)
}

// Those in the window are painted, and those that are a whole window away aren't.
fn expect_only_nearby_painted(tab: BrowserTab, window_height: Int) {
  let_fur_grow(tab)
  (height, boxes) = (F64(window_height), tab.bounding_boxes(css(".recipes canvas")))
  expect boxes.any(box => 0.0 < box.y < height)
  for i, box in boxes {
    distance = max(box.y - height, -(box.y + box.height))
    if distance < 0.0 { expect is_painted(tab, i + 1) }
    if distance > height { expect not is_painted(tab, i + 1) }
  }
}

test "the window decides how many thumbnails are painted, and not the length of the list" {
  set_time_limit(300s)
  (width, height, button) = each((1280, 800, "Shuffle"), (1000, 700, "Sleeping"))
  tab = open_long_list()
  tab.resize(width, height)
  tab.click(button)
  expect_only_nearby_painted(tab, height)
}

test "a thumbnail is painted once scrolling or a taller window brings it into view" {
  set_time_limit(300s)
  tab = open_long_list()
  tab.click("Sleeping")
  tab.click("Undo")
  expect_only_nearby_painted(tab, 800)
  tab.resize(1280, 1600)
  expect_only_nearby_painted(tab, 1600)
  tab.hover(css(".recipes li:nth-child(20)"))
  let_fur_grow(tab)
  expect is_painted(tab, 20)
}

test "relatives face the way that my cat does, in their thumbnails, on a visit and once kept" {
  set_time_limit(300s)
  tab = open_black_cat()
  tab.resize(1280, 1400)
  tab.click("Turn around")
  tab.click("Siblings")
  let_fur_grow(tab)
  expect tab.count(css(".thumbnail")) == 15
  for (group, first, last) in [("kittens", 1, 4), ("parents", 2, 3), ("twins", 1, 9)] {
    for place in first..=last {
      expect tail_side(tab, canvas: ".{group} :nth-child({place}) > canvas") == "left"
    }
  }

  for control in [css(".parents .relative:last-child"), "Keep this one"] {
    tab.click(control)
    let_fur_grow(tab)
    expect tail_side(tab) == "left" and is_turned(tab) and tab.has_text(css(".placard code"), "Y")
  }
}

test "turning a visitor turns my cat too, and doesn't keep the visitor" {
  set_time_limit(300s)
  tab = open_black_cat()
  tab.click("Siblings")
  for control in [css(".relative", showing: "with Ww"), "Turn around", "Back to my cat"] {
    tab.click(control)
  }

  expect is_turned(tab) and tab.address() == address_of(marked("", []), facing: :right)
}
