import test_tabs { BrowserTab, TestColor, css, open_tab }
import ./anatomy { Part }
import ./helpers { color_at, color_word, is_turned, let_fur_grow, open_black_cat, point_to }
import ./pose { Pose }

with test_tabs

fn pointed_at(tab: BrowserTab, x: F64, y: F64) -> List<Text> {
  point_to(tab, Point(x, y))
  tab.texts(css(".loupe"))
}

test "pointing at the fur names the body part and the cause of its color" {
  tab = open_tab("/")
  expect pointed_at(tab, 420, 550) == ["Chest: white, since Ss stopped the pigment short of here"]
  expect pointed_at(tab, 360, 230) == ["Face: orange, since her orange X is switched on here"]
  expect pointed_at(tab, 100, 100).is_empty()
  expect pointed_at(tab, 836, 520) == ["Tail: black, since her orange X is switched off here"]
  tab.click("Sleeping")
  expect tab.count(css(".loupe")) == 0
  expect pointed_at(tab, 520, 755) == ["Tail: black, since her orange X is switched off here"]
}

test "where a limb fades into the body, the note is about the fur that shows" {
  set_time_limit(120s)
  tab = open_tab("/?genes=SS&seed=121")
  let_fur_grow(tab)

  // The paw is all white, but its heel is too faint to cover the black haunch.
  expect color_word(color_at(tab, Point(736, 850))) == "black"
  expect pointed_at(tab, 736, 850) == ["Haunch: black pigment, from BB and DD"]
  expect color_word(color_at(tab, Point(700, 860))) == "white"
  expect pointed_at(tab, 700, 860)[0].starts_with("Hind paw: white")
}

test "a longhair's ruff and plume have notes, even where they lie over another part" {
  set_time_limit(120s)
  tab = open_tab("/?genes=Ll&pose=sleeping")
  places = [(100.0, 590.0), (640.0, 830.0), (690.0, 690.0)]
  expect places.map(((x, y)) => pointed_at(tab, x, y))
    == [[], [], ["Haunch: black pigment, from BB and DD"]]
  tab.click("ll long")
  expect places.flat_map(((x, y)) => pointed_at(tab, x, y))
    == ["Face", "Tail", "Tail"].map(part => "{part}: black pigment, from BB and DD")
}

test "a longhair's notes cover the fur that's painted, and little else" {
  set_time_limit(300s)
  pose = each(Pose.all)
  tab = open_tab("/?genes=WW-ll&backdrop=midnight&pose={pose.name}")
  let_fur_grow(tab)
  grid = List.filled_by(1600, i => Point(12.0 + 25.0 * F64(i % 40), 12.0 + 25.0 * F64(i / 40)))

  // This is outside a shorthair's fur, and below a sleeper's pale snores.
  fringe = grid.filter(point => pose.spot_at(point, :shorthair, :left) is none and point.y > 380.0)
  noted = fringe.filter(point => pose.spot_at(point, :longhair, :left) is not none)
  painted = fringe.filter(point => is_pale(color_at(tab, point)))
  both = noted.count(point => painted.has(point))

  // The fur's edge is ragged, and the notes' is smooth.
  expect both > 50 and both > max(noted.size, painted.size) * 3 / 4
}

fn is_pale(color: TestColor) -> Bool { min(color.r, color.b) > 150 }

test "a tap does the same on a touch screen" {
  tab = open_tab("/")
  tab.tap(css("#portrait"))
  expect tab.has_text(css(".loupe"), "Chest:")
  tab.tap("Sleeping")
  expect tab.count(css(".loupe")) == 0
}

test "the tan fur of a brown tabby is put down to the tabby gene" {
  set_time_limit(120s)
  tab = open_tab("/?genes=Aa")
  let_fur_grow(tab)
  expect color_at(tab, Point(423, 414)).r > 160
  expect pointed_at(tab, 423, 414)
    == ["Face: black pigment, from BB and DD, but Aa pales it between the marks"]
}

test "the note on the fur can be read with only a keyboard" {
  tab = open_tab("/?genes=WW")
  tab.press_in("Save portrait", "tab")
  expect tab.is_focused(css("#portrait"))
  tab.press("left")
  expect tab.texts(css(".loupe")) == ["Chest: white, since WW keeps out all pigment"]
}

// Presses the arrow keys until the mark is as near to a point of the picture as they can bring it.
fn steer_to(tab: BrowserTab, goal: Point) {
  tab.press_in(css("#portrait"), "left")
  for _ in 0..100 {
    gap = goal.minus(marked_point(tab))
    if max(gap.x.abs(), gap.y.abs()) < 11.0 { return }
    tab.press(
      if gap.x.abs() > gap.y.abs() {
        if gap.x < 0.0 { "left" } else { "right" }
      } else {
        if gap.y < 0.0 { "up" } else { "down" }
      }
    )
  }
}

fn marked_point(tab: BrowserTab) -> Point {
  (picture, mark) = (tab.bounding_box(css("#portrait")), tab.bounding_box(css(".mark")))
  Point(mark.x + mark.width / 2.0 - picture.x, mark.y + mark.height / 2.0 - picture.y)
    .times(scene_size / picture.width)
}

fn point_inside(pose: Pose, part: Part) -> Point {
  grid = List.filled_by(2500, i => Point(20.0 * F64(i % 50), 20.0 * F64(i / 50)))
  around = [Point(3, 3), Point(-3, 3), Point(3, -3), Point(-3, -3)]
  found = grid.first_where(
    point => around.all(step => pose.spot_at(point.plus(step), :shorthair, :left)?.part == part)
  )
  found else panic("this pose hides a whole body part")
}

test "the keys reach every part of the body, and get the note that a mouse gets there" {
  set_time_limit(300s)
  pose = each(Pose.all)
  tab = open_tab("/?genes=Oo-Aa-Ss&pose={pose.name}")
  let_fur_grow(tab)
  for part in Part.all {
    goal = point_inside(pose, part)
    steer_to(tab, goal)
    note = tab.texts(css(".loupe"))
    expect note[0].starts_with("{part.label}: ") and pointed_at(tab, goal.x, goal.y) == note
  }
}

test "the mark stays in the picture, and goes when the focus does" {
  set_time_limit(120s)
  tab = open_tab("/")
  tab.press_in("Save portrait", "tab")
  expect tab.is_visible("Use the arrow keys to point at the fur.")
  for _ in 0..30 { tab.press("down") }
  expect marked_point(tab).distance(Point(460, 1000)) < 1.0
  steer_to(tab, Point(460, 860))
  expect tab.count(css(".loupe")) == 1
  tab.press("tab")
  expect tab.is_focused("Sitting") and tab.count(css(".loupe, .mark")) == 0
  expect not tab.is_visible("Use the arrow keys to point at the fur.")
}

test "pointing at a turned cat names the part and the color that are under the pointer" {
  set_time_limit(120s)
  tab = open_tab("/")
  tab.click("Turn around")
  expect pointed_at(tab, 164, 520) == ["Tail: black, since her orange X is switched off here"]
  expect pointed_at(tab, 836, 520).is_empty()
  expect pointed_at(tab, 550, 230) == ["Face: orange, since her orange X is switched on here"]
  expect pointed_at(tab, 624, 240) == ["Face: black, since her orange X is switched off here"]
  expect pointed_at(tab, 635, 870)[0].starts_with("Left foreleg: white")
}

test "the keys alone can turn a cat, and the left arrow then goes left from her chest to her side" {
  set_time_limit(120s)
  tab = open_black_cat()
  tab.press_in("Sleeping", "tab")
  tab.press("enter")
  expect is_turned(tab) and tab.is_focused("Turn around")
  for _ in 0..3 { tab.press("shift+tab") }
  tab.press("left")
  var parts = List<Text>()
  for step in 0..6 {
    expect marked_point(tab).distance(Point(520.0 - 20.0 * F64(step), 560)) < 1.0
    parts.push(tab.texts(css(".loupe"))[0].cut(':').0)
    tab.press("left")
  }

  expect parts[0] == "Chest" and parts[5] == "Back and side"
}
