// Where a click, a drag, a key or a tap puts a marking, and when it puts none.
import test_tabs { BrowserTab, css, open_blank_tab }
import ./facing { Facing }
import ./geometry { Point }
import ./helpers {
  address_of, chest, choose, colors_round, fill, let_fur_grow, marked, on_screen, point_to,
  shown_title, tail_tip,
}
import ./painting_helpers { back, bib, drag, fur_at, last_line, listing, open_to_paint, put }
import ./pose { Pose }

with test_tabs

fn open_on_phone(address: Str, height: Int) -> BrowserTab {
  tab = open_blank_tab()
  tab.add_touch_screen()
  tab.visit(address)
  tab.resize(360, height)
  tab.set_frame_rate(5)
  tab.tap("Markings")
  let_fur_grow(tab)
  tab
}

test "a spot and a streak stay on their own parts, in both poses" {
  set_time_limit(300s)
  tab = open_to_paint("/")
  unmarked = bib(tab)
  put(tab, "White", "Large", tail_tip)
  choose(tab, "Color", "Black")
  choose(tab, "Size", "Small")
  drag(tab, Point(417, 385), chest)
  expect listing(tab) == ["Tail White Large spot", "Face Black Small streak"]
  expect bib(tab) == unmarked and tab.count(css(".toast")) == 0
  for pose in Pose.all {
    tab.click(pose.label)
    let_fur_grow(tab)
    tip = pose.shape(:tail).at(0.93, 0.5)
    expect fur_at(tab, tip) == "white"
    expect fur_at(tab, pose.head.plus(Point(0, 108).rotated(pose.head_tilt))) == "black"
    point_to(tab, tip)
    expect tab.texts(css(".loupe")) == ["Tail: white, a marking painted by hand"]
  }

  expect shown_title(tab) == "Calico shorthair"
  expect last_line(tab) == "Oo Bb Dd aa Mcmc spsp Ss ww Ll · seed 7 · marked by hand"
}

test "a Small spot is seen where it's put, in long fur as in short" {
  set_time_limit(300s)
  tab = open_to_paint(address_of(marked("oY Ss {each("LL", "ll")}", [fill(:chest, :dark)])))
  points = [
    chest,
    Point(650, 600),
    Point(670, 760),
    Point(872, 700),
    Point(400, 240),
    Point(280, 340),
  ]
  for point in points { put(tab, "White", "Small", point) }
  let_fur_grow(tab)
  for point in points {
    expect colors_round(tab, point, 5, 4).count(color => color.r > 150) > 12
  }
}

test "a spot is seen where one part's fur hangs over another, and the note is about that fur" {
  set_time_limit(300s)
  (hair, pose, facing, point) = each(
    ("ll", Pose.sitting, Facing.left, Point(500, 680)),
    ("ll", Pose.sitting, Facing.left, Point(420, 720)),
    ("ll", Pose.sitting, Facing.left, Point(440, 720)),
    ("ll", Pose.sitting, Facing.right, Point(500, 680)),
    ("ll", Pose.sitting, Facing.right, Point(580, 720)),
    ("LL", Pose.sleeping, Facing.left, Point(322, 678)),
  )

  tab = open_to_paint(address_of(marked("oo SS {hair}", []), pose: pose, facing: facing))
  put(tab, "Black", "Small", point)
  let_fur_grow(tab)
  expect colors_round(tab, point, 5, 4).count(color => color.r < 110) > 12
  expect tab.has_text(css(".loupe"), ": black, a marking painted by hand")
}

test "nothing is painted off the cat, by the right button, from another tab or on a relative" {
  set_time_limit(120s)
  tab = open_to_paint("/")
  drag(tab, Point(100, 100), Point(100, 100))
  drag(tab, Point(100, 100), chest)
  point_to(tab, chest)
  tab.right_click(css("#portrait"))
  for other in ["Genes", "Describe a cat", "Frame it", "Siblings"] {
    tab.click(other)
    drag(tab, chest, chest)
    tab.press_in(css("#portrait"), "enter")
  }

  tab.click(css(".relative", showing: "with dd"))
  drag(tab, chest, chest)
  tab.click("Markings")
  expect listing(tab) == [] and tab.is_disabled("Undo") and shown_title(tab) == "Calico shorthair"
}

test "a shaky click is a spot, and a drag that leaves the picture is a streak" {
  set_time_limit(120s)
  tab = open_to_paint("/")
  drag(tab, chest, chest.plus(Point(4, 4)))
  drag(tab, back, Point(1500, -200))
  expect listing(tab) == ["Chest White Large spot", "Back and side White Large streak"]
}

test "each addition, removal and clearing is one Undo step, and the keys alone can paint" {
  set_time_limit(120s)
  tab = open_to_paint("/")
  tab.press("tab")
  while not tab.is_focused("White") { tab.press("tab") }
  for key_name in ["right", "tab", "left"] { tab.press(key_name) }
  tab.press_in("Save portrait", "tab")
  expect tab.is_visible("Use the arrow keys to point at the fur, and Enter to paint.")
  for key_name in ["enter", "left", "enter"] { tab.press(key_name) }
  expect listing(tab) == ["Chest Black Small spot"]

  // The mark stays where it was, and a held key paints once.
  let_fur_grow(tab)
  expect tab.texts(css(".loupe")) == ["Chest: black, a marking painted by hand"]
  for _ in 0..9 { tab.press("right") }
  tab.key_down("enter")
  tab.key_repeat("enter")
  tab.key_up("enter")
  put(tab, "White", "Large", tail_tip)
  three: List<Text> = [
    "Chest Black Small spot",
    "Back and side Black Small spot",
    "Tail White Large spot",
  ]
  expect listing(tab) == three

  tab.click("Remove marking 2, Back and side")
  tab.click("Clear all")
  expect listing(tab) == [] and tab.is_disabled("Clear all")
  for left in [[0, 2][..], [0, 1, 2], [0, 1], [0], []] {
    tab.click("Undo")
    expect listing(tab) == left.map(i => three[i])
  }

  expect tab.is_disabled("Undo")
}

test "on a phone, the colors, the sizes and the cat are in view together, and so are all the tabs" {
  set_time_limit(120s)

  // The second cat has the most to say about its disabled colors.
  (address, height) = each(("/", 740), ("/?genes=OO-WW", 560))
  tab = open_on_phone(address, height)
  cat = tab.bounding_box(css("#portrait"))
  expect cat.y >= 0.0
  for box in tab.bounding_boxes(css("#palette label")) {
    expect box.y >= cat.y + cat.height and box.y + box.height <= F64(height)
  }

  tabs = tab.bounding_boxes(css("[role=tab]"))
  expect tabs.all(box => box.y == tabs[0].y)
    and not tab.overflows_horizontally(css("[role=tablist]"))
}

test "a finger's tap makes one spot, and its drag scrolls and paints nothing" {
  set_time_limit(120s)
  tab = open_on_phone("/", 640)
  Point { x, y } = on_screen(tab, chest)
  tab.finger_down(css("#portrait"), x, y)
  tab.finger_up()
  expect listing(tab) == ["Chest White Large spot"]

  for (right, up) in [(70.0, 0.0), (0.0, 90.0)] {
    tab.finger_down(css("#portrait"), x, y)
    before = tab.bounding_box(css("#palette")).y
    tab.finger_move(css("#portrait"), x + right, y - up)
    tab.finger_up()
    expect (tab.bounding_box(css("#palette")).y < before - 40.0) == (up > 0.0)
  }

  expect listing(tab).size == 1
}
