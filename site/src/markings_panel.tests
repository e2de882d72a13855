import random
import test_tabs { BrowserTab, TestColor, css, open_blank_tab, open_tab }
import ./anatomy { Part }
import ./geometry { Point }
import ./helpers {
  address_of, chest, choose, color_at, color_word, colors_round, copied_address, dab, fill,
  first_calico, is_turned, keep, let_fur_grow, marked, on_screen, open_black_cat, picture, point_to,
  scribbles, shown_formula, shown_title, tail_tip,
}
import ./pose { Pose }
import ./facing

with test_tabs

// This is on a sitting cat who isn't turned.
const back = Point(600, 560)

fn open_to_paint(address: Str) -> BrowserTab {
  tab = open_tab(address)
  tab.set_frame_rate(5)
  tab.click("Markings")
  tab
}

fn drag(tab: BrowserTab, from: Point, to: Point) {
  point_to(tab, from)
  tab.pointer_down()
  point_to(tab, to)
  tab.pointer_up()
}

fn put(tab: BrowserTab, shade: Str, size: Str, point: Point) {
  choose(tab, "Color", shade)
  choose(tab, "Size", size)
  drag(tab, point, point)
}

fn listing(tab: BrowserTab) -> List<Text> { tab.texts(css(".markings li > div")) }

fn excuses(tab: BrowserTab) -> List<Text> { tab.texts(css(".markings .hider")) }

fn fur_at(tab: BrowserTab, point: Point) -> Text { color_word(color_at(tab, point)) }

fn switch_to(tab: BrowserTab, position: Str) {
  tab.click("Genes")
  tab.click(position)
  tab.click("Markings")
}

fn last_line(tab: BrowserTab) -> Text {
  tab.click("Frame it")
  line = tab.texts(css(".caption small"))[0]
  tab.click("Markings")
  line
}

// A column of pixels down a sitting cat's chest.
fn bib(tab: BrowserTab) -> List<TestColor> {
  let_fur_grow(tab)
  List.filled_by(24, i => color_at(tab, Point(420, 470.0 + 5.0 * F64(i))))
}

test "a spot and a streak stay on their own parts, in both poses" {
  set_time_limit(300s)
  tab = open_to_paint("/")
  unmarked = bib(tab)
  put(tab, "White", "Large", tail_tip)
  choose(tab, "Color", "Black")
  choose(tab, "Size", "Small")
  drag(tab, Point(417, 385), chest)
  expect listing(tab) == ["Tail White Large spot", "Face Black Small streak"]
  expect bib(tab) == unmarked and tab.count(css(".toast")) == 0
  for pose in Pose.all {
    tab.click(pose.label)
    let_fur_grow(tab)
    tip = pose.shape(:tail).at(0.93, 0.5)
    expect fur_at(tab, tip) == "white"
    expect fur_at(tab, pose.head.plus(Point(0, 108).rotated(pose.head_tilt))) == "black"
    point_to(tab, tip)
    expect tab.texts(css(".loupe")) == ["Tail: white, a marking painted by hand"]
  }

  expect shown_title(tab) == "Calico shorthair"
  expect last_line(tab) == "Oo Bb Dd aa Mcmc spsp Ss ww Ll · seed 7 · marked by hand"
}

test "a Small spot is seen where it's put, in long fur as in short" {
  set_time_limit(300s)
  tab = open_to_paint(address_of(marked("oY Ss {each("LL", "ll")}", [fill(:chest, :dark)])))
  points = [
    chest,
    Point(650, 600),
    Point(670, 760),
    Point(872, 700),
    Point(400, 240),
    Point(280, 340),
  ]
  for point in points { put(tab, "White", "Small", point) }
  let_fur_grow(tab)
  for point in points {
    expect colors_round(tab, point, 5, 4).count(color => color.r > 150) > 12
  }
}

fn red_range(colors: [TestColor]) -> Int {
  reds = colors.map(pixel => pixel.r).sorted()
  reds[reds.size - 1] - reds[0]
}

test "the genes decide a marking's shade, and whether it shows, and none of them loses it" {
  set_time_limit(300s)
  tab = open_to_paint("/")
  put(tab, "Orange", "Whole part", chest)
  put(tab, "White", "Whole part", tail_tip)
  painted = bib(tab)
  expect painted.all(pixel => pixel.r > pixel.b + 50) and red_range(painted) > 20
  expect fur_at(tab, tail_tip) == "white"

  switch_to(tab, "dd dilute")
  expect tab.texts(css("[aria-label=Color] label")) == ["White", "Blue-gray", "Cream"]
  expect listing(tab) == ["Chest Cream Whole part", "Tail White Whole part"]
  expect bib(tab).count(pixel => color_word(pixel) == "cream") > 8

  switch_to(tab, "oo no orange")
  expect bib(tab).all(pixel => color_word(pixel) == "blue")
  expect listing(tab)[0] == "Chest Blue-gray Whole part"
  expect tab.is_disabled("Cream needs Orange (Oo or OO)")

  switch_to(tab, "ss none")
  let_fur_grow(tab)
  expect fur_at(tab, tail_tip) == "blue" and excuses(tab) == ["Hidden by White patches (ss)."]
  expect tab.is_disabled("White needs White patches (Ss or SS)") and tab.is_checked("Blue-gray")

  switch_to(tab, "Ww white")
  expect bib(tab).all(pixel => color_word(pixel) == "white")
  expect excuses(tab) == ["Hidden by All white (Ww).", "Hidden by All white (Ww)."]
  expect last_line(tab).ends_with("seed 7")

  for position in ["Oo patchwork", "Dd full color", "Ss some", "ww colored"] {
    switch_to(tab, position)
  }

  expect bib(tab) == painted and fur_at(tab, tail_tip) == "white" and excuses(tab) == []
}

test "I'm told at once when a new marking doesn't show, and the list says why" {
  set_time_limit(300s)
  front = [Part.head, Part.chest, Part.left_leg, Part.right_leg].map(part => fill(part, :white))
  rest = Part.all.filter(part => part != :flank).map(part => fill(part, :dark))
  (cat, shade, why) = each(
    (marked("oY Ss", front), "White", "Set aside, since so much white needs White patches (SS)."),
    (
      marked("oY SS", [fill(:tail, :dark)]),
      "Black",
      "Set aside, since so much color needs White patches (Ss).",
    ),
    (marked("oY Ss", rest), "Black", "Set aside, since it would cover the last white in sight."),
    (marked("WW", []), "White", "Hidden by All white (WW)."),
  )

  tab = open_to_paint(address_of(cat))
  expect excuses(tab) == []
  put(tab, shade, "Whole part", back)
  expect excuses(tab) == [why] and listing(tab)[cat.markings.size].ends_with(why)
  expect tab.has_text(css(".toast"), "That marking is kept, but it doesn't show. {why}")
}

test "a marking that's set aside isn't in the fur or its note, and returns with the genes it needs" {
  set_time_limit(300s)
  five = [Part.head, Part.chest, Part.left_leg, Part.right_leg, Part.flank]
  tab = open_to_paint(address_of(marked("oY Ss", five.map(part => fill(part, :white)))))
  for (pose, point) in [(Pose.sleeping, Point(560, 380)), (Pose.sitting, Point(660, 560))] {
    tab.click(pose.label)
    let_fur_grow(tab)
    point_to(tab, point)
    expect fur_at(tab, point) == "black"
    expect tab.texts(css(".loupe")) == ["Back and side: black pigment, from BB and DD"]
  }

  switch_to(tab, "SS lots")
  point_to(tab, Point(660, 560))
  expect excuses(tab) == []
  expect tab.texts(css(".loupe")) == ["Back and side: white, a marking painted by hand"]
}

test "nothing is painted off the cat, by the right button, from another tab or on a relative" {
  set_time_limit(120s)
  tab = open_to_paint("/")
  drag(tab, Point(100, 100), Point(100, 100))
  drag(tab, Point(100, 100), chest)
  point_to(tab, chest)
  tab.right_click(css("#portrait"))
  for other in ["Genes", "Describe a cat", "Frame it", "Siblings"] {
    tab.click(other)
    drag(tab, chest, chest)
    tab.press_in(css("#portrait"), "enter")
  }

  tab.click(css(".relative", showing: "with dd"))
  drag(tab, chest, chest)
  tab.click("Markings")
  expect listing(tab) == [] and tab.is_disabled("Undo") and shown_title(tab) == "Calico shorthair"
}

test "a shaky click is a spot, and a drag that leaves the picture is a streak" {
  set_time_limit(120s)
  tab = open_to_paint("/")
  drag(tab, chest, chest.plus(Point(4, 4)))
  drag(tab, back, Point(1500, -200))
  expect listing(tab) == ["Chest White Large spot", "Back and side White Large streak"]
}

test "each addition, removal and clearing is one Undo step, and the keys alone can paint" {
  set_time_limit(120s)
  tab = open_to_paint("/")
  tab.press("tab")
  while not tab.is_focused("White") { tab.press("tab") }
  for key_name in ["right", "tab", "left"] { tab.press(key_name) }
  tab.press_in("Save portrait", "tab")
  expect tab.is_visible("Use the arrow keys to point at the fur, and Enter to paint.")
  for key_name in ["enter", "left", "enter"] { tab.press(key_name) }
  expect listing(tab) == ["Chest Black Small spot"]

  // The mark stays where it was, and a held key paints once.
  let_fur_grow(tab)
  expect tab.texts(css(".loupe")) == ["Chest: black, a marking painted by hand"]
  for _ in 0..9 { tab.press("right") }
  tab.key_down("enter")
  tab.key_repeat("enter")
  tab.key_up("enter")
  put(tab, "White", "Large", tail_tip)
  three: List<Text> = [
    "Chest Black Small spot",
    "Back and side Black Small spot",
    "Tail White Large spot",
  ]
  expect listing(tab) == three

  tab.click("Remove marking 2, Back and side")
  tab.click("Clear all")
  expect listing(tab) == [] and tab.is_disabled("Clear all")
  for left in [[0, 2][..], [0, 1, 2], [0, 1], [0], []] {
    tab.click("Undo")
    expect listing(tab) == left.map(i => three[i])
  }

  expect tab.is_disabled("Undo")
}

test "a 61st marking is refused, and a link opens the same sixty in the same picture" {
  set_time_limit(300s)
  var rng = random.new(2)
  tab = open_to_paint(address_of(marked(first_calico, scribbles(edit rng, 58))))
  drag(tab, back, chest)
  put(tab, "Orange", "Small", chest)
  sixty = listing(tab)
  drag(tab, tail_tip, tail_tip)
  expect tab.has_text(css(".toasts"), "A cat can have 60 markings. Remove one to add another.")
  expect listing(tab) == sixty and sixty.size == 60
  tab.click("Undo")
  expect listing(tab).size == 59
  tab.click("Redo")
  link = copied_address(tab)
  expect (tab.copied() else "").size < 2000

  sent = picture(tab)
  friend = open_to_paint(link)
  expect listing(friend) == sixty and picture(friend) == sent and friend.count(css(".notice")) == 0
}

test "markings survive the Sex switch, a new seed and \"Try on\", and don't end a link's notice" {
  set_time_limit(120s)
  tab = open_to_paint("/?genes=Oo-Ss")
  put(tab, "White", "Large", tail_tip)
  expect tab.count(css(".notice")) == 1
  switch_to(tab, "XY male")
  put(tab, "Orange", "Small", chest)
  switch_to(tab, "XX female")
  expect shown_title(tab) == "Calico shorthair"
  tab.click("Shuffle")
  tab.click("Describe a cat")
  tab.click("Try on Solid black shorthair")
  tab.click("Markings")
  expect listing(tab)
    == ["Tail White Large spot Hidden by White patches (ss).", "Chest Black Small spot"]
}

test "a kept father has no markings, Back restores mine, and a kept twin has them" {
  set_time_limit(300s)
  tab = open_to_paint("/")
  put(tab, "White", "Large", tail_tip)
  put(tab, "Black", "Small", Point(417, 410))
  mine = listing(tab)
  keep(tab, "Father")
  tab.click("Markings")
  expect listing(tab) == []
  tab.click("Undo")
  expect listing(tab) == mine
  tab.click("Redo")
  tab.reload()
  tab.back()
  tab.click("Markings")
  expect listing(tab) == mine and mine.size == 2 and shown_formula(tab) == first_calico

  keep(tab, "with ss")
  let_fur_grow(tab)
  expect fur_at(tab, tail_tip) != "white"
  switch_to(tab, "Ss some")
  let_fur_grow(tab)
  expect fur_at(tab, tail_tip) == "white" and listing(tab) == mine
}

fn open_on_phone(address: Str, height: Int) -> BrowserTab {
  tab = open_blank_tab()
  tab.add_touch_screen()
  tab.visit(address)
  tab.resize(360, height)
  tab.set_frame_rate(5)
  tab.tap("Markings")
  let_fur_grow(tab)
  tab
}

test "on a phone, the colors, the sizes and the cat are in view together, and so are all the tabs" {
  set_time_limit(120s)

  // The second cat has the most to say about its disabled colors.
  (address, height) = each(("/", 740), ("/?genes=OO-WW", 560))
  tab = open_on_phone(address, height)
  cat = tab.bounding_box(css("#portrait"))
  expect cat.y >= 0.0
  for box in tab.bounding_boxes(css("#palette label")) {
    expect box.y >= cat.y + cat.height and box.y + box.height <= F64(height)
  }

  tabs = tab.bounding_boxes(css("[role=tab]"))
  expect tabs.all(box => box.y == tabs[0].y)
    and not tab.overflows_horizontally(css("[role=tablist]"))
}

test "a finger's tap makes one spot, and its drag scrolls and paints nothing" {
  set_time_limit(120s)
  tab = open_on_phone("/", 640)
  Point { x, y } = on_screen(tab, chest)
  tab.finger_down(css("#portrait"), x, y)
  tab.finger_up()
  expect listing(tab) == ["Chest White Large spot"]

  for (right, up) in [(70.0, 0.0), (0.0, 90.0)] {
    tab.finger_down(css("#portrait"), x, y)
    before = tab.bounding_box(css("#palette")).y
    tab.finger_move(css("#portrait"), x + right, y - up)
    tab.finger_up()
    expect (tab.bounding_box(css("#palette")).y < before - 40.0) == (up > 0.0)
  }

  expect listing(tab).size == 1
}

test "a spot on a turned cat's tail is under the pointer, and is still on its tip when she sleeps" {
  set_time_limit(300s)
  tab = open_black_cat()
  tab.click("Turn around")
  switch_to(tab, "Ss some")
  tip = Point(150, 500)
  put(tab, "White", "Large", tip)
  let_fur_grow(tab)
  expect is_turned(tab)
    and fur_at(tab, tip) == "white"
    and listing(tab) == ["Tail White Large spot"]
  point_to(tab, tip)
  expect tab.texts(css(".loupe")) == ["Tail: white, a marking painted by hand"]
  tab.click("Sleeping")
  let_fur_grow(tab)
  expect fur_at(tab, Point(510, 750)) == "white" and fur_at(tab, Point(300, 750)) == "black"
}

// The fur of each forepaw of a sitting cat, and over each eye, from the viewer's left to the right.
fn paws_and_brows(tab: BrowserTab) -> List<Text> {
  let_fur_grow(tab)
  places: List<(F64, F64)> = if is_turned(tab) {
    [(525, 850), (635, 850), (555, 235), (660, 245)]
  } else {
    [(365, 850), (475, 850), (370, 240), (470, 240)]
  }

  places.map(((x, y)) => fur_at(tab, Point(x, y)))
}

test "markings on a cat's left stay on its left, whichever way it faced when they were painted" {
  set_time_limit(300s)
  (is_turned_first, paw, brow) =
    each((false, Point(475, 850), Point(470, 240)), (true, Point(635, 850), Point(660, 245)))
  tab = open_to_paint(address_of(marked("oY Ss", [])))
  if is_turned_first { tab.click("Turn around") }
  put(tab, "Black", "Whole part", paw)
  put(tab, "White", "Large", brow)
  tab.reload()
  tab.click("Markings")
  for _ in 0..2 {
    expect listing(tab) == ["Left foreleg Black Whole part", "Face White Large spot"]
    expect paws_and_brows(tab) == ["white", "black", "black", "white"]
    tab.click("Turn around")
  }
}

test "a marking that would make a turned cat belie its description is set aside until it turns back" {
  set_time_limit(300s)
  cat = marked("oY SS", [fill(:right_leg, :dark), fill(:flank, :dark)])
  tab = open_to_paint(address_of(cat, pose: :sleeping))
  for is_aside in [false, true, false] {
    point = Point(if is_aside { 480 } else { 520 }, 520)
    let_fur_grow(tab)
    point_to(tab, point)
    expect fur_at(tab, point) == if is_aside { "white" } else { "black" }
    expect tab.has_text(css(".loupe"), "Back and side")
    expect tab.has_text(css(".loupe"), "painted by hand") != is_aside
    expect excuses(tab).join("")
      == if is_aside {
        "Set aside, since so much color needs White patches (Ss). Turning back restores it."
      } else {
        ""
      }

    tab.click("Turn around")
  }
}

test "a spot that's one too many is set aside itself, and takes no black off the back" {
  set_time_limit(300s)
  tab = open_to_paint(
    "/?marked=yes&genes=oo-BB-DD-aa-McMc-spsp-SS-ww-LL&seed=7&pose=sitting&eyes=green&backdrop=teal&frame=gilt&name=&markings=7220680740680740-6220610560610560-7010680740680740-6010610560610560-7010700680700680-7010720790720790-7010640800640800_8dc8e22c"
  )
  for point in [Point(420, 560), Point(470, 860)] { put(tab, "Black", "Large", point) }
  expect listing(tab).size == 9 and excuses(tab) == []
  nine = picture(tab)
  put(tab, "Black", "Large", Point(860, 520))
  why = "Set aside, since so much color needs White patches (Ss)."
  expect tab.has_text(css(".toast"), "That marking is kept, but it doesn't show. {why}")
  for _ in 0..2 {
    expect listing(tab)[9] == "Tail Black Large spot {why}" and excuses(tab).size == 1
    expect picture(tab) == nine
    tab.reload()
    tab.click("Markings")
  }

  switch_to(tab, "Ss some")
  expect listing(tab).size == 10 and excuses(tab) == []
}

test "a new marking brings back an older one, if they all suit the description together" {
  set_time_limit(120s)
  parts: List<Part> = [
    :head, :left_ear, :right_ear, :chest, :left_leg, :right_leg, :hind_paw, :flank, :haunch, :tail,
  ]
  tab = open_to_paint(address_of(marked("oY Ss", parts.map(part => fill(part, :dark)))))
  expect excuses(tab).size == 1 and listing(tab)[7].contains("Set aside")
  put(tab, "White", "Large", chest)
  expect listing(tab).size == 11 and excuses(tab) == [] and tab.count(css(".toast")) == 0
}

// The words of each, without its button.
fn warnings(tab: BrowserTab) -> List<Text> {
  tab.texts(css(".toast[data-kind=warning]")).map(toast => toast.replace(" ×", ""))
}

test "a turn that sets a marking aside says so at once, and the list says that turning back restores it" {
  set_time_limit(120s)
  tab = open_to_paint(address_of(marked("oY SS", [])))
  for point in [Point(365, 850), back] { put(tab, "Black", "Whole part", point) }
  expect listing(tab) == ["Right foreleg Black Whole part", "Back and side Black Whole part"]
  tab.click("Genes")
  tab.click("Turn around")
  expect warnings(tab) == ["A marking is set aside until your cat turns back."]
  for _ in 0..2 {
    tab.click("Markings")
    expect listing(tab) == [
      "Right foreleg Black Whole part",
      "Back and side Black Whole part Set aside, since so much color needs White patches (Ss). Turning back restores it.",
    ]
    tab.reload()
  }

  tab.click("Markings")
  tab.click("Turn around")
  expect listing(tab).size == 2 and excuses(tab) == []
  tab.click("Remove marking 2, Back and side")
  tab.click("Turn around")
  expect warnings(tab) == []
}

test "while a relative visits, a turn warns of my own cat's markings, and not of the visitor's" {
  set_time_limit(120s)
  (formula, visitor, count) = each(("oY SS", "Father", 1), ("oY Ss", "with SS", 0))
  tab = open_to_paint(address_of(marked(formula, [fill(:right_leg, :dark), fill(:flank, :dark)])))
  tab.click("Siblings")
  tab.click(css(".relative", showing: visitor))
  tab.click("Turn around")
  expect warnings(tab).size == count
}

// Whether each row of the list is showing.
fn rows_showing(tab: BrowserTab) -> List<Bool> {
  listing(tab).map(row => not row.contains("Set aside") and not row.contains("Hidden"))
}

test "whatever is painted, a turn warns of as many markings as it takes away, and each row says so" {
  set_time_limit(300s)
  var rng = random.new(1), losses = Set<Int>()
  for _ in 0..12 {
    darkened = scribbles(edit rng, 12).map(marking => Marking { ..marking, patch: :dark })
    first = fill(if rng.chance(0.7) { :right_leg } else { :left_leg }, :dark)
    tab = open_to_paint(address_of(marked("oY SS", [first] + darkened)))
    unturned = rows_showing(tab)
    expect not excuses(tab).join("").contains("Turning")
    tab.click("Turn around")
    var lost = 0
    for i, row in listing(tab) {
      is_lost = unturned[i] and row.contains("Set aside")
      expect row.ends_with("Turning back restores it.") == is_lost
      if is_lost { lost += 1 }
    }

    words = if lost == 1 { "A marking is" } else { "{lost} markings are" }
    raised = warnings(tab)
    expect raised.size == min(lost, 1)
    expect raised.all(warning => warning == "{words} set aside until your cat turns back.")
    tab.click("Turn around")
    expect rows_showing(tab) == unturned and warnings(tab) == raised
    losses.add(min(lost, 2))
    tab.close()
  }

  expect losses.size == 3
}

test "a spot is seen where one part's fur hangs over another, and the note is about that fur" {
  set_time_limit(300s)
  (hair, pose, facing, point) = each(
    ("ll", Pose.sitting, facing.Facing.left, Point(500, 680)),
    ("ll", Pose.sitting, facing.Facing.left, Point(420, 720)),
    ("ll", Pose.sitting, facing.Facing.left, Point(440, 720)),
    ("ll", Pose.sitting, facing.Facing.right, Point(500, 680)),
    ("ll", Pose.sitting, facing.Facing.right, Point(580, 720)),
    ("LL", Pose.sleeping, facing.Facing.left, Point(322, 678)),
  )

  tab = open_to_paint(address_of(marked("oo SS {hair}", []), pose: pose, facing: facing))
  put(tab, "Black", "Small", point)
  let_fur_grow(tab)
  expect colors_round(tab, point, 5, 4).count(color => color.r < 110) > 12
  expect tab.has_text(css(".loupe"), ": black, a marking painted by hand")
}
