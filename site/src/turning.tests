// What "Turn around" does to markings, and the warning that it raises.
import random
import test_tabs { BrowserTab, css }
import ./geometry { Point }
import ./helpers {
  address_of, fill, is_turned, let_fur_grow, marked, open_black_cat, point_to, scribbles,
}
import ./marking { Marking }
import ./painting_helpers {
  back, excuses, fur_at, let_warning_go, listing, open_to_paint, put, switch_to, warnings,
}

with test_tabs

// The fur of each forepaw of a sitting cat, and over each eye, from the viewer's left to the right.
fn paws_and_brows(tab: BrowserTab) -> List<Text> {
  let_fur_grow(tab)
  places: List<(F64, F64)> = if is_turned(tab) {
    [(525, 850), (635, 850), (555, 235), (660, 245)]
  } else {
    [(365, 850), (475, 850), (370, 240), (470, 240)]
  }

  places.map(((x, y)) => fur_at(tab, Point(x, y)))
}

// Whether each row of the list is showing.
fn rows_showing(tab: BrowserTab) -> List<Bool> {
  listing(tab).map(row => not row.contains("Set aside") and not row.contains("Hidden"))
}

test "a spot on a turned cat's tail is under the pointer, and is still on its tip when she sleeps" {
  set_time_limit(300s)
  tab = open_black_cat()
  tab.click("Turn around")
  switch_to(tab, "Ss some")
  tip = Point(150, 500)
  put(tab, "White", "Large", tip)
  let_fur_grow(tab)
  expect is_turned(tab)
    and fur_at(tab, tip) == "white"
    and listing(tab) == ["Tail White Large spot"]
  point_to(tab, tip)
  expect tab.texts(css(".loupe")) == ["Tail: white, a marking painted by hand"]
  tab.click("Sleeping")
  let_fur_grow(tab)
  expect fur_at(tab, Point(510, 750)) == "white" and fur_at(tab, Point(300, 750)) == "black"
}

test "markings on a cat's left stay on its left, whichever way it faced when they were painted" {
  set_time_limit(300s)
  (is_turned_first, paw, brow) =
    each((false, Point(475, 850), Point(470, 240)), (true, Point(635, 850), Point(660, 245)))
  tab = open_to_paint(address_of(marked("oY Ss", [])))
  if is_turned_first { tab.click("Turn around") }
  put(tab, "Black", "Whole part", paw)
  put(tab, "White", "Large", brow)
  tab.reload()
  tab.click("Markings")
  for _ in 0..2 {
    expect listing(tab) == ["Left foreleg Black Whole part", "Face White Large spot"]
    expect paws_and_brows(tab) == ["white", "black", "black", "white"]
    tab.click("Turn around")
  }
}

test "a marking that would make a turned cat belie its description is set aside until it turns back" {
  set_time_limit(300s)
  cat = marked("oY SS", [fill(:right_leg, :dark), fill(:flank, :dark)])
  tab = open_to_paint(address_of(cat, pose: :sleeping))
  for is_aside in [false, true, false] {
    point = Point(if is_aside { 480 } else { 520 }, 520)
    let_fur_grow(tab)
    point_to(tab, point)
    expect fur_at(tab, point) == if is_aside { "white" } else { "black" }
    expect tab.has_text(css(".loupe"), "Back and side")
    expect tab.has_text(css(".loupe"), "painted by hand") != is_aside
    expect excuses(tab).join("")
      == if is_aside {
        "Set aside, since so much color needs White patches (Ss). Turning back restores it."
      } else {
        ""
      }

    tab.click("Turn around")
  }
}

test "a turn that sets a marking aside says so at once, and the list says that turning back restores it" {
  set_time_limit(120s)
  tab = open_to_paint(address_of(marked("oY SS", [])))
  for point in [Point(365, 850), back] { put(tab, "Black", "Whole part", point) }
  expect listing(tab) == ["Right foreleg Black Whole part", "Back and side Black Whole part"]
  tab.click("Genes")
  tab.click("Turn around")
  expect warnings(tab) == ["A marking is set aside until your cat turns back."]
  for _ in 0..2 {
    tab.click("Markings")
    expect listing(tab) == [
      "Right foreleg Black Whole part",
      "Back and side Black Whole part Set aside, since so much color needs White patches (Ss). Turning back restores it.",
    ]
    tab.reload()
  }

  tab.click("Markings")
  tab.click("Turn around")
  expect listing(tab).size == 2 and excuses(tab) == []
  tab.click("Remove marking 2, Back and side")
  tab.click("Turn around")
  expect warnings(tab) == []
}

test "while a relative visits, a turn warns of my own cat's markings, and not of the visitor's" {
  set_time_limit(120s)
  (formula, visitor, count) = each(("oY SS", "Father", 1), ("oY Ss", "with SS", 0))
  tab = open_to_paint(address_of(marked(formula, [fill(:right_leg, :dark), fill(:flank, :dark)])))
  tab.click("Siblings")
  tab.click(css(".relative", showing: visitor))
  tab.click("Turn around")
  expect warnings(tab).size == count
}

test "whatever is painted, a turn warns of as many markings as it takes away, and each row says so" {
  set_time_limit(300s)
  var rng = random.new(1), losses = Set<Int>()
  for _ in 0..12 {
    darkened = scribbles(edit rng, 12).map(marking => Marking { ..marking, patch: :dark })
    first = fill(if rng.chance(0.7) { :right_leg } else { :left_leg }, :dark)
    tab = open_to_paint(address_of(marked("oY SS", [first] + darkened)))
    unturned = rows_showing(tab)
    expect not excuses(tab).join("").contains("Turning")
    tab.click("Turn around")
    var lost = 0
    for i, row in listing(tab) {
      is_lost = unturned[i] and row.contains("Set aside")
      expect row.ends_with("Turning back restores it.") == is_lost
      if is_lost { lost += 1 }
    }

    words = if lost == 1 { "A marking is" } else { "{lost} markings are" }
    raised = warnings(tab)
    expect raised.size == min(lost, 1)
    expect raised.all(warning => warning == "{words} set aside until your cat turns back.")
    tab.click("Turn around")
    expect rows_showing(tab) == unturned and warnings(tab) == raised
    losses.add(min(lost, 2))
    tab.close()
  }

  expect losses.size == 3
}

test "Redo and a reload set a turned cat's marking aside again, and raise no warning" {
  set_time_limit(120s)
  tab = open_to_paint(address_of(marked("oY SS", [])))
  for point in [Point(365, 850), back] { put(tab, "Black", "Whole part", point) }
  tab.click("Turn around")
  turned = listing(tab)
  expect excuses(tab).size == 1 and turned[1].ends_with("Turning back restores it.")
  let_warning_go(tab)
  tab.click("Undo")
  expect listing(tab) == ["Right foreleg Black Whole part", "Back and side Black Whole part"]
  tab.click("Redo")
  expect listing(tab) == turned and warnings(tab) == []
  tab.reload()
  tab.click("Markings")
  expect listing(tab) == turned and warnings(tab) == []
}
