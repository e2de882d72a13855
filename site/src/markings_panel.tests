// The colors that can be chosen, and what the list keeps through each change of cat.
import random
import test_tabs { TestColor, css }
import ./geometry { Point }
import ./helpers {
  address_of, chest, choose, color_word, copied_address, first_calico, keep, let_fur_grow, marked,
  picture, scribbles, shown_formula, shown_title, tail_tip,
}
import ./painting_helpers {
  back, bib, drag, excuses, fur_at, last_line, listing, open_to_paint, put, switch_to,
}

with test_tabs

fn red_range(colors: [TestColor]) -> Int {
  reds = colors.map(pixel => pixel.r).sorted()
  reds[reds.size - 1] - reds[0]
}

test "the genes decide a marking's shade, and whether it shows, and none of them loses it" {
  set_time_limit(300s)
  tab = open_to_paint("/")
  put(tab, "Orange", "Whole part", chest)
  put(tab, "White", "Whole part", tail_tip)
  painted = bib(tab)
  expect painted.all(pixel => pixel.r > pixel.b + 50) and red_range(painted) > 20
  expect fur_at(tab, tail_tip) == "white"

  switch_to(tab, "dd dilute")
  expect tab.texts(css("[aria-label=Color] label")) == ["White", "Blue-gray", "Cream"]
  expect listing(tab) == ["Chest Cream Whole part", "Tail White Whole part"]
  expect bib(tab).count(pixel => color_word(pixel) == "cream") > 8

  switch_to(tab, "oo no orange")
  expect bib(tab).all(pixel => color_word(pixel) == "blue")
  expect listing(tab)[0] == "Chest Blue-gray Whole part"
  expect tab.is_disabled("Cream needs Orange (Oo or OO)")

  switch_to(tab, "ss none")
  let_fur_grow(tab)
  expect fur_at(tab, tail_tip) == "blue" and excuses(tab) == ["Hidden by White patches (ss)."]
  expect tab.is_disabled("White needs White patches (Ss or SS)") and tab.is_checked("Blue-gray")

  switch_to(tab, "Ww white")
  expect bib(tab).all(pixel => color_word(pixel) == "white")
  expect excuses(tab) == ["Hidden by All white (Ww).", "Hidden by All white (Ww)."]
  expect last_line(tab).ends_with("seed 7")

  for position in ["Oo patchwork", "Dd full color", "Ss some", "ww colored"] {
    switch_to(tab, position)
  }

  expect bib(tab) == painted and fur_at(tab, tail_tip) == "white" and excuses(tab) == []
}

test "another color stands in for the chosen one, for as long as the coat lacks it" {
  set_time_limit(120s)
  tab = open_to_paint("/")
  choose(tab, "Color", "Orange")
  switch_to(tab, "oo no orange")
  drag(tab, tail_tip, tail_tip)
  expect listing(tab) == ["Tail White Large spot"]
  switch_to(tab, "Oo patchwork")
  drag(tab, chest, chest)
  expect listing(tab) == ["Tail White Large spot", "Chest Orange Large spot"]
}

test "a 61st marking is refused, and a link opens the same sixty in the same picture" {
  set_time_limit(300s)
  var rng = random.new(2)
  tab = open_to_paint(address_of(marked(first_calico, scribbles(edit rng, 58))))
  drag(tab, back, chest)
  put(tab, "Orange", "Small", chest)
  sixty = listing(tab)
  drag(tab, tail_tip, tail_tip)
  expect tab.has_text(css(".toasts"), "A cat can have 60 markings. Remove one to add another.")
  expect listing(tab) == sixty and sixty.size == 60
  tab.click("Undo")
  expect listing(tab).size == 59
  tab.click("Redo")
  link = copied_address(tab)
  expect (tab.copied() else "").size < 2000

  sent = picture(tab)
  friend = open_to_paint(link)
  expect listing(friend) == sixty and picture(friend) == sent and friend.count(css(".notice")) == 0
}

test "markings survive the Sex switch, a new seed and \"Try on\", and don't end a link's notice" {
  set_time_limit(120s)
  tab = open_to_paint("/?genes=Oo-Ss")
  put(tab, "White", "Large", tail_tip)
  expect tab.count(css(".notice")) == 1
  switch_to(tab, "XY male")
  put(tab, "Orange", "Small", chest)
  switch_to(tab, "XX female")
  expect shown_title(tab) == "Calico shorthair"
  tab.click("Shuffle")
  tab.click("Describe a cat")
  tab.click("Try on Solid black shorthair")
  tab.click("Markings")
  expect listing(tab)
    == ["Tail White Large spot Hidden by White patches (ss).", "Chest Black Small spot"]
}

test "a kept father has no markings, Back restores mine, and a kept twin has them" {
  set_time_limit(300s)
  tab = open_to_paint("/")
  put(tab, "White", "Large", tail_tip)
  put(tab, "Black", "Small", Point(417, 410))
  mine = listing(tab)
  keep(tab, "Father")
  tab.click("Markings")
  expect listing(tab) == []
  tab.click("Undo")
  expect listing(tab) == mine
  tab.click("Redo")
  tab.reload()
  tab.back()
  tab.click("Markings")
  expect listing(tab) == mine and mine.size == 2 and shown_formula(tab) == first_calico

  keep(tab, "with ss")
  let_fur_grow(tab)
  expect fur_at(tab, tail_tip) != "white"
  switch_to(tab, "Ss some")
  let_fur_grow(tab)
  expect fur_at(tab, tail_tip) == "white" and listing(tab) == mine
}
