import test_tabs { css, open_tab, role }
import ./helpers { choose, is_turned, open_black_cat, picture, shown_title, tail_side }

with test_tabs

test "neither the seed nor the pose changes the description" {
  tab = open_tab("/")
  words = tab.texts(css(".placard"))
  tab.click("Shuffle")
  tab.click("Sleeping")
  expect tab.value("Seed") != "7" and tab.texts(css(".placard")) == words
  expect tab.name_of(css("#portrait")) == "Calico shorthair, sleeping"
}

test "the placard has the words for the genes on show, whatever the seed" {
  tab = open_tab("/?genes=oY-dd-Aa-mcmc-ll&seed={each(0, 4321, 9999)}")
  expect tab.texts(css(".placard > *")) == [
    "Blue classic tabby longhair",
    "Long fur, with broad swirls of blue-gray on a paler ground.",
    "oY BB dd Aa mcmc spsp ss ww ll",
  ]
}

test "a seed that can't be used is explained, and changes nothing" {
  tab = open_tab("/")
  for mistake in ["", "10000", "-1", "1.5", "cat"] {
    tab.type("Seed", mistake)
    tab.press("enter")
    expect tab.texts(role(:alert)) == ["A seed is a whole number from 0 to 9999."]
    expect tab.is_disabled("Undo")
  }

  tab.click("Shuffle")
  expect tab.count(role(:alert)) == 0
}

test "undo and redo go through genes and seeds, and skip what changed nothing" {
  tab = open_tab("/")
  tab.click("dd dilute")
  tab.type("Seed", "9999")
  tab.click("Sitting")
  tab.click("Undo")
  expect tab.value("Seed") == "7" and shown_title(tab) == "Dilute calico shorthair"
  tab.click("Undo")
  expect tab.is_checked("Dd full color") and tab.is_disabled("Undo")
  tab.click("Redo")
  tab.click("Redo")
  expect tab.value("Seed") == "9999" and tab.is_checked("dd dilute") and tab.is_disabled("Redo")
}

test "turning twice gives the first picture, and each press is one Undo step" {
  set_time_limit(120s)
  tab = open_black_cat()
  first = picture(tab)
  expect tab.attribute("Turn around", "aria-pressed") == "false" and tail_side(tab) == "right"
  tab.click("Turn around")
  turned = picture(tab)
  expect is_turned(tab) and tail_side(tab) == "left"
  tab.click("Turn around")
  expect picture(tab) == first and not is_turned(tab)
  tab.click("Undo")
  expect picture(tab) == turned and is_turned(tab)
  tab.click("Undo")
  expect picture(tab) == first and not is_turned(tab) and tab.is_disabled("Undo")
}

test "the direction stays through switches, seeds, poses, \"Try on\" and the finishing touches" {
  set_time_limit(120s)
  tab = open_black_cat()
  for control in [
    "Turn around", "Ss some", "XY male", "Shuffle", "Sleeping", "Sitting", "Describe a cat",
    "Try on Solid black shorthair", "Frame it", "Blue", "Rose", "Ebony",
  ] {
    tab.click(control)
    expect is_turned(tab) and tab.address().starts_with("/?direction=right&")
  }
}

test "on a phone, \"Turn around\" fits beside Sitting and Sleeping" {
  set_time_limit(120s)
  tab = open_black_cat()
  tab.resize(360, 740)
  tab.click("Turn around")
  (sleeping, turn) = (tab.bounding_box("Sleeping"), tab.bounding_box("Turn around"))
  expect turn.y == sleeping.y and sleeping.x < turn.x and turn.x + turn.width <= 360.0
  expect not tab.overflows_horizontally(css("html"))
}
