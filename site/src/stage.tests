import test_tabs { css, open_tab, role }
import ./helpers { shown_title }

with test_tabs

test "neither the seed nor the pose changes the description" {
  tab = open_tab("/")
  words = tab.texts(css(".placard"))
  tab.click("Shuffle")
  tab.click("Sleeping")
  expect tab.value("Seed") != "7" and tab.texts(css(".placard")) == words
  expect tab.name_of(css("#portrait")) == "Calico shorthair, sleeping"
}

test "the placard has the words for the genes on show, whatever the seed" {
  tab = open_tab("/?genes=oY-dd-Aa-mcmc-ll&seed={each(0, 4321, 9999)}")
  expect tab.texts(css(".placard > *")) == [
    "Blue classic tabby longhair",
    "Long fur, with broad swirls of blue-gray on a paler ground.",
    "oY BB dd Aa mcmc spsp ss ww ll",
  ]
}

test "a seed that can't be used is explained, and changes nothing" {
  tab = open_tab("/")
  for mistake in ["", "10000", "-1", "1.5", "cat"] {
    tab.type("Seed", mistake)
    tab.press("enter")
    expect tab.texts(role(:alert)) == ["A seed is a whole number from 0 to 9999."]
    expect tab.is_disabled("Undo")
  }

  tab.click("Shuffle")
  expect tab.count(role(:alert)) == 0
}

test "undo and redo go through genes and seeds, and skip what changed nothing" {
  tab = open_tab("/")
  tab.click("dd dilute")
  tab.type("Seed", "9999")
  tab.click("Sitting")
  tab.click("Undo")
  expect tab.value("Seed") == "7" and shown_title(tab) == "Dilute calico shorthair"
  tab.click("Undo")
  expect tab.is_checked("Dd full color") and tab.is_disabled("Undo")
  tab.click("Redo")
  tab.click("Redo")
  expect tab.value("Seed") == "9999" and tab.is_checked("dd dilute") and tab.is_disabled("Redo")
}
