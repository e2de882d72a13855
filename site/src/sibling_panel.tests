import test_tabs { css, open_tab }
import ./helpers { shown_formula, shown_title }

with test_tabs

fn relative(relation: Str) -> Text { css(".relative", showing: relation) }

test "the twins are the other coats that one switch can give" {
  tab = open_tab("/")
  tab.click("Siblings")
  expect tab.texts(css(".twins span")) == [
    "Black and white shorthair",
    "Orange mackerel tabby and white shorthair",
    "Chocolate calico shorthair",
    "Dilute calico shorthair",
    "Calico mackerel tabby shorthair",
    "Swirled calico shorthair",
    "Spotted calico shorthair",
    "Tortoiseshell shorthair",
    "Mostly white calico shorthair",
    "Solid white shorthair",
    "Calico longhair",
  ]
}

test "a look at a relative leaves one's own cat as it was, however the look ends" {
  tab = open_tab("/")
  tab.click("Siblings")
  for way_back in [
    "Back to my cat", relative("with dd"), "Another litter", "Other parents", "Genes",
  ] {
    tab.click(relative("with dd"))
    expect shown_title(tab) == "Dilute calico shorthair"
      and tab.is_visible("Your cat's twin with dd")
    tab.click(way_back)
    expect shown_title(tab) == "Calico shorthair" and tab.is_disabled("Undo")
  }
}

test "posing a relative doesn't keep it" {
  tab = open_tab("/")
  tab.click("Siblings")
  tab.click(relative("with ll"))
  tab.click("Sleeping")
  expect tab.name_of(css("#portrait")) == "Calico longhair, sleeping"
  tab.click("Back to my cat")
  expect tab.name_of(css("#portrait")) == "Calico shorthair, sleeping"
}

test "a relative can be kept, and undo brings back the first cat" {
  tab = open_tab("/")
  own = shown_formula(tab)
  tab.click("Siblings")
  father = tab.texts(css(".parents span"))[1]
  tab.click(css(".parents .relative:last-child"))
  tab.click("Keep this one")
  tab.click("Genes")
  expect shown_title(tab) == father and tab.is_checked("XY male")
  tab.click("Undo")
  expect shown_formula(tab) == own and tab.value("Seed") == "7"
}

test "a relative who's kept keeps its own seed" {
  set_time_limit(120s)
  tab = open_tab("/")
  tab.click("Siblings")
  tab.click(css(".kittens > :first-child"))
  tab.click("Copy link")
  tab.click("Keep this one")
  expect (tab.copied() else "").ends_with(tab.address()) and tab.value("Seed") != "7"
}

test "undo and redo end a look at a relative, so that their work can be seen" {
  set_time_limit(120s)
  tab = open_tab("/")
  tab.click("dd dilute")
  tab.click("Siblings")
  for (button, title) in [("Undo", "Calico shorthair"), ("Redo", "Dilute calico shorthair")] {
    tab.click(relative("with ll"))
    tab.click(button)
    expect shown_title(tab) == title
  }
}

test "the parents on show each have a copy of what the cat has two of" {
  set_time_limit(120s)
  tab = open_tab("/?genes=OO-bb-dd-AA-mcmc-SpSp-SS-WW-ll")
  tab.click("Siblings")
  for place in [2, 3] {
    tab.click(css(".parents > :nth-child({place})"))
    pairs = shown_formula(tab)
    for i, copy_needed in ["O", "b", "d", "A", "mc", "Sp", "S", "W", "l"] {
      expect pairs.words().list()[i].contains(copy_needed)
    }
  }
}

test "another litter has new kittens from the same parents" {
  tab = open_tab("/")
  tab.click("Siblings")
  (kittens, parents) = (tab.texts(css(".kittens")), tab.texts(css(".parents")))
  tab.click("Another litter")
  expect tab.texts(css(".kittens")) != kittens and tab.texts(css(".parents")) == parents
  tab.click("Other parents")
  expect tab.texts(css(".parents")) != parents
}

test "brothers and fathers are male, and a copied link is to the relative on show" {
  set_time_limit(120s)
  tab = open_tab("/")
  tab.click("Siblings")
  cards = [1, 2, 3, 4].map(place => ".kittens > :nth-child({place})")
    + [2, 3].map(place => ".parents > :nth-child({place})")
  for card in cards {
    tab.click(css(card))
    is_male = tab.texts(css(".placard small"))[0] is "Your cat's brother" | "Your cat's father"
    expect shown_formula(tab).has('Y') == is_male
  }

  tab.click("Copy link")
  expect (tab.copied() else "").contains("genes={shown_formula(tab).replace(" ", "-")}&")
}
