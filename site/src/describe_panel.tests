import test_tabs { css, open_tab, role }
import ./helpers { choose, shown_formula, shown_title }

with test_tabs

test "an owner describes a gray tom with white socks, and tries on the coat" {
  tab = open_tab("/")
  tab.click("Describe a cat")
  expect tab.texts(css(".matches h2")) == ["Found 278 coats, from 32,805 gene settings"]
  choose(tab, "Color", "Gray")
  choose(tab, "Stripes show", "Nowhere")
  choose(tab, "White patches", "Less than half")
  choose(tab, "Hair", "Long")
  expect tab.texts(css(".needs code"))[..4] == ["XX or XY", "oo or oY", "BB or Bb", "dd"]
  choose(tab, "Sex", "Male")
  expect tab.texts(css(".matches h2")) == ["Found 1 coat, from 18 gene settings"]
  expect tab.texts(css(".needs code")) == ["XY", "oY", "BB or Bb", "dd", "aa", "Ss", "ww", "ll"]
  expect tab.texts(css(".recipes small"))
    == ["18 gene settings. Stripe shape and Spots can be set any way."]
  expect tab.count(css(".worn")) == 0

  tab.click("Try on Blue and white longhair")
  expect shown_title(tab) == "Blue and white longhair" and tab.count(css(".worn")) == 1
  expect shown_formula(tab) == "oY Bb dd aa Mcmc spsp Ss ww ll"
}

test "a male calico is explained, and nothing is offered" {
  tab = open_tab("/")
  tab.click("Describe a cat")
  choose(tab, "Color", "Black and orange")
  choose(tab, "Sex", "Male")
  expect tab.has_text(role(:alert), "two X chromosomes") and tab.count(css(".recipes li")) == 0
  choose(tab, "Sex", "Not sure")
  expect tab.texts(css(".needs code"))[..2] == ["XX", "Oo"]
}

test "a long list grows on request, and starts over with the next answer" {
  tab = open_tab("/")
  tab.click("Describe a cat")
  tab.click("Show more coats")
  expect tab.count(css(".recipes li")) == 12
  choose(tab, "Color", "Cream")
  choose(tab, "Pattern", "Spots")
  expect tab.count(css(".recipes li")) == 4
  tab.click("Show more coats")
  expect tab.texts(css(".recipes h3")) == [
    "Cream spotted tabby shorthair",
    "Cream spotted tabby and white shorthair",
    "White and cream spotted tabby shorthair",
    "Cream spotted tabby longhair",
    "Cream spotted tabby and white longhair",
    "White and cream spotted tabby longhair",
  ]
  expect not tab.is_visible("Show more coats")
}

test "answers outlast a look at the genes, until they're cleared" {
  tab = open_tab("/")
  tab.click("Describe a cat")
  choose(tab, "Color", "Pure white")
  tab.click("Genes")
  tab.click("Describe a cat")
  expect tab.texts(css(".recipes h3")) == ["Solid white shorthair", "Solid white longhair"]
  tab.click("Clear answers")
  expect tab.has_text(css(".matches h2"), "278 coats") and tab.is_disabled("Clear answers")
}
