import test_tabs { css, open_tab }
import ./helpers { shown_formula, shown_title }

with test_tabs

test "each switch moves its own gene, and the description follows" {
  tab = open_tab("/")
  expect shown_formula(tab) == "Oo Bb Dd aa Mcmc spsp Ss ww Ll"
  for position in [
    "oo no orange", "bb chocolate", "dd dilute", "Aa tabby", "mcmc swirls", "SS lots", "ll long",
  ] {
    tab.click(position)
    expect tab.is_checked(position)
  }

  expect shown_formula(tab) == "oo bb dd Aa mcmc spsp SS ww ll"
  expect shown_title(tab) == "White and lilac classic tabby longhair"
}

test "a calico who becomes a male is orange, which hides two genes" {
  tab = open_tab("/")
  expect tab.texts(css(".hiding strong")) == [
    "No gene is completely hidden.",
    "Tabby (aa) hides the pattern in the dark patches.",
    "Carries chocolate (b), dilute color (d), swirls (mc) and long hair (l).",
  ]
  tab.click("XY male")
  expect shown_title(tab) == "Orange mackerel tabby and white shorthair"
  expect tab.texts(css("[aria-label=Orange] b")) == ["OY", "oY"] and tab.is_checked("OY orange")
  expect tab.texts(css(".masked strong")) == ["Black", "Tabby"]
  expect tab.texts(css(".hider")) == ["Hidden by Orange (OY)", "Hidden by Orange (OY)"]
  expect tab.texts(css(".hiding strong"))[0] == "Orange (OY) hides Black (Bb) and Tabby (aa)."
}

test "a hidden switch still moves, and shows once it's uncovered" {
  tab = open_tab("/")
  tab.click("Ww white")
  tab.click("dd dilute")
  expect shown_title(tab) == "Solid white shorthair" and tab.count(css(".masked")) == 7
  tab.click("ww colored")
  expect shown_title(tab) == "Dilute calico shorthair"
}
