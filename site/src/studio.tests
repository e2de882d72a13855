// A cat is kept in its address, and travels in its link.
import test_tabs { css, open_tab }
import ./helpers { choose, copied_address, shown_formula, shown_title }

with test_tabs

test "a cat outlasts a reload, and its link opens in a friend's browser" {
  tab = open_tab("/")
  tab.click("XY male")
  tab.type("Seed", "42")
  tab.click("Sleeping")
  tab.click("Frame it")
  tab.type("Name", "Tom & Jérôme #1")
  choose(tab, "Eyes", "Copper")
  choose(tab, "Backdrop", "Rose")
  choose(tab, "Frame", "Silver")
  link = copied_address(tab)
  tab.reload()
  for opened in [tab, open_tab(link, browser: "friend")] {
    expect shown_formula(opened) == "OY Bb Dd aa Mcmc spsp Ss ww Ll"
      and opened.value("Seed") == "42"
    expect opened.attribute("Sleeping", "aria-pressed") == "true"
    opened.click("Frame it")
    expect opened.value("Name") == "Tom & Jérôme #1"
    expect opened.is_checked("Copper") and opened.is_checked("Rose") and opened.is_checked("Silver")
  }
}

test "two tabs keep their own cats" {
  (first, second) = (open_tab("/"), open_tab("/"))
  first.click("dd dilute")
  second.click("ss none")
  first.reload()
  expect shown_title(first) == "Dilute calico shorthair"
  expect shown_title(second) == "Tortoiseshell shorthair"
}

test "a relative's link keeps the whole of its name" {
  set_time_limit(120s)
  tab = open_tab("/?name=Mr.%20Bigglesworth")
  tab.click("Siblings")
  tab.click(css(".relative", showing: "with Spsp"))
  tab.visit(copied_address(tab))
  expect tab.texts(css(".nameplate")) == ["Mr. Bigglesworth's twin with Spsp"]
}

// Each link makes the relative one's own cat, so the next relative's name is longer still.
test "a copied link opens the cat and the name that were on show, however long the name grows" {
  set_time_limit(300s)
  tab = open_tab("/?genes=WW")
  tab.click("Frame it")
  tab.type("Name", each("Miso", "é".repeat(30), "三毛 ".repeat(10)))
  for _ in 0..4 {
    tab.click("Siblings")
    tab.click(css(".twins > :last-child"))
    sent = (tab.texts(css(".nameplate")), shown_formula(tab))
    tab.visit(copied_address(tab))
    expect (tab.texts(css(".nameplate")), shown_formula(tab)) == sent
  }
}
