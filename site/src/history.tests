// Undo, Redo, Back and Forward across kept cats, in a browser that has the Navigation API. The
// scripts in test/ cover an older one.
import test_tabs { css, open_tab }
import ./helpers { first_calico, is_turned, keep, on_show, shown_formula }

with test_tabs

const dilute_calico = "Oo Bb dd aa Mcmc spsp Ss ww Ll"

test "a kept relative has its own name, and Undo and Redo give each cat the name it last had" {
  set_time_limit(120s)
  tab = open_tab("/?genes=Oo-Ss&seed=7&name=Miso")
  keep(tab, "Father")
  tab.click("Frame it")
  (title, seed, plate) = on_show(tab)
  expect plate == "Miso's father" and tab.value("Name") == plate and shown_formula(tab).has('Y')
  tab.click("Undo")
  expect on_show(tab) == ("Calico shorthair", "7", "Miso") and tab.value("Name") == "Miso"
  tab.click("Redo")
  expect on_show(tab) == (title, seed, "Miso's father")

  tab.click("Shuffle")
  tab.type("Name", "Tom")
  tab.click("Undo")
  expect on_show(tab) == (title, seed, "Tom")
  tab.click("Undo")
  expect on_show(tab) == ("Calico shorthair", "7", "Miso")
  tab.click("Redo")
  expect on_show(tab) == (title, seed, "Tom")
}

test "Back brings back the first cat even after a reload, and Forward the relative" {
  set_time_limit(120s)
  (her_name, fathers_name) = each(("Miso", "Miso's father"), ("", ""))
  tab = open_tab("/?genes=Oo-Ss&seed=7&name={her_name}")
  keep(tab, "Father")
  father = on_show(tab)
  tab.reload()
  expect on_show(tab) == father and father.2 == fathers_name
  tab.back()
  expect on_show(tab) == ("Calico shorthair", "7", her_name)
  tab.forward()
  expect on_show(tab) == father
}

test "Undo and Redo go on working after Back and Forward, and only a keep adds a Back step" {
  set_time_limit(120s)
  tab = open_tab("/?name=Tofu")
  tab.visit("/?genes=WW&name=Miso")
  tab.click("Sleeping")
  keep(tab, "Father")
  tab.click("Frame it")
  tab.click("Sitting")
  father = tab.address()
  tab.back()
  tab.type("Name", "Mimi")
  tab.forward()
  expect tab.address() == father and tab.value("Name") == "Miso's father"
  for _ in 0..3 { tab.click("Undo") }
  expect tab.name_of(css("#portrait")) == "Solid white shorthair, sitting"
  expect tab.value("Name") == "Mimi" and tab.is_disabled("Undo")
  for _ in 0..3 { tab.click("Redo") }
  expect tab.address() == father
  tab.back()
  expect on_show(tab) == ("Solid white shorthair", "7", "Mimi")
  tab.back()
  expect on_show(tab) == ("Calico shorthair", "7", "Tofu")
}

test "Back ends a look at a relative, and goes through each cat that was kept" {
  set_time_limit(120s)
  tab = open_tab("/?genes=WW&name=Miso")
  keep(tab, "Father")
  keep(tab, "Father")
  tab.click("Frame it")
  expect tab.value("Name") == "Miso's father's father"
  tab.click("Siblings")
  for plate in ["Miso's father", "Miso"] {
    tab.click(css(".kittens > :first-child"))
    tab.back()
    expect tab.texts(css(".nameplate")) == [plate] and not tab.is_visible("Keep this one")
  }
}

test "Back and Forward bring each cat back facing the way that it was left" {
  set_time_limit(120s)
  tab = open_tab("/?genes=WW&name=Miso")
  tab.click("Turn around")
  keep(tab, "Father")
  tab.click("Frame it")
  tab.click("Turn around")
  tab.back()
  expect is_turned(tab) and tab.value("Name") == "Miso"
  tab.forward()
  expect not is_turned(tab) and tab.value("Name") == "Miso's father"
}

test "Forward tells a kept cat from an identical one, so Undo and Redo give her neighbors" {
  set_time_limit(120s)
  tab = open_tab("/")
  for relation in ["with dd", "with Dd", "Mother"] { keep(tab, relation) }
  mother = tab.address()
  tab.click("Markings")
  tab.click(css("#portrait"))
  expect tab.count(css(".markings li")) == 1
  tab.back()
  tab.back()
  tab.forward()
  expect shown_formula(tab) == first_calico and tab.is_enabled("Undo") and tab.is_enabled("Redo")
  if each("Undo", "Redo") == "Undo" {
    tab.click("Undo")
    expect shown_formula(tab) == dilute_calico
    return
  }

  tab.click("Redo")
  expect tab.address() == mother
  tab.reload()
  expect tab.address() == mother
  for formula in [first_calico, dilute_calico, first_calico] {
    tab.back()
    expect shown_formula(tab) == formula
  }
}

test "Back tells my first cat from a twin who's been made the same, so Undo stays in the studio" {
  set_time_limit(120s)
  tab = open_tab("/?name=Elsewhere")
  tab.visit("/")
  keep(tab, "with dd")
  tab.click("Genes")
  tab.click("Dd full color")
  tab.back()
  expect tab.is_disabled("Undo")
  tab.forward()
  expect shown_formula(tab) == first_calico
  tab.click("Undo")
  expect shown_formula(tab) == dilute_calico
  tab.click("Undo")
  expect on_show(tab) == ("Calico shorthair", "7", "") and tab.is_disabled("Undo")
  tab.back()
  expect on_show(tab).2 == "Elsewhere"
}

// This cat's mother has the same genes and seed, so only their names differ.
test "Redo gives a kept cat her own step for Back, even if she has the first cat's address" {
  set_time_limit(120s)
  tab = open_tab("/?name=Elsewhere")
  tab.visit("/?genes=oo-Bb-DD-AA-mcmc-spsp-SS-ww-Ll&seed=9135&name=Miso")
  first = tab.address()
  keep(tab, "Mother")
  tab.click("Frame it")
  tab.type("Name", "Miso")
  for button in ["Undo", "Redo", "Undo"] {
    expect tab.address() == first
    tab.click(button)
  }

  expect tab.address() == first and tab.is_disabled("Undo")
}

test "a double click on Undo goes back through a keep and a step, and leaves the relative ahead" {
  set_time_limit(120s)
  tab = open_tab("/")
  tab.click("Frame it")
  tab.type("Name", "Miso")
  sitting = tab.address()
  tab.click("Sleeping")
  keep(tab, "Father")
  father = tab.address()
  tab.double_click("Undo")
  expect on_show(tab) == ("Calico shorthair", "7", "Miso") and tab.address() == sitting
  expect tab.attribute("Sitting", "aria-pressed") == "true"
  tab.forward()
  expect on_show(tab).2 == "Miso's father" and tab.address() == father
  expect tab.attribute("Sleeping", "aria-pressed") == "true"
}
