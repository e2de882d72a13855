import test_tabs { BrowserTab, css, open_tab }
import ./helpers { color_at, color_word, let_fur_grow }

with test_tabs

fn pointed_at(tab: BrowserTab, x: F64, y: F64) -> List<Text> {
  scale = tab.bounding_box(css("#portrait")).width / scene_size
  tab.point_at(css("#portrait"), x * scale, y * scale)
  tab.texts(css(".loupe"))
}

test "pointing at the fur names the body part and the cause of its color" {
  tab = open_tab("/")
  expect pointed_at(tab, 420, 550) == ["Chest: white, since Ss stopped the pigment short of here"]
  expect pointed_at(tab, 360, 230) == ["Face: orange, since her orange X is switched on here"]
  expect pointed_at(tab, 100, 100).is_empty()
  expect pointed_at(tab, 836, 520) == ["Tail: black, since her orange X is switched off here"]
  tab.click("Sleeping")
  expect tab.count(css(".loupe")) == 0
  expect pointed_at(tab, 520, 755) == ["Tail: black, since her orange X is switched off here"]
}

test "where a limb fades into the body, the note is about the fur that shows" {
  set_time_limit(120s)
  tab = open_tab("/?genes=SS&seed=8783")
  let_fur_grow(tab)

  // The paw is all white, but its heel is too faint to cover the black haunch.
  expect color_word(color_at(tab, Point(736, 850))) == "black"
  expect pointed_at(tab, 736, 850) == ["Haunch: black pigment, from BB and DD"]
  expect color_word(color_at(tab, Point(700, 860))) == "white"
  expect pointed_at(tab, 700, 860)[0].starts_with("Hind paw: white")
}

test "a tap does the same on a touch screen" {
  tab = open_tab("/")
  tab.tap(css("#portrait"))
  expect tab.has_text(css(".loupe"), "Chest:")
  tab.tap("Sleeping")
  expect tab.count(css(".loupe")) == 0
}

test "the tan fur of a brown tabby is put down to the tabby gene" {
  set_time_limit(120s)
  tab = open_tab("/?genes=Aa")
  let_fur_grow(tab)
  expect color_at(tab, Point(423, 414)).r > 160
  expect pointed_at(tab, 423, 414)
    == ["Face: black pigment, from BB and DD, but Aa pales it between the marks"]
}

test "the note on the fur can be read with only a keyboard" {
  tab = open_tab("/?genes=WW")
  tab.press_in("Save portrait", "tab")
  expect tab.is_focused(css("#portrait"))
  tab.press("left")
  expect tab.texts(css(".loupe")) == ["Chest: white, since WW keeps out all pigment"]
}
