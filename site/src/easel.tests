import test_tabs { BrowserTab, css, open_tab }

with test_tabs

fn pointed_at(tab: BrowserTab, x: F64, y: F64) -> List<Text> {
  scale = tab.bounding_box(css("#portrait")).width / scene_size
  tab.point_at(css("#portrait"), x * scale, y * scale)
  tab.texts(css(".loupe"))
}

test "pointing at the fur names the body part and the cause of its color" {
  tab = open_tab("/")
  expect pointed_at(tab, 420, 550) == ["Chest: white, since Ss stopped the pigment short of here"]
  expect pointed_at(tab, 360, 230) == ["Face: orange, since her orange X is switched on here"]
  expect pointed_at(tab, 100, 100).is_empty()
  expect pointed_at(tab, 836, 520) == ["Tail: black, since her orange X is switched off here"]
  tab.click("Sleeping")
  expect tab.count(css(".loupe")) == 0
  expect pointed_at(tab, 520, 755) == ["Tail: black, since her orange X is switched off here"]
}

test "a tap does the same on a touch screen" {
  tab = open_tab("/")
  tab.tap(css("#portrait"))
  expect tab.has_text(css(".loupe"), "Chest:")
  tab.tap("Sleeping")
  expect tab.count(css(".loupe")) == 0
}
