import test_tabs { css, open_tab, wait }

with test_tabs

test "the page opens on a calico with a white chest" {
  tab = open_tab("/")
  wait(1s)
  expect tab.name_of(css("#portrait")) == "Calico shorthair, sitting"
  size = tab.bounding_box(css("#portrait"))
  expect tab.color_at(css("#portrait"), 0.42 * size.width, 0.55 * size.height).b > 200
}
