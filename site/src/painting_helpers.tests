// Works the Markings tab, and reads it back.
import test_tabs { BrowserTab, TestColor, becomes_true, css, open_tab }
import ./geometry { Point }
import ./helpers { choose, color_at, color_word, let_fur_grow, point_to }

// This is on a sitting cat who isn't turned.
pub const back = Point(600, 560)

pub fn open_to_paint(address: Str) -> BrowserTab {
  tab = open_tab(address)
  tab.set_frame_rate(5)
  tab.click("Markings")
  tab
}

pub fn drag(tab: BrowserTab, from: Point, to: Point) {
  point_to(tab, from)
  tab.pointer_down()
  point_to(tab, to)
  tab.pointer_up()
}

pub fn put(tab: BrowserTab, shade: Str, size: Str, point: Point) {
  choose(tab, "Color", shade)
  choose(tab, "Size", size)
  drag(tab, point, point)
}

pub fn switch_to(tab: BrowserTab, position: Str) {
  tab.click("Genes")
  tab.click(position)
  tab.click("Markings")
}

pub fn listing(tab: BrowserTab) -> List<Text> { tab.texts(css(".markings li > div")) }

pub fn excuses(tab: BrowserTab) -> List<Text> { tab.texts(css(".markings .hider")) }

// The words of each, without its button.
pub fn warnings(tab: BrowserTab) -> List<Text> {
  tab.texts(css(".toast[data-kind=warning]")).map(toast => toast.replace(" ×", ""))
}

pub fn let_warning_go(tab: BrowserTab) {
  expect warnings(tab).size == 1
  tab.click(css(".toast button"))
  expect becomes_true(5s, () => warnings(tab).is_empty())
}

pub fn last_line(tab: BrowserTab) -> Text {
  tab.click("Frame it")
  line = tab.texts(css(".caption small"))[0]
  tab.click("Markings")
  line
}

pub fn fur_at(tab: BrowserTab, point: Point) -> Text { color_word(color_at(tab, point)) }

// A column of pixels down a sitting cat's chest.
pub fn bib(tab: BrowserTab) -> List<TestColor> {
  let_fur_grow(tab)
  List.filled_by(24, i => color_at(tab, Point(420, 470.0 + 5.0 * F64(i))))
}
