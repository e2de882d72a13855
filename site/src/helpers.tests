import test_tabs { BrowserTab, TestColor, css, wait }
import ./genes { Genes }
import ./geometry { Point }
import ./pose { scene_size }

// A plain black female, apart from the genes that are named.
pub fn genes_like(formula: Str) -> Genes {
  Genes.parse(formula) else panic("a test has mistyped its genes")
}

pub fn shown_title(tab: BrowserTab) -> Text { tab.texts(css(".placard h2")).join("") }

pub fn shown_formula(tab: BrowserTab) -> Text { tab.texts(css(".placard code")).join("") }

pub fn choose(tab: BrowserTab, question: Str, answer: Str) {
  tab.click(css("[aria-label='{question}'] label", text: answer))
}

pub fn let_fur_grow(tab: BrowserTab) {
  tab.set_frame_rate(5)
  wait(1500ms)
}

pub fn color_at(tab: BrowserTab, point: Point, canvas: Str = "#portrait") -> TestColor {
  scale = tab.bounding_box(css(canvas)).width / scene_size
  tab.color_at(css(canvas), point.x * scale, point.y * scale)
}
