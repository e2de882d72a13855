import random { Rng }
import test_tabs { BrowserTab, TestColor, css, open_tab, wait }
import ./anatomy { Part, Spot }
import ./cat { Cat }
import ./facing { Facing }
import ./genes { Genes }
import ./geometry { Point }
import ./marking { Marking, Markings, Nib, Pin }
import ./link { link_to }
import ./portrait { Portrait }
import ./patches { Patch }
import ./pose { Pose, scene_size }

// A plain black female, apart from the genes that are named.
pub fn genes_like(formula: Str) -> Genes {
  Genes.parse(formula) else panic("a test has mistyped its genes")
}

pub fn marked(formula: Str, markings: Markings) -> Cat {
  Cat { genes: genes_like(formula), seed: 7, markings }
}

// A spot at a point of a sitting cat.
pub fn dab(part: Part, patch: Patch, nib: Nib, x: Int, y: Int) -> Marking {
  Marking { part, patch, nib, drawn_in: :sitting, from: Pin { x, y }, to: Pin { x, y } }
}

pub fn fill(part: Part, patch: Patch) -> Marking { dab(part, patch, :whole, 0, 0) }

// Spots, streaks and fills that each begin on their part. Most have one color, as it takes many
// like that to make a picture stop suiting its description.
pub fn scribbles(edit rng: Rng, count: Int) -> Markings {
  favorite = Patch.all[rng.below(3)]
  List.filled_by(count, _ => {
    (part, drawn_in) = (Part.all[rng.below(10)], Pose.all[rng.below(2)])
    start = drawn_in.shape(part).at(rng.float(), rng.float())
    from = Pin { x: start.x.to_int_clamped(0, 999), y: start.y.to_int_clamped(0, 999) }
    Marking {
      part,
      patch: if rng.chance(0.9) { favorite } else { Patch.all[rng.below(3)] },
      nib: if rng.chance(0.4) { :whole } else { Nib.all[rng.below(3)] },
      drawn_in,
      from,
      to: if rng.chance(0.5) { from } else { Pin { x: rng.below(1000), y: rng.below(1000) } },
    }
  })
}

// A hundred spots, spread evenly over a part.
pub fn skin_grid(part: Part) -> List<Spot> {
  List.filled_by(100, i => Spot {
    part,
    along: (F64(i / 10) + 0.5) / 10.0,
    across: (F64(i % 10) + 0.5) / 10.0,
  })
}

pub fn address_of(cat: Cat, pose: Pose = :sitting, facing: Facing = :left) -> Text {
  "/{link_to(Portrait { cat, pose, facing }, "")}"
}

pub const first_calico = "Oo Bb Dd aa Mcmc spsp Ss ww Ll"

// These are on a sitting cat who isn't turned.
pub const chest = Point(420, 550)
pub const tail_tip = Point(850, 500)

pub fn open_black_cat() -> BrowserTab {
  tab = open_tab(address_of(marked("", [])))
  tab.set_frame_rate(5)
  tab
}

pub fn is_turned(tab: BrowserTab) -> Bool { tab.attribute("Turn around", "aria-pressed") == "true" }

pub fn shown_title(tab: BrowserTab) -> Text { tab.texts(css(".placard h2")).join("") }

pub fn shown_formula(tab: BrowserTab) -> Text { tab.texts(css(".placard code")).join("") }

// The coat, the seed and the nameplate.
pub fn on_show(tab: BrowserTab) -> (Text, Text, Text) {
  (shown_title(tab), tab.value("Seed"), tab.texts(css(".nameplate")).join(""))
}

pub fn notices(tab: BrowserTab) -> List<Text> { tab.texts(css(".notice p")) }

pub fn choose(tab: BrowserTab, question: Str, answer: Str) {
  tab.click(css("[aria-label='{question}'] label", text: answer))
}

// `relation` is some of the words on a relative's card, such as "Father" or "with dd".
pub fn keep(tab: BrowserTab, relation: Str) {
  tab.click("Siblings")
  tab.click(css(".relative", showing: relation))
  tab.click("Keep this one")
}

// Presses "Copy link", and gives the link as an address that any tab can visit.
pub fn copied_address(tab: BrowserTab) -> Text {
  tab.click("Copy link")
  (_, query) = (tab.copied() else "").cut('?')
  "/?{query else ""}"
}

pub fn let_fur_grow(tab: BrowserTab) {
  tab.set_frame_rate(5)
  wait(1500ms)
}

// Takes a point of the picture to the screen's pixels, counted from the canvas's corner.
pub fn on_screen(tab: BrowserTab, point: Point, canvas: Str = "#portrait") -> Point {
  point.times(tab.bounding_box(css(canvas)).width / scene_size)
}

pub fn point_to(tab: BrowserTab, point: Point) {
  Point { x, y } = on_screen(tab, point)
  tab.point_at(css("#portrait"), x, y)
}

pub fn color_at(tab: BrowserTab, point: Point, canvas: Str = "#portrait") -> TestColor {
  Point { x, y } = on_screen(tab, point, canvas: canvas)
  tab.color_at(css(canvas), x, y)
}

// The colors at a square of `side` by `side` points, `step` apart, that's centered on this one.
pub fn colors_round(tab: BrowserTab, center: Point, side: Int, step: F64) -> List<TestColor> {
  List.filled_by(side * side, i => {
    offset = Point(F64(i % side - side / 2), F64(i / side - side / 2))
    color_at(tab, center.plus(offset.times(step)))
  })
}

// The easel's pixels once the fur has grown, on a grid over it all and a finer one over the body.
pub fn picture(tab: BrowserTab) -> List<TestColor> {
  let_fur_grow(tab)
  whole = List.filled_by(144, i => Point(115.0 + 70.0 * F64(i % 12), 150.0 + 70.0 * F64(i / 12)))
  body = List.filled_by(100, i => Point(280.0 + 62.0 * F64(i % 10), 400.0 + 52.0 * F64(i / 10)))
  (whole + body).map(point => color_at(tab, point))
}

// The side of a canvas that has a sitting cat's tail. The other has only the teal wall.
pub fn tail_side(tab: BrowserTab, canvas: Str = "#portrait") -> Text {
  walls = [160.0, 840.0].map(x => {
    TestColor { r, g, b, .. } = color_at(tab, Point(x, 520), canvas: canvas)
    g > r + 25 and g >= b
  })

  expect walls[0] != walls[1]
  if walls[0] { "right" } else { "left" }
}

// What a person would call a fur's color. It goes by the words, and not by the page's own tints.
pub fn color_word(color: TestColor) -> Text {
  TestColor { r, g, b, .. } = color
  if r < 75 and (r - b).abs() < 15 { return "black" }
  if r < 130 and r > g + 20 and g > b + 8 { return "chocolate" }
  if 80 < r < 140 and r < g and g + 8 < b { return "blue" }
  if 130 < r < 190 and g < b < r < g + 30 { return "lilac" }
  if r > b + 120 and g > b + 40 { return "orange" }
  if r > b + 50 and g > b + 25 and b > 100 { return "cream" }
  if min(r, min(g, b)) > 190 and (r - b).abs() < 20 { "white" } else { "rgb({r},{g},{b})" }
}
