import test_tabs { BrowserTab, TestFile, css, open_tab, wait }
import ./geometry { Point }
import ./helpers {
  address_of, choose, color_at, color_word, copied_address, dab, fill, first_calico, is_turned,
  let_fur_grow, marked, open_black_cat, shown_formula, tail_side, tail_tip,
}
import ./marking { Markings }
import ./painting_helpers { drag, listing }
import ./patches { Patch }
import ./pose { Pose, scene_size }
import ./raster { Raster, read_png }

with test_tabs

fn saved(tab: BrowserTab, meanwhile: [Str] = []) -> TestFile {
  count = tab.downloads().size
  tab.click("Save portrait")
  for button in meanwhile { tab.click(button) }

  // The browser encodes the file in real time, which one long wait by the page's clock would skip.
  for _ in 0..5000 {
    if tab.downloads().size > count { break }
    wait(1ms)
  }

  expect tab.downloads().size == count + 1
  tab.downloads()[count]
}

const margin = 156
const picture_size = 1200

// This compares a grid of pixels, and one that's in a sitting cat's eye.
fn expect_same_as_easel(picture: Raster, tab: BrowserTab) {
  let_fur_grow(tab)
  pixels = List.filled_by(64, i => (180 + 120 * (i % 8), 240 + 120 * (i / 8))) + [(599, 355)]
  for (x, y) in pixels {
    middle = Point(F64(x) + 0.5, F64(y) + 0.5).times(scene_size / F64(picture_size))
    expect picture.at(margin + x, margin + y) == color_at(tab, middle)
  }
}

// The rows of pixels that each of the caption's lines is in.
const caption_lines: List<(Int, Int)> = [(1380, 1482), (1482, 1542), (1542, 1620)]

// Whether each of the caption's three lines differs between two pictures.
fn changed_lines(before: Raster, after: Raster) -> List<Bool> {
  row_size = 4 * before.width
  caption_lines.map(((top, bottom)) => {
    (from, to) = (top * row_size, bottom * row_size)
    before.bytes[from..to] != after.bytes[from..to]
  })
}

test "a named portrait is saved as a PNG, in the frame that was chosen" {
  set_time_limit(300s)
  tab = open_tab("/")
  tab.click("Frame it")
  tab.type("Name", " Señor Miso/2 ")
  expect tab.texts(css(".nameplate")) == ["Señor Miso/2"]
  expect tab.texts(css(".caption > *"))
    == ["Señor Miso/2", "Calico shorthair", "Oo Bb Dd aa Mcmc spsp Ss ww Ll · seed 7"]
  gilt = saved(tab)
  expect gilt.name == "señor-miso2-portrait.png" and gilt.body[1..4] == "PNG".bytes
  expect gilt.body.be32(16) == 1512 and gilt.body.be32(20) == 1702
  choose(tab, "Frame", "Ebony")
  expect tab.color_at(css("#frame"), 100, 10).r < 90
  (gold, ebony) = (read_png(gilt.body), read_png(saved(tab).body))
  for (x, y) in [(756, 8), (1503, 850), (756, 1693), (8, 850)] {
    expect gold.at(x, y).r > gold.at(x, y).b + 80 and ebony.at(x, y).r < 90
  }
}

test "README.md's example goes from the first page to a saved portrait of Smokey" {
  set_time_limit(300s)
  tab = open_tab("/")
  tab.click("Describe a cat")
  choose(tab, "Color", "Gray (blue)")
  choose(tab, "Stripes show", "Nowhere")
  choose(tab, "White patches", "Less than half")
  choose(tab, "Hair", "Long")
  choose(tab, "Sex", "Male")
  expect tab.texts(css(".matches h2")) == ["Found 1 coat, from 18 gene settings"]
  tab.click("Try on Blue and white longhair")
  expect shown_formula(tab) == "oY Bb dd aa Mcmc spsp Ss ww ll"
  tab.click("Markings")
  drag(tab, tail_tip, tail_tip)
  expect listing(tab) == ["Tail White Large spot"]
  tab.click("Frame it")
  tab.type("Name", "Smokey")
  choose(tab, "Eyes", "Gold")
  file = saved(tab)
  expect file.name == "smokey-portrait.png"
  expect_same_as_easel(read_png(file.body), tab)
}

test "the saved picture is the one on the easel" {
  set_time_limit(300s)
  tab = open_tab(
    "/?genes=Oo-bb-Aa-mcmc-SS-ll&seed=21&eyes=blue&backdrop=rose&pose={each(Pose.all).name}"
  )
  expect_same_as_easel(read_png(saved(tab).body), tab)
}

test "a saved picture has the markings that show, and its last line says so" {
  set_time_limit(300s)
  plain = read_png(saved(open_tab("/")).body)
  tab = open_tab(address_of(marked(first_calico, [dab(:tail, :white, :large, 850, 500)])))
  picture = read_png(saved(tab).body)
  expect_same_as_easel(picture, tab)
  expect color_word(plain.at(1164, 780)) == "black" and color_word(picture.at(1164, 780)) == "white"
  expect changed_lines(plain, picture) == [false, false, true]
  tab.click("Frame it")
  expect tab.texts(css(".caption small")) == ["{first_calico} · seed 7 · marked by hand"]
}

test "a marking that's hidden or set aside leaves a saved picture as it would be without it" {
  set_time_limit(300s)
  (formula, earlier, patch) = each(
    ("Oo ss", Markings([]), Patch.white),
    ("Oo Ww", Markings([]), Patch.dark),
    ("oY SS", Markings([fill(:tail, :dark)]), Patch.dark),
  )

  with_it = saved(open_tab(address_of(marked(formula, earlier + [fill(:flank, patch)]))))
  expect with_it.body == saved(open_tab(address_of(marked(formula, earlier)))).body
}

test "a saved caption has a line for the name, one for the coat, and one for the genes and seed" {
  set_time_limit(300s)
  tab = open_tab("/?name=Miso")
  first = read_png(saved(tab).body)
  tab.click("Shuffle")
  reseeded = read_png(saved(tab).body)
  expect changed_lines(first, reseeded) == [false, false, true]
  tab.click("dd dilute")
  dilute = read_png(saved(tab).body)
  expect changed_lines(reseeded, dilute) == [false, true, true]
  tab.click("Frame it")
  tab.type("Name", "Tofu")
  expect changed_lines(dilute, read_png(saved(tab).body)) == [true, false, false]
}

test "all three lines of a saved caption are dark on the pale mat" {
  set_time_limit(300s)
  picture = read_png(saved(open_tab("/?name=Miso")).body)
  for (top, bottom) in caption_lines {
    pixels = List.filled_by(picture_size * (bottom - top), i => {
      picture.at(margin + i % picture_size, top + i / picture_size)
    })

    ink = pixels.count(color => max(color.r, max(color.g, color.b)) < 90)
    mat = pixels.count(color => min(color.r, min(color.g, color.b)) > 220)
    expect ink > 500 and mat > pixels.size * 9 / 10
  }
}

test "it's the relative on show who's saved" {
  set_time_limit(300s)
  tab = open_tab("/")
  own = saved(tab)
  expect own.name == "cat-portrait.png"
  tab.click("Siblings")
  tab.click(css(".relative", showing: "with Ww"))
  twin = read_png(saved(tab).body)
  expect_same_as_easel(twin, tab)

  // The tip of the calico's tail is black.
  calico = read_png(own.body)
  expect calico.at(1164, 780).b < 75 and twin.at(1164, 780).b > 160
  expect changed_lines(calico, twin) == [false, true, true]
}

test "what's saved is the cat that was on show at the press, whatever is pressed next" {
  set_time_limit(300s)
  tab = open_tab("/?name=Miso")
  tab.click("Siblings")
  tab.click(css(".parents .relative:last-child"))
  father = saved(tab)
  again = saved(tab, meanwhile: ["Back to my cat", "Sleeping"])
  expect again.name == "misos-father-portrait.png" and again.body == father.body
}

test "a relative is named after one's own cat" {
  tab = open_tab("/")
  tab.click("Frame it")
  tab.type("Name", "Miso")
  tab.click("Siblings")
  tab.click(css(".parents .relative:last-child"))
  expect tab.texts(css(".nameplate")) == ["Miso's father"]
}

// Once a handler has waited, Stet dims any button that has an aria-busy, even one that's "false".
test "no button is left looking busy after a link is copied or a portrait is saved" {
  set_time_limit(300s)
  tab = open_tab("/")
  tab.click("Copy link")
  expect tab.texts(css("[aria-busy]")) == []
  _ = saved(tab)
  expect tab.texts(css("[aria-busy]")) == []
  tab.click("Save portrait")
  expect tab.texts(css("[aria-busy]")) == ["Save portrait"]
}

test "a name of nothing but spaces counts as none, whichever keyboard typed them" {
  tab = open_tab("/")
  tab.click("Frame it")
  for space in [" ", "\u{3000}", "\u{a0}"] {
    tab.type("Name", space)
    expect tab.count(css(".nameplate")) == 0
    expect tab.texts(css(".caption h2")) == ["Portrait of a Cat"]
  }
}

// A test's browser never refuses a copy, so that's left to the claims of `copy_link`.
test "a copy that's made is reported as made" {
  tab = open_tab("/")
  tab.click("Copy link")
  expect tab.is_visible("Copied a link to this cat.") and tab.copied() is not none
}

test "a turned cat is turned in her saved portrait and her link, and has the same caption" {
  set_time_limit(300s)
  tab = open_black_cat()
  tab.click("Frame it")
  tab.type("Name", "Soot")
  unturned = saved(tab)
  tab.click("Turn around")
  file = saved(tab)
  picture = read_png(file.body)
  expect file.name == "soot-portrait.png" and color_word(picture.at(348, 780)) == "black"
  expect color_word(picture.at(1164, 780)) != "black"
  expect changed_lines(read_png(unturned.body), picture) == [false, false, false]
  expect_same_as_easel(picture, tab)

  link = copied_address(tab)
  tab.reload()
  for opened in [tab, open_tab(link, browser: "friend")] {
    let_fur_grow(opened)
    expect is_turned(opened) and tail_side(opened) == "left" and opened.count(css(".notice")) == 0
  }

  tab.visit(link.replace("=right", "=rihgt"))
  expect not is_turned(tab) and tab.texts(css(".nameplate")) == ["Soot"]
  expect tab.texts(css(".notice p"))
    == ["This link was incomplete or damaged, so the page filled in the direction."]
  tab.click("Turn around")
  tab.click("Turn around")
  expect saved(tab).body == unturned.body
}
