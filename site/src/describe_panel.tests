import codec
import test_tabs { TestColor, css, open_tab, role }
import ./helpers { choose, color_word, shown_formula, shown_title }

with test_tabs

test "an owner describes a gray tom with white socks, and tries on the coat" {
  tab = open_tab("/")
  tab.click("Describe a cat")
  expect tab.texts(css(".matches h2")) == ["Found 278 coats, from 32,805 gene settings"]
  choose(tab, "Color", "Gray (blue)")
  choose(tab, "Stripes show", "Nowhere")
  choose(tab, "White patches", "Less than half")
  choose(tab, "Hair", "Long")
  expect tab.texts(css(".needs code"))[..4] == ["XX or XY", "oo or oY", "BB or Bb", "dd"]
  choose(tab, "Sex", "Male")
  expect tab.texts(css(".matches h2")) == ["Found 1 coat, from 18 gene settings"]
  expect tab.texts(css(".needs code")) == ["XY", "oY", "BB or Bb", "dd", "aa", "Ss", "ww", "ll"]
  expect tab.texts(css(".recipes small"))
    == ["18 gene settings. Stripe shape and Spots can be set any way."]
  expect tab.count(css(".worn")) == 0

  tab.click("Try on Blue and white longhair")
  expect shown_title(tab) == "Blue and white longhair" and tab.count(css(".worn")) == 1
  expect shown_formula(tab) == "oY Bb dd aa Mcmc spsp Ss ww ll"
}

// The proofs begin once an answer has been turned into a trait, so these go by its words. Each row
// has a question, an answer, and the first coat that's offered for it.
const first_offers: List<(Text, Text, Text)> = [
  ("Color", "Black or brown", "Solid black shorthair"),
  ("Color", "Gray (blue)", "Solid blue shorthair"),
  ("Color", "Chocolate", "Solid chocolate shorthair"),
  ("Color", "Lilac", "Solid lilac shorthair"),
  ("Color", "Orange", "Orange mackerel tabby shorthair"),
  ("Color", "Cream", "Cream mackerel tabby shorthair"),
  ("Color", "Black and orange", "Tortoiseshell shorthair"),
  ("Color", "Gray (blue) and cream", "Dilute tortoiseshell shorthair"),
  ("Color", "Chocolate and orange", "Chocolate tortoiseshell shorthair"),
  ("Color", "Lilac and cream", "Lilac tortoiseshell shorthair"),
  ("Color", "Pure white", "Solid white shorthair"),
  ("Stripes show", "Nowhere", "Solid black shorthair"),
  ("Stripes show", "Only in orange patches", "Tortoiseshell shorthair"),
  ("Stripes show", "In all the colored fur", "Brown mackerel tabby shorthair"),
  ("Pattern", "Narrow stripes", "Tortoiseshell shorthair"),
  ("Pattern", "Broad swirls", "Swirled tortoiseshell shorthair"),
  ("Pattern", "Spots", "Spotted tortoiseshell shorthair"),
  ("White patches", "None", "Solid black shorthair"),
  ("White patches", "Less than half", "Black and white shorthair"),
  ("White patches", "More than half", "White and black shorthair"),
  ("Hair", "Short", "Solid black shorthair"),
  ("Hair", "Long", "Solid black longhair"),
]

test "each answer about the fur is offered the coat that its words describe" {
  set_time_limit(120s)
  tab = open_tab("/")
  tab.click("Describe a cat")
  answers = tab.texts(css(".questions label")).filter(answer => answer != "Not sure")
  expect answers == first_offers.map(row => row.1) + ["Female", "Male"]
  for (question, answer, title) in first_offers {
    choose(tab, question, answer)
    expect tab.is_checked(answer) and tab.texts(css(".recipes h3"))[0] == title
    tab.click("Try on {title}")
    expect shown_title(tab) == title
    tab.click("Clear answers")
  }
}

test "the answer for a gray cat has the word that its coats are titled with" {
  tab = open_tab("/")
  tab.click("Describe a cat")
  choose(tab, "Color", "Gray (blue)")
  expect tab.texts(css(".matches h2")) == ["Found 24 coats, from 972 gene settings"]
  expect tab.texts(css(".recipes h3")).all(title => title.lower_ascii().contains("blue"))
}

test "each color has its own swatch" {
  tab = open_tab("/")
  tab.click("Describe a cat")
  for color in Color.all {
    expect tab.texts(css("label:has(.fur-{color.name})")) == [color.label]
  }
}

// A test can only read the pixels of a canvas, so a swatch's colors are taken from its styles.
const style_sheet: [u8] = embed "../style.css"

// What the style sheet sets for some classes. Of two rules that set a property, the later one wins.
fn styles_of(classes: Str) -> Map<Text, Text> {
  var styles = Map<Text, Text>()
  for rule in style_sheet.utf8_lossy().split('}') {
    (selectors, some(body)) = rule.cut_last('{') else continue
    names = selectors.replace(",", " ").words().list()
    if not classes.words().list().any(class => names.has(".{class}")) { continue }
    for declaration in body.split(';') {
      (property, some(value)) = declaration.cut(':') else continue
      styles[property.trim()] = value.trim()
    }
  }

  styles
}

fn hex_color_word(color: Str) -> Text? {
  [r, g, b] = try codec.from_hex(try color.strip_prefix("#")) else return none
  color_word(TestColor { r, g, b })
}

test "each swatch has the colors that its answer names" {
  tab = open_tab("/")
  tab.click("Describe a cat")
  words: List<Text> = ["black", "blue", "chocolate", "lilac", "orange", "cream", "white"]
  for i, answer in tab.texts(css("[aria-label=Color] label")) {
    if answer == "Not sure" { continue }
    swatch = css("[aria-label=Color] label:nth-child({i + 1}) i")
    styles = styles_of(tab.attribute(swatch, "class") else "")
    expect styles.get("background")
      == "linear-gradient(120deg, var(--fur) 50%, var(--patch, var(--fur)) 50%)"
    halves = ["--fur", "--patch"].filter_map(half => styles.get(half).map(hex_color_word))
    expect halves
      == words.filter(word => answer.lower_ascii().contains(word)).map(word => some(word))
  }
}

test "a coat is tried on a cat of the sex that was described" {
  tab = open_tab("/")
  tab.click("Describe a cat")
  choose(tab, "Color", "Orange")
  for (answer, letters) in [("Male", "OY"), ("Not sure", "OY"), ("Female", "OO")] {
    choose(tab, "Sex", answer)
    tab.click("Try on Orange classic tabby shorthair")
    expect shown_formula(tab) == "{letters} Bb Dd aa mcmc spsp ss ww Ll"
  }
}

test "trying on a coat changes nothing but the genes, and is one step to undo" {
  rest = "seed=42&pose=sleeping&eyes=blue&backdrop=rose&frame=ebony&name=Miso"
  tab = open_tab("/?genes=OY-Bb-Dd-Mcmc&{rest}")
  before = tab.address()
  tab.click("Describe a cat")
  tab.click("Try on Solid blue shorthair")
  expect tab.address() == "/?genes=oY-Bb-dd-aa-Mcmc-spsp-ss-ww-LL&{rest}"
  expect tab.texts(css(".worn h3")) == ["Solid blue shorthair"]
  tab.click("Undo")
  expect tab.address() == before and tab.is_disabled("Undo")
}

test "each impossible description is told its own reason" {
  tab = open_tab("/")
  tab.click("Describe a cat")
  for (question, answer, stripes, reason) in [
    ("Color", "Pure white", "In all the colored fur", "A pure white cat shows no pattern"),
    ("Color", "Cream", "Nowhere", "Orange and cream fur always shows a pattern"),
    ("Color", "Gray (blue)", "Only in orange patches", "needs a coat of two colors"),
    ("Pattern", "Spots", "Nowhere", "You chose a pattern, but said that it shows nowhere"),
  ] {
    choose(tab, question, answer)
    choose(tab, "Stripes show", stripes)
    expect tab.has_text(role(:alert), reason) and tab.count(css(".recipes li")) == 0
    tab.click("Clear answers")
  }
}

test "a male calico is explained, and nothing is offered" {
  tab = open_tab("/")
  tab.click("Describe a cat")
  choose(tab, "Color", "Black and orange")
  choose(tab, "Sex", "Male")
  expect tab.has_text(role(:alert), "two X chromosomes") and tab.count(css(".recipes li")) == 0
  choose(tab, "Sex", "Not sure")
  expect tab.texts(css(".needs code"))[..2] == ["XX", "Oo"]
}

test "a long list grows on request, and starts over with the next answer" {
  tab = open_tab("/")
  tab.click("Describe a cat")
  tab.click("Show more coats")
  expect tab.count(css(".recipes li")) == 12
  choose(tab, "Color", "Cream")
  choose(tab, "Pattern", "Spots")
  expect tab.count(css(".recipes li")) == 4
  tab.click("Show more coats")
  expect tab.texts(css(".recipes h3")) == [
    "Cream spotted tabby shorthair",
    "Cream spotted tabby and white shorthair",
    "White and cream spotted tabby shorthair",
    "Cream spotted tabby longhair",
    "Cream spotted tabby and white longhair",
    "White and cream spotted tabby longhair",
  ]
  expect not tab.is_visible("Show more coats")
}

test "answers outlast a look at the genes, until they're cleared" {
  tab = open_tab("/")
  tab.click("Describe a cat")
  choose(tab, "Color", "Pure white")
  tab.click("Genes")
  tab.click("Describe a cat")
  expect tab.texts(css(".recipes h3")) == ["Solid white shorthair", "Solid white longhair"]
  tab.click("Clear answers")
  expect tab.has_text(css(".matches h2"), "278 coats") and tab.is_disabled("Clear answers")
}
