import random
import test_tabs { BrowserTab, css, open_tab }
import ./helpers { choose, keep, shown_formula, shown_title }

with test_tabs

test "each switch moves its own gene, and the description follows" {
  tab = open_tab("/")
  expect shown_formula(tab) == "Oo Bb Dd aa Mcmc spsp Ss ww Ll"
  for position in [
    "oo no orange", "bb chocolate", "dd dilute", "Aa tabby", "mcmc swirls", "SS lots", "ll long",
  ] {
    tab.click(position)
    expect tab.is_checked(position)
  }

  expect shown_formula(tab) == "oo bb dd Aa mcmc spsp SS ww ll"
  expect shown_title(tab) == "White and lilac classic tabby longhair"
}

test "a calico who becomes a male is orange, which hides two genes" {
  tab = open_tab("/")
  expect tab.texts(css(".hiding strong")) == [
    "No gene is completely hidden.",
    "Tabby (aa) hides the pattern in the dark patches.",
    "Carries chocolate (b), dilute color (d), swirls (mc) and long hair (l).",
  ]
  tab.click("XY male")
  expect shown_title(tab) == "Orange mackerel tabby and white shorthair"
  expect tab.texts(css("[aria-label=Orange] b")) == ["OY", "oY"] and tab.is_checked("OY orange")
  expect tab.texts(css(".masked strong")) == ["Black", "Tabby"]
  expect tab.texts(css(".hider")) == ["Hidden by Orange (OY)", "Hidden by Orange (OY)"]
  expect tab.texts(css(".hiding strong"))[0] == "Orange (OY) hides Black (Bb) and Tabby (aa)."
}

test "a hidden switch still moves, and shows once it's uncovered" {
  tab = open_tab("/")
  tab.click("Ww white")
  tab.click("dd dilute")
  expect shown_title(tab) == "Solid white shorthair" and tab.count(css(".masked")) == 7
  tab.click("ww colored")
  expect shown_title(tab) == "Dilute calico shorthair"
}

test "each position says what it does" {
  tab = open_tab("/")
  expect tab.texts(css(".positions label")) == [
    "XX female", "XY male", "OO orange", "Oo patchwork", "oo no orange", "BB black", "Bb black",
    "bb chocolate", "DD full color", "Dd full color", "dd dilute", "AA tabby", "Aa tabby",
    "aa solid", "McMc narrow", "Mcmc narrow", "mcmc swirls", "SpSp spots", "Spsp spots",
    "spsp unbroken", "SS lots", "Ss some", "ss none", "WW white", "Ww white", "ww colored",
    "LL short", "Ll short", "ll long",
  ]
}

test "each gene that hides others is given its own reason, and nothing else is said" {
  set_time_limit(120s)
  for (genes, finding, reason) in [
    ("Oo-WW", "All white (WW) hides Orange (Oo), Black (BB),", "No pigment cells reach the fur"),
    ("OO", "Orange (OO) hides Black (BB) and Tabby (aa).", "Orange takes the place of"),
    ("aa", "Tabby (aa) hides Stripe shape (McMc) and Spots (spsp).", "dark from root to tip"),
    ("AA-SpSp", "Spots (SpSp) hides Stripe shape (McMc).", "The stripes break up into spots"),
  ] {
    notes = open_tab("/?genes={genes}").texts(css(".hiding p"))
    expect notes.size == 1 and notes[0].starts_with(finding) and notes[0].contains(reason)
  }
}

test "a switch changes nothing but the genes" {
  rest = "seed=42&pose=sleeping&eyes=blue&backdrop=rose&frame=ebony&name=Miso"
  tab = open_tab("/?genes=OO&{rest}")
  tab.click("XY male")
  tab.click("Spsp spots")
  expect tab.address() == "/?genes=OY-BB-DD-aa-McMc-Spsp-ss-ww-LL&{rest}"
}

test "a white cat is told that it carries color, and a spotted one that it carries stripes" {
  for (genes, note) in [
    ("Ww", "Carries colored fur (w)."),
    ("AA-Spsp", "Carries unbroken stripes (sp)."),
  ] {
    expect open_tab("/?genes={genes}").texts(css(".hiding strong")).has(note)
  }
}

test "a calico who's tried as a male comes back as a calico, though other switches moved" {
  tab = open_tab("/")
  for position in ["XY male", "dd dilute", "XX female"] { tab.click(position) }
  expect tab.is_checked("Oo patchwork") and shown_title(tab) == "Dilute calico shorthair"
}

test "a female has the Orange that she began with, whatever else is pressed" {
  set_time_limit(120s)
  orange = each("OO", "Oo", "oo")
  var rng = random.new(each(1, 2))
  tab = open_tab("/?genes={orange}")
  buttons = [
    "XY male", "XX female", "XY male", "XX female", "Undo", "Undo", "Redo", "Shuffle", "Sleeping",
    "dd dilute", "Ww white", "ww colored",
  ]

  for _ in 0..40 {
    button = buttons[rng.below(buttons.size)]
    if tab.is_enabled(button) { tab.click(button) }
    if tab.is_checked("XX female") { expect shown_formula(tab).starts_with(orange) }
  }
}

test "once he's no longer that calico, an orange male becomes an orange female" {
  set_time_limit(120s)
  tab = open_tab("/")
  tab.click("XY male")
  match each("Orange", "Try on", "Try on his own coat", "keep", "Back", "reload") {
    "Orange" => for position in ["oY no orange", "OY orange"] { tab.click(position) }
    "Try on" => try_on(tab, "Orange classic tabby and white shorthair")
    "Try on his own coat" => try_on(tab, "Orange mackerel tabby and white shorthair")
    "keep" => keep(tab, "with dd")
    "Back" => {
      keep(tab, "with dd")
      tab.back()
    }
    else => tab.reload()
  }

  tab.click("Genes")
  expect tab.is_checked("OY orange")
  tab.click("XX female")
  expect tab.is_checked("OO orange")
}

test "undoing a move of Orange brings back the calico that it forgot" {
  tab = open_tab("/")
  for button in ["XY male", "oY no orange", "Undo", "XX female"] { tab.click(button) }
  expect tab.is_checked("Oo patchwork")
}

fn try_on(tab: BrowserTab, title: Str) {
  tab.click("Describe a cat")
  choose(tab, "Color", "Orange")
  choose(tab, "White patches", "Less than half")
  tab.click("Try on {title}")
}
