import random
import test_tabs { BrowserTab, css, open_blank_tab, open_tab, wait }
import ./helpers {
  address_of, choose, copied_address, fill, first_calico, is_turned, keep, marked, shown_formula,
  shown_title,
}

with test_tabs

test "a cat outlasts a reload, and its link opens in a friend's browser" {
  tab = open_tab("/")
  tab.click("XY male")
  tab.type("Seed", "42")
  tab.click("Sleeping")
  tab.click("Frame it")
  tab.type("Name", "Tom & Jérôme #1")
  choose(tab, "Eyes", "Copper")
  choose(tab, "Backdrop", "Rose")
  choose(tab, "Frame", "Silver")
  link = copied_address(tab)
  tab.reload()
  for opened in [tab, open_tab(link, browser: "friend")] {
    expect shown_formula(opened) == "OY Bb Dd aa Mcmc spsp Ss ww Ll"
      and opened.value("Seed") == "42"
    expect opened.attribute("Sleeping", "aria-pressed") == "true"
    opened.click("Frame it")
    expect opened.value("Name") == "Tom & Jérôme #1"
    expect opened.is_checked("Copper") and opened.is_checked("Rose") and opened.is_checked("Silver")
  }
}

test "a damaged link keeps what it can" {
  tab = open_tab("/?genes=OY-Oo&seed=10000&pose=sleeping&eyes=red&name={"x".repeat(99)}")
  expect tab.name_of(css("#portrait")) == "Calico shorthair, sleeping" and tab.value("Seed") == "7"
  expect tab.texts(css(".nameplate")) == ["x".repeat(50)]
}

fn notices(tab: BrowserTab) -> List<Text> { tab.texts(css(".notice p")) }

test "a damaged link's notice names the parts that were filled in" {
  tab = open_tab("/?genes=oY-bb-dd-A&seed=12x&pose=sleeping&eyes=green&backdrop=teal&frame=gilt")
  expect tab.name_of(css("#portrait")) == "Calico shorthair, sleeping" and tab.value("Seed") == "7"
  expect notices(tab)
    == ["This link was incomplete or damaged, so the page filled in the genes and the seed."]
  tab.visit("/?genes=oY-bb")
  expect shown_title(tab) == "Solid chocolate shorthair"
  expect notices(tab) == [
    "This link was incomplete or damaged, so the page filled in the genes, the seed, the pose, the eyes, the backdrop and the frame.",
  ]
}

// No part of this is as it is in the first portrait, or in a plain black cat.
const whole_link: List<(Text, Text)> = [
  ("genes", "OY-bb-Dd-Aa-mcmc-Spsp-Ss-Ww-ll"),
  ("seed", "4321"),
  ("pose", "sleeping"),
  ("eyes", "blue"),
  ("backdrop", "rose"),
  ("frame", "ebony"),
]

fn parts_named(tab: BrowserTab) -> List<Text> {
  words = notices(tab).join("")
  whole_link.map(part => part.0).filter(field => words.contains("the {field}"))
}

test "whichever part of a link is lost or garbled, the notice names that part alone" {
  set_time_limit(120s)
  (field, value) = each(whole_link)
  rest = whole_link.filter(part => part.0 != field).map(part => "{part.0}={part.1}").join("&")
  for damage in ["", "&{field}=", "&{field}={value}x"] {
    expect parts_named(open_tab("/?{rest}{damage}")) == [field]
  }
}

test "wherever a link is cut before its name, the notice names each part that didn't arrive" {
  set_time_limit(300s)
  query = whole_link.map(part => "{part.0}={part.1}").join("&")
  tab = open_blank_tab()
  for size in "genes".size..=query.size {
    tab.visit("/?{query[..size]}")

    // The first digits of a seed are a seed too.
    lost = whole_link.filter(((field, value)) => {
      not query[..size].contains("{field}={if field == "seed" { value[..1] } else { value[..] }}")
    })

    expect parts_named(tab) == lost.map(part => part.0)
  }
}

test "an address that the page made, or that's about no cat, gets no notice" {
  set_time_limit(120s)
  tab = open_tab("/?genes=oY-bb&name=Miso%20%26%20Co")
  link = copied_address(tab)
  for address in ["/", "/?from=mail", "/?name=Miso", link, "{link}&from=mail"] {
    tab.visit(address)
    expect notices(tab) == []
  }

  expect on_show(tab) == ("Solid chocolate shorthair", "7", "Miso & Co")
}

test "the notice stays until it's dismissed or the cat is changed, and Undo doesn't bring it back" {
  set_time_limit(120s)
  tab = open_tab("/?genes=oY-bb")
  tab.click("Sleeping")
  tab.set_frame_rate(1)
  wait(30s)
  expect notices(tab).size == 1
  tab.click(each("Dismiss", "dd dilute", "XX female", "Shuffle"))
  expect notices(tab) == []
  tab.click("Undo")
  expect notices(tab) == []
}

test "a link that has lost some of its markings says so, and a whole one keeps them" {
  set_time_limit(120s)
  link = address_of(marked("Oo Ss", [fill(:tail, :white), fill(:chest, :dark)]))
  tab = open_tab(link)
  tab.click("Copy link")
  expect notices(tab) == [] and tab.address() == link and (tab.copied() else "").ends_with(link)
  tab.visit(link[..link.size - 20])
  expect notices(tab) == ["This link was incomplete or damaged, so the page left out the markings."]
  expect tab.address() == address_of(marked("Oo Ss", []))
  tab.visit(link.cut_text("&frame").0)
  expect notices(tab) == [
    "This link was incomplete or damaged, so the page filled in the frame, and left out the markings.",
  ]
}

test "two tabs keep their own cats" {
  (first, second) = (open_tab("/"), open_tab("/"))
  first.click("dd dilute")
  second.click("ss none")
  first.reload()
  expect shown_title(first) == "Dilute calico shorthair"
  expect shown_title(second) == "Tortoiseshell shorthair"
}

test "a relative's link keeps the whole of its name" {
  set_time_limit(120s)
  tab = open_tab("/?name=Mr.%20Bigglesworth")
  tab.click("Siblings")
  tab.click(css(".relative", showing: "with Spsp"))
  tab.visit(copied_address(tab))
  expect tab.texts(css(".nameplate")) == ["Mr. Bigglesworth's twin with Spsp"]
}

// Each link makes the relative one's own cat, so the next relative's name is longer still.
test "a copied link opens the cat and the name that were on show, however long the name grows" {
  set_time_limit(300s)
  tab = open_tab("/?genes=WW")
  tab.click("Frame it")
  tab.type("Name", each("Miso", "é".repeat(30), "三毛 ".repeat(10)))
  for _ in 0..4 {
    tab.click("Siblings")
    tab.click(css(".twins > :last-child"))
    sent = (tab.texts(css(".nameplate")), shown_formula(tab))
    tab.visit(copied_address(tab))
    expect (tab.texts(css(".nameplate")), shown_formula(tab)) == sent
  }
}

// The coat, the seed and the nameplate.
fn on_show(tab: BrowserTab) -> (Text, Text, Text) {
  (shown_title(tab), tab.value("Seed"), tab.texts(css(".nameplate")).join(""))
}

test "a kept relative has its own name, and Undo and Redo give each cat the name it last had" {
  set_time_limit(120s)
  tab = open_tab("/?genes=Oo-Ss&seed=7&name=Miso")
  keep(tab, "Father")
  tab.click("Frame it")
  (title, seed, plate) = on_show(tab)
  expect plate == "Miso's father" and tab.value("Name") == plate and shown_formula(tab).has('Y')
  tab.click("Undo")
  expect on_show(tab) == ("Calico shorthair", "7", "Miso") and tab.value("Name") == "Miso"
  tab.click("Redo")
  expect on_show(tab) == (title, seed, "Miso's father")

  tab.click("Shuffle")
  tab.type("Name", "Tom")
  tab.click("Undo")
  expect on_show(tab) == (title, seed, "Tom")
  tab.click("Undo")
  expect on_show(tab) == ("Calico shorthair", "7", "Miso")
  tab.click("Redo")
  expect on_show(tab) == (title, seed, "Tom")
}

test "Back brings back the first cat even after a reload, and Forward the relative" {
  set_time_limit(120s)
  (her_name, fathers_name) = each(("Miso", "Miso's father"), ("", ""))
  tab = open_tab("/?genes=Oo-Ss&seed=7&name={her_name}")
  keep(tab, "Father")
  father = on_show(tab)
  tab.reload()
  expect on_show(tab) == father and father.2 == fathers_name
  tab.back()
  expect on_show(tab) == ("Calico shorthair", "7", her_name)
  tab.forward()
  expect on_show(tab) == father
}

test "Undo and Redo go on working after Back and Forward, and only a keep adds a Back step" {
  set_time_limit(120s)
  tab = open_tab("/?name=Tofu")
  tab.visit("/?genes=WW&name=Miso")
  tab.click("Sleeping")
  keep(tab, "Father")
  tab.click("Frame it")
  tab.click("Sitting")
  father = tab.address()
  tab.back()
  tab.type("Name", "Mimi")
  tab.forward()
  expect tab.address() == father and tab.value("Name") == "Miso's father"
  for _ in 0..3 { tab.click("Undo") }
  expect tab.name_of(css("#portrait")) == "Solid white shorthair, sitting"
  expect tab.value("Name") == "Mimi" and tab.is_disabled("Undo")
  for _ in 0..3 { tab.click("Redo") }
  expect tab.address() == father
  tab.back()
  expect on_show(tab) == ("Solid white shorthair", "7", "Mimi")
  tab.back()
  expect on_show(tab) == ("Calico shorthair", "7", "Tofu")
}

test "Back ends a look at a relative, and goes through each cat that was kept" {
  set_time_limit(120s)
  tab = open_tab("/?genes=WW&name=Miso")
  keep(tab, "Father")
  keep(tab, "Father")
  tab.click("Frame it")
  expect tab.value("Name") == "Miso's father's father"
  tab.click("Siblings")
  for plate in ["Miso's father", "Miso"] {
    tab.click(css(".kittens > :first-child"))
    tab.back()
    expect tab.texts(css(".nameplate")) == [plate] and not tab.is_visible("Keep this one")
  }
}

type Move = keep | turn | rename | undo | redo | back | forward | reload

// None of the moves changes a seed, so the first cat is the one with seed 7.
fn is_first_cat(tab: BrowserTab) -> Bool { tab.value("Seed") == "7" }

test "whatever is done after keeping a relative, Back finds my cat as I left her" {
  set_time_limit(300s)

  // Each run takes seconds in Chromium, so there are a few long ones.
  var rng = random.new(each(1..=5))
  moves = List.filled_by(24, _ => Move.all[rng.below(Move.all.size)])
  tab = open_tab("/?genes=WW&seed=7&name=Miso")
  var her_name: Text = "Miso", her_address = tab.address()

  // Forward can be pressed at least this many times.
  var ahead = 0
  keep(tab, "Father")
  for i, move in moves {
    match move {
      :keep => keep(tab, "Father")
      :turn => tab.click(css("[aria-label=Pose] [aria-pressed=false]"))
      :rename => {
        tab.click("Frame it")
        tab.type("Name", "Cat {i}")
        if is_first_cat(tab) { her_name = "Cat {i}" }
      }
      :undo => if tab.is_enabled("Undo") { tab.click("Undo") }
      :redo => if tab.is_enabled("Redo") { tab.click("Redo") }
      :back => if not is_first_cat(tab) {
        tab.back()
        ahead += 1
      }
      :forward => if ahead > 0 {
        tab.forward()
        ahead -= 1
      }
      :reload => tab.reload()
    }

    if move is :keep | :redo { ahead = 0 }
    expect is_first_cat(tab) == (on_show(tab).2 == her_name)
    if is_first_cat(tab) and move == :back { expect tab.address() == her_address }
    if is_first_cat(tab) { her_address = tab.address() }
  }

  tab.reload()
  for _ in 0..=moves.count(move => move == :keep) {
    if not is_first_cat(tab) { tab.back() }
  }

  expect is_first_cat(tab) and on_show(tab).2 == her_name and tab.address() == her_address
}

test "a link from before cats could turn opens unturned, with no notice" {
  tab = open_tab(
    "/?genes=oo-BB-DD-aa-McMc-spsp-ss-ww-LL&seed=7&pose=sleeping&eyes=green&backdrop=teal&frame=gilt&name="
  )
  expect tab.attribute("Turn around", "aria-pressed") == "false" and notices(tab) == []
}

test "Back and Forward bring each cat back facing the way that it was left" {
  set_time_limit(120s)
  tab = open_tab("/?genes=WW&name=Miso")
  tab.click("Turn around")
  keep(tab, "Father")
  tab.click("Frame it")
  tab.click("Turn around")
  tab.back()
  expect is_turned(tab) and tab.value("Name") == "Miso"
  tab.forward()
  expect not is_turned(tab) and tab.value("Name") == "Miso's father"
}

const dilute_calico = "Oo Bb dd aa Mcmc spsp Ss ww Ll"

test "Forward tells a kept cat from an identical one, so Undo and Redo give her neighbors" {
  set_time_limit(120s)
  tab = open_tab("/")
  for relation in ["with dd", "with Dd", "Mother"] { keep(tab, relation) }
  mother = tab.address()
  tab.click("Markings")
  tab.click(css("#portrait"))
  expect tab.count(css(".markings li")) == 1
  tab.back()
  tab.back()
  tab.forward()
  expect shown_formula(tab) == first_calico and tab.is_enabled("Undo") and tab.is_enabled("Redo")
  if each("Undo", "Redo") == "Undo" {
    tab.click("Undo")
    expect shown_formula(tab) == dilute_calico
    return
  }

  tab.click("Redo")
  expect tab.address() == mother
  tab.reload()
  expect tab.address() == mother
  for formula in [first_calico, dilute_calico, first_calico] {
    tab.back()
    expect shown_formula(tab) == formula
  }
}

test "Back tells my first cat from a twin who's been made the same, so Undo stays in the studio" {
  set_time_limit(120s)
  tab = open_tab("/?name=Elsewhere")
  tab.visit("/")
  keep(tab, "with dd")
  tab.click("Genes")
  tab.click("Dd full color")
  tab.back()
  expect tab.is_disabled("Undo")
  tab.forward()
  expect shown_formula(tab) == first_calico
  tab.click("Undo")
  expect shown_formula(tab) == dilute_calico
  tab.click("Undo")
  expect on_show(tab) == ("Calico shorthair", "7", "") and tab.is_disabled("Undo")
  tab.back()
  expect on_show(tab).2 == "Elsewhere"
}

// This cat's mother has the same genes and seed, so only their names differ.
test "Redo gives a kept cat her own step for Back, even if she has the first cat's address" {
  set_time_limit(120s)
  tab = open_tab("/?name=Elsewhere")
  tab.visit("/?genes=oo-Bb-DD-AA-mcmc-spsp-SS-ww-Ll&seed=9135&name=Miso")
  first = tab.address()
  keep(tab, "Mother")
  tab.click("Frame it")
  tab.type("Name", "Miso")
  for button in ["Undo", "Redo", "Undo"] {
    expect tab.address() == first
    tab.click(button)
  }

  expect tab.address() == first and tab.is_disabled("Undo")
}

// A plain model of the Undo steps and the browser's history. It tells steps and cats apart by
// number, and never by their looks.
data Step { number: Int, cat: Int, is_long: Bool }

data Trail { steps: List<Step>, at: Int = 0, places: List<Step>, here: Int = 0 }

type Press = keep | switch | undo | redo | back | forward | reload

fn Trail.allows(self, press: Press) -> Bool {
  match press {
    :undo => @at > 0
    :redo => @at < @steps.size - 1
    :back => @here > 0
    :forward => @here < @places.size - 1
    else => true
  }
}

// `number` is one that no step or cat has yet.
fn Trail.follow(edit self, press: Press, number: Int) {
  left = copy @steps[@at]
  match press {
    :keep | :switch => {
      cat = if press == :keep { number } else { left.cat }
      @steps = @steps[..=@at] + [Step { number, cat, is_long: not left.is_long }]
      @at += 1
    }
    :undo => @at -= 1
    :redo => @at += 1
    :back | :forward => {
      @here += if press == :back { -1 } else { 1 }
      if not @steps.has(@places[@here]) { @steps = [@places[@here]] }
      @at = @steps.find(@places[@here]) else panic("it's there now")
    }
    :reload => {
      @steps = [left]
      @at = 0
    }
  }

  reached = copy @steps[@at]
  if reached.cat != left.cat and press == :undo { @here -= 1 }
  if reached.cat != left.cat and press is :keep | :redo {
    @places = @places[..=@here] + [reached]
    @here += 1
  }

  @places[@here] = reached
}

fn white_cat(is_long: Bool) -> Text {
  address_of(marked(if is_long { "WW ll" } else { "WW Ll" }, []))
}

// There are only two looks here, so most cats and steps have a double.
test "Back and Forward reach the very cat that was left there, with her own steps, among doubles" {
  set_time_limit(300s)
  var rng = random.new(each(1..=4))
  first = Step { number: 0, cat: 0, is_long: false }
  var trail = Trail { steps: [first], places: [first] }
  tab = open_tab("/?name=Elsewhere")
  tab.visit(white_cat(false))

  // Nothing scrolls in this window. Otherwise Back restores a scroll, and moves the next button.
  tab.resize(1280, 1000)
  for number in 1..=60 {
    presses = Press.all.filter(press => trail.allows(press) and (press != :reload or number > 45))
    press = presses[rng.below(presses.size)]
    is_long = trail.steps[trail.at].is_long
    match press {
      :keep => keep(tab, if is_long { "with Ll" } else { "with ll" })
      :switch => {
        tab.click("Genes")
        tab.click(if is_long { "Ll short" } else { "ll long" })
      }
      :undo => tab.click("Undo")
      :redo => tab.click("Redo")
      :back => tab.back()
      :forward => tab.forward()
      :reload => tab.reload()
    }

    trail.follow(press, number)
    reached = trail.steps[trail.at]
    expect tab.address() == white_cat(reached.is_long)
    expect shown_title(tab).ends_with("longhair") == reached.is_long
    expect tab.is_enabled("Undo") == trail.allows(:undo)
    expect tab.is_enabled("Redo") == trail.allows(:redo)
  }

  // No cat has been written over, and the page before the studio is where it was.
  tab.reload()
  for _ in trail.here + 1..trail.places.size { tab.forward() }
  for place in reverse trail.places {
    expect tab.address() == white_cat(place.is_long)
    tab.back()
  }

  expect on_show(tab).2 == "Elsewhere"
}
