// What the page makes of a damaged link, and the notice that it gives.
import test_tabs { BrowserTab, css, open_blank_tab, open_tab, wait }
import ./helpers {
  address_of, copied_address, fill, first_calico, is_turned, marked, notices, on_show,
  shown_formula, shown_title,
}

with test_tabs

// No part of this is as it is in the first portrait, or in a plain black cat.
const whole_link: List<(Text, Text)> = [
  ("genes", "OY-bb-Dd-Aa-mcmc-Spsp-Ss-Ww-ll"),
  ("seed", "4321"),
  ("pose", "sleeping"),
  ("eyes", "blue"),
  ("backdrop", "rose"),
  ("frame", "ebony"),
]

fn parts_named(tab: BrowserTab) -> List<Text> {
  words = notices(tab).join("")
  whole_link.map(part => part.0).filter(field => words.contains("the {field}"))
}

test "a damaged link keeps what it can" {
  tab = open_tab("/?genes=OY-Oo&seed=10000&pose=sleeping&eyes=red&name={"x".repeat(99)}")
  expect tab.name_of(css("#portrait")) == "Calico shorthair, sleeping" and tab.value("Seed") == "7"
  expect tab.texts(css(".nameplate")) == ["x".repeat(50)]
}

test "a damaged link's notice names the parts that were filled in" {
  tab = open_tab("/?genes=oY-bb-dd-A&seed=12x&pose=sleeping&eyes=green&backdrop=teal&frame=gilt")
  expect tab.name_of(css("#portrait")) == "Calico shorthair, sleeping" and tab.value("Seed") == "7"
  expect notices(tab)
    == ["This link was incomplete or damaged, so the page filled in the genes and the seed."]
  tab.visit("/?genes=oY-bb")
  expect shown_title(tab) == "Solid chocolate shorthair"
  expect notices(tab) == [
    "This link was incomplete or damaged, so the page filled in the genes, the seed, the pose, the eyes, the backdrop and the frame.",
  ]
}

test "whichever part of a link is lost or garbled, the notice names that part alone" {
  set_time_limit(120s)
  (field, value) = each(whole_link)
  rest = whole_link.filter(part => part.0 != field).map(part => "{part.0}={part.1}").join("&")
  for damage in ["", "&{field}=", "&{field}={value}x"] {
    expect parts_named(open_tab("/?{rest}{damage}")) == [field]
  }
}

test "wherever a link is cut before its name, the notice names each part that didn't arrive" {
  set_time_limit(300s)
  query = whole_link.map(part => "{part.0}={part.1}").join("&")
  tab = open_blank_tab()
  for size in "genes".size..=query.size {
    tab.visit("/?{query[..size]}")

    // The first digits of a seed are a seed too.
    lost = whole_link.filter(((field, value)) => {
      not query[..size].contains("{field}={if field == "seed" { value[..1] } else { value[..] }}")
    })

    expect parts_named(tab) == lost.map(part => part.0)
  }
}

test "a link that has lost some of its markings says so, and a whole one keeps them" {
  set_time_limit(120s)
  link = address_of(marked("Oo Ss", [fill(:tail, :white), fill(:chest, :dark)]))
  tab = open_tab(link)
  tab.click("Copy link")
  expect notices(tab) == [] and tab.address() == link and (tab.copied() else "").ends_with(link)
  tab.visit(link[..link.size - 20])
  expect notices(tab) == ["This link was incomplete or damaged, so the page left out the markings."]
  expect tab.address() == address_of(marked("Oo Ss", []))
  tab.visit(link.cut_text("&frame").0)
  expect notices(tab) == [
    "This link was incomplete or damaged, so the page filled in the frame, and left out the markings.",
  ]
}

test "an address that the page made, or that's about no cat, gets no notice" {
  set_time_limit(120s)
  tab = open_tab("/?genes=oY-bb&name=Miso%20%26%20Co")
  link = copied_address(tab)
  for address in ["/", "/?from=mail", "/?name=Miso", link, "{link}&from=mail"] {
    tab.visit(address)
    expect notices(tab) == []
  }

  expect on_show(tab) == ("Solid chocolate shorthair", "7", "Miso & Co")
}

test "a link from before cats could turn opens unturned, with no notice" {
  tab = open_tab(
    "/?genes=oo-BB-DD-aa-McMc-spsp-ss-ww-LL&seed=7&pose=sleeping&eyes=green&backdrop=teal&frame=gilt&name="
  )
  expect tab.attribute("Turn around", "aria-pressed") == "false" and notices(tab) == []
}

test "the notice stays until it's dismissed or the cat is changed, and Undo doesn't bring it back" {
  set_time_limit(120s)
  tab = open_tab("/?genes=oY-bb")
  tab.click("Sleeping")
  tab.set_frame_rate(1)
  wait(30s)
  expect notices(tab).size == 1
  tab.click(each("Dismiss", "dd dilute", "XX female", "Shuffle"))
  expect notices(tab) == []
  tab.click("Undo")
  expect notices(tab) == []
}

test "a gene that's named twice has its later setting, and a notice until the page is reloaded" {
  tab = open_tab(
    "/?genes=oo-BB-DD-aa-McMc-spsp-ss-ww-LL-dd&seed=7&pose=sitting&eyes=green&backdrop=teal&frame=gilt&name="
  )
  blue = ("Solid blue shorthair", "oo BB dd aa McMc spsp ss ww LL")
  expect (shown_title(tab), shown_formula(tab)) == blue
  expect notices(tab) == ["This link was incomplete or damaged, so the page filled in the genes."]
  tab.reload()
  expect (shown_title(tab), shown_formula(tab)) == blue and notices(tab) == []
}

test "a link with several kinds of damage gets one notice, and is rewritten in full" {
  tab = open_tab(
    "/?genes=oY-Ss&seed=12&pose=sleeping&eyes=purple&backdrop=rose&frame=gilt&direction=up&marked=yes&name=Tom"
  )
  expect notices(tab) == [
    "This link was incomplete or damaged, so the page filled in the genes, the eyes and the direction, and left out the markings.",
  ]
  expect tab.address()
    == "/?genes=oY-BB-DD-aa-McMc-spsp-Ss-ww-LL&seed=12&pose=sleeping&eyes=green&backdrop=rose&frame=gilt&name=Tom"
}

test "a link with only a direction turns the first calico, and the notice names all the rest" {
  tab = open_tab("/?direction=right")
  expect shown_formula(tab) == first_calico and tab.value("Seed") == "7" and is_turned(tab)
  expect notices(tab) == [
    "This link was incomplete or damaged, so the page filled in the genes, the seed, the pose, the eyes, the backdrop and the frame.",
  ]
}
