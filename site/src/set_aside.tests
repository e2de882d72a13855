// What the page shows and says when a marking doesn't suit its cat's description.
import test_tabs { css }
import ./anatomy { Part }
import ./geometry { Point }
import ./helpers { address_of, chest, fill, let_fur_grow, marked, picture, point_to, tail_tip }
import ./painting_helpers {
  back, excuses, fur_at, let_warning_go, listing, open_to_paint, put, switch_to, warnings,
}
import ./pose { Pose }

with test_tabs

const haunch = Point(690, 760)

test "I'm told at once when a new marking doesn't show, and the list says why" {
  set_time_limit(300s)
  front = [Part.head, Part.chest, Part.left_leg, Part.right_leg].map(part => fill(part, :white))
  rest = Part.all.filter(part => part != :flank).map(part => fill(part, :dark))
  (cat, shade, why) = each(
    (marked("oY Ss", front), "White", "Set aside, since so much white needs White patches (SS)."),
    (
      marked("oY SS", [fill(:tail, :dark)]),
      "Black",
      "Set aside, since so much color needs White patches (Ss).",
    ),
    (marked("oY Ss", rest), "Black", "Set aside, since it would cover the last white in sight."),
    (marked("WW", []), "White", "Hidden by All white (WW)."),
  )

  tab = open_to_paint(address_of(cat))
  expect excuses(tab) == []
  put(tab, shade, "Whole part", back)
  expect excuses(tab) == [why] and listing(tab)[cat.markings.size].ends_with(why)
  expect tab.has_text(css(".toast"), "That marking is kept, but it doesn't show. {why}")
}

test "a marking that's set aside isn't in the fur or its note, and returns with the genes it needs" {
  set_time_limit(300s)
  five = [Part.head, Part.chest, Part.left_leg, Part.right_leg, Part.flank]
  tab = open_to_paint(address_of(marked("oY Ss", five.map(part => fill(part, :white)))))
  for (pose, point) in [(Pose.sleeping, Point(560, 380)), (Pose.sitting, Point(660, 560))] {
    tab.click(pose.label)
    let_fur_grow(tab)
    point_to(tab, point)
    expect fur_at(tab, point) == "black"
    expect tab.texts(css(".loupe")) == ["Back and side: black pigment, from BB and DD"]
  }

  switch_to(tab, "SS lots")
  point_to(tab, Point(660, 560))
  expect excuses(tab) == []
  expect tab.texts(css(".loupe")) == ["Back and side: white, a marking painted by hand"]
}

test "a spot that's one too many is set aside itself, and takes no black off the back" {
  set_time_limit(300s)
  tab = open_to_paint(
    "/?marked=yes&genes=oo-BB-DD-aa-McMc-spsp-SS-ww-LL&seed=7&pose=sitting&eyes=green&backdrop=teal&frame=gilt&name=&markings=7220680740680740-6220610560610560-7010680740680740-6010610560610560-7010700680700680-7010720790720790-7010640800640800_8dc8e22c"
  )
  for point in [Point(420, 560), Point(470, 860)] { put(tab, "Black", "Large", point) }
  expect listing(tab).size == 9 and excuses(tab) == []
  nine = picture(tab)
  put(tab, "Black", "Large", Point(860, 520))
  why = "Set aside, since so much color needs White patches (Ss)."
  expect tab.has_text(css(".toast"), "That marking is kept, but it doesn't show. {why}")
  for _ in 0..2 {
    expect listing(tab)[9] == "Tail Black Large spot {why}" and excuses(tab).size == 1
    expect picture(tab) == nine
    tab.reload()
    tab.click("Markings")
  }

  switch_to(tab, "Ss some")
  expect listing(tab).size == 10 and excuses(tab) == []
}

test "a new marking brings back an older one, if they all suit the description together" {
  set_time_limit(120s)
  parts: List<Part> = [
    :head, :left_ear, :right_ear, :chest, :left_leg, :right_leg, :hind_paw, :flank, :haunch, :tail,
  ]
  tab = open_to_paint(address_of(marked("oY Ss", parts.map(part => fill(part, :dark)))))
  expect excuses(tab).size == 1 and listing(tab)[7].contains("Set aside")
  put(tab, "White", "Large", chest)
  expect listing(tab).size == 11 and excuses(tab) == [] and tab.count(css(".toast")) == 0
}

test "removing a marking can bring back a later one, and Undo sets it aside again with no warning" {
  set_time_limit(120s)
  tab = open_to_paint(address_of(marked("SS", [])))
  for point in [haunch, back] { put(tab, "Black", "Whole part", point) }
  both: List<Text> = [
    "Haunch Black Whole part",
    "Back and side Black Whole part Set aside, since so much color needs White patches (Ss).",
  ]
  expect listing(tab) == both
  let_warning_go(tab)
  tab.click("Remove marking 1, Haunch")
  expect listing(tab) == ["Back and side Black Whole part"]
  tab.click("Undo")
  expect listing(tab) == both and warnings(tab) == []
}

test "removing a marking can set a later one aside, and Undo shows them all again" {
  set_time_limit(120s)
  tab = open_to_paint(address_of(marked("Ss", [])))
  put(tab, "White", "Large", tail_tip)
  (right_paw, left_paw) = (Point(365, 850), Point(475, 850))
  (hind_paw, face) = (Point(600, 880), Point(410, 300))
  for point in [right_paw, left_paw, hind_paw, face, back, haunch, chest] {
    put(tab, "Black", "Whole part", point)
  }

  parts = ["Right foreleg", "Left foreleg", "Hind paw", "Face", "Back and side", "Haunch", "Chest"]
  fills = parts.map(part => "{part} Black Whole part")
  eight = listing(tab)
  expect eight[0] == "Tail White Large spot" and eight[1..] == fills
  tab.click("Remove marking 1, Tail")
  expect listing(tab)
    == fills[..6] + ["{fills[6]} Set aside, since it would cover the last white in sight."]
  tab.click("Undo")
  expect listing(tab) == eight
}
