import ./anatomy { Part }
import ./geometry { Point }
import ./helpers { dab, fill, marked }
import ./marking { Marking, Nib, Pin }
import ./pelt { grow }
import ./pose { Pose }

const mid_chest = Spot { part: :chest, along: 0.5, across: 0.5 }

fn on_chest(formula: Str, patches: [Patch]) -> Patch {
  skin_of(marked(formula, patches.map(patch => fill(:chest, patch)))).patch(mid_chest)
}

test "a later marking covers an earlier one, unless it's hidden" {
  expect on_chest("Oo Ss", []) == :white
  expect on_chest("Oo Ss", [:dark, :ginger]) == :ginger
  expect on_chest("Oo Ss", [:ginger, :dark]) == :dark
  expect on_chest("Oo Ss", [:dark, :white]) == :white
  expect on_chest("Oo ss", [:dark, :white]) == :dark
  expect on_chest("Oo ss", [:ginger, :white]) == :ginger
}

test "a coat of one color shows both colored markings in it, and W hides both" {
  patch = each(Patch.dark, Patch.ginger)
  expect ["oY Ss", "OY Ss", "Oo Ss Ww"].map(formula => on_chest(formula, [patch]))
    == [:dark, :ginger, :white]
}

test "a marking has the shade and the stripes of the fur that the genes would grow there" {
  (formula, patch, plain) = each(
    ("Oo Ss", Patch.ginger, "OO"),
    ("Oo dd mcmc Ss", Patch.ginger, "OO dd mcmc"),
    ("oo dd Ss", Patch.ginger, "dd"),
    ("Oo bb Aa SS", Patch.dark, "bb Aa"),
  )

  expect grow(marked(formula, [fill(:chest, patch)]), :chest, 12, :left)
    == grow(marked(plain, []), :chest, 12, :left)
}

// Where a marking's hairs are, in the pose that it was drawn in.
fn places(marking: Marking, seed: Seed = 7) -> List<Point> {
  shape = marking.drawn_in.shape(marking.part)
  grow(Cat { ..marked("Ss", [fill(marking.part, :dark), marking]), seed }, marking.part, 4, :left)
    .filter(hair => hair.patch == :white)
    .map(hair => shape.at(hair.spot.along, hair.spot.across))
}

test "a spot is roughly round, is as wide as the nose or a paw, and is the same for any seed" {
  (nib, width) = each((Nib.small, 38.0), (Nib.large, 100.0))
  (part, x, y) = each((Part.head, 400, 240), (Part.chest, 420, 560), (Part.haunch, 670, 760))
  spot = dab(part, :white, nib, x, y)
  offsets = places(spot).map(place => place.minus(Point(F64(x), F64(y))))
  for way in [Point(1, 0), Point(-1, 0), Point(0, 1), Point(0, -1)] {
    expect offsets.any(offset => offset.dot(way) > 0.35 * width)
  }

  expect offsets.all(offset => offset.length() < 0.6 * width)
  expect places(spot, seed: 4321) == places(spot)
}

test "a streak is straight where it's drawn, even across a bent part" {
  (from, to) = (Pin { x: 420, y: 420 }, Pin { x: 760, y: 420 })
  streak =
    places(Marking { part: :flank, patch: :white, nib: :small, drawn_in: :sleeping, from, to })
  expect streak.all(place => 397.0 < place.x < 783.0 and 397.0 < place.y < 443.0)
  for x in 420..=760 by 20 {
    expect streak.any(place => place.distance(Point(F64(x), 420)) < 6.0)
  }
}

test "a marking changes no hair of another part" (cat: Cat, marking: Marking, pose: Pose) {
  painted = pose.dress(Cat { ..cat, markings: [marking] }, 40, :left)
  for i, layer in pose.dress(Cat { ..cat, markings: [] }, 40, :left) {
    expect layer.part == marking.part or painted[i] == layer
  }
}
