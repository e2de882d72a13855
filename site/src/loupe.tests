import ./anatomy { Part }
import ./genes { Dose }
import ./helpers { fill, genes_like, marked }
import ./pelt { grow }

fn on_tail(formula: Str) -> Text {
  explain(
    Cat { genes: genes_like(formula), seed: 7 },
    Spot { part: :tail, along: 0.5, across: 0.5 },
  )
}

test "a color is put down to the genes that made it" {
  expect on_tail("OY dd") == "Tail: cream, from OY and dd"
  expect on_tail("bb Dd") == "Tail: chocolate pigment, from bb and Dd"
  expect on_tail("Ww SS") == "Tail: white, since Ww keeps out all pigment"
}

test "a marking is called one, in the color that it shows in, unless it's hidden" {
  spot = Spot { part: :tail, along: 0.5, across: 0.5 }
  notes = ["Oo", "Oo dd", "oo dd", "Ww"].map(
    formula => explain(marked(formula, [fill(:tail, :ginger)]), spot)
  )
  expect notes == [
    "Tail: orange, a marking painted by hand",
    "Tail: cream, a marking painted by hand",
    "Tail: blue-gray, a marking painted by hand",
    "Tail: white, since Ww keeps out all pigment",
  ]
}

test "the tabby gene is named where it makes a hair clearly paler, and not where it does nothing" (
  drawn: Cat,
  part: Part,
) {
  cat = Cat { ..drawn, genes: drawn.genes.switched(:all_white, each(Dose.zero, Dose.one)) }
  solid = grow(Cat { ..cat, genes: cat.genes.switched(:tabby, :zero) }, part, 50, :left)
  for i, hair in grow(cat, part, 50, :left) {
    is_named = explain(cat, hair.spot).contains(" {cat.genes.letters(:tabby)} ")
    if hair.tint.green > solid[i].tint.green + 45.0 { expect is_named }
    if hair.tint.green < solid[i].tint.green + 10.0 { expect not is_named }
  }
}
