import ./helpers { genes_like }

test "all white hides every gene but hair length" {
  expect covers(genes_like("OO Ww")) == [
    Cover {
      hider: :all_white,
      hidden: [:orange, :black, :dilution, :tabby, :stripe_shape, :spots, :white_patches],
    },
  ]
}

test "orange hides black and tabby, and spots hide the stripes' shape" {
  expect covers(genes_like("OY Spsp")) == [
    Cover { hider: :orange, hidden: [:black, :tabby] },
    Cover { hider: :spots, hidden: [:stripe_shape] },
  ]
}

test "a solid cat hides its pattern, unless it has orange patches to show it in" {
  expect covers(genes_like("aa Spsp")) == [Cover { hider: :tabby, hidden: [:stripe_shape, :spots] }]
  expect covers(genes_like("Oo aa")).is_empty()
}

test "every gene that hides another has a reason" (genes: Genes) {
  expect covers(genes).all(cover => not cover.reason().is_empty())
}

test "only a recessive trait can be carried unseen" {
  expect carried(genes_like("Oo Bb dd Ss Ww Ll"))
    == ["chocolate (b)", "colored fur (w)", "long hair (l)"]
  expect carried(genes_like("Aa Spsp")) == ["solid color (a)", "unbroken stripes (sp)"]
}

test "one orange copy makes a male orange and a female a patchwork" {
  expect effect(genes_like("OY"), :orange) == "orange"
  expect effect(genes_like("Oo"), :orange) == "patchwork"
}
