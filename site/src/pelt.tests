import ./helpers { genes_like }

fn flank(formula: Str) -> List<Hair> {
  grow(Cat { genes: genes_like(formula), seed: 7 }, :flank, 12)
}

fn is_one_color(hairs: [Hair]) -> Bool { hairs.all(hair => hair.tint == hairs[0].tint) }

test "a solid cat has no stripes, whatever pattern it hides" {
  expect is_one_color(flank(each("aa", "aa mcmc bb", "aa SpSp dd", "AA Oo Ww")))
  expect not is_one_color(flank(each("Aa", "aa OY")))
}

test "a tortoiseshell is striped only in her orange, unless she's a tabby too" {
  expect is_one_color(flank("Oo aa").filter(hair => hair.patch == :dark))
  expect not is_one_color(flank("Oo aa").filter(hair => hair.patch == :ginger))
  expect not is_one_color(flank("Oo Aa").filter(hair => hair.patch == :dark))
}

test "dilution pales every hair, and moves no patch" {
  (full, dilute) = (flank("Oo Aa"), flank("Oo Aa dd"))
  for i, hair in full {
    expect dilute[i].patch == hair.patch and dilute[i].tint.green > hair.tint.green
  }
}

test "swirls cover the most of a flank, and spots the least" {
  dark =
    ["AA mcmc", "AA", "AA SpSp"].map(formula => flank(formula).count(hair => hair.tint.red < 100.0))
  expect dark[0] > dark[1] > dark[2] > 0
}
