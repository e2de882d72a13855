import test_tabs { TestColor }
import ./helpers { color_word, genes_like }
import ./sighting { Sighting }

fn flank(formula: Str) -> List<Hair> {
  grow(Cat { genes: genes_like(formula), seed: 7 }, :flank, 12, :left)
}

fn is_one_color(hairs: [Hair]) -> Bool { hairs.all(hair => hair.tint == hairs[0].tint) }

test "a solid cat has no stripes, whatever pattern it hides" {
  expect is_one_color(flank(each("aa", "aa mcmc bb", "aa SpSp dd", "AA Oo Ww")))
  expect not is_one_color(flank(each("Aa", "aa OY")))
}

test "a tortoiseshell is striped only in her orange, unless she's a tabby too" {
  expect is_one_color(flank("Oo aa").filter(hair => hair.patch == :dark))
  expect not is_one_color(flank("Oo aa").filter(hair => hair.patch == :ginger))
  expect not is_one_color(flank("Oo Aa").filter(hair => hair.patch == :dark))
}

test "dilution pales every hair, and moves no patch" {
  (full, dilute) = (flank("Oo Aa"), flank("Oo Aa dd"))
  for i, hair in full {
    expect dilute[i].patch == hair.patch and dilute[i].tint.green > hair.tint.green
  }
}

test "swirls cover the most of a flank, and spots the least" {
  dark =
    ["AA mcmc", "AA", "AA SpSp"].map(formula => flank(formula).count(hair => hair.tint.red < 100.0))
  expect dark[0] > dark[1] > dark[2] > 0
}

test "each color has its own tint for a stripe, and for the ground between" {
  for (formula, stripe, ground) in [
    ("AA", Tint(43, 38, 40), Tint(158, 130, 94)),
    ("AA dd", Tint(104, 113, 130), Tint(184, 185, 188)),
    ("AA bb", Tint(98, 61, 43), Tint(196, 156, 116)),
    ("AA bb dd", Tint(162, 144, 148), Tint(222, 209, 202)),
    ("OO", Tint(198, 98, 32), Tint(240, 164, 82)),
    ("OO dd", Tint(226, 176, 124), Tint(248, 220, 180)),
  ] {
    hairs = flank(formula).sorted_by(hair => cell(1000.0 * hair.tint.green))
    expect hairs.first()?.tint == stripe and hairs.last()?.tint == ground
  }
}

// The colors of a cat's solid fur and stripes, leaving out the paler ground that they lie on.
fn colors_grown(cat: Cat) -> Set<Text> {
  coat = cat.coat()
  var words = Set<Text>()
  for hair in Part.all.flat_map(part => grow(cat, part, 20, :left)) {
    is_tabby = hair.patch == :ginger or (hair.patch == :dark and coat.striping == :all_over)
    if is_tabby
        and coat.pattern is some(pattern)
        and stripe_at(pattern, cat.seed, hair.spot) < 1.0 {
      continue
    }

    Tint { red, green, blue } = hair.tint
    words.add(color_word(TestColor { r: byte(red), g: byte(green), b: byte(blue) }))
  }

  words
}

test "every coat grows just the colors that its description names" {
  for seed, recipe in Sighting {}.recipes() {
    cat = Cat { genes: recipe.nearest(genes_like("")), seed }
    detail = cat.description().detail.lower_ascii()
    words: List<Text> = ["black", "chocolate", "blue", "lilac", "orange", "cream", "white"]
    expect colors_grown(cat) == Set.of(words.filter(word => detail.contains(word)))
  }
}
