import ./helpers { genes_like }

fn kittens_of(mother: Str, father: Str) -> List<Genes> {
  parents = Parents { mother: genes_like(mother), father: genes_like(father) }
  var rng = random.new(1)
  List.filled_by(1000, _ => parents.kitten(edit rng))
}

test "two carriers have dilute kittens a quarter of the time" {
  kittens = kittens_of("Dd", "oY Dd")
  expect 210 < kittens.count(kitten => kitten.dilution == :zero) < 290
  expect 450 < kittens.count(kitten => kitten.sex == :male) < 550
}

test "a black mother and an orange father have tortoiseshell daughters and black sons" {
  expect Set.of(kittens_of("oo", "OY").map(kitten => kitten.letters(:orange)))
    == Set.of(["Oo", "oY"])
}

test "another litter has the same parents" (genes: Genes, pairing: u8) {
  (first, second) = (family_of(genes, pairing, 0), family_of(genes, pairing, 1))
  expect first.mother == second.mother and first.father == second.father
  expect first.kittens.size == 4 and first.kittens != second.kittens
}

test "near twins keep the seed, and leave out hidden genes and repeats" {
  twins = near_twins(Cat { genes: genes_like("OY"), seed: 12 })
  expect twins.map(twin => twin.cat.genes.letters(twin.gene))
    == ["oY", "dd", "mcmc", "Spsp", "Ss", "SS", "Ww", "ll"]
  expect twins.all(twin => twin.cat.seed == 12)
}
