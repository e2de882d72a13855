test "genes are written in breeders' letters" {
  expect Genes {}.formula() == "oo BB DD aa McMc spsp ss ww LL"
  tom = Genes { sex: :male, orange: :one, black: :one, dilution: :zero, spots: :one }
  expect tom.formula() == "OY Bb dd aa McMc Spsp ss ww LL"
}

test "a formula reads back as the same genes" (genes: Genes) {
  expect Genes.parse(genes.formula()) == genes
}

test "letters that no switch has are refused" {
  expect Genes.parse(each("Zz", "bB", "OY Oo", "YY")) is none
}

test "a male's orange switch has two positions" {
  expect Sex.male.doses(:orange) == [:one, :zero]
  expect Sex.female.doses(:orange) == [:two, :one, :zero]
}

test "changing sex keeps an orange cat orange, and a black cat black" {
  expect Genes { orange: :two }.as_sex(:male).letters(:orange) == "OY"
  expect Genes { orange: :one }.as_sex(:male).letters(:orange) == "OY"
  expect Genes { orange: :one }.as_sex(:female).letters(:orange) == "Oo"
  expect Genes { sex: :male, orange: :one }.as_sex(:female).letters(:orange) == "OO"
  expect Genes {}.as_sex(:male).letters(:orange) == "oY"
}
