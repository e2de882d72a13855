import ./helpers { genes_like }

fn recipe_like(formula: Str, only_sex: Sex?) -> Recipe {
  Recipe { coat: coat_of(genes_like(formula)), only_sex }
}

test "a recipe counts every mix of the positions that it allows" {
  // Black, dilution and length have two positions each, and the two hidden genes have three.
  expect recipe_like("aa", :male).setting_count() == 2 * 2 * 2 * 3 * 3
  expect recipe_like("aa", none).setting_count() == 144

  // There are five ways to set sex and orange, and two to be white. Six more genes are free.
  expect recipe_like("WW ll", none).setting_count() == 5 * 2 * 729
}

test "following a recipe moves only the switches that it has to" {
  start = genes_like("Oo bb dd Mcmc SS")
  expect recipe_like("OO", :male).nearest(start).formula() == "OY bb Dd aa Mcmc spsp ss ww LL"
}

test "a cat has all the letters that a recipe prints just if it has the coat" (
  model: Genes,
  gene: Gene,
  dose: Dose,
  sex: Sex,
  is_sex_known: Bool,
) {
  coat = coat_of(model)
  recipe = Recipe {
    coat,
    only_sex: if is_sex_known or coat.is_tortoiseshell() { model.sex } else { none },
  }

  genes = model.as_sex(sex).switched(gene, dose)
  letters = "{sex.chromosomes} {genes.formula()}"
  has_all =
    recipe.needs().all(need => letters.words().list().any(word => need.words().list().has(word)))
  expect has_all == (coat_of(genes) == coat and recipe.suits(sex))
}
