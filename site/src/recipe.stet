// The model run in reverse, from one coat to all the settings that give it.
import ./coat { Coat, coat_of }
import ./genes { Dose, Gene, Genes, Sex }

// Whether any genes give this coat.
pub fn is_possible(coat: Coat) -> Bool {
  if (coat.pattern is none) != (coat.striping == :nowhere) { return false }
  if coat.color == :white {
    return coat.striping == :nowhere and coat.white == :no_patches
  }

  match coat.striping {
    :nowhere => coat.color.ginger is none
    :in_orange => coat.is_tortoiseshell()
    :all_over => true
  }
}

// A recipe lets each switch take certain positions, and they may be combined in any way.
pub data Recipe { key coat: Coat, only_sex: Sex? }
  where is_possible(coat) and (only_sex == :female or not coat.is_tortoiseshell())

pub fn Recipe.suits(self, sex: Sex) -> Bool { @only_sex is none or @only_sex == sex }

pub fn Recipe.sexes(self) -> List<Sex> { Sex.all.filter(sex => @suits(sex)) }

pub fn Recipe.doses(self, gene: Gene, sex: Sex) -> List<Dose> {
  claim every dose: Dose {
    result.has(dose) == (sex.can_have(gene, dose) and allows(@coat, sex, gene, dose))
  }

  sex.doses(gene).filter(dose => allows(@coat, sex, gene, dose))
}

pub spec fn Recipe.includes(self, genes: Genes) -> Bool {
  @suits(genes.sex) and every gene: Gene { allows(@coat, genes.sex, gene, genes.dose(gene)) }
}

pub proof fn a_recipe_is_exact(recipe: Recipe, genes: Genes) {
  claim recipe.includes(genes) == (coat_of(genes) == recipe.coat and recipe.suits(genes.sex))
  claim is_possible(coat_of(genes))
}

fn allows(coat: Coat, sex: Sex, gene: Gene, dose: Dose) -> Bool {
  has_dominant = dose != :zero
  match gene {
    :hair_length => has_dominant == (coat.length == :shorthair)
    :all_white => has_dominant == (coat.color == :white)
    _ if coat.color == :white => true
    :orange => dose == orange_dose(coat, sex)
    :black => coat.color.dark?.is_chocolate != has_dominant
    :dilution =>
      coat.color.dark?.is_dilute != has_dominant and coat.color.ginger?.is_dilute != has_dominant
    :tabby => coat.color.dark is none or has_dominant == (coat.striping == :all_over)
    :spots => coat.pattern is none or has_dominant == (coat.pattern == :spotted)
    :stripe_shape => if has_dominant { coat.pattern != :classic } else { coat.pattern != :mackerel }
    :white_patches => dose == white_dose(coat)
  }
}

fn orange_dose(coat: Coat, sex: Sex) -> Dose {
  if coat.color.ginger is none { return :zero }
  if coat.is_tortoiseshell() or sex == :male { :one } else { :two }
}

fn white_dose(coat: Coat) -> Dose {
  match coat.white {
    :no_patches => :zero
    :little => :one
    :much => :two
  }
}

pub fn Recipe.setting_count(self) -> Int {
  @sexes().sum(sex => {
    var count = 1
    for gene in Gene.all { count *= @doses(gene, sex).size }
    count
  })
}

// The recipe's setting that leaves as many switches as it can where `start` has them.
pub fn Recipe.nearest(self, start: Genes) -> Genes {
  claim coat_of(result) == @coat and @suits(result.sex)
  claim if @includes(start) { result == start }

  // It moves no switch that the recipe would let stay.
  claim if @suits(start.sex) { result.sex == start.sex }
  claim every gene: Gene {
    if @doses(gene, result.sex).has(start.dose(gene)) { result.dose(gene) == start.dose(gene) }
  }

  sex = @only_sex else start.sex
  Genes.made(sex, gene => @nearest_dose(gene, sex, start))
}

fn Recipe.nearest_dose(self, gene: Gene, sex: Sex, start: Genes) -> Dose {
  dose = start.dose(gene)
  if sex.can_have(gene, dose) and allows(@coat, sex, gene, dose) { return dose }
  if allows(@coat, sex, gene, :one) { return :one }
  if allows(@coat, sex, gene, :zero) { :zero } else { :two }
}

// The positions that each switch may have, such as "BB or Bb", leaving out those that are free.
pub fn Recipe.needs(self) -> List<Text> {
  sexes = @sexes().map(sex => sex.chromosomes).join(" or ")
  [sexes] + Gene.all.filter(gene => not @is_free(gene)).map(gene => @positions(gene).join(" or "))
}

pub fn Recipe.free_genes(self) -> List<Gene> { Gene.all.filter(gene => @is_free(gene)) }

fn Recipe.is_free(self, gene: Gene) -> Bool {
  @sexes().all(sex => @doses(gene, sex) == sex.doses(gene))
}

fn Recipe.positions(self, gene: Gene) -> List<Text> {
  // Only orange differs between the sexes.
  sexes = if gene == :orange { @sexes() } else { [Sex.female] }
  sexes.flat_map(sex => @doses(gene, sex).map(dose => gene.letters(dose, sex)))
}
