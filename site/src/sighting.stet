// What someone can say about a real cat, and the recipes that fit it.
import ./coat { Coat, Color, Length, Pattern, Striping, White, coat_of }
import ./genes { Genes, Sex }
import ./recipe { Recipe, is_possible }

// An answer of none means "not sure", and fits any cat.
pub data Sighting {
  color: Color? = none,
  striping: Striping? = none,
  pattern: Pattern? = none,
  white: White? = none,
  length: Length? = none,
  sex: Sex? = none,
}

fn Sighting.fits(self, coat: Coat) -> Bool {
  (@color is none or @color == coat.color)
    and (@striping is none or @striping == coat.striping)
    and (@pattern is none or @pattern == coat.pattern)
    and (@white is none or @white == coat.white)
    and (@length is none or @length == coat.length)
}

// Every answer that was given is true of the cat. This doesn't call `fits`, since it checks that.
spec fn Sighting.describes(self, genes: Genes) -> Bool {
  coat = coat_of(genes)
  (@color else coat.color) == coat.color
    and (@striping else coat.striping) == coat.striping
    and (if @pattern is some(pattern) { coat.pattern == pattern } else { true })
    and (@white else coat.white) == coat.white
    and (@length else coat.length) == coat.length
    and (@sex else genes.sex) == genes.sex
}

pub fn Sighting.recipes(self) -> List<Recipe> { every_coat().filter_map(coat => @recipe_for(coat)) }

fn Sighting.recipe_for(self, coat: Coat) -> Recipe? {
  if not is_possible(coat) or not @fits(coat) { return none }
  if not coat.is_tortoiseshell() { return Recipe { coat, only_sex: @sex } }
  if @sex == :male { none } else { Recipe { coat, only_sex: :female } }
}

pub proof fn every_offer_fits(sighting: Sighting, genes: Genes) {
  claim every recipe in sighting.recipes() {
    if recipe.includes(genes) { sighting.describes(genes) }
  }

  claim every recipe in sighting.recipes() { sighting.describes(recipe.nearest(genes)) }
}

pub proof fn every_fit_is_offered(sighting: Sighting, genes: Genes) {
  claim if sighting.describes(genes) {
    any recipe in sighting.recipes() { recipe.includes(genes) }
  }

  prove if sighting.describes(genes) {
    sighting.recipe_for(coat_of(genes)) is some(recipe) and recipe.includes(genes)
  }
}

const patterns: List<Pattern?> = [none, :mackerel, :classic, :spotted]

// Every mix of traits, possible or not. Color varies fastest, so that neighbors look different.
fn every_coat() -> List<Coat> {
  claim every coat: Coat { result.has(coat) }

  Length.all.flat_map(length => White.all.flat_map(white => coats_with(length, white)))
}

fn coats_with(length: Length, white: White) -> List<Coat> {
  claim every coat: Coat {
    if coat.length == length and coat.white == white { result.has(coat) }
  }

  patterns.flat_map(pattern => Striping.all.flat_map(striping => {
    Color.all.map(color => Coat { color, striping, pattern, white, length })
  }))
}

// Why no genes fit the answers.
pub table Snag   | explanation: Str {
  marked_white   | "A pure white cat shows no pattern and no patches. If yours has any colored fur, choose that color, and then “More than half” for the white."
  male_patchwork | "Patches of both colors take two X chromosomes, and a male has one. A rare real male is XXY, which this model leaves out."
  plain_orange   | "Orange and cream fur always shows a pattern, even if it's faint. For a tortoiseshell or a calico that looks plain, choose “Only in orange patches”."
  unseen_pattern | "You chose a pattern, but said that it shows nowhere. Change one of those answers."
  no_patchwork   | "A pattern that keeps to the orange patches needs a coat of two colors, such as black and orange."
}

pub fn Sighting.snag(self) -> Snag? {
  if @color is some(color) {
    is_patchwork = color.dark is not none and color.ginger is not none
    is_marked = @pattern is not none
      or (@striping else :nowhere) != :nowhere
      or (@white else :no_patches) != :no_patches
    if color == :white and is_marked { return :marked_white }
    if is_patchwork and @sex == :male { return :male_patchwork }
    if color.ginger is not none and @striping == :nowhere { return :plain_orange }
    if not is_patchwork and @striping == :in_orange { return :no_patchwork }
  }

  if @striping == :in_orange and @sex == :male { return :male_patchwork }
  if @striping == :nowhere and @pattern is not none { :unseen_pattern } else { none }
}

// The page shows a reason in place of the matches, so a wrong one would hide settings that fit.
pub proof fn a_snag_means_no_match(sighting: Sighting, genes: Genes) {
  claim if sighting.describes(genes) { sighting.snag() is none }
  claim sighting.recipes().is_empty() == (sighting.snag() is not none)

  prove sighting.snag() is not none or sighting.recipe_for(sighting.example()) is not none
}

// A coat that fits the answers, if any does.
spec fn Sighting.example(self) -> Coat {
  color = @color else if @striping == :in_orange { Color.black_and_orange } else { Color.black }
  striping = @striping else if color == :white { Striping.nowhere } else { Striping.all_over }
  pattern = if striping == :nowhere { none } else { some(@pattern else :mackerel) }
  Coat { color, striping, pattern, white: @white else :no_patches, length: @length else :shorthair }
}
