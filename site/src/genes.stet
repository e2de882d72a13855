// The simplified genes, and the settings that their switches can have.

// A gene has two versions. The dominant one is written with a capital, as breeders write it.
pub table Gene  | title: Str      | dominant: Str | recessive: Str {
  orange        | "Orange"        | "O"           | "o"
  black         | "Black"         | "B"           | "b"
  dilution      | "Dilution"      | "D"           | "d"
  tabby         | "Tabby"         | "A"           | "a"
  stripe_shape  | "Stripe shape"  | "Mc"          | "mc"
  spots         | "Spots"         | "Sp"          | "sp"
  white_patches | "White patches" | "S"           | "s"
  all_white     | "All white"     | "W"           | "w"
  hair_length   | "Hair length"   | "L"           | "l"
}

// How many copies of a gene's dominant version a cat has.
pub type Dose = two | one | zero

pub table Sex | label: Str | chromosomes: Str {
  female      | "Female"   | "XX"
  male        | "Male"     | "XY"
}

// Orange is on the X chromosome, so a male has room for only one copy of it.
pub data Genes {
  sex: Sex = :female,
  orange: Dose = :zero,
  black: Dose = :two,
  dilution: Dose = :two,
  tabby: Dose = :zero,
  stripe_shape: Dose = :two,
  spots: Dose = :zero,
  white_patches: Dose = :zero,
  all_white: Dose = :zero,
  hair_length: Dose = :two,
} where sex == :female or orange != :two

pub fn Genes.made(sex: Sex, dose: fn(Gene) -> Dose) -> Genes {
  Genes {
    sex,
    orange: dose(:orange),
    black: dose(:black),
    dilution: dose(:dilution),
    tabby: dose(:tabby),
    stripe_shape: dose(:stripe_shape),
    spots: dose(:spots),
    white_patches: dose(:white_patches),
    all_white: dose(:all_white),
    hair_length: dose(:hair_length),
  }
}

pub fn Genes.dose(self, gene: Gene) -> Dose {
  match gene {
    :orange => @orange
    :black => @black
    :dilution => @dilution
    :tabby => @tabby
    :stripe_shape => @stripe_shape
    :spots => @spots
    :white_patches => @white_patches
    :all_white => @all_white
    :hair_length => @hair_length
  }
}

pub fn Sex.can_have(self, gene: Gene, dose: Dose) -> Bool {
  not (self == :male and gene == :orange and dose == :two)
}

// The positions of a gene's switch.
pub fn Sex.doses(self, gene: Gene) -> List<Dose> { Dose.all.filter(dose => @can_have(gene, dose)) }

// Moves one switch. A position that this cat's switch doesn't have changes nothing.
pub fn Genes.switched(self, gene: Gene, dose: Dose) -> Genes {
  claim result.dose(gene) == if @sex.can_have(gene, dose) { dose } else { @dose(gene) }
  claim result.sex == @sex
  claim every other: Gene { other == gene or result.dose(other) == @dose(other) }

  if not @sex.can_have(gene, dose) { return self }
  match gene {
    :orange => Genes { ..self, orange: dose }
    :black => Genes { ..self, black: dose }
    :dilution => Genes { ..self, dilution: dose }
    :tabby => Genes { ..self, tabby: dose }
    :stripe_shape => Genes { ..self, stripe_shape: dose }
    :spots => Genes { ..self, spots: dose }
    :white_patches => Genes { ..self, white_patches: dose }
    :all_white => Genes { ..self, all_white: dose }
    :hair_length => Genes { ..self, hair_length: dose }
  }
}

// An orange cat stays orange. A tortoiseshell who becomes a male keeps her orange X.
pub fn Genes.as_sex(self, sex: Sex) -> Genes {
  if sex == @sex or @orange == :zero { return Genes { ..self, sex } }
  Genes { ..self, sex, orange: if sex == :male { :one } else { :two } }
}

pub fn Genes.is_all_orange(self) -> Bool { @orange == :two or (@sex == :male and @orange == :one) }

pub fn Genes.is_part_orange(self) -> Bool { @sex == :female and @orange == :one }

// A switch's position in breeders' letters, such as "Bb", or "OY" for an orange male.
pub fn Gene.letters(self, dose: Dose, sex: Sex) -> Text {
  first = if dose == :zero { @recessive } else { @dominant }
  if self == :orange and sex == :male { return "{first}Y" }
  "{first}{if dose == :two { @dominant } else { @recessive }}"
}

pub fn Genes.letters(self, gene: Gene) -> Text { gene.letters(@dose(gene), @sex) }

pub fn Genes.formula(self) -> Text { Gene.all.map(gene => @letters(gene)).join(" ") }

// Reads letters as `formula` writes them. A gene that isn't named is set as in a plain black cat.
pub fn Genes.parse(formula: Str) -> Genes? {
  var genes = Genes { sex: if formula.has('Y') { :male } else { :female } }
  for word in formula.words() {
    sex = genes.sex
    gene = try Gene.all.first_where(gene => dose_written(word, gene, sex) is not none)
    genes = genes.switched(gene, try dose_written(word, gene, sex))
  }

  genes
}

fn dose_written(word: Str, gene: Gene, sex: Sex) -> Dose? {
  sex.doses(gene).first_where(dose => gene.letters(dose, sex) == word)
}
