// The model: which coat a set of genes gives.
import ./genes { Genes }

// The color of whatever fur isn't orange or white.
pub table Dark | is_chocolate: Bool | is_dilute: Bool {
  black        | false              | false
  blue         | false              | true
  chocolate    | true               | false
  lilac        | true               | true
}

pub table Ginger | is_dilute: Bool {
  orange         | false
  cream          | true
}

pub table Color        | label: Str              | dark: Dark? | ginger: Ginger? {
  black                | "Black or brown"        | :black      | none
  blue                 | "Gray (blue)"           | :blue       | none
  chocolate            | "Chocolate"             | :chocolate  | none
  lilac                | "Lilac"                 | :lilac      | none
  orange               | "Orange"                | none        | :orange
  cream                | "Cream"                 | none        | :cream
  black_and_orange     | "Black and orange"      | :black      | :orange
  blue_and_cream       | "Gray (blue) and cream" | :blue       | :cream
  chocolate_and_orange | "Chocolate and orange"  | :chocolate  | :orange
  lilac_and_cream      | "Lilac and cream"       | :lilac      | :cream
  white                | "Pure white"            | none        | none
}

pub table Pattern | label: Str       | marks: Str {
  mackerel        | "Narrow stripes" | "narrow stripes"
  classic         | "Broad swirls"   | "broad swirls"
  spotted         | "Spots"          | "spots"
}

// Where the pattern shows.
pub table Striping | label: Str {
  nowhere          | "Nowhere"
  in_orange        | "Only in orange patches"
  all_over         | "In all the colored fur"
}

// How much white there is beside a color, so a pure white cat has `no_patches`.
pub table White | label: Str {
  no_patches    | "None"
  little        | "Less than half"
  much          | "More than half"
}

pub table Length | label: Str {
  shorthair      | "Short"
  longhair       | "Long"
}

// All that can be told from a cat's fur, apart from where its patches lie.
pub data Coat { color: Color, striping: Striping, pattern: Pattern?, white: White, length: Length }

pub fn coat_of(genes: Genes) -> Coat {
  // It takes two X chromosomes to be both dark and orange.
  claim if genes.sex == :male { not result.is_tortoiseshell() }
  claim (result.color == :white) == (genes.all_white != :zero)
  claim if result.color.ginger is not none { result.pattern is not none }

  length: Length = if genes.hair_length == :zero { :longhair } else { :shorthair }
  if genes.all_white != :zero {
    return Coat { color: :white, striping: :nowhere, pattern: none, white: :no_patches, length }
  }

  striping = striping_of(genes)
  pattern = if striping == :nowhere { none } else { some(pattern_of(genes)) }
  Coat { color: color_of(genes), striping, pattern, white: white_of(genes), length }
}

// This is README.md's table of genes. The other claims rely on `coat_of`, so it shares no helper
// with that.
pub proof fn each_gene_does_its_job(genes: Genes) {
  spec coat = coat_of(genes)
  spec is_colored = genes.all_white == :zero
  spec has_ginger = is_colored and genes.orange != :zero
  spec has_dark =
    is_colored and (genes.orange == :zero or (genes.orange == :one and genes.sex == :female))
  spec has_pattern = has_ginger or (has_dark and genes.tabby != :zero)

  claim (coat.color.dark is not none) == has_dark and (coat.color.ginger is not none) == has_ginger
  claim if coat.color.dark is some(dark) {
    (dark is :chocolate | :lilac) == (genes.black == :zero)
      and (dark is :blue | :lilac) == (genes.dilution == :zero)
  }

  claim if coat.color.ginger is some(ginger) { (ginger == :cream) == (genes.dilution == :zero) }
  claim (coat.pattern is not none) == has_pattern and (coat.striping != :nowhere) == has_pattern
  claim (coat.striping == :in_orange) == (has_ginger and has_dark and genes.tabby == :zero)
  claim (coat.pattern == :spotted) == (has_pattern and genes.spots != :zero)
  claim (coat.pattern == :classic)
    == (has_pattern and genes.spots == :zero and genes.stripe_shape == :zero)
  claim (coat.white == :little) == (is_colored and genes.white_patches == :one)
  claim (coat.white == :much) == (is_colored and genes.white_patches == :two)
  claim (coat.length == :longhair) == (genes.hair_length == :zero)
}

type OrangeShare = no_orange | part_orange | all_orange

fn color_of(genes: Genes) -> Color {
  mixed(orange_share(genes), genes.black == :zero, genes.dilution == :zero)
}

fn orange_share(genes: Genes) -> OrangeShare {
  if genes.is_all_orange() { return :all_orange }
  if genes.is_part_orange() { :part_orange } else { :no_orange }
}

table mixed(share: OrangeShare, is_chocolate: Bool, is_dilute: Bool) -> Color {
  :all_orange  | _     | false => :orange
  :all_orange  | _     | true  => :cream
  :no_orange   | false | false => :black
  :no_orange   | false | true  => :blue
  :no_orange   | true  | false => :chocolate
  :no_orange   | true  | true  => :lilac
  :part_orange | false | false => :black_and_orange
  :part_orange | false | true  => :blue_and_cream
  :part_orange | true  | false => :chocolate_and_orange
  :part_orange | true  | true  => :lilac_and_cream
}

// Orange fur shows its pattern whatever the tabby gene says.
fn striping_of(genes: Genes) -> Striping {
  if genes.tabby != :zero or genes.is_all_orange() { return :all_over }
  if genes.is_part_orange() { :in_orange } else { :nowhere }
}

fn pattern_of(genes: Genes) -> Pattern {
  if genes.spots != :zero { return :spotted }
  if genes.stripe_shape == :zero { :classic } else { :mackerel }
}

fn white_of(genes: Genes) -> White {
  match genes.white_patches {
    :zero => :no_patches
    :one => :little
    :two => :much
  }
}

pub fn Coat.is_tortoiseshell(self) -> Bool { @color.dark is not none and @color.ginger is not none }
