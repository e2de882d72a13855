// Which genes hide others, and what each one is doing in a given cat.
import ./coat { coat_of }
import ./genes { Dose, Gene, Genes }

// The gene that keeps `gene` from showing, if there is one.
pub fn hidden_by(genes: Genes, gene: Gene) -> Gene? {
  // A gene is called hidden just when no position of its switch would change the coat.
  claim (result is none) == matters(genes, gene)
  claim if result is some(hider) { matters(genes, hider) }

  if gene == :all_white or gene == :hair_length { return none }
  if genes.all_white != :zero { return :all_white }
  match gene {
    :black | :tabby if genes.is_all_orange() => :orange
    :stripe_shape | :spots if genes.tabby == :zero and genes.orange == :zero => :tabby
    :stripe_shape if genes.spots != :zero => :spots
    else => none
  }
}

spec fn matters(genes: Genes, gene: Gene) -> Bool {
  any dose: Dose { coat_of(genes.switched(gene, dose)) != coat_of(genes) }
}

// The gene that's blamed keeps the other hidden, however the rest are set. But one orange copy
// covers only a male, and orange fur escapes the tabby gene.
pub proof fn the_hider_is_enough(genes: Genes, gene: Gene, other: Genes) {
  claim if hidden_by(genes, gene) is some(hider) and other.dose(hider) == genes.dose(hider) {
    match hider {
      :orange => other.sex != genes.sex or not matters(other, gene)
      :tabby => other.orange != :zero or not matters(other, gene)
      else => not matters(other, gene)
    }
  }
}

pub data Cover { key hider: Gene, hidden: List<Gene> }

pub fn covers(genes: Genes) -> List<Cover> {
  Gene.all
    .map(hider => Cover { hider, hidden: Gene.all.filter(gene => hidden_by(genes, gene) == hider) })
    .filter(cover => not cover.hidden.is_empty())
}

pub fn Cover.reason(self) -> Str {
  match @hider {
    :all_white =>
      "No pigment cells reach the fur, so the genes for color and pattern have nothing to work on."
    :orange => "Orange takes the place of all the dark pigment, and shows a pattern whatever the tabby gene says."
    :tabby => "Every dark hair is dark from root to tip, so the pattern has no paler ground to show against."
    :spots => "The stripes break up into spots, whichever shape they would have had."
    else => panic("no other gene hides anything")
  }
}

// The traits that a cat has one copy of, which is too few to show but enough to pass on.
pub fn carried(genes: Genes) -> List<Text> {
  Gene.all.filter_map(gene => some("{try carried_trait(genes, gene)} ({gene.recessive})"))
}

fn carried_trait(genes: Genes, gene: Gene) -> Str? {
  // No gene hides another in a plain tabby, so a single copy that doesn't show there never does.
  spec tabby = Genes { tabby: :two }
  spec is_unseen = coat_of(tabby.switched(gene, :one)) == coat_of(tabby.switched(gene, :two))
  claim (result is not none) == (genes.dose(gene) == :one and is_unseen)

  if genes.dose(gene) == :one { recessive_trait(gene) } else { none }
}

table recessive_trait(gene: Gene) -> Str? {
  :black        => "chocolate"
  :dilution     => "dilute color"
  :tabby        => "solid color"
  :stripe_shape => "swirls"
  :spots        => "unbroken stripes"
  :all_white    => "colored fur"
  :hair_length  => "long hair"
  else          => none
}

// What a switch's position does, where nothing hides it.
pub fn effect(genes: Genes, gene: Gene) -> Str {
  if gene == :orange and genes.is_all_orange() {
    "orange"
  } else {
    effect_of(gene, genes.dose(gene))
  }
}

table effect_of(gene: Gene, dose: Dose) -> Str {
  :orange        | :zero => "no orange"
  :orange        | _     => "patchwork"
  :black         | :zero => "chocolate"
  :black         | _     => "black"
  :dilution      | :zero => "dilute"
  :dilution      | _     => "full color"
  :tabby         | :zero => "solid"
  :tabby         | _     => "tabby"
  :stripe_shape  | :zero => "swirls"
  :stripe_shape  | _     => "narrow"
  :spots         | :zero => "unbroken"
  :spots         | _     => "spots"
  :white_patches | :zero => "none"
  :white_patches | :one  => "some"
  :white_patches | :two  => "lots"
  :all_white     | :zero => "colored"
  :all_white     | _     => "white"
  :hair_length   | :zero => "long"
  :hair_length   | _     => "short"
}
