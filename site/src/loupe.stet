// Says why the fur at one point of the picture has its color.
import ./anatomy { Spot }
import ./cat { Cat }
import ./palette { shade_name }
import ./skin { skin_of }
import ./stripes { stripe_at }

// The cat is as it's shown, with no marking that's set aside.
pub fn explain(cat: Cat, spot: Spot) -> Text {
  note = "{spot.part.label}: {cause(cat, spot)}"
  if not is_paled_by_tabby(cat, spot) { return note }
  "{note}, but {cat.genes.letters(:tabby)} pales it between the marks"
}

// Orange fur has its paler ground whatever the tabby gene says.
fn is_paled_by_tabby(cat: Cat, spot: Spot) -> Bool {
  coat = cat.coat()
  pattern = coat.pattern else return false
  coat.striping == :all_over
    and skin_of(cat).patch(spot) == :dark
    and stripe_at(pattern, cat.seed, spot) < 0.8
}

fn cause(cat: Cat, spot: Spot) -> Text {
  (genes, coat, skin) = (cat.genes, cat.coat(), skin_of(cat))
  if skin.painted(spot) is some(patch) {
    return "{shade_name(genes, patch)}, a marking painted by hand"
  }

  match (skin.patch(spot), coat.color.dark, coat.color.ginger) {
    (:ginger, some(_), some(ginger)) => "{ginger.name}, since her orange X is switched on here"
    (:ginger, none, some(ginger)) =>
      "{ginger.name}, from {genes.letters(:orange)} and {genes.letters(:dilution)}"
    (:dark, some(dark), some(_)) => "{dark.name}, since her orange X is switched off here"
    (:dark, some(dark), none) =>
      "{dark.name} pigment, from {genes.letters(:black)} and {genes.letters(:dilution)}"
    _ if coat.color == :white => "white, since {genes.letters(:all_white)} keeps out all pigment"
    else => "white, since {genes.letters(:white_patches)} stopped the pigment short of here"
  }
}
