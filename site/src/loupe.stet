// Says why the fur at one point of the picture has its color.
import ./anatomy { Spot }
import ./cat { Cat }
import ./patches { patch_at }

pub fn explain(cat: Cat, spot: Spot) -> Text { "{spot.part.label}: {cause(cat, spot)}" }

fn cause(cat: Cat, spot: Spot) -> Text {
  (genes, coat) = (cat.genes, cat.coat())
  match (patch_at(coat, cat.seed, spot), coat.color.dark, coat.color.ginger) {
    (:ginger, some(_), some(ginger)) => "{ginger.name}, since her orange X is switched on here"
    (:ginger, none, some(ginger)) =>
      "{ginger.name}, from {genes.letters(:orange)} and {genes.letters(:dilution)}"
    (:dark, some(dark), some(_)) => "{dark.name}, since her orange X is switched off here"
    (:dark, some(dark), none) =>
      "{dark.name} pigment, from {genes.letters(:black)} and {genes.letters(:dilution)}"
    _ if coat.color == :white => "white, since {genes.letters(:all_white)} keeps out all pigment"
    else => "white, since {genes.letters(:white_patches)} stopped the pigment short of here"
  }
}
