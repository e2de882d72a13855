// One cat: its genes, the chance that lays out its patches, and what its owner has painted on it.
import ./coat { Coat, coat_of }
import ./genes { Genes }
import ./marking { Markings }
import ./wording { Description, describe }

pub const seed_count = 10_000

pub type Seed = Int where 0 <= it < seed_count

pub fn parse_seed(text: Str) -> Seed? { Seed.of(try text.trim().to_int()) }

pub data Cat { genes: Genes, seed: Seed, markings: Markings = [] }

pub fn Cat.coat(self) -> Coat { coat_of(@genes) }

pub fn Cat.description(self) -> Description { describe(@coat()) }

pub proof fn same_genes_give_same_description(genes: Genes, seed: Seed, other_seed: Seed) {
  claim Cat { genes, seed }.description() == Cat { genes, seed: other_seed }.description()
}

pub proof fn markings_leave_the_description_alone(cat: Cat, markings: Markings) {
  claim Cat { ..cat, markings }.description() == cat.description()
}
