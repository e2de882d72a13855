// The portrait that's being worked on.
import extra/undo
import ./cat { Cat, Seed, seed_count }
import ./genes { Genes }
import ./portrait { Portrait }

pub var portrait = Portrait {}
pub var history = undo.History<Portrait>.new()

pub fn change(take changed: Portrait) {
  if changed == @portrait { return }
  @history.record(@portrait)
  @portrait = changed
}

pub fn set_genes(genes: Genes) {
  change(Portrait { ..@portrait, cat: Cat { ..@portrait.cat, genes } })
}

pub fn set_seed(seed: Seed) {
  change(Portrait { ..@portrait, cat: Cat { ..@portrait.cat, seed } })
}

// This picks any seed but the present one.
pub fn shuffle() {
  set_seed((@portrait.cat.seed + 1 + Random.below(seed_count - 1)) % seed_count)
}

pub fn step_back() { @history.undo(edit @portrait) }

pub fn step_forward() { @history.redo(edit @portrait) }
