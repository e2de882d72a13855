// The portrait that's being worked on.
import router
import extra/undo
import ./cat { Cat, Seed, seed_count }
import ./genes { Genes }
import ./link { link_to, linked_portrait }
import ./portrait { Portrait, fitted_name }

pub var portrait = linked_portrait(field => router.query(field) else "")
pub var history = undo.History<Portrait>.new()

// The name isn't in the history, since its field has an undo of its own.
pub var name = fitted_name(router.query("name") else "")

pub fn rename(typed: Str) { @name = typed }

// The address is the only place where the work is kept.
task update_address {
  restart on @portrait, @name

  router.replace(link_to(@portrait, @name))
}

// A relative can sit for the portrait without replacing the person's own cat.
pub data Guest { cat: Cat, relation: Text }

pub var guest: Guest? = none
pub live shown = Portrait { ..@portrait, cat: @guest?.cat else @portrait.cat }

live own_name = fitted_name(@name)

pub live shown_name = match @guest {
  some(relative) if not @own_name.is_empty() => fitted_name("{@own_name}'s {relative.relation}")
  else => @own_name
}

pub fn invite(take relative: Guest) { @guest = relative }

pub fn dismiss_guest() { @guest = none }

pub fn keep_guest() {
  change(@shown)
  dismiss_guest()
}

pub fn change(take changed: Portrait) {
  if changed == @portrait { return }
  @history.record(@portrait)
  @portrait = changed
}

pub fn set_genes(genes: Genes) {
  change(Portrait { ..@portrait, cat: Cat { ..@portrait.cat, genes } })
}

pub fn set_seed(seed: Seed) {
  change(Portrait { ..@portrait, cat: Cat { ..@portrait.cat, seed } })
}

// This picks any seed but the present one.
pub fn shuffle() {
  set_seed((@portrait.cat.seed + 1 + Random.below(seed_count - 1)) % seed_count)
}

pub fn step_back() {
  dismiss_guest()
  @history.undo(edit @portrait)
}

pub fn step_forward() {
  dismiss_guest()
  @history.redo(edit @portrait)
}
