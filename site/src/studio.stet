// The portrait that's being worked on.
import ./album { Album }
import ./cat { Cat, Seed, seed_count }
import ./genes { Genes, Sex }
import ./history { read_address }
import ./marking { Markings }
import ./portrait { Portrait, fitted_name }

// What the address held when the page opened.
var opening = read_address()

pub var album = Album(@opening.portrait, @opening.name)
pub live portrait = @album.draft.portrait
pub live name = @album.draft.name

pub fn rename(typed: Str) { @album.rename(typed) }

// What a damaged link left the page to fill in, for as long as there's a notice about it.
pub var damaged_fields = @opening.damaged

pub fn dismiss_notice() { @damaged_fields = [] }

task end_notice {
  opened = @portrait.cat
  await until @portrait.cat.genes != opened.genes or @portrait.cat.seed != opened.seed
  dismiss_notice()
}

// A relative can sit for the portrait without replacing the person's own cat.
pub data Guest { cat: Cat, relation: Text }

pub var guest: Guest? = none
pub live shown = Portrait { ..@portrait, cat: @guest?.cat else @portrait.cat }

live own_name = fitted_name(@name)

pub live shown_name = match @guest {
  some(relative) if not @own_name.is_empty() => fitted_name("{@own_name}'s {relative.relation}")
  else => @own_name
}

pub fn invite(take relative: Guest) { @guest = relative }

pub fn dismiss_guest() { @guest = none }

pub fn keep_guest() {
  @album.keep(@shown, @shown_name)
  dismiss_guest()
}

pub fn change(changed: Portrait) { @album.change(changed) }

pub fn set_genes(genes: Genes) {
  claim before change(changed) {
    changed.cat.markings == @portrait.cat.markings and changed.facing == @portrait.facing
  }

  change(@portrait.with_genes(genes))
}

pub fn set_sex(sex: Sex) { @album.set_sex(sex) }

pub fn try_on(genes: Genes) {
  set_genes(genes)
  @album.forget_tortoiseshell()
}

pub fn set_seed(seed: Seed) {
  change(Portrait { ..@portrait, cat: Cat { ..@portrait.cat, seed } })
}

pub fn set_markings(markings: Markings) {
  change(Portrait { ..@portrait, cat: Cat { ..@portrait.cat, markings } })
}

// This picks any seed but the present one.
pub fn shuffle() {
  set_seed((@portrait.cat.seed + 1 + Random.below(seed_count - 1)) % seed_count)
}

pub fn step_back() {
  dismiss_guest()
  @album.step(:back)
}

pub fn step_forward() {
  dismiss_guest()
  @album.step(:forward)
}

// Returns false if Undo and Redo can't reach the draft that has this number.
pub fn return_to(number: Int) -> Bool {
  dismiss_guest()
  @album.return_to(number)
}

// Opens a cat with nothing to undo or redo.
pub fn start_again(portrait: Portrait, name: Str) {
  dismiss_guest()
  @album = Album(portrait, name)
}
