// The portrait that's being worked on.
import router
import ./album { Album, Draft }
import ./cat { Cat, Seed, seed_count }
import ./genes { Genes, Sex }
import ./link { filled_in, link_to, linked_portrait }
import ./marking { Markings }
import ./places { add_place, go_back, present_place }
import ./portrait { Portrait, fitted_name }

fn addressed_portrait() -> Portrait { linked_portrait(field => router.query(field) else "") }

fn addressed_name() -> Text { fitted_name(router.query("name") else "") }

pub var album = Album(addressed_portrait(), addressed_name())
pub live portrait = @album.draft.portrait
pub live name = @album.draft.name

pub fn rename(typed: Str) { @album.rename(typed) }

// What a damaged link left the page to fill in, for as long as there's a notice about it.
pub var guessed_fields = filled_in(field => router.query(field))

pub fn dismiss_notice() { @guessed_fields = [] }

task end_notice {
  opened = @portrait.cat
  await until @portrait.cat.genes != opened.genes or @portrait.cat.seed != opened.seed
  dismiss_notice()
}

// The place in the browser's history that the address is written at, and which of the album's cats
// it's for.
var addressed_place = present_place()
var addressed_keeps = 0

// The address is the only place where the work is kept.
task update_address {
  restart on @album.draft

  write_address(@album.draft)
}

// Each cat has its own place in the browser's history, so that one is never written over another.
// If Back or Forward gets in first, it has the last word.
action write_address(draft: Draft) {
  queue if running

  link = link_to(draft.portrait, draft.name)
  while present_place() == @addressed_place {
    if draft.keeps < @addressed_keeps {
      @addressed_place = await go_back(link) else return
      @addressed_keeps -= 1
    } else if draft.keeps > @addressed_keeps {
      @addressed_place = await add_place(link) else return
      @addressed_keeps += 1
    } else {
      router.replace(link)
      @album.leave_at(@addressed_place, draft)
      return
    }
  }
}

task follow_address {
  run while not write_address.running

  // The router hears of a move first, and would scroll the page if it were left to finish. But it
  // tells of none between two places that have the same address.
  restart on router.url, places.arrivals

  loop {
    while present_place() == @addressed_place { await Window.wait_for(["popstate"]) }
    dismiss_guest()
    @addressed_place = present_place()
    @album.turn_to(@addressed_place, addressed_portrait(), addressed_name())
    @addressed_keeps = @album.draft.keeps
  }
}

// A relative can sit for the portrait without replacing the person's own cat.
pub data Guest { cat: Cat, relation: Text }

pub var guest: Guest? = none
pub live shown = Portrait { ..@portrait, cat: @guest?.cat else @portrait.cat }

live own_name = fitted_name(@name)

pub live shown_name = match @guest {
  some(relative) if not @own_name.is_empty() => fitted_name("{@own_name}'s {relative.relation}")
  else => @own_name
}

pub fn invite(take relative: Guest) { @guest = relative }

pub fn dismiss_guest() { @guest = none }

pub fn keep_guest() {
  @album.keep(@shown, @shown_name)
  dismiss_guest()
}

pub fn change(changed: Portrait) { @album.change(changed) }

pub fn set_genes(genes: Genes) {
  claim before change(changed) {
    changed.cat.markings == @portrait.cat.markings and changed.facing == @portrait.facing
  }

  change(@portrait.with_genes(genes))
}

pub fn set_sex(sex: Sex) { @album.set_sex(sex) }

pub fn try_on(genes: Genes) {
  set_genes(genes)
  @album.forget_tortoiseshell()
}

pub fn set_seed(seed: Seed) {
  change(Portrait { ..@portrait, cat: Cat { ..@portrait.cat, seed } })
}

pub fn set_markings(markings: Markings) {
  change(Portrait { ..@portrait, cat: Cat { ..@portrait.cat, markings } })
}

// This picks any seed but the present one.
pub fn shuffle() {
  set_seed((@portrait.cat.seed + 1 + Random.below(seed_count - 1)) % seed_count)
}

pub fn step_back() {
  dismiss_guest()
  @album.step(:back)
}

pub fn step_forward() {
  dismiss_guest()
  @album.step(:forward)
}
