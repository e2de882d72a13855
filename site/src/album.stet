// The cat that's being worked on, and the steps that Undo and Redo go through.
import extra/undo
import ./genes { Dose, Gene, Genes, Sex }
import ./portrait { Portrait, fitted_name }

// No two of an album's drafts have the same `number`, however alike they are.
// `keeps` counts the relatives that have been kept, so it tells one cat's drafts from another's.
// `was_tortoiseshell` marks an orange male that the Sex switch has made from an Oo female.
pub data Draft {
  portrait: Portrait,
  name: Text,
  number: Int = 0,
  keeps: Int = 0,
  was_tortoiseshell: Bool = false,
}

fn Draft.genes(self) -> Genes { @portrait.cat.genes }

pub type Album {
  pub readonly draft: Draft,
  pub readonly history: undo.History<Draft>,
  last_number: Int = 0,
}
  claim @history.max_steps > 0

pub fn Album.new(portrait: Portrait, name: Str) -> Album {
  Album { draft: Draft { portrait, name }, history: undo.History<Draft>.new() }
}

// This isn't a step, since the name's field has an undo of its own.
pub fn Album.rename(edit self, name: Str) { @draft.name = name }

pub fn Album.change(edit self, portrait: Portrait) {
  claim @draft.portrait == portrait

  if portrait == @draft.portrait { return }
  (before, after) = (@draft.genes(), portrait.cat.genes)
  @advance(Draft { ..@draft, portrait })
  if after.orange != before.orange or after.sex != before.sex { @forget_tortoiseshell() }
}

pub fn Album.set_sex(edit self, sex: Sex) {
  claim @draft.genes().sex == sex
  claim @draft.portrait.cat.markings == old @draft.portrait.cat.markings
  claim @draft.portrait.facing == old @draft.portrait.facing

  genes = @draft.genes()
  if sex == genes.sex { return }
  moved = if sex == :female and @draft.was_tortoiseshell {
    Genes { ..genes, sex, orange: :one }
  } else {
    genes.as_sex(sex)
  }

  portrait = @draft.portrait.with_genes(moved)
  @advance(Draft { ..@draft, portrait, was_tortoiseshell: genes.is_part_orange() })
}

pub fn Album.forget_tortoiseshell(edit self) { @draft.was_tortoiseshell = false }

pub fn Album.keep(edit self, portrait: Portrait, name: Str) {
  if not @shows(portrait, name) { @advance(Draft { portrait, name, keeps: @draft.keeps + 1 }) }
}

fn Album.advance(edit self, take next: Draft) {
  @last_number += 1
  @history.record(replace(edit @draft, Draft { ..next, number: @last_number }))
}

fn Album.shows(self, portrait: Portrait, name: Str) -> Bool {
  @draft.portrait == portrait and fitted_name(@draft.name) == name
}

pub type Way = back | forward

// Undoes or redoes a step, and returns false if there's none.
pub fn Album.step(edit self, way: Way) -> ignorable Bool {
  // Only a step to another cat changes the name.
  claim @draft.keeps != old @draft.keeps or @draft.name == old @draft.name

  left = copy @draft
  has_moved = if way == :back { @history.undo(edit @draft) } else { @history.redo(edit @draft) }
  if @draft.keeps == left.keeps { @draft.name = left.name } else { @forget_tortoiseshell() }
  has_moved
}

// Undoes or redoes as far as the draft that has this number, and returns false if there's none.
pub fn Album.return_to(edit self, number: Int) -> Bool {
  claim if result { @draft.number == number } else { identical(self, old self) }

  for way in Way.all {
    var trial = copy self
    while trial.draft.number != number and trial.step(way) {}
    if trial.draft.number == number {
      self = trial
      return true
    }
  }

  false
}

// Undo brings back the first cat with its name, and Redo the relative with the name that it last
// had.
pub proof fn a_keep_costs_no_cat(album: Album, relative: Portrait, name: Str, new_name: Str) {
  require relative != album.draft.portrait or name != fitted_name(album.draft.name)

  spec trip = round_trip(album, relative, name, new_name)
  claim trip.0.portrait == relative and trip.0.name == name
  claim trip.1.portrait == album.draft.portrait and trip.1.name == album.draft.name
  claim trip.2.portrait == relative and trip.2.name == new_name
}

// The draft after a keep, after a new name and Undo, and after Redo.
fn round_trip(album: Album, relative: Portrait, name: Str, new_name: Str) -> (Draft, Draft, Draft) {
  var trial = copy album
  trial.keep(relative, name)
  kept = copy trial.draft
  trial.rename(new_name)
  trial.step(:back)
  undone = copy trial.draft
  trial.step(:forward)
  (kept, undone, trial.draft)
}

// A female comes back from the Sex switch with her own genes, apart from one that's moved
// meanwhile.
pub proof fn trying_the_sex_switch_costs_no_gene(album: Album, gene: Gene, dose: Dose) {
  require album.draft.genes().sex == :female and gene != :orange
  claim as_male_and_back(album, gene, dose) == album.draft.genes().switched(gene, dose)
}

fn as_male_and_back(album: Album, gene: Gene, dose: Dose) -> Genes {
  var trial = copy album
  trial.set_sex(:male)
  trial.change(trial.draft.portrait.with_genes(trial.draft.genes().switched(gene, dose)))
  trial.set_sex(:female)
  trial.draft.genes()
}
