// The cat that's being worked on, and the steps that Undo and Redo go through.
import extra/undo
import ./portrait { Portrait, fitted_name }

// `keeps` counts the relatives that have been kept, so it tells one cat's drafts from another's.
pub data Draft { portrait: Portrait, name: Text, keeps: Int = 0 }

pub type Album { pub readonly draft: Draft, pub readonly history: undo.History<Draft> }
  claim @history.max_steps > 0

pub fn Album.new(portrait: Portrait, name: Str) -> Album {
  Album { draft: Draft { portrait, name }, history: undo.History<Draft>.new() }
}

// This isn't a step, since the name's field has an undo of its own.
pub fn Album.rename(edit self, name: Str) { @draft.name = name }

pub fn Album.change(edit self, portrait: Portrait) {
  if portrait != @draft.portrait { @advance(Draft { ..@draft, portrait }) }
}

pub fn Album.keep(edit self, portrait: Portrait, name: Str) {
  if not @shows(portrait, name) { @advance(Draft { portrait, name, keeps: @draft.keeps + 1 }) }
}

fn Album.advance(edit self, take next: Draft) { @history.record(replace(edit @draft, next)) }

fn Album.shows(self, portrait: Portrait, name: Str) -> Bool {
  @draft.portrait == portrait and fitted_name(@draft.name) == name
}

pub type Way = back | forward

// Undoes or redoes a step, and returns false if there's none.
pub fn Album.step(edit self, way: Way) -> ignorable Bool {
  // Only a step to another cat changes the name.
  claim @draft.keeps != old @draft.keeps or @draft.name == old @draft.name

  left = copy @draft
  has_moved = if way == :back { @history.undo(edit @draft) } else { @history.redo(edit @draft) }
  if @draft.keeps == left.keeps { @draft.name = left.name }
  has_moved
}

// Goes to a cat that the browser's Back or Forward has brought up. If that cat isn't among the
// steps, as after a reload, they start again from it.
pub fn Album.turn_to(edit self, portrait: Portrait, name: Str) {
  claim @draft.portrait == portrait and (@draft.name == name or fitted_name(@draft.name) == name)

  if @shows(portrait, name) { return }
  for way in Way.all {
    var trial = copy self
    while trial.step(way) {
      if trial.draft.keeps != @draft.keeps and trial.shows(portrait, name) {
        self = trial
        return
      }
    }
  }

  self = Album(portrait, name)
}

// Undo brings back the first cat with its name, and Redo the relative with the name that it last
// had.
pub proof fn a_keep_costs_no_cat(album: Album, relative: Portrait, name: Str, new_name: Str) {
  require relative != album.draft.portrait or name != fitted_name(album.draft.name)

  spec trip = round_trip(album, relative, name, new_name)
  claim trip.0.portrait == relative and trip.0.name == name
  claim trip.1 == album.draft
  claim trip.2.portrait == relative and trip.2.name == new_name
}

// The draft after a keep, after a new name and Undo, and after Redo.
fn round_trip(album: Album, relative: Portrait, name: Str, new_name: Str) -> (Draft, Draft, Draft) {
  var trial = copy album
  trial.keep(relative, name)
  kept = copy trial.draft
  trial.rename(new_name)
  trial.step(:back)
  undone = copy trial.draft
  trial.step(:forward)
  (kept, undone, trial.draft)
}
