// The color and the size to paint with, and what painting and turning do to the cat's markings.
import widgets/toasts
import ./marking { Marking, Markings, Nib, coat_has, max_markings }
import ./palette { excuse }
import ./patches { Patch }
import ./placing { Gesture }
import ./portrait { Portrait }
import ./studio
import ./verdict { verdicts }

pub const colors = [Patch.white, Patch.dark, Patch.ginger]

var picked = Patch.white
pub var nib = Nib.large

pub live lacking = colors.filter(patch => not coat_has(studio.portrait.cat.coat(), patch))

// Another color stands in for one that the coat has lost since it was picked.
pub live color = if @lacking.has(@picked) {
  colors.first_where(patch => not @lacking.has(patch)) else panic("every coat has a color")
} else {
  @picked
}

pub fn pick_color(patch: Patch) { @picked = patch }

pub fn pick_nib(chosen: Nib) { @nib = chosen }

// What becomes of each marking on the person's own cat.
pub live rows = verdicts(studio.portrait.cat, studio.portrait.facing)

pub fn paint(gesture: Gesture) {
  // Painting adds one marking after the others, and changes nothing else about the cat.
  claim before studio.change(changed) {
    (before, after) = (studio.portrait.cat, changed.cat)
    after.genes == before.genes
      and after.seed == before.seed
      and after.markings.size == before.markings.size + 1
      and after.markings[..before.markings.size] == before.markings
  }

  Portrait { cat, pose, facing, .. } = studio.portrait
  marking = gesture.marking(pose, cat.coat().length, @color, @nib, facing) else return
  markings = Markings.of(cat.markings + [marking]) else {
    toasts.show("A cat can have {max_markings} markings. Remove one to add another.", kind: :error)
    return
  }

  studio.set_markings(markings)
  if @rows.last()?.absence is some(absence) {
    toasts.show(
      "That marking is kept, but it doesn't show. {excuse(cat.genes, absence)}",
      kind: :warning,
    )
  }
}

// It's for just after a turn, and is about the person's own cat even if a relative is visiting.
pub fn warn_of_turn() {
  lost = @rows.count(row => row.absence is some(:until_turned_back(_)))
  if lost == 0 { return }
  subject = if lost == 1 { "A marking is" } else { "{lost} markings are" }
  toasts.show("{subject} set aside until your cat turns back.", kind: :warning)
}

pub fn remove(index: Int) {
  var markings: List<Marking> = copy studio.portrait.cat.markings
  markings.remove(index)
  studio.set_markings(markings)
}
