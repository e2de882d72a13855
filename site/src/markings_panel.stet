// Painting markings by hand, and the list of them.
import icons { Icon }
import widgets/toasts
import ./coat { coat_of }
import ./choices { Choices }
import ./genes { Genes }
import ./marking { Marking, Markings, Nib, coat_has, grown_as, max_markings }
import ./palette { excuse, needed_for, shade, shade_name }
import ./patches { Patch }
import ./placing { Gesture }
import ./portrait { Portrait }
import ./studio
import ./verdict { Verdict, verdicts }
import ./wording { capitalized }

const colors = [Patch.white, Patch.dark, Patch.ginger]

var picked = Patch.white
var nib = Nib.large

live lacking = colors.filter(patch => not coat_has(studio.portrait.cat.coat(), patch))

// Another color stands in for one that the coat has lost since it was picked.
live color = if @lacking.has(@picked) {
  colors.first_where(patch => not @lacking.has(patch)) else panic("every coat has a color")
} else {
  @picked
}

live rows = verdicts(studio.portrait.cat, studio.portrait.facing)

pub fn paint(gesture: Gesture) {
  // Painting adds one marking after the others, and changes nothing else about the cat.
  claim before studio.change(changed) {
    (before, after) = (studio.portrait.cat, changed.cat)
    after.genes == before.genes
      and after.seed == before.seed
      and after.markings.size == before.markings.size + 1
      and after.markings[..before.markings.size] == before.markings
  }

  Portrait { cat, pose, facing, .. } = studio.portrait
  marking = gesture.marking(pose, cat.coat().length, @color, @nib, facing) else return
  markings = Markings.of(cat.markings + [marking]) else {
    toasts.show("A cat can have {max_markings} markings. Remove one to add another.", kind: :error)
    return
  }

  studio.set_markings(markings)
  if @rows.last()?.absence is some(absence) {
    toasts.show(
      "That marking is kept, but it doesn't show. {excuse(cat.genes, absence)}",
      kind: :warning,
    )
  }
}

// It's for just after a turn, and is about the person's own cat even if a relative is visiting.
pub fn warn_of_turn() {
  lost = @rows.count(row => row.absence is some(:until_turned_back(_)))
  if lost == 0 { return }
  subject = if lost == 1 { "A marking is" } else { "{lost} markings are" }
  toasts.show("{subject} set aside until your cat turns back.", kind: :warning)
}

fn remove(index: Int) {
  var markings: List<Marking> = copy studio.portrait.cat.markings
  markings.remove(index)
  studio.set_markings(markings)
}

pub view MarkingsPanel(genes: Genes) {
  // On a phone, the tabs can be at the very bottom of the window.
  task bring_palette_into_view {
    await next_draw()
    Window.scroll_into_view("palette")
  }

  <div class="stack">
    <div id="palette" class="questions">
      <Choices
        name="paint"
        title="Color"
        options={colors}
        disabled={@lacking}
        chosen={@color}
        on.pick={@picked = value}
      >
        view label(patch) {
          <Shade genes={genes} patch={patch}/>
          if @lacking.has(patch) { " "<small>"needs {needed_for(genes, patch)}"</small> }
        }
      </Choices>
      <Choices name="nib" title="Size" options={Nib.all} chosen={@nib} on.pick={@nib = value}>
        view label(choice) { {choice.label} }
      </Choices>
    </div>
    <p class="muted">
      "Click or tap your cat for a spot, or drag the mouse for a streak."
      " Each marking stays within the body part where it begins."
    </p>
    <section class="stack matches" aria-label="Your markings" tabindex="-1">
      <div class="heading">
        <h2 role="status">"{@rows.size} of {max_markings} markings"</h2>
        <button class="ghost small" disabled={@rows.is_empty()} on.click={studio.set_markings([])}>
          "Clear all"
        </button>
      </div>
      if @rows.is_empty() {
        <p class="muted">"There are none yet. Try a white tip for the tail."</p>
      }
      <ol class="markings">
        for i, row in @rows key i { <Row genes={genes} verdict={row} index={i}/> }
      </ol>
    </section>
  </div>
}

view Shade(genes: Genes, patch: Patch) {
  <i class="swatch fur-{shade(genes, patch).name}"></i>{capitalized(shade_name(genes, patch))}
}

view Row(genes: Genes, verdict: Verdict, index: Int) {
  Verdict { marking, absence } = verdict
  grown = grown_as(marking.patch, coat_of(genes)) else marking.patch

  <li>
    <div>
      <p>
        <b>{marking.part.label}</b>" "
        <span><Shade genes={genes} patch={grown}/></span>" "
        <small>{form(marking)}</small>
      </p>
      if absence is some(why) {
        <small class="hider"><Icon name={icons.eye_off}/>{excuse(genes, why)}</small>
      }
    </div>
    <button
      class="ghost small"
      aria-label="Remove marking {index + 1}, {marking.part.label}"
      on.click={remove(index)}
    >
      "Remove"
    </button>
  </li>
}

fn form(marking: Marking) -> Text {
  if marking.nib == :whole { return marking.nib.label }
  "{marking.nib.label} {if marking.is_streak() { "streak" } else { "spot" }}"
}
