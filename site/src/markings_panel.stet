// The Markings tab: the colors and sizes to choose from, and the list of markings.
import icons { Icon }
import ./coat { coat_of }
import ./choices { Choices }
import ./genes { Genes }
import ./marking { Marking, Nib, grown_as, max_markings }
import ./painting
import ./palette { excuse, needed_for, shade, shade_name }
import ./patches { Patch }
import ./studio
import ./verdict { Verdict }
import ./wording { capitalized }

pub view MarkingsPanel(genes: Genes) {
  // On a phone, the tabs can be at the very bottom of the window.
  task bring_palette_into_view {
    await next_draw()
    Window.scroll_into_view("palette")
  }

  <div class="stack">
    <div id="palette" class="questions">
      <Choices
        name="paint"
        title="Color"
        options={painting.colors}
        disabled={painting.lacking}
        chosen={painting.color}
        on.pick={painting.pick_color(value)}
      >
        view label(patch) {
          <Shade genes={genes} patch={patch}/>
          if painting.lacking.has(patch) { " "<small>"needs {needed_for(genes, patch)}"</small> }
        }
      </Choices>
      <Choices
        name="nib"
        title="Size"
        options={Nib.all}
        chosen={painting.nib}
        on.pick={painting.pick_nib(value)}
      >
        view label(choice) { {choice.label} }
      </Choices>
    </div>
    <p class="muted">
      "Click or tap your cat for a spot, or drag the mouse for a streak."
      " Each marking stays within the body part where it begins."
    </p>
    <section class="stack matches" aria-label="Your markings" tabindex="-1">
      <div class="heading">
        <h2 role="status">"{painting.rows.size} of {max_markings} markings"</h2>
        <button
          class="ghost small"
          disabled={painting.rows.is_empty()}
          on.click={studio.set_markings([])}
        >
          "Clear all"
        </button>
      </div>
      if painting.rows.is_empty() {
        <p class="muted">"There are none yet. Try a white tip for the tail."</p>
      }
      <ol class="markings">
        for i, row in painting.rows key i { <Row genes={genes} verdict={row} index={i}/> }
      </ol>
    </section>
  </div>
}

view Shade(genes: Genes, patch: Patch) {
  <i class="swatch fur-{shade(genes, patch).name}"></i>{capitalized(shade_name(genes, patch))}
}

view Row(genes: Genes, verdict: Verdict, index: Int) {
  Verdict { marking, absence } = verdict
  grown = grown_as(marking.patch, coat_of(genes)) else marking.patch

  <li>
    <div>
      <p>
        <b>{marking.part.label}</b>" "
        <span><Shade genes={genes} patch={grown}/></span>" "
        <small>{form(marking)}</small>
      </p>
      if absence is some(why) {
        <small class="hider"><Icon name={icons.eye_off}/>{excuse(genes, why)}</small>
      }
    </div>
    <button
      class="ghost small"
      aria-label="Remove marking {index + 1}, {marking.part.label}"
      on.click={painting.remove(index)}
    >
      "Remove"
    </button>
  </li>
}

fn form(marking: Marking) -> Text {
  if marking.nib == :whole { return marking.nib.label }
  "{marking.nib.label} {if marking.is_streak() { "streak" } else { "spot" }}"
}
