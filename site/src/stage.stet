// The portrait, with its label and the controls that don't change the genes.
import icons { Icon }
import ./cat { Seed, parse_seed, seed_count }
import ./easel { Easel }
import ./facing { Facing }
import ./link { Field }
import ./painting
import ./portrait { Portrait }
import ./pose { Pose }
import ./studio
import ./wording { listed }

pub view Stage(portrait: Portrait, is_painting: Bool) {
  live description = portrait.cat.description()

  <div class="stage">
    <Easel
      portrait={portrait}
      name={studio.shown_name}
      is_painting={is_painting}
      on.paint={painting.paint(value)}
    />
    <div class="tools">
      <div class="posing">
        <PosePicker chosen={portrait.pose}/>
        <TurnButton facing={portrait.facing}/>
      </div>
      if studio.guest is none {
        <SeedPicker seed={portrait.cat.seed}/>
      } else {
        <div class="seed">
          <button on.click={studio.dismiss_guest()}>"Back to my cat"</button>
          <button on.click={studio.keep_guest()}>"Keep this one"</button>
        </div>
      }
    </div>
    if not studio.damaged_fields.is_empty() { <LinkNotice fields={studio.damaged_fields}/> }
    <section class="placard" aria-label="Coat description" aria-live="polite">
      if studio.guest is some(guest) { <small>"Your cat's {guest.relation}"</small> }
      <h2>{@description.title}</h2>
      <p>{@description.detail}</p>
      <code>{portrait.cat.genes.formula()}</code>
    </section>
  </div>
}

view LinkNotice(fields: [Field]) {
  <div class="notice alert warning" role="status">
    <p>"This link was incomplete or damaged, so the page {repairs(fields)}."</p>
    <button class="ghost small" on.click={studio.dismiss_notice()}>"Dismiss"</button>
  </div>
}

fn repairs(fields: [Field]) -> Text {
  parts = listed(fields.filter(field => field != :markings).map(field => "the {field.name}"))
  if not fields.has(:markings) { return "filled in {parts}" }
  "{if parts.is_empty() { "" } else { "filled in {parts}, and " }}left out the markings"
}

view PosePicker(chosen: Pose) {
  claim before studio.change(changed) {
    changed.cat == studio.portrait.cat and changed.facing == studio.portrait.facing
  }

  <div class="segmented" role="group" aria-label="Pose">
    for pose in Pose.all {
      <button
        aria-pressed={pose == chosen}
        on.click={studio.change(Portrait { ..studio.portrait, pose })}
      >
        {pose.label}
      </button>
    }
  </div>
}

view TurnButton(facing: Facing) {
  // A press changes the direction and nothing else, so a second one gives back the first portrait.
  claim before studio.change(changed) {
    changed.facing != studio.portrait.facing
      and Portrait { ..changed, facing: studio.portrait.facing } == studio.portrait
  }

  <div class="segmented">
    <button
      aria-pressed={facing == :right}
      on.click={
        studio.change(Portrait { ..studio.portrait, facing: studio.portrait.facing.turned() })
        painting.warn_of_turn()
      }
    >
      "Turn around"
    </button>
  </div>
}

view SeedPicker(seed: Seed) {
  claim before studio.change(changed) {
    changed.cat.genes == studio.portrait.cat.genes
      and changed.cat.markings == studio.portrait.cat.markings
      and changed.facing == studio.portrait.facing
  }

  var typed = "{seed}"
  live typed_seed = parse_seed(@typed)

  task follow_seed {
    restart on seed

    @typed = "{seed}"
  }

  <div class="seed">
    <label>
      "Seed"
      <input
        inputmode="numeric"
        aria-invalid={@typed_seed is none}
        value={edit @typed}
        on.change={if @typed_seed is some(chosen) { studio.set_seed(chosen) }}
      />
    </label>
    <button on.click={studio.shuffle()}><Icon name={icons.dices}/>"Shuffle"</button>
  </div>
  if @typed_seed is none {
    <p class="danger" role="alert">"A seed is a whole number from 0 to {seed_count - 1}."</p>
  }
}
