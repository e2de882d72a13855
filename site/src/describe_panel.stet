// Working backward: questions about a real cat, and the gene settings that fit the answers.
import ./cat { Cat }
import ./coat { Color, Length, Pattern, Striping, White }
import ./choices { Choices }
import ./genes { Sex }
import ./recipe { Recipe }
import ./sighting { Sighting }
import ./studio
import ./thumbnail { Thumbnail }
import ./wording { describe, listed }

const page_size = 4

var sighting = Sighting {}
live recipes = @sighting.recipes()

pub view DescribePanel() {
  <div class="stack">
    <div class="heading">
      <h2>"What does your cat look like?"</h2>
      <button
        class="ghost small"
        disabled={@sighting == Sighting {}}
        on.click={@sighting = Sighting {}}
      >
        "Clear answers"
      </button>
    </div>
    <div class="questions"><Questions/></div>
    if @sighting.snag() is some(snag) {
      <div class="hiding" role="alert">
        <h2>"No genes here make that coat"</h2><p>{snag.explanation}</p>
      </div>
    } else {
      <Matches key={@sighting}/>
    }
  </div>
}

view Questions() {
  <Choices
    name="color"
    title="Color"
    options={or_unsure(Color.all)}
    chosen={@sighting.color}
    on.pick={@sighting.color = value}
  >
    view label(answer) {
      if answer is some(color) { <i class="swatch fur-{color.name}"></i> }
      {answer?.label else unsure}
    }
  </Choices>
  <Choices
    name="striping"
    title="Stripes show"
    options={or_unsure(Striping.all)}
    chosen={@sighting.striping}
    on.pick={@sighting.striping = value}
  >
    view label(answer) { {answer?.label else unsure} }
  </Choices>
  <Choices
    name="pattern"
    title="Pattern"
    options={or_unsure(Pattern.all)}
    chosen={@sighting.pattern}
    on.pick={@sighting.pattern = value}
  >
    view label(answer) { {answer?.label else unsure} }
  </Choices>
  <Choices
    name="white"
    title="White patches"
    options={or_unsure(White.all)}
    chosen={@sighting.white}
    on.pick={@sighting.white = value}
  >
    view label(answer) { {answer?.label else unsure} }
  </Choices>
  <Choices
    name="hair"
    title="Hair"
    options={or_unsure(Length.all)}
    chosen={@sighting.length}
    on.pick={@sighting.length = value}
  >
    view label(answer) { {answer?.label else unsure} }
  </Choices>
  <Choices
    name="sex"
    title="Sex"
    options={or_unsure(Sex.all)}
    chosen={@sighting.sex}
    on.pick={@sighting.sex = value}
  >
    view label(answer) { {answer?.label else unsure} }
  </Choices>
}

const unsure = "Not sure"

fn or_unsure<T: Copy>(answers: [T]) -> List<T?> {
  var options: List<T?> = [none]
  for answer in answers { options.push(some(answer)) }
  options
}

view Matches() {
  var limit = page_size
  live setting_count = @recipes.sum(recipe => recipe.setting_count())

  <section class="stack matches">
    <h2 role="status">
      "Found {@recipes.size.with_noun("coat", "coats")}, from {settings(@setting_count)}"
    </h2>
    <ul class="recipes">
      for recipe in @recipes[..min(@limit, @recipes.size)] { <Match recipe={recipe}/> }
    </ul>
    if @limit < @recipes.size {
      <button on.click={@limit += 2 * page_size}>"Show more coats"</button>
    }
  </section>
}

fn settings(count: Int) -> Text { count.with_noun("gene setting", "gene settings") }

view Match(recipe: Recipe) {
  // "Try on" gives the cat this match's coat and sex, and keeps its seed, markings and direction.
  claim before studio.change(changed) {
    changed.cat.coat() == recipe.coat
      and recipe.suits(changed.cat.genes.sex)
      and changed.cat.seed == studio.portrait.cat.seed
      and changed.cat.markings == studio.portrait.cat.markings
      and changed.facing == studio.portrait.facing
  }

  live cat = Cat { ..studio.portrait.cat, genes: recipe.nearest(studio.portrait.cat.genes) }
  live title = describe(recipe.coat).title
  live is_worn = @cat == studio.portrait.cat

  <li class.worn={@is_worn}>
    <Thumbnail cat={@cat}/>
    <div>
      <h3>{@title}</h3>
      <p class="needs">
        for need in recipe.needs() { <code>{need}</code> }
      </p>
      <small>
        "{settings(recipe.setting_count())}."
        free = recipe.free_genes().map(gene => "{gene.title}")
        if not free.is_empty() { " {listed(free)} can be set any way." }
      </small>
    </div>
    <button
      aria-pressed={@is_worn}
      aria-label="Try on {@title}"
      on.click={studio.try_on(@cat.genes)}
    >
      "Try on"
    </button>
  </li>
}
