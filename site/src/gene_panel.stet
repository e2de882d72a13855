// The switches, and what they're hiding from each other.
import icons { Icon }
import ./coat { coat_of }
import ./genes { Gene, Genes, Sex }
import ./hiding { carried, covers, effect, hidden_by }
import ./studio
import ./wording { listed }

table purpose(gene: Gene) -> Str {
  :orange        => "Rides on the X chromosome"
  :black         => "The shade of the dark pigment"
  :dilution      => "Pales black to gray, orange to cream"
  :tabby         => "Lets a pattern show in dark fur"
  :stripe_shape  => "Mackerel or classic"
  :spots         => "Breaks the stripes apart"
  :white_patches => "Socks, bib and blaze"
  :all_white     => "Covers every color"
  :hair_length   => "Sleek or fluffy"
}

pub view GenePanel(genes: Genes) {
  <div class="switches">
    <div class="gene" role="radiogroup" aria-label="Sex">
      <div><strong>"Sex"</strong><small>"Two X chromosomes, or one"</small></div>
      <div class="positions">
        for sex in Sex.all {
          <Position
            name="sex"
            letters={sex.chromosomes}
            meaning={sex.name}
            is_on={genes.sex == sex}
            on.pick={studio.set_sex(sex)}
          />
        }
      </div>
    </div>
    for gene in Gene.all { <Switch genes={genes} gene={gene}/> }
  </div>
  <Hiding genes={genes}/>
}

view Switch(genes: Genes, gene: Gene) {
  live hider = hidden_by(genes, gene)

  <div class="gene" class.masked={@hider is not none} role="radiogroup" aria-label={gene.title}>
    <div>
      <strong>{gene.title}</strong>
      if @hider is some(hider) {
        <small class="hider">
          <Icon name={icons.eye_off}/>"Hidden by {hider.title} ({genes.letters(hider)})"
        </small>
      } else {
        <small>{purpose(gene)}</small>
      }
    </div>
    <div class="positions">
      for dose in genes.sex.doses(gene) {
        switched = genes.switched(gene, dose)
        <Position
          name="gene-{gene.name}"
          letters={switched.letters(gene)}
          meaning={effect(switched, gene)}
          is_on={switched == genes}
          on.pick={studio.set_genes(switched)}
        />
      }
    </div>
  </div>
}

view Position(name: HtmlName, letters: Str, meaning: Str, is_on: Bool, on.pick) {
  <label class="choice">
    <input type="radio" name={name} checked={is_on} on.change={on.pick()}/>
    <b>{letters}</b>" "<span>{meaning}</span>
  </label>
}

view Hiding(genes: Genes) {
  <section class="hiding" aria-label="What's hiding">
    <h2>"What's hiding under this coat"</h2>
    for cover in covers(genes) {
      <p>
        <strong>
          "{named(genes, cover.hider)} hides {listed(cover.hidden.map(gene => named(genes, gene)))}."
        </strong>
        " {cover.reason()}"
      </p>
    }
    if covers(genes).is_empty() {
      <p>
        <strong>"No gene is completely hidden."</strong>
        " Each one has a say in this coat. Switch Orange or All white to see one gene cover others."
      </p>
    }
    if coat_of(genes).striping == :in_orange {
      <p>
        <strong>"Tabby (aa) hides the pattern in the dark patches."</strong>
        " Orange fur ignores it, so the pattern still shows there."
      </p>
    }
    if not carried(genes).is_empty() {
      <p>
        <strong>"Carries {listed(carried(genes))}."</strong>
        " One copy is too few to show, but a kitten can inherit it."
      </p>
    }
  </section>
}

fn named(genes: Genes, gene: Gene) -> Text { "{gene.title} ({genes.letters(gene)})" }
