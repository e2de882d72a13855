// The cats that might have been: littermates, and twins that differ by one switch.
import ./cat { Cat }
import ./family { family_of, near_twins }
import ./studio { Guest }
import ./thumbnail { Thumbnail }

var pairing = 0
var litter = 0

fn next_litter() {
  @litter += 1
  studio.dismiss_guest()
}

fn next_parents() {
  @pairing += 1
  studio.dismiss_guest()
}

pub view SiblingPanel(cat: Cat) {
  live relatives = family_of(cat.genes, @pairing, @litter)

  <div class="stack">
    <div class="heading">
      <h2>"Littermates who might have been"</h2>
      <button on.click={next_litter()}>"Another litter"</button>
    </div>
    <div class="cats kittens">
      for i, kitten in @relatives.kittens key i {
        <Relative
          guest={Guest {
            cat: kitten,
            relation: if kitten.genes.sex == :male { "brother" } else { "sister" },
          }}
        />
      }
    </div>
    <div class="cats parents">
      <div class="aside">
        <h3>"Their parents"</h3>
        <p>
          "This is one pair who could have had your cat. Each kitten draws its own mix of their genes. Choose any cat for a closer look."
        </p>
        <button on.click={next_parents()}>"Other parents"</button>
      </div>
      <Relative guest={Guest { cat: @relatives.mother, relation: "mother" }}/>
      <Relative guest={Guest { cat: @relatives.father, relation: "father" }}/>
    </div>
    <hgroup class="matches">
      <h2>"One switch away"</h2>
      <p>"These twins share your cat's seed, and every gene but one."</p>
    </hgroup>
    <div class="cats twins">
      for twin in near_twins(cat) {
        <Relative
          guest={Guest { cat: twin.cat, relation: "twin with {twin.cat.genes.letters(twin.gene)}" }}
        />
      }
    </div>
  </div>
}

view Relative(guest: Guest) {
  <button
    class="plain relative"
    aria-pressed={studio.guest == guest}
    on.click={if studio.guest == guest { studio.dismiss_guest() } else { studio.invite(guest) }}
  >
    <Thumbnail cat={guest.cat}/>
    <b>{guest.relation}</b>" "<span>{guest.cat.description().title}</span>
  </button>
}
