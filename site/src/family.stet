// Parents who could have had a given cat, and the other kittens that they could have had.
import random { Rng }
import ./cat { Cat, seed_count }
import ./coat { coat_of }
import ./genes { Dose, Gene, Genes, Sex }

pub data Parents { mother: Genes, father: Genes }

// A kitten gets one copy of each gene from each parent, but a son gets no orange gene from his
// father.
spec fn Parents.could_have(self, kitten: Genes) -> Bool {
  @mother.sex == :female and @father.sex == :male and every gene: Gene {
    (mother, father) = (copies(@mother.dose(gene)), copies(@father.dose(gene)))
    on_his_x = if kitten.sex == :female { father } else { 0 }
    least = mother / 2 + if gene == :orange { on_his_x } else { father / 2 }
    most = min(mother, 1) + if gene == :orange { on_his_x } else { min(father, 1) }
    least <= copies(kitten.dose(gene)) <= most
  }
}

spec fn copies(dose: Dose) -> Int {
  match dose {
    :zero => 0
    :one => 1
    :two => 2
  }
}

// One copy of each gene, as in an egg. It lists the genes whose copy is the dominant version.
type Half = List<Gene>

fn joined(sex: Sex, egg: Half, sperm: Half) -> Genes {
  Genes.made(sex, gene => {
    from_father = sperm.has(gene) and not (gene == :orange and sex == :male)
    if egg.has(gene) and from_father {
      :two
    } else if egg.has(gene) or from_father {
      :one
    } else {
      :zero
    }
  })
}

// Where a cat's two copies differ, `heads` has the genes that it passes on the dominant one of.
fn half_of(genes: Genes, heads: [Gene]) -> Half {
  Gene.all.filter(gene => match genes.dose(gene) {
    :two => true
    :one => heads.has(gene) or (gene == :orange and genes.sex == :male)
    :zero => false
  })
}

fn toss_coins(edit rng: Rng) -> List<Gene> { Gene.all.filter(_ => rng.chance(0.5)) }

// These are made up to give lively litters, and aren't a survey of real cats.
table chance_of_dominant(gene: Gene) -> F64 {
  :all_white             => 0
  :spots                 => 0.1
  :black or :hair_length => 0.65
  else                   => 0.45
}

fn any_half(edit rng: Rng) -> Half {
  Gene.all.filter(gene => rng.chance(chance_of_dominant(gene)))
}

// Splits the cat's genes into an egg and a sperm, and invents the other half of each parent.
fn invent_parents(genes: Genes, edit rng: Rng) -> Parents {
  claim result.could_have(genes)

  egg = half_of(genes, toss_coins(edit rng))
  sperm = Gene.all.filter(
    gene => genes.dose(gene) == :two or (genes.dose(gene) == :one and not egg.has(gene))
  )
  mother = joined(:female, egg, any_half(edit rng))
  father = joined(:male, sperm, any_half(edit rng))

  // A son says nothing about his father's X.
  if genes.sex == :male and rng.chance(chance_of_dominant(:orange)) {
    return Parents { mother, father: father.switched(:orange, :one) }
  }

  Parents { mother, father }
}

fn Parents.kitten(self, edit rng: Rng) -> Genes {
  require @mother.sex == :female and @father.sex == :male
  claim @could_have(result)

  sex: Sex = if rng.chance(0.5) { :female } else { :male }
  egg = half_of(@mother, toss_coins(edit rng))
  joined(sex, egg, half_of(@father, toss_coins(edit rng)))
}

const litter_size = 4

pub data Family { mother: Cat, father: Cat, kittens: List<Cat> }

// `pairing` chooses among the possible parents, and `litter` among their litters.
pub fn family_of(genes: Genes, pairing: Int, litter: Int) -> Family {
  spec parents_shown = Parents { mother: result.mother.genes, father: result.father.genes }
  claim parents_shown.could_have(genes)
  claim every kitten in result.kittens { parents_shown.could_have(kitten.genes) }
  claim result.mother.markings.is_empty() and result.father.markings.is_empty()
  claim every kitten in result.kittens { kitten.markings.is_empty() }

  var rng = random.new(pairing), litter_rng = random.stream(pairing, litter + 1)
  parents = invent_parents(genes, edit rng)
  var kittens = List<Cat>()
  for _ in 0..litter_size {
    kittens.push(Cat { genes: parents.kitten(edit litter_rng), seed: litter_rng.below(seed_count) })
  }

  mother = Cat { genes: parents.mother, seed: rng.below(seed_count) }
  Family { mother, father: Cat { genes: parents.father, seed: rng.below(seed_count) }, kittens }
}

pub data Twin { gene: Gene, key cat: Cat }

// Each other coat that the cat would have had if just one switch were set differently.
pub fn near_twins(cat: Cat) -> List<Twin> {
  claim every twin in result {
    twin.cat.seed == cat.seed
      and twin.cat.markings == cat.markings
      and twin.cat.coat() != cat.coat()
      and twin.cat.genes.sex == cat.genes.sex
      and every gene: Gene {
        gene == twin.gene or twin.cat.genes.dose(gene) == cat.genes.dose(gene)
      }
  }

  // No coat is left out, and none is shown twice.
  claim every gene: Gene {
    every dose: Dose { is_shown(cat, gene, dose, result) }
  }

  claim every later in 0..result.size {
    every earlier in 0..later { result[earlier].cat.coat() != result[later].cat.coat() }
  }

  var twins = List<Twin>()
  doses = [Dose.one, Dose.zero, Dose.two]
  for i, gene in Gene.all {
    invariant every done in Gene.all[..i] {
      every dose: Dose { is_shown(cat, done, dose, twins) }
    }

    for j, dose in doses {
      invariant every done in doses[..j] { is_shown(cat, gene, done, twins) }

      genes = cat.genes.switched(gene, dose)
      coat = coat_of(genes)
      if coat == cat.coat() or twins.any(twin => twin.cat.coat() == coat) { continue }
      twins.push(Twin { gene, cat: Cat { ..cat, genes } })
    }
  }

  twins
}

spec fn is_shown(cat: Cat, gene: Gene, dose: Dose, twins: [Twin]) -> Bool {
  coat = coat_of(cat.genes.switched(gene, dose))
  coat == coat_of(cat.genes) or any twin in twins { coat_of(twin.cat.genes) == coat }
}
