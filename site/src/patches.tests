import ./anatomy { Part }
import ./coat { coat_of }
import ./helpers { genes_like }

fn grid(part: Part) -> List<Spot> {
  List.filled_by(100, i => Spot {
    part,
    along: (F64(i / 10) + 0.5) / 10.0,
    across: (F64(i % 10) + 0.5) / 10.0,
  })
}

// How much of the skin a kind of patch covers, from 0 to 1.
fn share(formula: Str, seed: Seed, patch: Patch) -> F64 {
  coat = coat_of(genes_like(formula))
  var covered = 0.0, whole = 0.0
  for part in Part.all {
    area = part.width * part.length
    covered += area * F64(grid(part).count(spot => patch_at(coat, seed, spot) == patch)) / 100.0
    whole += area
  }

  covered / whole
}

fn seeds_without(is_right: fn(Seed) -> Bool) -> List<Seed> {
  List.filled_by(seed_count, i => Seed(i)).filter(seed => not is_right(seed))
}

test "every seed gives as much white as the description says" {
  set_time_limit(120s)
  expect seeds_without(seed => 0.05 < share("Ss", seed, :white) < 0.5) == []
  expect seeds_without(seed => 0.5 < share("SS", seed, :white) < 0.9) == []
}

test "every seed gives a tortoiseshell or a calico both of her colors" {
  set_time_limit(120s)
  (formula, patch) = (each("Oo", "Oo Ss", "Oo SS"), each(Patch.ginger, Patch.dark))
  expect seeds_without(seed => share(formula, seed, patch) > 0.01) == []
}

test "another seed moves the patches" {
  coat = coat_of(genes_like(each("Oo", "SS")))
  expect grid(:flank).count(spot => patch_at(coat, 1, spot) != patch_at(coat, 2, spot)) > 10
}

test "a little white is on the chest and the toes, and not on the tail" (seed: Seed) {
  coat = coat_of(genes_like("Ss"))
  expect patch_at(coat, seed, Spot { part: :chest, along: 0.5, across: 0.5 }) == :white
  expect patch_at(coat, seed, Spot { part: :left_leg, along: 1.0, across: 0.5 }) == :white
  expect grid(:tail).all(spot => patch_at(coat, seed, spot) == :dark)
}
