import ./anatomy { Part }
import ./coat { coat_of }
import ./geometry { Point }
import ./helpers { genes_like }
import ./pose { Pose }

fn grid(part: Part) -> List<Spot> {
  List.filled_by(100, i => Spot {
    part,
    along: (F64(i / 10) + 0.5) / 10.0,
    across: (F64(i % 10) + 0.5) / 10.0,
  })
}

// How much of the skin a kind of patch covers, from 0 to 1.
fn share(formula: Str, seed: Seed, patch: Patch) -> F64 {
  coat = coat_of(genes_like(formula))
  var covered = 0.0, whole = 0.0
  for part in Part.all {
    area = part.width * part.length
    covered += area * F64(grid(part).count(spot => patch_at(coat, seed, spot) == patch)) / 100.0
    whole += area
  }

  covered / whole
}

fn seeds_without(is_right: fn(Seed) -> Bool) -> List<Seed> {
  List.filled_by(seed_count, i => Seed(i)).filter(seed => not is_right(seed))
}

test "every seed gives as much white as the description says" {
  set_time_limit(120s)
  expect seeds_without(seed => 0.05 < share("Ss", seed, :white) < 0.5) == []
  expect seeds_without(seed => 0.5 < share("SS", seed, :white) < 0.9) == []
}

test "every seed gives a tortoiseshell or a calico both of her colors" {
  set_time_limit(120s)
  (formula, patch) = (each("Oo", "Oo Ss", "Oo SS"), each(Patch.ginger, Patch.dark))
  expect seeds_without(seed => share(formula, seed, patch) > 0.01) == []
}

// The skin that shows at each point of a grid over the picture.
fn spots_in_view(pose: Pose) -> List<Spot> {
  List
    .filled_by(2500, i => Point(10.0 + 20.0 * F64(i % 50), 10.0 + 20.0 * F64(i / 50)))
    .filter_map(point => pose.spot_at(point))
}

test "every seed shows a calico's three colors, and when she sits, the right amount of white" {
  set_time_limit(300s)
  (pose, formula, least, most) = each(
    (Pose.sitting, "Oo Ss", 0.05, 0.5),
    (Pose.sitting, "Oo SS", 0.5, 0.9),
    (Pose.sleeping, "Oo Ss", 0.05, 0.3),
    // She lies on much of her white. README.md asks the owner whether that matters.
    (Pose.sleeping, "Oo SS", 0.3, 0.9),
  )

  (spots, coat) = (spots_in_view(pose), coat_of(genes_like(formula)))
  wrong = seeds_without(seed => {
    seen = spots.map(spot => patch_at(coat, seed, spot))
    least < share_of(seen, :white) < most and Patch.all.all(patch => share_of(seen, patch) > 0.01)
  })

  expect wrong == []
}

fn share_of(seen: [Patch], patch: Patch) -> F64 {
  F64(seen.count(other => other == patch)) / F64(seen.size)
}

test "another seed moves the patches" {
  coat = coat_of(genes_like(each("Oo", "SS")))
  expect grid(:flank).count(spot => patch_at(coat, 1, spot) != patch_at(coat, 2, spot)) > 10
}

test "a little white is on the chest and the toes, and not on the tail" (seed: Seed) {
  coat = coat_of(genes_like("Ss"))
  expect patch_at(coat, seed, Spot { part: :chest, along: 0.5, across: 0.5 }) == :white
  expect patch_at(coat, seed, Spot { part: :left_leg, along: 1.0, across: 0.5 }) == :white
  expect grid(:tail).all(spot => patch_at(coat, seed, spot) == :dark)
}
