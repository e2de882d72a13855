import ./anatomy { Part }
import ./cat { Cat, seed_count }
import ./census { census_of }
import ./coat { Length, coat_of }
import ./facing { Facing }
import ./geometry { Point }
import ./helpers { genes_like, skin_grid }
import ./pose { Pose }

// How much of the skin a kind of patch covers, from 0 to 1.
fn share(formula: Str, seed: Seed, patch: Patch) -> F64 {
  coat = coat_of(genes_like(formula))
  var covered = 0.0, whole = 0.0
  for part in Part.all {
    area = part.width * part.length
    covered += area * F64(skin_grid(part).count(spot => patch_at(coat, seed, spot) == patch))
      / 100.0
    whole += area
  }

  covered / whole
}

fn seeds_without(is_right: fn(Seed) -> Bool) -> List<Seed> {
  List.filled_by(seed_count, i => Seed(i)).filter(seed => not is_right(seed))
}

test "every seed gives as much white as the description says" {
  set_time_limit(120s)
  expect seeds_without(seed => 0.05 < share("Ss", seed, :white) < 0.5) == []
  expect seeds_without(seed => 0.5 < share("SS", seed, :white) < 0.9) == []
}

test "every seed gives a tortoiseshell or a calico both of her colors" {
  set_time_limit(120s)
  (formula, patch) = (each("Oo", "Oo Ss", "Oo SS"), each(Patch.ginger, Patch.dark))
  expect seeds_without(seed => share(formula, seed, patch) > 0.01) == []
}

// The skin whose fur shows at each point of a grid over the picture.
fn spots_in_view(pose: Pose, length: Length) -> List<Spot> {
  List
    .filled_by(2500, i => Point(10.0 + 20.0 * F64(i % 50), 10.0 + 20.0 * F64(i / 50)))
    .filter_map(point => pose.spot_at(point, length, :left))
}

test "every seed shows a calico's three colors, and as much white as her description says" {
  set_time_limit(600s)
  (pose, formula, least, most) = each(
    (Pose.sitting, "Oo Ss", 0.05, 0.5),
    (Pose.sleeping, "Oo Ss", 0.05, 0.3),
    (Pose.sitting, "Oo Ss ll", 0.05, 0.5),
    (Pose.sleeping, "Oo Ss ll", 0.03, 0.3),
    // These leave room for the eyes and the shadows, which are painted over the fur.
    (Pose.sitting, "Oo SS", 0.55, 0.9),
    (Pose.sleeping, "Oo SS", 0.55, 0.9),
    (Pose.sitting, "Oo SS ll", 0.55, 0.9),
    (Pose.sleeping, "Oo SS ll", 0.55, 0.9),
  )

  coat = coat_of(genes_like(formula))
  facing = each(Facing.all)
  spots = census_of(pose, coat.length).fur.map(spot => facing.spot(spot))
  wrong = seeds_without(seed => {
    seen = spots.map(spot => patch_at(coat, seed, spot))
    least < share_of(seen, :white) < most and Patch.all.all(patch => share_of(seen, patch) > 0.01)
  })

  expect wrong == []
}

test "a mostly white cat is white in the same places, whatever its other genes" (cat: Cat) {
  coat = coat_of(cat.genes.switched(:white_patches, :two).switched(:all_white, :zero))
  calico = coat_of(genes_like("Oo SS"))
  for spot in Part.all.flat_map(skin_grid) {
    expect (patch_at(coat, cat.seed, spot) == :white)
      == (patch_at(calico, cat.seed, spot) == :white)
  }
}

test "every seed leaves color in view on a mostly white cat's body, and the next seed moves it" {
  set_time_limit(300s)
  coat = coat_of(genes_like("SS"))
  body = spots_in_view(each(Pose.all), coat.length).filter(spot => spot.part is :flank | :haunch)
  wrong = seeds_without(seed => {
    next = (seed + 1) % seed_count
    colored = body.count(spot => patch_at(coat, seed, spot) != :white)
    moved = body.count(spot => patch_at(coat, seed, spot) != patch_at(coat, next, spot))
    colored > body.size / 10 and moved > body.size / 20
  })

  expect wrong == []
}

fn share_of(seen: [Patch], patch: Patch) -> F64 {
  F64(seen.count(other => other == patch)) / F64(seen.size)
}

test "another seed moves the patches" {
  coat = coat_of(genes_like(each("Oo", "SS")))
  (one, other) = each((1, 2), (8783, 152))
  expect skin_grid(:flank).count(spot => patch_at(coat, one, spot) != patch_at(coat, other, spot))
    > 10
}

test "a little white is on the chest and the toes, and not on the tail" (seed: Seed) {
  coat = coat_of(genes_like("Ss"))
  expect patch_at(coat, seed, Spot { part: :chest, along: 0.5, across: 0.5 }) == :white
  expect patch_at(coat, seed, Spot { part: :left_leg, along: 1.0, across: 0.5 }) == :white
  expect skin_grid(:tail).all(spot => patch_at(coat, seed, spot) == :dark)
}
