import ./anatomy { Part, Spot }
import ./coat { Pattern, coat_of }
import ./helpers { genes_like, skin_grid }
import ./patches { patch_at }
import ./stripes { stripe_at }

// A sum that changes if the fur at any spot does, on every hundredth seed.
fn fingerprint(fur_at: fn(Seed, Spot) -> Int) -> Int {
  spots = Part.all.flat_map(skin_grid)
  var sum = 0
  for seed in 0..seed_count by 100 {
    for spot in spots { sum = (31 * sum + fur_at(seed, spot)) % 1_000_000_007 }
  }

  sum
}

test "a bookmarked cat keeps its patches" {
  coats = ["Ss", "Oo", "Oo Ss", "Oo SS"].map(formula => coat_of(genes_like(formula)))
  expect coats.map(coat => fingerprint((seed, spot) => Int(patch_at(coat, seed, spot))))
    == [253088679, 708459105, 770717113, 823955170]
}

test "a bookmarked tabby keeps its stripes, swirls and spots" {
  sums = Pattern.all.map(pattern => {
    fingerprint((seed, spot) => if stripe_at(pattern, seed, spot) > 0.5 { 1 } else { 0 })
  })

  expect sums == [796555489, 324149915, 749341159]
}
