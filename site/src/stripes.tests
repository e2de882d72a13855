// The mean width of the marks that are crossed on the way from the shoulder to the hip.
fn mark_width(pattern: Pattern, seed: Seed) -> Int {
  var marks = 0, covered = 0
  for across in [0.3, 0.45, 0.6, 0.75] {
    var was_dark = false
    for step in 0..680 {
      is_dark =
        stripe_at(pattern, seed, Spot { part: :flank, along: F64(step) / 680.0, across }) > 0.5
      if is_dark { covered += 1 }
      if is_dark and not was_dark { marks += 1 }
      was_dark = is_dark
    }
  }

  covered / marks
}

test "broad swirls are at least half as wide again as narrow stripes" (seed: Seed) {
  expect 2 * mark_width(:classic, seed) >= 3 * mark_width(:mackerel, seed)
}
