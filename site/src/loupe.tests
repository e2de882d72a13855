import ./helpers { genes_like }

fn on_tail(formula: Str) -> Text {
  explain(
    Cat { genes: genes_like(formula), seed: 7 },
    Spot { part: :tail, along: 0.5, across: 0.5 },
  )
}

test "a color is put down to the genes that made it" {
  expect on_tail("OY dd") == "Tail: cream, from OY and dd"
  expect on_tail("bb Dd") == "Tail: chocolate pigment, from bb and Dd"
  expect on_tail("Ww SS") == "Tail: white, since Ww keeps out all pigment"
}
