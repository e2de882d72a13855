import ./coat { coat_of }
import ./helpers { genes_like }

fn title(formula: Str) -> Text { describe(coat_of(genes_like(formula))).title }

fn sentence(formula: Str) -> Text { describe(coat_of(genes_like(formula))).detail }

test "black, chocolate and orange each have a dilute form" {
  expect title("Bb Dd") == "Solid black shorthair"
  expect title("dd") == "Solid blue shorthair"
  expect title("bb") == "Solid chocolate shorthair"
  expect title("bb dd ll") == "Solid lilac longhair"
  expect title("OY Ll") == "Orange mackerel tabby shorthair"
  expect title("OO bb dd mcmc") == "Cream classic tabby shorthair"
}

test "one tabby copy shows the pattern, and spots win over the stripes' shape" {
  expect title("Aa Mcmc") == "Brown mackerel tabby shorthair"
  expect title("AA mcmc dd Ss") == "Blue classic tabby and white shorthair"
  expect title("AA mcmc Spsp") == "Brown spotted tabby shorthair"
  expect title("aa mcmc SpSp SS") == "White and black shorthair"
}

test "a female with one orange copy is a tortoiseshell, or with white a calico" {
  expect title("Oo") == "Tortoiseshell shorthair"
  expect title("Oo bb") == "Chocolate tortoiseshell shorthair"
  expect title("Oo dd SS") == "Mostly white dilute calico shorthair"
  expect title("Oo bb dd Aa Ss") == "Lilac calico mackerel tabby shorthair"
}

test "all white covers everything but the length" {
  expect title("Oo AA SS Ww ll") == "Solid white longhair"
  expect sentence("WW") == "Short fur, white all over, with no stripes."
}

test "the detail says where the stripes and the white are" {
  expect sentence("Oo dd mcmc")
    == "Short fur, in patches of blue-gray and cream, with broad swirls only in the cream."
  expect sentence("OY Spsp ll") == "Long fur, with spots of orange on a paler ground."
  expect sentence("Aa") == "Short fur, with narrow stripes of black on a paler ground."
  expect sentence("Oo Aa Spsp") == "Short fur, in patches of black and orange, with spots in both."
  expect sentence("Ss")
    == "Short fur, black, with no stripes. White covers less than half, usually starting at the paws and chest."
  expect sentence("SS").ends_with(
    " White covers more than half, and usually leaves color mainly on the head, back and tail."
  )
}
