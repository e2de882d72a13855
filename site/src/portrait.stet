// All that goes into a picture. Only the cat's genes and seed affect its coat.
import ./cat { Cat }
import ./genes { Genes }
import ./pose { Pose }

pub table Eyes | label: Str | inner: Literal | outer: Literal {
  green        | "Green"    | "#d3dc7a"      | "#5c9450"
  gold         | "Gold"     | "#f7e07a"      | "#c99420"
  copper       | "Copper"   | "#f5b352"      | "#b2581a"
  blue         | "Blue"     | "#cbe8f7"      | "#4a8fcf"
}

pub table Backdrop | label: Str | glow: Literal | shade: Literal | cushion: Literal {
  teal             | "Teal"     | "#86b3aa"     | "#27504f"      | "#9c3b3d"
  rose             | "Rose"     | "#ecc3b8"     | "#a8636a"      | "#3f6660"
  ochre            | "Ochre"    | "#f0d795"     | "#a97c35"      | "#3c5580"
  midnight         | "Midnight" | "#7585b5"     | "#1e2547"      | "#b98a35"
}

const calico = Genes {
  orange: :one,
  black: :one,
  dilution: :one,
  stripe_shape: :one,
  white_patches: :one,
  hair_length: :one,
}

pub data Portrait {
  cat: Cat = Cat { genes: calico, seed: 7 },
  pose: Pose = :sitting,
  eyes: Eyes = :green,
  backdrop: Backdrop = :teal,
}
