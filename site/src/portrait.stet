// All that goes into a picture. Only the cat's genes, seed and markings affect its coat.
import unicode
import ./cat { Cat }
import ./facing { Facing }
import ./genes { Genes }
import ./pelt { Tint }
import ./pose { Pose }
import ./verdict { as_shown }

pub table Eyes | label: Str | inner: Literal | outer: Literal {
  green        | "Green"    | "#d3dc7a"      | "#5c9450"
  gold         | "Gold"     | "#f7e07a"      | "#c99420"
  copper       | "Copper"   | "#f5b352"      | "#b2581a"
  blue         | "Blue"     | "#cbe8f7"      | "#4a8fcf"
}

pub table Backdrop | label: Str | glow: Literal | shade: Literal | cushion: Literal {
  teal             | "Teal"     | "#86b3aa"     | "#27504f"      | "#9c3b3d"
  rose             | "Rose"     | "#ecc3b8"     | "#a8636a"      | "#3f6660"
  ochre            | "Ochre"    | "#f0d795"     | "#a97c35"      | "#3c5580"
  midnight         | "Midnight" | "#7585b5"     | "#1e2547"      | "#b98a35"
}

pub table Frame | label: Str | light: Tint         | dark: Tint {
  gilt          | "Gilt"     | Tint(255, 226, 138) | Tint(128, 84, 22)
  walnut        | "Walnut"   | Tint(152, 100, 62)  | Tint(48, 26, 16)
  silver        | "Silver"   | Tint(246, 247, 250) | Tint(104, 108, 120)
  ebony         | "Ebony"    | Tint(84, 80, 84)    | Tint(12, 10, 12)
}

const calico = Genes {
  orange: :one,
  black: :one,
  dilution: :one,
  stripe_shape: :one,
  white_patches: :one,
  hair_length: :one,
}

pub data Portrait {
  cat: Cat = Cat { genes: calico, seed: 7 },
  pose: Pose = :sitting,
  facing: Facing = :left,
  eyes: Eyes = :green,
  backdrop: Backdrop = :teal,
  frame: Frame = :gilt,
}

pub fn Portrait.with_genes(self, genes: Genes) -> Portrait {
  Portrait { ..self, cat: Cat { ..@cat, genes } }
}

pub const max_typed_name_length = 30

// This leaves room for an ending such as "'s twin with Spsp".
const max_name_length = 50

// A name is fitted for show just as it is when it's read from a link, so a link loses none of it.
pub fn fitted_name(written: Str) -> Text {
  var name = ""
  for char in unicode.trim(written).chars {
    if name.char_count() == max_name_length { break }
    name.push_char(char)
  }

  unicode.trim(name)
}

// The three lines under a saved picture, from the largest to the smallest. Turning changes none.
pub fn Portrait.caption(self, name: Str) -> (Text, Text, Text) {
  heading = if name.is_empty() { "Portrait of a Cat" } else { name }

  // This asks about the unturned cat, so that a pair of portraits has one caption.
  credit = if as_shown(@cat, :left).markings.is_empty() { "" } else { " · marked by hand" }
  (heading, @cat.description().title, "{@cat.genes.formula()} · seed {@cat.seed}{credit}")
}

// ASCII's punctuation is dropped, since some of it isn't allowed in a file's name.
pub fn file_name(name: Str) -> Text {
  var letters = ""
  for char in name.lower_ascii().chars {
    if char is 'a'..='z' | '0'..='9' | ' ' | '-' or char > '~' { letters.push_char(char) }
  }

  "{if letters.is_blank() { "cat" } else { letters.words().list().join("-") }}-portrait.png"
}
