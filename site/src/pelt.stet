// Grows a cat's hairs on its skin. Nothing here knows about poses.
import ./anatomy { Part, Spot, nose }
import ./cat { Cat, Seed }
import ./coat { Coat, Dark, Ginger }
import ./facing { Facing }
import ./geometry { Point, mix, ramp }
import ./noise { cell, scatter }
import ./patches { Patch }
import ./skin { Skin, skin_of }
import ./stripes { stripe_at }

// Red, green and blue, each from 0 to 255.
pub data Tint { red: F64, green: F64, blue: F64 }

pub fn Tint.new(red: F64, green: F64, blue: F64) -> Tint { Tint { red, green, blue } }

pub fn Tint.toward(self, other: Tint, share: F64) -> Tint {
  Tint(mix(@red, other.red, share), mix(@green, other.green, share), mix(@blue, other.blue, share))
}

pub fn Tint.css(self) -> Text { "rgb({byte(@red)},{byte(@green)},{byte(@blue)})" }

fn byte(level: F64) -> Int { level.to_int_clamped(0, 255) }

// `quirk`, from 0 to 1, makes a hair lie and shine a little differently from its neighbors.
pub data Hair { spot: Spot, patch: Patch, tint: Tint, quirk: F64 }

// A hair before it has a color.
pub data Follicle { spot: Spot, quirk: F64 }

// The hairs on one part's shape, about `spacing` apart. Each comes after the ones that its tip lies
// over. They lie in the same places whichever way the cat faces, which only decides whose fur it
// is.
pub fn grow(cat: Cat, part: Part, spacing: F64, facing: Facing) -> List<Hair> {
  claim not result.is_empty()
  claim every hair in result {
    hair.spot.part == part and hair.patch == skin_of(cat).patch(facing.spot(hair.spot))
  }

  // The painter reads a hair's tint, and not its patch.
  claim every hair in result {
    identical(hair.tint, tint_at(cat.coat(), cat.seed, facing.spot(hair.spot), hair.patch))
  }

  skin = skin_of(cat)
  follicles(part, spacing, _ => true, _ => true).map(follicle => hair_at(skin, follicle, facing))
}

// Where `grow` puts its hairs, and in what order. `wants_row` is asked how far along each row is,
// and can rule it out before any of its spots are worked out.
pub fn follicles(
  part: Part,
  spacing: F64,
  wants_row: fn(F64) -> Bool,
  wants_spot: fn(Spot) -> Bool,
) -> List<Follicle> {
  claim every follicle in result { follicle.spot.part == part }

  (rows, columns) = (max(cell(part.length / spacing), 1), max(cell(part.width / spacing), 1))
  var found = List<Follicle>()
  for row in 0..rows {
    if not wants_row(1.0 - F64(row) / F64(rows)) { continue }
    for column in 0..columns {
      along = 1.0 - (F64(row) + scatter(1, column, row)) / F64(rows)
      across = (F64(column) + scatter(2, column, row)) / F64(columns)
      spot = Spot { part, along, across }
      if wants_spot(spot) {
        found.push(Follicle { spot, quirk: scatter(3, column, row) })
      }
    }
  }

  if part == :head {
    found.sort_by(follicle => -cell(follicle.spot.on_face().distance(nose)))
  }

  found
}

fn hair_at(skin: Skin, follicle: Follicle, facing: Facing) -> Hair {
  Follicle { spot, quirk } = follicle
  root = facing.spot(spot)
  patch = skin.patch(root)
  Hair { spot, patch, tint: tint_at(skin.coat, skin.seed, root, patch), quirk }
}

// For when only its shape matters.
pub fn Follicle.white_hair(self) -> Hair {
  Hair { spot: @spot, patch: :white, tint: white_fur, quirk: @quirk }
}

const white_fur = Tint(250, 246, 238)

// The color of solid fur or a stripe, and then of a tabby's paler ground.
table dark_tints(dark: Dark) -> (Tint, Tint) {
  :black     => (Tint(43, 38, 40), Tint(158, 130, 94))
  :blue      => (Tint(104, 113, 130), Tint(184, 185, 188))
  :chocolate => (Tint(98, 61, 43), Tint(196, 156, 116))
  :lilac     => (Tint(162, 144, 148), Tint(222, 209, 202))
}

table ginger_tints(ginger: Ginger) -> (Tint, Tint) {
  :orange => (Tint(198, 98, 32), Tint(240, 164, 82))
  :cream  => (Tint(226, 176, 124), Tint(248, 220, 180))
}

fn tint_at(coat: Coat, seed: Seed, spot: Spot, patch: Patch) -> Tint {
  proved require patch != :dark or coat.color.dark is not none
  proved require patch != :ginger or coat.color.ginger is not none
  claim if patch == :white { identical(result, white_fur) }
  claim if patch == :dark and coat.striping != :all_over {
    coat.color.dark is some(dark) and identical(result, dark_tints(dark).0)
  }

  (deep, ground) = match (patch, coat.color.dark, coat.color.ginger) {
    (:dark, some(dark), _) => dark_tints(dark)
    (:ginger, _, some(ginger)) => ginger_tints(ginger)
    (:white, _, _) => return white_fur
    else => panic("a patch only has a color that its coat has")
  }

  pattern = coat.pattern else return deep
  if patch == :dark and coat.striping != :all_over { return deep }
  ground
    .toward(Tint(250, 234, 208), 0.7 * paleness(spot))
    .toward(deep, stripe_at(pattern, seed, spot))
}

// A tabby is palest on its muzzle, round its eyes and down its front.
fn paleness(spot: Spot) -> F64 {
  match spot.part {
    :head => {
      face = spot.on_face()
      eye_distance = Point(face.x.abs(), 1.15 * face.y).distance(Point(64, -6))
      max(
        ramp(face.distance(Point(0, 92)), 72, 36),
        0.8 * ramp(eye_distance, 52, 30) * ramp(face.y, -50, 20),
      )
    }
    :chest => 0.65 * ramp(spot.off_center(), 0.7, 0.1)
    :left_leg | :right_leg | :hind_paw => 0.4 * ramp(spot.along, 0.7, 1)
    else => 0
  }
}
