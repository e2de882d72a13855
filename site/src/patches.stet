// Where a seed puts the white, the orange and the dark fur. Nothing here knows about poses.
import ./anatomy { Spot }
import ./cat { Seed }
import ./coat { Coat }
import ./geometry { Point, mix, ramp }
import ./noise { hills, scatter }
import ./streams { Stream }

pub type Patch = white | ginger | dark

pub fn patch_at(coat: Coat, seed: Seed, spot: Spot) -> Patch {
  // No seed can grow a color that the description doesn't have.
  claim if result == :white { coat.color == :white or coat.white != :no_patches }
  claim if result == :ginger { coat.color.ginger is not none }
  claim if result == :dark { coat.color.dark is not none }

  if coat.color == :white or is_in_white_patch(coat, seed, spot) { return :white }
  if coat.color.dark is none { return :ginger }
  if coat.is_tortoiseshell() and is_in_orange_patch(coat, seed, spot) { :ginger } else { :dark }
}

fn is_in_white_patch(coat: Coat, seed: Seed, spot: Spot) -> Bool {
  if coat.white == :no_patches { return false }
  point = spot.on_chart()
  luck = 0.25 * hills(Stream.white_patches.of(seed), point, 105)
    + 0.06 * hills(Stream.white_edges.of(seed), point, 36)
  if coat.white == :little { return remoteness(spot) + luck > 0.74 }
  match spot.part {
    :left_ear | :right_ear => false
    :head => remoteness(spot) + 0.5 * luck > 0.15
    :flank | :haunch => island_at(seed, spot) is none
    // A sleeping longhair's plume is a quarter of what shows, so it can't all be colored.
    :tail => spot.along + 0.25 * luck > 0.42
    :chest | :left_leg | :right_leg | :hind_paw => true
  }
}

// The body is most of what a sleeping cat shows. So on a mostly white one, a seed can't choose how
// much of it is colored, but only where a few islands of color lie. Each has its center between two
// corners of the chart.
const islands: List<(Point, Point)> = [
  (Point(280, 130), Point(390, 260)),
  (Point(280, 280), Point(390, 420)),
  (Point(220, 520), Point(400, 660)),
]

const island_radius = 66.0

fn island_at(seed: Seed, spot: Spot) -> Int? {
  if spot.part is not :flank | :haunch { return none }
  point = spot.on_chart()

  // This bends the islands out of their circles, and does little to their size.
  bend = Point(
    hills(Stream.island_bend_x.of(seed), point, 60),
    hills(Stream.island_bend_y.of(seed), point, 60),
  ).times(32)
  for i, (from, to) in islands {
    center = Point(
      mix(from.x, to.x, scatter(Stream.island_centers.of(seed), i, 0)),
      mix(from.y, to.y, scatter(Stream.island_centers.of(seed), i, 1)),
    )

    if point.plus(bend).distance(center) < island_radius { return i }
  }

  none
}

// Pigment cells spread down from an embryo's back, and fur is white where they don't arrive. So
// the paws, the chest and the muzzle are the first to be white.
fn remoteness(spot: Spot) -> F64 {
  match spot.part {
    :head => {
      face = spot.on_face()
      0.74 + face.y / 250.0 - face.x.abs() / 250.0
    }
    :left_ear | :right_ear | :tail => 0.05
    :chest => 1.08 - 0.66 * spot.off_center()
    :left_leg | :right_leg => 0.48 + 0.58 * spot.along * spot.along
    :flank => 0.76 - 0.58 * spot.across
    :haunch => 0.24 + 0.36 * spot.along - 0.14 * spot.across
    :hind_paw => 0.7 + 0.4 * spot.along
  }
}

// A tortoiseshell's colors are finely mingled, and the more white she has, the more they separate.
fn is_in_orange_patch(coat: Coat, seed: Seed, spot: Spot) -> Bool {
  // Islands take turns, so that even a calico with little color has some of each.
  if coat.white == :much and island_at(seed, spot) is some(i) { return (seed + i) % 2 == 0 }
  mingling = match coat.white {
    :no_patches => 0.7
    :little => 0.25
    :much => 0.12
  }

  point = spot.on_chart()
  flecks = hills(Stream.coarse_flecks.of(seed), point, 34)
    + 0.7 * hills(Stream.fine_flecks.of(seed), point, 9)
  hills(Stream.orange_patches.of(seed), point, 105) + mingling * flecks + face_split(seed, spot)
    > 0.0
}

// The two sides of a face are colored separately, so they often meet in a line down the nose.
fn face_split(seed: Seed, spot: Spot) -> F64 {
  if spot.part != :head { return 0.0 }
  x = spot.on_face().x
  (2.0 * scatter(Stream.face_split.of(seed), 0, 0) - 1.0) * x.sign() * ramp(x.abs(), 160, 20)
}
