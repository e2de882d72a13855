// Turns a hair into a brush stroke: where it lies on a bent body part, and how the light catches
// it.
import ./anatomy { Part, Spot, nose }
import ./coat { Length }
import ./geometry { Point, Rib, Tube, mix, ramp }
import ./noise { hills }
import ./pelt { Hair, Tint }

// A stroke tapers from its root to its tip.
pub data Stroke { root: Point, tip: Point, tint: Tint, opacity: F64 }

pub fn stroke(hair: Hair, shape: Tube, length: Length) -> Stroke {
  spot = hair.spot
  rib = shape.rib(spot.along)

  // Neighboring hairs lean together, in tufts.
  lean = 0.3 * hills(4, spot.on_chart(), 26) + 0.3 * (hair.quirk - 0.5)
  span = lie(spot, rib, length).rotated(lean).times(mix(0.75, 1.25, hair.quirk))
  root = rib.at(spot.across).minus(span.times(0.3))
  Stroke { root, tip: root.plus(span), tint: lit(hair, rib), opacity: spot.opacity() }
}

// The longest hairs fan out, so they're drawn wider to keep a ruff or a plume solid.
pub fn Stroke.half_width(self, spacing: F64) -> F64 {
  0.42 * spacing * max(@root.distance(@tip) / 65.0, 1.0)
}

pub fn Stroke.covers(self, point: Point, spacing: F64) -> Bool {
  (span, offset) = (@tip.minus(@root), point.minus(@root))
  share = offset.dot(span) / span.dot(span)
  taper = min(share / 0.3, (1.0 - share) / 0.7)
  offset.distance(span.times(share)) < @half_width(spacing) * taper
}

// No stroke ends further than this from the spot where its hair grows.
pub fn overhang(spot: Spot, length: Length) -> F64 {
  0.7 * 1.25 * (reach(spot, length) + 75.0 * flare_at(spot, length))
}

// From the root of an average hair to its tip.
fn lie(spot: Spot, rib: Rib, length: Length) -> Point {
  flare = flare_at(spot, length)
  grain(spot, rib, flare).times(reach(spot, length) + 75.0 * flare)
}

fn flare_at(spot: Spot, length: Length) -> F64 {
  if length == :longhair { fluff(spot) } else { 0 }
}

// How far a longhair's fur stands out, from 0 to 1. It makes a ruff of the cheeks, the sides of the
// neck and the nape, and a plume of the tail.
fn fluff(spot: Spot) -> F64 {
  (along, out) = (spot.along, spot.off_center())
  match spot.part {
    :head => ramp(out, 0.6, 0.9) * ramp(along, 0.25, 0.45) * ramp(along, 0.9, 0.6)
    :chest => ramp(out, 0.5, 0.9) * ramp(along, 0.65, 0.3)
    :flank => ramp(spot.across, 0.75, 0.95) * mix(1, 0.3, ramp(along, 0.3, 0.5))
    :tail => ramp(out, 0.1, 0.7) * mix(0.4, 0.9, spot.across) * ramp(along, 1.3, 0.8)
    else => 0
  }
}

// Fur lies away from the nose, and then down the body toward the paws and the tail's tip.
fn grain(spot: Spot, rib: Rib, flare: F64) -> Point {
  side = 2.0 * spot.across - 1.0
  way = if spot.part == :head {
    spot.on_face().minus(nose)
  } else {
    Point(0.3 * side.powi(3) + 1.1 * flare * side.sign(), 1)
  }

  rib.heading.sideways().times(way.x).plus(rib.heading.times(way.y)).unit()
}

fn reach(spot: Spot, length: Length) -> F64 {
  (short, long) = match spot.part {
    :head => {
      cheek = ramp(spot.off_center(), 0.6, 1) * ramp(spot.along, 0.25, 0.6)
      (11.0 + 9.0 * cheek, 13.0 + 42.0 * cheek)
    }
    :left_ear | :right_ear => (10.0, 15.0)
    :left_leg | :right_leg | :hind_paw => (mix(20, 11, spot.along), mix(48, 12, spot.along))
    :chest => (26.0, 66.0)
    :flank | :haunch => (18.0, 38.0)
    :tail => (20.0, 62.0)
  }

  if length == :longhair { long } else { short }
}

const toward_lamp = Point(-0.6, -0.8)

fn lit(hair: Hair, rib: Rib) -> Tint {
  (side, end) = (2.0 * hair.spot.across - 1.0, 2.0 * hair.spot.along - 1.0)
  roundness = if hair.spot.part is :head | :haunch | :flank { 0.7 } else { 0.3 }
  slope = rib.heading.sideways().times(side).plus(rib.heading.times(roundness * end * end.abs()))
  light = 0.98 + 0.1 * slope.dot(toward_lamp) - 0.09 * slope.dot(slope) + 0.1 * (hair.quirk - 0.5)

  // Without a sheen, black fur would have no shape at all.
  sheen = (light - 0.95) * 0.45 * (255.0 - hair.tint.red)
  Tint(
    hair.tint.red * light + sheen,
    hair.tint.green * light + sheen,
    hair.tint.blue * light + 1.1 * sheen,
  )
}
