// The tabby patterns. Each function gives 1 inside a stripe, and 0 on the paler ground.
import math { tau }
import ./anatomy { Spot }
import ./cat { Seed }
import ./coat { Pattern }
import ./geometry { Point, mix, ramp }
import ./noise { cell, hills, scatter }
import ./streams { Stream }

pub fn stripe_at(pattern: Pattern, seed: Seed, spot: Spot) -> F64 {
  point = spot.on_chart()
  wobble = hills(Stream.broad_wobble.of(seed), point, 70)
    + 0.35 * hills(Stream.fine_wobble.of(seed), point, 24)

  // A band sags in the middle, as a ring round a limb does when it's seen from above.
  level = point.y + 0.14 * spot.part.width * spot.off_center().powi(2) + 13.0 * wobble
  boldness = (if pattern == :classic { 0.1 } else { -0.25 })
    + 0.6 * hills(Stream.stripe_boldness.of(seed), point, 45)
  match spot.part {
    :head => face_stripe(spot.on_face(), wobble, if pattern == :classic { 1.35 } else { 1.0 })
    :left_ear | :right_ear => 0.3 + 0.7 * spot.along
    :tail => max(bands(level, 62, boldness + 0.25), ramp(spot.along, 0.88, 0.92))
    :left_leg | :right_leg | :hind_paw => bands(level, 52, boldness) * ramp(spot.along, 0.86, 0.74)
    :chest =>
      bands(level + 40.0 * spot.off_center(), 66, boldness - 0.5 * ramp(spot.off_center(), 0.5, 0))
    :flank | :haunch => {
      spine = if spot.part == :flank { ramp(spot.across, 0.93, 0.98) } else { 0.0 }
      max(spine, match pattern {
        :mackerel => bands(level, 45, boldness + 0.1)
        :classic => swirls(spot, wobble)
        :spotted => spots(seed, point)
      })
    }
  }
}

fn bands(level: F64, period: F64, boldness: F64) -> F64 {
  ramp((tau * level / period).cos() + boldness, -0.3, 0.3)
}

// A classic tabby has a whorl on its side, and another on its thigh.
fn swirls(spot: Spot, wobble: F64) -> F64 {
  (along, across) = if spot.part == :flank { (0.42, 0.72) } else { (0.5, 0.55) }
  offset = spot.on_chart().minus(Spot { part: spot.part, along, across }.on_chart())

  // Gaining one band in each full turn joins the rings into a spiral.
  period = 80.0
  bands(offset.length() + period * offset.y.atan2(offset.x) / tau + 26.0 * wobble, period, 0.25)
}

// There's a spot somewhere in each cell of a grid that's laid like bricks.
fn spots(seed: Seed, point: Point) -> F64 {
  row = cell(point.y / 44.0)
  place = Point(point.x / 50.0 + 0.5 * F64(row), point.y / 44.0)
  column = cell(place.x)
  right = scatter(Stream.spot_x.of(seed), column, row)
  down = scatter(Stream.spot_y.of(seed), column, row)
  center = Point(F64(column) + mix(0.32, 0.68, right), F64(row) + mix(0.32, 0.68, down))
  radius = mix(0.22, 0.34, scatter(Stream.spot_radius.of(seed), column, row))
  ramp(place.distance(center), radius + 0.05, radius - 0.05)
}

// One side of a tabby's face, as lines from one point to another, and half of each one's width.
const face_lines: List<(Point, Point, F64)> = [
  // These make the M on the forehead.
  (Point(0, -132), Point(0, -48), 6),
  (Point(30, -128), Point(20, -40), 7),
  (Point(62, -116), Point(44, -58), 7),
  (Point(104, -92), Point(80, -58), 5),
  // These run back from the eye, and across the cheek.
  (Point(160, -14), Point(102, -12), 7),
  (Point(160, 30), Point(112, 38), 6),
  (Point(112, 38), Point(76, 34), 4),
  (Point(136, 72), Point(92, 70), 4),
]

fn face_stripe(face: Point, wobble: F64, weight: F64) -> F64 {
  point = Point(face.x.abs() + 3.0 * wobble, face.y + 5.0 * wobble)
  var darkest = 0.0
  for (from, to, half_width) in face_lines {
    (line, offset) = (to.minus(from), point.minus(from))
    share = (offset.dot(line) / line.dot(line)).clamp(0.0, 1.0)
    edge = half_width * weight * mix(1.2, 0.55, share)
    darkest = max(darkest, ramp(offset.distance(line.times(share)), edge + 2.5, edge - 2.5))
  }

  darkest
}
