// Points, and the tubes that a cat's body is made of.

pub data Point { x: F64, y: F64 }

pub fn Point.new(x: F64, y: F64) -> Point { Point { x, y } }

pub fn Point.plus(self, other: Point) -> Point { Point(@x + other.x, @y + other.y) }

pub fn Point.minus(self, other: Point) -> Point { Point(@x - other.x, @y - other.y) }

pub fn Point.times(self, factor: F64) -> Point { Point(@x * factor, @y * factor) }

pub fn Point.dot(self, other: Point) -> F64 { @x * other.x + @y * other.y }

pub fn Point.length(self) -> F64 { @dot(self).sqrt() }

pub fn Point.distance(self, other: Point) -> F64 { @minus(other).length() }

// How far it is to the nearest point between `from` and `to`, which may be the same.
pub fn Point.distance_to_line(self, from: Point, to: Point) -> F64 {
  (line, offset) = (to.minus(from), @minus(from))
  share = (offset.dot(line) / max(line.dot(line), 0.000001)).clamp(0.0, 1.0)
  offset.distance(line.times(share))
}

pub fn Point.unit(self) -> Point { @times(1.0 / max(@length(), 0.000001)) }

pub fn Point.toward(self, other: Point, share: F64) -> Point {
  Point(mix(@x, other.x, share), mix(@y, other.y, share))
}

pub fn Point.rotated(self, angle: F64) -> Point {
  Point(@x * angle.cos() - @y * angle.sin(), @x * angle.sin() + @y * angle.cos())
}

// A quarter turn, which takes down to right, and right to up.
pub fn Point.sideways(self) -> Point { Point(@y, -@x) }

pub fn mix(from: F64, to: F64, share: F64) -> F64 { from + (to - from) * share }

// Eases from 0 to 1 as `value` goes from `from` to `to`, which may be in either order.
pub fn ramp(value: F64, from: F64, to: F64) -> F64 {
  share = ((value - from) / (to - from)).clamp(0.0, 1.0)
  share * share * (3.0 - 2.0 * share)
}

// A cut across a tube. Its heading is the way that the tube runs there.
pub data Rib { center: Point, heading: Point, radius: F64 }

pub fn Rib.at(self, across: F64) -> Point {
  @center.plus(@heading.sideways().times(@radius * (2.0 * across - 1.0)))
}

fn Rib.toward(self, other: Rib, share: F64) -> Rib {
  Rib {
    center: @center.toward(other.center, share),
    heading: @heading.toward(other.heading, share),
    radius: mix(@radius, other.radius, share),
  }
}

// An x, a y and a radius that a tube passes through.
pub type Joint = (F64, F64, F64)

const rib_gaps = 60

// A smooth shape, in which a place is named by how far along and how far across it is, each from
// 0 to 1. The ribs are evenly spaced, so that stripes stay even however the tube is bent.
pub type Tube { pub readonly ribs: List<Rib>, pub readonly length: F64 }
  claim @ribs.size == rib_gaps + 1

pub fn Tube.new(joints: [Joint]) -> Tube {
  require joints.size >= 2

  rough = List.filled_by(4 * rib_gaps + 1, i => curve_at(joints, F64(i) / F64(4 * rib_gaps)))
  var distances: List<F64> = [0.0], length = 0.0
  for i in 1..rough.size {
    length += rough[i].center.distance(rough[i - 1].center)
    distances.push(length)
  }

  ribs = List.filled_by(rib_gaps + 1, i => {
    wanted = length * F64(i) / F64(rib_gaps)
    next = distances.partition_point(distance => distance < wanted).clamp(1, rough.size - 1)
    share = (wanted - distances[next - 1]) / (distances[next] - distances[next - 1])
    rough[next - 1].toward(rough[next], share)
  })

  Tube { ribs, length }
}

pub fn Tube.rib(self, along: F64) -> Rib {
  position = along * F64(rib_gaps)
  index = position.floor().to_int_clamped(0, rib_gaps - 1)
  @ribs[index].toward(@ribs[index + 1], position - F64(index))
}

pub fn Tube.at(self, along: F64, across: F64) -> Point { @rib(along).at(across) }

// How far along and across the tube a point is, or none if it's outside.
pub fn Tube.locate(self, point: Point) -> (F64, F64)? {
  for i in 0..rib_gaps {
    (past, past_next) = (@ribs[i].lead(point), @ribs[i + 1].lead(point))
    if past < 0.0 or past_next >= 0.0 { continue }
    along = (F64(i) + past / (past - past_next)) / F64(rib_gaps)
    rib = @rib(along)
    side = point.minus(rib.center).dot(rib.heading.sideways()) / rib.radius
    if side.abs() <= 1.0 { return (along, 0.5 + 0.5 * side) }
  }

  none
}

// How far ahead of the rib a point is.
fn Rib.lead(self, point: Point) -> F64 { point.minus(@center).dot(@heading) }

fn curve_at(joints: [Joint], share: F64) -> Rib {
  (x, y, radius) = spline(joints, share)
  (behind, ahead) = (spline(joints, share - 0.001), spline(joints, share + 0.001))
  Rib { center: Point(x, y), heading: Point(ahead.0 - behind.0, ahead.1 - behind.1).unit(), radius }
}

fn spline(joints: [Joint], share: F64) -> Joint {
  last = joints.size - 1
  position = share * F64(last)
  i = position.floor().to_int_clamped(0, last - 1)
  (a, b, c, d) = (joints[max(i - 1, 0)], joints[i], joints[i + 1], joints[min(i + 2, last)])
  t = position - F64(i)
  (
    catmull_rom(a.0, b.0, c.0, d.0, t),
    catmull_rom(a.1, b.1, c.1, d.1, t),
    catmull_rom(a.2, b.2, c.2, d.2, t),
  )
}

fn catmull_rom(a: F64, b: F64, c: F64, d: F64, t: F64) -> F64 {
  b + 0.5 * t * (c - a + t * (2.0 * a - 5.0 * b + 4.0 * c - d + t * (3.0 * (b - c) + d - a)))
}
