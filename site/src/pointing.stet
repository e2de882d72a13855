// Which fur is seen at a point of the picture. Hairs hang over the parts behind their own, and some
// are faint, so this goes by the very strokes that are painted there.
import ./anatomy { Part, Spot }
import ./brush { Stroke, overhang, stroke }
import ./coat { Length }
import ./geometry { Point, Tube }
import ./noise { cell }
import ./pelt { Hair, follicles }
import ./scene { Finish }

const spacing = Finish.fine.hair_spacing

// One stray hair shouldn't decide, so the view is an even spiral of points, a few hairs wide.
const view_radius = 10.0

const probes =
  List.filled_by(25, i => Point(view_radius * (F64(i) / 24.0).sqrt(), 0).rotated(2.4 * F64(i)))

// Fur that grows from a spot, and the share of the view that it takes up.
data Glimpse { spot: Spot, share: F64 }

// The skin that it grows from, on the part that has the most of the view. It's none if half of the
// view isn't fur.
pub fn root_of_fur(point: Point, front_to_back: [(Part, Tube)], length: Length) -> Spot? {
  // The share of the view that's still uncovered at each probe.
  var uncovered = probes.map(_ => 1.0 / F64(probes.size))
  var root: Spot? = none, most = 0.0
  for (part, shape) in front_to_back {
    if uncovered.sum() < most { break }
    seen = glimpses(point, part, shape, length, edit uncovered)
    share = seen.sum(glimpse => glimpse.share)
    if share <= most { continue }
    most = share

    // Short fur is seen about where it grows.
    root = if length == :shorthair and skin_at(point, part, shape) is some(spot) {
      spot
    } else {
      middle_of(seen, shape)
    }
  }

  if uncovered.sum() < 0.5 { root } else { none }
}

// What shows of one part, from its top hair down to the undercoat.
fn glimpses(
  point: Point,
  part: Part,
  shape: Tube,
  length: Length,
  edit uncovered: List<F64>,
) -> List<Glimpse> {
  var seen = List<Glimpse>()
  for hair in reverse hairs_near(point, part, shape, length) {
    mark = stroke(hair, shape, length)
    if point.distance_to_line(mark.root, mark.tip) > view_radius + mark.half_width(spacing) {
      continue
    }

    for i, probe in probes {
      if mark.covers(point.plus(probe), spacing) { seen.push(cover(edit uncovered[i], hair.spot)) }
    }
  }

  for i, probe in probes {
    if skin_at(point.plus(probe), part, shape) is some(spot) {
      seen.push(cover(edit uncovered[i], spot))
    }
  }

  seen.filter(glimpse => glimpse.share > 0.0)
}

fn cover(edit uncovered: F64, spot: Spot) -> Glimpse {
  share = uncovered * spot.opacity()
  uncovered -= share
  Glimpse { spot, share }
}

// The hairs that might reach into the view. Trying them all would be too slow for a moving pointer.
fn hairs_near(point: Point, part: Part, shape: Tube, length: Length) -> List<Hair> {
  follicles(
    part,
    spacing,
    along => {
      // A row's longest hairs are at its ends, and a bend can spread it over several spacings.
      longest = max(
        overhang(Spot { part, along, across: 0 }, length),
        overhang(Spot { part, along, across: 1 }, length),
      )
      point.distance_to_line(shape.at(along, 0), shape.at(along, 1))
        < longest + view_radius + 4.0 * spacing
    },
    spot => point.distance(shape.at(spot.along, spot.across))
      < overhang(spot, length) + view_radius,
  ).map(follicle => follicle.white_hair())
}

fn skin_at(point: Point, part: Part, shape: Tube) -> Spot? {
  (along, across) = try shape.locate(point)
  Spot { part, along, across }
}

// The root that's nearest to all the rest, by their shares.
fn middle_of(seen: [Glimpse], shape: Tube) -> Spot? {
  roots = seen.map(glimpse => (glimpse, shape.at(glimpse.spot.along, glimpse.spot.across)))
  (middle, _) = try roots.min_by(((_, place)) => {
    cell(100.0 * roots.sum(((glimpse, other)) => glimpse.share * place.distance(other)))
  })

  middle.spot
}
