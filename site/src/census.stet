// Which fur is in sight, by which a picture is measured. README.md's "Markings" has the method.
import ./anatomy { Spot, nose }
import ./brush { Stroke, stroke }
import ./cat { Cat }
import ./coat { Length }
import ./genes { Genes }
import ./geometry { Point }
import ./noise { cell }
import ./pose { Pose, scene_size }
import ./scene { Finish }

// The points of a grid that are on the cat. `fur` has the root of the top hair at each, apart from
// the few that a feature is painted over.
pub data Census { fur: List<Spot>, feature_points: Size }

pub fn census_of(pose: Pose, length: Length) -> read Census {
  match (pose, length) {
    (:sitting, :shorthair) => sitting_shorthair
    (:sitting, :longhair) => sitting_longhair
    (:sleeping, :shorthair) => sleeping_shorthair
    (:sleeping, :longhair) => sleeping_longhair
  }
}

// Hairs lie in the same way whatever their colors, so the build can work these out.
const sitting_shorthair = take_census(:sitting, :shorthair)
const sitting_longhair = take_census(:sitting, :longhair)
const sleeping_shorthair = take_census(:sleeping, :shorthair)
const sleeping_longhair = take_census(:sleeping, :longhair)

const side = 80
const gap = scene_size / F64(side)
const spacing = Finish.fine.hair_spacing

// Hairs lie several deep, so even ones that are this faint hide much of what's under them.
const covering_opacity = 0.2

// This follows the painter: each part's undercoat, and then its hairs in order. Long hairs hang
// well past their roots, so the parts' shapes alone would count some fur that's covered.
fn take_census(pose: Pose, length: Length) -> Census {
  var top: List<Spot?> = List.filled(side * side, none)

  // A turned cat's hairs lie in the mirrored places, so she needs no census of her own.
  for layer in pose.dress(Cat { genes: Genes {}, seed: 0 }, spacing, :left) {
    hairs = layer.hairs.filter(hair => hair.spot.opacity() >= covering_opacity)
    for hair in hairs {
      place = layer.shape.at(hair.spot.along, hair.spot.across)
      (column, row) = (cell(place.x / gap), cell(place.y / gap))
      if grid_point(column, row).distance(place) < spacing { top[row * side + column] = hair.spot }
    }

    for hair in hairs { lay(edit top, stroke(hair, layer.shape, length), hair.spot) }
  }

  spots = top.filter_map(spot => spot)
  Census {
    fur: spots.filter(spot => not is_under_feature(spot, pose)).map(rounded),
    feature_points: spots.count(spot => is_under_feature(spot, pose)),
  }
}

fn grid_point(column: Int, row: Int) -> Point {
  Point(F64(column) + 0.5, F64(row) + 0.5).times(gap)
}

fn lay(edit top: List<Spot?>, mark: Stroke, spot: Spot) {
  Stroke { root, tip, .. } = mark
  for row in cell(min(root.y, tip.y) / gap)..=cell(max(root.y, tip.y) / gap) {
    for column in cell(min(root.x, tip.x) / gap)..=cell(max(root.x, tip.x) / gap) {
      if mark.covers(grid_point(column, row), spacing) { top[row * side + column] = spot }
    }
  }
}

// The nose, open eyes and the pink of the ears are painted over the fur.
fn is_under_feature(spot: Spot, pose: Pose) -> Bool {
  if spot.part.is_ear() { return spot.along < 0.75 and spot.off_center() < 0.64 }
  if spot.part != :head { return false }
  face = spot.on_face()
  from_eye = Point(face.x.abs() - 66.0, 1.2 * (face.y + 7.0))
  face.distance(nose) < 16.0 or (pose == :sitting and from_eye.length() < 36.0)
}

// The page has to download these numbers, and they're still finer than a hair.
fn rounded(spot: Spot) -> Spot {
  Spot { ..spot, along: thousandths(spot.along), across: thousandths(spot.across) }
}

fn thousandths(share: F64) -> F64 { (1000.0 * share).round() / 1000.0 }
