import ./cat { Cat }
import ./helpers { genes_like }
import ./pose { Layer, Pose }

fn layers(pose: Pose) -> List<Layer> {
  pose.dress(Cat { genes: genes_like("Oo Ss"), seed: 7 }, 20, :left)
}

test "a longhair's every hair is longer" {
  for layer in layers(each(Pose.all)) {
    for hair in layer.hairs {
      (short, long) = (stroke(hair, layer.shape, :shorthair), stroke(hair, layer.shape, :longhair))
      expect long.root.distance(long.tip) > short.root.distance(short.tip) > 5.0
    }
  }
}

test "a hair's stroke passes through the spot where it grows" {
  length = each(Length.all)
  for layer in layers(each(Pose.all)) {
    for hair in layer.hairs {
      Stroke { root, tip, .. } = stroke(hair, layer.shape, length)
      place = layer.shape.at(hair.spot.along, hair.spot.across)
      expect (root.distance(place) + place.distance(tip)).is_near(root.distance(tip), 0.001)
    }
  }
}

test "no stroke reaches further from its spot than its overhang" {
  length = each(Length.all)
  for layer in layers(each(Pose.all)) {
    for hair in layer.hairs {
      place = layer.shape.at(hair.spot.along, hair.spot.across)
      expect stroke(hair, layer.shape, length).tip.distance(place) <= overhang(hair.spot, length)
    }
  }
}

test "the picture has room for a longhair's ruff and plume" {
  for layer in layers(each(Pose.all)) {
    for hair in layer.hairs {
      tip = stroke(hair, layer.shape, :longhair).tip
      expect 0.0 < tip.x < 1000.0 and 0.0 < tip.y < 1000.0
    }
  }
}
