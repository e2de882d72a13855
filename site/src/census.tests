import random
import test_tabs { TestColor, open_tab }
import ./facing { Facing }
import ./marking { Marking }
import ./helpers { color_at, let_fur_grow, marked, scribbles }
import ./portrait { Portrait }
import ./link { link_to }
import ./skin { skin_of }
import ./verdict { as_shown }

with test_tabs

// Against the midnight backdrop and its gold cushion, only fur is as gray as this.
fn is_fur(color: TestColor) -> Bool { -12 < color.r - color.b < 26 }

test "the census finds as much white as the canvas has, for a cat that's scribbled up to its limit" {
  set_time_limit(300s)
  (formula, pose, scrawl) = each(
    ("oY Ss", Pose.sleeping, 1),
    ("oY Ss ll", Pose.sleeping, 1),
    ("oY SS", Pose.sitting, 2),
    ("oY SS ll", Pose.sitting, 2),
  )

  facing = each(Facing.all)
  var rng = random.new(scrawl)
  is_much = formula.contains("SS")
  markings = scribbles(edit rng, 60).map(marking => {
    Marking { ..marking, patch: if is_much { :dark } else { :white } }
  })

  cat = marked(formula, markings)
  skin = skin_of(as_shown(cat, facing))
  census = census_of(pose, skin.coat.length)
  white = census.fur.count(spot => skin.patch(facing.spot(spot)) == :white)
  counted = F64(white) / F64(census.fur.size)

  tab = open_tab("/{link_to(Portrait { cat, pose, facing, backdrop: :midnight }, "")}")
  let_fur_grow(tab)
  fur = List
    .filled_by(1600, i => Point(12.0 + 25.0 * F64(i % 40), 12.0 + 25.0 * F64(i / 40)))
    .filter(point => pose.spot_at(point, skin.coat.length, facing) is not none)
    .map(point => color_at(tab, point))
    .filter(is_fur)
  seen = F64(fur.count(color => color.r > 125)) / F64(fur.size)
  expect skin.stencils.size < 60 and (seen - counted).abs() < 0.03
}
