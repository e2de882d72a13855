import ./anatomy { Part }
import ./cat { Seed, seed_count }
import ./helpers { fill, genes_like, marked }

// Whether about this much of a cat is white with all these markings on. The figure may be a point
// out, and may count the eyes, the nose and the ears as part of the cat or not.
fn is_about(formula: Str, markings: Markings, pose: Pose, percent: Int) -> Bool {
  skin = skin_of(marked(formula, markings))
  seen = colors_seen(skin, pose, :left)
  whole = seen.size + census_of(pose, skin.coat.length).feature_points
  white = 100 * points(seen, :white)
  white / whole - 1 <= percent <= white / seen.size + 1
}

test "a white front is over half of an Ss cat in one pose, and with a white back in both" {
  front = [Part.head, Part.chest, Part.left_leg, Part.right_leg].map(part => fill(part, :white))
  expect is_about("oY Ss", front, :sitting, 58) and is_about("oY Ss", front, :sleeping, 35)
  five = front + [fill(:flank, :white)]
  expect is_about("oY Ss", five, :sitting, 69) and is_about("oY Ss", five, :sleeping, 59)
}

test "a sleeping SS cat is over half white with a dark tail, but not with a dark back as well" {
  expect is_about("oY SS", [fill(:tail, :dark)], :sleeping, 58)
  expect is_about("oY SS", [fill(:tail, :dark), fill(:flank, :dark)], :sleeping, 45)
}

// Setting markings aside only works if the cat under them suits its description. White lies in the
// same places whatever the other genes are, so the calicos stand for the cats of one color too.
fn unsuitable_seeds(formula: Str) -> List<Seed> {
  genes = genes_like(formula)
  List
    .filled_by(seed_count, i => Seed(i))
    .filter(seed => Facing.all.any(facing => Sight(Cat { genes, seed }, facing).flaw() is not none))
}

test "with no markings, every seed suits a tortoiseshell" {
  set_time_limit(300s)
  expect unsuitable_seeds(each("Oo", "Oo ll")) == []
}

test "with no markings, every seed suits a calico" {
  set_time_limit(300s)
  expect unsuitable_seeds(each("Oo Ss", "Oo Ss ll")) == []
}

test "with no markings, every seed suits a mostly white calico" {
  set_time_limit(300s)
  expect unsuitable_seeds(each("Oo SS", "Oo SS ll")) == []
}
