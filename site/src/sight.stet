// Measures a cat's pictures, and says whether they suit its description.
import ./anatomy { Spot }
import ./cat { Cat }
import ./census { Census, census_of }
import ./facing { Facing }
import ./marking { Marking, Markings, Stencil, coat_has, grown_as, max_markings }
import ./patches { Patch }
import ./pose { Pose }
import ./skin { Skin, skin_of, the_last_marking_is_on_top, wearing }

// How a picture can fail to suit its description.
pub type Flaw = lacks(Patch) | too_much_white | too_little_white

// The color at each of the census's points, in each pose, on a cat who wears all of her markings.
pub type Sight {
  pub readonly cat: Cat,
  pub readonly facing: Facing,
  sitting: List<Patch>,
  sleeping: List<Patch>,
}
  claim @sitting == colors_seen(skin_of(@cat), :sitting, @facing)
    and @sleeping == colors_seen(skin_of(@cat), :sleeping, @facing)

pub fn Sight.new(cat: Cat, facing: Facing) -> Sight {
  skin = skin_of(cat)
  Sight {
    cat,
    facing,
    sitting: colors_seen(skin, :sitting, facing),
    sleeping: colors_seen(skin, :sleeping, facing),
  }
}

// A turned cat's hairs lie in the mirrored places, so one census does for both directions.
fn colors_seen(skin: Skin, pose: Pose, facing: Facing) -> List<Patch> {
  census_of(pose, skin.coat.length).fur.map(spot => skin.patch(facing.spot(spot)))
}

// This is about half of a Small spot. A few stray hairs don't make a color show.
const fewest_points = 4

pub fn Sight.flaw(self) -> Flaw? {
  claim (result is none) == suits(skin_of(@cat), @facing)

  proof counts_agree(self)
  coat = @cat.coat()
  lost = Patch.all.first_where(patch => coat_has(coat, patch) and not @shows(patch))
  if lost is some(patch) { return :lacks(patch) }
  match coat.white {
    :little if not (is_under_half(@sitting) or is_under_half(@sleeping)) => :too_much_white
    :much
      if not (is_over_half(@sitting, census_of(:sitting, coat.length))
        and is_over_half(@sleeping, census_of(:sleeping, coat.length))) => :too_little_white
    else => none
  }
}

fn Sight.shows(self, patch: Patch) -> Bool {
  max(points(@sitting, patch), points(@sleeping, patch)) >= fewest_points
}

fn points(seen: [Patch], patch: Patch) -> Int { seen.count(other => other == patch) }

// Each of these holds whether or not the eyes, the nose and the ears' pink are counted in.
fn is_under_half(seen: [Patch]) -> Bool { 2 * points(seen, :white) < seen.size }

fn is_over_half(seen: [Patch], census: Census) -> Bool {
  2 * points(seen, :white) > seen.size + census.feature_points
}

// The same cat with other markings. Looking at the whole of her afresh for each of 60 markings
// would be too slow, so one that's added to the last is just laid over what was seen.
pub fn Sight.with_markings(self, markings: Markings) -> Sight {
  claim result.cat == Cat { ..@cat, markings } and result.facing == @facing

  if markings == @cat.markings { return self }
  (cat, count) = (Cat { ..@cat, markings }, @cat.markings.size)
  if markings.size != count + 1 or markings[..count] != @cat.markings { return Sight(cat, @facing) }
  (coat, added) = (cat.coat(), markings[count])
  patch = grown_as(added.patch, coat) else return Sight(cat, @facing)
  stencil = added.stencil()
  proof recoloring_adds_a_marking(@cat, added, patch, :sitting, @facing)
  proof recoloring_adds_a_marking(@cat, added, patch, :sleeping, @facing)
  Sight {
    cat,
    facing: @facing,
    sitting: recolored(@sitting, census_of(:sitting, coat.length).fur, @facing, stencil, patch),
    sleeping: recolored(@sleeping, census_of(:sleeping, coat.length).fur, @facing, stencil, patch),
  }
}

fn recolored(
  seen: [Patch],
  spots: [Spot],
  facing: Facing,
  stencil: Stencil,
  patch: Patch,
) -> List<Patch> {
  require seen.size == spots.size
  claim never panics
  claim result.size == spots.size
  claim every i in 0..spots.size {
    result[i] == if stencil.covers(facing.spot(spots[i])) { patch } else { seen[i] }
  }

  List.filled_by(spots.size, i => if stencil.covers(facing.spot(spots[i])) {
    patch
  } else {
    seen[i]
  })
}

// The rest of this file is only for the proofs.

// README.md's three rules for a picture, by the census.
pub spec fn suits(skin: Skin, facing: Facing) -> Bool {
  opaque

  (every patch: Patch {
    not coat_has(skin.coat, patch)
      or points_of(skin, :sitting, facing, patch) >= 4
      or points_of(skin, :sleeping, facing, patch) >= 4
  })
    and (skin.coat.white != :much or every pose: Pose {
      census = census_of(pose, skin.coat.length)
      2 * points_of(skin, pose, facing, :white) > census.fur.size + census.feature_points
    })
    and (skin.coat.white != :little or any pose: Pose {
      2 * points_of(skin, pose, facing, :white) < census_of(pose, skin.coat.length).fur.size
    })
}

spec fn points_of(skin: Skin, pose: Pose, facing: Facing, patch: Patch) -> Int {
  census_of(pose, skin.coat.length).fur
    .map(spot => skin.patch(facing.spot(spot)))
    .count(seen => seen == patch)
}

proof fn counts_agree(sight: Sight) {
  claim every patch: Patch {
    points(sight.sitting, patch) == points_of(skin_of(sight.cat), :sitting, sight.facing, patch)
  }

  claim every patch: Patch {
    points(sight.sleeping, patch) == points_of(skin_of(sight.cat), :sleeping, sight.facing, patch)
  }
}

proof fn recoloring_adds_a_marking(
  cat: Cat,
  marking: Marking,
  patch: Patch,
  pose: Pose,
  facing: Facing,
) {
  require grown_as(marking.patch, cat.coat()) == patch and cat.markings.size < max_markings

  spec spots = census_of(pose, cat.coat().length).fur
  spec (before, after) = (skin_of(cat), wearing(cat, cat.markings + [marking]))
  claim recolored(colors_seen(before, pose, facing), spots, facing, marking.stencil(), patch)
    == colors_seen(after, pose, facing)

  prove every spot in spots {
    root = facing.spot(spot)
    after.patch(root) == if marking.stencil().covers(root) { patch } else { before.patch(root) }
  } by {
    the_last_marking_is_on_top(cat, cat.markings, marking, facing.spot(spot))
  }
}
