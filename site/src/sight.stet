// Measures a cat's pictures, and says whether they suit its description.
import ./anatomy { Spot }
import ./cat { Cat }
import ./census { Census, census_of }
import ./coat { Coat }
import ./facing { Facing }
import ./marking { Marking, Stencil, coat_has, grown_as, max_markings }
import ./patches { Patch }
import ./pose { Pose }
import ./skin { Skin, the_last_marking_is_on_top, wearing }

// How a picture can fail to suit its description.
pub type Flaw = lacks(Patch) | too_much_white | too_little_white

// The color at each of the census's points, in each pose.
pub data Sight { sitting: List<Patch>, sleeping: List<Patch> }

pub fn sight_of(skin: Skin, facing: Facing) -> Sight {
  Sight {
    sitting: colors_seen(skin, :sitting, facing),
    sleeping: colors_seen(skin, :sleeping, facing),
  }
}

// A turned cat's hairs lie in the mirrored places, so one census does for both directions.
fn colors_seen(skin: Skin, pose: Pose, facing: Facing) -> List<Patch> {
  census_of(pose, skin.coat.length).fur.map(spot => skin.patch(facing.spot(spot)))
}

// This is about half of a Small spot. A few stray hairs don't make a color show.
const fewest_points = 4

pub fn Sight.flaw(self, coat: Coat) -> Flaw? {
  lost = Patch.all.first_where(patch => coat_has(coat, patch) and not @shows(patch))
  if lost is some(patch) { return :lacks(patch) }
  match coat.white {
    :little if not (is_under_half(@sitting) or is_under_half(@sleeping)) => :too_much_white
    :much
      if not (is_over_half(@sitting, census_of(:sitting, coat.length))
        and is_over_half(@sleeping, census_of(:sleeping, coat.length))) => :too_little_white
    else => none
  }
}

fn Sight.shows(self, patch: Patch) -> Bool {
  max(points(@sitting, patch), points(@sleeping, patch)) >= fewest_points
}

fn points(seen: [Patch], patch: Patch) -> Int { seen.count(other => other == patch) }

// Each of these holds whether or not the eyes, the nose and the ears' pink are counted in.
fn is_under_half(seen: [Patch]) -> Bool { 2 * points(seen, :white) < seen.size }

fn is_over_half(seen: [Patch], census: Census) -> Bool {
  2 * points(seen, :white) > seen.size + census.feature_points
}

// Looking at the whole cat afresh for each of 60 markings would be too slow.
pub fn Sight.overlaid(self, coat: Coat, facing: Facing, stencil: Stencil, patch: Patch) -> Sight {
  Sight {
    sitting: recolored(@sitting, census_of(:sitting, coat.length).fur, facing, stencil, patch),
    sleeping: recolored(@sleeping, census_of(:sleeping, coat.length).fur, facing, stencil, patch),
  }
}

fn recolored(
  seen: [Patch],
  spots: [Spot],
  facing: Facing,
  stencil: Stencil,
  patch: Patch,
) -> List<Patch> {
  require seen.size == spots.size
  claim never panics
  claim result.size == spots.size
  claim every i in 0..spots.size {
    result[i] == if stencil.covers(facing.spot(spots[i])) { patch } else { seen[i] }
  }

  List.filled_by(spots.size, i => if stencil.covers(facing.spot(spots[i])) {
    patch
  } else {
    seen[i]
  })
}

// The rest of this file is only for the proofs.

// README.md's three rules for a picture, by the census.
pub spec fn suits(skin: Skin, facing: Facing) -> Bool {
  opaque

  (every patch: Patch {
    not coat_has(skin.coat, patch)
      or points_of(skin, :sitting, facing, patch) >= 4
      or points_of(skin, :sleeping, facing, patch) >= 4
  })
    and (skin.coat.white != :much or every pose: Pose {
      census = census_of(pose, skin.coat.length)
      2 * points_of(skin, pose, facing, :white) > census.fur.size + census.feature_points
    })
    and (skin.coat.white != :little or any pose: Pose {
      2 * points_of(skin, pose, facing, :white) < census_of(pose, skin.coat.length).fur.size
    })
}

spec fn points_of(skin: Skin, pose: Pose, facing: Facing, patch: Patch) -> Int {
  census_of(pose, skin.coat.length).fur
    .map(spot => skin.patch(facing.spot(spot)))
    .count(seen => seen == patch)
}

pub proof fn overlaying_adds_a_marking(
  cat: Cat,
  earlier: [Marking],
  marking: Marking,
  patch: Patch,
  facing: Facing,
) {
  require grown_as(marking.patch, cat.coat()) == patch and earlier.size < max_markings
  claim sight_of(wearing(cat, earlier), facing)
      .overlaid(cat.coat(), facing, marking.stencil(), patch)
    == sight_of(wearing(cat, earlier + [marking]), facing)

  overlaying_one_pose(cat, earlier, marking, patch, :sitting, facing)
  overlaying_one_pose(cat, earlier, marking, patch, :sleeping, facing)
}

proof fn overlaying_one_pose(
  cat: Cat,
  earlier: [Marking],
  marking: Marking,
  patch: Patch,
  pose: Pose,
  facing: Facing,
) {
  require grown_as(marking.patch, cat.coat()) == patch and earlier.size < max_markings

  spec spots = census_of(pose, cat.coat().length).fur
  spec (before, after) = (wearing(cat, earlier), wearing(cat, earlier + [marking]))
  claim recolored(colors_seen(before, pose, facing), spots, facing, marking.stencil(), patch)
    == colors_seen(after, pose, facing)

  prove every spot in spots {
    root = facing.spot(spot)
    after.patch(root) == if marking.stencil().covers(root) { patch } else { before.patch(root) }
  } by {
    the_last_marking_is_on_top(cat, earlier, marking, facing.spot(spot))
  }
}

pub proof fn flawless_means_suits(skin: Skin, facing: Facing) {
  claim (sight_of(skin, facing).flaw(skin.coat) is none) == suits(skin, facing)

  sight = sight_of(skin, facing)
  prove every patch: Patch {
    points(sight.sitting, patch) == points_of(skin, :sitting, facing, patch)
  }

  prove every patch: Patch {
    points(sight.sleeping, patch) == points_of(skin, :sleeping, facing, patch)
  }
}
