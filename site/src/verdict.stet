// Which of a cat's markings show. The genes have the last word, so a picture has to suit its
// description.
import ./anatomy { Spot }
import ./cat { Cat }
import ./census { Census, census_of }
import ./coat { Coat }
import ./facing { Facing }
import ./marking { Marking, Stencil, coat_has, grown_as, max_markings }
import ./patches { Patch }
import ./pose { Pose }
import ./skin { Skin, skin_of, the_last_marking_is_on_top, wearing }

// How a picture can fail to suit its description.
pub type Flaw = lacks(Patch) | too_much_white | too_little_white

// The color at each of the census's points, in each pose.
data Sight { sitting: List<Patch>, sleeping: List<Patch> }

fn sight_of(skin: Skin, facing: Facing) -> Sight {
  Sight {
    sitting: colors_seen(skin, :sitting, facing),
    sleeping: colors_seen(skin, :sleeping, facing),
  }
}

// A turned cat's hairs lie in the mirrored places, so one census does for both directions.
fn colors_seen(skin: Skin, pose: Pose, facing: Facing) -> List<Patch> {
  census_of(pose, skin.coat.length).fur.map(spot => skin.patch(facing.spot(spot)))
}

// This is about half of a Small spot. A few stray hairs don't make a color show.
const fewest_points = 4

fn Sight.flaw(self, coat: Coat) -> Flaw? {
  lost = Patch.all.first_where(patch => coat_has(coat, patch) and not @shows(patch))
  if lost is some(patch) { return :lacks(patch) }
  match coat.white {
    :little if not (is_under_half(@sitting) or is_under_half(@sleeping)) => :too_much_white
    :much
      if not (is_over_half(@sitting, census_of(:sitting, coat.length))
        and is_over_half(@sleeping, census_of(:sleeping, coat.length))) => :too_little_white
    else => none
  }
}

fn Sight.shows(self, patch: Patch) -> Bool {
  max(points(@sitting, patch), points(@sleeping, patch)) >= fewest_points
}

fn points(seen: [Patch], patch: Patch) -> Int { seen.count(other => other == patch) }

// Each of these holds whether or not the eyes, the nose and the ears' pink are counted in.
fn is_under_half(seen: [Patch]) -> Bool { 2 * points(seen, :white) < seen.size }

fn is_over_half(seen: [Patch], census: Census) -> Bool {
  2 * points(seen, :white) > seen.size + census.feature_points
}

// README.md's three rules for a picture, by the census.
spec fn suits(skin: Skin, facing: Facing) -> Bool {
  (every patch: Patch {
    not coat_has(skin.coat, patch)
      or points_of(skin, :sitting, facing, patch) >= 4
      or points_of(skin, :sleeping, facing, patch) >= 4
  })
    and (skin.coat.white != :much or every pose: Pose {
      census = census_of(pose, skin.coat.length)
      2 * points_of(skin, pose, facing, :white) > census.fur.size + census.feature_points
    })
    and (skin.coat.white != :little or any pose: Pose {
      2 * points_of(skin, pose, facing, :white) < census_of(pose, skin.coat.length).fur.size
    })
}

spec fn points_of(skin: Skin, pose: Pose, facing: Facing, patch: Patch) -> Int {
  census_of(pose, skin.coat.length).fur
    .map(spot => skin.patch(facing.spot(spot)))
    .count(seen => seen == patch)
}

// Why a marking isn't in the picture.
pub type Absence = hidden | set_aside(Flaw)

pub data Verdict { marking: Marking, absence: Absence? }

pub fn verdicts(cat: Cat, facing: Facing = :left) -> List<Verdict> {
  // Every marking is listed, in order.
  claim result.map(verdict => verdict.marking) == cat.markings
  claim every verdict in result {
    (verdict.absence == :hidden) == (grown_as(verdict.marking.patch, cat.coat()) is none)
  }

  // If the markings that aren't hidden suit the description all together, they all show.
  spec unhidden = cat.markings.filter(marking => grown_as(marking.patch, cat.coat()) is not none)
  claim if suits(wearing(cat, unhidden), :left) and suits(wearing(cat, unhidden), facing) {
    showing(result) == unhidden
  }

  claim if suits(wearing(cat, []), facing) { suits(wearing(cat, showing(result)), facing) }

  if cat.markings.is_empty() { return [] }
  coat = cat.coat()
  together = cat.markings.map(marking => Verdict {
    marking,
    absence: if grown_as(marking.patch, coat) is none { :hidden } else { none },
  })

  prove showing(together) == unhidden
  unturned = sifted(cat, together, :left)

  // It's the same cat either way, so a turned one starts from the markings that show unturned.
  if facing == :left { unturned } else { sifted(cat, unturned, facing) }
}

// Sets aside more of the markings, if those that show so far don't suit a cat that faces this way.
fn sifted(cat: Cat, so_far: List<Verdict>, facing: Facing) -> List<Verdict> {
  skin = wearing(cat, showing(so_far))
  proof flawless_means_suits(skin, facing)
  if sight_of(skin, facing).flaw(cat.coat()) is none {
    so_far
  } else {
    oldest_first(cat, so_far, facing)
  }
}

fn oldest_first(cat: Cat, so_far: [Verdict], facing: Facing) -> List<Verdict> {
  require so_far.size <= max_markings
  claim result.map(verdict => verdict.marking) == so_far.map(verdict => verdict.marking)
  claim every i in 0..so_far.size {
    result[i] == so_far[i]
      or (so_far[i].absence is none and result[i].absence is some(:set_aside(_)))
  }

  claim if suits(wearing(cat, []), facing) { suits(wearing(cat, showing(result)), facing) }

  coat = cat.coat()
  var sight = sight_of(wearing(cat, []), facing), found = List<Verdict>()
  proof flawless_means_suits(wearing(cat, []), facing)
  for verdict in so_far {
    invariant sight == sight_of(wearing(cat, showing(found)), facing)
    invariant if suits(wearing(cat, []), facing) { sight.flaw(coat) is none }

    marking = verdict.marking
    var absence = verdict.absence
    if absence is none {
      patch = grown_as(marking.patch, coat) else panic("a marking that shows isn't hidden")
      trial = sight.overlaid(coat, facing, marking.stencil(), patch)
      proof overlaying_adds_a_marking(cat, showing(found), marking, patch, facing)
      absence = trial.flaw(coat).map(flaw => Absence.set_aside(flaw))
      if absence is none { sight = trial }
    }

    spec earlier = showing(found)
    found.push(Verdict { marking, absence })
    prove showing(found) == if absence is none { earlier + [marking] } else { earlier }
  }

  found
}

fn showing(all: [Verdict]) -> List<Marking> {
  all.filter(verdict => verdict.absence is none).map(verdict => verdict.marking)
}

// Looking at the whole cat afresh for each of 60 markings would be too slow.
fn Sight.overlaid(self, coat: Coat, facing: Facing, stencil: Stencil, patch: Patch) -> Sight {
  Sight {
    sitting: recolored(@sitting, census_of(:sitting, coat.length).fur, facing, stencil, patch),
    sleeping: recolored(@sleeping, census_of(:sleeping, coat.length).fur, facing, stencil, patch),
  }
}

fn recolored(
  seen: [Patch],
  spots: [Spot],
  facing: Facing,
  stencil: Stencil,
  patch: Patch,
) -> List<Patch> {
  require seen.size == spots.size
  claim never panics
  claim result.size == spots.size
  claim every i in 0..spots.size {
    result[i] == if stencil.covers(facing.spot(spots[i])) { patch } else { seen[i] }
  }

  List.filled_by(spots.size, i => if stencil.covers(facing.spot(spots[i])) {
    patch
  } else {
    seen[i]
  })
}

proof fn overlaying_adds_a_marking(
  cat: Cat,
  earlier: [Marking],
  marking: Marking,
  patch: Patch,
  facing: Facing,
) {
  require grown_as(marking.patch, cat.coat()) == patch and earlier.size < max_markings
  claim sight_of(wearing(cat, earlier), facing)
      .overlaid(cat.coat(), facing, marking.stencil(), patch)
    == sight_of(wearing(cat, earlier + [marking]), facing)

  overlaying_one_pose(cat, earlier, marking, patch, :sitting, facing)
  overlaying_one_pose(cat, earlier, marking, patch, :sleeping, facing)
}

proof fn overlaying_one_pose(
  cat: Cat,
  earlier: [Marking],
  marking: Marking,
  patch: Patch,
  pose: Pose,
  facing: Facing,
) {
  require grown_as(marking.patch, cat.coat()) == patch and earlier.size < max_markings

  spec spots = census_of(pose, cat.coat().length).fur
  spec (before, after) = (wearing(cat, earlier), wearing(cat, earlier + [marking]))
  claim recolored(colors_seen(before, pose, facing), spots, facing, marking.stencil(), patch)
    == colors_seen(after, pose, facing)

  prove every spot in spots {
    root = facing.spot(spot)
    after.patch(root) == if marking.stencil().covers(root) { patch } else { before.patch(root) }
  } by {
    the_last_marking_is_on_top(cat, earlier, marking, facing.spot(spot))
  }
}

proof fn flawless_means_suits(skin: Skin, facing: Facing) {
  claim (sight_of(skin, facing).flaw(skin.coat) is none) == suits(skin, facing)

  sight = sight_of(skin, facing)
  prove every patch: Patch {
    points(sight.sitting, patch) == points_of(skin, :sitting, facing, patch)
  }

  prove every patch: Patch {
    points(sight.sleeping, patch) == points_of(skin, :sleeping, facing, patch)
  }
}

// The cat as it's painted, with only the markings that show.
pub fn as_shown(cat: Cat, facing: Facing = :left) -> Cat {
  claim result.genes == cat.genes and result.seed == cat.seed

  // Whatever is painted, a picture that suited its description still does.
  claim if suits(skin_of(Cat { ..cat, markings: [] }), facing) { suits(skin_of(result), facing) }

  Cat { ..cat, markings: showing(verdicts(cat, facing: facing)) }
}

// Turning changes no marking's verdict, unless the turned cat would belie its description.
pub proof fn turning_keeps_the_markings_that_suit(cat: Cat) {
  claim if suits(skin_of(as_shown(cat)), :right) { verdicts(cat, facing: :right) == verdicts(cat) }

  flawless_means_suits(wearing(cat, showing(verdicts(cat))), :right)
}

// Painting never takes away a marking that shows, whichever way the cat faces.
pub proof fn painting_takes_no_marking_away(before: Cat, after: Cat, facing: Facing) {
  require after.genes == before.genes and after.seed == before.seed
  require after.markings.size == before.markings.size + 1
  require after.markings[..before.markings.size] == before.markings
  claim every i, verdict in verdicts(before, facing: facing) {
    if verdict.absence is none { verdicts(after, facing: facing)[i].absence is none }
  }
}
