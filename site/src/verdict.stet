// Which of a cat's markings show. The genes have the last word, so a picture has to suit its
// description.
import ./anatomy { Spot }
import ./cat { Cat }
import ./census { Census, census_of }
import ./coat { Coat }
import ./marking { Marking, Stencil, coat_has, grown_as, max_markings }
import ./patches { Patch }
import ./pose { Pose }
import ./skin { Skin, skin_of, the_last_marking_is_on_top, wearing }

// How a picture can fail to suit its description.
pub type Flaw = lacks(Patch) | too_much_white | too_little_white

// The color at each of the census's points, in each pose.
data Sight { sitting: List<Patch>, sleeping: List<Patch> }

fn sight_of(skin: Skin) -> Sight {
  Sight { sitting: colors_seen(skin, :sitting), sleeping: colors_seen(skin, :sleeping) }
}

fn colors_seen(skin: Skin, pose: Pose) -> List<Patch> {
  census_of(pose, skin.coat.length).fur.map(spot => skin.patch(spot))
}

// This is about half of a Small spot. A few stray hairs don't make a color show.
const fewest_points = 4

fn Sight.flaw(self, coat: Coat) -> Flaw? {
  lost = Patch.all.first_where(patch => coat_has(coat, patch) and not @shows(patch))
  if lost is some(patch) { return :lacks(patch) }
  match coat.white {
    :little if not (is_under_half(@sitting) or is_under_half(@sleeping)) => :too_much_white
    :much
      if not (is_over_half(@sitting, census_of(:sitting, coat.length))
        and is_over_half(@sleeping, census_of(:sleeping, coat.length))) => :too_little_white
    else => none
  }
}

fn Sight.shows(self, patch: Patch) -> Bool {
  max(points(@sitting, patch), points(@sleeping, patch)) >= fewest_points
}

fn points(seen: [Patch], patch: Patch) -> Int { seen.count(other => other == patch) }

// Each of these holds whether or not the eyes, the nose and the ears' pink are counted in.
fn is_under_half(seen: [Patch]) -> Bool { 2 * points(seen, :white) < seen.size }

fn is_over_half(seen: [Patch], census: Census) -> Bool {
  2 * points(seen, :white) > seen.size + census.feature_points
}

// README.md's three rules for a picture, by the census.
spec fn suits(skin: Skin) -> Bool {
  (every patch: Patch {
    not coat_has(skin.coat, patch)
      or points_of(skin, :sitting, patch) >= 4
      or points_of(skin, :sleeping, patch) >= 4
  })
    and (skin.coat.white != :much or every pose: Pose {
      census = census_of(pose, skin.coat.length)
      2 * points_of(skin, pose, :white) > census.fur.size + census.feature_points
    })
    and (skin.coat.white != :little or any pose: Pose {
      2 * points_of(skin, pose, :white) < census_of(pose, skin.coat.length).fur.size
    })
}

spec fn points_of(skin: Skin, pose: Pose, patch: Patch) -> Int {
  census_of(pose, skin.coat.length).fur.map(spot => skin.patch(spot)).count(seen => seen == patch)
}

// Why a marking isn't in the picture.
pub type Absence = hidden | set_aside(Flaw)

pub data Verdict { marking: Marking, absence: Absence? }

pub fn verdicts(cat: Cat) -> List<Verdict> {
  // Every marking is listed, in order.
  claim result.map(verdict => verdict.marking) == cat.markings
  claim every verdict in result {
    (verdict.absence == :hidden) == (grown_as(verdict.marking.patch, cat.coat()) is none)
  }

  // If the markings that aren't hidden suit the description all together, they all show.
  spec unhidden = cat.markings.filter(marking => grown_as(marking.patch, cat.coat()) is not none)
  claim if suits(wearing(cat, unhidden)) { showing(result) == unhidden }
  claim if suits(wearing(cat, [])) { suits(wearing(cat, showing(result))) }

  if cat.markings.is_empty() { return [] }
  coat = cat.coat()
  together = cat.markings.map(marking => Verdict {
    marking,
    absence: if grown_as(marking.patch, coat) is none { :hidden } else { none },
  })

  prove showing(together) == unhidden
  skin = wearing(cat, showing(together))
  proof flawless_means_suits(skin)
  if sight_of(skin).flaw(coat) is none { together } else { oldest_first(cat) }
}

fn oldest_first(cat: Cat) -> List<Verdict> {
  claim result.map(verdict => verdict.marking) == cat.markings
  claim every verdict in result {
    (verdict.absence == :hidden) == (grown_as(verdict.marking.patch, cat.coat()) is none)
  }

  claim if suits(wearing(cat, [])) { suits(wearing(cat, showing(result))) }

  coat = cat.coat()
  var sight = sight_of(wearing(cat, [])), found = List<Verdict>()
  proof flawless_means_suits(wearing(cat, []))
  for marking in cat.markings {
    invariant sight == sight_of(wearing(cat, showing(found)))
    invariant if suits(wearing(cat, [])) { sight.flaw(coat) is none }

    var absence: Absence? = :hidden
    if grown_as(marking.patch, coat) is some(patch) {
      trial = sight.overlaid(coat, marking.stencil(), patch)
      proof overlaying_adds_a_marking(cat, showing(found), marking, patch)
      absence = trial.flaw(coat).map(flaw => Absence.set_aside(flaw))
      if absence is none { sight = trial }
    }

    spec earlier = showing(found)
    found.push(Verdict { marking, absence })
    prove showing(found) == if absence is none { earlier + [marking] } else { earlier }
  }

  found
}

fn showing(all: [Verdict]) -> List<Marking> {
  all.filter(verdict => verdict.absence is none).map(verdict => verdict.marking)
}

// Looking at the whole cat afresh for each of 60 markings would be too slow.
fn Sight.overlaid(self, coat: Coat, stencil: Stencil, patch: Patch) -> Sight {
  Sight {
    sitting: recolored(@sitting, census_of(:sitting, coat.length).fur, stencil, patch),
    sleeping: recolored(@sleeping, census_of(:sleeping, coat.length).fur, stencil, patch),
  }
}

fn recolored(seen: [Patch], spots: [Spot], stencil: Stencil, patch: Patch) -> List<Patch> {
  require seen.size == spots.size
  claim never panics
  claim result.size == spots.size
  claim every i in 0..spots.size {
    result[i] == if stencil.covers(spots[i]) { patch } else { seen[i] }
  }

  List.filled_by(spots.size, i => if stencil.covers(spots[i]) { patch } else { seen[i] })
}

proof fn overlaying_adds_a_marking(cat: Cat, earlier: [Marking], marking: Marking, patch: Patch) {
  require grown_as(marking.patch, cat.coat()) == patch and earlier.size < max_markings
  claim sight_of(wearing(cat, earlier)).overlaid(cat.coat(), marking.stencil(), patch)
    == sight_of(wearing(cat, earlier + [marking]))

  overlaying_one_pose(cat, earlier, marking, patch, :sitting)
  overlaying_one_pose(cat, earlier, marking, patch, :sleeping)
}

proof fn overlaying_one_pose(
  cat: Cat,
  earlier: [Marking],
  marking: Marking,
  patch: Patch,
  pose: Pose,
) {
  require grown_as(marking.patch, cat.coat()) == patch and earlier.size < max_markings

  spec spots = census_of(pose, cat.coat().length).fur
  spec (before, after) = (wearing(cat, earlier), wearing(cat, earlier + [marking]))
  claim recolored(colors_seen(before, pose), spots, marking.stencil(), patch)
    == colors_seen(after, pose)

  prove every spot in spots {
    after.patch(spot) == if marking.stencil().covers(spot) { patch } else { before.patch(spot) }
  } by {
    the_last_marking_is_on_top(cat, earlier, marking, spot)
  }
}

proof fn flawless_means_suits(skin: Skin) {
  claim (sight_of(skin).flaw(skin.coat) is none) == suits(skin)

  sight = sight_of(skin)
  prove every patch: Patch {
    points(sight.sitting, patch) == points_of(skin, :sitting, patch)
  }

  prove every patch: Patch {
    points(sight.sleeping, patch) == points_of(skin, :sleeping, patch)
  }
}

// The cat as it's painted, with only the markings that show.
pub fn as_shown(cat: Cat) -> Cat {
  claim result.genes == cat.genes and result.seed == cat.seed

  // Whatever is painted, a picture that suited its description still does.
  claim if suits(skin_of(Cat { ..cat, markings: [] })) { suits(skin_of(result)) }

  Cat { ..cat, markings: showing(verdicts(cat)) }
}
