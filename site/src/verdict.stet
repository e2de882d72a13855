// Which of a cat's markings show. The genes have the last word, so a picture has to suit its
// description.
import ./anatomy { Spot }
import ./cat { Cat }
import ./census { Census, census_of }
import ./coat { Coat }
import ./marking { Marking, Stencil, coat_has, grown_as }
import ./patches { Patch }
import ./pose { Pose }
import ./skin { Skin, skin_of }

// How a picture can fail to suit its description.
pub type Flaw = lacks(Patch) | too_much_white | too_little_white

// The color at each of the census's points, in each pose.
data Sight { sitting: List<Patch>, sleeping: List<Patch> }

fn sight_of(skin: Skin) -> Sight {
  Sight { sitting: colors_seen(skin, :sitting), sleeping: colors_seen(skin, :sleeping) }
}

fn colors_seen(skin: Skin, pose: Pose) -> List<Patch> {
  census_of(pose, skin.coat.length).fur.map(spot => skin.patch(spot))
}

// This is about half of a Small spot. A few stray hairs don't make a color show.
const fewest_points = 4

fn Sight.flaw(self, coat: Coat) -> Flaw? {
  for patch in Patch.all {
    most = max(points(@sitting, patch), points(@sleeping, patch))
    if coat_has(coat, patch) and most < fewest_points { return :lacks(patch) }
  }

  match coat.white {
    :little if not (is_under_half(@sitting) or is_under_half(@sleeping)) => :too_much_white
    :much
      if not (is_over_half(@sitting, census_of(:sitting, coat.length))
        and is_over_half(@sleeping, census_of(:sleeping, coat.length))) => :too_little_white
    else => none
  }
}

fn points(seen: [Patch], patch: Patch) -> Int { seen.count(other => other == patch) }

// Each of these holds whether or not the eyes, the nose and the ears' pink are counted in.
fn is_under_half(seen: [Patch]) -> Bool { 2 * points(seen, :white) < seen.size }

fn is_over_half(seen: [Patch], census: Census) -> Bool {
  2 * points(seen, :white) > seen.size + census.feature_points
}

// Why a marking isn't in the picture.
pub type Absence = hidden | set_aside(Flaw)

pub data Verdict { marking: Marking, absence: Absence? }

pub fn verdicts(cat: Cat) -> List<Verdict> {
  if cat.markings.is_empty() { return [] }
  coat = cat.coat()
  if sight_of(skin_of(cat)).flaw(coat) is not none { return oldest_first(cat) }
  cat.markings.map(marking => Verdict {
    marking,
    absence: if grown_as(marking.patch, coat) is none { :hidden } else { none },
  })
}

fn oldest_first(cat: Cat) -> List<Verdict> {
  coat = cat.coat()
  var sight = sight_of(skin_of(Cat { ..cat, markings: [] })), found = List<Verdict>()
  for marking in cat.markings {
    var absence: Absence? = :hidden
    if grown_as(marking.patch, coat) is some(patch) {
      stencil = marking.stencil()
      trial = Sight {
        sitting: overlaid(sight.sitting, census_of(:sitting, coat.length).fur, stencil, patch),
        sleeping: overlaid(sight.sleeping, census_of(:sleeping, coat.length).fur, stencil, patch),
      }

      absence = trial.flaw(coat).map(flaw => Absence.set_aside(flaw))
      if absence is none { sight = trial }
    }

    found.push(Verdict { marking, absence })
  }

  found
}

fn overlaid(seen: [Patch], spots: [Spot], stencil: Stencil, patch: Patch) -> List<Patch> {
  List.filled_by(spots.size, i => if stencil.covers(spots[i]) { patch } else { seen[i] })
}

// The cat as it's painted, with only the markings that show.
pub fn as_shown(cat: Cat) -> Cat {
  showing = verdicts(cat).filter(verdict => verdict.absence is none)
  Cat { ..cat, markings: showing.map(verdict => verdict.marking) }
}
