// Which of a cat's markings show. The genes have the last word, so a picture has to suit its
// description.
import ./cat { Cat }
import ./facing { Facing }
import ./marking { Marking, grown_as, max_markings }
import ./sight { Flaw, Sight, flawless_means_suits, overlaying_adds_a_marking, sight_of, suits }
import ./skin { skin_of, wearing }

// Why a marking isn't in the picture. One that would show unturned is only set aside until then.
pub type Absence = hidden | set_aside(Flaw) | until_turned_back(Flaw)

pub data Verdict { marking: Marking, absence: Absence? }

pub fn verdicts(cat: Cat, facing: Facing = :left) -> List<Verdict> {
  // Every marking is listed, in order.
  claim result.map(verdict => verdict.marking) == cat.markings
  claim every verdict in result {
    (verdict.absence == :hidden) == (grown_as(verdict.marking.patch, cat.coat()) is none)
  }

  // If the markings that aren't hidden suit the description all together, they all show.
  spec unhidden = cat.markings.filter(marking => grown_as(marking.patch, cat.coat()) is not none)
  claim if suits(wearing(cat, unhidden), :left) and suits(wearing(cat, unhidden), facing) {
    showing(result) == unhidden
  }

  claim if suits(wearing(cat, []), facing) { suits(wearing(cat, showing(result)), facing) }

  if cat.markings.is_empty() { return [] }
  bare = Cat { ..cat, markings: [] }
  offers = offers_of(cat)
  prove latest(offers) == unless_hidden(cat, cat.markings)
  unturned = sifted(bare, :left, offers).0
  prove keeps_showing(latest(unturned), latest(offers))
    and latest(unturned).size == cat.markings.size
  prove every i, verdict in latest(unturned) {
    verdict.marking == cat.markings[i] and verdict.is_true_to(cat)
  }

  if facing == :left { return unturned[unturned.size - 1] }

  // It's the same cat either way, so a turned one is offered the markings that show unturned.
  turned = sifted(bare, facing, unturned).0
  prove latest(turned).size == cat.markings.size
  prove every i, verdict in latest(turned) {
    verdict.marking == cat.markings[i] and verdict.is_true_to(cat)
  }

  blaming_the_turn(unturned[unturned.size - 1], turned[turned.size - 1])
}

// Tells the markings that only the turn has set aside from the rest.
fn blaming_the_turn(unturned: [Verdict], turned: [Verdict]) -> List<Verdict> {
  require unturned.size == turned.size
  claim result.size == turned.size and showing(result) == showing(turned)
  claim every i, verdict in result {
    verdict.marking == turned[i].marking
      and if unturned[i].absence is none and turned[i].absence is some(:set_aside(flaw)) {
        verdict.absence == :until_turned_back(flaw)
      } else {
        verdict.absence == turned[i].absence
      }
  }

  var blamed = List<Verdict>()
  for i, verdict in turned {
    blamed.push(match (unturned[i].absence, verdict.absence) {
      (none, some(:set_aside(flaw))) => Verdict { ..verdict, absence: :until_turned_back(flaw) }
      else => verdict
    })
  }

  blamed
}

// The list as it stood after each marking was painted.
type Stages = List<List<Verdict>>

// The stages that there would be, if no marking were ever set aside.
fn offers_of(cat: Cat) -> Stages {
  claim result.size == cat.markings.size and only_grow(Cat { ..cat, markings: [] }, result)
  claim every k, offer in result { offer == unless_hidden(cat, cat.markings[..=k]) }

  List.filled_by(cat.markings.size, k => unless_hidden(cat, cat.markings[..=k]))
}

fn unless_hidden(cat: Cat, markings: [Marking]) -> List<Verdict> {
  claim showing(result)
    == markings.filter(marking => grown_as(marking.patch, cat.coat()) is not none)

  coat = cat.coat()
  markings.map(marking => Verdict {
    marking,
    absence: if grown_as(marking.patch, coat) is none { :hidden } else { none },
  })
}

// Sets aside the markings that don't suit a cat that faces this way, one stage at a time.
fn sifted(bare: Cat, facing: Facing, offers: [List<Verdict>]) -> (Stages, Sieve) {
  proved require only_grow(bare, offers)
  claim result.0.size == offers.size and only_grow(bare, result.0)
  claim result.1.is_for(bare, facing)
  claim result.1.offered.verdicts == latest(offers) and result.1.passed.verdicts == latest(result.0)
  claim if suits(wearing(bare, []), facing) {
    suits(wearing(bare, showing(latest(result.0))), facing)
  }

  claim keeps_showing(latest(result.0), latest(offers))
  claim if suits(wearing(bare, showing(latest(offers))), facing) {
    latest(result.0) == latest(offers)
  }

  // A later marking changes no earlier stage.
  claim if not offers.is_empty() {
    result.0[..offers.size - 1] == sifted(bare, facing, offers[..offers.size - 1]).0
  }

  if offers.is_empty() { return ([], Sieve(bare, facing)) }
  (stages, earlier) = sifted(bare, facing, offers[..offers.size - 1])
  sieve = earlier.sift(offers[offers.size - 1])
  (stages + [sieve.passed.verdicts], sieve)
}

spec fn latest(stages: [List<Verdict>]) -> [Verdict] {
  if stages.is_empty() { [] } else { stages[stages.size - 1] }
}

// Each stage has one more marking than the last, and takes none away.
spec fn only_grow(bare: Cat, stages: [List<Verdict>]) -> Bool {
  stages.size <= max_markings and every k, stage in stages {
    stage.size == k + 1
      and (every verdict in stage { verdict.is_true_to(bare) })
      and (k == 0 or keeps_showing(stages[k - 1], stage))
  }
}

// Each marking that shows in the first list is at the same place in the second, and shows there.
spec fn keeps_showing(before: [Verdict], after: [Verdict]) -> Bool {
  before.size <= after.size and every i in 0..before.size {
    after[i].marking == before[i].marking
      and (before[i].absence is not none or after[i].absence is none)
  }
}

// The markings so far that might show, and those of them that do.
type Sieve { offered: Look, passed: Look }
  claim @passed.bare == @offered.bare and @passed.facing == @offered.facing
  claim @passed.verdicts.size == @offered.verdicts.size
    and keeps_showing(@passed.verdicts, @offered.verdicts)
  claim if @offered.suits() { @passed == @offered }
  claim if suits(wearing(@passed.bare, []), @passed.facing) { @passed.suits() }

spec fn Sieve.is_for(self, bare: Cat, facing: Facing) -> Bool {
  @offered.bare == bare and @offered.facing == facing
}

fn Sieve.new(bare: Cat, facing: Facing) -> Sieve {
  look = Look(bare, facing, [])
  Sieve { offered: look, passed: look }
}

// Judges the last marking of an offer. If all that's offered suits the cat, it all shows. Otherwise
// what showed before still does, and the new marking joins it if it suits.
fn Sieve.sift(self, offer: [Verdict]) -> Sieve {
  proved require offer.size == @offered.verdicts.size + 1 and offer.size <= max_markings
  proved require keeps_showing(@offered.verdicts, offer)
  proved require every verdict in offer { verdict.is_true_to(@offered.bare) }
  claim result.is_for(@offered.bare, @offered.facing) and result.offered.verdicts == offer
  claim keeps_showing(@passed.verdicts, result.passed.verdicts)

  (earlier, last) = (offer[..offer.size - 1], offer[offer.size - 1])
  offered = if earlier == @offered.verdicts {
    @offered.plus(last)
  } else {
    Look(@offered.bare, @offered.facing, offer)
  }

  if offered.flaw() is none { return Sieve { offered, passed: offered } }
  trial = @passed.plus(last)
  passed = if last.absence is none and trial.flaw() is some(flaw) {
    @passed.plus(Verdict { ..last, absence: :set_aside(flaw) })
  } else {
    trial
  }

  Sieve { offered, passed }
}

spec fn Verdict.is_true_to(self, cat: Cat) -> Bool {
  (@absence == :hidden) == (grown_as(@marking.patch, cat.coat()) is none)
}

// Some verdicts, with what's seen of a cat that wears the markings that show.
type Look { bare: Cat, facing: Facing, verdicts: List<Verdict>, sight: Sight }
  claim @verdicts.size <= max_markings and every verdict in @verdicts { verdict.is_true_to(@bare) }
  claim @sight == sight_of(wearing(@bare, showing(@verdicts)), @facing)

fn Look.new(bare: Cat, facing: Facing, verdicts: [Verdict]) -> Look {
  proved require verdicts.size <= max_markings
    and every verdict in verdicts { verdict.is_true_to(bare) }

  Look { bare, facing, verdicts, sight: sight_of(wearing(bare, showing(verdicts)), facing) }
}

spec fn Look.suits(self) -> Bool { suits(wearing(@bare, showing(@verdicts)), @facing) }

fn Look.flaw(self) -> Flaw? {
  claim (result is none) == @suits()

  proof flawless_means_suits(wearing(@bare, showing(@verdicts)), @facing)
  @sight.flaw(@bare.coat())
}

fn Look.plus(self, verdict: Verdict) -> Look {
  proved require @verdicts.size < max_markings and verdict.is_true_to(@bare)
  claim result.bare == @bare
    and result.facing == @facing
    and result.verdicts == @verdicts + [verdict]
  claim if verdict.absence is not none { result.suits() == @suits() }

  (coat, marking, verdicts) = (@bare.coat(), verdict.marking, @verdicts + [verdict])
  prove showing(verdicts)
    == if verdict.absence is none { showing(@verdicts) + [marking] } else { showing(@verdicts) }
  if verdict.absence is not none { return Look { ..self, verdicts } }
  patch = grown_as(marking.patch, coat) else panic("a marking that shows isn't hidden")
  proof overlaying_adds_a_marking(@bare, showing(@verdicts), marking, patch, @facing)
  Look {
    bare: @bare,
    facing: @facing,
    verdicts,
    sight: @sight.overlaid(coat, @facing, marking.stencil(), patch),
  }
}

fn showing(all: [Verdict]) -> List<Marking> {
  all.filter(verdict => verdict.absence is none).map(verdict => verdict.marking)
}

// The cat as it's painted, with only the markings that show.
pub fn as_shown(cat: Cat, facing: Facing = :left) -> Cat {
  claim result.genes == cat.genes and result.seed == cat.seed

  // Whatever is painted, a picture that suited its description still does.
  claim if suits(skin_of(Cat { ..cat, markings: [] }), facing) { suits(skin_of(result), facing) }

  Cat { ..cat, markings: showing(verdicts(cat, facing: facing)) }
}

// Turning changes no marking's verdict, unless the turned cat would belie its description.
pub proof fn turning_keeps_the_markings_that_suit(cat: Cat) {
  claim if suits(skin_of(as_shown(cat)), :right) { verdicts(cat, facing: :right) == verdicts(cat) }
}

// Painting never takes away a marking that shows, whichever way the cat faces.
pub proof fn painting_takes_no_marking_away(before: Cat, after: Cat, facing: Facing) {
  require after.genes == before.genes and after.seed == before.seed
  require after.markings.size == before.markings.size + 1
  require after.markings[..before.markings.size] == before.markings
  claim every i, verdict in verdicts(before, facing: facing) {
    if verdict.absence is none { verdicts(after, facing: facing)[i].absence is none }
  }

  // The cat has the same stages as before, and one more.
  (bare, count) = (Cat { ..before, markings: [] }, before.markings.size)
  prove offers_of(after)[..count] == offers_of(before)
  (shorter, longer) =
    (sifted(bare, :left, offers_of(before)).0, sifted(bare, :left, offers_of(after)).0)
  prove longer[..count] == shorter
  (earlier, later) = if facing == :left {
    (shorter, longer)
  } else {
    (sifted(bare, facing, shorter).0, sifted(bare, facing, longer).0)
  }

  prove later[..count] == earlier
  prove keeps_showing(latest(earlier), latest(later))
  prove keeps_showing(verdicts(before, facing: facing), latest(earlier))
  prove keeps_showing(latest(later), verdicts(after, facing: facing))
}
