// Which of a cat's markings show. The genes have the last word, so a picture has to suit its
// description. `Judge.after` has the rule, and sight.stet measures the pictures for it.
import ./cat { Cat }
import ./facing { Facing }
import ./marking { Marking, grown_as, max_markings }
import ./sight { Flaw, Sight, suits }
import ./skin { skin_of, wearing }

// Why a marking isn't in the picture. One that would show unturned is only set aside until then.
pub type Absence = hidden | set_aside(Flaw) | until_turned_back(Flaw)

pub data Verdict { marking: Marking, absence: Absence? }

// The cat as it's painted, with only the markings that show.
pub fn as_shown(cat: Cat, facing: Facing) -> Cat {
  claim result.genes == cat.genes and result.seed == cat.seed

  // Whatever is painted, a picture that suited its description still does.
  claim if suits(skin_of(Cat { ..cat, markings: [] }), facing) { suits(skin_of(result), facing) }

  Cat { ..cat, markings: showing(verdicts(cat, facing)) }
}

fn showing(all: [Verdict]) -> List<Marking> {
  all.filter(verdict => verdict.absence is none).map(verdict => verdict.marking)
}

pub fn verdicts(cat: Cat, facing: Facing) -> List<Verdict> {
  // Every marking is listed, in order.
  claim result.map(verdict => verdict.marking) == cat.markings
  claim every verdict in result {
    (verdict.absence == :hidden) == (grown_as(verdict.marking.patch, cat.coat()) is none)
  }

  // If the markings that aren't hidden suit the description all together, they all show.
  spec unhidden = cat.markings.filter(marking => grown_as(marking.patch, cat.coat()) is not none)
  claim if suits(wearing(cat, unhidden), :left) and suits(wearing(cat, unhidden), facing) {
    showing(result) == unhidden
  }

  claim if suits(wearing(cat, []), facing) { suits(wearing(cat, showing(result)), facing) }

  if cat.markings.is_empty() { return [] }
  bare = Cat { ..cat, markings: [] }
  allowed = unhidden_lists(cat)
  prove latest(allowed) == unless_hidden(cat, cat.markings)
  unturned = judged_lists(bare, :left, allowed)
  prove keeps_showing(latest(unturned), latest(allowed))
    and latest(unturned).size == cat.markings.size
  prove every i, verdict in latest(unturned) {
    verdict.marking == cat.markings[i] and verdict.is_true_to(cat)
  }

  if facing == :left { return unturned[unturned.size - 1] }

  // It's the same cat either way, so a turned one may only show the markings that show unturned.
  turned = judged_lists(bare, facing, unturned)
  prove latest(turned).size == cat.markings.size
  prove every i, verdict in latest(turned) {
    verdict.marking == cat.markings[i] and verdict.is_true_to(cat)
  }

  blaming_the_turn(unturned[unturned.size - 1], turned[turned.size - 1])
}

// The whole list of verdicts, as it stood after each marking was painted.
type ListAfterEach = List<List<Verdict>>

// The lists that there would be, if no marking were ever set aside.
fn unhidden_lists(cat: Cat) -> ListAfterEach {
  claim result.size == cat.markings.size and only_grow(Cat { ..cat, markings: [] }, result)
  claim every k, list in result { list == unless_hidden(cat, cat.markings[..=k]) }

  List.filled_by(cat.markings.size, k => unless_hidden(cat, cat.markings[..=k]))
}

fn unless_hidden(cat: Cat, markings: [Marking]) -> List<Verdict> {
  claim showing(result)
    == markings.filter(marking => grown_as(marking.patch, cat.coat()) is not none)

  coat = cat.coat()
  markings.map(marking => Verdict {
    marking,
    absence: if grown_as(marking.patch, coat) is none { :hidden } else { none },
  })
}

// Sets aside the markings that don't suit a cat who faces this way. `allowed` says which may show.
fn judged_lists(bare: Cat, facing: Facing, allowed: [List<Verdict>]) -> ListAfterEach {
  proved require bare.markings.is_empty() and only_grow(bare, allowed)

  judged_in_order(bare, facing, allowed).lists
}

// The lists so far, with the judge who's ready for the next marking.
data Progress { lists: ListAfterEach, judge: Judge }

// The markings are judged one at a time, in the order that they were painted.
fn judged_in_order(bare: Cat, facing: Facing, allowed: [List<Verdict>]) -> Progress {
  proved require bare.markings.is_empty() and only_grow(bare, allowed)
  claim result.lists.size == allowed.size and only_grow(bare, result.lists)
  claim result.judge.is_for(bare, facing) and result.judge.verdicts == latest(result.lists)
  claim if suits(wearing(bare, []), facing) {
    suits(wearing(bare, showing(latest(result.lists))), facing)
  }

  claim keeps_showing(latest(result.lists), latest(allowed))
  claim if suits(wearing(bare, showing(latest(allowed))), facing) {
    latest(result.lists) == latest(allowed)
  }

  // A later marking changes no earlier list.
  claim if not allowed.is_empty() {
    result.lists[..allowed.size - 1]
      == judged_in_order(bare, facing, allowed[..allowed.size - 1]).lists
  }

  if allowed.is_empty() { return Progress { lists: [], judge: Judge(bare, facing) } }
  earlier = judged_in_order(bare, facing, allowed[..allowed.size - 1])
  judge = earlier.judge.after(allowed[allowed.size - 1])
  Progress { lists: earlier.lists + [judge.verdicts], judge }
}

// The verdicts so far, for a cat who faces one way. It keeps what it last saw of her, with all the
// markings that may show and with those that do, so that the next marking is quick to measure.
type Judge { verdicts: List<Verdict>, with_all: Sight, with_shown: Sight }
  claim @with_all.facing == @facing() and Cat { ..@with_all.cat, markings: [] } == @bare()
  claim every verdict in @verdicts { verdict.is_true_to(@bare()) }
  claim if @suits([]) { @suits(@verdicts) }

fn Judge.new(bare: Cat, facing: Facing) -> Judge {
  sight = Sight(bare, facing)
  Judge { verdicts: [], with_all: sight, with_shown: sight }
}

// Judges one more marking. `allowed` is the list as it would be if this judge set nothing aside,
// and ends with the new marking.
fn Judge.after(self, allowed: [Verdict]) -> Judge {
  proved require allowed.size == @verdicts.size + 1 and allowed.size <= max_markings
  proved require keeps_showing(@verdicts, allowed)
  proved require every verdict in allowed { verdict.is_true_to(@bare()) }
  claim result.is_for(@bare(), @facing()) and result.has_judged(allowed)
  claim keeps_showing(@verdicts, result.verdicts)

  // If they all suit the description together, they all show.
  with_all = @with_all.with_markings(showing(allowed))
  if with_all.flaw() is none {
    return Judge { verdicts: allowed, with_all, with_shown: with_all }
  }

  // Otherwise those that showed before still show, and the new one joins them if it suits.
  newest = allowed[allowed.size - 1]
  joined = @verdicts + [newest]
  with_newest = @with_shown.with_markings(showing(joined))
  if newest.absence is none and with_newest.flaw() is some(flaw) {
    set_aside = Verdict { ..newest, absence: :set_aside(flaw) }
    return Judge { verdicts: @verdicts + [set_aside], with_all, with_shown: @with_shown }
  }

  Judge { verdicts: joined, with_all, with_shown: with_newest }
}

// Tells the markings that only the turn has set aside from the rest.
fn blaming_the_turn(unturned: [Verdict], turned: [Verdict]) -> List<Verdict> {
  require unturned.size == turned.size
  claim result.size == turned.size and showing(result) == showing(turned)
  claim every i, verdict in result {
    verdict.marking == turned[i].marking
      and if unturned[i].absence is none and turned[i].absence is some(:set_aside(flaw)) {
        verdict.absence == :until_turned_back(flaw)
      } else {
        verdict.absence == turned[i].absence
      }
  }

  var blamed = List<Verdict>()
  for i, verdict in turned {
    blamed.push(match (unturned[i].absence, verdict.absence) {
      (none, some(:set_aside(flaw))) => Verdict { ..verdict, absence: :until_turned_back(flaw) }
      else => verdict
    })
  }

  blamed
}

// The rest of this file is only for the proofs.

// Turning changes no marking's verdict, unless the turned cat would belie its description.
pub proof fn turning_keeps_the_markings_that_suit(cat: Cat) {
  claim if suits(skin_of(as_shown(cat, :left)), :right) {
    verdicts(cat, :right) == verdicts(cat, :left)
  }
}

// Painting never takes away a marking that shows, whichever way the cat faces.
pub proof fn painting_takes_no_marking_away(before: Cat, after: Cat, facing: Facing) {
  require after.genes == before.genes and after.seed == before.seed
  require after.markings.size == before.markings.size + 1
  require after.markings[..before.markings.size] == before.markings
  claim every i, verdict in verdicts(before, facing) {
    if verdict.absence is none { verdicts(after, facing)[i].absence is none }
  }

  // The cat has the same lists as before, and one more.
  (bare, count) = (Cat { ..before, markings: [] }, before.markings.size)
  prove unhidden_lists(after)[..count] == unhidden_lists(before)
  shorter = judged_lists(bare, :left, unhidden_lists(before))
  longer = judged_lists(bare, :left, unhidden_lists(after))
  prove longer[..count] == shorter
  (earlier, later) = if facing == :left {
    (shorter, longer)
  } else {
    (judged_lists(bare, facing, shorter), judged_lists(bare, facing, longer))
  }

  prove later[..count] == earlier
  prove keeps_showing(latest(earlier), latest(later))
  prove keeps_showing(verdicts(before, facing), latest(earlier))
  prove keeps_showing(latest(later), verdicts(after, facing))
}

spec fn latest(lists: [List<Verdict>]) -> [Verdict] {
  if lists.is_empty() { [] } else { lists[lists.size - 1] }
}

// Each list has one more marking than the last, and takes none away.
spec fn only_grow(bare: Cat, lists: [List<Verdict>]) -> Bool {
  lists.size <= max_markings and every k, list in lists {
    list.size == k + 1
      and (every verdict in list { verdict.is_true_to(bare) })
      and (k == 0 or keeps_showing(lists[k - 1], list))
  }
}

spec fn Judge.bare(self) -> Cat { Cat { ..@with_shown.cat, markings: [] } }

spec fn Judge.facing(self) -> Facing { @with_shown.facing }

spec fn Judge.is_for(self, bare: Cat, facing: Facing) -> Bool {
  @bare() == bare and @facing() == facing
}

// Whether its cat suits her description, wearing the markings that show in this list.
spec fn Judge.suits(self, list: [Verdict]) -> Bool {
  suits(wearing(@bare(), showing(list)), @facing())
}

// It shows none of these markings that isn't allowed to, and all the rest if they suit together.
spec fn Judge.has_judged(self, allowed: [Verdict]) -> Bool {
  @verdicts.size == allowed.size
    and keeps_showing(@verdicts, allowed)
    and (not @suits(allowed) or @verdicts == allowed)
}

spec fn Verdict.is_true_to(self, cat: Cat) -> Bool {
  (@absence == :hidden) == (grown_as(@marking.patch, cat.coat()) is none)
}

// Each marking that shows in the first list is at the same place in the second, and shows there.
spec fn keeps_showing(before: [Verdict], after: [Verdict]) -> Bool {
  before.size <= after.size and every i in 0..before.size {
    after[i].marking == before[i].marking
      and (before[i].absence is not none or after[i].absence is none)
  }
}
