import random
import ./anatomy { Part }
import ./cat { seed_count }
import ./census { census_of }
import ./helpers { dab, fill, genes_like, marked, scribbles }
import ./marking { Markings, max_markings }
import ./patches { Patch }
import ./pose { Pose }

fn absences(formula: Str, markings: Markings) -> List<Absence?> {
  verdicts(marked(formula, markings), :left).map(verdict => verdict.absence)
}

fn all_show(formula: Str, markings: Markings) -> Bool {
  as_shown(marked(formula, markings), :left).markings == markings
}

test "an Ss cat can have a white front, but a white back as well needs SS" {
  front = [Part.head, Part.chest, Part.left_leg, Part.right_leg].map(part => fill(part, :white))
  expect all_show("oY Ss", front)
  five = front + [fill(:flank, :white)]
  expect absences("oY Ss", five) == [none, none, none, none, :set_aside(:too_much_white)]
  expect all_show("oY SS", five)
}

test "an SS cat can have a dark tail, but a dark back as well needs Ss" {
  three = [fill(:tail, :dark), fill(:flank, :dark), dab(:left_ear, :white, :small, 520, 150)]
  expect absences("oY SS", three) == [none, :set_aside(:too_little_white), none]
  expect all_show("oY Ss", three)
}

test "the fill that would cover the last white is set aside, until there's a white locket" {
  (parts, last_with_white) =
    each((Part.all.map(part => part), Part.hind_paw), (Part.all.reversed(), Part.head))
  fills = parts.map(part => fill(part, :dark))
  expect verdicts(marked("oY Ss", fills), :left).filter(verdict => verdict.absence is not none)
    == [Verdict { marking: fill(last_with_white, :dark), absence: :set_aside(:lacks(:white)) }]
  expect all_show("oY Ss", fills + [dab(:chest, :white, each(:large, :small), 420, 540)])
}

test "white that's under the pink of an ear, or that no pose shows, isn't white in sight" {
  fills = Part.all.map(part => fill(part, :dark))
  unseen = each(dab(:left_ear, :white, :small, 510, 185), dab(:chest, :white, :small, 416, 360))
  expect not all_show("oY Ss", fills + [unseen])
}

test "a tortoiseshell keeps some of each of her colors" {
  (patch, lost) = each((Patch.dark, Patch.ginger), (Patch.ginger, Patch.dark))
  expect absences("Oo", Part.all.map(part => fill(part, patch))).filter_map(absence => absence)
    == [:set_aside(:lacks(lost))]
}

test "ss hides white markings, and W hides all" {
  three = [fill(:tail, :white), fill(:chest, :ginger), fill(:head, :dark)]
  expect absences("Oo ss", three) == [:hidden, none, none]
  expect absences("Oo Ss Ww", three) == [:hidden, :hidden, :hidden]
}

fn turned_absences(formula: Str, markings: Markings) -> List<Absence?> {
  verdicts(marked(formula, markings), :right).map(verdict => verdict.absence)
}

// A sleeper's right foreleg is mostly under its left, and it's the other way round once it's
// turned.
test "a marking is set aside while the cat is turned, if it would then be less than half white" {
  two = [fill(:right_leg, :dark), fill(:flank, :dark)]
  expect absences("oY SS", two) == [none, none]
  expect turned_absences("oY SS", two) == [none, :until_turned_back(:too_little_white)]
  expect turned_absences("oY Ss", two) == [none, none]
}

test "turning doesn't bring back a marking that's set aside or hidden" {
  two = [fill(:left_leg, :dark), fill(:flank, :dark)]
  expect model_suits(marked("oY SS", two), :right)
  expect turned_absences("oY SS", two) == [none, :set_aside(:too_little_white)]
  expect turned_absences("oY SS Ww", two) == [:hidden, :hidden]
}

// README.md's rule for a picture that suits its description, with each one looked at afresh.
fn model_suits(cat: Cat, facing: Facing) -> Bool {
  (coat, skin) = (cat.coat(), skin_of(cat))
  poses = Pose.all.map(pose => {
    census = census_of(pose, coat.length)
    (census.fur.map(spot => skin.patch(facing.spot(spot))), census.feature_points)
  })

  detail = cat.description().detail.lower_ascii()
  for (patch, is_named) in [
    (Patch.white, detail.contains("white")),
    (Patch.ginger, ["orange", "cream"].any(word => detail.contains(word))),
    (Patch.dark, ["black", "blue", "chocolate", "lilac"].any(word => detail.contains(word))),
  ] {
    if is_named != poses.any(((seen, _)) => seen.count(other => other == patch) >= 4) {
      return false
    }
  }

  white = poses.map(((seen, features)) => {
    count = F64(seen.count(patch => patch == :white))
    (count / F64(seen.size + features), count / F64(seen.size))
  })

  if detail.contains("more than half") { return white.all(((least, _)) => least > 0.5) }
  not detail.contains("less than half") or white.any(((_, most)) => most < 0.5)
}

// The markings that show unturned and turned, found by painting them one at a time.
fn model_shown(cat: Cat) -> (Markings, Markings) {
  var unhidden = List<Marking>(), unturned = List<Marking>(), turned = List<Marking>()
  for marking in cat.markings {
    if cat.genes.all_white != :zero { continue }
    if marking.patch == :white and cat.genes.white_patches == :zero { continue }
    unhidden.push(marking)
    unturned = first_to_suit(cat, :left, [unhidden, unturned + [marking]]) else continue
    if first_to_suit(cat, :right, [unturned, turned + [marking]]) is some(found) { turned = found }
  }

  (unturned, turned)
}

fn first_to_suit(cat: Cat, facing: Facing, choices: [List<Marking>]) -> List<Marking>? {
  choices.first_where(markings => model_suits(Cat { ..cat, markings }, facing))
}

test "whatever is painted, the markings that show are the model's, and the picture suits" {
  set_time_limit(300s)
  formula = each("oY Ss", "OY SS ll", "Oo", "Oo dd Ss ll", "Oo bb SS", "Aa", "Oo Ss Ww")
  var rng = random.new(1), set_aside = 0
  for _ in 0..30 {
    markings = scribbles(edit rng, 1 + rng.below(max_markings))
    cat = Cat { genes: genes_like(formula), seed: rng.below(seed_count), markings }
    expect verdicts(cat, :left).map(verdict => verdict.marking) == markings
    (unturned, turned) = (as_shown(cat, :left), as_shown(cat, :right))
    expect (unturned.markings, turned.markings) == model_shown(cat)
    expect model_suits(unturned, :left) and model_suits(turned, :right)
    set_aside += verdicts(cat, :left).count(verdict => verdict.absence is some(:set_aside(_)))
  }

  expect (set_aside > 0) == (formula is not "Aa" | "Oo Ss Ww")
}

// The brush changes color whenever a marking is set aside, so the cat keeps crossing its limit.
test "on a cat at its limit, painting takes no marking away, though it brings some back" {
  set_time_limit(300s)
  (formula, too_much, antidote) = each(
    ("oY SS", Patch.dark, Patch.white),
    ("oY SS ll", Patch.dark, Patch.white),
    ("oY Ss", Patch.white, Patch.dark),
  )

  var rng = random.new(3), brought_back = 0
  for _ in 0..12 {
    var cat = marked(formula, []), lists = Facing.all.map(_ => List<Verdict>())
    for scribble in scribbles(edit rng, 40) {
      is_over = lists.any(list => list.any(verdict => verdict.absence is not none))
      cat.markings.push(Marking {
        ..scribble,
        patch: if is_over and rng.chance(0.6) { antidote } else { too_much },
      })

      painted = Facing.all.map(facing => verdicts(cat, facing))
      for side, list in lists {
        for i, verdict in list {
          expect verdict.absence is not none or painted[side][i].absence is none
          if verdict.absence is not none and painted[side][i].absence is none { brought_back += 1 }
        }
      }

      lists = painted
    }

    expect (showing(lists[0]), showing(lists[1])) == model_shown(cat)
  }

  expect brought_back > 0
}
