// A portrait as an address, to bookmark or share.
import crc { crc32 }
import web
import ./anatomy { Part }
import ./cat { Cat, parse_seed }
import ./facing { Facing }
import ./genes { Genes }
import ./marking { Marking, Markings, Nib, Pin }
import ./patches { Patch }
import ./portrait { Backdrop, Eyes, Frame, Portrait }
import ./pose { Pose }

pub fn link_to(portrait: Portrait, name: Str) -> Href {
  link = link_with_direction(portrait, name)
  if portrait.facing == :left { web.with_query_param(link, "direction", none) } else { link }
}

// The direction comes early. A link may do without one, so a cut that lost it would go unnoticed.
fn link_with_direction(portrait: Portrait, name: Str) -> Href {
  Portrait { cat, pose, facing, eyes, backdrop, frame } = portrait
  genes = cat.genes.formula().replace(" ", "-")
  if cat.markings.is_empty() {
    return "?direction={facing.name}&genes={genes}&seed={cat.seed}&pose={pose.name}&eyes={eyes.name}&backdrop={backdrop.name}&frame={frame.name}&name={name}"
  }

  // The markings come last, so that a cut in them costs nothing else. `marked` tells a link that
  // has lost them all from one that never had any.
  "?marked=yes&direction={facing.name}&genes={genes}&seed={cat.seed}&pose={pose.name}&eyes={eyes.name}&backdrop={backdrop.name}&frame={frame.name}&name={name}&markings={written_markings(cat.markings)}"
}

// A field that's missing or damaged is as it is in the first portrait. But `genes` may name only
// some of them, and the rest are then a plain black cat's.
pub fn linked_portrait(field: fn(Str) -> Text) -> Portrait {
  first = Portrait {}
  genes = if field("genes").is_blank() {
    none
  } else {
    Genes.parse(field("genes").replace("-", " "))
  }

  Portrait {
    cat: Cat {
      genes: genes else first.cat.genes,
      seed: parse_seed(field("seed")) else first.cat.seed,
      markings: parse_markings(field("markings")) else [],
    },
    pose: Pose.from_name(field("pose")) else first.pose,
    facing: Facing.from_name(field("direction")) else first.facing,
    eyes: Eyes.from_name(field("eyes")) else first.eyes,
    backdrop: Backdrop.from_name(field("backdrop")) else first.backdrop,
    frame: Frame.from_name(field("frame")) else first.frame,
  }
}

// The fields that `linked_portrait` has to fill in, wholly or partly. An address that has none of
// them isn't a link to a cat, so it lacks nothing.
pub fn filled_in(field: fn(Str) -> Text?) -> List<Text> {
  var checks: List<(Text, Bool)> = [
    ("genes", names_each_gene(field("genes") else "")),
    ("seed", parse_seed(field("seed") else "") is not none),
    ("pose", Pose.from_name(field("pose") else "") is not none),
    ("eyes", Eyes.from_name(field("eyes") else "") is not none),
    ("backdrop", Backdrop.from_name(field("backdrop") else "") is not none),
    ("frame", Frame.from_name(field("frame") else "") is not none),
  ]

  // Only a turned cat's link needs a direction.
  if field("direction") is some(written) {
    checks.push(("direction", Facing.from_name(written) is not none))
  }

  if field("marked") is not none or field("markings") is not none {
    checks.push(("markings", parse_markings(field("markings") else "") is not none))
  } else if checks.all(((name, _)) => field(name) is none) {
    return []
  }

  checks.filter(((_, is_whole)) => not is_whole).map(((name, _)) => name)
}

// Each of the nine has to be there just once, in any order.
fn names_each_gene(written: Str) -> Bool {
  formula = written.replace("-", " ")
  genes = Genes.parse(formula) else return false
  formula.words().list().sorted() == genes.formula().words().list().sorted()
}

// Any digits could be a marking, so only the checksum at the end shows that some are wrong or lost.
fn written_markings(markings: [Marking]) -> Text {
  digits = markings.map(written_marking).join("-")
  "{digits}_{crc32(0, digits).hex(8)}"
}

fn parse_markings(written: Str) -> Markings? {
  (digits, checksum) = written.cut('_')
  if checksum != crc32(0, digits).hex(8) { return none }
  var markings = List<Marking>()
  for word in digits.split('-') { markings.push(try parse_marking(word)) }
  Markings.of(markings)
}

// A digit for each choice, and three for each coordinate. A choice's digit is its place in its
// type, so reordering one of those would change what old links mean. The pose shares its digit with
// the direction, so that a marking from before cats could turn reads as drawn on an unturned one.
fn written_marking(marking: Marking) -> Text {
  Marking { part, patch, nib, drawn_in, drawn_facing, from, to } = marking
  pins = [from.x, from.y, to.x, to.y].map(coordinate => coordinate.zero_pad(3)).join("")
  "{Int(part)}{Int(patch)}{Int(nib)}{Int(drawn_in) + 2 * Int(drawn_facing)}{pins}"
}

fn parse_marking(word: [u8]) -> Marking? {
  if word.size != 16 or not word.all(byte => byte.is_digit()) { return none }
  digits = word.map(byte => Int(byte - '0'))
  Marking {
    part: try Part.all.get(digits[0]),
    patch: try Patch.all.get(digits[1]),
    nib: try Nib.all.get(digits[2]),
    drawn_in: try Pose.all.get(digits[3] % 2),
    drawn_facing: try Facing.all.get(digits[3] / 2),
    from: Pin { x: number(digits[4..7]), y: number(digits[7..10]) },
    to: Pin { x: number(digits[10..13]), y: number(digits[13..16]) },
  }
}

fn number(digits: [Int]) -> Int { 100 * digits[0] + 10 * digits[1] + digits[2] }
