// A portrait as an address, to bookmark or share.
import crc { crc32 }
import web
import ./anatomy { Part }
import ./cat { Cat, parse_seed }
import ./facing { Facing }
import ./genes { Genes }
import ./marking { Marking, Markings, Nib, Pin }
import ./patches { Patch }
import ./portrait { Backdrop, Eyes, Frame, Portrait, fitted_name }
import ./pose { Pose }

// An address calls each field by its name here, so a new name would spoil old links.
pub type Field =
  | marked
  | direction
  | genes
  | seed
  | pose
  | eyes
  | backdrop
  | frame
  | name
  | markings

pub fn link_to(portrait: Portrait, name: Str) -> Href {
  Portrait { cat, pose, facing, eyes, backdrop, frame } = portrait
  is_marked = not cat.markings.is_empty()
  var link: Href = "?"

  // This tells a link that has lost all its markings from one that never had any.
  if is_marked { add(edit link, :marked, "yes") }

  // The direction comes early. A link may do without one, so a cut that lost it would go unnoticed.
  if facing != :left { add(edit link, :direction, facing.name) }
  add(edit link, :genes, cat.genes.formula().replace(" ", "-"))
  add(edit link, :seed, "{cat.seed}")
  add(edit link, :pose, pose.name)
  add(edit link, :eyes, eyes.name)
  add(edit link, :backdrop, backdrop.name)
  add(edit link, :frame, frame.name)
  add(edit link, :name, name)

  // The markings come last, so that a cut in them costs nothing else.
  if is_marked { add(edit link, :markings, written_markings(cat.markings)) }
  link
}

fn add(edit link: Href, field: Field, value: Str) {
  link = web.with_query_param(link, field.name, value)
}

// What a link opens. `damaged` has the fields that had to be filled in, wholly or partly, or left
// out, in the order that the notice names them.
pub data Reading { portrait: Portrait, name: Text, damaged: List<Field> }

// A field that's missing or damaged is as it is in the first portrait. But the genes may name only
// some of the nine, and the rest are then a plain black cat's.
pub fn read_link(query: fn(Str) -> Text?) -> Reading {
  var reader = Reader { given: Map.of(Field.all, field => (field, query(field.name))) }
  first = Portrait {}
  genes = reader.genes() else first.cat.genes
  seed = reader.parsed(:seed, parse_seed) else first.cat.seed
  pose = reader.parsed(:pose, Pose.from_name) else first.pose
  eyes = reader.parsed(:eyes, Eyes.from_name) else first.eyes
  backdrop = reader.parsed(:backdrop, Backdrop.from_name) else first.backdrop
  frame = reader.parsed(:frame, Frame.from_name) else first.frame

  // Only a turned cat's link needs a direction, and only a marked cat's needs markings.
  facing = if reader.has(:direction) { reader.parsed(:direction, Facing.from_name) } else { none }
  is_marked = reader.has(:marked) or reader.has(:markings)
  markings = if is_marked { reader.parsed(:markings, parse_markings) } else { none }

  // An address with no field but a name isn't a link to a cat, so it lacks nothing.
  is_link = Field.all.any(field => field != :name and reader.has(field))
  cat = Cat { genes, seed, markings: markings else [] }
  Reading {
    portrait: Portrait { cat, pose, facing: facing else first.facing, eyes, backdrop, frame },
    name: fitted_name(reader.text(:name)),
    damaged: if is_link { reader.damaged } else { [] },
  }
}

// It notes a field as damaged just as it fails to read it, so the notice always fits the cat.
type Reader { given: Map<Field, Text?>, damaged: List<Field> = [] }

fn Reader.has(self, field: Field) -> Bool { @given[field] is not none }

fn Reader.text(self, field: Field) -> Text { @given[field] else "" }

fn Reader.parsed<T: Owned>(edit self, field: Field, parse: fn(Str) -> T?) -> T? {
  value = parse(@text(field))
  if value is none { @damaged.push(field) }
  value
}

fn Reader.genes(edit self) -> Genes? {
  formula = @text(:genes).replace("-", " ")
  genes =
    try @parsed(:genes, written => if written.is_blank() { none } else { Genes.parse(formula) })

  // Each of the nine has to be there just once, in any order.
  if formula.words().list().sorted() != genes.formula().words().list().sorted() {
    @damaged.push(:genes)
  }

  genes
}

// Any digits could be a marking, so only the checksum at the end shows that some are wrong or lost.
fn written_markings(markings: [Marking]) -> Text {
  digits = markings.map(written_marking).join("-")
  "{digits}_{crc32(0, digits).hex(8)}"
}

fn parse_markings(written: Str) -> Markings? {
  (digits, checksum) = written.cut('_')
  if checksum != crc32(0, digits).hex(8) { return none }
  var markings = List<Marking>()
  for word in digits.split('-') { markings.push(try parse_marking(word)) }
  Markings.of(markings)
}

// A digit for each choice, and three for each coordinate. A choice's digit is its place in its
// type, so reordering one of those would change what old links mean. The pose shares its digit with
// the direction, so that a marking from before cats could turn reads as drawn on an unturned one.
fn written_marking(marking: Marking) -> Text {
  Marking { part, patch, nib, drawn_in, drawn_facing, from, to } = marking
  pins = [from.x, from.y, to.x, to.y].map(coordinate => coordinate.zero_pad(3)).join("")
  "{Int(part)}{Int(patch)}{Int(nib)}{Int(drawn_in) + 2 * Int(drawn_facing)}{pins}"
}

fn parse_marking(word: [u8]) -> Marking? {
  if word.size != 16 or not word.all(byte => byte.is_digit()) { return none }
  digits = word.map(byte => Int(byte - '0'))
  Marking {
    part: try Part.all.get(digits[0]),
    patch: try Patch.all.get(digits[1]),
    nib: try Nib.all.get(digits[2]),
    drawn_in: try Pose.all.get(digits[3] % 2),
    drawn_facing: try Facing.all.get(digits[3] / 2),
    from: Pin { x: number(digits[4..7]), y: number(digits[7..10]) },
    to: Pin { x: number(digits[10..13]), y: number(digits[13..16]) },
  }
}

fn number(digits: [Int]) -> Int { 100 * digits[0] + 10 * digits[1] + digits[2] }
