// A portrait as an address, to bookmark or share.
import ./cat { Cat, parse_seed }
import ./genes { Genes }
import ./portrait { Backdrop, Eyes, Frame, Portrait }
import ./pose { Pose }

pub fn link_to(portrait: Portrait, name: Str) -> Href {
  Portrait { cat, pose, eyes, backdrop, frame } = portrait
  genes = cat.genes.formula().replace(" ", "-")
  "?genes={genes}&seed={cat.seed}&pose={pose.name}&eyes={eyes.name}&backdrop={backdrop.name}&frame={frame.name}&name={name}"
}

// A field that's missing or damaged is as it is in the first portrait. But `genes` may name only
// some of them, and the rest are then a plain black cat's.
pub fn linked_portrait(field: fn(Str) -> Text) -> Portrait {
  first = Portrait {}
  genes = if field("genes").is_blank() {
    none
  } else {
    Genes.parse(field("genes").replace("-", " "))
  }

  Portrait {
    cat: Cat {
      genes: genes else first.cat.genes,
      seed: parse_seed(field("seed")) else first.cat.seed,
    },
    pose: Pose.from_name(field("pose")) else first.pose,
    eyes: Eyes.from_name(field("eyes")) else first.eyes,
    backdrop: Backdrop.from_name(field("backdrop")) else first.backdrop,
    frame: Frame.from_name(field("frame")) else first.frame,
  }
}

// The fields that `linked_portrait` has to fill in, wholly or partly. An address that has none of
// them isn't a link to a cat, so it lacks nothing.
pub fn filled_in(field: fn(Str) -> Text?) -> List<Text> {
  checks: List<(Text, Bool)> = [
    ("genes", names_each_gene(field("genes") else "")),
    ("seed", parse_seed(field("seed") else "") is not none),
    ("pose", Pose.from_name(field("pose") else "") is not none),
    ("eyes", Eyes.from_name(field("eyes") else "") is not none),
    ("backdrop", Backdrop.from_name(field("backdrop") else "") is not none),
    ("frame", Frame.from_name(field("frame") else "") is not none),
  ]

  if checks.all(((name, _)) => field(name) is none) { return [] }
  checks.filter(((_, is_whole)) => not is_whole).map(((name, _)) => name)
}

// Each of the nine has to be there just once, in any order.
fn names_each_gene(written: Str) -> Bool {
  formula = written.replace("-", " ")
  genes = Genes.parse(formula) else return false
  formula.words().list().sorted() == genes.formula().words().list().sorted()
}
