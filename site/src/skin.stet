// A cat's patches, with its markings laid over them.
import ./anatomy { Spot }
import ./cat { Cat, Seed }
import ./coat { Coat }
import ./marking { Marking, Stencil, coat_has, grown_as, max_markings }
import ./patches { Patch, patch_at }

pub data Skin { coat: Coat, seed: Seed, stencils: List<Stencil> }

pub fn skin_of(cat: Cat) -> Skin { wearing(cat, cat.markings) }

// A cat's skin with these markings in place of its own.
pub fn wearing(cat: Cat, markings: [Marking]) -> Skin {
  Skin { coat: cat.coat(), seed: cat.seed, stencils: stencils_of(markings) }
}

fn stencils_of(markings: [Marking]) -> List<Stencil> { markings.map(marking => marking.stencil()) }

pub fn Skin.patch(self, spot: Spot) -> Patch {
  claim never panics

  // No marking can grow a color that the description doesn't have.
  claim coat_has(@coat, result)

  // A part that has no markings is just as the seed left it.
  claim if every stencil in @stencils { stencil.marking.part != spot.part } {
    result == patch_at(@coat, @seed, spot)
  }

  @painted(spot) else patch_at(@coat, @seed, spot)
}

// The fur of the latest marking at a spot that no gene hides.
pub fn Skin.painted(self, spot: Spot) -> Patch? {
  top = try @stencils.last_where(stencil => {
    stencil.covers(spot) and grown_as(stencil.marking.patch, @coat) is not none
  })

  grown_as(top.marking.patch, @coat)
}

// A later marking covers earlier ones, and changes nothing beyond its own edge.
pub proof fn the_last_marking_is_on_top(cat: Cat, earlier: [Marking], last: Marking, spot: Spot) {
  require earlier.size < max_markings
  claim wearing(cat, earlier + [last]).patch(spot)
    == if grown_as(last.patch, cat.coat()) is some(patch) and last.stencil().covers(spot) {
      patch
    } else {
      wearing(cat, earlier).patch(spot)
    }

  prove identical(stencils_of(earlier + [last]), stencils_of(earlier) + [last.stencil()])
}
