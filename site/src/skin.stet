// A cat's patches, with its markings laid over them.
import ./anatomy { Spot }
import ./cat { Cat, Seed }
import ./coat { Coat }
import ./marking { Stencil, coat_has, grown_as }
import ./patches { Patch, patch_at }

pub data Skin { coat: Coat, seed: Seed, stencils: List<Stencil> }

pub fn skin_of(cat: Cat) -> Skin {
  Skin {
    coat: cat.coat(),
    seed: cat.seed,
    stencils: cat.markings.map(marking => marking.stencil()),
  }
}

pub fn Skin.patch(self, spot: Spot) -> Patch {
  // No marking can grow a color that the description doesn't have.
  claim coat_has(@coat, result)

  // A part that has no markings is just as the seed left it.
  claim if every stencil in @stencils { stencil.marking.part != spot.part } {
    result == patch_at(@coat, @seed, spot)
  }

  @painted(spot) else patch_at(@coat, @seed, spot)
}

// The fur of the latest marking at a spot that no gene hides.
pub fn Skin.painted(self, spot: Spot) -> Patch? {
  top = try @stencils.last_where(stencil => {
    stencil.covers(spot) and grown_as(stencil.marking.patch, @coat) is not none
  })

  grown_as(top.marking.patch, @coat)
}
