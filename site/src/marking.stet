// A marking that's painted by hand, and what a coat makes of its color.
import ./anatomy { Part, Spot }
import ./coat { Coat }
import ./facing { Facing }
import ./geometry { Point, Tube }
import ./noise { hills }
import ./patches { Patch }
import ./pose { Pose }

pub const max_markings = 60

// They're in the order that they were painted.
pub type Markings = List<Marking> where it.size <= max_markings

// Small is as wide as the nose, and Large as a forepaw.
pub table Nib | label: Str   | radius: F64? {
  small       | "Small"      | 19.0
  large       | "Large"      | 48.0
  whole       | "Whole part" | none
}

pub type Coordinate = Int where 0 <= it <= 999

// A point of an unturned picture in whole units, which a link can hold exactly.
pub data Pin { x: Coordinate, y: Coordinate }

fn Pin.point(self) -> Point { Point(F64(@x), F64(@y)) }

// It's on whichever of its part's skin lies near the line between its pins, when that part is bent
// as in `drawn_in` and `drawn_facing`. So it's round or straight where it's drawn, and no later
// pose or turn has a say in it.
pub data Marking {
  part: Part,
  patch: Patch,
  nib: Nib,
  drawn_in: Pose,
  drawn_facing: Facing = :left,
  from: Pin,
  to: Pin,
}

// In older links, a spot in long fur has its pins a little way apart too.
pub fn Marking.is_streak(self) -> Bool { @from.point().distance(@to.point()) > 20.0 }

// The fur that a coat grows under a marking of this color, or none if a gene hides it.
pub fn grown_as(patch: Patch, coat: Coat) -> Patch? {
  claim (result is none)
    == (coat.color == :white or (patch == :white and coat.white == :no_patches))
  claim if result is some(grown) {
    coat_has(coat, grown)
      and (grown == :white) == (patch == :white)
      and (grown == patch or not coat_has(coat, patch))
  }

  if coat.color == :white { return none }
  if coat_has(coat, patch) { return patch }
  match patch {
    :white => none
    :ginger => :dark
    :dark => :ginger
  }
}

// Whether a coat's description names this color.
pub fn coat_has(coat: Coat, patch: Patch) -> Bool {
  match patch {
    :white => coat.color == :white or coat.white != :no_patches
    :ginger => coat.color.ginger is not none
    :dark => coat.color.dark is not none
  }
}

// A marking with the shape that it was drawn on, which is too slow to work out for every hair.
pub data Stencil { marking: Marking, shape: Tube }

pub fn Marking.stencil(self) -> Stencil {
  Stencil { marking: self, shape: @drawn_in.shape(@drawn_facing.part(@part)) }
}

pub fn Stencil.covers(self, spot: Spot) -> Bool {
  claim never panics
  claim if result { spot.part == @marking.part }
  claim if @marking.nib == :whole and spot.part == @marking.part { result }

  if spot.part != @marking.part { return false }
  radius = @marking.nib.radius else return true
  Spot { along, across, .. } = @marking.drawn_facing.spot(spot)
  place = @shape.at(along, across)

  // The edge wavers as a grown patch's does, but in the same way for every seed.
  waver = 0.2 * hills(5, spot.on_chart(), 20)
  place.distance_to_line(@marking.from.point(), @marking.to.point()) < radius * (1.0 + waver)
}
