// How a pupil is drawn inside their outline. None of this changes whether a join fits.
import json { Json }

pub table Hairdo | label: Str {
  fringe         | "Fringe"
  parting        | "Side parting"
  curls          | "Curls"
  spikes         | "Spikes"
  bun            | "Bun"
  puffs          | "Puffs"
  bow            | "Bow"
  bobble_hat     | "Bobble hat"
  crown          | "Paper crown"
}

pub table Face | label: Str {
  plain        | "Smile"
  freckles     | "Freckles"
  glasses      | "Glasses"
  gap_tooth    | "Missing tooth"
  wink         | "Wink"
}

pub table Pattern | label: Str {
  plain           | "Plain"
  stripes         | "Stripes"
  buttons         | "Buttons"
  spots           | "Spots"
  zigzag          | "Zigzags"
}

pub Hairdo is Json
pub Face is Json
pub Pattern is Json

// The things that can be colored in.
pub table Surface | label: Str {
  hair            | "Hair"
  skin            | "Skin"
  sweater         | "Sweater"
  trousers        | "Trousers"
  shoes           | "Shoes"
}

// Each surface has its own box of crayons, and this is a place in the box.
pub type Crayon = Int where 0 <= it < crayon_count
pub const crayon_count = 6

// The crayons are in the order of Surface.
pub data Look is Json { hairdo: Hairdo, face: Face, pattern: Pattern, crayons: [Crayon; 5] }

pub fn Look.crayon(self, surface: Surface) -> Crayon { @crayons[Int(surface)] }

pub fn Look.set_crayon(edit self, surface: Surface, crayon: Crayon) {
  @crayons[Int(surface)] = crayon
}
