// The picture's colors. They're given as attributes, so that a saved picture needs no style sheet.
import ../rules/look { Crayon, Look, Surface }

pub const ink: Literal = "#33261f"
pub const chalk: Literal = "#fffaf0"

pub data Swatch { name: Literal, color: Literal }

fn swatch(name: Literal, color: Literal) -> Swatch { Swatch { name, color } }

pub fn crayon_box(surface: Surface) -> [Swatch; 6] {
  match surface {
    :hair => [
      swatch("black", "#3b3136"), swatch("brown", "#7a4a2b"), swatch("auburn", "#96391f"),
      swatch("ginger", "#e0772f"), swatch("blond", "#ecc35c"), swatch("pink", "#e583ab"),
    ]
    :skin => [
      swatch("ivory", "#fcdcc5"), swatch("peach", "#f5c9a0"), swatch("golden", "#e3ac78"),
      swatch("tan", "#cb8f5c"), swatch("brown", "#a96f45"), swatch("deep brown", "#8a5636"),
    ]
    :sweater => [
      swatch("red", "#e2503f"), swatch("pink", "#f08bab"), swatch("yellow", "#f6b934"),
      swatch("blue", "#4287d6"), swatch("green", "#35a581"), swatch("purple", "#9369c9"),
    ]
    :trousers => [
      swatch("navy", "#3a4f80"), swatch("gray", "#757b89"), swatch("brown", "#94643e"),
      swatch("olive", "#688046"), swatch("plum", "#8a4472"), swatch("denim", "#5c8bb8"),
    ]
    :shoes => [
      swatch("red", "#d8402f"), swatch("white", "#fffaf0"), swatch("yellow", "#f6b934"),
      swatch("pink", "#f08bab"), swatch("brown", "#74492c"), swatch("teal", "#35a5a5"),
    ]
  }
}

pub fn color_of(look: Look, surface: Surface) -> Literal {
  crayon_box(surface)[look.crayon(surface)].color
}
