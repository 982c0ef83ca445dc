// The class that the page starts with.
import ./body { usual_build }
import ./cuts { Cuts }
import ./design { Design, Pupil }
import ./look { Crayon, Face, Hairdo, Look, Pattern }

fn pupil(name: Str, hairdo: Hairdo, face: Face, pattern: Pattern, crayons: [Crayon; 5]) -> Pupil {
  Pupil { name, top: 950, build: usual_build, look: Look { hairdo, face, pattern, crayons } }
}

// They stand in a level row, with the long cut through their sweaters. Their colors are chosen to
// match once they're solved.
pub const class_in_a_row = Design {
  title: "Class 4B",
  cuts: Cuts { level: 1600, split: 5 },
  pupils: [
    pupil("Ada", :puffs, :plain, :spots, [0, 4, 2, 0, 1]),
    pupil("Ben", :spikes, :freckles, :stripes, [1, 0, 3, 2, 2]),
    pupil("Cleo", :bow, :freckles, :buttons, [3, 0, 4, 4, 0]),
    pupil("Dev", :parting, :glasses, :zigzag, [0, 3, 0, 0, 4]),
    pupil("Esme", :bun, :plain, :zigzag, [1, 2, 5, 3, 1]),
    pupil("Finn", :bobble_hat, :gap_tooth, :stripes, [4, 1, 4, 2, 0]),
    pupil("Gus", :curls, :glasses, :buttons, [0, 5, 4, 1, 2]),
    pupil("Hana", :fringe, :wink, :stripes, [0, 1, 1, 0, 3]),
    pupil("Ivo", :crown, :gap_tooth, :spots, [1, 2, 0, 1, 4]),
    pupil("Juno", :puffs, :plain, :stripes, [2, 3, 4, 5, 1]),
    pupil("Kit", :spikes, :freckles, :buttons, [3, 0, 3, 0, 0]),
    pupil("Lola", :curls, :plain, :plain, [1, 2, 2, 4, 5]),
  ],
}
