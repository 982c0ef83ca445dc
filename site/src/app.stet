import ./rules/puzzle { Puzzle }
import ./rules/sample { class_in_a_row }
import ./rules/solver { solved }
import ./trick { Trick }

const sample_puzzle = Puzzle.of(solved(class_in_a_row)) else panic("the solver finishes any design")

view Page() {
  <div class="page">
    <header class="masthead"><h1>"The " <em>"Extra"</em> " Pupil"</h1></header>
    <main><Trick puzzle={sample_puzzle}/></main>
  </div>
}
