import ./art/picture { Pieces }
import ./rules/cuts { Arrangement, picture_height, picture_width }
import ./rules/sample { class_in_a_row }
import ./rules/solver { solved }

view Page() {
  <main>
    for arrangement in Arrangement.all {
      <svg
        class="picture-{arrangement.name}"
        viewBox="0 0 {picture_width} {picture_height}"
        role="img"
        aria-label="The class"
      >
        <Pieces design={solved(class_in_a_row)} arrangement={arrangement}/>
      </svg>
    }
  </main>
}
