import ./rules/cuts { Arrangement, columns }
import ./rules/design { Design }
import ./rules/joins { heads_in }

// A row to go under a picture, which counts off its heads from left to right.
pub view HeadNumbers(design: Design, arrangement: Arrangement) {
  heads = columns.map(column => heads_in(design, arrangement, column))

  <div class="head-numbers" aria-hidden="true">
    for column in columns {
      counted = heads[..column].sum()
      <div style.--order={column}>
        for number in counted + 1..=counted + heads[column] { <span>{number}</span> }
      </div>
    }
  </div>
}
