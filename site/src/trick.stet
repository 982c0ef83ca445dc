// The first screen, where the trick is performed.
import icons { Icon }
import ./art/picture { Pieces }
import ./head_numbers { HeadNumbers }
import ./rules/cuts { Arrangement, picture_height, picture_width }
import ./rules/joins { head_count }
import ./rules/puzzle { Puzzle }

pub view Trick(puzzle: Puzzle) {
  var swaps = 0
  live arrangement: Arrangement = if @swaps % 2 == 0 { :printed } else { :swapped }
  live count = head_count(puzzle.design, @arrangement)

  <section class="trick mat is-{@arrangement.name}" class.has-moved={@swaps > 0}>
    <header>
      <div role="status">
        <h2 key={@swaps}>"{@count} children"</h2>
        <p key={@swaps}>{patter(@swaps, @arrangement)}</p>
      </div>
      <button class="swap" on.click={@swaps += 1}>
        <Icon name={icons.arrow_left_right}/>"Swap the top pieces"
      </button>
    </header>
    <div role="presentation" on.click={@swaps += 1}>
      <svg
        class="picture"
        viewBox="0 0 {picture_width} {picture_height}"
        role="img"
        aria-label="A class picture in three pieces, with {@count} children"
      >
        <Pieces design={puzzle.design} arrangement={@arrangement}/>
      </svg>
    </div>
    <HeadNumbers key={@swaps} design={puzzle.design} arrangement={@arrangement}/>
  </section>
  <p class="onward">
    "You can do this with paper and scissors. "
    <a href="#explain">"Find out how it works"</a>
    ", or "
    <a href="#make">"make your own"</a> "."
  </p>
}

table patter(swaps: Int, arrangement: Arrangement) -> Str {
  0 | _        => "Count them yourself. The picture is cut into three pieces."
  _ | :swapped => "The same three pieces, with nothing redrawn. So who is new?"
  _ | :printed => "Someone has gone again. Can you say who?"
}
