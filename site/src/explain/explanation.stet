// The screen that gives the secret away.
import ../rules/body { pupil_height }
import ../rules/design { pupil_count }
import ../rules/puzzle { Puzzle }
import ../rules/slivers { extra_height, loans }
import ../units { centimeters }
import ./ledger { Ledger }
import ./lending { Lending, Stage }
import ./staircase { Staircase }

pub view Explanation(puzzle: Puzzle) {
  var percent_slid = 0
  var stage = Stage.marked

  <section class="lesson">
    <div class="stack">
      <h2>"1. Everyone lends a sliver"</h2>
      <p>
        "Nobody is new. One child lends a tuft of hair, the next a slice from just below that, and so on down to the shoes. Stack the slivers up, and there's enough for a thirteenth."
      </p>
      <div class="segmented" role="group" aria-label="The slivers">
        for choice in Stage.all {
          <button aria-pressed={@stage == choice} on.click={@stage = choice}>{choice.label}</button>
        }
      </div>
    </div>
    <Lending puzzle={puzzle} stage={@stage}/>
  </section>
  <section class="lesson">
    <div class="stack">
      <h2>"2. One cut does it all"</h2>
      <p>
        "No sliver is really cut out. The pupils stand in a staircase, so that the long cut crosses each at a different place. Slide the top along, and everyone hands on their top and gets back a shorter one. The tallest top is left over."
      </p>
      <p>
        "The real picture has the same staircase, shuffled. Swapping its top pieces is the same slide."
      </p>
      <label>
        "Slide the top along" <input type="range" min="0" max="100" value={edit @percent_slid}/>
      </label>
    </div>
    <Staircase puzzle={puzzle} percent_slid={@percent_slid}/>
  </section>
  <section class="lesson">
    <div class="stack">
      <h2>"3. It all adds up"</h2>
      <Sums puzzle={puzzle}/>
      <p class="muted">"The table is in centimeters."</p>
    </div>
    <Ledger puzzle={puzzle}/>
  </section>
}

pub view Sums(puzzle: Puzzle) {
  kept = loans(puzzle).sum(loan => loan.height_after())
  extra = extra_height(puzzle)

  <p class="sum">
    <b>"Before: "</b>
    "{pupil_count} children of {centimeters(pupil_height)} make {centimeters(pupil_count * pupil_height)}."
  </p>
  <p class="sum">
    <b>"After: "</b>
    "they have shrunk to {centimeters(kept)}, and the one on the box is {centimeters(extra)}. That's still {centimeters(kept + extra)}."
  </p>
}
