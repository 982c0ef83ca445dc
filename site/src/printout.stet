// Two sheets of paper: the puzzle to cut out, and its secret.
import browser
import icons { Icon }
import ./art/crayons { ink }
import ./art/picture { Pieces }
import ./explain/explanation { Sums }
import ./explain/lending { Lending }
import ./explain/staircase { Staircase }
import ./rules/cuts { Cuts, picture_height, picture_width }
import ./rules/puzzle { Puzzle }

pub view Printout(puzzle: Puzzle) {
  var has_secret = true

  <div class="print-tools row">
    <button class="primary" on.click={Window.print()}>
      <Icon name={icons.printer}/>"Print the puzzle"
    </button>
    <button on.click={save_picture()}>
      <Icon name={icons.download}/>"Save the picture as SVG"
    </button>
    <label><input type="checkbox" checked={edit @has_secret}/>"Add a sheet with the secret"</label>
    <span class="muted end">"It fits A4 or Letter, sideways. Thin card works best."</span>
  </div>
  <div class="pages mat">
    <PuzzleSheet puzzle={puzzle}/>
    if @has_secret { <SecretSheet puzzle={puzzle}/> }
  </div>
}

fn save_picture() {
  picture = document.get_element_by_id("cut-out") else panic("the puzzle's sheet is always drawn")
  source = as_valid_xml(XMLSerializer().serialize_to_string(picture))
  Files.download(File([source], "the-extra-pupil.svg"))
}

// A pasted name can have a character that XML forbids. The browser writes it out all the same, and
// then nothing opens the file.
fn as_valid_xml(source: Str) -> Text {
  var valid = ""
  for char in source.chars {
    is_allowed = Int(char) is 0x9 | 0xa | 0xd | 0x20..=0xfffd | 0x10000..=0x10ffff
    valid.push_char(if is_allowed { char } else { '\u{fffd}' })
  }

  valid
}

view Sheet(title: Str, children: view()) {
  <article class="paper-sheet light">
    <div class="print-area">
      <h2>{title}</h2>
      children()
    </div>
  </article>
}

view PuzzleSheet(puzzle: Puzzle) {
  <Sheet title="The Extra Pupil">
    <svg
      id="cut-out"
      viewBox="-200 -200 {picture_width + 400} {picture_height + 240}"
      role="img"
      aria-label="The puzzle, with its cuts marked"
    >
      <Pieces design={puzzle.design} arrangement={:printed}/>
      <CutMarks cuts={puzzle.design.cuts}/>
    </svg>
    <ol>
      <li><b>"Cut "</b>"round the picture, and then along the two dashed lines."</li>
      <li><b>"Count "</b>"the children, with the three pieces as they were printed."</li>
      <li><b>"Swap "</b>"the two top pieces, and count again. Who is new?"</li>
    </ol>
  </Sheet>
}

view CutMarks(cuts: Cuts) {
  x = cuts.area(:right).x

  <g fill="none" stroke={ink} stroke-width="10" stroke-linecap="round">
    <path
      class="cut-marks"
      d="M0 {cuts.level}H{picture_width}M{x} 0V{cuts.level}"
      stroke-width="5"
      stroke-dasharray="24"
    />
    <g transform="translate(-20 {cuts.level})"><Scissors/></g>
    <g transform="translate({x} -20) rotate(90)"><Scissors/></g>
  </g>
}

// They point right, with their tips at the origin.
view Scissors() {
  <path d="M0 -36L-112 24M0 36L-112 -24"/>
  for y in [-38, 38] { <circle cx="-134" cy={y} r="25"/> }
}

view SecretSheet(puzzle: Puzzle) {
  <Sheet title="The secret: everyone lends a sliver">
    <Lending puzzle={puzzle} stage={:stacked}/>
    <div class="secret">
      <Staircase puzzle={puzzle} percent_slid={100}/>
      <div>
        <p>
          "The pupils stand in a shuffled staircase. When the pieces are swapped, each hands on their top and gets back a shorter one. The tallest top is left over, and is as tall as all twelve slivers together."
        </p>
        <Sums puzzle={puzzle}/>
      </div>
    </div>
  </Sheet>
}
