// Measures the SVG of many designs. All that's known about a part here is read from its polygon.
import html { Tag }
import ../reading { crossings, numbers_in }
import ../rules/puzzle { is_finished }
import ../rules/random_designs { draft_design, finished_design }

// Where an element's origin is in the frame, and which piece of paper it's on.
data Placement { x: F64 = 0.0, y: F64 = 0.0, x_scale: F64 = 1.0, window: List<F64> = [] }

fn Placement.inside(self, tag: Tag) -> Placement {
  if tag.name == "svg" {
    return Placement { ..self, window: numbers_in(tag.get("viewbox") else panic("no viewBox")) }
  }

  transform = tag.get("transform") else tag.get("style") else return self
  match (transform.cut('(').0, numbers_in(transform)) {
    ("transform: translateX", [x]) => Placement { ..self, x: @x + @x_scale * x }
    ("translate", [x, y]) => Placement { ..self, x: @x + @x_scale * x, y: @y + y }
    ("scale", [x, y]) if y == 1.0 => Placement { ..self, x_scale: @x_scale * x }
    // Hairlines and doodles have other transforms. A part inside one has no window, and panics.
    else => Placement {}
  }
}

// Where one side of the long cut goes through a part. `lost` is how much of it is on the other
// side.
data CutEdge { part: Text, is_on_base: Bool, left: F64, right: F64, lost: F64 }

fn cut_edge(tag: Tag, place: Placement) -> CutEdge? {
  part = try tag.get("data-part")
  points = numbers_in(tag.get("points") else panic("a part is a polygon"))
  [_, window_top, _, window_height] = place.window else panic("a part is on a piece")
  is_on_base = window_top > 0.0
  cut = (if is_on_base { window_top } else { window_height }) - place.y

  var above = 0.0, below = 0.0
  for at in 1..points.size by 2 {
    above = max(above, cut - points[at])
    below = max(below, points[at] - cut)
  }

  if above == 0.0 or below == 0.0 { return none }
  ends = crossings(points, cut).map(x => place.x + place.x_scale * x)
  [one, other] = ends else panic("a part has two sides")
  lost = if is_on_base { above } else { below }
  CutEdge { part, is_on_base, left: min(one, other), right: max(one, other), lost }
}

fn cut_edges(design: Design, arrangement: Arrangement) -> List<CutEdge> {
  var open: List<Placement> = [Placement {}], edges = List<CutEdge>()
  for token in html.tokens(Pieces.html(design, arrangement).text()) {
    if token is :end(_) { _ = open.pop() }
    if token is :start(tag) {
      place = open[open.size - 1].inside(tag)
      if cut_edge(tag, place) is some(edge) { edges.push(edge) }
      open.push(place)
    }
  }

  edges
}

fn CutEdge.meets(self, other: CutEdge) -> Bool {
  @part == other.part
    and @is_on_base != other.is_on_base
    and (@left - other.left).abs() < 1.0
    and (@right - other.right).abs() < 1.0
}

fn CutEdge.ends_naturally(self) -> Bool { @part != "ears" and @lost <= 80.0 }

fn raw_edges(edges: [CutEdge]) -> List<CutEdge> {
  edges.filter(edge => not edge.ends_naturally() and not edges.any(other => edge.meets(other)))
}

test "as drawn, each cut part meets a partner within a millimeter, or ends naturally" (seed: u32) {
  set_time_limit(120s)
  design = finished_design(seed)
  expect is_finished(design)
  for arrangement in Arrangement.all {
    edges = cut_edges(design, arrangement)
    expect raw_edges(edges) == []

    // The cut goes through all twelve pupils, and each has an edge on both sides of it.
    places = edges.map(edge => (edge.is_on_base, (edge.left / 520.0).floor().to_int()))
    expect Set.of(places).size == 24
  }
}

test "a part that's drawn 4 mm too wide or too narrow is seen" {
  var design = finished_design(1)
  id = design.pupils.find_where(it => 1000 <= design.cuts.level - it.top <= 1180)
    else panic("no sliver is over 18 cm")
  width = design.pupils[id].build.width(:legs)
  design.pupils[id].build.set_width(:legs, if width > 104 { width - 4 } else { width + 4 })

  // Two legs, at two joins, on both sides of the cut.
  expect raw_edges(cut_edges(design, :swapped)).size == 8
  expect raw_edges(cut_edges(design, :printed)) == []
}

test "arms meet when one is cut near its rounded end" {
  expect raw_edges(cut_edges(finished_design(64), :swapped)) == []
}

test "for any design, a swap changes nothing in the SVG but how far two pieces are slid" (
  seed: u32,
  is_draft: Bool,
) {
  set_time_limit(120s)
  design = if is_draft { draft_design(seed) } else { finished_design(seed) }
  printed = html.tokens(Pieces.html(design, :printed).text())
  swapped = html.tokens(Pieces.html(design, :swapped).text())
  expect printed.size == swapped.size

  var slides = List<Text>()
  for at, token in swapped {
    if token == printed[at] { continue }
    (:start(was), :start(now)) = (printed[at], token) else panic("more than a tag has changed")
    expect without_style(was) == without_style(now)
    slides.push("{now.get("class") else ""} {now.get("style") else ""}")
  }

  expect slides == [
    "piece piece-right transform: translateX({-520 * design.cuts.split}px);",
    "piece piece-left transform: translateX({520 * (13 - design.cuts.split)}px);",
  ]
}

fn without_style(tag: Tag) -> Tag {
  Tag { ..tag, attributes: tag.attributes.filter(((name, _)) => name != "style") }
}
