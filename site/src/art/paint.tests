// Reads a pupil's SVG as a browser would paint it, so that tests can ask which colors show where.
// It leaves out the pen's lines, and whatever can be seen through.
import html { Tag }
import ../reading { crossings, numbers_in }

// `points` has the x and the y of each corner in turn.
pub data Shape { fill: Text, points: List<F64> }

// What an element gets from the ones that it's in.
data Brush {
  fill: Text = "black",
  x: F64 = 0.0,
  y: F64 = 0.0,
  x_scale: F64 = 1.0,
  y_scale: F64 = 1.0,
}

fn Brush.inside(self, tag: Tag) -> Brush {
  var brush = Brush { ..self, fill: tag.get("fill") else @fill }
  for step in (tag.get("transform") else "").split(')') {
    match (step.cut('(').0.trim(), numbers_in(step)) {
      ("", []) => {}
      ("translate", [x, y]) => {
        brush.x += brush.x_scale * x
        brush.y += brush.y_scale * y
      }
      ("scale", [x, y]) => {
        brush.x_scale *= x
        brush.y_scale *= y
      }
      else => panic("this reader doesn't know that transform")
    }
  }

  brush
}

fn Brush.paint(self, corners: [F64]) -> Shape {
  var points = List<F64>()
  for it in corners.chunks(2) {
    points.extend([@x + @x_scale * it[0], @y + @y_scale * it[1]])
  }

  Shape { fill: @fill, points }
}

// The filled shapes, from the back to the front.
pub fn shapes_in(svg: Str) -> List<Shape> {
  var open: List<Brush> = [Brush {}], shapes = List<Shape>()
  for token in html.tokens(svg) {
    if token is :end(_) { _ = open.pop() }
    :start(tag) = token else continue
    brush = open[open.size - 1].inside(tag)
    is_solid = tag.get("opacity") is none and tag.get("fill-opacity") is none
    if is_solid and brush.fill != "none" {
      for corners in outlines_of(tag) { shapes.push(brush.paint(corners)) }
    }

    open.push(brush)
  }

  shapes
}

fn outlines_of(tag: Tag) -> List<List<F64>> {
  match tag.name {
    "g" => []
    "polygon" => [numbers_in(tag.get("points") else panic("a polygon has points"))]
    "circle" => [oval(tag, "r", "r")]
    "ellipse" => [oval(tag, "rx", "ry")]
    "path" => traced(tag.get("d") else panic("a path has commands"))
    else => panic("this reader doesn't know that element")
  }
}

// Each curve is followed in this many straight lines.
const lines_to_a_curve = 32

fn oval(tag: Tag, across: Str, down: Str) -> List<F64> {
  [x, y, x_radius, y_radius] = ["cx", "cy", across, down].map(
    name => numbers_in(tag.get(name) else "0")[0]
  ) else panic("there are four")
  var corners = List<F64>()
  for step in 0..lines_to_a_curve {
    angle = 6.2832 * F64(step) / F64(lines_to_a_curve)
    corners.extend([x + x_radius * angle.cos(), y + y_radius * angle.sin()])
  }

  corners
}

// A path's commands, each with its numbers.
fn commands_in(path: Str) -> List<(Char, List<F64>)> {
  var commands = List<(Char, Text)>()
  for char in path.chars {
    if char is 'a'..='z' | 'A'..='Z' {
      commands.push((char, ""))
    } else {
      commands[commands.size - 1].1.push_char(char)
    }
  }

  commands.map(((letter, text)) => (letter, numbers_in(text)))
}

fn traced(path: Str) -> List<List<F64>> {
  var outlines = List<List<F64>>(), x = 0.0, y = 0.0

  // The way that the last curve was heading at its end, which `t` carries on.
  var heading = (0.0, 0.0)
  for (letter, numbers) in commands_in(path) {
    if letter is 'M' | 'm' { outlines.push([]) }
    edit corners = outlines[outlines.size - 1]
    (dx, dy) = match (letter, numbers) {
      ('M', [to_x, to_y]) => (to_x - x, to_y - y)
      ('m' | 'l' | 't', [right, down]) | ('q', [_, _, right, down]) => (right, down)
      ('h', [right]) => (right, 0.0)
      ('v', [down]) => (0.0, down)
      ('z', []) => (corners[0] - x, corners[1] - y)
      // Only a topknot has arcs, and head.tests keeps those clear of the cut.
      ('a', [_, _, _, _, _, right, down]) if max(y, y + down) < 30.0 => (right, down)
      else => panic("this reader doesn't know that command")
    }

    if letter is 'q' | 't' {
      (bend_x, bend_y) = if letter == 'q' { (numbers[0], numbers[1]) } else { heading }
      for step in 1..lines_to_a_curve {
        along = F64(step) / F64(lines_to_a_curve)
        (pull, reach) = (2.0 * along * (1.0 - along), along * along)
        corners.extend([x + pull * bend_x + reach * dx, y + pull * bend_y + reach * dy])
      }

      heading = (dx - bend_x, dy - bend_y)
    }

    x += dx
    y += dy
    corners.extend([x, y])
  }

  outlines
}

// The colors that show along a horizontal line, from left to right. A strip that's under half a
// millimeter wide is left out, since two outlines of one part can be that far apart.
pub fn colors_across(shapes: [Shape], y: F64) -> List<Text> {
  sides = shapes.map(shape => crossings(shape.points, y))
  var edges = sides.flat_map(it => it), colors = List<Text>()
  edges.sort_with((a, b) => a < b)
  for at in 1..edges.size {
    if edges[at] - edges[at - 1] < 0.5 { continue }
    middle = (edges[at - 1] + edges[at]) / 2.0
    front = sides.find_last_where(xs => xs.count(x => x < middle) % 2 == 1) else continue
    if colors.last() != shapes[front].fill { colors.push(shapes[front].fill) }
  }

  colors
}

test "a shape hides the ones before it, and a curve is followed" {
  shapes = shapes_in(
    `<g fill="red"><polygon points="0,0 90,0 90,90 0,90"></polygon></g>`
      + `<path transform="translate(10 0) scale(2 1)" d="M0 0q10 80 20 0z" fill="blue"></path>`
  )

  expect colors_across(shapes, 39.0) == ["red", "blue", "red"]
  expect colors_across(shapes, 41.0) == ["red"] and colors_across(shapes, 91.0) == []
}
