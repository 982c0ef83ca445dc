import test_tabs { BoundingBox, BrowserTab, css, open_tab }
import ../reading { numbers }
import ../rules/body { Feature }
import ../rules/look { Hairdo }
import ../workshop/maker { finished }

with test_tabs

const esme = ".board-printed .piece-base [data-column='4']"

// The depths between which an eye is drawn. It comes straight after its rosy cheek.
fn drawn_eye(tab: BrowserTab, face: Face, side: Int) -> (F64, F64) {
  eye = "{esme} [transform='scale({side} 1)'] > ellipse[opacity] + *"
  if face == :wink and side == 1 {
    [_, top, _, first, _, second] = numbers(tab, eye, "d") else panic("a wink is two lines")

    // The pen is 9 mm wide, and has a round end.
    return (top - 4.5, top + first + second + 4.5)
  }

  (middle, radius) = (numbers(tab, eye, "cy")[0], numbers(tab, eye, "ry")[0])
  (middle - radius, middle + radius)
}

fn drawn_mouth(tab: BrowserTab) -> (F64, F64) {
  path = numbers(tab, "{esme} [fill='#7c2528']", "d")
  [_, top, _, _, _, _, height, ..] = path else panic("a mouth is a line and two curves")
  (top, top + height)
}

// How much of a feature's stretch of the head has none of its ink.
fn left_blank(feature: Feature, drawn: (F64, F64)) -> F64 {
  max(drawn.0 - F64(feature.top), 0.0) + max(F64(feature.bottom) - drawn.1, 0.0)
}

test "every face has its eyes and its mouth drawn where the rules take them to be" {
  tab = open_tab("/#make")
  tab.click("Name and dress")
  for face in Face.all {
    tab.type("Face", face.label)
    expect left_blank(:mouth, drawn_mouth(tab)) == 0.0
    expect left_blank(:eyes, drawn_eye(tab, face, -1)) == 0.0

    // A winking eye is a little shorter, but any centimeter of the eyes has some of it.
    expect left_blank(:eyes, drawn_eye(tab, face, 1)) == if face == :wink { 5.0 } else { 0.0 }
  }
}

test "the warning about glasses comes when the cut goes through them as they're drawn" {
  (pupil, column, lowest, highest) = each(("Ivo", 9, 14, 22), ("Esme", 4, 24, 27))
  tab = open_tab("/#make")
  tab.focus(pupil)
  tab.click("Name and dress")
  tab.type("Face", "Glasses")
  tab.click("Fit the joins")
  side = ".board-printed .piece-base [data-column='{column}'] [transform='scale(1 1)']"
  lens = "{side} > [fill-opacity]"
  middle = numbers(tab, lens, "cy")[0]
  reach = numbers(tab, lens, "r")[0] + numbers(tab, lens, "stroke-width")[0] / 2.0
  for height in lowest..=highest {
    tab.type("Above the cut", "{10 * height}")
    expect tab.is_visible(finished)
    is_cut = (F64(10 * height) - middle).abs() < reach
    expect tab.has_text(css(".report"), "{pupil}'s glasses") == is_cut
  }
}

// Where the browser puts shapes of the portrait, in millimeters from the middle of the top of the
// head. The boxes leave out the thickness of the pen.
fn drawn_boxes(tab: BrowserTab, shapes: Str) -> List<BoundingBox> {
  head = tab.bounding_box(css(".portrait [data-part=head]"))
  scale = 440.0 / head.height
  tab.bounding_boxes(css(".portrait > g {shapes}")).map(box => BoundingBox {
    x: (box.x - head.x - head.width / 2.0) * scale,
    y: (box.y - head.y) * scale,
    width: box.width * scale,
    height: box.height * scale,
  })
}

test "whatever sticks up from a head stays where the scissors are proved not to go" {
  tab = open_tab("/#make")
  tab.click("Name and dress")
  half_pen = numbers(tab, ".portrait > g", "stroke-width")[0] / 2.0
  for hairdo in Hairdo.all {
    tab.type("Hairdo", hairdo.label)
    topknot = drawn_boxes(tab, ":not(g)").filter(box => box.y < -1.0)
    expect not topknot.is_empty()
    for box in topknot {
      expect box.y - half_pen > -150.0 and box.y + box.height + half_pen < 30.0
      expect box.x - half_pen > -260.0 and box.x + box.width + half_pen < 260.0
    }

    // Nothing up there has a pen of its own.
    expect drawn_boxes(tab, "[stroke-width]").all(box => box.y > 30.0)
  }
}
