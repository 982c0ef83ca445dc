# The Extra Pupil

A class picture is cut into three pieces. Swap the top two, and twelve children become thirteen.

- **The trick** swaps the pieces and counts the heads.
- **How it works** takes a sliver from each child, and stacks the slivers into a thirteenth.
- **Make your own** shows both arrangements at once. Drag pupils up and down, or drag the scissors to
  move a cut. A join that doesn't fit is ringed, with advice, and "Match the widths" hides the
  mismatched ones. You can name and dress everyone. The arrow keys move things too, five steps at a
  time with Shift. Escape cancels a drag, and Ctrl+Z undoes. Your design is kept in the browser.
- **Print** gives a sheet to cut out and a sheet with the secret, or saves the picture as SVG.

It's written in Stet, whose pages are experimental, and it has only been tried in Chromium.

    stet run --watch    # serves it, and needs Node 22.15 or later
    stet test           # runs the tests, some of them in Chromium
    stet prove          # proves the claims
    stet release        # writes the site to site/dist

## The rules

1. Both arrangements use exactly the same three pieces, with nothing redrawn.
2. The two head counts differ by exactly one. A head counts when more than half of its height is there.
3. A design is finished only when every cut body part meets a partner of matching width, or ends
   naturally at the cut. A pupil is 130 cm tall. Widths have to match to the millimeter, and a part
   ends naturally if it has lost no more than 8 cm, like a flat haircut or a hem. An ear never does.

The page adds two rules of its own. In a finished design, each of the thirteen children:

- is from 3 to 18 cm shorter than a printed one, so everyone lends something.
- keeps at least 1 cm of the eyes and at least 1 cm of the mouth, adding together what's above the cut
  and what's below. Measured down from the top of the head, the eyes run from 23 to 28 cm and the mouth
  from 35 to 41 cm, whichever face is chosen. Eyebrows and glasses don't count.

A join that doesn't fit gets one piece of advice. The sliver comes first, then a part that nothing
meets, then missing eyes or a missing mouth, and widths last.

A draft in the workshop can have bad joins and any head count, and says so. Until it's finished, the
other three screens show the sample class in its place. A color that changes at the cut gets a
warning, but doesn't stop a design from being finished.

## What's proved

These are about the model in site/src/rules, for every design.

- Either way round, the three pieces fill the frame with no gap or overlap (cuts.stet).
- A finished design has 12 heads as printed, and 13 when swapped (puzzle.stet).
- In both arrangements of a finished design, each side of each cut part either lines up at both edges
  with the same part across the cut, or ends naturally. The short cut never touches a body part
  (puzzle.stet).
- In both arrangements of a finished design, every child has at least 1 cm of the eyes and 1 cm of the
  mouth, at the depths given above (puzzle.stet).
- That much of a face is always enough: such a design is finished if its slivers are from 3 to 18 cm
  and the page finds no fault with a cut part (puzzle.stet).
- After "Match the widths", no part meets its like at a different width. Nothing has changed but the
  widths of parts that are cut (widths.stet).
- In a finished design, twelve different pupils each lend from 3 to 18 cm, and their slivers stack up
  to exactly the height of the extra child (slivers.stet).

## What's only tested

- That finished designs exist, and that "Solve it for me" finds one for any cuts.
- The shapes of the parts, and what counts as a head. The proofs take those as given.
- That the drawing follows the model. Tests read the sample's SVG back, and check that a swap only
  slides the pieces, and that the drawn outlines meet to within a millimeter. They also check that
  each of the five faces has its eyes and its mouth at the depths that the rules give.
- The advice, the matching of colors, and the figures in the explanation.
- Dragging, touch, keys, undo, saving and the printed sheets. That those take one page each, on A4 and
  on Letter, was checked by hand.

## The code

In site/src, rules/ has the model and no vars or views, art/ draws it, workshop/ is the editor, and
explain/ is the explanation. saved/ records the layout of a saved design.

The page uses Stet's look, icons, tabs, shortcuts, data table and undo. It leaves out these parts:

- extra/zoomable, since a drag here has to move a pupil and not pan the picture. The close-up shows
  the detail.
- extra/sortable, since pupils are dragged to a height, and never put in a new order.
- extra/panes, since the two arrangements have to stay the same size to be compared.
- Dialogs, toasts, menus and tooltips, since every change can be undone, and every button has words.
