# The Extra Pupil

A class picture is cut into three pieces. Swap the top two, and twelve children become thirteen.

- **The trick** swaps the pieces and counts the heads.
- **How it works** takes a sliver from each child, and stacks the slivers into a thirteenth.
- **Make your own** shows both arrangements at once. Drag pupils up and down, or drag the scissors to
  move a cut. A join that doesn't fit is ringed, with advice, and "Match the widths" hides the
  mismatched ones. A shaded band shows where the picked pupil can stand. Pin the pupils you like, and
  "Finish from here" moves the others as little as it can. You can name and dress everyone, and have
  two pupils trade places. The arrow keys move things too, five steps at a time with Shift. Tab stops at
  one pupil, and the left and right arrows pick another. Escape calls off a drag or a slide, and Ctrl+Z
  undoes. Your design is kept in the browser.
- **Print** gives a sheet to cut out and a sheet with the secret, or saves the picture as SVG.

A link to another screen opens it at its top, and Back returns to the place that was left.

It's written in Stet, whose pages are experimental, and it has only been tried in Chromium.

    stet run --watch    # serves it, and needs Node 22.15 or later
    stet test           # runs the tests, some of them in Chromium
    stet test --scripts # also checks pixels, printed pages, zoom and crashes, with Python 3.10 or later
    stet prove          # proves the claims
    stet release        # writes the site to site/dist

## The rules

1. Both arrangements use exactly the same three pieces, with nothing redrawn.
2. The two head counts differ by exactly one. A head counts when more than half of its height is there.
   A head is the top 44 cm of a pupil, and a column's pieces of head are added together. So in a draft,
   a column has two heads when they come to more than one and a half.
3. A design is finished only when every cut body part meets a partner of matching width, or ends
   naturally at the cut. A pupil is 130 cm tall. Widths have to match to the millimeter, and a part
   ends naturally if it has lost no more than 8 cm, like a flat haircut or a hem. An ear never does.

The page adds two rules of its own. In a finished design, each of the thirteen children:

- is from 3 to 18 cm shorter than a printed one, so everyone lends something.
- keeps at least 1 cm of the eyes and at least 1 cm of the mouth, adding together what's above the cut
  and what's below. Measured down from the top of the head, the eyes run from 23 to 28 cm and the mouth
  from 35 to 41 cm, whichever face is chosen. Eyebrows and glasses don't count. A winking eye may show
  less than 1 cm, so long as the other eye has it. A finished child may lack a nose or ears.

A join that doesn't fit gets one piece of advice. The sliver comes first, then a part that nothing
meets, then missing eyes or a missing mouth, and widths last. It names only moves that can help, so
nobody is told to go through the ceiling. Advice looks at one join at a time, and may not lead to a
finished design: a move that mends one join may spoil that pupil's other one. It takes no notice of pins.
The list of bad joins shows every row, and has no scrolling of its own. It's on the left of the picked
pupil's panel. In a window too narrow for that, the pupil's panel comes first, straight under the
pictures. Tab follows that order in a browser that has CSS's `reading-flow`, as Chromium does.

A draft in the workshop can have bad joins and any head count, and says so. Until it's finished, the
other three screens show the sample class in its place. A color that changes at the cut gets a
warning, but doesn't stop a design from being finished. Hair or skin that's under a hat there gets none.
At a hairline, the warning may come up to 2 cm early. Trousers that meet shoes, or a sleeve that meets a
hand, get none, since that's where those colors change anyway.

A finished design never cuts a topknot, which is whatever sticks up from a head: a bow, a bun, a crown,
a tuft or a hat's bobble. The rest of a bobble hat comes 18 cm down the head, and can be cut as hair is.
If it then meets hair, that gets a warning too. A hat that loses its brim gets none.

A finished design may also cut a pair of glasses. Each pupil in glasses who has more than 20 cm and less
than 31 cm above the long cut gets a warning, in printed order.

### Pins, the band and finishing

Heights here are whole centimeters above the long cut, within the picture's room. These must always hold:

- A pinned pupil never moves, except by Undo, Redo or bringing back the sample.
- The band tells the truth: pin a pupil inside it and the design can be finished, and outside it, it can't.
- Whenever the pins allow a finished design, both finishing buttons give one, and change only heights
  and widths.

**A pin** keeps a pupil's place in the picture, so moving the long cut changes how much of them is above
it. Their "Above the cut" is disabled. They can still be picked, dressed and widened, and "Start from a
row" still gives them the usual widths. Pinning or unpinning is one step to undo, and is saved. A pin
shows in both workshop pictures, on each half of a pupil who is parted, and nowhere else. The sample and
older designs have none, and the page never unpins anyone to make a design work.

**The band** is every height that some finished design gives the picked pupil, with these cuts and the
other pinned pupils where they are. Widths may change, and their own pin is ignored. It's shaded where
the top of their head may go in the printed picture, and given in words under the sliders.

**"Finish from here"** gives the finished design that keeps the pins and cuts, and costs least. The cost
is the centimeters that all pupils move in the picture, even while clear of the cut, plus 5 for each of
the thirteen children left with under 2 cm of eyes or of mouth. A tie goes to the fewest centimeters in
all from the usual heights, which are those that solving gives with no pins. If that ties too, the first
pupil to differ, in printed order, stands lower. It then matches the widths, and is one step to undo.

The page lists who it moved, in printed order, until the design next changes or the page is reloaded. A
pin counts as a change. Redo doesn't bring the list back, but calling off a move does. If nobody moved,
there's no list.

**"Solve it for me"** picks in the same way, but measures the moves from the usual heights, and lists
none. Both finishing buttons are disabled in a finished design. "Use the suggested height" moves only the
picked pupil, to where solving would put them, and is disabled if they're pinned.

**If no finished design keeps the pins,** those three buttons are disabled, and the page says so above
the bad joins. It names the first pupil, in printed order, whose pin can't work even alone. Otherwise it
names the first pair that can't work together, ordered by its earlier pupil and then its later.

### Trading places

These must always hold:

- A trade loses nobody: the class has the same twelve names, each with the same outfit, and trading the
  same two again gives back the design as it was.
- Every join fits or fails just as it did before a trade, so a finished design stays finished.

In "Name and dress", "Trade places with" lists the other eleven pupils by number, in printed order.
Nothing changes until "Trade" is pressed. Each of the two then takes their name, hairdo, face, pattern and
five colors to the other's place, and has the height and the widths that the other had. Nothing else
changes, and nobody is repainted, so a warning may then show. A pupil with no name is called after their
new place.

**A pinned pupil can't trade,** since a pinned pupil never moves. That's so even if both stand at the same
height. They're still in the list, but while either of the two is pinned, "Trade" is disabled and the page
says who is.

The picked pupil is still picked, in their new place. The list then shows the pupil that they traded with,
so a second press trades back. A trade is one step to undo, and is saved, unless the two have the same name
and outfit, when there's nothing to undo. Undo and Redo leave the same place picked. A trade first calls
off any move that a pointer holds.

### Fingers and keys

These must always hold:

- Tapping a pupil or the scissors, or pinching the pictures, never changes the design.
- The arrow keys and the sliders never move a pupil other than the one who's shown as picked.

A finger moves a pupil or the scissors only once it has been more than 8 pixels, in a straight line, from
where it came down. Short of that it's a tap, which picks the pupil and leaves nothing to undo. Past that
it's a drag, measured from where the finger came down, even if it comes back. A pen taps as a finger does.
The mouse and the sliders move from the first pixel.

A pinch anywhere on the workshop's pictures zooms the page. A second finger, wherever it lands, calls off a
finger's drag, and no finger drags again until all have lifted. One finger still drags once the page is
zoomed. The 8 pixels are the page's own, so they grow with the zoom.

Once a finger is down on a pupil or the scissors, every key acts as it does with the mouse, whatever was
tapped before. Leaving the browser tab and coming back never changes who's picked.

### Keeping the maker's work

The sample never replaces a saved design unless the maker is asked or told.

- "Back to the sample" asks first. "Keep mine" has the focus, and it and Escape change nothing. "Replace
  it" is one step to undo.
- When the design that would have opened can't be read, every screen says that another is shown. That
  stays, through reloads too, until the maker changes the design. It's never printed.

Whenever the latest change isn't saved, the page says so. "Your changes couldn't be saved on this device."
is at the top of every screen until a save works, which is tried at each change. It can't be dismissed,
covers nothing and is never printed.

A move that's called off leaves the design, and what can be undone and redone, as they were.

- While a pointer holds a pupil, the scissors or a slider, Escape, Undo and Redo all put back just that
  move. Until the pointer lets go, neither moving it nor pressing one of those again changes anything.
- Leaving the window or the workshop calls a move off too, and so does a touch that's interrupted.

If the page scrolls during a drag, whatever is held is under the pointer again from its next move, as far
as the picture has room. Pressing a pupil doesn't scroll the page, and the workshop gets no shorter
until the pointer lets go, even if the list of bad joins does.

Finishing and solving change only heights and widths: never a name, an outfit, a pin or any color. Where
a color then changes at the cut, the warning shows, and "Match the colors" mends it.

## What's proved

The proofs hold for every design, but they're about the model in site/src/rules, and not about the screen.
Where a button is named below, what's proved is the function behind it. That the button calls that
function, that the screen shows its answer, and that nothing panics are only tested. The proofs take the
shapes of the body parts, in body.stet, as given.

**The puzzle.** paper.stet states the rules by where things lie on the paper, apart from the code that
finds faults and counts heads.

- Either way round, the three pieces fill the frame with no gap or overlap (cuts.stet).
- Heads are counted as rule 2 says, in each column and in all, even in a draft (joins.stet).
- A design is finished exactly when, once it's swapped, its cut parts meet or end naturally, and all
  thirteen children are from 3 to 18 cm shorter and have 1 cm of eyes and 1 cm of mouth (puzzle.stet).
- A part whose sides meet or end naturally is never called a fault, even in a draft (puzzle.stet).
- The list of bad joins has every join that's at fault, and no other (workshop/findings.stet). What each
  row says, with its names and its advice, is only tested.
- The pupils who are listed as having cut glasses are just those in glasses with more than 20 cm and less
  than 31 cm above the cut, in printed order (glasses.stet).

**A finished design** (puzzle.stet, slivers.stet):

- It has 12 heads as printed, and 13 when swapped. Each is in a column of its own, with more than half of a
  sweater and of a pair of legs.
- Either way round, every child has at least 1 cm of eyes and 1 cm of mouth.
- Either way round, each side of a cut part lines up at both edges with the same part across the cut, or
  ends naturally. The short cut never touches a body part.
- The long cut is at least 3 cm below the top of each head and 3 cm above each sole. Each head has at least
  15 cm of paper over it.
- Each of the twelve pupils lends from 3 to 18 cm, from just above where they're cut. The slivers stack up
  to exactly the height of the extra child.

**Matching and finishing** (widths.stet, colors.stet, solver.stet):

- After "Match the widths", no part meets the same part at a different width. It changes nothing but the
  widths of parts that are cut.
- "Match the colors" changes only colors. That they then match is only tested.
- "Finish from here" and "Solve it for me" each give a finished design that keeps the pins and the cuts,
  whenever there is one with the unpinned pupils at whole centimeters. With no pins, there always is. If
  there's none, they change nothing.
- Of those designs, "Finish from here" gives one that costs least. How it settles a tie, and which one
  "Solve it for me" gives, are only tested.
- Both buttons, and "Start from a row", keep the cuts and every name and outfit.
- "Use the suggested height" puts its pupil where solving would, and changes nobody else.

**Pins** (pins.stet, design.stet, workshop/handles.stet, and the three files above):

- A pinned pupil stays pinned, at the same place in the picture, through any move of a pupil or a cut, and
  through each of the buttons under "Matching and finishing".
- Pin a pupil at a whole centimeter, and the design can be finished just when that height is in their band.
- The page blames the pins only when no finished design keeps them. That it then always finds a pupil or a
  pair to name, and names the right ones, is only tested.

**Trading** (trade.stet):

- Two pupils who aren't pinned swap their names and outfits, and nothing else changes. If either is
  pinned, nothing changes at all.
- Nobody is lost: each name, with its outfit, is in the class as many times as before. Trading the same two
  again gives back the design.
- Every join keeps its heights and widths, so a finished design stays finished, and a draft stays a draft.

**Going back to the sample** is the one proof about the page itself: the function that does it is only
ever called after a yes to a question (app.stet). The question's words, and that no other button loses the
class, are only tested.

## What's only tested

Tests of "many designs" draw their cuts, heights, widths and looks at random (random_designs.tests).

- **Nothing is redrawn.** For many designs, the whole SVG is the same both ways round, but for the two
  slides (art/picture.tests). For the sample, each piece has the same pixels in Chromium, in the trick
  and in the workshop (test/swap.py).
- **The drawn joins meet.** In the SVG of many finished designs, each cut part meets a partner to within
  a millimeter at both edges, or ends naturally (art/picture.tests). Each part's outline follows the
  model at every depth (art/outline.tests).
- **Topknots and faces are where the proofs need them.** All nine hairdos keep their topknots inside the
  room that's proved, and all five faces have their eyes and mouth at the rules' depths. The warning
  about glasses agrees with where they're drawn (art/head.tests).
- **The advice helps.** In many drafts, each advised move helps its join, and following the advice mends
  it. Each move is also tried at every pair of heights in whole centimeters, for three levels of the long
  cut (workshop/findings.tests). The advice alone often won't finish a whole design.
- **The colors.** For many designs, the warning and "Match the colors" agree with a plain model
  (colors.tests). The warning about a hat has examples.
- **Each color is drawn where the warning takes it to be.** Hair, skin, sweater, trousers and shoes are read
  back from the SVG's fills, at every millimeter that a finished design can cut, for all nine hairdos at
  three widths (art/child.tests).
- **Each printed sheet takes one page,** sideways, in Chromium's PDF for A4 and for Letter, even with the
  longest names (test/sheets.py).
- **A design outlasts a crash.** Four kinds of change are still there when Chromium is killed three
  seconds later (test/crash.py).
- **An unreadable design gets its notice,** for every pair of a latest and an earlier save that's good,
  absent, or spoiled in one of three ways (workshop/draft.tests).
- **A failed save is always told,** through many runs of changes, Undo, Redo, storage that fills and
  empties, and another tab's saves (workshop/draft.tests). Its words add no page in print (test/sheets.py).
- **A move can be called off,** by each key, on all five sliders, both scissors and a pupil in either
  picture. A pupil and the long cut stay under the pointer through a scroll (workshop/dragging.tests).
- **A tap moves nothing, and a finger's drag does as the mouse's does,** for many paths on each kind of
  handle (workshop/touch.tests). A pen has examples (test/touch.py).
- **Two fingers change nothing,** on each kind of handle and in either order, even after a drag has begun
  (workshop/touch.tests). Spreading them zooms the page (test/touch.py). All touch is emulated, and none
  has been tried on a real phone.
- **Keys and sliders go to the picked pupil,** for eight ways of picking, and through a change of tab. On
  each kind of handle, keys in and after a finger's drag agree with the mouse's (workshop/picking.tests).
- **Finishing, solving and the band agree with a slow search** that tries every height, ties included, in
  many designs with nine pupils pinned. With no pins, solving gives the usual heights (solver.tests,
  pins.tests). The band's shading is measured in Chromium (workshop/band.tests).
- **No control moves a pinned pupil:** not a drag in either picture, a key, the slider or any button but
  Undo, Redo and "Replace it". Pins don't change the other screens or the saved picture
  (workshop/handles.tests).
- **The keyboard alone** can pick each pupil and get to their tools (workshop/board.tests).
- **"Trade" acts on the two pupils shown,** keeps the picked one picked, is one saved step, and is disabled
  by a pin. These have examples, by pointer and by keyboard (workshop/trading.tests).
- **Every link opens its screen at the top,** from a scrolled page (app.tests).
- **The panels' order** is measured in Chromium, at five widths (workshop/workshop.tests).
- The figures in the explanation, the list of moves, dragging, touch, keys, undo and saving, by examples.

## What's checked at run time

A saved design is checked as it's read. If it's damaged, or a cut, a height or a width is out of range,
the page says so, and opens the design that an earlier version of it saved, or else the sample.

## The code

In site/src, rules/ has the model and no vars or views, art/ draws it, workshop/ is the editor, and
explain/ is the explanation. rules/proofs/ has the longer lemmas. saved/ records the layout of a saved
design. test/ has the scripts that drive the built site.

The page uses Stet's look, icons, tabs, dialog, shortcuts, data table and undo. It leaves out these parts:

- extra/zoomable, since a drag here has to move a pupil and not pan the picture. The close-up shows
  the detail.
- extra/sortable, since pupils are dragged to a height, and a trade swaps two without shifting those between.
- The combobox, since eleven pupils fit in a plain list, as the hairdos do.
- extra/panes, since the two arrangements have to stay the same size to be compared.
- Toasts, menus and tooltips, since a notice here has to stay, and every button is in sight and has words.
