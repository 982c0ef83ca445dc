# The Extra Pupil

This web page performs an old paper trick. A class picture is cut into three pieces, and when you swap the
top two, twelve children become thirteen. The page shows you how that works, and lets you make a puzzle of
your own and print it.

It has four screens:

- **The trick** swaps the pieces and counts the heads.
- **How it works** takes a sliver from each child, and stacks the slivers into a thirteenth.
- **Make your own** is the workshop, where you move, name and dress the pupils.
- **Print** gives you a sheet to cut out and a sheet with the secret, or saves the picture as SVG.

## Make and print a puzzle

You need Stet, and Node 22.15 or later. Run this in the project's folder, and open the address that it prints.

    stet run --watch

1. Choose "Make your own". On a first visit it shows the sample class, both as printed and swapped, and says
   "Finished! Every join fits." A join is the place where a top meets a bottom at the long cut.
2. Click Ada, hold Shift, and press the up arrow four times. She now has 114 cm above the cut. Two joins are
   ringed, and the page says "Not finished: 11 of 13 joins fit."
3. Tick "Pin this height" to keep her there, and press "Finish from here". The page fits the others round
   her, and lists five moves, beginning "Raised Cleo 2 cm. Raised Dev 6 cm."
4. The design is finished, but the page warns that a color changes at the cut. Press "Match the colors".
5. Choose "Name and dress", and type "Maya" over Ada's name.
6. Follow the link "print it", and press "Print the puzzle". The two sheets fit A4 or Letter, sideways.
7. Cut round the picture and along the two dashed lines. Count the children, swap the top pieces, and count
   again.

You can also drag a pupil up or down in either picture, or drag the scissors to move a cut. The arrow keys
move these too, five steps at a time with Shift. Tab stops at one pupil, and the left and right arrows pick
another. Escape calls off a move, and Ctrl+Z undoes a change. Your design is kept in the browser.

For a challenge, press "Start from a row" and mend the joins by hand. A shaded band shows where the picked
pupil can stand, each bad join comes with advice, and "Match the widths" mends the joins that differ only in
width.

## What's proved

The proofs hold for every design, but they're about the model in site/src/rules, and not about the screen.
Where a button is named, what's proved is the function behind it. The proofs take the shapes of the body
parts, in body.stet, as given. paper.stet states the puzzle's rules apart from the code that applies them.

**The puzzle**

- Either way round, the three pieces fill the frame with no gap or overlap.
- Heads are counted as the rules say, even in a draft.
- A design is finished exactly when, once it's swapped, its cut parts meet or end naturally, and all thirteen
  children are from 3 to 18 cm shorter and have 1 cm of eyes and of mouth.
- The list of bad joins has every join that's at fault, and no other. A part that meets its partner or ends
  naturally is never called a fault. The pupils listed as having cut glasses are the right ones, in order.

**A finished design**

- It has 12 heads as printed and 13 when swapped. Each is in a column of its own, with 1 cm of eyes and of
  mouth, and more than half of a sweater and of a pair of legs.
- Either way round, each cut part lines up at both edges with its partner, or ends naturally.
- The short cut touches no body part. The long cut is at least 3 cm below the top of each head and 3 cm above
  each sole, and each head has at least 15 cm of paper over it.
- Each pupil lends from 3 to 18 cm, and the slivers stack up to exactly the height of the extra child.

**The workshop's tools**

- After "Match the widths", no part meets the same part at a different width, and only the widths of cut
  parts have changed. "Match the colors" changes only colors.
- "Finish from here" and "Solve it for me" give a finished design that keeps the pins and the cuts, whenever
  there's one with the unpinned pupils at whole centimeters. With no pins there always is. If there's none,
  they change nothing, and only then does the page blame the pins.
- "Finish from here" gives a design that costs least. "Use the suggested height" puts its pupil where solving
  would, and changes nobody else.
- Both finishing buttons, and "Start from a row", keep the cuts and every name and outfit.
- A pinned pupil stays pinned, at the same place, through all of these and any move of a pupil or a cut.
- With a pupil pinned at a whole centimeter, the design can be finished just when that's in their band.
- A trade swaps two pupils' names and outfits and nothing else, or does nothing if either is pinned. It loses
  nobody and leaves every join as it was, and a second trade gives back the design.

There's one proof about the page itself: the function that brings back the sample is only called after a yes
to a question.

## What's only tested

Everything else is only tested, some of it on many random designs and some by examples.

- **The screen.** Each button calls the right function, the page shows its answer, and nothing panics.
- **The drawing.** Nothing is redrawn in a swap, the drawn joins meet to within a millimeter, and faces,
  topknots and colors are drawn where the model takes them to be.
- **The advice and the warnings.** Each bad join is described rightly, and each advised move helps it. The
  warnings about colors and hats are right, and the colors match after "Match the colors".
- **The choices in finishing.** How a tie is settled and which design "Solve it for me" gives are compared
  with a slow search. That the page finds pins to name, and names the right ones, is only tested too.
- **The controls.** This covers dragging, touch, keys, picking, calling off a move, Undo and the layout.
- **Saving.** This covers reloads, a second tab, a crash, the question before the sample, and failed or
  unreadable saves. A saved design is also checked each time that it's read.
- **The explanation and printing.** The figures add up, and each sheet takes one page.

## Limits

- Stet's pages are experimental. This one has only been tried in Chromium, and touch has only been emulated.
- "Undo" covers part of the swapped head count in a window from 961 to about 1030 pixels wide. The workshop
  is too wide for a 320-pixel phone.
- An Arabic or Hebrew name reorders the list of moves. A name stops at 10 characters, and the class's at 14.
- The crayons are empty circles in a high-contrast theme.
- "Match the colors" doesn't say whom it repaints, and may change a skin color. A face and hands of different
  colors get no warning.
- The words about a failed save scroll out of sight with the page, since they must cover nothing.

## The rules

### What must always hold

1. Both arrangements use exactly the same three pieces, with nothing redrawn.
2. In a finished design, the two head counts differ by exactly one.
3. A design is finished only when every cut body part meets a partner of matching width, or ends naturally
   at the cut.
4. A pinned pupil never moves, except by Undo, Redo or bringing back the sample.
5. The band tells the truth. Pin a pupil inside it and the design can be finished, and outside it, it can't.
6. Whenever the pins allow a finished design, both finishing buttons give one. They change only heights and
   widths, and never a name, an outfit, a color or a pin.
7. A trade loses nobody. The class has the same twelve names, each with the same outfit, and trading the same
   two again gives back the design.
8. Every join fits or fails just as it did before a trade.
9. Tapping a pupil or the scissors, or pinching the pictures, never changes the design.
10. The arrow keys and the sliders never move a pupil other than the one who's shown as picked.
11. A move that's called off leaves the design, and what can be undone and redone, as they were.
12. The sample never replaces a saved design unless the maker is asked or told.
13. Whenever the latest change isn't saved, the page says so.

### Heads and joins

A pupil is 130 cm tall, and their head is the top 44 cm. A column's pieces of head are added together, and
count as one head when they come to more than half of one, or as two at more than one and a half.

Widths have to match to the millimeter. A part ends naturally if it has lost no more than 8 cm, like a flat
haircut or a hem, but an ear never does. In a finished design, each of the thirteen children also:

- is from 3 to 18 cm shorter than a printed one, so that everyone lends something.
- keeps at least 1 cm of the eyes and 1 cm of the mouth, above and below the cut together. On every face, the
  eyes run from 23 to 28 cm down the head, and the mouth from 35 to 41 cm. Eyebrows and glasses don't count,
  and a winking eye may show less if the other eye has enough. A child may lack a nose or ears.

A finished design never cuts a topknot, which is a bow, a bun, a crown, a tuft or a hat's bobble. A draft can
have bad joins and any head count, and says so. Until it's finished, the other screens show the sample class.

### Advice and warnings

A bad join gets one piece of advice. The sliver comes first, then a part that nothing meets, then missing
eyes or a missing mouth, and widths last. Advice names only moves that can help that join. It takes no notice
of pins or of the pupil's other join, so it may not lead to a finished design.

These get a warning, but don't stop a design from being finished:

- A color changes at the cut. At a hairline, the warning may come up to 2 cm early. There's none for hair or
  skin under a hat, for trousers that meet shoes, or for a sleeve that meets a hand.
- A bobble hat, which comes 18 cm down the head, meets hair. A hat that only loses its brim gets no warning.
- A pupil in glasses has more than 20 cm and less than 31 cm above the cut. Each is named, in printed order.

### Pins, the band and finishing

A height is the whole centimeters of a pupil that are above the long cut, within the picture's room.

**A pin** keeps a pupil's place in the picture, so moving the long cut changes their height. Their "Above the
cut" is disabled, but they can be picked, dressed and widened, and "Start from a row" gives them the usual
widths. A pin shows in both workshop pictures, on each half of a parted pupil, and nowhere else. The sample
and older designs have none.

**The band** is every height that some finished design gives the picked pupil, with these cuts and the other
pins. Widths may change, and their own pin is ignored. It's shaded where the top of their head may go in the
printed picture, and given in words under the sliders.

**"Finish from here"** gives the finished design that keeps the pins and cuts, and costs least, and matches
its widths. The cost is the centimeters that all pupils move in the picture, even while clear of the cut, plus
5 for each of the thirteen children left with under 2 cm of eyes or of mouth. A tie goes to the fewest
centimeters in all from the usual heights, which are those that solving gives with no pins. If that ties too,
the first pupil to differ, in printed order, stands lower.

The page lists anyone it moved, in printed order, until a reload or the next change, which may be a pin. Redo
doesn't bring the list back, but calling off a move does.

**"Solve it for me"** picks in the same way, but measures the moves from the usual heights, and lists none.
Both buttons are disabled in a finished design. "Use the suggested height" moves only the picked pupil, to
where solving would put them, and is disabled if they're pinned.

**If no finished design keeps the pins,** those three buttons are disabled, and the page says so above the
bad joins. It names the first pupil, in printed order, whose pin can't work even alone. Otherwise it names
the first pair that can't work together, ordered by its earlier pupil and then its later.

### Trading places

In "Name and dress", "Trade places with" lists the other eleven pupils by number, in printed order. When
"Trade" is pressed, each of the two takes their name and outfit to the other's place, and has the height and
widths that the other had. Nobody is repainted, so a warning may then show. A pupil with no name is called
after their new place.

The picked pupil is still picked, and the list shows the one they traded with, so a second press trades back.
Undo and Redo leave the same place picked. While either of the two is pinned, even at the same height, "Trade"
is disabled and the page says who is.

### Pointers and keys

The mouse's main button and the sliders move things from the first pixel. A finger or a pen moves a pupil or
the scissors only once it has been more than 8 pixels, in a straight line, from where it came down. Short of
that it's a tap, which picks the pupil. Past that it's a drag, measured from where it came down, even if it
comes back. A pinch on the pictures zooms the page. One finger still drags then, and the 8 pixels grow with
the zoom.

Once a finger is down on a pupil or the scissors, every key acts as it does with the mouse. Leaving the
browser tab and coming back never changes who's picked.

If the page scrolls during a drag, whatever is held is under the pointer again from its next move, as far as
the picture has room. Pressing a pupil doesn't scroll the page, and the workshop gets no shorter until the
pointer lets go.

**A move is called off** in these ways, and its pointer then moves nothing until it has let go:

- Escape, Undo or Redo is pressed while a pointer holds a pupil, the scissors or a slider. Pressing one again
  does nothing until the pointer lets go.
- "Trade" is pressed, or an arrow key moves a pupil or the scissors. The trade or the step then goes ahead.
- A second finger lands anywhere during a finger's drag. No finger drags again until all have lifted.
- The maker leaves the window or the workshop, or a touch is interrupted.

### Undo and saving

Each change is saved, and is one step to undo. That goes for a whole drag, a pin, finishing, a trade and
bringing back the sample. Whatever leaves the design as it was, such as a tap or a trade between twins, leaves
nothing to undo.

"Back to the sample" asks first. "Keep mine" has the focus, and it and Escape change nothing.

If a saved design is damaged, or has a cut, a height or a width out of range, the page opens the one that an
earlier version of it saved, or else the sample. Every screen then says that another is shown, through reloads
too, until the maker changes the design.

After a failed save, "Your changes couldn't be saved on this device." is at the top of every screen until a
save works, which is tried at each change. It can't be dismissed, and covers nothing. Neither notice is printed.

### Layout

The list of bad joins shows every row, with no scrolling of its own, on the left of the picked pupil's panel.
In a window too narrow for that, the pupil's panel comes first, straight under the pictures. Tab follows that
order in a browser that has CSS's `reading-flow`. A link to another screen opens it at its top, and Back
returns to the place that was left.

## The code

    stet test           # runs the tests, some of them in Chromium
    stet test --scripts # also checks pixels, printed pages, zoom and crashes, with Python 3.10 or later
    stet prove          # proves the claims
    stet release        # writes the site to site/dist

In site/src, rules/ has the model, with its longer lemmas in rules/proofs/. art/ draws it, workshop/ is the
editor, and explain/ is the explanation. saved/ records the layout of a saved design, and test/ has the
scripts that drive the built site.

A test file is named for its module or its subject. The workshop's tests share the helpers in gestures.tests,
maker.tests and saves.tests. paper.stet, the other spec functions, the numbers in claims, slow_search.tests
and the tests' plain models repeat the code on purpose, so keep them apart from what they check.

The page uses Stet's look, icons, tabs, dialog, shortcuts, data table and undo. It leaves out these parts:

- extra/zoomable, since a drag here has to move a pupil and not pan the picture.
- extra/sortable, since pupils are dragged to a height, and a trade swaps two without shifting those between.
- The combobox, since eleven pupils fit in a plain list.
- extra/panes, since the two arrangements have to stay the same size to be compared.
- Toasts, menus and tooltips, since a notice here has to stay, and every button is in sight and has words.
