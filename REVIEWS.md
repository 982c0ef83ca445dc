# Reviews

## 2027-01-08, at b1311eb

Two small bugs. I found no lost work, no panic, and no wrong head count, band or finished design.

### What I tried

All of it was on the built site, in headless Chromium. Touch was emulated.

- About 5,900 random steps by mouse and keyboard: drags, slides, calling them off, pins, both cuts, both
  finishing buttons, trades, names, Undo and Redo. The band, the pins that are named, 345 finishes with
  their ties and lists of moves, and 457 trades all agreed with a model written apart from the code.
- Two tabs, going Back to a stale tab, full storage, reloads, and replacing a class with the sample.
- Odd names (blank, twice the same, markup, emoji, NUL, half a surrogate pair, an input method), and
  Ctrl+Z in each kind of field, in the dialog and after a button has disabled itself.
- Taps, drags and scrolling by finger, windows from 320 to 1400 pixels, the printed sheets in dark mode,
  the saved SVG, and the time that a key takes with eleven pins that clash (33 ms).

### Bugs

**1. After a finger drags a pupil, the arrow keys move a different one.**

- Input: on a touch screen with a keyboard, open the sample in "Make your own". Tap Ada. Drag Cleo up with
  a finger, and let go. Cleo is now outlined, and the panel is hers. Press the up arrow.
- Right answer: Cleo rises 1 cm, as she does after a drag with the mouse. She's the picked pupil, and
  board.tests says that "the arrow keys carry on from a drag".
- What it did: Ada rose from 94 to 95 cm, and Cleo stayed put and stayed picked. The right arrow then picked
  Ben, and not Dev.
- It shows on a phone with no keyboard too. After the same tap and drag, go to another browser tab and come
  back. Cleo should still be picked, but Ada is, so the sliders now change Ada.

**2. "Undo" covers part of the swapped picture's head count.** This one is only a matter of looks.

- Input: open "Make your own" in a window from 961 to about 1030 pixels wide.
- Right answer: the count shows whole, as it does in wider and narrower windows.
- What it did: at 961, after "Start from a row", it read "Swapped 12 hea", with 35 pixels under the button.
  At 1000, 16 pixels were under it.

### For the owner to decide

Each starts from the sample. None breaks a stated rule.

- **Should a tap that wobbles move a pupil?** At 390 pixels wide, a tap on Ben that slips by one pixel moves
  him from 5 to 3 cm. That's saved, and the design is no longer finished, so the other screens go back to
  the sample. Tapping is how a pupil is picked on a phone. I haven't tried a real one.
- **Should "Match the colors" say whom it repaints?** Pick Gus, trade him with Esme, and press it. Lola's skin
  goes from golden to deep brown, and Cleo, Finn and Juno get purple sweaters. Neither the warning nor the
  button names anyone, and the pupils may be dressed as real children. Undo takes it back.
- **Should the advice take notice of pins?** Pin Ben and Kit, and lower the long cut by 5 cm. The list says
  "Lower Ben." and "Lower Kit.", though neither can be moved. The notice above it names only Ben.
- **Should a pinned pupil be able to trade?** The ticket doesn't mention pins, and README.md says no. To trade
  one, the maker has to unpin, trade and pin again.
- **Are 10 characters enough for a name?** "Christopher" becomes "Christophe", with no word of why.
- **Should a face and hands of different colors get a warning?** In the swapped sample, the third child has
  Gus's deep brown face and Cleo's ivory hands. Only colors that meet at the cut are checked.
- **Does a 320-pixel phone matter?** There the workshop is 352 pixels wide and the explanation 349. At 360,
  all four screens fit.
