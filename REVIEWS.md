# Reviews

## 2027-01-08, at b1311eb

Two small bugs. I found no lost work, no panic, and no wrong head count, band or finished design.

### What I tried

All of it was on the built site, in headless Chromium. Touch was emulated.

- About 5,900 random steps by mouse and keyboard: drags, slides, calling them off, pins, both cuts, both
  finishing buttons, trades, names, Undo and Redo. The band, the pins that are named, 345 finishes with
  their ties and lists of moves, and 457 trades all agreed with a model written apart from the code.
- Two tabs, going Back to a stale tab, full storage, reloads, and replacing a class with the sample.
- Odd names (blank, twice the same, markup, emoji, NUL, half a surrogate pair, an input method), and
  Ctrl+Z in each kind of field, in the dialog and after a button has disabled itself.
- Taps, drags and scrolling by finger, windows from 320 to 1400 pixels, the printed sheets in dark mode,
  the saved SVG, and the time that a key takes with eleven pins that clash (33 ms).

### Bugs

**1. After a finger drags a pupil, the arrow keys move a different one.**

- Input: on a touch screen with a keyboard, open the sample in "Make your own". Tap Ada. Drag Cleo up with
  a finger, and let go. Cleo is now outlined, and the panel is hers. Press the up arrow.
- Right answer: Cleo rises 1 cm, as she does after a drag with the mouse. She's the picked pupil, and
  board.tests says that "the arrow keys carry on from a drag".
- What it did: Ada rose from 94 to 95 cm, and Cleo stayed put and stayed picked. The right arrow then picked
  Ben, and not Dev.
- It shows on a phone with no keyboard too. After the same tap and drag, go to another browser tab and come
  back. Cleo should still be picked, but Ada is, so the sliders now change Ada.

**2. "Undo" covers part of the swapped picture's head count.** This one is only a matter of looks.

- Input: open "Make your own" in a window from 961 to about 1030 pixels wide.
- Right answer: the count shows whole, as it does in wider and narrower windows.
- What it did: at 961, after "Start from a row", it read "Swapped 12 hea", with 35 pixels under the button.
  At 1000, 16 pixels were under it.

### For the owner to decide

Each starts from the sample. None breaks a stated rule.

- **Should a tap that wobbles move a pupil?** At 390 pixels wide, a tap on Ben that slips by one pixel moves
  him from 5 to 3 cm. That's saved, and the design is no longer finished, so the other screens go back to
  the sample. Tapping is how a pupil is picked on a phone. I haven't tried a real one.
- **Should "Match the colors" say whom it repaints?** Pick Gus, trade him with Esme, and press it. Lola's skin
  goes from golden to deep brown, and Cleo, Finn and Juno get purple sweaters. Neither the warning nor the
  button names anyone, and the pupils may be dressed as real children. Undo takes it back.
- **Should the advice take notice of pins?** Pin Ben and Kit, and lower the long cut by 5 cm. The list says
  "Lower Ben." and "Lower Kit.", though neither can be moved. The notice above it names only Ben.
- **Should a pinned pupil be able to trade?** The ticket doesn't mention pins, and README.md says no. To trade
  one, the maker has to unpin, trade and pin again.
- **Are 10 characters enough for a name?** "Christopher" becomes "Christophe", with no word of why.
- **Should a face and hands of different colors get a warning?** In the swapped sample, the third child has
  Gus's deep brown face and Cleo's ivory hands. Only colors that meet at the cut are checked.
- **Does a 320-pixel phone matter?** There the workshop is 352 pixels wide and the explanation 349. At 360,
  all four screens fit.

## 2027-01-08, a second review, at edc55cb

Four small bugs. I found no lost work, no panic and no wrong figure. The code is the same as at the review
above, so its two bugs are still open. I looked where it didn't.

### What I tried

All of it was on the built site, in headless Chromium. Touch and high contrast were emulated.

- About 1,500 random steps of dressing, naming, trading, matching colors, moving the cuts, Undo and Redo.
  The fields always agreed with the saved design. In 114 finished designs, with the short cut in all twelve
  places, "How it works" followed in a second tab, and its table, labels and sums agreed with my own
  arithmetic. The pictures were the same as on a fresh load.
- Blocked and full storage, a frozen tab, four crashes in a row with two tabs open, quitting at once, a save
  that's cut short, and coming Back from another site.
- Two fingers, a second mouse button, keys in the middle of a move, letting go over a disabled button,
  Back with the dialog open, and Ctrl+Z on Russian, Greek and German keyboards.
- The links between screens on a phone, the PDF itself, Arabic and Hebrew names, and the look of a finished
  design with the widest and narrowest pupils.

### Bugs

**1. On a phone, "print it" opens the Print screen at its very bottom.**

- Input: at 844 by 390 pixels, which is a phone held sideways, open the sample in "Make your own". Scroll
  down to "print it", and tap it.
- Right answer: the screen opens at its top, with "Print the puzzle" in sight, since that's what the link
  offers.
- What it did: it showed only the lower half of the secret sheet, with the button 859 pixels above the
  window. Upright, at 390 by 664 and at 375 by 553, the button was also wholly out of sight. At 844 by 390,
  "Try it out" likewise hid "Swap the top pieces".

**2. After a save has failed, printing adds a blank page.**

- Input: block the site's data in the browser's settings, or fill its storage. In "Make your own", raise Ada
  by 1 cm. The page says "Your changes couldn't be saved on this device." Leave that showing, go to "Print",
  and print.
- Right answer: two pages, or one without the secret. README.md says that each sheet takes one page.
- What it did: the PDF had three pages, and the last was blank. Without the secret it had two. A4 and Letter
  were alike. After "Dismiss", it had the right number.

**3. Typing during a finger's drag saves the move, and it can't then be called off.**

- Input: on a touch screen with a keyboard, open the sample's "Name and dress", and tap Esme's "Name". Drag
  Esme up with a finger, and hold her there. Type "e", press Escape, and let go.
- Right answer: she's back at 26 cm, as she is if nothing is typed. README.md says that while a pointer holds
  a pupil, Escape, Undo and Redo all put back that move.
- What it did: she stayed at 51 cm, which was saved, and the design was no longer finished. Ctrl+Z in place
  of Escape did the same. Undo afterwards took back the move and the letter together.

**4. An Arabic or Hebrew name scrambles the list of moves.** This one is only a matter of looks.

- Input: in the sample, rename Ada "مريم", put her at 114, and press "Finish from here".
- Right answer: from left to right, "Lowered", her name, and "18 cm.", as with any other name.
- What it did: it showed "Lowered 18", then her name, and then "cm." The name "מיה" did the same.

### For the owner to decide

Each starts from the sample. None breaks a stated rule.

- **Should a pinch on the picture zoom it?** At 390 pixels wide, pupils are small enough to invite one. A
  pinch that starts on Cleo and Ivo doesn't zoom, and its 10 pixels of drift lower Cleo from 60 to 40 cm.
  That's saved, and the design is no longer finished. A pinch on the words below the pictures does zoom.
- **Should the crayons show in a high-contrast theme?** With forced colors, all thirty are the same empty
  circle, and nothing shows which is chosen. The picked pupil loses their outline too.
- **Should the page go on saying that it can't save?** After one "Dismiss", later changes fail to save with
  no word, so a maker could dress the whole class and not keep it.
