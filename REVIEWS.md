# Reviews

## 2027-01-09, at 6ff74e0

I drove the built site in Chromium, with a mouse and an emulated finger and stylus, and no real
phone. Apart from what's below, these came out right:

- 180 random notes with 7,294 joins, in six hands with stars, from 0 to 100 on the dial. A checker
  of my own found the typed characters in order, stars and doubled letters as README.md says, no
  join or letter crossing a letter, and no ink off the card. Each hand's saved SVG was as shown.
- Odd and unseen characters, a message of 1 MB, a list of 20,000 lines, and awkward file names.
  100 cards of nearly 400 characters, in a full hand of my own, were saved in 10 s.
- Two tabs, one of them frozen or brought back by Back; full storage; a stored hand cut short,
  twice; and backups that were empty, cut short or already added.

### Bugs

1. **On a phone, dotting a letter in the third box can erase the sample in the first.**
   - Input: a 390 × 844 touch screen. Type "Öé", press "Write 2 characters", write an O up to the
     top guideline in all three boxes, and star the first. Then tap a dot over the third O, 66 px
     from that box's left edge and 7 px inside its top (x 150, y -245 in the box's units), with a
     fingertip of radius 12 px. `Input.dispatchTouchEvent` does it, with `radiusX` and `radiusY`.
   - Right answer: the third sample gains a dot, and the others don't change. The tap is inside the
     box, where a capital's accents go, and a mouse at that spot does draw the dot.
   - What it did: no dot was drawn, and the first sample and its star were erased, with no message.
     Undo brings them back until Next, Back or Done is pressed. After Next they were gone for good,
     and a reload showed "Ö: 2 samples".
   - Likewise: with a radius of 20 px, a tap at y -240 did the same, and one at x 250, y -240
     starred the first sample. A grave accent begun at y -245 wasn't drawn at all. A tap just inside
     the bottom of a box erased that box's own sample, also at 844 × 390 (y 125) and at 820 × 1180
     (y 133).
2. **A few unseen characters aren't left out when they follow a letter.** This is minor and rare.
   - Input: in Edith's hand, the message "a", U+034F, "b". U+FE00 or U+E0041 does the same.
   - Right answer: "ab" is written, as it is with U+00AD, U+200D or U+FE0F there. README.md says
     that characters that can't be seen are left out.
   - What it did: it wrote nothing, and asked for a sample of what looks like a plain "a".

### For the owner to decide

These are named gaps, or look deliberate. I tried each, and each could hurt a user.

- **A pasted spreadsheet can give a wrong card, with none held up.** The message is
  "Dear {name}, thanks for the {gift}.", and ⇥ is a tab.
  - Under `Name⇥Address⇥Gift⇥Sent`, the line `Ann⇥Flat 2 | High St⇥teapot⇥` gives "Dear Ann, thanks
    for the High St."
  - Under `Name⇥Gift⇥Note⇥Sent`, a Note of two lines pastes as `Ann⇥teapot⇥"blue` and
    `chipped"⇥yes`. That adds the card `Dear chipped", thanks for the yes.`
- **A palm can still press Clear after a stylus has written.** It leaves no mark in a box, but its
  tap on Clear erased the sample. README.md said that fingers are ignored, and now says this.
- **After a failed save, doing as the warning says can still lose a stroke.** With all three boxes
  written, add a stroke to one, back up, reload and add the backup. The mended sample is left out,
  with a notice, and the old one stays.
- **Adding a backup can stop your own samples and star from being used.** If your é is under its
  two-piece encoding, from an older build, adding a backup with a one-piece é makes the note use
  the backup's. Your tile still shows its star, and nothing warns of it.
- **At 0 on the dial, two different samples can give the same ink.** Stems that lean by 3 and by 10
  units made "ll" two identical lines. An i whose dot was 11 units over its stem lost its dot.
- **The second letter of a doubled pair isn't the starred one.** SPEC.md asks for that, but the
  ticket for stars names no exception.

## 2027-01-09, a second review, at 4d5a8a6

I looked where the review above didn't: at timing, doing things twice, crashes and the stack's
rules. I drove the built site in Chromium, with no real phone or stylus. The code hasn't changed
since that review, so its bugs still stand. Apart from what's below, these came out right:

- 570 cards from random lists and messages had the text or the slip that a model of my own gave.
  Through 12 rewrites, with shuffled lines and reloads, only the rewritten card's ink changed.
- 900 random strokes, Clears, stars, Undos and turns of the sheet, against a model.
- Editing, turning cards and turning the dial while the pen writes. Dragging out of a box or the
  dial, Escape during a stroke, and typing an accent with an input method.
- A killed browser kept the newest sample and star. A tab left open from the build before stars
  couldn't erase a star, and warned that it hadn't saved. Blocked storage was warned of.
- Chromium's own reader opened the PDF, and pressing "Save all the cards" twice gave one file.

### Bugs

1. **Double-clicking to open a lesson saves a dot, which can then be written in place of a letter.**
   - Input: a 1280 × 900 window, Edith's hand, the dial at 62, and the message "Café for two?".
     Double-click the middle of "Write 1 character", with 150 ms between the clicks. Write an é in
     the first box, press Done, and press "Write it again" a few times.
   - Right answer: the lesson opens with three empty boxes, and every card has the é that was
     written. SPEC.md says that the note has exactly the typed characters, and that a missing sample
     is requested. The second click of a double-click is already ignored if it lands on Clear.
   - What it did: the second click was saved as a sample of é, a single dot in the third box, where
     it looks like the mark for the pen's entry and exit. In 3 of 10 sittings the card read
     "Caf· for two?". With "banana" in an empty hand of my own, closing the lesson without writing
     anything left b no longer asked for.
   - Likewise: with the page scrolled to its foot, double-clicking any tile from e to v left a dot.
     From e to p it was added to a sample that was already written, even a starred one. Undo is gone
     once the lesson moves on, and then only clearing the whole sample removes the dot. A double tap
     on a tile did the same on a 390 × 844 touch screen.
2. **On a slow device, a stroke that quickly follows another loses its shape.** I saw this only with
   Chromium's processor slowed down, by `Emulation.setCPUThrottlingRate`.
   - Input: a rate of 6, "My own" hand with Edith's characters and about three samples of each
     (150 KB), and a message of 400 characters with p's in it. Open p, and write a stem in an empty
     box. 100 ms after lifting, draw its bowl in 250 ms: half an oval, 80 units wide, from the waist
     line to the baseline. Send its 30 moves on time, without waiting for Chromium's replies.
   - Right answer: the sample has the bowl that was drawn, as it does with the message "hello" at
     the same rate. The browser gave the page every one of the moves.
   - What it did: in 4 tries of 4, the first p's bowl was saved as a straight line of two spots, on
     top of the stem, so the p was a bare stick. The next p's bowl was 33 to 69 units wide. With 146
     characters the bowl was lost in 1 try of 3. At a rate of 4 it was at worst half its width, and
     at full speed it was whole.

### For the owner to decide

These are named gaps, or look deliberate. I tried each, and each could hurt a user.

- **A palm's mark becomes a letter.** README.md says that a palm that lifts before the stylus's
  first stroke leaves a mark. In an empty box that mark is a whole sample, so "ooo" was written as
  o, dot, o. Opening the lesson with the stylus doesn't prevent it.
- **Adding a backup can leave out just the starred sample.** With one g of your own and no star, add
  a backup that has three, with the third starred. The two passable ones are added, and the lovely
  one isn't. The notice says "Left out 1 sample", and not that it had the star.
- **Two tabs share one message and one guest list.** Emptying the list and typing a birthday note in
  a second tab replaced the first tab's thank-you and its list. Ctrl+Z in the first tab's message
  didn't bring it back.
- **The guest list isn't kept as safely as the hand.** A list entered 3 s before the browser was
  killed was gone, though a sample written after it was kept. A stored draft that's cut short opens
  as Edith's first message, with no warning.
- **"Write it again" can't be taken back,** so one stray press loses a card that you liked.
