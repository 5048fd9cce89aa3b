# Reviews

## 2027-01-09, at 6ff74e0

I drove the built site in Chromium, with a mouse and an emulated finger and stylus, and no real
phone. Apart from what's below, these came out right:

- 180 random notes with 7,294 joins, in six hands with stars, from 0 to 100 on the dial. A checker
  of my own found the typed characters in order, stars and doubled letters as README.md says, no
  join or letter crossing a letter, and no ink off the card. Each hand's saved SVG was as shown.
- Odd and unseen characters, a message of 1 MB, a list of 20,000 lines, and awkward file names.
  100 cards of nearly 400 characters, in a full hand of my own, were saved in 10 s.
- Two tabs, one of them frozen or brought back by Back; full storage; a stored hand cut short,
  twice; and backups that were empty, cut short or already added.

### Bugs

1. **On a phone, dotting a letter in the third box can erase the sample in the first.**
   - Input: a 390 × 844 touch screen. Type "Öé", press "Write 2 characters", write an O up to the
     top guideline in all three boxes, and star the first. Then tap a dot over the third O, 66 px
     from that box's left edge and 7 px inside its top (x 150, y -245 in the box's units), with a
     fingertip of radius 12 px. `Input.dispatchTouchEvent` does it, with `radiusX` and `radiusY`.
   - Right answer: the third sample gains a dot, and the others don't change. The tap is inside the
     box, where a capital's accents go, and a mouse at that spot does draw the dot.
   - What it did: no dot was drawn, and the first sample and its star were erased, with no message.
     Undo brings them back until Next, Back or Done is pressed. After Next they were gone for good,
     and a reload showed "Ö: 2 samples".
   - Likewise: with a radius of 20 px, a tap at y -240 did the same, and one at x 250, y -240
     starred the first sample. A grave accent begun at y -245 wasn't drawn at all. A tap just inside
     the bottom of a box erased that box's own sample, also at 844 × 390 (y 125) and at 820 × 1180
     (y 133).
2. **A few unseen characters aren't left out when they follow a letter.** This is minor and rare.
   - Input: in Edith's hand, the message "a", U+034F, "b". U+FE00 or U+E0041 does the same.
   - Right answer: "ab" is written, as it is with U+00AD, U+200D or U+FE0F there. README.md says
     that characters that can't be seen are left out.
   - What it did: it wrote nothing, and asked for a sample of what looks like a plain "a".

### For the owner to decide

These are named gaps, or look deliberate. I tried each, and each could hurt a user.

- **A pasted spreadsheet can give a wrong card, with none held up.** The message is
  "Dear {name}, thanks for the {gift}.", and ⇥ is a tab.
  - Under `Name⇥Address⇥Gift⇥Sent`, the line `Ann⇥Flat 2 | High St⇥teapot⇥` gives "Dear Ann, thanks
    for the High St."
  - Under `Name⇥Gift⇥Note⇥Sent`, a Note of two lines pastes as `Ann⇥teapot⇥"blue` and
    `chipped"⇥yes`. That adds the card `Dear chipped", thanks for the yes.`
- **A palm can still press Clear after a stylus has written.** It leaves no mark in a box, but its
  tap on Clear erased the sample. README.md said that fingers are ignored, and now says this.
- **After a failed save, doing as the warning says can still lose a stroke.** With all three boxes
  written, add a stroke to one, back up, reload and add the backup. The mended sample is left out,
  with a notice, and the old one stays.
- **Adding a backup can stop your own samples and star from being used.** If your é is under its
  two-piece encoding, from an older build, adding a backup with a one-piece é makes the note use
  the backup's. Your tile still shows its star, and nothing warns of it.
- **At 0 on the dial, two different samples can give the same ink.** Stems that lean by 3 and by 10
  units made "ll" two identical lines. An i whose dot was 11 units over its stem lost its dot.
- **The second letter of a doubled pair isn't the starred one.** SPEC.md asks for that, but the
  ticket for stars names no exception.
