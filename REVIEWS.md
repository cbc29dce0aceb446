# Reviews

## 2027-01-08, at da90a12 (the mulligan)

**No bug found.**

### What I tried

- In Chromium, in real time: the ticket's first six cases, double clicks and double taps, held Space and
  Enter, a pull let go over the buttons, odd addresses, and a mulligan and a tip after 1,000 strokes.
- Two tabs, also acting at once, and one brought back from the browser's cache. Storage that was really
  full, erased, cut short, or had lost its tips.
- A tip after a mulligan on 32 screen sizes, with touch and without. The longest tips fit the ticket's
  three phones, and nothing scrolls sideways at 320 wide.
- Every daily set of 2027, 372 random sets and the tour. All were built. In 66,000 rolls no ball got into
  anything solid. From 1,112 random lies the roadie found no plan for 9, and kept every other promise,
  also across a mulligan.

### For the owner to decide

I saw each of these. README.md names the first six, so they look deliberate.

1. **A stroke that brings someone in can't be taken back.** In set 1, putt 45° left at 70%. Ola arrives,
   and Mulligan stays dimmed though it's unused. The ticket says "the latest stroke", and SPEC.md says that
   an arrived ball stays arrived. Only How to play says why it's dimmed.
2. **A reload can give a second mulligan, or clear tips, if the save doesn't have them.** Putt, fill the
   storage, putt twice, take the mulligan and reload. The card has one stroke, and Mulligan works again. The
   page did warn that it couldn't save. With the saved tallies spoiled there's no warning, and a round that
   had had a tip and a mulligan went on to earn platinum.
3. **After an erasure, a new tab replaces the round that was kept.** Play the builder's first three strokes
   of set 1, erase the progress, and putt once in a new tab. In the first tab, four arrived balls are back
   on their greens, with no warning.
4. **Progress that's cut short loses every best from view.** With its last three characters gone, the game
   starts afresh and says nothing. The text is kept under `progress.unread`, which a player can't reach.
5. **A tab can be charged a mulligan and keep the stroke.** That happens if it missed the mulligan and the
   card is then lost, or if Mulligan and Putt are pressed in two tabs within a few milliseconds. After that
   race, one tab said "3 strokes · … · mulligan used", while the other tab and the save had it unused.
6. **A best that's edited to -5 strokes is shown.**
7. **A yes to Start over tears up whichever round is there by then.** Leave the question open in one tab.
   In another, start over and play two strokes. Say yes in the first, and those two are gone. The new round
   was showing behind the question.
8. **A tab that missed a fresh start can put the old round back,** if that round had no tip or mulligan and
   the new card is a start of the old one. Its putt is accepted. I saw this only by writing the save by hand.

## 2027-01-08, at c3d0064 (a second look)

**No bug found.**

### What I tried

I looked where the review above didn't, and didn't try its eight gaps again.

- **The site as it ships.** `stet release` passed. On its site, in Chromium, 1,260 random steps in two tabs
  agreed with a plain model of the cards, tips, mulligans and promises. They moved among three sets, with Back,
  Forward, reloads and watching the builder, and finished 55 rounds.
- **Saves that older builds really wrote,** from four earlier commits. Each opened with the same lies, card and
  best. A tab that's still on an old build can't save over a tip or a mulligan. The one from before the
  mulligan says that it couldn't save.
- **A browser that's less willing:** storage blocked, the network lost after loading, a worker that's missing
  or whose script is wrong, and a processor six times slower. Also Today's set in four time zones and
  languages, Share with a real clipboard, large text, and high contrast.
- **One thing landing on another:** a double click or tap on six buttons that give way to other controls, at
  seven sizes; Back while Start over is asking; a tip that comes behind a dialog; a slider dragged back to
  where it began; and the dial let go outside itself.
- **Long rounds.** From 3,040 lies on about 100 sets, after 20 to 80 random strokes, a search of my own got
  every ball to its cup. None of 48,603 rolls was cut off by the limit of eight seconds.

There was still no real phone, and no browser but Chromium.

### For the owner to decide

1. **The roadie can give up with one ball left and a short way home.** In set 20270121, putt these angles and
   strengths, where a minus is left: -81 70, 18 25, 27 70, -171 70, -63 53, -36 70, -162 70, 37 46, -67 60,
   109 98. Only Marge is out, in sand, and the roadie "can't see a way from here". Yet -170, -110 and -140, each
   at 100%, bring her in. Playing a stroke and asking again doesn't always help: in a generated round on set
   20270129, with one ball left, it found no plan eleven times running.
2. **It gives up most on set 9, where README.md names set 6.** In a fresh set 9, one putt of 100° right at 60%
   is enough. After one to ten random strokes, it found no plan for 32 lies of 1,000 on set 9, 21 on set 6, 3 on
   set 7 and none on the rest. That's 0.6 in a hundred for the tour, and every set is within the five that
   were asked for.
3. **With light high-contrast colors, the Sound button can hardly be seen** while the sound is on, since it's
   cream on white. The scorecard's Journey column loses its marks for strokes too.
4. **With larger text, a tip runs off a small phone.** In the ticket's case 7 at 360x640, with the browser's text
   at 20 pixels in place of 16, the greens and buttons are in sight, but only the tip's first line is.
5. **On a phone, a second tap can land on what has just appeared.** A double tap on Back to my round moves the
   Angle slider, so the aim is lost. At 390x844, Ask the roadie appears under Play again. A second tap within half
   a second was ignored, but one after 0.7 seconds counted a tip, which rules out platinum for the new round.
