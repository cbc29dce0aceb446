# Reviews

## 2027-01-08, at da90a12 (the mulligan)

**No bug found.**

### What I tried

- In Chromium, in real time: the ticket's first six cases, double clicks and double taps, held Space and
  Enter, a pull let go over the buttons, odd addresses, and a mulligan and a tip after 1,000 strokes.
- Two tabs, also acting at once, and one brought back from the browser's cache. Storage that was really
  full, erased, cut short, or had lost its tips.
- A tip after a mulligan on 32 screen sizes, with touch and without. The longest tips fit the ticket's
  three phones, and nothing scrolls sideways at 320 wide.
- Every daily set of 2027, 372 random sets and the tour. All were built. In 66,000 rolls no ball got into
  anything solid. From 1,112 random lies the roadie found no plan for 9, and kept every other promise,
  also across a mulligan.

### For the owner to decide

I saw each of these. README.md names the first six, so they look deliberate.

1. **A stroke that brings someone in can't be taken back.** In set 1, putt 45° left at 70%. Ola arrives,
   and Mulligan stays dimmed though it's unused. The ticket says "the latest stroke", and SPEC.md says that
   an arrived ball stays arrived. Only How to play says why it's dimmed.
2. **A reload can give a second mulligan, or clear tips, if the save doesn't have them.** Putt, fill the
   storage, putt twice, take the mulligan and reload. The card has one stroke, and Mulligan works again. The
   page did warn that it couldn't save. With the saved tallies spoiled there's no warning, and a round that
   had had a tip and a mulligan went on to earn platinum.
3. **After an erasure, a new tab replaces the round that was kept.** Play the builder's first three strokes
   of set 1, erase the progress, and putt once in a new tab. In the first tab, four arrived balls are back
   on their greens, with no warning.
4. **Progress that's cut short loses every best from view.** With its last three characters gone, the game
   starts afresh and says nothing. The text is kept under `progress.unread`, which a player can't reach.
5. **A tab can be charged a mulligan and keep the stroke.** That happens if it missed the mulligan and the
   card is then lost, or if Mulligan and Putt are pressed in two tabs within a few milliseconds. After that
   race, one tab said "3 strokes · … · mulligan used", while the other tab and the save had it unused.
6. **A best that's edited to -5 strokes is shown.**
7. **A yes to Start over tears up whichever round is there by then.** Leave the question open in one tab.
   In another, start over and play two strokes. Say yes in the first, and those two are gone. The new round
   was showing behind the question.
8. **A tab that missed a fresh start can put the old round back,** if that round had no tip or mulligan and
   the new card is a start of the old one. Its putt is accepted. I saw this only by writing the save by hand.
