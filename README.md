# One Putt, Five Greens

Miniature golf in which every stroke moves five balls. The five members of an old band, the
Mulligans, are on their way to a reunion, each on a green of their own. You pick one angle and one
strength, and they all get it. Walls, sand, slopes, water, ice and drums pull them out of step, so
park one while you steer another. Each who arrives takes the stage and adds a part to the tune, and
the scorecard shows who came on which stroke and how long they waited.

It's a page of HTML and SVG, written in Stet. Stet's pages are experimental, and this one has only
been tried in Chromium.

    stet run --watch       # serves it, and prints its address (needs Node 22.15 or later)
    stet prove             # proves the rules
    stet test --scripts    # runs the tests, some of them in Chromium
    stet release           # writes the site to site/dist

## How to play

- **Pull back on any green and let go.** For a finer aim, use the dial, the sliders or the arrow
  keys, and then Putt or Space. Escape calls off a pull.
- **The dotted lines** show the first six and a half squares of each roll. So a gentle stroke is
  usually shown to its end, and a hard one is partly a gamble.
- **Sets** has a tour of nine, a set for each day, and random ones. The address names the set, so a
  link gives a friend the same greens. An address with no set leads to the one that you played last.
- **Ask the roadie** for a tip from where the balls lie. The roadie looks for a plan of at most fifteen
  strokes, sets your aim to the first, and says how many it will take, who arrives and who stays parked.
  While you keep that aim, the dotted lines show each whole roll. Play it, and the next plan is shorter.
- **A tip counts** on the card when it's shown, and is no stroke. Asking again before the next stroke or
  mulligan is free. Tips belong to the round, so a reload keeps them, two tabs share them, and a fresh
  start clears them.
- **Mulligan** takes back your latest stroke, once a round, and returns the aim to it. It can't take back
  a stroke that brought someone in, since an arrived ball stays arrived. It goes on the card, costs no
  record, and takes back no tip. It belongs to the round as tips do. After a mulligan or a tip, Space putts.
- **Make par** with three tips at most for a gold record, or match the builder with none for platinum.
  Your best round has the better record, then fewer strokes, then less waiting, then fewer tips.
- **Watch the builder** is free. It plays its route from the tees, and then gives you your round back.

## The rules, and what's proved

The rules below are proved for all greens and strokes, of any call that returns. Their claims are in
site/src/rules, in the files that are named. Two gaps apply to all of them:

- **The proofs cover one open round, and one save at a time.** That the browser keeps a save, and that a
  reload or a second tab picks the round up from it, is only tested. [Limits](#limits) says where that fails.
- **How many tips a round has had is only tested.** The proofs say that a tip is noted and never taken back,
  and what a given number of tips earns. They don't say that each new tip adds one to that number, or that
  asking twice counts once.

### Strokes and the card

- **Every ball in play gets the identical stroke.** Each ball is always just where it would be if it
  had played the strokes on the card alone (round.stet).
- **A stroke counts once.** A putt does nothing while the balls are rolling, while the builder is being
  watched, or after everyone has arrived. At any other time, it adds its one stroke to the card
  (round.stet, session.stet).
- **An arrived ball stays arrived** for the rest of the round, on the same stroke, even through a mulligan.
  A round that's rebuilt from its card is the same round (round.stet, session.stet).
- **Greens are offered only after a replay has finished all five.** That's checked each time a set is
  built. It's proved that every offer has such a route, no longer than par, and that you play only on an
  offer's greens (offer.stet, session.stet).
- The builder's demonstration plays that route, in order, on those greens, and doesn't change your round
  (session.stet).
- A rolling ball's path is that of the stroke that was just counted. It starts at the ball, and ends in the
  same rest, drop or splash (session.stet, round.stet, rolling.stet).
- Each line of the card has its ball's stroke of arrival, and a wait that runs from then to the
  latest stroke. The total wait is their sum (scoring.stet).
- Par is the builder's strokes and half as many again, rounded down, but at least two more. Matching the
  builder with no tips earns platinum. Otherwise, making par with three tips at most earns gold
  (offer.stet, awards.stet).

### The roadie

- **The roadie's promise is true.** Every tip has a plan of at most fifteen strokes, from where the balls
  lie, whose last stroke brings in the last ball. That's checked on every call by replaying the plan, and
  it's proved that the check passes just such plans (tip.stet, session.stet).
- Until the next stroke or mulligan, asking again gives the same tip. Once you've played it, the next tip is
  the rest of its plan. The proof assumes that the builder's route has at most fifteen strokes, and the
  builder stops at nine. Getting a plan back after a mulligan is only tested (session.stet).
- **Asking never moves a ball or counts a stroke.** A tip that's shown has been noted, and no putt, mulligan
  or later tip takes it back. Nothing is noted if there's no plan, or if a putt, a mulligan or watching the
  builder has called off the search (session.stet).

### The mulligan

- **An open round has one mulligan at most.** You can take it just when it's unused, the balls are at rest,
  the builder isn't being watched, and there's a latest stroke that brought nobody in
  (round.stet, session.stet).
- It leaves the balls and the strokes on the card just as they were before that stroke. No other move in
  the round takes a stroke off the card (round.stet, session.stet).
- **Saving it keeps every tip** that this tab or the save knew of, every saved arrival and every best. It
  saves the shorter card, marks the mulligan as used, and touches no other set. It's refused just when you
  can't take one, the save has already had one, or this tab is behind, as below (progress.stet).

### Saving

These are all in progress.stet.

- A saved card is *lost* just when it's missing, or damage has cut it to a start of the open round. A lost
  card never stops a putt or a fresh start. Either one clears the mark of damage on that set, and no other.
- A tab is *behind* when the saved card isn't a start of its own. Unless the card is lost, it's also behind
  when it has missed a mulligan or a fresh start.
- **Saving a putt or a tip never loses a saved stroke, tip or mulligan.** It's refused just when the tab is
  behind. Otherwise it saves the whole card, and touches no other set.
- A finished round becomes the best unless there's one at least as good, and an unfinished one never does.
  A mulligan makes no difference to its score.
- **A new best never has a record that its tips rule out,** counting those in this tab and in the save.
  That the result on the page shows the same record is only tested.
- Starting over empties a saved card only if it's lost, or is the round in front of you with no mulligan
  or fresh start missed. It clears that set's tips and mulligan, and keeps every best.
- **A round that's been torn up never comes back over a save that has stayed sound.** Starting over marks the
  save as later than that round, so any tab that still has it is behind, and no putt, tip or mulligan takes
  the mark off. That the page gives each open round its own mark, and no later one, is only tested.
- Progress that's written as text reads back the same.

### The page

These are proved of all the page's handlers and tasks, in site/src/app.stet, game.stet and
current.stet. They assume that the page behaves as Stet's experimental model of one says, and that
current.stet gains no other code that changes its var.

- A round is replaced only by opening a set or following another tab, which both begin from a saved
  card, or by starting over.
- Starting over needs your yes, unless the round is finished.
- **A round is torn up only after a check that it stands as it did,** and after the saving code has agreed.
  That the check is against the round that you were asked about, that any putt, mulligan or fresh start since
  then fails it, and that a tip, play on another set or a lost save doesn't, is only tested.
- A tab follows a save only after checking that the set's card isn't lost. That it checks its own round
  against the latest save is only tested.
- Your strokes come only from the controls, a key or a pull.
- A mulligan comes only from the controls, and only after the saving code has agreed to it. That this code
  applies the rule above, and saves the mulligan, is only tested. It agrees even when storage is full.
- Only a putt, a tip, a mulligan, a fresh start and the sound button save anything.

## What's only tested

- **How a ball rolls.** The proofs use the same physics as the game, and don't say that it's right.
  Tests compare it with distances worked out by hand. On generated greens, they check that no ball's
  center gets into a wall or a drum or behind a bank, and that none rests in water or gets stranded.
  A bank is solid only from the front, so they also check that the builder puts walls at its back.
- **That the builder finds a set.** It gives up after 20 drafts, and the page then says so, which a
  test sees by allowing it none. The tests build 18 sets. In a run by hand, it built every set from 1 to
  2,000.
- **That the roadie finds a plan.** It's the builder's search, begun from where the balls lie. On the nine
  tour sets, after one to ten random strokes, a run by hand found no plan for 59 lies of 9,000, which is
  **0.7 in a hundred**. The worst was set 9, with 30 of 1,000. Set 6 had 26, set 7 had 3, and the rest had
  none. A test tries 90 lies. In Chromium on a four-core server, 270 more took **0.15 seconds** from the press
  to the tip at the median, and 0.27 at most. One after 1,000 strokes took 0.31. A phone will be slower. The
  builder's route, or a plan that's being followed, needs no search.
- **That it finds one for the last ball.** If that search fails with one ball left, a second tries everywhere
  that the ball can go. By hand, in played rounds on the tour and every daily set of 2027, it gave up on **none
  of 45,500** such lies. A test tries 1,200. In Chromium, 100 that the first search solved took **0.05 seconds**
  at the median. The second was needed for 1.6 lies in a hundred, and 48 of those took **0.6 seconds** at the
  median. The slowest of all took **1.8**. It runs in a worker, and no frame meanwhile took over 0.05 seconds.
- **That old links and saved rounds keep their meaning.** For those 18, which are the tour and some
  daily and random sets, builder/pinned.tests pins the greens, the route and six rolls from each open
  square. It pins 300 first drafts too, and a page test opens progress as the first release saved it.
- **What joins the page to the rules:** that one press makes one putt, with the stroke that was aimed;
  that each is saved as it's struck; that a round is saved and opened under its own set's number; that
  a tab follows another, and catches up when its save is refused; that the address names the set; and
  what's kept of damaged progress, and which cards it marks as cut short. So is the roadie's part: that a
  tip is the rest of the builder's route while the card keeps to that; that it sets the aim, and is saved
  before it's shown; that a fresh start, a change of set or another tab's stroke calls off a search; and
  that tabs share tips, and keep those that the save has lost. So is the mulligan's: that it sets the aim
  and the news, that it's still used after a reload, in another tab or once the save is lost, and that a
  tab which follows one keeps its tips. Two tabs that are used at once are compared with a plain model,
  also while their progress is being erased and spoiled.
- **What the page shows:** the drawing, the trails, the figures, a tip's words and who's parked,
  dragging, touch, keys, and the fit on the screen. At 844x390, 667x375 and 360x640, the greens are at
  least 100 pixels wide, and are in sight with the sliders, Putt, Mulligan, Ask the roadie, Sets and a tip.
  Nothing overlaps or scrolls sideways on nine small screens, down to 320 wide, and all of How to play is in
  sight at 1366x768. No real phone has been tried. The sound is run in a test, but nobody has listened to it.
- **That a double tap or click does nothing to a control that has just appeared.**
- **High contrast.** A script in site/test reads the pixels in Chromium's light and dark schemes. It checks
  the buttons, the Journey's marks, and which set or builder's stroke is the current one.

## Where the brief was silent

- A wait is counted in strokes.
- Water puts a ball back where it was struck. There's no penalty, since a stroke counts only once.
- A ball that's going too fast skips over the cup.
- Par is the builder's strokes and half as many again, rounded down, but at least two more.
- **There's no mulligan for a stroke that brought someone in,** and so none after the reunion. The ticket
  says "the latest stroke", but the brief says that an arrived ball stays arrived. The mulligan keeps for a
  later stroke.
- A mulligan's news shows after a reload and in another tab too, but only the tab that took it gets the aim.
  The roadie goes back to the plan from before the stroke, so as not to advise the same slip.
- A stroke is saved as it's struck, so a reload doesn't take it back. Start over begins a new round.
  Two tabs on the same set share one round. If one has missed the other's strokes, mulligan or fresh
  start, its own putt, tip, mulligan or fresh start doesn't count: it says so, and catches up.
- An impossible stroke in saved progress cuts its own card short there. A card or a best that can't be
  read costs no other. Text that isn't JSON at all is set aside under `progress.unread`, and counts
  as erased.
- If a set's saved card goes missing, or damage cuts it to a shorter start of the open round, the tab
  keeps its round. It saves nothing by itself, so a reload or a change of set leaves only what's saved.
  The next putt saves the whole card, and Start over and Play again work as ever.
- On a phone, the clubhouse shrinks to the room that's left, and the news of a stroke is under the
  controls, so that it can't move them. A toast or a notice appears over the title.
- A tip's aim and news appear only in the tab that asked. After a reload, or in another tab, the card
  counts it, and asking shows it again for nothing. Watching the builder only hides it for the while.
- A ball is parked if it rests at most one square from where it lay, in a straight line, however far it
  rolled in between.
- When a press makes way for other controls, or opens or closes a dialog, a second one in the same place does
  nothing for half a second. The same place is within 32 pixels for a finger, and 8 for a mouse.
- A tip that comes during a pull ends the pull, so that letting go can't play a stroke that wasn't aimed.
- A tip or a mulligan saves the whole card, as a putt does. A card that's lost or cut short keeps its tips and
  its mulligan. Of damaged tips, those that can be read are kept, and a best whose tips can't be read shows
  none. A mulligan whose number can't be read counts as used.
- A round still counts for a record if you've watched the builder first.
- A set is rebuilt from its number, and a saved round from its strokes. So a change to the builder or
  the physics changes what old links and saved rounds mean.

## Limits

- **A tab follows any saved card that isn't lost,** even if arrived balls then go back. So if another
  tab begins a new round on the set after an erasure, or plays on from what damage has left, that
  replaces the round that was kept. A card that's edited into other possible strokes, or fewer, can't be
  told from another tab's, and is followed too.
- **Tips or a mulligan that the save has lost, or had no room for, are known only to the tabs that were
  open.** Until one of those saves, a reload or a new tab goes on without them. It can then earn a record that
  the tips would rule out, or take another mulligan.
- **If a tab misses a mulligan and the saved card is then lost,** it keeps the stroke that was taken back.
- **If a tab misses a fresh start and the save is then erased or damaged,** it keeps the old round, as it would
  any whose save was lost. It can then save that over a new round whose card is a start of its own. Nor can a
  move that was both missed and erased stop a yes.
- **Fresh starts are put in order by the device's clock** once an erasure has taken the earlier mark. If the
  clock has been put back too, a tab that misses the next one isn't refused.
- **All progress is saved under one key,** and a browser has no lock on its storage. If two tabs save
  within a few milliseconds, even on different sets, one of the strokes may be taken back.
- **Bests are taken on trust.** One that's edited by hand to -5 strokes is shown, and can't be beaten.

## The code

In site/src, rules/ has the game as plain values and functions, and builder/ drafts greens and
searches for routes and plans. current.stet holds the session, game.stet and the files beside it hold the rest of
the page's state, and views/ draws it.

The page uses Stet's look, data table, dialogs, toasts, shortcuts and icons. It leaves out extra/undo,
since a mulligan is a single step that's replayed from the saved card, and so needs no history. It leaves
out extra/gestures too, which is for panning and zooming, where a pull needs only one pointer's start and
end.
