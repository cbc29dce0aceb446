# One Putt, Five Greens

This is miniature golf in which every stroke moves five balls. The five members of an old band, the
Mulligans, are on their way to a reunion, each on a green of their own. You pick one angle and one
strength, and they all get it. Walls, sand, slopes, water, ice and drums pull them out of step, so you
park one while you steer another. The aim is to bring all five to the clubhouse in as few strokes as you
can. Each who arrives takes the stage and adds a part to the tune.

## Run it, and play a round

The game is a page of HTML and SVG, written in Stet. It needs Node 22.15 or later to serve it.

    stet run --watch       # serves the page, and prints its address
    stet prove             # proves the rules
    stet test --scripts    # runs the tests, some of which need Chromium
    stet release           # writes the site to site/dist

Open that address, and a first visit starts on set 1. Pull back on any green and let go to putt. For a
finer aim, use the dial, the sliders or the arrow keys, and then press Putt or Space. Try these four putts,
and let the balls stop after each.

| Stroke | Angle | Strength | Who arrives | Strokes that they then wait |
|-|-|-|-|-|
| 1 | 45° left | 70% | Ola | 3 |
| 2 | 63° left | 70% | Rory | 2 |
| 3 | 36° right | 38% | Marge and Juno | 1 each |
| 4 | 126° left | 53% | Dex | 0 |

The card then says "4 strokes · par 6 · total wait 7". You've matched the *builder*, which made these
greens and played them through before you, and that earns a platinum record.

If you're stuck, **Ask the roadie** gives you a tip, **Mulligan** takes back a stroke, and **Watch the
builder** shows you its route. **Sets** has more greens. Your round is saved in the browser as you play.

## What's proved, and what's only tested

It's proved, for all greens and strokes, that every ball in play gets the same stroke, that the stroke
counts once, and that an arrived ball stays arrived. Greens are offered, and a tip is given, only after a
replay has brought in all five balls. The card's arithmetic, the single mulligan and the rules for changing
a save are proved too.

How a ball rolls is only tested, since the proofs use the game's own physics. It's also only tested that the
builder finds a set, that the roadie finds a plan, and that the page draws what the rules say.

The proofs have three bounds:

- They speak of calls that return.
- They cover one open round, and one save, at a time. That the browser keeps a save, and that a reload or a
  second tab picks the round up from it, is only tested. [Limits](#limits) says where that fails.
- Those marked *(page)* cover all of the page's handlers and tasks. They assume that a page behaves as Stet's
  experimental model says, and that current.stet gains no other code that changes its var.

## The rules

### Strokes and the card

Proved, in round.stet, session.stet, rolling.stet and scoring.stet:

- Each ball is always just where it would be if it had played the strokes on the card alone.
- A putt does nothing while the balls are rolling, while the builder is being watched, or after everyone has
  arrived. At any other time, it adds its one stroke to the card.
- An arrived ball stays arrived for the rest of the round, on the same stroke.
- A rolling ball's path is that of the stroke that was just counted. It starts at the ball, and ends in the
  same rest, drop or splash.
- Each line of the card has its ball's stroke of arrival, and a wait, which is the number of strokes since
  then. The total wait is their sum.
- Your strokes come only from the controls, a key or a pull *(page)*.

Only tested:

- One press makes one putt, with the stroke that was aimed. Escape calls off a pull.
- Water puts a ball back where it was struck. There's no penalty, since a stroke counts only once.
- A ball that's going too fast skips over the cup.
- The dotted lines show the first six and a half squares of each roll. So a gentle stroke is usually shown
  to its end, and a hard one is partly a gamble.

### Sets and the builder

Proved, in offer.stet and session.stet:

- You play only on an offer's greens, and every offer has a route that finishes all five and is no longer
  than par. That's checked by a replay each time a set is built.
- Watch the builder plays that route from the tees, in order, on those greens, and doesn't change your round.

Only tested:

- There's a tour of nine sets, a set for each day, and random ones. After the tour, Next set opens a random one.
- The address names the set, so a link gives a friend the same greens. An address with no set leads to the
  one that you played last.
- The builder gives up after 20 drafts, and the page then says so. A test sees that by allowing it none.

### Par, records and bests

Proved, in offer.stet, awards.stet and progress.stet:

- Par is the builder's strokes and half as many again, rounded down, but at least two more.
- Matching the builder with no tips earns platinum. Otherwise, making par with three tips at most earns gold,
  and any other finish earns vinyl. A mulligan, or watching the builder, makes no difference.
- A finished round becomes the best unless there's one at least as good, and an unfinished one never does.
  The better round has the better record, then fewer strokes, then less waiting, then fewer tips.
- A new best never has a record that its tips rule out, counting those in this tab and in the save.

That the result on the page shows the same record is only tested.

### Tips

Proved, in tip.stet and session.stet:

- Every tip has a plan of at most fifteen strokes, from where the balls lie, whose last stroke brings in the
  last ball. That's checked on every call by replaying the plan, and the check passes just such plans.
- Until the next stroke or mulligan, asking again gives the same tip. Once you've played it, the next tip is
  the rest of its plan. The proof assumes that the builder's route has at most fifteen strokes, and the
  builder stops at nine.
- Asking never moves a ball or counts a stroke.
- A tip that's shown has been noted, and no putt, mulligan or later tip takes it back. Nothing is noted if
  there's no plan, or if a putt, a mulligan or watching the builder has called off the search.

Only tested:

- Each new tip adds one to the count on the card, and asking again before the next stroke or mulligan is
  free. The proofs don't say how many tips a round has had.
- A tip sets your aim to its first stroke, and Space then putts. While you keep that aim, the dotted lines
  show each whole roll.
- A tip says how many strokes it will take, who arrives and who stays parked. A ball is parked if it rests at
  most one square from where it lay, in a straight line, however far it rolled in between.
- While the card keeps to the builder's route, the plan is the rest of that route.
- A fresh start, a change of set or another tab's stroke calls off a search too.
- A tip that comes during a pull ends the pull, so that letting go can't play a stroke that wasn't aimed.
- A tip's aim and news appear only in the tab that asked. After a reload, or in another tab, asking shows it
  again for nothing. Watching the builder only hides it for the while.

### The mulligan

Proved, in round.stet and session.stet:

- An open round has one mulligan at most. You can take it just when it's unused, the balls are at rest, the
  builder isn't being watched, and there's a latest stroke that brought nobody in. So after an arrival it
  keeps for a later stroke, and there's none after the reunion.
- It leaves the balls and the strokes on the card just as they were before that stroke. No other move in the
  round takes a stroke off the card.
- It comes only from the controls, and only after the saving code has agreed to it *(page)*.

Only tested:

- It returns the aim to the stroke that it took back, and Space then putts.
- The card and the news show it, after a reload and in another tab too. Only the tab that took it gets the aim.
- The roadie goes back to the plan from before the stroke, so as not to advise the same slip.
- The saving code applies the rule under [Saving](#saving-and-several-tabs), and saves the mulligan.
  It agrees even when storage is full.

### Saving, and several tabs

A round is saved as its card and its *tally*. The tally holds its tips, the roadie's route, its mulligan and
the mark of the fresh start that began it. Two tabs on the same set share one round, and two words say how a
tab stands against the save:

- The saved card is *lost* when it's missing, or damage has cut it to a start of the tab's own.
- The tab is *behind* when the saved card isn't a start of its own. Unless the card is lost, it's also behind
  when it has missed a mulligan or a fresh start.

Proved, in standing.stet, progress.stet, salvage.stet and session.stet:

- Saving a putt or a tip is refused just when the tab is behind, so a lost card never stops one. Otherwise it
  saves the whole card, and never loses a saved stroke, tip or mulligan.
- Saving a mulligan is refused just when the tab is behind, you can't take one, or the save has already had
  one. Otherwise it saves the shorter card, and marks the mulligan as used. It keeps every tip that this tab
  or the save knew of, every saved arrival and every best.
- Saving a putt, a tip, a mulligan or a fresh start clears that set's mark of damage, and touches no other set.
- A round that's rebuilt from its card is the same round. Progress that's written as text reads back the same.
- Only those four and the sound button save anything *(page)*.
- A round is replaced only by starting over, or by opening a set or following another tab, which both begin
  from a saved card *(page)*.
- A tab follows a save only after checking that the set's card isn't lost *(page)*.

Only tested:

- A stroke is saved as it's struck, and a tip before it's shown, so a reload takes back neither. A round is
  saved and opened under its own set's number.
- A tab checks its own round against the latest save, and follows another tab's play. If it's behind, its own
  putt, tip, mulligan or fresh start doesn't count. It says so, and catches up.
- Tips and the mulligan belong to the round, so a reload keeps them and two tabs share them. An open tab keeps
  those that the save has lost, even when it follows another tab's stroke or mulligan.
- A tab whose card is lost keeps its round. It saves nothing by itself, so until its next move, a reload or a
  change of set leaves only what's saved.

What's kept of damaged progress is only tested too:

- An impossible stroke cuts its own card short there, and marks it as damaged. A card or a best that can't be
  read costs no other.
- A card that's lost or cut short keeps its tips and its mulligan.
- Of damaged tips, those that can be read are kept. A best whose tips can't be read shows none, and a mulligan
  whose number can't be read counts as used.
- Text that isn't JSON at all is set aside under `progress.unread`, and counts as erased.

### Starting over

Start over and Play again both make a *fresh start*, which tears up the round and begins a new one.

Proved, in progress.stet and app.stet:

- It needs your yes, unless the round is finished *(page)*.
- It comes only after a check that the round is unchanged, and after the saving code has agreed *(page)*.
- That code agrees just when the saved card is lost, or is the round in front of you with no mulligan or fresh
  start missed. It empties that set's card, clears its tips and mulligan, and keeps every best.
- A round that's been torn up never comes back over a save that has stayed sound. The save is marked as later
  than that round, so any tab that still has it is behind, and no putt, tip or mulligan takes the mark off.

Only tested:

- The check is against the round that you were asked about. Any putt, mulligan or fresh start since then
  fails it, and a tip, play on another set or a lost save doesn't.
- The page gives each open round its own mark, and no later one.

### The screen

All of this is only tested.

- When a press makes way for other controls, or opens or closes a dialog, a second one in the same place does
  nothing for half a second. The same place is within 32 pixels for a finger, and 8 for a mouse.
- On a phone, the clubhouse shrinks to the room that's left. The news of a stroke is under the controls, so
  that it can't move them, and a toast or a notice appears over the title.
- At 844x390, 667x375 and 360x640, the greens are at least 100 pixels wide. They're in sight along with the
  sliders, Putt, Mulligan, Ask the roadie, Sets and a tip.
- Nothing overlaps or scrolls sideways on nine small screens, down to 320 wide. All of How to play is in sight
  at 1366x768.
- In light and dark high contrast, you can see the buttons, the Journey's marks, and which set or builder's
  stroke is the current one.

## Limits

- **Only Chromium has been tried,** and no real phone. Stet's pages are experimental. The sound is run in a
  test, but nobody has listened to it.
- **A change to the builder or the physics changes what old links and saved rounds mean,** since a set is
  rebuilt from its number, and a saved round from its strokes.
- **A tab follows any saved card that isn't lost,** even if arrived balls then go back. So if another
  tab begins a new round on the set after an erasure, or plays on from what damage has left, that
  replaces the round that was kept. A card that's edited into other possible strokes, or fewer, can't be
  told from another tab's, and is followed too.
- **Tips or a mulligan that the save has lost, or had no room for, are known only to the tabs that were
  open.** Until one of those saves, a reload or a new tab goes on without them. It can then earn a record that
  the tips would rule out, or take another mulligan.
- **If a tab misses a mulligan and the saved card is then lost,** it keeps the stroke that was taken back.
- **If a tab misses a fresh start and the save is then erased or damaged,** it keeps the old round, as it would
  any whose save was lost. It can then save that over a new round whose card is a start of its own. Nor can a
  move that was both missed and erased stop a yes to Start over.
- **Fresh starts are put in order by the device's clock** once an erasure has taken the earlier mark. If the
  clock has been put back too, a tab that misses the next one isn't refused.
- **All progress is saved under one key,** and a browser has no lock on its storage. If two tabs save
  within a few milliseconds, even on different sets, one of the strokes may be taken back.
- **Bests are taken on trust.** One that's edited by hand to -5 strokes is shown, and can't be beaten.

## Tests and measured rates

**Rolling** is compared with distances worked out by hand. On generated greens, no ball's center may get into a
wall or a drum or behind a bank, and no ball may rest in water or get stranded. A bank is solid only from the
front, so a test also checks that the builder puts walls at its back.

**The builder** built every set from 1 to 2,000 in a run by hand. The tests build the tour and some daily and
random sets. For 18 of them, builder/pinned.tests pins the greens, the route and six rolls from each open
square, and it pins 300 first drafts too. A page test opens progress as the first release saved it.

**The page** is played in tests by keys, dragging and touch, and they read back its drawing, trails, figures
and words. Two tabs that are used at once are compared with a plain model, also while their progress is being
erased and spoiled. A script in site/test reads the pixels in high contrast.

**The roadie** runs the builder's search from where the balls lie, unless it already has a route to follow.
If that fails with one ball left, a second search tries everywhere that the ball can go. These rates were
measured by hand:

| Lies | Tried | With no plan | Tried by the tests |
|-|-|-|-|
| On the tour, after one to ten random strokes | 9,000 | 59, or 0.7 in a hundred | 90 |
| With one ball left, in played rounds on the tour and every daily set of 2027 | 45,500 | none | 1,200 |

Of those 59, set 9 had 30 in its 1,000 lies, set 6 had 26, and set 7 had 3. With one ball left, the second
search was needed for 1.6 lies in a hundred.

These times run from the press to the tip, in Chromium on a four-core server. A phone will be slower.

| Lies | Tried | Median | Slowest |
|-|-|-|-|
| On the tour, after one to ten random strokes | 270 | 0.15 s | 0.27 s |
| After 1,000 strokes | 1 | | 0.31 s |
| With one ball left, solved by the first search | 100 | 0.05 s | |
| With one ball left, needing the second | 48 | 0.6 s | 1.8 s |

The searches run in a worker, and no frame took over 0.05 seconds during those for the last ball.

## The code

It's all in site/src.

| Where | What |
|-|-|
| rules/ | The game as plain values and functions, with their claims. Start with round.stet and session.stet. |
| rules/progress.stet | What's saved, and the three ways to change it. tally.stet, standing.stet, score.stet and salvage.stet have the tally, "lost" and "behind", the ranking of bests, and the reading of damaged text. |
| builder/ | Drafts greens, and searches for routes and plans. |
| app.stet | The page, and the claims about all of its handlers. |
| current.stet, saved.stet | The open session, and the browser's storage. |
| game.stet | A putt, the mulligan and a fresh start, each checked against the save. |
| sets.stet, roadie.stet, other_tabs.stet | Opening a set, asking for a tip, and following another tab. patience.stet lets a test make a search give up. |
| aiming.stet, keys.stet, pulling.stet, second_press.stet | The aim, and the player's input. |
| animation.stet, speaker.stet, views/ | What's seen and heard. |

A test file is named for its module or its subject. The page tests share player.tests, for what a player does
and sees, and stored_progress.tests, for building and damaging a save.

The page uses Stet's look, data table, dialogs, toasts, shortcuts and icons. It leaves out extra/undo,
since a mulligan is a single step that's replayed from the saved card, and so needs no history. It leaves
out extra/gestures too, which is for panning and zooming, where a pull needs only one pointer's start and
end.
