# One Putt, Five Greens

Miniature golf in which every stroke moves five balls. The five members of an old band, the
Mulligans, are on their way to a reunion, each on a green of their own. You pick one angle and one
strength, and they all get it. Walls, sand, slopes, water, ice and drums pull them out of step, so
park one while you steer another. Each who arrives takes the stage and adds a part to the tune, and
the scorecard shows who came on which stroke and how long they waited.

It's a page of HTML and SVG, written in Stet. Stet's pages are experimental, and this one has only
been tried in Chromium.

    stet run --watch    # serves it, and prints its address (needs Node 22.15 or later)
    stet prove          # proves the rules
    stet test           # runs the tests, some of them in Chromium
    stet release        # writes the site to site/dist

## How to play

- **Pull back on any green and let go.** For a finer aim, use the dial, the sliders or the arrow
  keys, and then Putt or Space. Escape calls off a pull.
- **The dotted lines** show the first six and a half squares of each roll. So a gentle stroke is
  usually shown to its end, and a hard one is partly a gamble.
- **Sets** has a tour of nine, a set for each day, and random ones. The address names the set, so a
  link gives a friend the same greens.
- **Make par** for a gold record, or match the builder for platinum. If you're stuck, **Watch the
  builder** plays its route, and then gives you your own round back.

## The rules, and what's proved

These are proved for all greens and strokes, of any call that returns. The claims are in
site/src/rules.

- **Every ball in play gets the identical stroke.** Each ball is always just where it would be if it
  had played the strokes on the card alone (round.stet).
- **A stroke counts once.** None is counted while the balls are rolling, while the builder is being
  watched, or after everyone has arrived (round.stet, session.stet).
- **An arrived ball stays arrived** for the rest of the round, on the same stroke (round.stet).
- **Greens are offered only after a replay has finished all five.** The replay is done each time a
  set is built. What's proved is that every offer has such a route, no longer than par, and that the
  player's round is always on an offer's greens (offer.stet, session.stet).
- Each line of the card has its ball's stroke of arrival, and a wait that runs from then to the
  latest stroke (scoring.stet).
- Watching the builder doesn't change your round (session.stet).
- Recording a round never drops a best score or replaces it by one with more strokes, and an
  unfinished round is never a best (progress.stet).

## What's only tested

- **How a ball rolls.** The proofs use the same physics as the game, and don't say that it's right.
  Tests compare it with distances worked out by hand. On generated greens, they check that no ball
  enters a wall, rests in water or gets stranded, and that the path that's drawn ends as the roll does.
- **That the builder finds a set.** It gives up after 20 drafts, and the page then says so. The tests
  build the tour and two other sets. In a run by hand, it built every set from 1 to 2,000.
- **The page:** the drawing, the totals, the awards, dragging, touch, keys, saving, two tabs at once,
  and the fit on four sizes of screen. The sound is run in a test, but nobody has listened to it.

## Where the brief was silent

- A wait is counted in strokes. Of two rounds with as many strokes, the one with less waiting is best.
- Water puts a ball back where it was struck. There's no penalty, since a stroke counts only once.
- A ball that's going too fast skips over the cup.
- Par is the builder's strokes and half as many again, rounded down, but at least two more.
- A stroke is saved as it's struck, so a reload doesn't take it back. Start over begins a new round.
  Two tabs on the same set share one round.
- A round still counts for a record if you've watched the builder first.
- A set is rebuilt from its number, and a saved round from its strokes. So a change to the builder or
  the physics changes what old links and saved rounds mean.

## The code

In site/src, rules/ has the game as plain values and functions, and builder/ drafts greens and
searches for routes. game.stet and the files beside it hold the page's state, and views/ draws it.

The page uses Stet's look, data table, dialogs, toasts, shortcuts and icons. It leaves out extra/undo,
since taking a stroke back would let an arrived ball leave, and extra/gestures, which is for panning
and zooming, where a pull needs only one pointer's start and end.
