// How tips are counted and saved, and that the roadie's promise outlasts a reload.
import json
import test_tabs { BrowserTab, css }
import ./player {
  aim, ask, balls, first_route, let_balls_stop, news, open_game, play_tip, putt, reload, saved_card,
  shown_aim, start_over, tees, totals,
}
import ./rules/progress { Progress }
import ./rules/stroke { Stroke }
import ./rules/tally { Tally }

with test_tabs

const no_tips = "0 strokes · par 6 · total wait 0"
const one_tip = "0 strokes · par 6 · total wait 0 · 1 tip"

// How many strokes the news says will do it.
fn promise(tab: BrowserTab) -> Int {
  words = "One Two Three Four Five Six Seven Eight Nine Ten Eleven Twelve Thirteen Fourteen Fifteen"
  at = words.split(' ').list().find_where(word => news(tab).starts_with("{word} more stroke"))
  1 + (at else panic("there's no tip"))
}

test "asking again is free, even after a reload, and Start over clears the tip" {
  tab = open_game()
  ask(tab)
  aim(tab, 10, 10)
  if each(true, false) { reload(tab) }
  expect totals(tab) == one_tip
  ask(tab)
  expect shown_aim(tab) == "45° left 70%" and totals(tab) == one_tip
  expect news(tab) == "Four more strokes will do it. This one brings in Ola."
  start_over(tab)
  expect totals(tab) == no_tips and tab.is_disabled("Start over")
  reload(tab)
  expect totals(tab) == no_tips
}

test "a tip counts though it isn't played, and only on its own set" {
  tab = open_game()
  ask(tab)
  putt(tab, -27, 45)
  ask(tab)
  expect totals(tab) == "1 stroke · par 6 · total wait 0 · 2 tips"
  expect totals(open_game("/?set=2")) == "0 strokes · par 7 · total wait 0"
}

test "Play again clears the tips" {
  tab = open_game()
  for _ in first_route { play_tip(tab) }
  tab.click("Play again")
  expect totals(tab) == no_tips and totals(open_game()) == no_tips
}

test "across reloads each promise is smaller, and everyone arrives within the first" {
  set_time_limit(120s)
  tab = open_game()
  putt(tab, -27, 45)
  ask(tab)
  first = promise(tab)
  for left in reverse 1..=first {
    ask(tab)
    expect promise(tab) == left
    tab.click("Putt")
    reload(tab)
  }

  expect balls(tab) == ["gone"; 5] and saved_card(tab).size == 1 + first
  expect tab.texts(css(".arrival"))[1] == "Stroke 1"
}

// A tip was shown on the tees, and the card has left the builder's route.
fn with_route(card: [Stroke], plan: [Stroke]) -> BrowserTab {
  var progress = Progress {}
  progress.cards[1] = card
  progress.tallies[1] = Tally { shown_after: Set.of([0]), route: card + plan }
  open_game(progress: json.encode(progress))
}

test "a saved plan is kept to if it works, and is never promised if it doesn't" {
  tap = Stroke { angle: 180, strength: 1 }
  tab = with_route(first_route[..3] + [tap], [tap, first_route[3]])
  ask(tab)
  expect promise(tab) == 2 and shown_aim(tab) == "straight down 1%"

  misled = with_route([tap], [tap])
  ask(misled)
  promised = promise(misled)
  expect promised > 1
  for _ in 0..promised { play_tip(misled) }
  expect balls(misled) == ["gone"; 5]
}
