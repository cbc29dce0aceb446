// Asking the roadie, and what the page then shows.
import test_tabs { css }
import ./builder/builder
import ./player {
  after_playing, aim, ask, balls, choose, let_balls_stop, news, off_the_route, open_game, play_tip,
  promise, putt, shown_aim, tees, totals,
}
import ./rules/stroke { Angle, Strength }
import ./rules/tour { SetNumber }
import ./stored_progress { progress_with }

with test_tabs

const pacing = "The roadie is pacing it out…"
const first_tip = "Four more strokes will do it. This one brings in Ola."

test "a tip sets the aim and gives the news, and moves no ball" {
  tab = open_game()
  ask(tab)
  expect shown_aim(tab) == "45° left 70%" and news(tab) == first_tip
  expect balls(tab) == tees and totals(tab) == "0 strokes · par 6 · total wait 0 · 1 tip"
}

test "the dotted lines show each whole roll, just while the aim is the tip's" {
  tab = open_game()
  ring = css(".member-rory .will-rest")
  aim(tab, -45, 70)
  short = tab.attribute(css(".member-rory .guide"), "d") else ""
  expect tab.count(ring) == 0
  ask(tab)
  whole = tab.attribute(css(".member-rory .guide"), "d") else ""
  expect whole.size > short.size and tab.count(ring) == 1
  aim(tab, -45, 71)
  expect tab.count(ring) == 0 and news(tab) == first_tip
  aim(tab, -45, 70)
  promised = "{tab.attribute(ring, "cx") else ""} {tab.attribute(ring, "cy") else ""}"
  putt(tab, -45, 70)
  expect balls(tab)[4] == promised
  expect news(tab) == "Stroke 1. Ola reached the clubhouse! Four are still on the road."
}

test "a tip gives way to the builder, and is there again afterward" {
  tab = open_game()
  ask(tab)
  choose(tab, "Watch the builder")
  expect news(tab) == "Here's how the builder did it. Your own round will keep."
  expect tab.count(css(".member-rory .will-rest")) == 0 and not totals(tab).contains("tip")
  choose(tab, "Back to my round")
  expect news(tab) == first_tip and tab.count(css(".member-rory .will-rest")) == 1
}

test "on the builder's route, each tip is its next stroke" {
  tab = open_game()
  play_tip(tab)
  for expected in [
    "Three more strokes will do it. This one brings in Rory.",
    "Two more strokes will do it. This one brings in Marge and Juno.",
    "One more stroke will do it. This one brings in Dex.",
  ] {
    ask(tab)
    expect news(tab) == expected
    tab.click("Putt")
    let_balls_stop()
  }

  expect totals(tab) == "4 strokes · par 6 · total wait 7 · 4 tips"
}

test "a tip says who stays parked" {
  third = open_game("/?set=3")
  putt(third, 54, 70)
  ask(third)
  expect shown_aim(third) == "36° left 53%"
  expect news(third)
    == "Four more strokes will do it. This one brings in Ola and Juno. Marge stays parked."
  fourth = open_game("/?set=4")
  ask(fourth)
  expect shown_aim(fourth) == "90° right 70%"
  expect news(fourth) == "Eight more strokes will do it. Ola stays parked."
}

test "the roadie can't be asked while the balls are rolling" {
  tab = open_game()
  tab.click("Putt")
  expect tab.is_disabled("Ask the roadie")
  tab.press_in("Ask the roadie", "enter")
  let_balls_stop()
  expect news(tab).starts_with("Stroke 1.") and not tab.is_disabled("Ask the roadie")
}

test "the page can be used during a search, and a putt calls it off" {
  tab = after_playing(off_the_route)
  tab.click("Ask the roadie")
  aim(tab, 180, 1)
  expect news(tab) == pacing
  tab.click("Putt")
  let_balls_stop()
  expect news(tab) == "Stroke 2. Four are still on the road."
  expect shown_aim(tab) == "straight down 1%" and totals(tab) == "2 strokes · par 6 · total wait 1"
}

type Interruption = fresh_start | watching | change_of_set | other_tab

test "starting over, watching the builder, a change of set or another tab's putt ends a search" {
  (tab, other) = (after_playing(off_the_route), open_game())
  aim(other, 180, 1)
  tab.click("Ask the roadie")
  expect news(tab) == pacing
  match each(Interruption.all) {
    :fresh_start => for button in ["Start over", "Tear up the card"] { choose(tab, button) }
    :watching => for button in ["Watch the builder", "Back to my round"] { choose(tab, button) }
    :change_of_set => {
      for button in ["Sets", "Set 2: Garage Days"] { choose(tab, button) }
      tab.back()
    }
    :other_tab => other.click("Putt")
  }

  let_balls_stop()
  expect news(tab).starts_with("Stroke") or news(tab).starts_with("Pull back")
  expect ["27° left 45%", "straight up 25%"].has(shown_aim(tab))
  expect not totals(tab).contains("tip") and not totals(other).contains("tip")
}

data GivesUp {}

GivesUp is Patience {
  fn drafts(self, _number: SetNumber) -> Int { builder.most_drafts }
  fn longest_plan(self) -> Int { 1 }
}

test "with no plan the roadie says so, and the aim and the card stay" with Patience = GivesUp {} {
  tab = after_playing(off_the_route)
  putt(tab, 180, 1)
  ask(tab)
  expect news(tab) == "The roadie can't see a way from here. Play a stroke and ask again."
  expect shown_aim(tab) == "straight down 1%" and totals(tab) == "2 strokes · par 6 · total wait 1"
  putt(tab, 180, 1)
  expect news(tab) == "Stroke 3. Four are still on the road."
}

const ola_is_out: List<(Angle, Strength)> = [
  (136, 60), (-141, 95), (73, 47), (22, 58), (67, 73), (113, 78), (60, 98), (-73, 93), (-74, 33),
]

const marge_is_out: List<(Angle, Strength)> = [
  (-81, 70), (18, 25), (27, 70), (-171, 70), (-63, 53), (-36, 70), (-162, 70), (37, 46), (-67, 60),
  (109, 98),
]

test "there's a tip for a last ball that's awkwardly placed, and its promise is kept" {
  set_time_limit(120s)
  (set, strokes, with_tip): (SetNumber, List<(Angle, Strength)>, Text) = each(
    (6, ola_is_out, "9 strokes · par 12 · total wait 14 · 1 tip"),
    (20270121, marge_is_out, "10 strokes · par 12 · total wait 20 · 1 tip"),
  )
  card = strokes.map(((angle, strength)) => Stroke { angle, strength })
  tab = open_game("/?set={set}", progress: progress_with(card, set: set))
  expect balls(tab).count(ball => ball != "gone") == 1
  ask(tab)
  expect totals(tab) == with_tip
  for _ in 0..promise(tab) { play_tip(tab) }
  expect balls(tab) == ["gone"; 5]
}

test "where the real search finds no plan, no tip is counted, and a mulligan leads back to one" {
  set_time_limit(120s)
  tab = open_game("/?set=9")
  putt(tab, 100, 60)
  ask(tab)
  expect news(tab) == "The roadie can't see a way from here. Play a stroke and ask again."
  expect shown_aim(tab) == "100° right 60%" and totals(tab) == "1 stroke · par 12 · total wait 0"
  tab.click("Mulligan")
  ask(tab)
  expect news(tab) == "Eight more strokes will do it. Ola stays parked."
  expect shown_aim(tab) == "126° left 70%"
  expect totals(tab) == "0 strokes · par 12 · total wait 0 · 1 tip · mulligan used"
}
