import test_tabs { BrowserTab, css }
import ../player {
  ask, balls, blank_card, choose, finish_first_set, first_route, let_balls_stop, news, open_game,
  play, play_tip, putt, shown_aim, tees, totals,
}

with test_tabs

test "a finished round gets its verdict, takes no more strokes, and can be played again" {
  tab = open_game()
  finish_first_set(tab)
  tab.press("space")
  let_balls_stop()
  expect tab.is_visible("Platinum record!")
  expect tab.texts(css(".verdict")) == ["Together in 4 strokes, 2 under par. The builder took 4."]
  choose(tab, "Play again")
  expect balls(tab) == tees and totals(tab) == blank_card
}

test "a finished green shows a trail for each stroke that its ball took" {
  tab = open_game()
  finish_first_set(tab)
  expect tab.count(css(".member-ola .trail")) == 1 and tab.count(css(".member-dex .trail")) == 4
  expect tab.attribute(css(".member-ola .trail"), "d")?.starts_with("M250 550L244 544L") == true
}

test "a slower round is told of the best one" {
  tab = open_game()
  finish_first_set(tab)
  choose(tab, "Play again")
  for angle in [180, 0] { putt(tab, angle, 9) }
  finish_first_set(tab)
  expect tab.is_visible("Gold record!")
  expect tab.texts(css(".verdict"))
    == ["Together in 6 strokes, right on par. The builder took 4. Your best is 4."]
}

test "Share copies the card, with a link to the set" {
  tab = open_game()
  finish_first_set(tab)
  tab.click("Share")
  lines = (tab.copied() else "").lines()
  expect lines[1..8] == [
    "Set 1: Sound Check", "4 strokes, par 6",
    "🟩🟩🎤☕ Marge", "🟩🟩🟩🥁 Dex", "🎸☕☕☕ Ola", "🟩🟩🎹☕ Juno", "🟩🎸☕☕ Rory",
  ]
  expect lines[8].starts_with("http") and lines[8].ends_with("/?set=1")
}

fn finish_with_tips(tab: BrowserTab, tips: Int) {
  for i, stroke in first_route {
    if i < tips { ask(tab) }
    putt(tab, stroke.angle, stroke.strength)
  }
}

test "tips can cost a record, which the result says, and they're in the shared text" {
  set_time_limit(120s)
  (tips, record, cost, shared) = each(
    (4, "Vinyl record!", " Your 4 tips cost you a platinum record.", "4 strokes, par 6, 4 tips"),
    (3, "Gold record!", " Your 3 tips cost you a platinum record.", "4 strokes, par 6, 3 tips"),
    (1, "Gold record!", " Your 1 tip cost you a platinum record.", "4 strokes, par 6, 1 tip"),
  )
  tab = open_game()
  finish_with_tips(tab, tips)
  expect tab.is_visible(record)
  expect tab.texts(css(".verdict"))
    == ["Together in 4 strokes, 2 under par. The builder took 4.{cost}"]
  tab.click("Share")
  expect (tab.copied() else "").lines()[2] == shared
}

fn listed_best(tab: BrowserTab) -> Text {
  choose(tab, "Sets")
  best = tab.texts(css(".best")).join("")
  choose(tab, "Close")
  best
}

test "the set list has the round with the best record, and its tips" {
  set_time_limit(120s)
  tab = open_game()
  play(tab, first_route[..3])
  putt(tab, 180, 1)
  putt(tab, -126, 53)
  expect tab.is_visible("Gold record!") and listed_best(tab) == "5 strokes, wait 11"
  for (tips, record, best) in [
    (4, "Vinyl record!", "5 strokes, wait 11"),
    (1, "Gold record!", "4 strokes, wait 7, 1 tip"),
    (0, "Platinum record!", "4 strokes, wait 7"),
  ] {
    choose(tab, "Play again")
    finish_with_tips(tab, tips)
    expect tab.is_visible(record) and listed_best(tab) == best
  }
}

test "a fourth tip costs a round under par its gold record" {
  tab = open_game()
  for _ in 0..3 { play_tip(tab) }
  putt(tab, 180, 1)
  ask(tab)
  expect news(tab) == "One more stroke will do it. This one brings in Dex."
  expect shown_aim(tab) == "126° left 53%"
  tab.click("Putt")
  let_balls_stop()
  expect totals(tab) == "5 strokes · par 6 · total wait 11 · 4 tips"
  expect tab.is_visible("Vinyl record!")
  expect tab.texts(css(".verdict")) == [
    "Together in 5 strokes, 1 under par. The builder took 4. Your 4 tips cost you a gold record.",
  ]
}

test "a round over par earns vinyl, and Share says that its card is copied" {
  tab = open_game()
  strokes = [(-45, 70), (-63, 70), (36, 38), (180, 1), (0, 1), (180, 1), (-126, 53)]
  for (angle, strength) in strokes { putt(tab, angle, strength) }
  expect totals(tab) == "7 strokes · par 6 · total wait 19" and tab.is_visible("Vinyl record!")
  expect tab.texts(css(".verdict")) == ["Together in 7 strokes, 1 over par. The builder took 4."]
  tab.click("Share")
  expect tab.is_visible("Your card and a link are copied, ready to paste.")
  lines = (tab.copied() else "").lines()
  expect lines.has("7 strokes, par 6") and lines.has("🎸☕☕☕☕☕☕ Ola")
}
