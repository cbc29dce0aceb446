// Taking a stroke back, and what the page then shows and saves.
import json
import test_tabs { BrowserTab, css, wait }
import ./player {
  aim, ask, balls, first_route, let_balls_stop, news, open_game, play_tip, progress_with, putt,
  refusal, reload, saved_card, shown_aim, start_over, tees, totals,
}
import ./rules/progress { Progress }
import ./rules/stroke { Stroke }
import ./rules/tally { Tally }

with test_tabs

const taken_on_tees = "0 strokes · par 6 · total wait 0 · mulligan used"
const two_strokes = "2 strokes · par 6 · total wait 0 · mulligan used"

// Neither of these brings anyone in.
const slips: List<Stroke> = [Stroke { angle: 0, strength: 25 }, Stroke { angle: 90, strength: 40 }]

test "a mulligan waits for the balls to stop, puts them and the aim back, and Start over clears it" {
  tab = open_game()
  expect tab.is_disabled("Mulligan")
  tab.click("Putt")
  expect tab.is_disabled("Mulligan")
  let_balls_stop()
  expect news(tab).contains("Juno splashed")
  aim(tab, 10, 10)
  tab.click("Mulligan")
  expect balls(tab) == tees and shown_aim(tab) == "straight up 25%"
  expect news(tab) == "Mulligan! Play stroke 1 again." and totals(tab) == taken_on_tees
  start_over(tab)
  expect totals(tab) == "0 strokes · par 6 · total wait 0" and tab.is_disabled("Start over")
  putt(tab, 0, 25)
  expect not tab.is_disabled("Mulligan")
}

test "Space plays the stroke again, and there's no second mulligan, even after a reload" {
  tab = open_game()
  putt(tab, 0, 25)
  after_first = balls(tab)
  putt(tab, 90, 40)
  after_second = balls(tab)
  tab.click("Mulligan")
  expect balls(tab) == after_first and news(tab) == "Mulligan! Play stroke 2 again."
  expect tab.is_disabled("Mulligan")
  tab.press("space")
  let_balls_stop()
  for _ in 0..2 {
    expect balls(tab) == after_second and totals(tab) == two_strokes
    expect news(tab) == "Stroke 2. Five are still on the road."
    expect tab.is_disabled("Mulligan")
    reload(tab)
  }
}

test "a double click takes back one stroke, and Space still putts" {
  tab = open_game(progress: progress_with(slips))
  tab.point_at("Mulligan", 10.0, 10.0)
  for _ in 0..2 {
    tab.pointer_down()
    tab.pointer_up()
  }

  expect saved_card(tab) == slips[..1]
  tab.press("space")
  expect saved_card(tab) == slips
}

test "a mulligan costs no record, isn't in a best or the shared text, and Play again gives another" {
  tab = open_game()
  putt(tab, -45, 70)
  putt(tab, 90, 40)
  expect totals(tab) == "2 strokes · par 6 · total wait 1"
  tab.click("Mulligan")
  expect totals(tab) == "1 stroke · par 6 · total wait 0 · mulligan used"
  for stroke in first_route[1..] { putt(tab, stroke.angle, stroke.strength) }
  expect totals(tab) == "4 strokes · par 6 · total wait 7 · mulligan used"
  expect tab.is_visible("Platinum record!")
  tab.click("Share")
  shared = tab.copied() else panic("nothing was copied")
  expect shared.contains("\n4 strokes, par 6\n") and not shared.contains("ulligan")
  tab.click("Sets")
  expect tab.texts(css(".best")) == ["4 strokes, wait 7"]
  tab.click("Close")
  tab.click("Play again")
  putt(tab, 0, 25)
  expect not tab.is_disabled("Mulligan")
}

test "a stroke that brought someone in can't be taken back, and the mulligan keeps" {
  tab = open_game()
  putt(tab, -45, 70)
  expect tab.is_disabled("Mulligan")
  putt(tab, 90, 40)
  tab.click("Mulligan")
  expect saved_card(tab) == first_route[..1]
  expect tab.texts(css(".stamp")) == ["Arrived on stroke 1"] and balls(tab)[2] == "gone"
}

test "a mulligan clears a tip from view, but it stays counted, and the next is a new one" {
  tab = open_game("/?set=3")
  ask(tab)
  tab.press("space")
  let_balls_stop()
  ask(tab)
  tab.click("Mulligan")
  expect news(tab) == "Mulligan! Play stroke 1 again." and shown_aim(tab) == "54° right 70%"
  expect totals(tab) == "0 strokes · par 7 · total wait 0 · 2 tips · mulligan used"
  putt(tab, 180, 30)
  for _ in 0..2 { ask(tab) }
  expect totals(tab) == "1 stroke · par 7 · total wait 0 · 3 tips · mulligan used"
  reload(tab)
  expect totals(tab) == "1 stroke · par 7 · total wait 0 · 3 tips · mulligan used"
}

test "a mulligan calls off the roadie's search" {
  tab = open_game(progress: progress_with(slips))
  tab.click("Ask the roadie")
  expect news(tab) == "The roadie is pacing it out…"
  tab.click("Mulligan")
  wait(1s)
  expect news(tab) == "Mulligan! Play stroke 2 again." and shown_aim(tab) == "90° right 40%"
  expect totals(tab) == "1 stroke · par 6 · total wait 0 · mulligan used"
}

test "it's saved at once, and is still the news after a reload or a look at the builder" {
  tab = open_game(progress: progress_with(slips[..1]))
  tab.click("Mulligan")
  reload(tab)
  tab.click("Watch the builder")
  expect totals(tab) == "0 strokes · par 6 · total wait 0" and news(tab).starts_with("Here's how")
  tab.click("Back to my round")
  expect totals(tab) == taken_on_tees and news(tab) == "Mulligan! Play stroke 1 again."
  expect totals(open_game("/?set=2")) == "0 strokes · par 7 · total wait 0"
}

// This is how the release before the mulligan saved those two strokes.
const old_save =
  `{"last_set":1,"cards":[[1,[{"angle":0,"strength":25},{"angle":90,"strength":40}]]],`
    + `"bests":[],"cut_short":[],"tallies":[[1,{"shown_after":[],"route":[],"clearings":0}]]}`

test "an old save has its mulligan, and the round keeps it when its save is erased" {
  tab = open_game(progress: old_save)
  tab.click("Mulligan")
  tab.store(:local, "progress", none, is_heard: each(true, false))
  putt(tab, 90, 40)
  reload(tab)
  expect totals(tab) == two_strokes
}

test "there's still just one when nothing can be saved" {
  tab = open_game(progress: progress_with(slips))
  tab.set_storage_full(true)
  tab.click("Mulligan")
  putt(tab, 90, 40)
  expect totals(tab) == two_strokes
  expect tab.is_disabled("Mulligan")
  tab.set_storage_full(false)
  putt(tab, 180, 1)
  expect totals(open_game()) == "3 strokes · par 6 · total wait 0 · mulligan used"
}

test "two tabs share one mulligan, and a fresh start gives both a new one" {
  (first, second) = (open_game(), open_game())
  putt(first, 90, 40)
  second.click("Mulligan")
  for tab in [first, second] {
    expect balls(tab) == tees and totals(tab) == taken_on_tees
    expect news(tab) == "Mulligan! Play stroke 1 again."
  }

  if each(true, false) {
    putt(first, 0, 25)
    expect first.is_disabled("Mulligan") and second.is_disabled("Mulligan")
  }

  start_over(first)
  putt(second, 0, 25)
  expect not first.is_disabled("Mulligan") and not second.is_disabled("Mulligan")
}

fn saved_with(card: [Stroke], tally: Tally) -> Text {
  var progress = Progress {}
  progress.cards[1] = card
  progress.tallies[1] = tally
  json.encode(progress)
}

// The other tab has taken back this one's stroke, or one of its own, or has since played again.
test "a tab that has missed a mulligan is refused whatever it tries, and catches up" {
  set_time_limit(120s)
  (count, taken_back): (Size, Size) = each((1, 2), (2, 3), (2, 2))
  text = saved_with(slips[..count], Tally { mulligan: taken_back })
  tab = open_game(progress: progress_with(slips))
  tab.store(:local, "progress", text, is_heard: false)
  button = each("Putt", "Mulligan", "Ask the roadie", "Start over")
  if button == "Start over" { start_over(tab) } else { tab.click(button) }
  expect tab.is_visible(refusal)
  let_balls_stop()
  expect tab.stored(:local, "progress") == text and tab.is_disabled("Mulligan")
  expect totals(tab) == "{count.with_noun("stroke")} · par 6 · total wait 0 · mulligan used"
  expect balls(tab) == balls(open_game())
}

test "a tab that has missed a stroke is refused its mulligan, and still has it" {
  tab = open_game(progress: progress_with(slips[..1]))
  tab.store(:local, "progress", progress_with(slips), is_heard: false)
  tab.click("Mulligan")
  expect tab.is_visible(refusal) and totals(tab) == "2 strokes · par 6 · total wait 0"
  tab.click("Mulligan")
  expect saved_card(tab) == slips[..1]
}

test "there's no second mulligan for a tab that missed the first, though the card is then lost" {
  tab = open_game(progress: progress_with(slips))
  damaged = saved_with(slips[..1], Tally { mulligan: 2 }).replace(`"cards"`, `"carts"`)
  tab.store(:local, "progress", damaged, is_heard: each(true, false))
  tab.click("Mulligan")
  expect tab.is_visible(refusal) and totals(tab) == two_strokes and tab.is_disabled("Mulligan")
}

test "another tab's mulligan clears a tip from view, even if the balls lie as they did" {
  tab = open_game(progress: progress_with(slips[..1]))
  ask(tab)
  tab.store(:local, "progress", saved_with(slips[..1], Tally { mulligan: 2 }))
  expect news(tab) == "Mulligan! Play stroke 2 again."
  ask(tab)
  expect totals(tab) == "1 stroke · par 6 · total wait 0 · 2 tips · mulligan used"
}

fn lose_tallies(tab: BrowserTab) {
  text = tab.stored(:local, "progress") else panic("nothing was saved")
  tab.store(:local, "progress", text.replace(`"tallies":`, `"x":`))
}

test "another tab's mulligan doesn't take back a tip that the save had lost" {
  tab = open_game(progress: progress_with(slips))
  ask(tab)
  if each(true, false) {
    lose_tallies(tab)
    open_game().click("Mulligan")
  } else {
    // This tab learns of it only when its putt is refused.
    tab.store(:local, "progress", saved_with(slips[..1], Tally { mulligan: 2 }), is_heard: false)
    putt(tab, 180, 1)
  }

  expect totals(tab) == "1 stroke · par 6 · total wait 0 · 1 tip · mulligan used"
}

test "an open round keeps a mulligan that the save has lost, even if another tab plays on" {
  tab = open_game(progress: progress_with(slips))
  tab.click("Mulligan")
  lose_tallies(tab)
  other = open_game()
  putt(other, 90, 40)
  expect totals(tab) == two_strokes and tab.is_disabled("Mulligan")
  putt(tab, 180, 1)
  expect other.is_disabled("Mulligan")
}

// Dex has arrived, on a stroke that isn't the builder's.
const off_the_route: List<Stroke> = [Stroke { angle: -27, strength: 45 }]

fn advice(tab: BrowserTab) -> (Text, Text) {
  ask(tab)
  (news(tab), shown_aim(tab))
}

test "a plan that was made after a slip goes with it, whichever tab takes it back" {
  tab = open_game(progress: progress_with(off_the_route))
  unspoiled = advice(tab)
  start_over(tab)
  other = open_game()
  putt(tab, -27, 45)
  putt(tab, 180, 1)
  ask(tab)
  [tab, other][each(0, 1)].click("Mulligan")
  expect advice(tab) == unspoiled and advice(other) == unspoiled
}

// No search would find this plan, which wastes its first three strokes.
test "the plan that was promised before the stroke is the plan again" {
  set_time_limit(120s)
  tap = Stroke { angle: 180, strength: 1 }
  card = first_route[..3] + [tap]
  route = card + [tap, Stroke { angle: 0, strength: 1 }, tap, first_route[3]]
  tab = open_game(progress: saved_with(card, Tally { shown_after: Set.of([4]), route }))
  other = open_game()
  play_tip(tab)
  promised = advice(tab)
  expect promised.0.starts_with("Three more strokes")
  if each(true, false) { play_tip(tab) } else { putt(tab, 90, 1) }
  for _ in 0..2 { ask(tab) }
  [tab, other][each(0, 1)].click("Mulligan")
  if each(true, false) { reload(tab) }
  expect advice(tab) == promised
}
