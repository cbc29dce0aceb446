import test_tabs { css, wait }
import ./player {
  aim, ask, balls, choose, finish_first_set, news, open_game, putt, reload, shown_aim, start_over,
  tees, totals,
}
import ./stored_progress { damage, saved_text }

with test_tabs

test "a reload doesn't take back a stroke, even one that's still rolling" {
  tab = open_game()
  aim(tab, -27, 45)
  tab.click("Putt")
  reload(tab)
  expect totals(tab) == "1 stroke · par 6 · total wait 0"
  expect tab.texts(css(".member-dex .stamp")) == ["Arrived on stroke 1"]
}

test "a saved stroke that's impossible is ignored" {
  tab = open_game()
  putt(tab, 180, 9)
  damage(tab, :spoiled(`"strength":9`, `"strength":900`))
  reload(tab)
  expect balls(tab) == tees
}

test "an impossible stroke costs no other set's card, no best and no earlier arrival" {
  set_time_limit(120s)
  tab = open_game()
  finish_first_set(tab)
  choose(tab, "Next set")
  wait(100ms)
  for (angle, strength) in [(-63, 70), (36, 53)] { putt(tab, angle, strength) }
  (before, arrivals) = (balls(tab), tab.texts(css(".arrival")))
  expect before.has("gone")
  putt(tab, 180, 9)
  after = balls(tab)
  text = saved_text(tab) else panic("nothing was saved")
  damage(tab, :spoiled(`"strength":9`, `"strength":900`))

  // Only a reload loses the spoiled stroke, which can then be played again.
  if each(true, false) {
    reload(tab)
    expect balls(tab) == before and tab.texts(css(".arrival")) == arrivals
    putt(tab, 180, 9)
    expect saved_text(tab) == text
  }

  expect balls(tab) == after
  putt(tab, 180, 1)
  expect saved_text(tab) == text.replace(`:9}`, `:9},{"angle":180,"strength":1}`)
  choose(tab, "Sets")
  expect tab.texts(css(".best")) == ["4 strokes, wait 7"]
  expect open_game("/?set=1").is_visible("Platinum record!")
}

test "saved text that isn't JSON is set aside, and not erased" {
  tab = open_game(progress: `{"last_set":2,"cards":[[1,[`)
  putt(tab, 180, 9)
  expect totals(open_game()) == "1 stroke · par 6 · total wait 0"
  expect tab.stored(:local, "progress.unread") == `{"last_set":2,"cards":[[1,[`
}

test "the game goes on when nothing can be saved" {
  tab = open_game()
  tab.set_storage_full(true)
  finish_first_set(tab)
  expect tab.is_visible("Platinum record!")
  choose(tab, "Play again")
  putt(tab, 180, 9)
  expect totals(tab) == "1 stroke · par 6 · total wait 0"
}

// This is how the first release saved a finished daily set, and five strokes of a random one.
const from_first_release = `{"last_set":20270108,"cards":[[20270108,[`
  + `{"angle":-36,"strength":70},{"angle":-36,"strength":53},{"angle":27,"strength":53},`
  + `{"angle":108,"strength":53},{"angle":135,"strength":70},{"angle":-45,"strength":70},`
  + `{"angle":9,"strength":38}]],[482913,[`
  + `{"angle":-36,"strength":70},{"angle":117,"strength":53},{"angle":36,"strength":70},`
  + `{"angle":135,"strength":70},{"angle":-90,"strength":53}]]],`
  + `"bests":[[20270108,{"strokes":7,"wait":9,"award":"platinum"}]]}`

test "rounds that the first release saved still have the same arrivals" {
  tab = open_game(progress: from_first_release)
  expect tab.is_visible("The set for 2027-01-08") and tab.is_visible("Platinum record!")
  expect tab.texts(css(".arrival")) == ["Stroke 5", "Stroke 7", "Stroke 3", "Stroke 6", "Stroke 5"]
  expect open_game("/?set=482913").texts(css(".arrival"))
    == ["Not yet", "Stroke 2", "Stroke 5", "Not yet", "Not yet"]
}

const plan_after_dex = `[{"angle":-27,"strength":45},{"angle":54,"strength":38},`
  + `{"angle":0,"strength":53},{"angle":18,"strength":38}]`

// A round with one stroke, two tips and a mulligan. TIME is that of its fresh start.
const with_every_field =
  `{"last_set":1,"cards":[[1,[{"angle":-27,"strength":45}]]],"bests":[],"cut_short":[],`
    + `"tallies":[[1,{"shown_after":[1,2],"route":`
    + plan_after_dex
    + `,"earlier_route":`
    + plan_after_dex
    + `,"clearings":TIME,"mulligan":2}]]}`

test "a fresh start, two tips and a mulligan are saved as exactly this text" {
  tab = open_game()
  putt(tab, 0, 25)
  start_over(tab)
  time = Clock.now().ms()
  putt(tab, -27, 45)
  ask(tab)
  putt(tab, 180, 1)
  ask(tab)
  tab.click("Mulligan")
  expect saved_text(tab) == with_every_field.replace("TIME", "{time}")
}

test "saved text opens with its tips, its mulligan and its plan, and a tip adds only its move" {
  text = with_every_field.replace("TIME", "1799400000000")
  tab = open_game(progress: text)
  expect totals(tab) == "1 stroke · par 6 · total wait 0 · 2 tips · mulligan used"
  expect news(tab) == "Mulligan! Play stroke 2 again." and tab.is_disabled("Mulligan")
  ask(tab)
  expect news(tab) == "Three more strokes will do it. This one brings in Ola. Marge stays parked."
  expect shown_aim(tab) == "54° right 38%"
  expect totals(tab) == "1 stroke · par 6 · total wait 0 · 3 tips · mulligan used"
  expect saved_text(tab) == text.replace("[1,2]", "[1,2,3]")
}
