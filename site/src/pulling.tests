import test_tabs { BrowserTab, css, wait }
import ./player {
  balls, choose, first_route, let_balls_stop, off_the_route, open_game, shown_aim, tees,
}
import ./stored_progress { damage, overwrite, progress_with, saved_card }

with test_tabs

// Presses on the course, and drags by this many pixels.
fn pull_back(tab: BrowserTab, across: F64, down: F64) {
  tab.point_at(css(".course"), 300.0, 100.0)
  tab.pointer_down()
  tab.point_at(css(".course"), 300.0 + across, 100.0 + down)
}

test "pulling back aims the other way, and letting go putts" {
  tab = open_game()
  pull_back(tab, 0.0, -28.0)
  expect shown_aim(tab) == "straight down 9%"
  expect balls(tab) == tees
  tab.pointer_up()
  let_balls_stop()
  expect balls(tab)[0] == "250 651"
}

test "a pull that's brought back to its start is called off" {
  tab = open_game()
  pull_back(tab, 200.0, 200.0)
  expect shown_aim(tab) == "45° left 100%"
  tab.point_at(css(".course"), 303.0, 103.0)
  tab.pointer_up()
  let_balls_stop()
  expect balls(tab) == tees and shown_aim(tab) == "straight up 25%"
}

test "a pull that begins while the balls are rolling plays nothing" {
  tab = open_game()
  pull_back(tab, 0.0, -28.0)
  tab.pointer_up()
  pull_back(tab, 0.0, 100.0)
  let_balls_stop()
  tab.pointer_up()
  let_balls_stop()
  expect balls(tab)[0] == "250 651"
}

test "a second finger neither moves the aim nor plays the stroke" {
  tab = open_game()
  tab.finger_down(css(".course"), 300.0, 100.0)
  tab.finger_move(css(".course"), 300.0, 72.0)
  tab.finger_down(css(".course"), 500.0, 100.0, finger: 2)
  tab.finger_move(css(".course"), 600.0, 200.0, finger: 2)
  tab.finger_up(finger: 2)
  let_balls_stop()
  expect balls(tab) == tees and shown_aim(tab) == "straight down 9%"
  tab.finger_up()
  let_balls_stop()
  expect balls(tab)[0] == "250 651"
}

test "Escape calls off a pull" {
  tab = open_game()
  pull_back(tab, 50.0, 50.0)
  tab.press("escape")
  tab.pointer_up()
  let_balls_stop()
  expect balls(tab) == tees and shown_aim(tab) == "straight up 25%"
}

test "if Space plays the stroke in the middle of a pull, letting go doesn't play it again" {
  tab = open_game()
  pull_back(tab, 0.0, -28.0)
  tab.press("space")
  let_balls_stop()
  tab.pointer_up()
  let_balls_stop()
  expect balls(tab)[0] == "250 651"
}

test "the dial aims at the pointer while it's held, and doesn't putt" {
  tab = open_game()
  tab.point_at(css(".panel .dial"), 105.0, 0.0)
  tab.pointer_down()
  tab.pointer_up()
  tab.point_at(css(".panel .dial"), 40.0, 40.0)
  let_balls_stop()
  expect balls(tab) == tees and shown_aim(tab) == "90° right 100%"
}

test "on a phone, dragging on the dial among the greens aims without putting" {
  tab = open_game()
  tab.resize(390, 800)
  tab.finger_down(css(".course .dial"), 0.0, 0.0)
  tab.finger_move(css(".course .dial"), -108.0, 0.0)
  tab.finger_up()
  let_balls_stop()
  expect balls(tab) == tees and shown_aim(tab) == "90° left 100%"
}

test "if another tab's stroke comes in the middle of a pull, letting go plays nothing" {
  tab = open_game()
  pull_back(tab, 0.0, -28.0)
  overwrite(tab, progress_with(first_route[..1]))
  tab.pointer_up()
  expect saved_card(tab) == first_route[..1]
}

table Interruption     | ends_pull: Bool {
  sound                | false
  save_of_same_card    | false
  other_card           | true
  erased_progress      | false
  declined_fresh_start | false
  fresh_start          | true
  look_at_builder      | true
}

fn interrupt(tab: BrowserTab, interruption: Interruption) {
  match interruption {
    :sound => tab.press_in("Sound", "enter")
    :save_of_same_card =>
      overwrite(tab, progress_with(saved_card(tab)).replace(`"last_set":1`, `"last_set":2`))
    :other_card => overwrite(tab, progress_with(first_route[1..2]))
    :erased_progress => damage(tab, :erased)
    :declined_fresh_start => for button in ["Start over", "Keep playing"] { choose(tab, button) }
    :fresh_start => for button in ["Start over", "Tear up the card"] { choose(tab, button) }
    :look_at_builder => for button in ["Watch the builder", "Back to my round"] {
      choose(tab, button)
    }
  }
}

test "a pull plays its own stroke if the balls have stayed put, and otherwise none" {
  set_time_limit(120s)
  interruption = each(Interruption.all)
  tab = open_game(progress: progress_with(first_route[..1]))
  pull_back(tab, 0.0, -28.0)
  interrupt(tab, interruption)
  var card = if interruption == :erased_progress { first_route[..1] } else { saved_card(tab) }
  tab.pointer_up()
  if not interruption.ends_pull { card.push(Stroke { angle: 180, strength: 9 }) }
  expect saved_card(tab) == card
}

test "a tip that comes during a pull ends it, so letting go doesn't play the roadie's stroke" {
  tab = open_game(progress: progress_with(off_the_route))
  tab.click("Ask the roadie")
  pull_back(tab, 0.0, -28.0)
  expect shown_aim(tab) == "straight down 9%" and tab.is_visible("The roadie is pacing it out…")
  wait(100ms)
  tab.pointer_up()
  expect saved_card(tab).size == 1 and tab.has_text(css(".news"), "more strokes will do it.")
}
