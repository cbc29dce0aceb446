// A second tap or click, where the first has made the controls give way to others.
import random
import test_tabs { BrowserTab, css, wait }
import ./player { aim, blank_card, choose, first_route, open_game, shown_aim, totals }
import ./stored_progress { overwrite, progress_with, saved_text }

with test_tabs

// It's in pixels from the corner of the window.
data Place { x: F64, y: F64 }

// `across` is a share of the target's width.
fn place_in(tab: BrowserTab, target: Str, across: F64 = 0.5) -> Place {
  box = tab.bounding_box(target)
  Place { x: box.x + box.width * across, y: box.y + box.height / 2.0 }
}

type Pointer = finger | mouse

fn Pointer.down(self, tab: BrowserTab, place: Place) {
  // A dialog covers the whole window, with its backdrop.
  top = css(if tab.count(css("dialog")) == 0 { "html" } else { "dialog" })
  corner = tab.bounding_box(top)
  (x, y) = (place.x - corner.x, place.y - corner.y)
  if self == :finger { return tab.finger_down(top, x, y) }
  tab.point_at(top, x, y)
  tab.pointer_down()
}

fn Pointer.up(self, tab: BrowserTab) {
  if self == :finger { tab.finger_up() } else { tab.pointer_up() }
}

fn Pointer.press(self, tab: BrowserTab, place: Place) {
  @down(tab, place)
  @up(tab)
}

test "a double tap on Back to my round keeps the aim, and a later tap changes it" {
  set_time_limit(120s)
  (width, height) = each((390, 844), (360, 640), (844, 390), (667, 375))
  tab = open_game(has_touch: true)
  tab.resize(width, height)
  aim(tab, -45, 70)
  choose(tab, "Watch the builder")
  place = place_in(tab, "Back to my round")
  Pointer.finger.press(tab, place)
  wait(150ms)
  Pointer.finger.press(tab, place)
  expect shown_aim(tab) == "45° left 70%" and totals(tab) == blank_card

  // This tap comes after the half second.
  wait(1s)
  tab.tap("Angle")
  expect not shown_aim(tab).starts_with("45° left")
}

// Each of these makes way for other controls. The number is how many strokes are on the card.
const presses: List<(Int, List<Text>)> = [
  (1, ["Watch the builder", "Back to my round", "Start over", "Keep playing"]),
  (1, ["Sets", "Close", "Sets", "Set 1: Sound Check", "How to play", "Let's play"]),
  (1, ["Start over", "Tear up the card"]),
  (4, ["Watch the builder", "Back to my round", "Play again"]),
  (4, ["Next set"]),
]

fn state(tab: BrowserTab) -> List<Text> {
  tab.texts(css("h2, .sliders b, .totals")) + [tab.address(), saved_text(tab) else ""]
}

test "whichever press makes way for other controls, it counts, and a second there doesn't" {
  set_time_limit(240s)
  (pointer, width, height): (Pointer, Int, Int) = each(
    (:finger, 390, 844),
    (:finger, 360, 640),
    (:finger, 844, 390),
    (:mouse, 667, 375),
    (:mouse, 1366, 768),
  )
  tab = open_game(has_touch: pointer == :finger)
  tab.resize(width, height)
  var rng = random.new(width)
  for (strokes, buttons) in presses {
    overwrite(tab, progress_with(first_route[..strokes]))
    for button in buttons {
      // This brings it into sight.
      tab.focus(button)
      place = place_in(tab, button, across: 0.2 + 0.6 * rng.float())
      unpressed = state(tab)
      pointer.press(tab, place)
      wait([150ms, 450ms][rng.below(2)])
      before = state(tab)
      expect (button, before) != (button, unpressed)

      // It's a little off, and may be let go after the half second.
      pointer.down(tab, Place { x: place.x + 2.0, y: place.y - 2.0 })
      wait(100ms)
      pointer.up(tab)
      wait(600ms)
      expect (button, state(tab)) == (button, before)
    }
  }
}

test "a second click after one outside a dialog doesn't reach the slider that was behind it" {
  set_time_limit(120s)
  tab = open_game()
  place = place_in(tab, "Angle", across: 0.05)
  choose(tab, "Sets")
  for _ in 0..2 { Pointer.mouse.press(tab, place) }
  expect not tab.is_visible("Set list") and shown_aim(tab) == "straight up 25%"
}

test "a quick press counts if it's somewhere else, or if the controls have stayed" {
  set_time_limit(120s)
  pointer = each(Pointer.all)
  tab = open_game(has_touch: pointer == :finger)
  tab.resize(390, 844)
  choose(tab, "Watch the builder")
  pointer.press(tab, place_in(tab, "Back to my round"))
  pointer.press(tab, place_in(tab, "Angle", across: 0.9))
  expect shown_aim(tab).contains("right")
  for is_on in ["true", "false", "true"] {
    pointer.press(tab, place_in(tab, "Sound"))
    expect tab.attribute("Sound", "aria-pressed") == is_on
  }
}
