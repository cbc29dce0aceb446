// A second tap or click, where the first has made the controls give way to others.
import test_tabs { BrowserTab, css, wait }
import ./player { aim, open_game, shown_aim, totals }

with test_tabs

// It's in pixels from the corner of the page, which isn't scrolled.
data Place { x: F64, y: F64 }

fn middle_of(tab: BrowserTab, target: Str) -> Place {
  box = tab.bounding_box(target)
  Place { x: box.x + box.width / 2.0, y: box.y + box.height / 2.0 }
}

fn tap_at(tab: BrowserTab, place: Place) {
  tab.finger_down(css("html"), place.x, place.y)
  tab.finger_up()
}

test "a double tap on Back to my round keeps the aim, and a later tap changes it" {
  set_time_limit(120s)
  (width, height) = each((390, 844), (360, 640), (844, 390), (667, 375))
  tab = open_game(has_touch: true)
  tab.resize(width, height)
  aim(tab, -45, 70)
  tab.tap("Watch the builder")
  wait(1s)
  place = middle_of(tab, "Back to my round")
  tap_at(tab, place)
  wait(150ms)
  tap_at(tab, place)
  expect shown_aim(tab) == "45° left 70%" and totals(tab) == "0 strokes · par 6 · total wait 0"
  wait(1s)
  tab.tap("Angle")
  expect not shown_aim(tab).starts_with("45° left")
}
