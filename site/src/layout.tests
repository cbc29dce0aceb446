// How the page fits a phone. These run in Chromium.
import test_tabs { BrowserTab, css }
import ./player { open_game, putt }

with test_tabs

data Screen { width: Int, height: Int }

const small_phones: List<Screen> = [
  Screen { width: 844, height: 390 },
  Screen { width: 667, height: 375 },
  Screen { width: 360, height: 640 },
]

fn is_in_sight(tab: BrowserTab, screen: Screen, target: Str) -> Bool {
  tab.bounding_boxes(target).all(box => {
    0.0 <= box.x <= F64(screen.width) - box.width
      and 0.0 <= box.y <= F64(screen.height) - box.height
  })
}

fn expect_playable(tab: BrowserTab, screen: Screen) {
  // A click scrolls to its button if it has to.
  expect tab.bounding_box(css("main")).y == 0.0
  expect tab.bounding_boxes(css(".green > svg")).count(green => green.width >= 100.0) == 5
  needed = [css(".green, .green > svg"), "Angle", "Strength", "Putt", "Sets"]
  expect needed.filter(target => not is_in_sight(tab, screen, target)) == []
}

test "the greens, the sliders, Putt and Sets are in sight on a small phone" {
  set_time_limit(120s)
  screen = each(small_phones)
  tab = open_game()
  tab.resize(screen.width, screen.height)
  expect_playable(tab, screen)
  putt(tab, -27, 45)
  expect_playable(tab, screen)
}

test "no heading of the scorecard runs into the next at 320 wide" {
  set_time_limit(120s)
  tab = open_game()
  tab.resize(320, 640)
  expect not tab.overflows_horizontally(css("th"))
}
