// How the page fits the screen. These run in Chromium.
import test_tabs { BrowserTab, css, wait }
import ./player { aim, ask, choose, first_route, let_balls_stop, open_game, play_tip, putt }
import ./rules/stroke { Stroke }
import ./stored_progress { overwrite, progress_with }

with test_tabs

data Screen { width: Int, height: Int }

const small_phones: List<Screen> = [
  Screen { width: 844, height: 390 },
  Screen { width: 667, height: 375 },
  Screen { width: 360, height: 640 },
]

fn is_in_sight(tab: BrowserTab, screen: Screen, target: Str) -> Bool {
  tab.bounding_boxes(target).all(box => {
    0.0 <= box.x <= F64(screen.width) - box.width
      and 0.0 <= box.y <= F64(screen.height) - box.height
  })
}

fn expect_playable(tab: BrowserTab, screen: Screen) {
  // A click scrolls to its button if it has to.
  expect tab.bounding_box(css("main")).y == 0.0
  expect tab.bounding_boxes(css(".green > svg")).count(green => green.width >= 100.0) == 5
  needed = [
    css(".green, .green > svg"),
    "Angle",
    "Strength",
    "Putt",
    "Mulligan",
    "Ask the roadie",
    "Sets",
  ]
  expect needed.filter(target => not is_in_sight(tab, screen, target)) == []
}

test "all five greens and the Putt button are in sight on a phone, a tablet and a laptop" {
  set_time_limit(120s)
  tab = open_game()
  for (width, height) in [(390, 800), (768, 1024), (1280, 720), (1920, 1080)] {
    tab.resize(width, height)
    expect not tab.overflows_horizontally(css("html"))
    button = tab.bounding_box("Putt")
    expect button.y + button.height <= F64(height)
  }
}

test "the greens, the sliders, Putt and Sets are in sight on a small phone" {
  set_time_limit(120s)
  screen = each(small_phones)
  tab = open_game()
  tab.resize(screen.width, screen.height)
  expect_playable(tab, screen)
  putt(tab, -27, 45)
  expect_playable(tab, screen)
}

test "no heading of the scorecard runs into the next at 320 wide" {
  set_time_limit(120s)
  tab = open_game()
  tab.resize(320, 640)
  expect not tab.overflows_horizontally(css("th"))
}

// The fourth set has the longest title, and a touch screen gets larger buttons and text.
test "on a small phone, the greens and controls stay in sight through a roll and long news" {
  set_time_limit(240s)
  screen = each(small_phones)
  tab = open_game("/?set=4", has_touch: each(true, false))
  tab.resize(screen.width, screen.height)
  for (angle, strength) in [(90, 70), (-18, 70), (-130, 100)] {
    aim(tab, angle, strength)
    tab.click("Putt")
    expect_playable(tab, screen)
    let_balls_stop()
    expect_playable(tab, screen)
  }

  expect tab.has_text(css(".news"), "Rory reached the clubhouse! Juno splashed, and went back.")
  expect is_in_sight(tab, screen, css(".news, .panel button, .dial"))
  choose(tab, "Watch the builder")
  expect is_in_sight(tab, screen, css(".green, button"))
  tab.click("Back to my round")
  expect_playable(tab, screen)
}

test "on a small phone, a warning hides no green and no control" {
  set_time_limit(120s)
  screen = each(small_phones)
  tab = open_game(has_touch: true)
  tab.resize(screen.width, screen.height)
  is_refused = each(true, false)
  if is_refused {
    overwrite(tab, progress_with(first_route[..2]), is_heard: false)
  } else {
    tab.set_storage_full(true)
  }

  tab.click("Putt")

  // The warning settles into its place.
  wait(1s)
  warning = tab.bounding_box(css(if is_refused { "[data-kind=warning]" } else { "#notices" }))
  needed = tab.bounding_boxes(css(".green, .controls, .masthead button"))
  expect needed.filter(part => part.overlaps(warning)) == []
}

test "on a small phone, Play again is in sight, and so are the next round's greens and controls" {
  set_time_limit(120s)
  screen = each(small_phones)
  is_helped = each(false, true)
  tab = open_game(
    progress: progress_with(first_route[..if is_helped { 3 } else { 4 }]),
    has_touch: true,
  )
  tab.resize(screen.width, screen.height)
  if is_helped { play_tip(tab) }
  expect ["Next set", "Play again"].all(button => is_in_sight(tab, screen, button))
  tab.click("Play again")
  expect_playable(tab, screen)
}

// None of these holds another.
const parts = css("h1, hgroup p, button, .sign, .green, .dial, .news, label, .verdict, .scorecard")

// These would cut off their text, or let it run into a neighbor's.
const boxes: List<Text> = ["html", "hgroup", "figcaption", ".panel", "label", "button", "th", "td"]

fn expect_tidy(tab: BrowserTab) {
  expect boxes.filter(selector => tab.overflows_horizontally(css("html, {selector}"))) == []
  found = tab.bounding_boxes(parts)
  for i, part in found {
    expect found[..i].filter(other => other.overlaps(part)) == []
  }
}

const other_screens: List<Screen> = [
  Screen { width: 320, height: 568 },
  Screen { width: 430, height: 932 },
  Screen { width: 480, height: 320 },
  Screen { width: 568, height: 320 },
  Screen { width: 600, height: 960 },
  Screen { width: 932, height: 430 },
]

test "nothing overlaps or scrolls sideways, in a long round, at its end or in the builder's" {
  set_time_limit(240s)
  screen = each(other_screens + small_phones)

  // Twelve taps down the screen and eleven up it leave the balls on their tees.
  dithering = List.filled_by(5 * 23, i => Stroke { angle: [180, 0][i % 23 % 2], strength: 1 })
  tab = open_game(progress: progress_with(dithering + first_route[..3]), has_touch: true)
  tab.resize(screen.width, screen.height)
  aim(tab, 180, 100)
  expect_tidy(tab)
  putt(tab, -126, 53)
  expect tab.is_visible("Play again")
  expect_tidy(tab)
  tab.click("Watch the builder")
  expect_tidy(tab)
}

test "a whole tip is in sight with the greens and controls, and overlaps nothing down to 320 wide" {
  set_time_limit(240s)
  tab = open_game("/?set=3", has_touch: each(true, false))
  putt(tab, 54, 70)
  ask(tab)
  expect tab.has_text(css(".news"), "This one brings in Ola and Juno. Marge stays parked.")
  for screen in other_screens + small_phones {
    tab.resize(screen.width, screen.height)
    expect_tidy(tab)
    if small_phones.has(screen) {
      expect_playable(tab, screen)
      expect is_in_sight(tab, screen, css(".news"))
    }
  }
}

test "the buttons fit beside the dial and the scorecard on a small laptop" {
  set_time_limit(120s)
  tab = open_game()
  for (width, height) in [(1000, 700), (1024, 768), (1280, 720), (1366, 768)] {
    tab.resize(width, height)
    expect not tab.overflows_horizontally(css(".panel, .panel .buttons, .panel button"))
  }
}

test "nothing spills out of a dialog, even a long title that has a best" {
  set_time_limit(120s)
  bests = `{"bests":[[4,{"strokes":14,"wait":27,"award":"vinyl","tips":12}]]}`
  tab = open_game(progress: bests, has_touch: true)
  tab.click(each("Sets", "How to play"))
  for screen in other_screens + small_phones {
    tab.resize(screen.width, screen.height)
    expect not tab.overflows_horizontally(css("dialog, dialog button"))
    expect is_in_sight(tab, screen, css("dialog"))
  }
}

// A window on a 1366x768 screen has some 650 pixels left for the page.
test "How to play is wholly in sight on a laptop" {
  set_time_limit(120s)
  tab = open_game(has_touch: each(true, false))
  tab.click("How to play")
  for height in [768, 650] {
    tab.resize(1366, height)
    (frame, button) = (tab.bounding_box(css("dialog")), tab.bounding_box("Let's play"))
    expect tab.bounding_box(css("dialog h2")).y >= frame.y >= 0.0
    expect button.y + button.height <= frame.y + frame.height <= F64(height)
  }
}
