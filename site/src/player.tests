// What a player does with the page, and what they can read from it, for the other page tests.
import test_tabs { BrowserTab, css, open_blank_tab, wait }
import ./rules/stroke { Stroke }
import ./stored_progress { overwrite, saved_text }

// Where the balls start in the first set.
pub const tees: List<Text> = ["250 550", "350 550", "250 550", "250 550", "250 550"]

// The sound is off, which lets a test stay in the simulated browser.
pub fn open_game(
  address: Str = "/",
  progress: Str? = none,
  has_touch: Bool = false,
  browser: Str = "tab",
) -> BrowserTab {
  tab = open_blank_tab(browser: browser)
  tab.store(:local, "sound", "false")
  if progress is some(text) { overwrite(tab, text) }
  if has_touch { tab.add_touch_screen() }
  tab.visit(address)
  tab.set_frame_rate(10)
  wait(100ms)
  tab
}

// Presses a button that's about to make way for other controls, or opens or closes a dialog. For
// half a second after a click on one, the page drops a second press in the same place
// (second_press.stet), and asking for that place moves a test to Chromium, which is slower. Enter
// doesn't start the half second, and lets no time pass. So click such a button only to test the
// pointer or the layout.
pub fn choose(tab: BrowserTab, button: Str) { tab.press_in(button, "enter") }

pub fn aim(tab: BrowserTab, angle: Int, strength: Int) {
  tab.type("Angle", "{angle}")
  tab.type("Strength", "{strength}")
}

// No stroke rolls for longer than this.
pub fn let_balls_stop() { wait(9s) }

pub fn putt(tab: BrowserTab, angle: Int, strength: Int) {
  aim(tab, angle, strength)
  tab.click("Putt")
  let_balls_stop()
}

// The builder's route through the first set. Someone arrives on each of its strokes.
pub const first_route: List<Stroke> = [
  Stroke { angle: -45, strength: 70 },
  Stroke { angle: -63, strength: 70 },
  Stroke { angle: 36, strength: 38 },
  Stroke { angle: -126, strength: 53 },
]

// In the first set this brings Dex in, on a stroke that isn't the builder's.
pub const off_the_route: List<Stroke> = [Stroke { angle: -27, strength: 45 }]

// Neither of these brings anyone in.
pub const two_misses: List<Stroke> = [
  Stroke { angle: 0, strength: 25 },
  Stroke { angle: 90, strength: 40 },
]

pub fn play(tab: BrowserTab, card: [Stroke]) {
  for stroke in card { putt(tab, stroke.angle, stroke.strength) }
}

pub fn finish_first_set(tab: BrowserTab) { play(tab, first_route) }

// A new tab on the first set, in which these strokes have just been played.
pub fn after_playing(card: [Stroke]) -> BrowserTab {
  tab = open_game()
  play(tab, card)
  tab
}

pub fn shown_aim(tab: BrowserTab) -> Text { tab.texts(css(".sliders b")).join(" ") }

// Where each ball is drawn, as "x y", or "gone".
pub fn balls(tab: BrowserTab) -> List<Text> {
  ["marge", "dex", "ola", "juno", "rory"].map(name => {
    ball = css(".green.member-{name} .ball")
    if tab.count(ball) == 0 { return "gone" }
    "{tab.attribute(ball, "cx") else ""} {tab.attribute(ball, "cy") else ""}"
  })
}

pub fn totals(tab: BrowserTab) -> Text { tab.texts(css(".totals")).join("") }

// The totals of a new round on the first set.
pub const blank_card = "0 strokes · par 6 · total wait 0"

pub const refusal = "That didn't count, because this round has moved on in another tab."

pub fn news(tab: BrowserTab) -> Text { tab.texts(css(".news")).join("") }

// In a test, a search takes 10 ms.
pub fn ask(tab: BrowserTab) {
  tab.click("Ask the roadie")
  wait(100ms)
}

// How many strokes the news says will do it.
pub fn promise(tab: BrowserTab) -> Int {
  words = "One Two Three Four Five Six Seven Eight Nine Ten Eleven Twelve Thirteen Fourteen Fifteen"
  at = words.split(' ').list().find_where(word => news(tab).starts_with("{word} more stroke"))
  1 + (at else panic("there's no tip"))
}

pub fn play_tip(tab: BrowserTab) {
  ask(tab)
  tab.click("Putt")
  let_balls_stop()
}

pub fn start_over(tab: BrowserTab) {
  choose(tab, "Start over")
  choose(tab, "Tear up the card")
}

pub fn reload(tab: BrowserTab) {
  tab.reload()
  wait(100ms)
}

// Plays in a second tab, whose saves the first doesn't hear of. That one may have been frozen, or
// in the browser's cache. It returns the second tab, which has a storage of its own.
pub fn unheard_by(tab: BrowserTab, steps: fn(BrowserTab)) -> BrowserTab {
  other = open_game(tab.address(), progress: saved_text(tab), browser: "other")
  steps(other)
  overwrite(tab, saved_text(other), is_heard: false)
  other
}
