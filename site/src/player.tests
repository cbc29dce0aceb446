// What a player does with the page, and what they can read from it, for the other page tests.
import json
import test_tabs { BrowserTab, css, open_blank_tab, wait }
import ./rules/progress { Progress }
import ./rules/stroke { Stroke }

// Where the balls start in the first set.
pub const tees: List<Text> = ["250 550", "350 550", "250 550", "250 550", "250 550"]

// The sound is off, which lets a test stay in the simulated browser.
pub fn open_game(
  address: Str = "/",
  progress: Str? = none,
  has_touch: Bool = false,
  browser: Str = "tab",
) -> BrowserTab {
  tab = open_blank_tab(browser: browser)
  tab.store(:local, "sound", "false")
  if progress is some(text) { tab.store(:local, "progress", text) }
  if has_touch { tab.add_touch_screen() }
  tab.visit(address)
  tab.set_frame_rate(10)
  wait(100ms)
  tab
}

pub fn aim(tab: BrowserTab, angle: Int, strength: Int) {
  tab.type("Angle", "{angle}")
  tab.type("Strength", "{strength}")
}

// No stroke rolls for longer than this.
pub fn let_balls_stop() { wait(9s) }

pub fn putt(tab: BrowserTab, angle: Int, strength: Int) {
  aim(tab, angle, strength)
  tab.click("Putt")
  let_balls_stop()
}

// The builder's route through the first set. Someone arrives on each of its strokes.
pub const first_route: List<Stroke> = [
  Stroke { angle: -45, strength: 70 },
  Stroke { angle: -63, strength: 70 },
  Stroke { angle: 36, strength: 38 },
  Stroke { angle: -126, strength: 53 },
]

pub fn finish_first_set(tab: BrowserTab) {
  for stroke in first_route { putt(tab, stroke.angle, stroke.strength) }
}

// Saved progress that has only this card, for the first set.
pub fn progress_with(card: [Stroke]) -> Text {
  var progress = Progress {}
  progress.cards[1] = card
  json.encode(progress)
}

// The card that's saved for the first set.
pub fn saved_card(tab: BrowserTab) -> List<Stroke> {
  json.decode<Progress>(tab.stored(:local, "progress") else `{}`).cards.get(1) else []
}

pub fn shown_aim(tab: BrowserTab) -> Text { tab.texts(css(".sliders b")).join(" ") }

// Where each ball is drawn, as "x y", or "gone".
pub fn balls(tab: BrowserTab) -> List<Text> {
  ["marge", "dex", "ola", "juno", "rory"].map(name => {
    ball = css(".green.member-{name} .ball")
    if tab.count(ball) == 0 { return "gone" }
    "{tab.attribute(ball, "cx") else ""} {tab.attribute(ball, "cy") else ""}"
  })
}

pub fn totals(tab: BrowserTab) -> Text { tab.texts(css(".totals")).join("") }

pub const refusal = "That didn't count, because this round has moved on in another tab."

pub fn news(tab: BrowserTab) -> Text { tab.texts(css(".news")).join("") }

// In a test, a search takes 10 ms.
pub fn ask(tab: BrowserTab) {
  tab.click("Ask the roadie")
  wait(100ms)
}

// How many strokes the news says will do it.
pub fn promise(tab: BrowserTab) -> Int {
  words = "One Two Three Four Five Six Seven Eight Nine Ten Eleven Twelve Thirteen Fourteen Fifteen"
  at = words.split(' ').list().find_where(word => news(tab).starts_with("{word} more stroke"))
  1 + (at else panic("there's no tip"))
}

pub fn play_tip(tab: BrowserTab) {
  ask(tab)
  tab.click("Putt")
  let_balls_stop()
}

pub fn start_over(tab: BrowserTab) {
  tab.click("Start over")
  tab.click("Tear up the card")
}

pub fn reload(tab: BrowserTab) {
  tab.reload()
  wait(100ms)
}

// Plays in a second tab, whose saves the first doesn't hear of. That one may have been frozen, or
// in the browser's cache. It returns the second tab, which has a storage of its own.
pub fn unheard_by(tab: BrowserTab, play: fn(BrowserTab)) -> BrowserTab {
  other = open_game(tab.address(), progress: tab.stored(:local, "progress"), browser: "other")
  play(other)
  tab.store(:local, "progress", other.stored(:local, "progress"), is_heard: false)
  other
}
