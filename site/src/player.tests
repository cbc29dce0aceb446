// What a player does with the page, and what they can read from it, for the other page tests.
import test_tabs { BrowserTab, css, open_blank_tab, wait }

// Where the balls start in the first set.
pub const tees: List<Text> = ["250 550", "350 550", "250 550", "250 550", "250 550"]

// The sound is off, which lets a test stay in the simulated browser.
pub fn open_game(address: Str = "/", progress: Str? = none) -> BrowserTab {
  tab = open_blank_tab()
  tab.store(:local, "sound", "false")
  if progress is some(text) { tab.store(:local, "progress", text) }
  tab.visit(address)
  tab.set_frame_rate(10)
  wait(100ms)
  tab
}

pub fn aim(tab: BrowserTab, angle: Int, strength: Int) {
  tab.type("Angle", "{angle}")
  tab.type("Strength", "{strength}")
}

// No stroke rolls for longer than this.
pub fn let_balls_stop() { wait(9s) }

pub fn putt(tab: BrowserTab, angle: Int, strength: Int) {
  aim(tab, angle, strength)
  tab.click("Putt")
  let_balls_stop()
}

pub fn finish_first_set(tab: BrowserTab) {
  for (angle, strength) in [(-45, 70), (-63, 70), (36, 38), (-126, 53)] {
    putt(tab, angle, strength)
  }
}

pub fn shown_aim(tab: BrowserTab) -> Text { tab.texts(css(".sliders b")).join(" ") }

// Where each ball is drawn, as "x y", or "gone".
pub fn balls(tab: BrowserTab) -> List<Text> {
  ["marge", "dex", "ola", "juno", "rory"].map(name => {
    ball = css(".green.member-{name} .ball")
    if tab.count(ball) == 0 { return "gone" }
    "{tab.attribute(ball, "cx") else ""} {tab.attribute(ball, "cy") else ""}"
  })
}

pub fn totals(tab: BrowserTab) -> Text { tab.texts(css(".totals")).join("") }
