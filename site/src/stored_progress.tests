// Building, reading and damaging the saved progress behind the page's back, for the page tests.
import json
import test_tabs { BrowserTab }
import ./rules/progress { Progress }
import ./rules/stroke { Stroke }
import ./rules/tally { Tally }
import ./rules/tour { SetNumber }

// Saved text that has only this one round.
pub fn progress_with(card: [Stroke], tally: Tally? = none, set: SetNumber = 1) -> Text {
  var progress = Progress {}
  progress.cards[set] = card
  if tally is some(given) { progress.tallies[set] = given }
  json.encode(progress)
}

pub fn saved_text(tab: BrowserTab) -> Text? { tab.stored(:local, "progress") }

// The card that's saved for the first set.
pub fn saved_card(tab: BrowserTab) -> List<Stroke> {
  json.decode<Progress>(saved_text(tab) else `{}`).cards.get(1) else []
}

// Saves as another tab would. A tab that's frozen, or in the browser's cache, doesn't hear of that.
pub fn overwrite(tab: BrowserTab, text: Str?, is_heard: Bool = true) {
  tab.store(:local, "progress", text, is_heard: is_heard)
}

pub type Damage = erased | not_json | spoiled(sound: Text, unsound: Text)

pub const no_cards = Damage.spoiled(`"cards"`, `"carts"`)
pub const no_tallies = Damage.spoiled(`"tallies":`, `"x":`)

// Each of these loses a card of the first set that begins with the builder's first two strokes.
pub const card_losses: List<Damage> = [
  :erased,
  :not_json,
  no_cards,
  :spoiled("[[1,", "[[null,"),       // The set's number.
  :spoiled("[[1,", `[[1,"banjo",`),  // The whole card.
  :spoiled("-45", "-450"),           // The first stroke.
  :spoiled("-63", "-630"),           // The second.
]

// The test fails if there was nothing there to damage.
pub fn damage(tab: BrowserTab, how: Damage, is_heard: Bool = true) {
  text = saved_text(tab) else panic("nothing was saved")
  left: Text? = match how {
    :erased => none
    :not_json => text.first_bytes(40)
    :spoiled(sound, unsound) => text.replace(sound, unsound)
  }

  expect left != text
  overwrite(tab, left, is_heard: is_heard)
}
