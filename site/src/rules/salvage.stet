// Reads saved text, which may be damaged.
import json { Json }
import ./awards { Award }
import ./progress { Progress }
import ./score { Score }
import ./stroke { Stroke }
import ./tally { Tally }
import ./tour { SetNumber }

// Reads all that it can of saved text, since the next save replaces whatever is left unread.
pub fn from_text(text: Str) -> Progress? { json.try_decode<Progress>(text) else by_parts(text) }

pub proof fn reads_back(progress: Progress) { claim from_text(json.encode(progress)) == progress }

// A Map is saved as a list of [key, value] pairs, and each of those is read by itself.
fn by_parts(text: Str) -> Progress? {
  saved = json.parse(text) catch _ { return none }
  var progress = Progress {
    last_set: part<SetNumber>(saved.at("last_set")) else 1,
    cut_short: part<Set<Int>>(saved.at("cut_short")) else Set(),
  }

  for pair in saved.at("cards").as_list() else json.no_items {
    number = part<Int>(pair.item(0)) else continue
    progress.cards[number] = read_card(pair.item(1))
    if part<List<Stroke>>(pair.item(1)) is none { progress.cut_short.add(number) }
  }

  for pair in saved.at("bests").as_list() else json.no_items {
    number = part<Int>(pair.item(0)) else continue
    progress.bests[number] = read_best(pair.item(1)) else continue
  }

  for pair in saved.at("tallies").as_list() else json.no_items {
    number = part<Int>(pair.item(0)) else continue
    progress.tallies[number] = read_tally(pair.item(1))
  }

  progress
}

// A best outlives a spoiled count of its tips.
fn read_best(saved: json.Node) -> Score? {
  Score {
    strokes: try part<Int>(saved.at("strokes")),
    wait: try part<Int>(saved.at("wait")),
    award: try part<Award>(saved.at("award")),
    tips: part<Size>(saved.at("tips")) else 0,
  }
}

// A spoiled route costs no tip, and a spoiled tip no other.
fn read_tally(saved: json.Node) -> Tally {
  var tally = Tally {
    route: part<List<Stroke>>(saved.at("route")) else [],
    earlier_route: part<List<Stroke>>(saved.at("earlier_route")) else [],
    fresh_start_at: part<Size>(saved.at("clearings")) else 0,
  }

  // An unused mulligan isn't written at all, so one whose number is spoiled has still been used.
  if saved.at("mulligan").has_value() { tally.mulligan = part<Size>(saved.at("mulligan")) else 0 }

  for item in saved.at("shown_after").as_list() else json.no_items {
    tally.shown_after.add(part<Size>(item) else continue)
  }

  tally
}

// The strokes after an impossible one go too, since they'd be played from the wrong places.
fn read_card(saved: json.Node) -> List<Stroke> {
  var card = List<Stroke>()
  for item in saved.as_list() else json.no_items { card.push(part<Stroke>(item) else break) }
  card
}

fn part<T: Json + Owned>(saved: json.Node) -> T? { json.try_decode<T>(saved.json()) }
