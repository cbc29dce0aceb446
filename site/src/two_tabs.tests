// Two tabs are used at once, and compared with a plain list of strokes for each tab and each set.
import json
import random
import test_tabs { BrowserTab, wait }
import ./builder/builder
import ./player { aim, balls, choose, let_balls_stop, open_game, reload, start_over, totals }
import ./rules/offer { Offer }
import ./rules/progress { Progress }
import ./rules/round { replay }
import ./rules/salvage
import ./rules/samples { slip }
import ./rules/scoring { arrivals }
import ./rules/stroke { Stroke }
import ./stored_progress { damage, overwrite, saved_text }

with test_tabs

// A slip is there to be taken back, since most of the builder's strokes bring someone in.
type Move = putt | slip | mulligan | reload | change_set | start_over | watch | ask | erase | spoil
type Doing = aiming | rolling | watching

const players_moves: List<Move> = [
  :putt, :putt, :putt, :putt, :putt, :reload, :change_set, :start_over, :watch,
]

// What a round has had besides its strokes.
type Help = tip(strokes_before: Int, is_after_mulligan: Bool) | mulligan

fn count_tips(help: Set<Help>) -> Int { help.keys().count(it => it != :mulligan) }

// `set` is an index into the model's offers and saves.
data Seat {
  tab: BrowserTab,
  set: Int = 0,
  card: List<Stroke> = [],
  doing: Doing = :aiming,
  help: Set<Help> = Set(),
}

data Model {
  offers: List<Offer>,
  cards: List<List<Stroke>>,
  help: List<Set<Help>>,
  seats: List<Seat>,
  mulligans: Int = 0,
}

// A card that changes interrupts whatever was being shown of its set.
fn Model.write(edit self, set: Int, card: List<Stroke>, help: Set<Help>) {
  @cards[set] = card
  for item in help { @help[set].add(item) }
  for edit seat in @seats {
    if seat.set != set { continue }

    // A round keeps its tips and its mulligan, even if the save has lost them.
    if not card.starts_with(seat.card) { seat.help = Set() }
    for item in @help[set] { seat.help.add(item) }
    if seat.card != card { seat = Seat { ..seat, card, doing: :aiming } }
  }
}

fn Model.start_over(edit self, set: Int) {
  @help[set] = Set()
  for edit seat in @seats {
    if seat.set == set { seat = Seat { tab: seat.tab, set } }
  }

  @write(set, [], Set())
}

// Makes the move in both the tab and the model, unless the page has no control for it just now.
fn Model.make(edit self, who: Int, move: Move) {
  Seat { tab, set, card, doing, help } = copy @seats[who]
  offer = copy @offers[set]
  round = replay(offer.greens, card)
  shows_result = doing == :aiming and round.is_finished()
  match move {
    :putt | :slip => if doing != :watching and not shows_result {
      stroke = if move == :slip { slip } else { offer.route[card.size % offer.route.size] }
      aim(tab, stroke.angle, stroke.strength)
      tab.press("space")
      if doing == :aiming { @write(set, card + [stroke], help) }
      @seats[who].doing = :rolling
    }
    :ask => if doing != :watching and not shows_result {
      tab.press_in("Ask the roadie", "enter")
      tab.focus("Putt")
      if not offer.route.starts_with(card) { wait(100ms) }
      tip = Help.tip(card.size, help.has(:mulligan))
      if doing == :aiming { @write(set, card, Set.of(help.keys() + [tip])) }
    }
    :mulligan => if doing != :watching and not shows_result {
      shorter = card[..max(card.size - 1, 0)]
      is_allowed = doing == :aiming
        and not card.is_empty()
        and not help.has(:mulligan)
        and arrivals(replay(offer.greens, shorter)) == arrivals(round)
      expect tab.is_disabled("Mulligan") == not is_allowed
      if is_allowed {
        tab.click("Mulligan")
        @write(set, shorter, Set.of(help.keys() + [Help.mulligan]))
        @mulligans += 1
      }
    }
    :start_over => if doing != :watching and not (card.is_empty() and help.is_empty()) {
      choose(tab, if shows_result { "Play again" } else { "Start over" })
      if not shows_result { choose(tab, "Tear up the card") }
      @start_over(set)
    }
    :watch => {
      choose(tab, if doing == :watching { "Back to my round" } else { "Watch the builder" })
      @seats[who].doing = if doing == :watching { :aiming } else { :watching }
    }
    :reload => {
      reload(tab)
      @seats[who] = Seat { tab, set, card: @cards[set], help: @help[set] }
    }
    :change_set => {
      choose(tab, "Sets")
      choose(tab, ["Set 2: Garage Days", "Set 1: Sound Check"][set])
      wait(100ms)
      @seats[who] = Seat { tab, set: 1 - set, card: @cards[1 - set], help: @help[1 - set] }
    }

    // These two change what's saved, and no tab's round.
    :erase => {
      overwrite(tab, none)
      @cards = [[], []]
      @help = [Set(), Set()]
    }
    :spoil => if @cards[set].last() is some(last) {
      stroke = copy last
      damage(tab, :spoiled(json.encode(stroke), "null"))
      for edit saved in @cards { saved.truncate(saved.find(stroke) else continue) }
    }
  }
}

fn Model.balls(self, seat: Seat) -> List<Text> {
  replay(@offers[seat.set].greens, seat.card).balls.map(ball => {
    if ball is :in_play(spot) { "{spot.x} {spot.y}" } else { "gone" }
  })
}

// This is for a round that's the builder's route.
table record_for(tips: Int) -> Str {
  0     => "Platinum record!"
  1..=3 => "Gold record!"
  else  => "Vinyl record!"
}

fn compare_with_model(moves: [Move], seed: Int) {
  var rng = random.new(seed)
  var model = Model {
    offers: [1, 2].map(number => builder.build(number) else panic("nothing was built")),
    cards: [[], []],
    help: [Set(), Set()],
    seats: [Seat { tab: open_game("/?set=1") }, Seat { tab: open_game("/?set=1") }],
  }

  var reunions = 0
  for _ in 0..16 {
    // These take less time than any roll.
    for _ in 0..4 { model.make(rng.below(2), moves[rng.below(moves.size)]) }
    let_balls_stop()
    for edit seat in model.seats {
      if seat.doing == :rolling { seat.doing = :aiming }
    }

    text = saved_text(model.seats[0].tab) else `{}`
    expect moves.has(:spoil) or json.try_decode<Progress>(text) is not none
    stored = salvage.from_text(text) else panic("it isn't JSON")
    for set, card in model.cards { expect (stored.cards.get(set + 1) else []) == card }
    for set, help in model.help {
      expect stored.tally(set + 1).tips() == count_tips(help)
      expect (stored.tally(set + 1).mulligan is not none) == help.has(:mulligan)
    }

    for seat in model.seats {
      expect seat.tab.is_visible("The builder's card") == (seat.doing == :watching)
      if seat.doing == :watching { continue }
      expect balls(seat.tab) == model.balls(seat)
      expect totals(seat.tab).starts_with("{seat.card.size} stroke")
      var ending = List<Text>()
      if count_tips(seat.help) > 0 { ending.push(count_tips(seat.help).with_noun("tip")) }
      if seat.help.has(:mulligan) { ending.push("mulligan used") }
      expect totals(seat.tab).split_text(" · ").list()[3..].join(" · ") == ending.join(" · ")
      if seat.card == model.offers[seat.set].route {
        expect seat.tab.is_visible(record_for(count_tips(seat.help)))
        reunions += 1
      }
    }
  }

  // Otherwise these moves are too few to try what they're for.
  if moves.has(:mulligan) { expect model.mulligans > 1 } else { expect reunions > 0 }
}

test "however two tabs' moves overlap, each shows and saves just the strokes that counted" {
  set_time_limit(240s)
  compare_with_model(players_moves, each(1, 2, 3))
}

test "two tabs show and save just the strokes that counted, though the save is erased or spoiled" {
  set_time_limit(240s)
  compare_with_model(players_moves + [:putt, :putt, :erase, :spoil], each(1, 2, 3))
}

test "two tabs that ask the roadie each show and save the round's tips, and get its record" {
  set_time_limit(240s)
  (losses, seed): (List<Move>, Int) = each(([], 1), ([], 2), ([:erase, :spoil], 3), ([:erase], 4))
  compare_with_model(players_moves + [:putt, :putt, :putt, :ask, :ask, :ask, :ask] + losses, seed)
}

test "two tabs get one mulligan a round at most, and it takes back no tip or arrival" {
  set_time_limit(240s)
  (losses, seed): (List<Move>, Int) = each(([], 1), ([], 2), ([:erase], 3), ([:erase, :spoil], 4))
  mulligans: List<Move> = [:mulligan; 8]
  compare_with_model(
    players_moves
      + [:slip, :slip, :slip, :slip, :start_over, :ask, :ask, :ask]
      + mulligans
      + losses,
    seed,
  )
}
