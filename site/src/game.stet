// The state of the page: the set that's on offer, the round on it, and the stroke being aimed.
import page
import router
import worker
import widgets/toasts
import ./builder/builder
import ./builder/search
import ./current
import ./rules/music
import ./rules/rolling { ticks_a_second }
import ./rules/scoring
import ./rules/session { Session }
import ./rules/stroke { Stroke }
import ./rules/tip
import ./rules/tour { SetNumber }
import ./saved
import ./speaker

const opening_aim = Stroke { angle: 0, strength: 25 }

// After the last ball stops, there's a moment to see it drop or splash.
const closing_ticks = 40

// The builder shows its guides for this long before each stroke.
const time_to_line_up = 1400ms

live set_in_address = tour.parse(router.query("set") else "")
pub live set_number: SetNumber = @set_in_address else saved.opening_set

// Whenever there are greens to play, the address would give anyone else the same ones.
tested claim if current.playing is not none { router.query("set")?.to_int() == @set_number }

pub var has_failed = false

var own_aim = opening_aim
pub live aim = current.playing?.builders_stroke() else @own_aim

// How much of the shot has been shown.
pub var tick = 0

pub live can_putt = current.playing?.can_putt() else false
pub live can_take_mulligan = current.playing?.can_take_mulligan() else false
pub live present = current.playing.map(playing => scoring.arrivals(playing.shown())) else []
live is_watching = current.playing?.demonstration is not none
live is_rolling = current.playing?.shot is not none
live is_pacing = current.playing?.roadie == :pacing

task name_set_in_address {
  run while @set_in_address is none

  router.replace(router.with_current_query("?set={@set_number}"))
}

// No set is known to fail, and hardly any search. So this is a port, by which a test can have the
// builder or the roadie give up.
pub port Patience {
  drafts(number: SetNumber) pure -> Int
  longest_plan() pure -> Int
}

pub data UsualPatience {}

pub UsualPatience is Patience {
  fn drafts(self, _number: SetNumber) -> Int { builder.most_drafts }
  fn longest_plan(self) -> Int { tip.longest_plan }
}

task build_set {
  restart on @set_number

  number = @set_number
  drafts = Patience.drafts(number)
  leave_round()
  current.clear()
  @has_failed = false

  // If no worker can be started, the page stands still for a moment and builds the set itself.
  offer = await worker.run(() => builder.build(number, drafts: drafts))
    else builder.build(number, drafts: drafts)
  @has_failed = offer is none
  if offer is some(found) { current.resume(number, found) }
}

pub fn open_set(number: SetNumber) {
  if number != @set_number { router.push("?set={number}") }
}

// These numbers are past the tour, and too small to be dates.
pub fn random_set() -> SetNumber { 1000 + Random.below(999_000) }

pub fn aim_at(stroke: Stroke) {
  if not @is_watching { @own_aim = stroke }
}

// Space then putts, and doesn't press whatever was last clicked.
pub fn focus_on_putt() {
  if page.exists("#putt") { Window.focus("putt") }
}

pub fn putt() {
  if not @can_putt { return }
  @tick = 0
  current.putt(@own_aim)
  playing = current.playing else return
  if saved.record(@set_number, playing) { merge_saved_tally() } else { explain_refusal() }
}

// The save may have tips that this tab has missed, and it's those that decide the record.
fn merge_saved_tally() { current.merge_tally(saved.tally(@set_number)) }

// Looks for a save that this tab hasn't heard of, and takes in its tally unless the tab is behind.
// A tally can outlast its card, and is then the only sign of another tab's mulligan or fresh start.
pub fn refresh_tally() {
  if current.playing is none { return }
  saved.read_again()
  if not is_behind() { merge_saved_tally() }
}

fn is_behind() -> Bool {
  current.playing is some(playing) and saved.standing_of(@set_number, playing) == :behind
}

// It's saved first, so that one that's refused takes nothing back.
pub fn take_mulligan() {
  if not @can_take_mulligan { return }
  refresh_tally()
  if is_behind() { return explain_refusal() }
  playing = current.playing else return
  if not saved.take_mulligan(@set_number, playing) { return explain_refusal() }
  @own_aim = playing.round.card[playing.round.card.size - 1]
  current.take_mulligan()
  focus_on_putt()
}

pub fn ask_roadie() {
  if not @can_putt { return }
  refresh_tally()
  if is_behind() { explain_refusal() } else { current.cue(:ask_roadie) }
}

// Whatever calls off the search stops this task, and its worker with it.
task pace_it_out {
  run while @is_pacing

  playing = current.playing else return
  var found: List<Stroke>? = none
  if playing.known_tip() is none {
    (round, longest) = (copy playing.round, Patience.longest_plan())
    found = await worker.run(() => search.plan(round, longest)) else search.plan(round, longest)
  }

  hear_roadie(found else [])
}

// A tip is tried on a copy and saved first, so that one that's refused is neither shown nor
// counted.
fn hear_roadie(found: [Stroke]) {
  var advised = copy current.playing else return
  advised.hear_roadie(found)
  if advised.roadies_stroke() is some(stroke) {
    if not saved.record(@set_number, advised) { return explain_refusal() }
    @own_aim = stroke
    focus_on_putt()
  }

  current.hear_roadie(found)
}

// `given_up` is the round as it stood when the player was asked.
pub fn start_over(given_up: Session) {
  refresh_tally()
  playing = current.playing else return
  if playing.is_unchanged_since(given_up) and saved.tear_up(@set_number, playing) {
    leave_round()

    // Tearing up has marked the save with this fresh start. The new round needs the same mark, or
    // it would be behind its own save.
    current.start_over(saved.tally(@set_number).fresh_start_at)
  } else {
    explain_refusal()
  }
}

// A save that's refused has read the newer card, so `follow_other_tabs` is about to show that.
fn explain_refusal() {
  toasts.show("That didn't count, because this round has moved on in another tab.", kind: :warning)
}

pub fn play_again() {
  refresh_tally()
  playing = current.playing else return
  if is_finished() { start_over(playing) }
}

fn is_finished() -> Bool {
  claim result == (current.playing is some(playing) and playing.round.is_finished())

  current.playing?.round.is_finished() else false
}

fn leave_round() {
  speaker.hush()
  @own_aim = opening_aim
}

// Two tabs on one set share its round. Otherwise each would save its card over the other's.
task follow_other_tabs {
  restart on saved.changes_by_other_tabs

  // An open round outlives its saved card.
  claim before current.resume(set) {
    saved.standing_of(set) returned :behind or saved.standing_of(set) returned :up_to_date
  }

  number = @set_number
  playing = copy current.playing else return
  if saved.standing_of(number, playing) == :lost { return }
  is_same_round = saved.is_same_round(number, playing)
  if is_same_round and saved.card(number) == playing.round.card { return merge_saved_tally() }
  leave_round()
  current.resume(number, playing.offer)

  // The other tab may have played on from a save that had lost its tips or its mulligan.
  if is_same_round { current.merge_tally(playing.tally) }
}

pub fn start_watching() {
  speaker.hush()
  current.cue(:start_watching)
}

pub fn stop_watching() {
  speaker.hush()
  current.cue(:stop_watching)
}

task play_for_builder {
  run while @is_watching and not @is_rolling

  await sleep(time_to_line_up)
  @tick = 0
  current.cue(:let_builder_putt)
}

task show_shot {
  run while @is_rolling

  shot = current.playing?.shot else return
  speaker.play(music.of_shot(shot))
  var last_frame = await Window.next_frame()
  var seconds = 0.0
  while @tick < shot.ticks() + closing_ticks {
    now = await Window.next_frame()

    // A hidden tab gets no frames, so a long gap counts as a short one.
    seconds += min(now - last_frame, 250.0) / 1000.0
    last_frame = now
    @tick = (seconds * F64(ticks_a_second)).to_int_clamped()
  }

  current.cue(:settle)
  if @present != scoring.arrivals(shot.before) { speaker.play(music.tune(@present)) }
}
