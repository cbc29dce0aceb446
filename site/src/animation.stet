// What plays out in time: a stroke's roll, with its sound, and the builder's demonstration.
import ./current
import ./rules/music
import ./rules/rolling { ticks_a_second }
import ./rules/scoring
import ./speaker

// After the last ball stops, there's a moment to see it drop or splash.
const closing_ticks = 40

// The builder shows its guides for this long before each stroke.
const time_to_line_up = 1400ms

// How much of the shot has been shown.
pub var tick = 0

// Those who have been seen to arrive.
pub live present = current.playing.map(playing => scoring.arrivals(playing.shown())) else []

live is_watching = current.playing?.demonstration is not none
live is_rolling = current.playing?.shot is not none

pub fn start_watching() {
  speaker.hush()
  current.cue(:start_watching)
}

pub fn stop_watching() {
  speaker.hush()
  current.cue(:stop_watching)
}

task play_for_builder {
  run while @is_watching and not @is_rolling

  await sleep(time_to_line_up)
  current.cue(:let_builder_putt)
}

task show_shot {
  run while @is_rolling

  shot = current.playing?.shot else return
  @tick = 0
  speaker.play(music.of_shot(shot))
  var last_frame = await Window.next_frame()
  var seconds = 0.0
  while @tick < shot.ticks() + closing_ticks {
    now = await Window.next_frame()

    // A hidden tab gets no frames, so a long gap counts as a short one.
    seconds += min(now - last_frame, 250.0) / 1000.0
    last_frame = now
    @tick = (seconds * F64(ticks_a_second)).to_int_clamped()
  }

  current.cue(:settle)
  if @present != scoring.arrivals(shot.before) { speaker.play(music.tune(@present)) }
}
