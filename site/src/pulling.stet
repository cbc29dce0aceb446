// Aiming by dragging: the player pulls back, as on a catapult, and lets go to putt.
import ./aiming
import ./current
import ./game
import ./rules/stroke { Stroke }
import ./rules/vector { Vector }

// These are in screen pixels. A pull that's shorter than the slack is only a click.
pub const slack = 12.0
const full_pull = 190.0

pub data Pull { pointer: Int, start: Vector, end: Vector, aim_before: Stroke }

pub var pull: Pull? = none

pub fn Pull.stroke(self) -> Stroke? {
  arrow = @start - @end
  length = arrow.length()
  if length <= slack { return none }
  Stroke.along(arrow / length * ((length - slack) / (full_pull - slack)))
}

fn place(event: PointerEvent) -> Vector { Vector { x: event.client_x, y: event.client_y } }

pub fn begin(event: PointerEvent) {
  if @pull is not none or event.button != 0 or not game.can_putt { return }
  @pull = Pull { pointer: event.id, start: place(event), end: place(event), aim_before: aiming.aim }
}

pub fn follow(event: PointerEvent) {
  held = @pull else return
  if held.pointer != event.id { return }
  moved = Pull { ..held, end: place(event) }
  @pull = moved
  aiming.aim_at(moved.stroke() else moved.aim_before)
}

pub fn release(event: PointerEvent) {
  held = @pull else return
  if held.pointer != event.id { return }
  @pull = none
  if held.stroke() is not none { game.putt() }
}

pub fn cancel() {
  if @pull.take() is some(held) { aiming.aim_at(held.aim_before) }
}

// A pull is for the balls as they lay when it began. If anything has moved them since, such as a
// key or another tab, then letting go mustn't play a stroke. Nor must it play a tip that has just
// taken over the aim.
task drop_stale_pull {
  restart on game.can_putt, current.playing?.round.card, current.playing?.roadies_stroke()

  @pull = none
}

// A button that's let go in another window may never be reported.
task cancel_on_leaving {
  loop {
    await Window.wait_for(["blur"])
    cancel()
  }
}
