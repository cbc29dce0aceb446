// The stroke that's being aimed.
import page
import ./current
import ./rules/stroke { Stroke }

const opening_aim = Stroke { angle: 0, strength: 25 }

var own_aim = opening_aim

// While the builder is being watched it's the builder's, and the player's own keeps.
pub live aim = current.playing?.builders_stroke() else @own_aim

pub fn aim_at(stroke: Stroke) {
  if current.playing?.demonstration is none { @own_aim = stroke }
}

pub fn reset() { @own_aim = opening_aim }

// Space then putts, and doesn't press whatever was last clicked.
pub fn focus_on_putt() {
  if page.exists("#putt") { Window.focus("putt") }
}
