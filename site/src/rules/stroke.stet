// A stroke is the one angle and the one strength that every ball is given.
import json { Json }
import ./vector { Vector }

// In degrees to the right of straight up the screen.
pub type Angle = Int where -179 <= it <= 180

// On level grass, a ball rolls a distance that's in proportion to this.
pub type Strength = Int where 1 <= it <= 100

pub data Stroke { angle: Angle, strength: Strength }
pub Stroke is Json

// The direction of the stroke, with a length of 1.
pub fn Stroke.heading(self) -> Vector {
  radians = F64(@angle).to_radians()
  Vector { x: radians.sin(), y: -radians.cos() }
}

// The angle wraps round, and the strength stops at its limits.
pub fn Stroke.adjusted(self, turn: Int = 0, harder: Int = 0) -> Stroke {
  Stroke { angle: wrapped(@angle + turn), strength: (@strength + harder).clamp(1, 100) }
}

// The stroke along an arrow, where a length of 1 is full strength.
pub fn Stroke.along(arrow: Vector) -> Stroke {
  Stroke {
    angle: wrapped(arrow.x.atan2(-arrow.y).to_degrees().round().to_int_clamped()),
    strength: (arrow.length() * 100.0).round().to_int_clamped(1, 100),
  }
}

fn wrapped(degrees: Int) -> Angle { (degrees + 179).floor_mod(360) - 179 }

pub fn Stroke.angle_in_words(self) -> Text {
  match @angle {
    0 => "straight up"
    180 => "straight down"
    1..=179 => "{@angle}° right"
    else => "{-@angle}° left"
  }
}
