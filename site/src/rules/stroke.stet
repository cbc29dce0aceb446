// A stroke is the one angle and the one strength that every ball is given.
import ./vector { Vector }

// In degrees, clockwise from straight up the screen.
pub type Angle = Int where 0 <= it < 360

// On level grass, a ball rolls a distance that's in proportion to this.
pub type Strength = Int where 1 <= it <= 100

pub data Stroke { angle: Angle, strength: Strength }

// The direction of the stroke, with a length of 1.
pub fn Stroke.heading(self) -> Vector {
  radians = F64(@angle).to_radians()
  Vector { x: radians.sin(), y: -radians.cos() }
}

// The angle wraps round, and the strength stops at its limits.
pub fn Stroke.adjusted(self, turn: Int = 0, harder: Int = 0) -> Stroke {
  Stroke { angle: (@angle + turn).floor_mod(360), strength: (@strength + harder).clamp(1, 100) }
}

// The stroke along an arrow, where a length of 1 is full strength.
pub fn Stroke.along(arrow: Vector) -> Stroke {
  Stroke {
    angle: arrow.x.atan2(-arrow.y).to_degrees().round().to_int_clamped().floor_mod(360),
    strength: (arrow.length() * 100.0).round().to_int_clamped(1, 100),
  }
}
