// Greens and strokes that are simple enough to work out by hand, and a judge of where a ball may
// be, for the other tests.
import ./green { Green, from_plan }
import ./stroke { Stroke }
import ./vector { Vector }

// It moves a ball one cell up the screen.
pub const nudge = Stroke { angle: 0, strength: 9 }

// It moves a ball a tenth of a cell down the screen, and brings nobody in.
pub const slip = Stroke { angle: 180, strength: 1 }

// The cups are 2, 1, 4, 2 and 3 nudges from the tees.
pub const ladders: [Green; 5] = [
  from_plan("..... ..... ..... ..... ..O.. ..... ..T.."),
  from_plan("..... ..... ..... ..... ..... .O... .T..."),
  from_plan("..... ..... ...O. ..... ..... ..... ...T."),
  from_plan("..... ..... ..... ..O.. ..... ..Tw. ....."),
  from_plan("..... ..... ..... O.... ..... ..... T...."),
]

// Whether a ball's center is in a wall, behind a bank's face or inside a drum. It shares no
// geometry with the physics that it judges.
pub fn is_in_solid(course: Green, point: Vector) -> Bool {
  if not (0.0 <= point.x < 500.0 and 0.0 <= point.y < 700.0) { return true }
  (column, row) = (point.x.to_int_clamped() / 100, point.y.to_int_clamped() / 100)
  (across, down) = (point.x - F64(100 * column + 50), point.y - F64(100 * row + 50))
  match course.tiles[5 * row + column] {
    :wall => true
    :drum => across * across + down * down <= 32.0 * 32.0
    :bank(:north_west) => across + down <= 0.0
    :bank(:north_east) => across >= down
    :bank(:south_east) => across + down >= 0.0
    :bank(:south_west) => across <= down
    else => false
  }
}
