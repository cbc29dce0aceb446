// Greens that are simple enough to work out by hand, for the other tests.
import ./green { Green, from_plan }
import ./stroke { Stroke }

// It moves a ball one cell up the screen.
pub const nudge = Stroke { angle: 0, strength: 9 }

// The cups are 2, 1, 4, 2 and 3 nudges from the tees.
pub const ladders: [Green; 5] = [
  from_plan("..... ..... ..... ..... ..O.. ..... ..T.."),
  from_plan("..... ..... ..... ..... ..... .O... .T..."),
  from_plan("..... ..... ...O. ..... ..... ..... ...T."),
  from_plan("..... ..... ..... ..O.. ..... ..Tw. ....."),
  from_plan("..... ..... ..... O.... ..... ..... T...."),
]
