// The part of a roll that a player is shown in advance. A gentle stroke is shown to its end, and a
// hard one is partly a gamble.
import ./rolling { Ending, Path }
import ./vector { Vector }

const reach = 650.0

// `ending` is none if the ball rolls on past the last point.
pub data Guide { points: List<Vector>, ending: Ending? }

pub fn along(path: Path) -> Guide {
  var length = 0.0
  for i in 1..path.points.size {
    length += (path.points[i] - path.points[i - 1]).length()
    if length > reach { return Guide { points: path.points[..i], ending: none } }
  }

  whole(path)
}

pub fn whole(path: Path) -> Guide { Guide { points: path.points, ending: path.ending } }

test "a guide gives away the ending only if it reaches that far" {
  points = List.filled_by(8, i => Vector { x: F64(100 * i) })
  expect along(Path { points, ending: :drops }) == Guide { points: points[..7], ending: none }
  expect along(Path { points: points[..7], ending: :drops }).ending == :drops
}
