import ./green { all_cells, from_plan }
import ./stroke { Angle, Strength }

const lawn = from_plan("O.... ..... ..... ..... ..... ..... ..T..")

fn putt(green: Green, angle: Angle, strength: Strength) -> Ending {
  ending(green, green.tee.center(), Stroke { angle, strength })
}

fn rest(green: Green, angle: Angle, strength: Strength) -> Spot {
  :rests(spot) = putt(green, angle, strength) else panic("the ball didn't come to rest")
  spot
}

test "on grass, a ball rolls about 11 units for each point of strength" {
  strength = each(5, 20, 50)
  spot = rest(lawn, 0, strength)
  expect spot.x == 250
  expect F64(650 - spot.y).is_near(F64(strength) * 11.1, 5.0)
}

test "a wall sends a ball back, more slowly" {
  // Of its 555 units, 322 are left at the wall, and it keeps 0.6 × 0.6 of those.
  spot = rest(lawn, 90, 50)
  expect spot.y == 650 and F64(spot.x).is_near(483.0 - 116.0, 5.0)
}

test "a ball that runs along a wall doesn't catch on its joints" {
  :rests(spot) =
    ending(lawn, Spot { x: 483, y: 650 }, Stroke { angle: 1, strength: 50 }) else panic("no rest")
  expect spot.x > 470 and spot.y < 100
}

test "a ball that's putted gently into a corner is parked there" {
  :rests(spot) =
    ending(lawn, Spot { x: 383, y: 117 }, Stroke { angle: 45, strength: 25 }) else panic("no rest")
  expect spot.x > 430 and spot.y < 70
}

test "a bank turns a ball round the corner" {
  var banked = lawn
  banked.tee = Cell { column: 4, row: 3 }
  banked.lay(Cell { column: 4, row: 0 }, :bank(:north_east))
  expect rest(banked, 0, 60).x < 250
}

test "sand holds a ball, and ice lets it run" {
  expect 500 < rest(from_plan("O.... ..... ..... ..... ..... sssss ..T.."), 0, 50).y < 600
  expect rest(from_plan("O.... ..... ..... ..... iiiii iiiii ..T.."), 0, 10).y < 400
}

test "a slope returns a weak putt, and lets a strong one over" {
  hill = from_plan("O.... ..... ..... vvvvv vvvvv ..... ..T..")
  expect rest(hill, 0, 30).y > 500
  expect rest(hill, 0, 60).y < 300
}

test "a ball settles against the wall at the foot of a slope" {
  ramp = from_plan("O.... ..... ..... ..... ..... ..... ..T>>")
  trip = path(ramp, ramp.tee.center(), Stroke { angle: 90, strength: 8 })
  expect trip.ending == :rests(Spot { x: 483, y: 650 })
  expect trip.points.size < most_ticks
}

test "a drum sends a ball back with all of its speed" {
  // It has 333 units, and meets the drum after 251.
  spot = rest(from_plan("O.... ..... ..... ..d.. ..... ..... ..T.."), 0, 30)
  expect F64(spot.y).is_near(399.0 + 82.0, 5.0)
}

test "a ball drops unless it's short or too fast" {
  short = from_plan("..... sssss sssss ..... ..O.. ..... ..T..")
  expect putt(short, 0, 15) is :rests(_)
  expect putt(short, 0, each(16, 50)) == :drops
  expect putt(short, 0, 70) is :rests(_)
}

expect putt(from_plan("O.... ..... ..... ..w.. ..... ..... ..T.."), 0, 100) == :splashes

type Place = Int where 0 <= it < 35

test "no ball enters a wall or rests in water, and its path ends as the roll does" (
  changes: List<(Place, Tile)>,
  strokes: List<Stroke>,
) {
  var course = lawn
  for (place, tile) in changes {
    if all_cells[place] != lawn.tee { course.lay(all_cells[place], tile) }
  }

  var spot = course.tee.center()
  for stroke in strokes {
    trip = path(course, spot, stroke)
    expect trip.points.all(point => course.tile(cell_at(point)) != :wall)
    expect trip.ending == ending(course, spot, stroke)
    if trip.ending is :rests(next) { spot = next }
    expect course.tile(cell_at(spot.vector())) != :water
  }
}
