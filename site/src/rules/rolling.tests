import ./green { Corner, all_cells, from_plan }
import ./samples { is_in_solid }
import ./stroke { Angle, Strength }

const lawn = from_plan("O.... ..... ..... ..... ..... ..... ..T..")

fn putt(green: Green, angle: Angle, strength: Strength) -> Ending {
  ending(green, green.tee.center(), Stroke { angle, strength })
}

fn rest(green: Green, angle: Angle, strength: Strength) -> Spot {
  :rests(spot) = putt(green, angle, strength) else panic("the ball didn't come to rest")
  spot
}

test "on grass, a ball rolls about 11 units for each point of strength" {
  strength = each(5, 20, 50)
  spot = rest(lawn, 0, strength)
  expect spot.x == 250
  expect F64(650 - spot.y).is_near(F64(strength) * 11.1, 5.0)
}

test "a wall sends a ball back, more slowly" {
  // Of its 555 units, 322 are left at the wall, and it keeps 0.6 × 0.6 of those.
  spot = rest(lawn, 90, 50)
  expect spot.y == 650 and F64(spot.x).is_near(483.0 - 116.0, 5.0)
}

test "a ball that runs along a wall doesn't catch on its joints" {
  :rests(spot) =
    ending(lawn, Spot { x: 483, y: 650 }, Stroke { angle: 1, strength: 50 }) else panic("no rest")
  expect spot.x > 470 and spot.y < 100
}

test "a ball that's putted gently into a corner is parked there" {
  :rests(spot) =
    ending(lawn, Spot { x: 383, y: 117 }, Stroke { angle: 45, strength: 25 }) else panic("no rest")
  expect spot.x > 430 and spot.y < 70
}

test "a bank turns a ball round the corner" {
  var banked = lawn
  banked.tee = Cell { column: 4, row: 3 }
  banked.lay(Cell { column: 4, row: 0 }, :bank(:north_east))
  expect rest(banked, 0, 60).x < 250
}

test "sand holds a ball, and ice lets it run" {
  expect 500 < rest(from_plan("O.... ..... ..... ..... ..... sssss ..T.."), 0, 50).y < 600
  expect rest(from_plan("O.... ..... ..... ..... iiiii iiiii ..T.."), 0, 10).y < 400
}

test "a slope returns a weak putt, and lets a strong one over" {
  hill = from_plan("O.... ..... ..... vvvvv vvvvv ..... ..T..")
  expect rest(hill, 0, 30).y > 500
  expect rest(hill, 0, 60).y < 300
}

test "a ball settles against the wall at the foot of a slope" {
  ramp = from_plan("O.... ..... ..... ..... ..... ..... ..T>>")
  trip = path(ramp, ramp.tee.center(), Stroke { angle: 90, strength: 8 })
  expect trip.ending == :rests(Spot { x: 483, y: 650 })
  expect trip.points.size < most_ticks
}

test "a drum sends a ball back with all of its speed" {
  // It has 333 units, and meets the drum after 251.
  spot = rest(from_plan("O.... ..... ..... ..d.. ..... ..... ..T.."), 0, 30)
  expect F64(spot.y).is_near(399.0 + 82.0, 5.0)
}

test "a ball drops unless it's short or too fast" {
  short = from_plan("..... sssss sssss ..... ..O.. ..... ..T..")
  expect putt(short, 0, 15) is :rests(_)
  expect putt(short, 0, each(16, 50)) == :drops
  expect putt(short, 0, 70) is :rests(_)
}

expect putt(from_plan("O.... ..... ..... ..w.. ..... ..... ..T.."), 0, 100) == :splashes

type Place = Int where 0 <= it < 35

test "no ball enters a wall or a drum or rests in water, and its path ends as the roll does" (
  changes: List<(Place, Tile)>,
  strokes: List<Stroke>,
) {
  var course = lawn
  for (place, tile) in changes {
    if all_cells[place] != lawn.tee { course.lay(all_cells[place], tile) }
  }

  var spot = course.tee.center()
  for stroke in strokes {
    trip = path(course, spot, stroke)
    expect trip.points.all(point => course.tile(cell_at(point)) != :wall)
    expect not trip.points.any(
      point => course.tile(cell_at(point)) == :drum and is_in_solid(course, point)
    )
    expect trip.ending == ending(course, spot, stroke)
    if trip.ending is :rests(next) { spot = next }
    expect course.tile(cell_at(spot.vector())) != :water
  }
}

// It has a bank in each corner, and drums that are beside a wall, a bank and each other.
fn cramped() -> Green {
  var course = from_plan(".d... ..... ...dd ..T.. ..... v...i v<#Oi")
  for (place, corner) in [
    (0, Corner.north_west),
    (4, :north_east),
    (30, :south_west),
    (34, :south_east),
  ] {
    course.lay(all_cells[place], :bank(corner))
  }

  course
}

test "the solid parts of a green are told from the open ones" {
  for (x, y) in [(40, 40), (460, 40), (40, 660), (460, 660), (150, 81), (250, 601), (-1, 350)] {
    expect is_in_solid(cramped(), Spot { x, y }.vector())
  }

  for (x, y) in [(60, 60), (440, 60), (60, 640), (440, 640), (150, 83), (250, 599), (1, 350)] {
    expect not is_in_solid(cramped(), Spot { x, y }.vector())
  }
}

test "at no angle does a ball get behind a bank, or get squeezed into a drum" {
  course = cramped()
  strength = each(30, 100)
  from = all_cells[each(2, 6, 9, 17, 26)].center()
  for angle in -179..=180 {
    trip = path(course, from, Stroke { angle, strength })
    expect trip.points.all(point => not is_in_solid(course, point))
  }
}
