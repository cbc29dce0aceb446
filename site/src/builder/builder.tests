import ../rules/green { Spot, all_cells }
import ../rules/rolling
import ../rules/round { Round, replay }
import ../rules/samples { is_in_solid }
import ../rules/stroke { Stroke }

expect (shapes.gentle + shapes.winding + shapes.tangled).all(shape => shape.is_connected())

test "a draft's tees and cups are on grass, and no part of a green is cut off" (number: SetNumber) {
  var rng = random.new(number)
  for course in draft(number, edit rng) {
    expect course.tile(course.tee) == :grass and course.tile(course.cup) == :grass
    expect course.is_connected()
  }
}

test "in the first set, everyone meets the hazard of their own home" {
  set = build(1) else panic("nothing was built")
  expect set.greens[0].tiles.has(:sand)
  expect set.greens[1].tiles.has(:drum)
  expect set.greens[2].tiles.any(tile => tile is :slope(_))
  expect set.greens[3].tiles.has(:water)
  expect set.greens[4].tiles.has(:ice)
}

test "a set is built, and its route finishes it" {
  set_time_limit(120s)
  set = build(each(1, 2, 3, 4, 5, 6, 7, 8, 9, 20270108, 99_999_999)) else panic("nothing was built")
  expect replay(set.greens, set.route).is_finished()
}

test "a number always gives the same set, and the next gives another" {
  expect build(1) == build(1)
  expect build(1) != build(2)
}

// Links and saved rounds name a set by its number, so a change to what's built would spoil them.
test "the tour's pars haven't changed" {
  set_time_limit(120s)
  for i, par in [6, 7, 7, 12, 10, 12, 12, 12, 12] { expect build(i + 1)?.par() == par }
}

// Tries strokes from one spot in each small square that the ball can get to.
fn can_be_holed(course: Green, start: Spot) -> Bool {
  var spots: List<Spot> = [start]
  var squares = Set<(Int, Int)>()
  while spots.pop() is some(spot) {
    if squares.has((spot.x / 25, spot.y / 25)) { continue }
    squares.add((spot.x / 25, spot.y / 25))
    for angle in -165..=180 by 15 {
      for strength in [10, 40, 100] {
        end = rolling.ending(course, spot, Stroke { angle, strength })
        if end is :drops { return true }
        if end is :rests(next) { spots.push(next) }
      }
    }
  }

  false
}

test "no ball is stranded, however badly it's played" (number: SetNumber, strokes: [Stroke; 6]) {
  set_time_limit(120s)
  var rng = random.new(number)
  played = replay(draft(number, edit rng), strokes)
  for i, ball in played.balls {
    if ball is :in_play(spot) { expect can_be_holed(played.greens[i], spot) }
  }
}

// A bank has only a face, so nothing but these walls keeps a ball from rolling in behind it.
test "every bank has walls at its back" (number: SetNumber) {
  var rng = random.new(number)
  for course in draft(number, edit rng) {
    for cell in all_cells {
      :bank(corner) = course.tile(cell) else continue
      expect course.tile(cell.moved(corner.across, 0)) == :wall
      expect course.tile(cell.moved(0, corner.down)) == :wall
    }
  }
}

test "on the builder's greens, no ball gets into a wall or a drum, or behind a bank" (
  number: SetNumber,
  strokes: [Stroke; 12],
) {
  var rng = random.new(number)
  var played = Round(draft(number, edit rng))
  for stroke in strokes {
    for i, path in played.paths(stroke) {
      if path is some(trip) {
        expect trip.points.all(point => not is_in_solid(played.greens[i], point))
      }
    }

    played.play(stroke)
  }
}
