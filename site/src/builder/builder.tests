import ../rules/round { replay }

expect (shapes.gentle + shapes.winding + shapes.tangled).all(shape => shape.is_connected())

test "a draft's tees and cups are on grass, and no part of a green is cut off" (number: SetNumber) {
  var rng = random.new(number)
  for course in draft(number, edit rng) {
    expect course.tile(course.tee) == :grass and course.tile(course.cup) == :grass
    expect course.is_connected()
  }
}

test "in the first set, everyone meets the hazard of their own home" {
  set = build(1) else panic("nothing was built")
  expect set.greens[0].tiles.has(:sand)
  expect set.greens[1].tiles.has(:drum)
  expect set.greens[2].tiles.any(tile => tile is :slope(_))
  expect set.greens[3].tiles.has(:water)
  expect set.greens[4].tiles.has(:ice)
}

test "a set is built, and its route finishes it" {
  set_time_limit(120s)
  set = build(each(1, 2, 3, 4, 5, 6, 7, 8, 9, 20270108, 99_999_999)) else panic("nothing was built")
  expect replay(set.greens, set.route).is_finished()
}

test "a number always gives the same set, and the next gives another" {
  expect build(1) == build(1)
  expect build(1) != build(2)
}
