const dogleg = from_plan("O.... ####. s.... .w### ..... .d... ....T")

test "a plan is read row by row, and all around it is wall" {
  expect dogleg.cup == Cell { column: 0, row: 0 }
  expect dogleg.tee.center() == Spot { x: 450, y: 650 }
  expect dogleg.tile(Cell { column: 0, row: 2 }) == :sand
  expect dogleg.tile(cell_at(Vector { x: 199.9, y: 300.0 })) == :water
  expect dogleg.tile(cell_at(Vector { x: -0.1, y: 50.0 })) == :wall
  expect dogleg.tile(cell_at(Vector { x: 500.0, y: 450.0 })) == :wall
}

test "the way to the cup goes round walls and water" {
  steps = dogleg.steps_to_cup()
  expect steps[dogleg.cup.index()] == 0
  expect steps[dogleg.tee.index()] == 18
  expect steps[Cell { column: 1, row: 3 }.index()] is none
}

test "a green isn't connected if anything shuts off part of it" {
  expect dogleg.is_connected()
  expect not from_plan("O.... ####{each("#", "w", "d")} ..... ..... ..... ..... ....T")
    .is_connected()
}
